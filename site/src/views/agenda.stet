// The rest of the day's work: what's by hand, what comes next, and what has to wait.
import icons { Icon }
import ../rules/guide { Guide, Line }
import ../rules/prompts
import ../state
import ./chore_menu { ChoreMenu }
import ./pictures { Emblem }
import ./words

pub view Agenda(guide: Guide) {
  <ByHand guide={guide}/>
  <Next guide={guide}/>
  <Waiting lines={guide.waiting()}/>
  <Settled lines={guide.settled()}/>
}

view Group(title: Str, children: view(), is_last: Bool = false) {
  <section class="panel" class.last={is_last} aria-label={title}>
    <h2>{title}</h2>
    <ul tabindex="-1">children()</ul>
  </section>
}

fn reason(line: Line) -> Str {
  if line.obstacle() is some(obstacle) { words.reason(obstacle) } else { "" }
}

// Without this, it would seem that the cycle that's on has to stop.
view SecondCycleNote(line: Line) {
  if line.entry.is_in_cycle() {
    <small class="held">"This is for the guests who came after its cycle began."</small>
  }
}

view LampWarning(line: Line) {
  if line.will_dim_lamps {
    <small class="held">
      "Once the chore that it follows is finished, it may run and leave the lamps short."
    </small>
  }
}

view ByHand(guide: Guide) {
  lines = guide.by_hand()

  if lines.is_empty() { return }

  <Group title="By hand today">
    for line in lines {
      chore = line.entry.chore
      is_held = guide.waits_for_water(line)
      <li class="item">
        <Emblem chore={chore}/>
        <div>
          <b>{chore.by_hand}</b>
          <small>"In place of {chore.name}. {reason(line)}"</small>
          <SecondCycleNote line={line}/>
          if is_held {
            <small class="held">"Wait until the drinking water is ready."</small>
          }
        </div>
        <button
          aria-label="{chore.name} was done by hand"
          disabled={is_held or line.entry.is_on()}
          on.click={chore_menu.finish(line.booking.job)}
        >
          <Icon name={icons.check}/>"Done"
        </button>
      </li>
    }
  </Group>
}

view Next(guide: Guide) {
  starts = prompts.upcoming(guide.plan)

  if starts.is_empty() { return }

  <Group title="Next">
    for start in starts key (start.booking.job.id, start.span.to) {
      (job, wait) = (start.booking.job, start.span.from - guide.day.now)
      when = if wait == 0 { "After the switching off" } else { "In {words.duration(wait)}" }
      <li class="item">
        <time>{words.time(start.span.from)}</time>
        <Emblem chore={job.chore}/>
        <div>
          <b>{job.chore.name}</b>
          <small>"{when}, for {words.duration(start.span.minutes())}"</small>
          <LampWarning line={guide.line(job.id)}/>
        </div>
        if not guide.line(job.id).entry.is_on() { <ChoreMenu job={job} is_later={wait > 0}/> }
      </li>
    }
  </Group>
}

view Waiting(lines: [Line]) {
  if lines.is_empty() { return }

  <Group title="Has to wait">
    for line in lines {
      chore = line.entry.chore
      <li class="item">
        <Emblem chore={chore}/>
        <div>
          <b>{chore.name}</b>
          <small>"{shortfall(line)}. {reason(line)}"</small>
          <SecondCycleNote line={line}/>
          <LampWarning line={line}/>
          if line.outcome is :put_off(_) and chore.can_be_done_by_hand() {
            <small class="held">"Or by hand: {chore.by_hand}"</small>
          }
        </div>
        if not line.entry.is_on() { <ChoreMenu job={line.booking.job}/> }
      </li>
    }
  </Group>
}

fn shortfall(line: Line) -> Text {
  if line.outcome is not :in_part(_) { return words.outcome(line.outcome) }
  "{words.duration(line.booking.job.minutes - line.booking.minutes())} short"
}

view Settled(lines: [Line]) {
  if lines.is_empty() { return }

  <Group title="Off the list" is_last={true}>
    for line in lines {
      (id, chore) = (line.id, line.entry.chore)
      <li class="item settled">
        <Icon name={if line.outcome == :done { icons.check } else { icons.minus }}/>
        <div><b>{chore.name}</b></div>
        if line.outcome == :skipped {
          <button
            class="link"
            aria-label="Bring back {chore.name}"
            on.click={state.change(
              "bringing back {chore.name}",
              (lodge, _) => lodge.set_skipped(id, false),
            )}
          >
            "Bring back"
          </button>
        }
        <small>{words.outcome(line.outcome)}</small>
      </li>
    }
  </Group>
}
