// What to do at the switches this minute.
import icons { Icon }
import widgets/toasts
import ../rules/booking { Booking, Job }
import ../rules/chore { Chore }
import ../rules/guide { Guide, Line }
import ../rules/prompts
import ../rules/units { ClockMinute }
import ../state
import ./chore_menu { ChoreMenu }
import ./pictures { Emblem }
import ./words

pub view Now(guide: Guide) {
  (plan, limit) = (guide.plan, guide.plan.outlook.system.watt_limit)
  (to_stop, to_start) = (prompts.to_switch_off(plan), prompts.to_switch_on(plan))

  <section class="panel stack now" aria-label="Now" tabindex="-1">
    <header>
      <h2>"Now"</h2>
      <span class="draw">
        <meter aria-label="Load" max={limit} value={guide.watts_now}></meter>
        "{guide.watts_now.with_commas()} of {words.watts(limit)}"
      </span>
    </header>
    <div class="prompts" aria-live="polite">
      for booking in to_stop key booking.job.id {
        <SwitchOff line={guide.line(booking.job.id)} guide={guide}/>
      }
      for booking in to_start key booking.job.id { <SwitchOn booking={booking}/> }
      if to_stop.is_empty() and to_start.is_empty() {
        <p class="rest"><Icon name={icons.coffee}/>{rest(guide)}</p>
      }
    </div>
    for booking in prompts.to_keep_on(plan) key booking.job.id {
      <Running line={guide.line(booking.job.id)} now={plan.outlook.now}/>
    }
  </section>
}

fn rest(guide: Guide) -> Text {
  if guide.has_more_to_run() {
    return "No switch to touch until {words.time(prompts.next_change(guide.plan))}."
  }

  if guide.is_night() {
    "The sun has gone, so the battery is for the lamps now."
  } else {
    "Nothing more to switch on today."
  }
}

view Prompt(chore: Chore, title: Str, detail: Str, children: view()) {
  <article class="prompt kind-{chore.kind.name}">
    <Emblem chore={chore}/>
    <div><h3>{title}</h3><p>{detail}</p></div>
    <footer>children()</footer>
  </article>
}

fn switch_on(job: Job) {
  id = job.id
  if not state.change("switching on {job.chore.name}", (lodge, _) => lodge.switch_on(id)) {
    toasts.show("The plan has just changed, so leave {job.chore.name} off.", kind: :warning)
  }
}

// The tap comes before the switch, since the plan could change during a walk to it and back.
view SwitchOn(booking: Booking) {
  chore = booking.job.chore
  until = "{words.watts(chore.watts)} until {words.time(booking.spans[0].to)}."
  detail = if chore.is_cycle { "{until} Once started, it must run to the end." } else { until }

  <Prompt chore={chore} title="Switch on: {chore.name}" detail={detail}>
    <button class="primary" aria-label="Switch on {chore.name}" on.click={switch_on(booking.job)}>
      <Icon name={icons.power}/>"Tap, then switch on"
    </button>
    <ChoreMenu job={booking.job}/>
  </Prompt>
}

fn switch_off(line: Line, stopped_by_itself: Bool = false) {
  id = line.id
  state.change(
    "switching off {line.entry.chore.name}",
    (lodge, _) => lodge.switch_off(id, stopped_by_itself: stopped_by_itself),
  )
}

view SwitchOff(line: Line, guide: Guide) {
  chore = line.entry.chore
  due = line.entry.due_off(guide.day.guests()) else guide.day.now

  <Prompt chore={chore} title="Switch off: {chore.name}" detail={why_stop(line)}>
    <button class="primary" aria-label="{chore.name} is off" on.click={switch_off(line)}>
      <Icon name={icons.power_off}/>"It’s off"
    </button>
    // Without this, a late tap would charge the battery's estimate for time that wasn't used.
    if guide.day.now >= due + 5 {
      <button
        aria-label="{chore.name} went off at {words.time(due)}"
        on.click={switch_off(line, stopped_by_itself: true)}
      >
        "It went off at {words.time(due)}"
      </button>
    }
    if chore.is_cycle {
      <button aria-label="{chore.name} broke off" on.click={chore_menu.break_off(line.booking.job)}>
        "It broke off"
      </button>
    }
  </Prompt>
}

fn why_stop(line: Line) -> Text {
  // The cycle began a little after its tap, so it may need a moment more.
  if line.entry.chore.is_cycle {
    return "Its time is up. Let it finish first, if it hasn’t yet."
  }

  if line.booking.spans.first() is some(span) {
    return "It goes on again at {words.time(span.from)}."
  }

  if line.obstacle() is some(obstacle) {
    words.reason(obstacle)
  } else {
    "It has run for long enough."
  }
}

view Running(line: Line, now: ClockMinute) {
  (chore, until) = (line.entry.chore, line.booking.spans[0].to)
  since = line.entry.today.running?.since else now

  <div class="item running kind-{chore.kind.name}">
    <Emblem chore={chore}/>
    <div>
      <b>{chore.name}</b>
      <small>
        "On until {words.time(until)}"
        if chore.is_cycle { " · don’t interrupt" }
      </small>
      <progress
        aria-label="{chore.name}’s progress"
        max={until - since}
        value={now - since}
      ></progress>
    </div>
    <ChoreMenu job={line.booking.job}/>
  </div>
}
