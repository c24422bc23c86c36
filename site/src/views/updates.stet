// Where the family says what has changed since the morning, and sees what that does to the plan.
import icons { Icon }
import ../rules/day { Report }
import ../rules/guide { Guide }
import ../rules/night { Night }
import ../rules/units { Percent }
import ../state
import ./conditions { BatterySlider, GuestCounter, SkyPicker }
import ./steady { SteadyPanel }
import ./words

data Difference { key id: Int, name: Text, was: Text, now: Text }

fn differences(before: Guide, after: Guide) -> List<Difference> {
  all = after.lines.map(line => {
    was = words.arrangement(before.line(line.id), before.day.now)
    Difference {
      id: line.id,
      name: line.entry.chore.name,
      was,
      now: words.arrangement(line, after.day.now),
    }
  })

  all.filter(difference => difference.was != difference.now)
}

fn report(label: Str, news: Report) {
  steady.hold_controls()
  state.change(label, (lodge, _) => lodge.report(news), kind: :revision)
}

pub view Updates(today: Guide) {
  // While the thumb is held, the estimate mustn't move it.
  var sliding: Percent? = none
  live before = state.before_revision.map(lodge => guide.of(lodge)) else none

  // A thumb that's put back where it began sends no change, so it's let go of here.
  fn slide(percent: Percent) {
    @sliding = if percent == today.percent_now() { none } else { percent }
  }

  fn report_battery(percent: Percent) {
    report("the battery reading", :battery(percent))
    @sliding = none
  }

  <SteadyPanel label="Has anything changed?" is_held={@before is not none}>
    <div class="controls">
      <SkyPicker sky={today.day.sky()} on.pick={report("the change of sky", :sky(value))}/>
      <GuestCounter
        guests={today.day.guests()}
        on.change={report("the change of guests", :guests(value))}
      />
      <BatterySlider
        label="Battery (slide to correct)"
        percent={@sliding else today.percent_now()}
        on.slide={slide(value)}
        on.change={report_battery(value)}
      />
    </div>
    <div role="status">
      if @before is some(before) {
        <Revision changes={differences(before, today)} night={today.night}/>
      }
    </div>
  </SteadyPanel>
}

table turn_of_night(is_covered: Bool, are_hours_up: Bool) -> Str {
  true  | _     => "The lamps are now covered."
  false | false => "The lamps will now run short."
  false | true  => "The battery will now reach its floor before dawn."
}

view Revision(changes: [Difference], night: Night) {
  has_turned = state.earlier_verdicts.has(not night.is_covered())

  <div class="revision">
    <header>
      <div>
        if has_turned {
          <h3>{turn_of_night(night.is_covered(), night.minutes_wanted() == 0)}</h3>
        }
        if not changes.is_empty() {
          <h3>"The plan has been revised."</h3>
        } else if not has_turned {
          <h3>"The plan still holds."</h3>
        }
      </div>
      <button
        class="ghost icon small"
        aria-label="Dismiss the revision"
        on.click={state.dismiss_revision()}
      >
        <Icon name={icons.x}/>
      </button>
    </header>
    <ul>
      for change in changes {
        <li><b>{change.name}</b>" "<span><del>{change.was}</del>" → "{change.now}</span></li>
      }
    </ul>
  </div>
}
