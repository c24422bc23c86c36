// Where the family says what has changed since the morning, and sees what that does to the plan.
import browser
import icons { Icon }
import page
import ../rules/day { Report }
import ../rules/guide { Guide }
import ../rules/night { Night }
import ../rules/units { Percent }
import ../state
import ./conditions { BatterySlider, GuestCounter, SkyPicker }
import ./words

data Difference { key id: Int, name: Text, was: Text, now: Text }

fn differences(before: Guide, after: Guide) -> List<Difference> {
  all = after.lines.map(line => {
    was = words.arrangement(before.line(line.id), before.day.now)
    Difference {
      id: line.id,
      name: line.entry.chore.name,
      was,
      now: words.arrangement(line, after.day.now),
    }
  })

  all.filter(difference => difference.was != difference.now)
}

// This is where style.css puts the page in one column, with the plan above the controls.
const one_column = "(max-width: 62rem)"

// This is none once they've gone, as they do if the day turns out to be over.
fn controls_top() -> F64? { page.rect(".controls")?.y }

pub view Updates(today: Guide) {
  // While the thumb is held, the estimate mustn't move it.
  var sliding: Percent? = none

  // This makes up for a plan that has shrunk by more than the page can scroll.
  var gap = 0.0
  live before = state.before_revision.map(lodge => guide.of(lodge)) else none

  // A thumb that's put back where it began sends no change, so it's let go of here.
  fn slide(percent: Percent) {
    @sliding = if percent == today.percent_now() { none } else { percent }
  }

  // The page scrolls by as much as the report moves the controls, so the next tap finds them.
  action report(label: Text, news: Report) {
    overlap if running

    top = if Window.matches_media(one_column) { controls_top() } else { none }
    state.change(label, (lodge, _) => lodge.report(news), kind: :revision)
    was = top else return
    @gap = 0.0
    await next_draw()
    window.scroll_by(0, (controls_top() else return) - was)
    @gap = max(0.0, was - (controls_top() else return))
  }

  fn report_battery(percent: Percent) {
    report("the battery reading", :battery(percent))
    @sliding = none
  }

  <section
    class="panel"
    aria-label="Has anything changed?"
    style.margin-top="{if @before is none { 0.0 } else { @gap }}px"
  >
    <div class="controls">
      <SkyPicker sky={today.day.sky()} on.pick={report("the change of sky", :sky(value))}/>
      <GuestCounter
        guests={today.day.guests()}
        on.change={report("the change of guests", :guests(value))}
      />
      <BatterySlider
        label="Battery (slide to correct)"
        percent={@sliding else today.percent_now()}
        on.slide={slide(value)}
        on.change={report_battery(value)}
      />
    </div>
    <div role="status">
      if @before is some(before) {
        <Revision changes={differences(before, today)} night={today.night}/>
      }
    </div>
  </section>
}

table turn_of_night(is_covered: Bool, are_hours_up: Bool) -> Str {
  true  | _     => "The lamps are now covered."
  false | false => "The lamps will now run short."
  false | true  => "The battery will now reach its floor before dawn."
}

view Revision(changes: [Difference], night: Night) {
  has_turned = state.earlier_verdicts.has(not night.is_covered())

  <div class="revision">
    <header>
      <div>
        if has_turned {
          <h3>{turn_of_night(night.is_covered(), night.minutes_wanted() == 0)}</h3>
        }
        if not changes.is_empty() {
          <h3>"The plan has been revised."</h3>
        } else if not has_turned {
          <h3>"The plan still holds."</h3>
        }
      </div>
      <button
        class="ghost icon small"
        aria-label="Dismiss the revision"
        on.click={state.dismiss_revision()}
      >
        <Icon name={icons.x}/>
      </button>
    </header>
    <ul>
      for change in changes {
        <li><b>{change.name}</b>" "<span><del>{change.was}</del>" → "{change.now}</span></li>
      }
    </ul>
  </div>
}
