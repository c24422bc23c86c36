// The day's screen, which begins with the morning's check.
import ../rules/guide { Guide }
import ../state
import ./agenda { Agenda }
import ./morning { MorningCheck }
import ./now { Now }
import ./practice_bar { PracticeBar }
import ./scene { Scene }
import ./timeline { Timeline }
import ./tonight { Tonight }
import ./updates { Updates }
import ./words
import ../rules/units

pub view Today() {
  if state.today is some(today) { <UnderWay guide={today}/> } else { <MorningCheck/> }
}

view UnderWay(guide: Guide) {
  day = guide.day
  guests = day.guests().with_noun("guest", "guests")
  has_clock_stopped = guide.is_practice_over()
  is_warning_due = guide.is_night() and not guide.night.is_covered()
  stop: Text = if day.now == units.dusk { "dusk" } else { words.time(day.now) }
  when: Text = if has_clock_stopped { " at {stop}" } else { "" }

  <Scene
    sky={day.sky()}
    minute={day.now}
    title={if has_clock_stopped { "Lamps on" } else { words.time(day.now) }}
    subtitle="{day.sky().label} · {guests} · battery about {guide.percent_now()}%{when}"
  />
  if guide.day.is_practice { <PracticeBar guide={guide}/> }
  <div class="spread">
    <div class="side">
      if not day.is_practice and state.clock.minute < day.now {
        <ClockNotice device={state.clock.minute} day={day.now}/>
      }
      <Overload watts={guide.plan.overload()} is_night={guide.is_night()}/>
      if is_warning_due { <Tonight guide={guide}/> }
      <Now guide={guide}/>
      <Agenda guide={guide}/>
      if not guide.day.is_practice { <EndDay guide={guide}/> }
    </div>
    <div class="side">
      <Updates today={guide}/>
      <div class="panel stack">
        if not is_warning_due { <Tonight guide={guide}/> }
        <Timeline guide={guide}/>
      </div>
    </div>
  </div>
}

view ClockNotice(device: Int, day: Int) {
  <p class="alert warning" role="alert">
    "This device’s clock is behind: it says {words.time(device)}, but the latest tap was at {words.time(day)}. The day waits there until it catches up, so prompts will come late."
  </p>
}

view Overload(watts: Int, is_night: Bool) {
  if watts == 0 { return }

  when = if is_night { "The lamps make" } else { "At 18:00 the lamps will make" }

  <p class="alert warning" role="alert">
    "{when} {words.watts(watts)} too many for the watt limit, so leave some of them off."
  </p>
}

view EndDay(guide: Guide) {
  is_any_on = guide.lines.any(line => line.entry.is_on())

  <button
    class="last"
    class.primary={guide.is_night() and not guide.has_more_to_run()}
    disabled={is_any_on}
    on.click={state.change("ending the day", (lodge, _) => lodge.end_day())}
  >
    if is_any_on { "Switch everything off to end the day" } else { "End the day" }
  </button>
}
