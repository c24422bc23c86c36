// The morning's check, beside the day that it would lead to.
import ../rules/day { Morning }
import ../rules/guide { Guide }
import ../rules/lodge { Lodge }
import ../rules/units { dawn, dusk }
import ../state { WallClock }
import ./conditions { BatterySlider, GuestCounter, SkyPicker }
import ./timeline { Timeline }
import ./tonight { Tonight }

// This outlasts the view, so that it isn't lost by a look at another tab.
pub var morning = Morning { sky: :clear, battery: 45, guests: 6 }

// After dusk, this looks ahead to the next dawn.
fn preview(take lodge: Lodge, clock: WallClock, check: Morning) -> Guide {
  lodge.begin_day(clock.date, if clock.minute == dusk { dawn } else { clock.minute }, check)
  guide.of(lodge) else panic("the day has just begun")
}

fn begin() {
  (clock, check) = (state.clock, @morning)
  state.change("starting the day", lodge => lodge.begin_day(clock.date, clock.minute, check))
}

fn begin_practice() {
  (date, check) = (state.clock.date, @morning)
  state.change(
    "starting a practice day",
    lodge => lodge.begin_day(date, dawn, check, is_practice: true),
  )
}

pub view MorningCheck() {
  live ahead = preview(state.current, state.clock, @morning)

  <div class="spread">
    <section class="panel stack" aria-label="Morning check">
      <h2>"Morning check"</h2>
      <SkyPicker sky={@morning.sky} on.pick={@morning.sky = value}/>
      <BatterySlider
        label="Battery reading"
        percent={@morning.battery}
        on.slide={@morning.battery = value}
      />
      <GuestCounter guests={@morning.guests} on.change={@morning.guests = value}/>
      if state.clock.minute < dusk {
        <button class="primary large" on.click={begin()}>"Start the day"</button>
        <button class="large" on.click={begin_practice()}>"Try a practice day"</button>
      } else {
        <button class="primary large" on.click={begin_practice()}>"Try a practice day"</button>
        <small class="muted">
          "The sun has gone for today, so this plan is for a day from dawn. Come back in the morning to start a real one."
        </small>
      }
    </section>
    <div class="panel stack">
      <Tonight guide={@ahead}/>
      <Timeline guide={@ahead}/>
    </div>
  </div>
}
