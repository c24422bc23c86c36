// The morning's check, beside the day that it would lead to.
import ../rules/day { Morning }
import ../rules/guide { Guide }
import ../rules/lodge { Lodge }
import ../rules/units { dawn, dusk }
import ../state { WallClock }
import ./conditions { BatterySlider, GuestCounter, SkyPicker }
import ./scene { Scene }
import ./timeline { Timeline }
import ./tonight { Tonight }
import ./words

// This outlasts the view, so that it isn't lost by a look at another tab.
pub var morning = Morning { sky: :clear, battery: 45, guests: 6 }

// After dusk, this looks ahead to the next dawn.
fn preview(take lodge: Lodge, clock: WallClock, check: Morning) -> Guide {
  lodge.begin_day(clock.date, if clock.minute >= dusk { dawn } else { clock.minute }, check)
  guide.of(lodge) else panic("the day has just begun")
}

fn begin() {
  (clock, check) = (state.clock, @morning)
  state.change("starting the day", lodge => lodge.begin_day(clock.date, clock.minute, check))
}

fn begin_practice() {
  (date, check) = (state.clock.date, @morning)
  state.change(
    "starting a practice day",
    lodge => lodge.begin_day(date, dawn, check, is_practice: true),
  )
}

pub view MorningCheck() {
  live ahead = preview(state.current, state.clock, @morning)

  <Scene
    sky={@morning.sky}
    minute={state.clock.minute}
    title="Namaste"
    subtitle="Time the day’s chores to the sun, and keep enough in the battery for tonight’s lamps."
  />
  <div class="spread">
    <section class="panel stack" aria-label="Morning check">
      <h2>"Morning check"</h2>
      <SkyPicker sky={@morning.sky} on.pick={@morning.sky = value}/>
      <BatterySlider
        label="Battery reading"
        percent={@morning.battery}
        on.slide={@morning.battery = value}
      />
      <GuestCounter guests={@morning.guests} on.change={@morning.guests = value}/>
      <Begin minute={state.clock.minute}/>
    </section>
    <div class="panel stack">
      <Tonight guide={@ahead}/>
      <Timeline guide={@ahead}/>
    </div>
  </div>
}

view Begin(minute: Int) {
  <div class="begin">
    if minute < dusk {
      <button class="primary" on.click={begin()}>"Start the day"</button>
    }
    <button class.primary={minute >= dusk} on.click={begin_practice()}>"Try a practice day"</button>
  </div>
  <p>
    if minute >= dusk {
      "The sun has gone, so this is how a day from dawn would go. A real one can start in the morning."
    } else {
      "This plan runs from {words.time(minute)}, with every appliance off. A practice day starts at dawn, and you move its clock."
    }
  </p>
  <p>"The page comes with an example lodge. Make it yours under Chores and Power."</p>
}
