// The morning's check, beside the day that it would lead to.
import icons { Icon }
import ../rules/day { Morning }
import ../rules/entry { Entry }
import ../rules/guide { Guide }
import ../rules/lodge { Lodge }
import ../rules/units { bedtime, dawn }
import ../state { WallClock }
import ./conditions { BatterySlider, GuestCounter, SkyPicker }
import ./pictures { Emblem }
import ./scene { Scene }
import ./timeline { Timeline }
import ./tonight { Tonight }
import ./words

// This outlasts the view, so that it isn't lost by a look at another tab.
pub var morning = Morning { sky: :clear, battery: 45, guests: 6 }

// This supposes that all is off. From bedtime, it looks ahead to the next dawn.
fn preview(take lodge: Lodge, clock: WallClock, check: Morning) -> Guide {
  for entry in lodge.really_on() { _ = lodge.clear_left_on(entry.id) }
  lodge.begin_day(clock.date, if clock.minute >= bedtime { dawn } else { clock.minute }, check)
  guide.of(lodge) else panic("the day has just begun")
}

fn begin() {
  check = @morning
  state.change("starting the day", (lodge, now) => lodge.begin_day(now.date, now.minute, check))
}

fn begin_practice() {
  check = @morning
  state.change(
    "starting a practice day",
    (lodge, now) => lodge.begin_day(now.date, dawn, check, is_practice: true),
  )
}

fn clear(entry: Entry) {
  id = entry.id
  state.change("switching off {entry.chore.name}", (lodge, _) => lodge.clear_left_on(id))
}

pub view MorningCheck() {
  live left_on = state.current.really_on()
  live ahead = preview(state.current, state.clock, @morning)

  <Scene
    sky={@morning.sky}
    minute={state.clock.minute}
    title="Namaste"
    subtitle="Time the day’s chores to the sun, and keep enough in the battery for tonight’s lamps."
  />
  <div class="spread">
    <section class="panel stack" aria-label="Morning check">
      <h2>"Morning check"</h2>
      <LeftOn entries={@left_on}/>
      <SkyPicker sky={@morning.sky} on.pick={@morning.sky = value}/>
      <BatterySlider
        label="Battery reading"
        percent={@morning.battery}
        on.slide={@morning.battery = value}
      />
      <GuestCounter guests={@morning.guests} on.change={@morning.guests = value}/>
      <Begin minute={state.clock.minute} is_held={not @left_on.is_empty()}/>
    </section>
    <div class="panel stack">
      <Tonight guide={@ahead}/>
      <Timeline guide={@ahead}/>
    </div>
  </div>
}

view LeftOn(entries: [Entry]) {
  if entries.is_empty() { return }

  <div class="left-on">
    <p class="alert warning" role="alert">
      "The last day ended with something on. No day can start until it’s off."
    </p>
    for entry in entries {
      <div class="item">
        <Emblem chore={entry.chore}/>
        <div>
          <b>{entry.chore.name}</b><small>"Still on, at {words.watts(entry.chore.watts)}"</small>
        </div>
        <button class="primary" aria-label="{entry.chore.name} is off" on.click={clear(entry)}>
          <Icon name={icons.power_off}/>"It’s off"
        </button>
      </div>
    }
  </div>
}

view Begin(minute: Int, is_held: Bool) {
  <div class="begin">
    if minute < bedtime {
      <button class="primary" disabled={is_held} on.click={begin()}>"Start the day"</button>
    }
    <button class.primary={minute >= bedtime} disabled={is_held} on.click={begin_practice()}>
      "Try a practice day"
    </button>
  </div>
  <p>
    if minute >= bedtime {
      "The sun has gone, so this is how a day from dawn would go. A real one can start in the morning."
    } else {
      "This plan runs from {words.time(minute)}, with every appliance off. A practice day starts at dawn, and you move its clock."
    }
  </p>
  <p>"The page comes with an example lodge. Make it yours under Chores and Power."</p>
}
