// The saved lodge, and the device's clock.
import locale
import storage
import time { Date }
import ./rules/example
import ./rules/lodge { Lodge }
import ./rules/units { Minute }

pub data WallClock { date: Date, minute: Minute }

pub var clock = read_clock()

live store = storage.slot("lodge", Lodge(example.solar, example.chores))

// Time passing isn't saved, since it can be worked out again.
pub live current = caught_up(@store.value, @clock)

fn caught_up(take saved: Lodge, now: WallClock) -> Lodge {
  saved.catch_up(now.date, now.minute)
  saved
}

fn read_clock() -> WallClock {
  now = Clock.now()
  local = now + (locale.utc_offset(now) else 0s)
  of_day = time.time_of_day(local)
  WallClock { date: time.date(local), minute: min(units.dusk, of_day.hour * 60 + of_day.minute) }
}

fn update_clock() {
  now = read_clock()
  if now != @clock { @clock = now }
}

// This looks often, so that a phone which has been asleep soon shows the right prompts.
task keep_time {
  loop {
    await sleep(5s)
    update_clock()
  }
}
