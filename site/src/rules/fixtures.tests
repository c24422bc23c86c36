// A lodge with round numbers, so that the tests' answers can be worked out by hand.
import ./booking { Job }
import ./chore { Chore, Kind }
import ./example
import ./forecast { Outlook }
import ./system { System }
import ./units { ClockMinute, Span, dusk }

// The floor is 200 Wh and the lamps take 300 Wh, so the reserve is 500 Wh.
pub const plain_system = System {
  panel_watts: 1000,
  sunlit: units.daytime,
  battery_watt_hours: 2000,
  floor_percent: 10,
  watt_limit: 1000,
  standby_watts: 0,
  lamp_watts: 50,
  lamp_watts_per_guest: 0,
  lamp_hours: 6,
}

pub fn at(hour: Int, minute: Int = 0) -> ClockMinute { hour * 60 + minute }

pub fn hours(from: Int, to: Int) -> Span { Span { from: at(from), to: at(to) } }

pub const until_ten = hours(6, 22)

// The example's chores, but with a purifier that doesn't wait for the pump.
pub const unlinked: List<Chore> = example.chores.map(chore => Chore { ..chore, after: none })

// In the example's system, these two can't be on together.
pub const oven = Chore {
  name: "Oven",
  kind: :need,
  watts: 800,
  minutes: 60,
  is_cycle: true,
  window: hours(12, 13),
}

pub const dryer = Chore { name: "Dryer", kind: :need, watts: 500, minutes: 300 }

// It's eight o'clock, and the sun gives a steady `watts` during `sunny`.
pub fn outlook_with(watt_hours: Int, watts: Int = 0, sunny: Span = units.daytime) -> Outlook {
  sun = List.filled_by(dusk, minute => if sunny.covers(minute) { watts } else { 0 })
  Outlook { system: plain_system, guests: 4, now: at(8), charge: watt_hours * 60, sun }
}

pub fn job(
  kind: Kind,
  watts: Int,
  minutes: Int,
  is_cycle: Bool = false,
  is_on: Bool = false,
  by_hand: Str = "",
  window: Span = units.daytime,
  after: Int? = none,
) -> Job {
  chore = Chore { name: kind.label, kind, watts, minutes, is_cycle, by_hand, window, after }
  Job { id: 0, chore, minutes, is_on }
}
