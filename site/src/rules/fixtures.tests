// The times, chores, plans and lodges that the tests share.
import time { Date }
import ./booking { Job }
import ./chore { Chore, Kind }
import ./day { Morning }
import ./example
import ./forecast { Outlook }
import ./guide { Guide }
import ./lodge { Lodge }
import ./plan { Plan }
import ./planning/planner
import ./planning/sharing { Advice, Workload }
import ./prompts
import ./sun { Sky }
import ./system { System }
import ./units { ClockMinute, Guests, Minute, Percent, Span, dusk }

// Times

pub const friday = Date { year: 2027, month: 1, day: 8 }

pub fn at(hour: Int, minute: Int = 0) -> ClockMinute { hour * 60 + minute }

pub fn hours(from: Int, to: Int) -> Span { Span { from: at(from), to: at(to) } }

pub fn span(from: Minute, to: Minute) -> Span { Span { from, to } }

pub const until_ten = hours(6, 22)

// Chores

pub fn example_id(name: Str) -> Int {
  example.chores.find_where(chore => chore.name == name) else panic("the example has no {name}")
}

pub fn example_chore(name: Str) -> Chore { example.chores[example_id(name)] }

// The example's chores, but with a purifier that doesn't wait for the pump.
pub const unlinked: List<Chore> = example.chores.map(chore => Chore { ..chore, after: none })

// With no chore's hours going past dusk, the evening is for the lamps alone.
pub const by_dusk: List<Chore> = example.chores.map(chore => Chore {
  ..chore,
  window: Span { ..chore.window, to: min(dusk, chore.window.to) },
})

pub const supper = Chore {
  name: "Supper’s rice",
  kind: :need,
  watts: 600,
  minutes: 45,
  is_cycle: true,
  window: hours(19, 20),
  by_hand: "Cook it on the stove.",
}

// In the example's system, these two can't be on together.
pub const oven = Chore {
  name: "Oven",
  kind: :need,
  watts: 800,
  minutes: 60,
  is_cycle: true,
  window: hours(12, 13),
}

pub const dryer = Chore { name: "Dryer", kind: :need, watts: 500, minutes: 300 }

// Plans with round numbers, so that the answers can be worked out by hand

// The floor is 200 Wh and the lamps take 300 Wh, so the reserve is 500 Wh.
pub const plain_system = System {
  panel_watts: 1000,
  sunlit: units.daytime,
  battery_watt_hours: 2000,
  floor_percent: 10,
  watt_limit: 1000,
  standby_watts: 0,
  lamp_watts: 50,
  lamp_watts_per_guest: 0,
  lamp_hours: 6,
}

// The sun gives a steady `watts` during `sunny`.
pub fn outlook_with(
  watt_hours: Int,
  watts: Int = 0,
  sunny: Span = units.daytime,
  now: ClockMinute = at(8),
) -> Outlook {
  sunlight = List.filled_by(dusk, minute => if sunny.covers(minute) { watts } else { 0 })
  Outlook { system: plain_system, guests: 4, now, charge: watt_hours * 60, sun: sunlight }
}

pub fn job(
  kind: Kind,
  watts: Int,
  minutes: Int,
  is_cycle: Bool = false,
  is_on: Bool = false,
  by_hand: Str = "",
  window: Span = units.daytime,
  after: Int? = none,
) -> Job {
  chore = Chore { name: kind.label, kind, watts, minutes, is_cycle, by_hand, window, after }
  Job { id: 0, chore, minutes, is_on }
}

// Each job's id is its place in the list.
pub fn advise_on(outlook: Outlook, jobs: [Job]) -> Advice {
  planner.advise(Workload {
    outlook,
    jobs: List.filled_by(jobs.size, id => Job { ..jobs[id], id }),
  })
}

pub fn times(advice: Advice) -> List<List<Span>> {
  advice.plan.bookings.map(booking => booking.spans)
}

// Days in the example lodge

pub fn example_outlook(sky: Sky, level: Percent, guests: Guests, now: Minute) -> Outlook {
  solar = example.solar
  sunlight = List.filled_by(dusk, minute => sun.watts(solar, sky, minute))
  Outlook { system: solar, guests, now, charge: solar.charge_at(level), sun: sunlight }
}

// Its day has just begun, on a Friday.
pub fn lodge_at(
  now: ClockMinute,
  sky: Sky,
  battery: Percent,
  guests: Guests = 6,
  chores: [Chore] = example.chores,
  system: System = example.solar,
  is_practice: Bool = false,
) -> Lodge {
  var lodge = Lodge(system, chores)
  expect lodge.begin_day(friday, now, Morning { sky, battery, guests }, is_practice: is_practice)
  lodge
}

pub fn advice_of(lodge: Lodge) -> Advice { lodge.advice() else panic("the day hasn't begun") }

pub fn plan_of(lodge: Lodge) -> Plan { advice_of(lodge).plan }

pub fn guide_of(lodge: Lodge) -> Guide { guide.of(lodge) else panic("the day hasn't begun") }

// Does all that the page prompts until `end`, and expects no prompt to vanish or be reversed while
// the others of its minute are obeyed.
pub fn obey_until(edit lodge: Lodge, end: Minute) {
  while plan_of(lodge).outlook.now < end {
    for booking in prompts.to_switch_off(plan_of(lodge)) { expect lodge.switch_off(booking.job.id) }
    for booking in prompts.to_switch_on(plan_of(lodge)).reversed() {
      expect lodge.switch_on(booking.job.id)
    }

    expect prompts.to_switch_off(plan_of(lodge)).is_empty()
    lodge.advance_to(min(end, prompts.next_change(plan_of(lodge))))
  }
}
