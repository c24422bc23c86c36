// The page plans afresh each minute. With no news, each plan has to follow from the last.
import random
import ../chore { Chore, Kind }
import ../example
import ../fixtures { advice_of, at, dryer, hours, lodge_at, obey_until, oven, plan_of, times }
import ../lodge { Lodge }
import ../prompts
import ../sun { Sky }
import ../system { System }
import ../units { Minute, Percent, Span, bedtime, dusk }

test "following a plan ends the day as it forecast" (
  sky: Sky,
  battery: Percent,
  guests: units.Guests,
) {
  set_time_limit(120s)
  var lodge = lodge_at(at(6), sky, battery, guests: guests)
  morning = plan_of(lodge)
  obey_until(edit lodge, dusk)
  expect plan_of(lodge).night() == morning.night()
  obey_until(edit lodge, bedtime)
  evening = plan_of(lodge)
  expect evening.outlook.charge == max(0, morning.charges(bedtime)[bedtime - at(6)])
  left = morning.bookings.map(booking => booking.job.minutes - booking.minutes())
  expect evening.bookings.map(booking => booking.job.minutes) == left
}

// No two of these can be on together, so the long ones have to go round the short ones.
fn crowded_chores(edit rng: random.Rng) -> List<Chore> {
  var chores = List<Chore>()
  for is_long in [false, false, true, true] {
    first_hour = if is_long { 9 + rng.below(4) } else { 12 + rng.below(4) }
    chores.push(Chore {
      name: "Chore",
      kind: Kind.all[rng.below(if is_long { 4 } else { 2 })],
      watts: 500 + rng.below(200),
      minutes: if is_long { 70 + rng.below(110) } else { 30 + rng.below(60) },
      is_cycle: not is_long,
      window: hours(first_hour, if is_long { 18 } else { first_hour + 2 }),
      by_hand: if rng.chance(0.3) { "By hand" } else { "" },
    })
  }

  chores
}

// Obeys the prompts a minute at a time, until `end`.
fn expect_plan_to_hold(edit lodge: Lodge, end: Minute = dusk) {
  first = plan_of(lodge)

  // A chore that has only part of its time may yet find more, and move others (see README.md).
  if first.bookings.any(booking => booking.is_offered() and booking.is_short()) { return }

  var until = List.filled(first.bookings.size, 0)
  for minute in first.outlook.now..=end {
    lodge.advance_to(minute)
    for booking in prompts.to_switch_off(plan_of(lodge)) {
      expect minute >= until[booking.job.id] and lodge.switch_off(booking.job.id)
    }

    for booking in prompts.to_switch_on(plan_of(lodge)) {
      expect lodge.switch_on(booking.job.id)
      until[booking.job.id] = booking.spans[0].to
    }
  }

  expect plan_of(lodge).night().is_covered() or not first.night().is_covered()
  for index, booking in first.bookings {
    if booking.is_offered() {
      expect lodge.entries[index].today.minutes_done == booking.minutes()
    }
  }
}

test "with no news, no chore is stopped before its prompt said, and each gets what was planned" (
  seed: u32,
) {
  set_time_limit(120s)
  var rng = random.new(seed)
  chores = crowded_chores(edit rng)
  var lodge = lodge_at(at(9), Sky.all[rng.below(3)], 60 + rng.below(41), chores: chores)
  expect_plan_to_hold(edit lodge)
}

// The dryer is too long for the morning, so the afternoon's clouds often have it split.
test "with no news, a plan that's split to save the lamps holds too" (seed: u32) {
  set_time_limit(120s)
  var rng = random.new(seed)
  first_hour = 10 + rng.below(3)
  chores = [
    Chore { ..oven, minutes: 30 + rng.below(31), window: hours(first_hour, first_hour + 1) },
    Chore { ..dryer, watts: 300 + rng.below(400), minutes: 185 + rng.below(110) },
    Chore {
      name: "Other",
      kind: Kind.all[1 + rng.below(3)],
      watts: 40 + rng.below(500),
      minutes: 30 + rng.below(90),
    },
  ]

  var lodge = lodge_at(at(9), :clouding, 60 + rng.below(41), guests: rng.below(20), chores: chores)
  expect_plan_to_hold(edit lodge)
}

test "with no news, a plan that goes past dusk holds too" (seed: u32) {
  set_time_limit(120s)
  var rng = random.new(seed)
  var chores = crowded_chores(edit rng)
  for edit chore in chores {
    chore.window = Span { from: chore.window.from + 4 * 60, to: chore.window.to + 4 * 60 }
    chore.watts -= 300 * rng.below(2)
  }

  system = System { ..example.solar, battery_watt_hours: 6000, lamp_hours: rng.below(7) }
  (sky, battery) = (Sky.all[rng.below(3)], 50 + rng.below(51))
  var lodge = lodge_at(at(15) + rng.below(200), sky, battery, chores: chores, system: system)
  expect_plan_to_hold(edit lodge, end: bedtime)
}

fn first_by_hand(lodge: Lodge) -> Int? {
  advice = try lodge.advice()
  found = advice.plan.bookings.first_where(booking => {
    booking.is_left_to_hand() and advice.obstacles.get(booking.job.id)?.is_a_wait() == false
  })

  found?.job.id
}

test "with no news, a plan in which chores follow others holds too" (seed: u32) {
  set_time_limit(120s)
  var rng = random.new(seed)
  var chores = crowded_chores(edit rng)
  first = rng.below(4)
  for index in 0..4 {
    is_allowed = index != first and (chores[index].kind, chores[first].kind) != (:water, :extra)
    if is_allowed and rng.chance(0.6) { chores[index].after = first }
    chores[index].window = Span {
      from: chores[index].window.from - 3 * 60,
      to: at(18 + 2 * rng.below(2)),
    }
  }

  var lodge = lodge_at(at(9), Sky.all[rng.below(3)], 60 + rng.below(41), chores: chores)

  // Until Done is tapped, what's kept back for those who wait moves on with the clock.
  while first_by_hand(lodge) is some(id) { expect lodge.finish(id) }
  expect_plan_to_hold(edit lodge, end: at(20))
}

// The lamps are short, and at 11:06 splitting the second water chore would gain them next to
// nothing.
test "a need that's on isn't prompted off early so that water can be split" {
  set_time_limit(120s)
  var lodge = lodge_at(at(9), :patchy, 67, chores: [
    Chore { ..oven, watts: 646, minutes: 53, window: hours(12, 14) },
    Chore { ..oven, kind: :water, watts: 687, minutes: 88, window: hours(12, 14) },
    Chore { ..dryer, kind: :water, watts: 551, minutes: 98, window: hours(11, 18) },
    Chore { ..dryer, watts: 616, minutes: 166, window: hours(9, 18) },
  ])
  expect times(advice_of(lodge))[3][0] == Span { from: at(9, minute: 15), to: at(12) }
  expect_plan_to_hold(edit lodge)
  expect lodge.entries.map(entry => entry.today.minutes_done) == [0, 88, 98, 166]
}

// The water's hours begin too soon before the oven's for it to fit there in one piece.
test "with no news, what's on stays on while another is tried at other times for the lamps" (
  seed: u32,
) {
  set_time_limit(120s)
  var rng = random.new(seed)
  hour = 11 + rng.below(2)
  var lodge = lodge_at(at(9), Sky.all[1 + rng.below(2)], 35 + rng.below(30), chores: [
    Chore { ..oven, kind: :water, minutes: 40 + rng.below(60), window: hours(hour, hour + 2) },
    Chore {
      ..dryer,
      kind: :water,
      watts: 500 + rng.below(150),
      minutes: 65 + rng.below(60),
      window: hours(hour - 1, 18),
    },
    Chore { ..dryer, watts: 500 + rng.below(200), minutes: 110 + rng.below(70) },
  ])
  expect_plan_to_hold(edit lodge)
}

test "but news of clouds still sends it off, if splitting the water then saves light" {
  var lodge = lodge_at(at(8), :clear, 100, guests: 20, chores: [
    Chore { ..oven, kind: :water },
    Chore { ..dryer, kind: :water, watts: 700, minutes: 270 },
    Chore { ..dryer, watts: 300, minutes: 120 },
  ])
  expect lodge.bring_forward(2) and lodge.switch_on(2)
  lodge.report(:sky(:clouding))
  expect times(advice_of(lodge))[1][0] == hours(8, 12)
  expect prompts.to_switch_off(plan_of(lodge)).map(booking => booking.job.id) == [2]
}

test "a chore that's on in the sun isn't moved to the evening to be in one piece" {
  churn = Chore { name: "Churn", kind: :need, watts: 350, minutes: 135, window: hours(14, 18) }
  heater = Chore { name: "Heater", kind: :need, watts: 670, minutes: 135, window: hours(12, 18) }
  system = System { ..example.solar, battery_watt_hours: 2000 }
  var lodge = lodge_at(at(12), :clear, 100, chores: [churn, heater], system: system)
  noon = plan_of(lodge)
  expect noon.bookings[1].spans[0] == hours(12, 14)
  expect noon.night().charge >= noon.outlook.reserve()

  for minute in at(12)..=dusk by 10 { obey_until(edit lodge, minute) }
  expect plan_of(lodge).outlook.charge == noon.night().charge
}

// The churn is on from 15:00 until 16:01, so the heater has room for 60 and 119 minutes.
test "an extra isn't given the power that a need will take when another chore goes off" {
  churn = Chore { name: "Churn", kind: :need, watts: 500, minutes: 61, window: hours(15, 17) }
  heater = Chore { name: "Heater", kind: :need, watts: 500, minutes: 179, window: hours(14, 18) }
  sauna = Chore { name: "Sauna", kind: :extra, watts: 900, minutes: 300, window: hours(9, 14) }
  var lodge = lodge_at(at(9), :clear, 60, chores: [churn, heater, sauna])
  expect plan_of(lodge).bookings[2].is_offered()

  obey_until(edit lodge, dusk)
  expect plan_of(lodge).outlook.charge >= example.solar.reserve(6)
}
