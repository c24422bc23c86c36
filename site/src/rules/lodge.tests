import random
import ./example
import ./fixtures {
  advice_of, at, dryer, example_id, friday, hours, lodge_at, obey_until, oven, plan_of, times,
  unlinked,
}
import ./sun { Sky }
import ./units { Minute, Percent, bedtime, dusk }

const saturday = Date { year: 2027, month: 1, day: 9 }
const pump = example_id("Spring pump")
const purifier = example_id("UV purifier")
const rice = example_id("Rice cooker")
const freezer = example_id("Freezer")
const phones = example_id("Guests’ phones")
const washing = example_id("Washing machine")
const mill = example_id("Flour mill")

test "following a plan ends the day as it forecast" (
  sky: Sky,
  battery: Percent,
  guests: units.Guests,
) {
  set_time_limit(120s)
  var lodge = lodge_at(at(6), sky, battery, guests: guests)
  morning = plan_of(lodge)
  obey_until(edit lodge, dusk)
  expect plan_of(lodge).night() == morning.night()
  obey_until(edit lodge, bedtime)
  evening = plan_of(lodge)
  expect evening.outlook.charge == max(0, morning.charges(bedtime)[bedtime - at(6)])
  left = morning.bookings.map(booking => booking.job.minutes - booking.minutes())
  expect evening.bookings.map(booking => booking.job.minutes) == left
}

// No two of these can be on together, so the long ones have to go round the short ones.
fn crowded_chores(edit rng: random.Rng) -> List<Chore> {
  var chores = List<Chore>()
  for is_long in [false, false, true, true] {
    first_hour = if is_long { 9 + rng.below(4) } else { 12 + rng.below(4) }
    chores.push(Chore {
      name: "Chore",
      kind: Kind.all[rng.below(if is_long { 4 } else { 2 })],
      watts: 500 + rng.below(200),
      minutes: if is_long { 70 + rng.below(110) } else { 30 + rng.below(60) },
      is_cycle: not is_long,
      window: hours(first_hour, if is_long { 18 } else { first_hour + 2 }),
      by_hand: if rng.chance(0.3) { "By hand" } else { "" },
    })
  }

  chores
}

// Obeys the prompts a minute at a time, until `end`.
fn expect_plan_to_hold(edit lodge: Lodge, end: Minute = dusk) {
  first = plan_of(lodge)

  // A chore that has only part of its time may yet find more, and move others (see README.md).
  if first.bookings.any(booking => booking.is_offered() and booking.is_short()) { return }

  var until = List.filled(first.bookings.size, 0)
  for minute in first.outlook.now..=end {
    lodge.advance_to(minute)
    for booking in prompts.to_switch_off(plan_of(lodge)) {
      expect minute >= until[booking.job.id] and lodge.switch_off(booking.job.id)
    }

    for booking in prompts.to_switch_on(plan_of(lodge)) {
      expect lodge.switch_on(booking.job.id)
      until[booking.job.id] = booking.spans[0].to
    }
  }

  expect plan_of(lodge).night().is_covered() or not first.night().is_covered()
  for index, booking in first.bookings {
    if booking.is_offered() {
      expect lodge.entries[index].today.minutes_done == booking.minutes()
    }
  }
}

test "with no news, no chore is stopped before its prompt said, and each gets what was planned" (
  seed: u32,
) {
  set_time_limit(120s)
  var rng = random.new(seed)
  chores = crowded_chores(edit rng)
  var lodge = lodge_at(at(9), Sky.all[rng.below(3)], 60 + rng.below(41), chores: chores)
  expect_plan_to_hold(edit lodge)
}

// The dryer is too long for the morning, so the afternoon's clouds often have it split.
test "with no news, a plan that's split to save the lamps holds too" (seed: u32) {
  set_time_limit(120s)
  var rng = random.new(seed)
  first_hour = 10 + rng.below(3)
  chores = [
    Chore { ..oven, minutes: 30 + rng.below(31), window: hours(first_hour, first_hour + 1) },
    Chore { ..dryer, watts: 300 + rng.below(400), minutes: 185 + rng.below(110) },
    Chore {
      name: "Other",
      kind: Kind.all[1 + rng.below(3)],
      watts: 40 + rng.below(500),
      minutes: 30 + rng.below(90),
    },
  ]

  var lodge = lodge_at(at(9), :clouding, 60 + rng.below(41), guests: rng.below(20), chores: chores)
  expect_plan_to_hold(edit lodge)
}

test "with no news, a plan that goes past dusk holds too" (seed: u32) {
  set_time_limit(120s)
  var rng = random.new(seed)
  var chores = crowded_chores(edit rng)
  for edit chore in chores {
    chore.window = Span { from: chore.window.from + 4 * 60, to: chore.window.to + 4 * 60 }
    chore.watts -= 300 * rng.below(2)
  }

  system = System { ..example.solar, battery_watt_hours: 6000, lamp_hours: rng.below(7) }
  (sky, battery) = (Sky.all[rng.below(3)], 50 + rng.below(51))
  var lodge = lodge_at(at(15) + rng.below(200), sky, battery, chores: chores, system: system)
  expect_plan_to_hold(edit lodge, end: bedtime)
}

fn first_by_hand(lodge: Lodge) -> Int? {
  advice = try lodge.advice()
  found = advice.plan.bookings.first_where(booking => {
    booking.is_left_to_hand() and advice.obstacles.get(booking.job.id)?.is_a_wait() == false
  })

  found?.job.id
}

test "with no news, a plan in which chores follow others holds too" (seed: u32) {
  set_time_limit(120s)
  var rng = random.new(seed)
  var chores = crowded_chores(edit rng)
  first = rng.below(4)
  for index in 0..4 {
    is_allowed = index != first and (chores[index].kind, chores[first].kind) != (:water, :extra)
    if is_allowed and rng.chance(0.6) { chores[index].after = first }
    chores[index].window = Span {
      from: chores[index].window.from - 3 * 60,
      to: at(18 + 2 * rng.below(2)),
    }
  }

  var lodge = lodge_at(at(9), Sky.all[rng.below(3)], 60 + rng.below(41), chores: chores)

  // Until Done is tapped, what's kept back for those who wait moves on with the clock.
  while first_by_hand(lodge) is some(id) { expect lodge.finish(id) }
  expect_plan_to_hold(edit lodge, end: at(20))
}

// The lamps are short, and at 11:06 splitting the second water chore would gain them next to
// nothing.
test "a need that's on isn't prompted off early so that water can be split" {
  set_time_limit(120s)
  var lodge = lodge_at(at(9), :patchy, 67, chores: [
    Chore { ..oven, watts: 646, minutes: 53, window: hours(12, 14) },
    Chore { ..oven, kind: :water, watts: 687, minutes: 88, window: hours(12, 14) },
    Chore { ..dryer, kind: :water, watts: 551, minutes: 98, window: hours(11, 18) },
    Chore { ..dryer, watts: 616, minutes: 166, window: hours(9, 18) },
  ])
  expect times(advice_of(lodge))[3][0] == Span { from: at(9, minute: 15), to: at(12) }
  expect_plan_to_hold(edit lodge)
  expect lodge.entries.map(entry => entry.today.minutes_done) == [0, 88, 98, 166]
}

// The water's hours begin too soon before the oven's for it to fit there in one piece.
test "with no news, what's on stays on while another is tried at other times for the lamps" (
  seed: u32,
) {
  set_time_limit(120s)
  var rng = random.new(seed)
  hour = 11 + rng.below(2)
  var lodge = lodge_at(at(9), Sky.all[1 + rng.below(2)], 35 + rng.below(30), chores: [
    Chore { ..oven, kind: :water, minutes: 40 + rng.below(60), window: hours(hour, hour + 2) },
    Chore {
      ..dryer,
      kind: :water,
      watts: 500 + rng.below(150),
      minutes: 65 + rng.below(60),
      window: hours(hour - 1, 18),
    },
    Chore { ..dryer, watts: 500 + rng.below(200), minutes: 110 + rng.below(70) },
  ])
  expect_plan_to_hold(edit lodge)
}

test "but news of clouds still sends it off, if splitting the water then saves light" {
  var lodge = lodge_at(at(8), :clear, 100, guests: 20, chores: [
    Chore { ..oven, kind: :water },
    Chore { ..dryer, kind: :water, watts: 700, minutes: 270 },
    Chore { ..dryer, watts: 300, minutes: 120 },
  ])
  expect lodge.bring_forward(2) and lodge.switch_on(2)
  lodge.report(:sky(:clouding))
  expect times(advice_of(lodge))[1][0] == hours(8, 12)
  expect prompts.to_switch_off(plan_of(lodge)).map(booking => booking.job.id) == [2]
}

test "a chore that's on in the sun isn't moved to the evening to be in one piece" {
  churn = Chore { name: "Churn", kind: :need, watts: 350, minutes: 135, window: hours(14, 18) }
  heater = Chore { name: "Heater", kind: :need, watts: 670, minutes: 135, window: hours(12, 18) }
  system = System { ..example.solar, battery_watt_hours: 2000 }
  var lodge = lodge_at(at(12), :clear, 100, chores: [churn, heater], system: system)
  noon = plan_of(lodge)
  expect noon.bookings[1].spans[0] == hours(12, 14)
  expect noon.night().charge >= noon.outlook.reserve()

  for minute in at(12)..=dusk by 10 { obey_until(edit lodge, minute) }
  expect plan_of(lodge).outlook.charge == noon.night().charge
}

// The churn is on from 15:00 until 16:01, so the heater has room for 60 and 119 minutes.
test "an extra isn't given the power that a need will take when another chore goes off" {
  churn = Chore { name: "Churn", kind: :need, watts: 500, minutes: 61, window: hours(15, 17) }
  heater = Chore { name: "Heater", kind: :need, watts: 500, minutes: 179, window: hours(14, 18) }
  sauna = Chore { name: "Sauna", kind: :extra, watts: 900, minutes: 300, window: hours(9, 14) }
  var lodge = lodge_at(at(9), :clear, 60, chores: [churn, heater, sauna])
  expect plan_of(lodge).bookings[2].is_offered()

  obey_until(edit lodge, dusk)
  expect plan_of(lodge).outlook.charge >= example.solar.reserve(6)
}

test "a long need goes round the oven to use the morning's sun, and the lamps stay covered" {
  var lodge = lodge_at(at(8), :clouding, 80, chores: [oven, dryer])
  expect times(advice_of(lodge)) == [[hours(12, 13)], [hours(8, 12), hours(13, 14)]]
  expect units.watt_hours(plan_of(lodge).night().charge) == 2739

  for minute in at(8)..=dusk { obey_until(edit lodge, minute) }
  expect units.watt_hours(plan_of(lodge).outlook.charge) == 2739
  expect lodge.entries.map(entry => entry.today.minutes_done) == [60, 300]
  expect lodge.day?.stints.size == 3
}

test "a long need that leaves the reserve in one piece stays in one" {
  expect times(advice_of(lodge_at(at(8), :clear, 80, chores: [oven, dryer])))
    == [[hours(12, 13)], [hours(13, 18)]]
}

test "water is split like a need, and in three pieces if two aren't enough" {
  ovens = [hours(9, 10), hours(12, 13)].map(window => Chore { ..oven, kind: :water, window })
  var lodge =
    lodge_at(at(8), :clouding, 80, chores: ovens + [Chore { ..dryer, kind: each(:water, :need) }])
  expect times(advice_of(lodge))[2] == [hours(10, 12), hours(13, 16)]
  lodge.report(:guests(25))
  expect times(advice_of(lodge))[2] == [hours(8, 9), hours(10, 12), hours(13, 15)]
}

// Four hours of the dryer leave the reserve in one piece, until the kettle takes 300 Wh.
test "a need is split if the lamps are short only once a later one has had its time" {
  (shorter, kettle) = (
    Chore { ..dryer, minutes: 240, window: hours(9, 18) },
    Chore { ..oven, watts: 300, window: hours(17, 18) },
  )
  expect times(advice_of(lodge_at(at(8), :clouding, 80, chores: [oven, shorter])))[1]
    == [hours(13, 17)]
  expect times(advice_of(lodge_at(at(8), :clouding, 80, chores: [oven, shorter, kettle])))[1]
    == [hours(9, 12), hours(13, 14)]
}

test "a need isn't split at the cost of a later one, and goes round it if that's put higher" {
  kettle = Chore { ..oven, window: hours(9, 10) }
  expect times(advice_of(lodge_at(at(8), :clouding, 80, chores: [oven, dryer, kettle])))[1..]
    == [[hours(13, 18)], [hours(9, 10)]]
  plan = plan_of(lodge_at(at(8), :clouding, 80, chores: [oven, kettle, dryer]))
  expect plan.bookings.all(booking => not booking.is_short())
  expect plan.night().charge >= plan.outlook.reserve()
}

test "a long need that could be done by hand is split too, and leaves the reserve" {
  plan = plan_of(lodge_at(at(8), :clouding, 80, chores: [
    oven,
    Chore { ..dryer, by_hand: "Hang it out" },
  ]))
  expect plan.bookings[1].spans.size == 2 and plan.bookings[1].minutes() == 300
  expect plan.night().charge >= plan.outlook.reserve()
}

test "a need is split when clouds are reported, or if an earlier version announced one piece" {
  var lodge = lodge_at(at(8), :clear, 80, chores: [oven, dryer])
  lodge.report(:sky(:clouding))
  expect times(advice_of(lodge))[1] == [hours(8, 12), hours(13, 14)]
  lodge.entries[1].today.expected_at = at(13)
  expect times(advice_of(lodge))[1] == [hours(8, 12), hours(13, 14)]
}

test "a need can be brought forward while the lamps are short, and then stays on" {
  var lodge = lodge_at(at(6), :overcast, 55, guests: 20, chores: [Chore { ..dryer, watts: 300 }])
  expect not plan_of(lodge).bookings[0].covers(at(6))
  expect plan_of(lodge).night().charge < example.solar.reserve(20)
  expect lodge.bring_forward(0)
    and lodge.switch_on(0)
    and times(advice_of(lodge)) == [[hours(6, 11)]]
}

test "a wash that has started runs on through a storm" {
  var lodge = lodge_at(at(6), :clear, 55)
  wash = plan_of(lodge).bookings[washing].spans[0]
  obey_until(edit lodge, wash.from + 10)
  lodge.report(:sky(:storm))
  lodge.report(:battery(25))
  expect plan_of(lodge).bookings[washing].spans
    == [units.Span { from: wash.from + 10, to: wash.to }]
  expect not lodge.switch_off(washing) and not lodge.set_skipped(washing, true)
}

test "only a prompted chore can be switched on, and only once" {
  var lodge = lodge_at(at(11), :clear, 80)
  expect not lodge.switch_on(phones) and not lodge.switch_on(99)
  lodge.advance_to(plan_of(lodge).bookings[pump].spans[0].from)
  expect lodge.switch_on(pump) and not lodge.switch_on(pump)
  expect not lodge.set_skipped(purifier, true)
}

test "what had to wait is remembered on the next day, unless it was practice" {
  var lodge = lodge_at(at(6), :storm, 40)
  expect lodge.set_skipped(mill, true)
  lodge.catch_up(saturday, at(6))
  expect lodge.day is none
  expect lodge.entries.filter(entry => entry.was_put_off).map(entry => entry.id) == [washing]

  lodge.begin_day(
    saturday,
    at(6),
    Morning { sky: :clear, battery: 50, guests: 2 },
    is_practice: true,
  )
  lodge.catch_up(saturday, at(12))
  expect lodge.day?.now == at(6) and lodge.finish(washing)
  lodge.close_day()
  expect lodge.entries[washing].was_put_off and lodge.entries[washing].today == Progress {}
}

test "a day can start until 22:00, and not from then" {
  var lodge = Lodge(example.solar, example.chores)
  morning = Morning { sky: :clear, battery: 50, guests: 2 }
  expect not lodge.begin_day(friday, at(22), morning)
  expect lodge.begin_day(friday, at(21, minute: 59), morning)
}

test "a clock that's set back doesn't move the day back" {
  var lodge = lodge_at(at(9), :clear, 50)
  lodge.catch_up(friday, at(7))
  expect lodge.day?.now == at(9)
}

test "a saved lodge reads back, unless what's on is over its limit" {
  var lodge = lodge_at(at(6), :clear, 55)
  obey_until(edit lodge, at(11))
  saved = json.encode(lodge)
  expect json.try_decode<Lodge>(saved) == lodge
  expect json.try_decode<Lodge>(saved.replace(`"watt_limit":1000`, `"watt_limit":21`)) is none
}

test "a saved lodge isn't read if two chores share an id, or a report is from the future" {
  var lodge = lodge_at(at(9), :clear, 55)
  lodge.report(:guests(8))
  saved = json.encode(lodge)
  expect json.try_decode<Lodge>(saved) == lodge
  expect json.try_decode<Lodge>(saved.replace(`"id":1,`, `"id":0,`)) is none
  expect json.try_decode<Lodge>(saved.replace(`"reports":[[540`, `"reports":[[541`)) is none
}

test "guests who come during a cycle have their second one planned at once, ahead of the extras" {
  var lodge = lodge_at(at(6), :clear, 45, chores: unlinked)
  obey_until(edit lodge, at(7, minute: 30))
  lodge.report(:guests(8))
  plan = plan_of(lodge)
  second = plan.bookings[unlinked.size]
  expect second.job.chore.name == "UV purifier" and second.minutes() == 40
  expect at(8, minute: 15) <= second.spans[0].from
    and second.spans[0].to <= plan.bookings[phones].spans[0].from
}

test "a cycle that finishes early doesn't count for the guests who came during it" {
  var lodge = lodge_at(at(6), :clear, 45, chores: unlinked)
  obey_until(edit lodge, at(7, minute: 30))
  lodge.report(:guests(8))
  expect lodge.finish(pump) and lodge.finish(purifier)
  plan = plan_of(lodge)
  expect plan.bookings[purifier].minutes() == 40
  expect plan.bookings[purifier].spans[0].to <= plan.bookings[phones].spans[0].from

  // Now that it's off, the second cycle can be marked as done too.
  expect lodge.finish(purifier) and plan_of(lodge).bookings[purifier].job.minutes == 0
}

test "a skip that was overruled doesn't come back to cancel a second cycle" {
  var lodge = lodge_at(at(11), :clear, 80)
  expect lodge.set_skipped(rice, true) and lodge.move_chore(rice, :water, none)
  expect lodge.finish(pump) and lodge.bring_forward(rice) and lodge.switch_on(rice)
  lodge.report(:guests(8))
  expect lodge.move_chore(rice, :need, none)
  lodge.advance_to(at(11, minute: 42))
  expect lodge.switch_off(rice) and plan_of(lodge).bookings.last()?.job.minutes == 34
}

test "from 22:00 nothing can be started, and what's still on is counted until it's off" {
  var lodge = lodge_at(at(17), :clear, 45)
  expect lodge.switch_on(freezer)
  lodge.catch_up(friday, at(22))
  for entry in copy lodge.entries {
    expect not lodge.bring_forward(entry.id) and not lodge.switch_on(entry.id)
  }

  expect lodge.switch_off(freezer) and lodge.entries[freezer].today.minutes_done == 300
  expect json.try_decode<Lodge>(json.encode(lodge)) == lodge
}
