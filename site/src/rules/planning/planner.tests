import random
import ../booking { Job }
import ../chore { Chore }
import ../example
import ../fixtures { advise_on, at, example_id, example_outlook, hours, job, outlook_with, times }
import ../sun { Sky }
import ../units { Guests, Minute, Percent, Span }

test "chores wait for the sun, and take turns in it" {
  outlook = outlook_with(2000, watts: 500, sunny: hours(10, 14))
  advice = advise_on(outlook, [job(:can_wait, 400, 60), job(:extra, 400, 60), job(:water, 400, 60)])
  expect times(advice) == [[hours(12, 13)], [hours(11, 12)], [hours(10, 11)]]
  expect advice.obstacles.is_empty()
}

test "on a poor day, only a need with no other way uses the reserve" {
  jobs = [job(:need, 200, 60, by_hand: "Stove"), job(:need, 200, 60), job(:can_wait, 10, 60)]
  advice = advise_on(outlook_with(600), jobs)
  expect times(advice) == [[], [hours(8, 9)], []]
  expect advice.obstacles.get(0) == :reserve and advice.obstacles.get(2) == :reserve
}

test "a need isn't done by hand while sun is being spilled" {
  var outlook = outlook_with(2000, watts: 500)
  outlook.system.lamp_watts = 1000
  advice = advise_on(outlook, [job(:water, 300, 60, by_hand: "Carry it"), job(:can_wait, 10, 60)])
  expect times(advice) == [[hours(8, 9)], []]
}

test "an extra gets nothing while the water is to be fetched by hand" {
  advice =
    advise_on(outlook_with(700), [job(:extra, 10, 60), job(:water, 300, 60, by_hand: "Carry it")])
  expect times(advice) == [[], []]
  expect advice.obstacles.get(0) == :water_first
}

test "an extra whose hours are over has no time left, whatever becomes of the water" {
  water = job(:water, 300, 60, by_hand: "Carry it")
  extras = [hours(6, 8), hours(6, 9)].map(window => job(:extra, 10, 60, window: window))
  obstacles = advise_on(outlook_with(700), extras + [water]).obstacles
  expect obstacles.get(0) == :no_time and obstacles.get(1) == :water_first
}

test "a chore that can pause goes round another, and a cycle doesn't" {
  lunch = job(:need, 600, 60, window: hours(9, 10))
  mill = job(:can_wait, 600, 120, window: hours(8, 11))
  outlook = outlook_with(2000, watts: 700)
  expect times(advise_on(outlook, [lunch, mill]))[1] == [hours(8, 9), hours(10, 11)]

  advice =
    advise_on(outlook, [lunch, Job { ..mill, chore: Chore { ..mill.chore, is_cycle: true } }])
  expect times(advice)[1] == [] and advice.obstacles.get(1) == :crowded
}

test "an extra with no other way gets what can be spared" {
  advice = advise_on(outlook_with(600), [job(:extra, 100, 180)])
  expect times(advice) == [[hours(8, 9)]] and advice.obstacles.get(0) == :reserve
}

test "a chore that was put off goes ahead of the extras" {
  (showers, washing) = (job(:extra, 300, 60, is_cycle: true), job(:can_wait, 300, 60))
  expect times(advise_on(outlook_with(900), [showers, washing])) == [[hours(8, 9)], []]
  overdue = Job { ..washing, was_put_off: true }
  expect times(advise_on(outlook_with(900), [showers, overdue])) == [[], [hours(8, 9)]]
}

test "a chore keeps the time that was announced, and one that's on stays on" {
  outlook = outlook_with(2000, watts: 500, sunny: hours(10, 14))
  jobs = [Job { ..job(:need, 100, 60), expected_at: at(15) }, job(:need, 100, 60, is_on: true)]
  expect times(advise_on(outlook, jobs)) == [[hours(15, 16)], [hours(8, 9)]]
}

test "water or a need that fits only between the quarter hours still gets its time" {
  wash = job(:can_wait, 600, 22, is_cycle: true, is_on: true)
  jobs = [wash, job(each(:water, :need), 600, 35, is_cycle: each(true, false), window: hours(6, 9))]
  advice = advise_on(outlook_with(2000), jobs)
  expect times(advice)[1] == [Span { from: at(8, minute: 22), to: at(8, minute: 57) }]
  expect advice.obstacles.is_empty()
}

// The battery gains 90 watt-minutes a minute from its floor, and the cycle drains 220 a minute.
test "water that has to wait for the battery starts in the first minute that it can" {
  water = job(:water, 320, 50, is_cycle: true, window: hours(6, 11))
  advice = advise_on(outlook_with(200, watts: 100), [water])
  expect times(advice) == [[Span { from: at(10, minute: 3), to: at(10, minute: 53) }]]
}

// The plan's check is the model here. The hours are short, so that the quarter hours often miss.
test "water is left out only if the plan refuses it at every minute" (seed: u16) {
  var rng = random.new(seed)
  minutes = 20 + rng.below(40)
  window = Span { from: at(9), to: at(9) + minutes + rng.below(25) }
  by_hand = if rng.chance(0.5) { "Carry it" } else { "" }
  jobs = [
    job(:can_wait, 100 * rng.below(8), 55 + rng.below(30), is_cycle: true, is_on: true),
    job(:water, 600, minutes, is_cycle: true, by_hand: by_hand, window: window),
  ]

  var plan = advise_on(outlook_with(rng.below(2001), watts: rng.below(700)), jobs).plan
  if plan.bookings[1].spans.is_empty() {
    for from in window.from..=window.to - minutes {
      expect not plan.book(1, [Span { from, to: from + minutes }])
    }
  }
}

type Stretch = Int where 15 <= it <= 100

test "water or a need that can pause is planned for every minute that it can use between others" (
  gaps: [Stretch; 3],
  busy: [Stretch; 2],
  spare: Stretch,
) {
  var jobs = List<Job>(), minute: Int = at(8)
  for index, minutes in busy {
    window = Span { from: minute + gaps[index], to: minute + gaps[index] + minutes }
    jobs.push(job(:water, 600, minutes, is_cycle: true, window: window))
    minute = window.to
  }

  free = gaps.sum(gap => Int(gap))
  wanted = free + each(-1, 0, Int(spare))
  window = Span { from: at(8), to: minute + gaps[2] }
  jobs.push(job(each(:water, :need), 600, wanted, window: window))
  plan = advise_on(outlook_with(2000, watts: 700), jobs).plan
  expect plan.bookings[2].minutes() == min(wanted, free)
}

test "each obstacle is named" {
  jobs = [
    job(:need, 1001, 10),
    job(:need, 10, 90, is_cycle: true, window: hours(6, 9)),
    job(:need, 500, 60, is_cycle: true),
  ]
  obstacles = advise_on(outlook_with(600), jobs).obstacles
  expect obstacles.values() == [:too_strong, :no_time, :low_battery]
}

fn example_jobs(guests: Guests) -> List<Job> {
  example.chores.map(chore => Job { id: 0, chore, minutes: chore.minutes_for(guests) })
}

test "the extras never change when the water runs" (
  sky: Sky,
  level: Percent,
  guests: Guests,
  now: Minute,
) {
  outlook = example_outlook(sky, level, guests, now)
  jobs = example_jobs(guests)
  without = jobs.filter(job => job.chore.kind != :extra)
  expect times(advise_on(outlook, jobs))[..2] == times(advise_on(outlook, without))[..2]
}

// The plan's proved check is the model here, so this shows that the search refuses no more than it
// must.
test "the search and the plan agree on every start" (
  sky: Sky,
  level: Percent,
  guests: Guests,
  now: Minute,
) {
  jobs = example_jobs(guests)
  var plan = advise_on(example_outlook(sky, level, guests, now), jobs).plan
  washing = example_id("Washing machine")
  expect plan.book(washing, [])

  (spans, obstacle) = placing.propose(plan, plan.bookings[washing].job)
  expect spans.is_empty() == (obstacle is not none)
  if spans.is_empty() {
    for from in units.dawn..=at(13, minute: 45) by 15 {
      expect not plan.book(washing, [Span { from, to: from + 75 }])
    }
  } else {
    expect plan.book(washing, spans)
  }
}
