// Plans for chores whose hours go past dusk.
import random
import ../booking { Job }
import ../chore { Kind }
import ../fixtures { advise_on, at, hours, job, outlook_with, span, times, until_ten }
import ../units { Span, dusk }

fn busy(window: Span) -> Job {
  job(:water, 900, window.minutes(), is_cycle: true, window: window)
}

test "a chore that fits in daylight stays there, even in pieces or between the quarter hours" {
  kind = each(Kind.need, Kind.can_wait)
  pausable = job(kind, 200, 120, window: hours(15, 22))
  advice = advise_on(outlook_with(2000, watts: 900, now: at(15)), [busy(hours(16, 17)), pausable])
  expect times(advice)[1] == [hours(15, 16), hours(17, 18)]

  cycle = job(kind, 200, 53, is_cycle: true, window: until_ten)
  until_seven_past = busy(Span { from: at(17), to: at(17, minute: 7) })
  expect times(advise_on(outlook_with(2000, now: at(17)), [until_seven_past, cycle]))[1]
    == [span(at(17, minute: 7), at(18))]
}

test "a chore that doesn't fit in daylight starts as early as it may, and crosses dusk" {
  late = job(Kind.all[each(0..4)], 100, 61, is_cycle: each(true, false), window: until_ten)
  expect times(advise_on(outlook_with(2000, now: at(17)), [late]))
    == [[span(at(17), at(18, minute: 1))]]
}

test "one that can pause uses the daylight that's left, and a cycle waits for room" {
  first = busy(Span { from: at(17, minute: 30), to: at(18, minute: 7) })
  for (is_cycle, expected) in [
    (false, [span(at(17), at(17, minute: 30)), span(at(18, minute: 7), at(18, minute: 37))].list()),
    (true, [span(at(18, minute: 7), at(19, minute: 7))].list()),
  ] {
    late = job(:need, 200, 60, is_cycle: is_cycle, window: until_ten)
    expect times(advise_on(outlook_with(2000, now: at(17)), [first, late]))[1] == expected
  }
}

// At 19:00 the night needs 450 Wh.
test "in the evening an extra gets what can be spared, but not for less than a quarter of an hour" {
  phones = job(:extra, 60, 120, window: until_ten)
  expect times(advise_on(outlook_with(465, now: at(19)), [phones]))
    == [[span(at(19), at(19, minute: 15))]]
  expect times(advise_on(outlook_with(464, now: at(19)), [phones])) == [[]]
  expect times(advise_on(outlook_with(464, now: at(19)), [Job { ..phones, is_on: true }]))
    == [[span(at(19), at(19, minute: 14))]]
}

// In one piece the dryer would run from 13:00, and leave the lamps short.
test "a need is still split to save the lamps, though a later one then crosses dusk" {
  var outlook = outlook_with(2000, watts: 1000, sunny: Span { from: at(8), to: at(16, minute: 30) })
  outlook.system.lamp_watts = 100
  jobs = [
    busy(hours(12, 13)),
    job(:need, 960, 300, window: hours(9, 18)),
    job(:need, 50, 200, is_cycle: true, window: hours(13, 22)),
  ]
  advice = advise_on(outlook, jobs)
  expect times(advice)[1..] == [[hours(9, 12), hours(13, 15)], [span(at(15), at(18, minute: 20))]]
  expect advice.plan.night().is_covered()
}

test "a chore that's short of energy isn't put off until the evening" {
  advice = advise_on(outlook_with(600), [job(:extra, 100, 180, window: until_ten)])
  expect times(advice) == [[hours(8, 9)]] and advice.obstacles.get(0) == :reserve
}

test "each obstacle is named in the evening too" {
  jobs = [
    job(:need, 951, 10, window: until_ten),
    job(:need, 10, 181, is_cycle: true, window: until_ten),
    job(:need, 900, 60, is_cycle: true, window: until_ten),
    job(:can_wait, 900, 60, window: until_ten),
  ]
  expect advise_on(outlook_with(1000, now: at(19)), jobs).obstacles.values()
    == [:lamps, :no_time, :low_battery, :reserve]
}

fn any_job(edit rng: random.Rng) -> Job {
  job(
    Kind.all[rng.below(4)],
    50 + 100 * rng.below(10),
    10 + rng.below(100),
    is_cycle: rng.chance(0.5),
    by_hand: if rng.chance(0.3) { "By hand" } else { "" },
    window: hours(15 + rng.below(4), 19 + rng.below(4)),
  )
}

// The plan's proved check is the model here. The last job can wait, so it has the last turn, and
// taking it out leaves the plan that it was fitted to.
test "a chore goes past dusk only if it has to, and no earlier minute would do" (seed: u32) {
  set_time_limit(120s)
  var rng = random.new(seed)
  var jobs = List<Job>(), last = any_job(edit rng)
  for _ in 0..rng.below(4) { jobs.push(any_job(edit rng)) }
  last.chore.kind = :can_wait
  now = at(15) + rng.below(300)
  outlook = outlook_with(500 + rng.below(1501), watts: rng.below(900), now: now)
  var plan = advise_on(outlook, jobs + [last]).plan
  spans = copy plan.bookings[jobs.size].spans
  if not spans.is_empty() and spans.all(piece => piece.to <= dusk) { return }

  for from in now..=last.chore.window.to - last.minutes {
    if spans.is_empty() or from < spans[0].from or from + last.minutes <= dusk {
      expect not plan.book(jobs.size, [Span { from, to: from + last.minutes }])
    }
  }
}

test "longer hours change nothing for chores that all fit in daylight" (seed: u32) {
  var rng = random.new(seed)
  var jobs = List<Job>()
  for _ in 0..3 { jobs.push(any_job(edit rng)) }
  var by_day = copy jobs
  for edit one in by_day {
    one.chore.window = Span { from: one.chore.window.from - 180, to: dusk }
  }

  for edit one in jobs { one.chore.window.from -= 180 }
  outlook = outlook_with(1000 + rng.below(1001), watts: rng.below(900), now: at(12))
  usual = advise_on(outlook, by_day)
  if usual.obstacles.is_empty() and usual.plan.night().is_covered() {
    expect times(advise_on(outlook, jobs)) == times(usual)
  }
}
