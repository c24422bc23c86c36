// Plans in which one chore follows another. Each job's id is its place in the list.
import ../booking { Job }
import ../chore { Kind }
import ../fixtures { advise_on, at, hours, job, outlook_with, times, until_ten }
import ../obstacle { Obstacle }
import ../units { Span }
import ./planner
import ./sharing { Advice, Workload }

fn minutes_given(advice: Advice) -> List<Int> {
  advice.plan.bookings.map(booking => booking.minutes())
}

test "a follower starts after its first's last piece, whatever time was announced for it" {
  follower = Job { ..job(Kind.all[each(1..4)], 10, 60, after: 1), expected_at: at(8) }
  jobs = [
    job(:water, 600, 60, window: hours(9, 10)),
    job(:need, 600, 120, window: hours(8, 11)),
    follower,
  ]
  expect times(advise_on(outlook_with(2000, watts: 700), jobs))[1..]
    == [[hours(8, 9), hours(10, 11)], [hours(11, 12)]]
}

test "a follower waits if its first has none or only part of its time" {
  first = job(:need, 100, 120, is_cycle: each(true, false), window: hours(8, 9))
  follower = job(:need, each(100, 1001), 60, by_hand: "By hand", after: 0)
  advice = advise_on(outlook_with(2000), [first, follower])
  expect times(advice)[1] == [] and advice.obstacles.get(1) == :follows
}

test "one with too little left of its own hours says so instead" {
  for (minutes, obstacle) in [(60, Obstacle.follows), (61, :no_time)] {
    follower = job(:extra, 100, minutes, window: each(hours(6, 9), hours(12, 13)), after: 0)
    advice = advise_on(outlook_with(2000), [job(:water, 1001, 60), follower])
    expect times(advice)[1] == [] and advice.obstacles.get(1) == obstacle
  }
}

test "a follower whose first ends too late for it has no time" {
  jobs = [job(:need, 100, 61), job(:need, 100, 60, is_cycle: true, window: hours(6, 10), after: 0)]
  expect advise_on(outlook_with(2000), jobs).obstacles.get(1) == :no_time
}

test "an extra that follows a chore waits for both that and the water" {
  for (water, need) in [(60, 120), (120, 60)] {
    jobs = [job(:water, 100, water), job(:need, 100, need), job(:extra, 100, 60, after: 1)]
    expect times(advise_on(outlook_with(2000), jobs))[2] == [hours(10, 11)]
  }
}

test "when its first has more to do, a follower goes off, unless it's a cycle that has started" {
  for (is_cycle, expected) in [(false, hours(20, 21)), (true, hours(19, 20))] {
    follower = job(:need, 100, 60, is_cycle: is_cycle, is_on: true, window: until_ten, after: 0)
    jobs = [job(:water, 100, 60, window: until_ten), follower]
    expect times(advise_on(outlook_with(2000, now: at(19)), jobs)) == [[hours(19, 20)], [expected]]
  }
}

// No two of these can be on together, so their times show their turns.
fn heavy(kind: Kind, by_hand: Str = "", after: Int? = none) -> Job {
  job(kind, 600, 60, by_hand: by_hand, after: after)
}

fn first_hours(jobs: [Job]) -> List<Int?> {
  times(advise_on(outlook_with(2000, watts: 700), jobs)).map(spans => (try spans.first()).from / 60)
}

test "followers that would be ahead of their first go just after it, in their usual order" {
  jobs = [
    heavy(:need, after: 3),
    heavy(:water, after: 3),
    heavy(:need, by_hand: "Stove"),
    heavy(:need, by_hand: "Stove"),
    heavy(:need, by_hand: "Stove"),
  ]
  expect first_hours(jobs) == [11, 10, 8, 9, 12]
}

test "one that would be behind its first keeps its own turn" {
  expect first_hours([heavy(:water), heavy(:can_wait, after: 0), heavy(:need)]) == [8, 10, 9]
}

test "one whose first is finished has its own turn back" {
  others = [heavy(:extra), heavy(:need, after: 0)]
  expect first_hours([heavy(:can_wait)].list() + others) == [9, 8, 10]
  expect first_hours([Job { ..heavy(:can_wait), minutes: 0 }].list() + others) == [none, 9, 8]
}

test "one goes after its first's second cycle too" {
  cycle = job(:need, 600, 60, is_cycle: true)
  jobs = [Job { ..cycle, is_on: true }, Job { ..heavy(:water, after: 0), id: 1 }, cycle]
  expect times(planner.advise(Workload { outlook: outlook_with(2000, watts: 700), jobs }))
    == [[hours(8, 9)], [hours(10, 11)], [hours(9, 10)]]
}

test "a chore that can wait goes ahead of the extras if drinking water follows it" {
  jobs = [heavy(:water, after: 3), heavy(:extra), heavy(:can_wait), heavy(:can_wait)]
  expect first_hours(jobs) == [9, 10, 11, 8]
}

// In one piece the dryer would run from 13:00, and leave the lamps short.
test "a follower is split to save the lamps, though its first could be done by hand" {
  var outlook = outlook_with(2000, watts: 1000, sunny: Span { from: at(8), to: at(16, minute: 30) })
  outlook.system.lamp_watts = 100
  jobs = [
    job(:need, 960, 300, after: 1),
    job(:water, 100, 60, by_hand: "Carry it"),
    job(:water, 900, 60, is_cycle: true, window: hours(12, 13)),
  ]
  advice = advise_on(outlook, jobs)
  expect times(advice)[..2] == [[hours(9, 12), hours(13, 15)], [hours(8, 9)]]
  expect advice.plan.night().is_covered()
}

// The reserve is 500 Wh, so the first leaves 40 Wh to spare.
test "a first that's optional or has a way by hand isn't offered if its follower would take the reserve" {
  (outlook, window) =
    each((outlook_with(640), hours(6, 18)), (outlook_with(590, now: at(19)), until_ten))
  first = each(
    job(:water, 100, 60, by_hand: "Carry it", window: window),
    job(:can_wait, 100, 60, window: window),
  )

  for (watts, expected) in [(40, [60, 60]), (41, [0, 0])] {
    follower = job(:need, watts, 60, is_cycle: each(true, false), window: window, after: 0)
    advice = advise_on(outlook, [first, follower])
    expect minutes_given(advice) == expected and advice.dimmers.is_empty()
    if watts == 41 { expect advice.obstacles.values() == [:reserve, :follows] }
  }
}

test "a follower may take the reserve if its first has no way by hand, or uses only spilled sun" {
  var outlook = outlook_with(2000, watts: 500, sunny: hours(8, 12))
  outlook.system.lamp_watts = 290
  follower = job(:need, 100, 60, window: hours(14, 18), after: 0)
  for (by_hand, window, minutes) in [
    ("", hours(13, 14), 60), ("Carry it", hours(8, 9), 60), ("Carry it", hours(13, 14), 0),
  ] {
    first = job(:water, 20, 60, by_hand: by_hand, window: window)
    advice = advise_on(outlook, [first, follower])
    expect minutes_given(advice) == [minutes, minutes]
    expect advice.dimmers.has(1) == (minutes == 0)
  }
}

// There are 140 Wh to spare, of which the first takes 100 Wh.
test "no later optional chore is offered the power that a follower is going to take" {
  for (watts, expected) in [(30, [60, 60, 60]), (41, [0, 0, 60]), (131, [0, 0, 54])] {
    follower = job(:need, watts, 60, is_cycle: true, after: 0)
    jobs = [job(:need, 100, 60, by_hand: "Stove"), follower, job(:extra, 10, 60)]
    advice = advise_on(outlook_with(640), jobs)
    expect minutes_given(advice) == expected
    expect (advice.obstacles.get(2) == :reserve) == (watts == 131)
  }
}

// There are 500 Wh to spare, and the follower will take 200 Wh of them either way.
test "a first keeps its power if an earlier chore has to make way for its follower" {
  jobs = [
    job(:water, 400, 60, by_hand: "Carry it"),
    job(:need, 50, 60, by_hand: "Stove"),
    job(:need, 200, 60, after: 1),
  ]
  expect minutes_given(advise_on(outlook_with(1000), jobs)) == [0, 60, 60]
}

// There are 800 Wh to spare. The plan has no room for the follower, but at 9:00 it would take it.
test "a follower is counted for the time that it will take from another, once it has its turn back" {
  for (watts, minutes) in [(500, 60), (501, 0)] {
    jobs = [
      job(:need, 200, 60, by_hand: "Stove", window: hours(9, 10)),
      job(:can_wait, 100, 60, window: hours(8, 9)),
      job(:need, watts, 60, window: hours(9, 10), after: 1),
    ]

    var outlook = outlook_with(1300)
    outlook.system.watt_limit = 600
    expect minutes_given(advise_on(outlook, jobs)) == [60, minutes, 0]
  }
}

// The follower would reach the floor if both had run, but it has its turn before the later one.
test "a first isn't offered on the chance that a later chore leaves too little for its follower" {
  jobs = [
    job(:can_wait, 100, 60, is_cycle: true),
    job(:need, 600, 60, is_cycle: true, after: 0),
    job(:can_wait, 300, 60, is_cycle: true),
  ]
  expect minutes_given(advise_on(outlook_with(1000), jobs)) == [0, 0, 60]
}

// There are 500 Wh to spare. With both tapped, the small follower takes the large one's hour.
test "a follower warns if it would leave the lamps short when only its own first is tapped Done" {
  by_hand = job(:need, 1001, 60, by_hand: "By hand")
  followers = [(0, 450), (1, 600)].map(
    ((after, watts)) => job(:need, watts, 60, window: hours(8, 9), after: after)
  )
  expect advise_on(outlook_with(1000), [by_hand, by_hand].list() + followers).dimmers == [3]
}
