import ./fixtures { at, hours, job, outlook_with, until_ten }

test "the limit can be reached, but not passed, even for a minute" {
  var plan =
    Plan(outlook_with(2000), [job(:need, 600, 60), job(:need, 401, 60), job(:need, 400, 60)])
  expect plan.book(0, [hours(8, 9)])
  expect not plan.book(1, [Span { from: at(8, minute: 59), to: at(9, minute: 59) }])
  expect plan.book(2, [hours(8, 9)])
  expect plan.load(at(8)) == 1000 and plan.load(at(9)) == 0
}

test "an optional chore may use all but the reserve, and then nothing may use more" {
  var plan =
    Plan(outlook_with(800), [job(:can_wait, 301, 60), job(:can_wait, 300, 60), job(:need, 1, 60)])
  expect not plan.book(0, [hours(8, 9)])
  expect plan.book(1, [hours(8, 9)])
  expect not plan.book(2, [hours(9, 10)])
}

test "a need may use the reserve, but not go down to the floor" {
  var plan = Plan(outlook_with(800), [job(:need, 600, 60), job(:need, 599, 60)])
  expect not plan.book(0, [hours(8, 9)])
  expect plan.book(1, [hours(8, 9)])
}

test "a need that can be done by hand may use all but the reserve, and then nothing may use more" {
  jobs = [
    job(:need, 301, 60, by_hand: "Stove"),
    job(:water, 300, 60, by_hand: "Carry it"),
    job(:need, 1, 60),
  ]
  var plan = Plan(outlook_with(800), jobs)
  expect not plan.book(0, [hours(8, 9)])
  expect plan.book(1, [hours(8, 9)])
  expect not plan.book(2, [hours(9, 10)])
}

test "when the reserve is out of reach, what can be done by hand gets only spilled sun" {
  var outlook = outlook_with(2000, watts: 500, sunny: hours(8, 12))
  outlook.system.lamp_watts = 1000
  var plan = Plan(outlook, [job(:water, 300, 60, by_hand: "Carry it")])
  expect not plan.book(0, [Span { from: at(11, minute: 1), to: at(12, minute: 1) }])
  expect plan.book(0, [hours(11, 12)])
}

test "a cycle isn't split or cut short, and one that's under way isn't moved" {
  jobs = [job(:need, 100, 120, is_cycle: true), job(:extra, 100, 60, is_cycle: true, is_on: true)]
  var plan = Plan(outlook_with(2000), jobs)
  expect not plan.book(0, [hours(8, 9), hours(10, 11)]) and not plan.book(0, [hours(8, 9)])
  expect plan.book(0, [hours(9, 11)])
  expect not plan.book(1, []) and not plan.book(1, [hours(9, 10)])
  expect plan.bookings[1].spans == [hours(8, 9)]
}

test "an extra waits until all of the water is ready" {
  var plan = Plan(outlook_with(2000), [job(:water, 100, 120), job(:extra, 100, 60)])
  expect not plan.book(1, [hours(12, 13)])
  expect plan.book(0, [hours(9, 10)]) and not plan.book(1, [hours(12, 13)])
  expect plan.book(0, [hours(9, 11)]) and not plan.book(1, [hours(10, 11)])
  expect plan.book(1, [hours(11, 12)])
}

test "the forecast loses a tenth in charging, and stores nothing in a full battery" {
  expect Plan(outlook_with(1000, watts: 100), []).night().charge == 1900 * 60

  var plan = Plan(outlook_with(1900, watts: 500, sunny: hours(8, 12)), [job(:need, 300, 60)])
  expect plan.book(0, [hours(14, 15)])
  expect plan.night().charge == 1700 * 60
}

// The lamps take 50 W from 18:00.
test "in the evening the lamps count toward the limit, until their hours are up" {
  var outlook = outlook_with(2000)
  outlook.system.lamp_hours = 3
  var plan = Plan(outlook, [950, 951].map(watts => job(:need, watts, 10, window: until_ten)))
  expect plan.book(0, [Span { from: at(18), to: at(18, minute: 10) }])
  for (start, fits) in [(1070, true), (1071, false), (1259, false), (1260, true)] {
    expect plan.book(0, []) and plan.book(1, [Span { from: start, to: start + 10 }]) == fits
  }
}

test "a cycle runs on through dusk though it's over the limit, and nothing is offered beside it" {
  kettle = job(:need, 960, 30, is_cycle: true, is_on: true, window: until_ten)
  outlook = outlook_with(2000, now: at(17, minute: 45))
  var plan = Plan(outlook, [kettle, job(:need, 10, 15, window: until_ten)])
  expect plan.bookings[0].spans == [Span { from: 1065, to: 1095 }] and plan.load(at(18)) == 1010
  for (start, fits) in [(1065, true), (1066, false), (1094, false), (1095, true)] {
    expect plan.book(1, [Span { from: start, to: start + 15 }]) == fits
  }
}

test "what's planned for the evening is set aside, and an optional chore has only what's left" {
  jobs = [job(:need, 200, 120, window: until_ten), job(:can_wait, 101, 60), job(:can_wait, 100, 60)]
  var plan = Plan(outlook_with(1000), jobs)
  expect plan.book(0, [Span { from: at(17, minute: 30), to: at(19, minute: 30) }])
  night = plan.night()
  expect (night.charge, night.set_aside, night.spare()) == (900 * 60, 300 * 60, 100 * 60)
  expect not plan.book(1, [hours(8, 9)]) and plan.book(2, [hours(8, 9)])
}

// By 20:00 the lamps have taken 100 Wh, and the floor is 200 Wh.
test "a need may use the reserve in the evening, above the floor until the last chore ends" {
  jobs = [500, 499, 1].map(watts => job(:need, watts, 60, window: until_ten))
  var plan = Plan(outlook_with(800), jobs)
  expect not plan.book(0, [hours(19, 20)]) and plan.book(1, [hours(19, 20)])
  expect not plan.book(2, [hours(8, 9)]) and not plan.book(2, [hours(20, 21)])
}

test "no offer takes the battery to its floor under a cycle that's still running" {
  wash = job(:need, 200, 120, is_cycle: true, is_on: true, window: until_ten)
  jobs = [wash, job(:need, 100, 60, window: until_ten), job(:need, 99, 60, window: until_ten)]
  var plan = Plan(outlook_with(800, now: at(19)), jobs)
  expect not plan.book(1, [hours(19, 20)]) and plan.book(2, [hours(19, 20)])
}

test "a follower waits until all of its first's time is over, even a second cycle's" {
  cycle = job(:need, 100, 60, is_cycle: true)
  follower = Job { ..job(:need, 100, 60, after: 0), id: 1 }
  var plan = Plan(outlook_with(2000), [Job { ..cycle, is_on: true }, follower, cycle])
  expect not plan.book(1, [hours(12, 13)]) and plan.book(2, [hours(10, 11)])
  expect not plan.book(1, [Span { from: at(10, minute: 59), to: at(11, minute: 59) }])
  expect plan.book(1, [hours(11, 12)])
    and not plan.book(2, [])
    and not plan.book(2, [hours(12, 13)])
}
