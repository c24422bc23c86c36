import ./fixtures { at, hours, job, outlook_with }

test "nothing is switched on until what's finished has been switched off" {
  var plan = Plan(outlook_with(2000), [job(:need, 800, 0, is_on: true), job(:need, 700, 60)])
  expect plan.book(1, [hours(8, 9)])
  expect to_switch_off(plan).map(booking => booking.job.chore.watts) == [800]
  expect to_switch_on(plan).is_empty()
  expect upcoming(plan).map(start => start.span) == [hours(8, 9)]
}

test "each booking is prompted, kept on or still to come" {
  jobs = [job(:need, 1, 120, is_on: true), job(:need, 2, 120), job(:need, 3, 60)]
  var plan = Plan(outlook_with(2000), jobs)
  expect plan.book(0, [hours(8, 9), hours(14, 15)])
  expect plan.book(1, [hours(8, 10)]) and plan.book(2, [hours(12, 13)])
  expect to_keep_on(plan).map(booking => booking.job.chore.watts) == [1]
  expect to_switch_on(plan).map(booking => booking.job.chore.watts) == [2]
  expect upcoming(plan).map(start => start.span) == [hours(12, 13), hours(14, 15)]
  expect next_change(plan) == at(9)
}
