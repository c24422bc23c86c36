// Plans in which one chore follows another. Each job's id is its place in the list.
import ./booking { Job }
import ./chore { Kind }
import ./fixtures { at, hours, job, outlook_with, until_ten }
import ./forecast { Outlook }
import ./planner { Advice }
import ./search
import ./units { Span }

fn advise_on(outlook: Outlook, jobs: [Job]) -> Advice {
  planner.advise(outlook, List.filled_by(jobs.size, id => Job { ..jobs[id], id }))
}

fn times(advice: Advice) -> List<List<Span>> { advice.plan.bookings.map(booking => booking.spans) }

test "a follower starts after its first's last piece, whatever time was announced for it" {
  follower = Job { ..job(Kind.all[each(1..4)], 10, 60, after: 1), expected_at: at(8) }
  jobs = [
    job(:water, 600, 60, window: hours(9, 10)),
    job(:need, 600, 120, window: hours(8, 11)),
    follower,
  ]
  expect times(advise_on(outlook_with(2000, watts: 700), jobs))[1..]
    == [[hours(8, 9), hours(10, 11)], [hours(11, 12)]]
}

test "a follower waits if its first has none or only part of its time" {
  first = job(:need, 100, 120, is_cycle: each(true, false), window: hours(8, 9))
  follower = job(:need, each(100, 1001), 60, by_hand: "By hand", after: 0)
  advice = advise_on(outlook_with(2000), [first, follower])
  expect times(advice)[1] == [] and advice.obstacles.get(1) == :follows
}

test "one with too little left of its own hours says so instead" {
  for (minutes, obstacle) in [(60, search.Obstacle.follows), (61, :no_time)] {
    follower = job(:extra, 100, minutes, window: each(hours(6, 9), hours(12, 13)), after: 0)
    advice = advise_on(outlook_with(2000), [job(:water, 1001, 60), follower])
    expect times(advice)[1] == [] and advice.obstacles.get(1) == obstacle
  }
}

test "a follower whose first ends too late for it has no time" {
  jobs = [job(:need, 100, 61), job(:need, 100, 60, is_cycle: true, window: hours(6, 10), after: 0)]
  expect advise_on(outlook_with(2000), jobs).obstacles.get(1) == :no_time
}

test "an extra that follows a chore waits for both that and the water" {
  for (water, need) in [(60, 120), (120, 60)] {
    jobs = [job(:water, 100, water), job(:need, 100, need), job(:extra, 100, 60, after: 1)]
    expect times(advise_on(outlook_with(2000), jobs))[2] == [hours(10, 11)]
  }
}

test "when its first has more to do, a follower goes off, unless it's a cycle that has started" {
  for (is_cycle, expected) in [(false, hours(20, 21)), (true, hours(19, 20))] {
    follower = job(:need, 100, 60, is_cycle: is_cycle, is_on: true, window: until_ten, after: 0)
    jobs = [job(:water, 100, 60, window: until_ten), follower]
    expect times(advise_on(Outlook { ..outlook_with(2000), now: at(19) }, jobs))
      == [[hours(19, 20)], [expected]]
  }
}
