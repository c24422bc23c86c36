// Shares out the day's power, one job at a time, beginning with the most important.
import ../booking { Booking, Job }
import ../chore { Kind }
import ../forecast { Outlook }
import ../obstacle { Obstacle }
import ../plan { Plan }
import ../promises
import ../units { Energy, Span }
import ./foresight
import ./placing
import ./search { Search }

// `obstacles` has the id of each job that didn't get all of its time, and `dimmers` of each
// follower that will leave the lamps short once its first is finished.
pub data Advice { plan: Plan, obstacles: Map<Int, Obstacle> = Map(), dimmers: List<Int> = [] }

pub fn advise(take outlook: Outlook, jobs: [Job]) -> Advice {
  proved require outlook.system.standby_watts + jobs.sum(job => job.watts_now())
    <= outlook.system.watt_limit
  claim is_fair(result, outlook, jobs, is_anyone_waiting(outlook, jobs))

  usual = arrange(outlook, jobs)
  if not foresight.is_needed(usual.plan) { return usual }
  done = foresight.once_done(usual)
  var advice = share_out(outlook, jobs, usual.plan, done)
  advice.dimmers = foresight.dimmers(advice.plan, done.plan)
  advice
}

pub spec fn is_anyone_waiting(outlook: Outlook, jobs: [Job]) -> Bool {
  require outlook.system.standby_watts + jobs.sum(job => job.watts_now())
    <= outlook.system.watt_limit

  promises.keeps_waiting(arrange(outlook, jobs).plan.bookings)
}

// A plan that looks no further than the jobs' turns as they are now.
pub fn arrange(take outlook: Outlook, jobs: [Job]) -> Advice {
  proved require outlook.system.standby_watts + jobs.sum(job => job.watts_now())
    <= outlook.system.watt_limit
  claim is_fair(result, outlook, jobs, false)

  var settled = Plan(outlook, jobs)
  var advice = share_out(outlook, jobs, settled, none)

  // While the lamps are short, each job that takes from them is tried at other times.
  order = in_turn(jobs)
  last = order.find_last_where(index => jobs[index].may_use_reserve()) else return advice
  for index in order[..last + 1] {
    if advice.shortfall() <= 0 { break }
    for pieces in other_times(settled, advice, index) {
      if advice.shortfall() <= 0 or not settled.book(index, pieces) { continue }
      trial = share_out(outlook, jobs, settled, none)
      if trial.is_better_than(advice) and not trial.cuts_in_on(advice, index) { advice = trial }
    }

    _ = settled.book(index, advice.plan.bookings[index].spans)
  }

  advice
}

// The plan is for these jobs, and no water or need is left short if there's room for it. Whatever
// is left short has a reason, so the family is told of it. While others are waiting, one that can
// be done by hand may have to leave its room to them.
pub spec fn is_fair(
  advice: Advice,
  outlook: Outlook,
  jobs: [Job],
  are_others_waiting: Bool,
) -> Bool {
  bookings = advice.plan.bookings
  advice.plan.outlook == outlook
    and bookings.map(booking => booking.job) == jobs
    and (every index in 0..jobs.size {
      promises.is_served(outlook, bookings, index)
        or (are_others_waiting and jobs[index].chore.by_hand != "")
    })
    and every booking in bookings {
      booking.job.is_under_way()
        or booking.minutes() == booking.job.minutes
        or advice.obstacles.has(booking.job.id)
    }
}

fn Advice.shortfall(self) -> Energy { -@plan.night().spare() }

// The lamps never gain at the cost of a chore that could have had their reserve.
fn Advice.is_better_than(self, other: Advice) -> Bool {
  for index, booking in @plan.bookings {
    if booking.job.may_use_reserve() and booking.minutes() < other.plan.bookings[index].minutes() {
      return false
    }
  }

  @shortfall() < other.shortfall()
}

// Whether that job's new times would have something that's on go off sooner than its prompt said.
// They may if they were announced, or if there has been news and the lamps gain a watt-hour or
// more.
fn Advice.cuts_in_on(self, other: Advice, index: Size) -> Bool {
  moved = @plan.bookings[index]
  is_allowed = if moved.job.expected_at is some(start) {
    moved.spans.first()?.from == max(start, @plan.outlook.now)
  } else {
    units.watt_hours(other.shortfall() - @shortfall()) > 0
  }

  if is_allowed { return false }
  for at, booking in @plan.bookings {
    now = @plan.outlook.now
    if booking.job.is_on and booking.on_until(now) < other.plan.bookings[at].on_until(now) {
      return true
    }
  }

  false
}

// Times to try for a job that can pause and has all of its own in daylight. `ahead` has the jobs
// before it.
fn other_times(ahead: Plan, advice: Advice, index: Size) -> List<List<Span>> {
  usual = advice.plan.bookings[index]
  if not usual.job.may_use_reserve() or usual.job.chore.is_cycle or usual.spans.is_empty() {
    return []
  }

  if not placing.is_all_by_dusk(usual.job, usual.spans) { return [] }
  not_before = ahead.wait_ends_at(usual.job) else return []
  Search(ahead, usual.job, not_before).thriftier_than(usual.spans, advice.shortfall())
}

// Gives each job its turn. One that has all of its time by dusk in `settled` keeps those times.
// With `done`, the plan as it will be once the waiting is over, an offer gets no more than it has
// there.
fn share_out(take outlook: Outlook, jobs: [Job], settled: Plan, done: read Advice?) -> Advice {
  proved require outlook.system.standby_watts + jobs.sum(job => job.watts_now())
    <= outlook.system.watt_limit
  claim is_fair(result, outlook, jobs, done is not none)

  var plan = Plan(outlook, jobs), obstacles = Map<Int, Obstacle>()
  order = in_turn(jobs)
  for at, index in order {
    invariant plan.outlook == old outlook and plan.bookings.size == jobs.size
    invariant every other, booking in plan.bookings { booking.job == jobs[other] }
    invariant every later in at..order.size {
      jobs[order[later]].is_under_way() or plan.bookings[order[later]].spans.is_empty()
    }

    invariant every earlier in 0..at {
      promises.is_served(plan.outlook, plan.bookings, order[earlier])
        or (done is not none and jobs[order[earlier]].chore.by_hand != "")
    }

    invariant every earlier in 0..at {
      booking = plan.bookings[order[earlier]]
      booking.job.is_under_way()
        or booking.minutes() == booking.job.minutes
        or obstacles.has(booking.job.id)
    }

    job = jobs[index]
    if job.minutes == 0 or job.is_under_way() { continue }
    spec before = plan.bookings
    prove if not job.chore.kind.is_optional { promises.ahead_of(before, index) == before }
    found = match done {
      some(foreseen) if not job.may_use_reserve() and plan.wait_ends_at(job) is not none =>
        give_foreseen(edit plan, index, foreseen)
      some(foreseen) if job.follows_any(jobs) =>
        placing.give_turn(edit plan, index, foreseen.plan.bookings[index].spans)
      else => placing.give_turn(edit plan, index, settled.bookings[index].spans)
    }

    if found is some(obstacle) { obstacles[job.id] = obstacle }

    prove every earlier in 0..=at {
      if not jobs[order[earlier]].chore.kind.is_optional {
        promises.ahead_of(plan.bookings, order[earlier])
          == promises.ahead_of(before, order[earlier])
      }
    }
  }

  Advice { plan, obstacles }
}

// Books the job's times in `done`, and says what stops it from having all.
fn give_foreseen(edit plan: Plan, index: Size, done: Advice) -> Obstacle? {
  require index < plan.bookings.size
  spec before = old plan.bookings
  proved require plan.bookings[index].spans.is_empty() and plan.bookings[index].job.minutes > 0

  claim plan.outlook == old plan.outlook
  claim plan.bookings == before.with_item_at(index, Booking {
    job: before[index].job,
    spans: plan.bookings[index].spans,
  })

  claim (result is none) == (plan.bookings[index].minutes() == before[index].job.minutes)

  _ = plan.book(index, done.plan.bookings[index].spans)
  booking = plan.bookings[index]
  if booking.minutes() == booking.job.minutes { return none }

  // Otherwise those that are waiting would move a chore that it has to fit beside, or to follow.
  if done.obstacles.get(booking.job.id) is some(obstacle) and not obstacle.is_a_wait() {
    obstacle
  } else {
    :crowded
  }
}

// The jobs' indexes, with the most important first.
pub fn in_turn(jobs: [Job]) -> List<Int> {
  claim result.size == jobs.size and every index in result { 0 <= index < jobs.size }
  claim every index in 0..jobs.size { result.has(index) }
  claim every later, second in result {
    every earlier in 0..later { promises.goes_before(jobs, result[earlier], second) }
  }

  places = List.filled_by(jobs.size, index => place(jobs, index))
  List.filled_by(jobs.size, index => index).sorted_by(index => places[index])
}

// A follower that would be ahead of its first takes its turn just after it.
fn place(jobs: [Job], index: Size) -> (Int, Int, Int) {
  require index < jobs.size
  claim result == promises.place(jobs, index, jobs.size)

  own = rank(jobs, jobs[index])
  var latest: (Int, Int, Int) = (own, index, 0)
  for other, first in jobs {
    if jobs[index].follows(first) { latest = max(latest, (rank(jobs, first), other, own)) }
  }

  latest
}

// A follower never has its turn before its first, and any other job goes by its own rank.
pub proof fn keeps_turns(jobs: [Job], first: Size, other: Size) {
  require first < jobs.size and other < jobs.size and jobs[first].chore.after is none

  spec ranks = (promises.turn(jobs, jobs[first]), promises.turn(jobs, jobs[other]))

  claim if promises.follows(jobs[other], jobs[first]) { promises.goes_before(jobs, first, other) }
  claim if jobs[other].chore.after is none {
    promises.goes_before(jobs, first, other) == ((ranks.0, first) < (ranks.1, other))
  }
}

fn rank(jobs: [Job], job: Job) -> Int {
  claim result == promises.turn(jobs, job)

  holds_water =
    jobs.any(water => water.chore.kind == :water and water.minutes > 0 and water.follows(job))
  ranking(job.chore.kind, job.chore.can_be_done_by_hand(), job.was_put_off or holds_water)
}

// What can only be done with power goes first, so that the reserve is spent only if it has to be.
// A chore that has already waited a day goes ahead of the extras, or it might wait forever. So does
// one that drinking water follows, since the extras wait for that.
table ranking(kind: Kind, can_be_done_by_hand: Bool, is_pressing: Bool) -> Int {
  :water    | false | _     => 1
  :need     | false | _     => 2
  :water    | true  | _     => 3
  :need     | true  | _     => 4
  :can_wait | _     | true  => 5
  :extra    | _     | _     => 6
  :can_wait | _     | false => 7
}
