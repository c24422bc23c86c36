// A plan has no time for what's waiting on a chore that's to be done by hand. It may have too
// little for a follower, which gets its own turn back once its first is finished. This works out
// what those will really get, and what that leaves for the chores that may not use the reserve.
import ../booking { Job }
import ../obstacle { Obstacle }
import ../plan { Plan }
import ../promises
import ./arranging
import ./sequel { Sequel, after_done, after_obeying, turning_points }
import ./sharing { Advice, Workload }
import ./turns
import ./vetting { vetted }

// Whether the plan may be hiding what some job will really get.
pub fn is_needed(plan: Plan) -> Bool {
  claim result == promises.keeps_waiting(plan.bookings)

  jobs = plan.jobs()
  plan.bookings.any(booking => {
    booking.job.awaits_reserve(jobs)
      or (booking.is_left_to_hand() and is_awaited(jobs, booking.job))
  })
}

fn is_awaited(jobs: [Job], other: Job) -> Bool {
  jobs.any(job => job.minutes > 0 and job.waits_for(other))
}

// The plan as it would be if Done were tapped now for all that's to be done by hand, with no offer
// that costs the lamps light. Those chores have nothing left to run, but keep their obstacles.
pub fn once_done(workload: Workload, usual: Advice) -> Advice {
  var rehearsal = Rehearsal(workload, usual)
  while rehearsal.would_free_another() and rehearsal.turn_to_retry() is none {
    rehearsal.tap_done()
  }

  // Going back more than once could take minutes.
  if rehearsal.turn_to_retry() is some(turn) { rehearsal.tap_done(before_turn: turn) }
  while rehearsal.would_free_another() { rehearsal.tap_done() }
  rehearsal.outcome()
}

// The day, as Done is tapped for more and more of it. A turn is a place in `order`.
type Rehearsal {
  workload: Workload,
  order: List<Int>,
  // The turn of each job that Done has been tapped for, and why it had no power.
  tapped: Map<Int, Obstacle> = Map(),
  // The plan that those taps leave.
  advice: Advice,
}

fn Rehearsal.new(workload: Workload, usual: Advice) -> Rehearsal {
  // A job that may use the reserve isn't moved for one that's waiting.
  jobs = usual.plan.bookings.map(booking => {
    is_fixed = booking.job.may_use_reserve() and not booking.job.follows_any(workload.jobs)
    if is_fixed { booking.as_announced() } else { booking.job }
  })

  Rehearsal {
    workload: Workload { outlook: workload.outlook, jobs },
    order: turns.in_turn(workload.jobs),
    advice: vetted(workload, usual),
  }
}

// The jobs that the plan now leaves to be done by hand, by their turns and in that order.
fn Rehearsal.to_tap(self) -> Map<Int, Obstacle> {
  var found = Map<Int, Obstacle>()
  for turn, index in @order {
    booking = @advice.plan.bookings[index]
    obstacle = @advice.obstacles.get(booking.job.id) else continue
    if booking.is_left_to_hand() and not obstacle.is_a_wait() { found[turn] = obstacle }
  }

  found
}

fn Rehearsal.job_at(self, turn: Int) -> read Job { @workload.jobs[@order[turn]] }

fn Rehearsal.would_free_another(self) -> Bool {
  @to_tap().any((turn, _) => is_awaited(@workload.jobs, @job_at(turn)))
}

// If a follower has taken a job's power, then what's left may do after all for a later one that
// went without to save the reserve. This is the first of those.
fn Rehearsal.turn_to_retry(self) -> Int? {
  displaced = try @to_tap().keys().first()
  @tapped.keys().filter(turn => turn > displaced and @tapped[turn] == :reserve).min()
}

// Taps Done for all that's now to be done by hand, and plans the day again. With `before_turn`, the
// jobs from that turn on aren't tapped, even those that were.
fn Rehearsal.tap_done(edit self, before_turn: Int? = none) {
  for turn, obstacle in @to_tap() { @tapped[turn] = obstacle }
  if before_turn is some(end) { @tapped.retain((turn, _) => turn < end) }

  var jobs = copy @workload.jobs
  for turn, _ in @tapped { jobs[@order[turn]].minutes = 0 }
  left = Workload { outlook: @workload.outlook, jobs }
  @advice = vetted(left, arranging.arrange(left))
}

fn Rehearsal.outcome(self) -> Advice {
  var advice = copy @advice
  for turn, obstacle in @tapped { advice.obstacles[@job_at(turn).id] = obstacle }
  advice
}

// The ids of the followers that will leave the lamps shorter than `plan` does, once their firsts
// are finished. `foreseen` is the plan that `once_done` gave.
pub fn dimmers(plan: Plan, foreseen: Plan) -> List<Int> {
  jobs = plan.jobs()
  followers = jobs.filter(job => job.awaits_reserve(jobs))
  var sequels = turning_points(foreseen).map(minute => after_obeying(foreseen, minute))
  sequels.push(Sequel { fresh: Advice { plan: foreseen }, offers: [] })

  // Of several that are to be done by hand, any may be the first to be tapped.
  tapped = List.filled_by(jobs.size, index => index).filter(index => {
    foreseen.bookings[index].job.minutes == 0 and followers.any(job => job.follows(jobs[index]))
  })

  if tapped.size > 1 { sequels.append(tapped.map(index => after_done(plan, index))) }
  least = min(0, plan.night().spare())
  run = sequels
    .filter(sequel => sequel.spare() < least)
    .flat_map(sequel => sequel.fresh.plan.bookings.filter(booking => booking.is_offered()))
  followers.map(job => job.id).filter(id => run.any(booking => booking.job.id == id))
}
