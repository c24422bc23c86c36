// The planner's first pass, which looks no further than the jobs' turns as they are now.
import ../plan { Plan }
import ../units { Energy, Span }
import ./placing { Terms }
import ./search { Search }
import ./sharing { Advice, Workload }
import ./turns

// Gives each job its turn. While the lamps are then short, each job that takes from them is tried
// at other times.
pub fn arrange(workload: Workload) -> Advice {
  claim sharing.is_fair(result, workload, false)

  // This has the jobs whose times have been decided.
  var decided = Plan(workload.outlook, workload.jobs)
  var advice = share_around(workload, decided)
  order = turns.in_turn(workload.jobs)
  last = order.find_last_where(index => workload.jobs[index].may_use_reserve()) else return advice
  for index in order[..last + 1] {
    if shortfall(advice.plan) <= 0 { break }
    for pieces in other_times(decided, advice.plan, index) {
      if shortfall(advice.plan) <= 0 or not decided.book(index, pieces) { continue }
      trial = share_around(workload, decided)
      if is_better(trial.plan, advice.plan)
          and not stops_one_early(trial.plan, advice.plan, index) {
        advice = trial
      }
    }

    _ = decided.book(index, advice.plan.bookings[index].spans)
  }

  advice
}

// Gives each job its turn, keeping the times that have been decided.
fn share_around(workload: Workload, decided: Plan) -> Advice {
  claim sharing.is_fair(result, workload, false)

  terms = List.filled_by(workload.jobs.size, index => Terms.keep(decided.bookings[index].spans))
  sharing.share_out(workload, terms)
}

fn shortfall(plan: Plan) -> Energy { -plan.night().spare() }

// Times to try for a job that can pause and has all of its own in daylight. `ahead` has the jobs
// before it.
fn other_times(ahead: Plan, best: Plan, index: Size) -> List<List<Span>> {
  usual = best.bookings[index]
  if not usual.job.may_use_reserve() or usual.job.chore.is_cycle or usual.spans.is_empty() {
    return []
  }

  if not placing.is_all_by_dusk(usual.job, usual.spans) { return [] }
  not_before = ahead.wait_ends_at(usual.job) else return []
  Search(ahead, usual.job, not_before).thriftier_than(usual.spans, shortfall(best))
}

// The lamps never gain at the cost of a chore that could have had their reserve.
fn is_better(trial: Plan, best: Plan) -> Bool {
  for index, booking in trial.bookings {
    if booking.job.may_use_reserve() and booking.minutes() < best.bookings[index].minutes() {
      return false
    }
  }

  shortfall(trial) < shortfall(best)
}

// Whether that job's new times would have something that's on go off sooner than its prompt said.
// They may if they were announced, or if there has been news and the lamps gain a watt-hour or
// more.
fn stops_one_early(trial: Plan, best: Plan, index: Size) -> Bool {
  (moved, now) = (trial.bookings[index], trial.outlook.now)
  is_allowed = if moved.job.expected_at is some(start) {
    moved.spans.first()?.from == max(start, now)
  } else {
    units.watt_hours(shortfall(best) - shortfall(trial)) > 0
  }

  if is_allowed { return false }
  for at, booking in trial.bookings {
    if booking.job.is_on and booking.on_until(now) < best.bookings[at].on_until(now) { return true }
  }

  false
}
