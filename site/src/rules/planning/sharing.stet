// Shares out the day's power, one job at a time, beginning with the most important. The planner's
// passes all do that, and differ in the terms that they give each job.
import ../booking { Job }
import ../forecast { Outlook }
import ../obstacle { Obstacle }
import ../plan { Plan }
import ../promises
import ./placing { Terms }
import ./turns

// What a plan is made for.
pub data Workload { outlook: Outlook, jobs: List<Job> } where outlook.can_carry(jobs)

// `obstacles` has the id of each job that didn't get all of its time, and `dimmers` of each
// follower that will leave the lamps short once its first is finished.
pub data Advice { plan: Plan, obstacles: Map<Int, Obstacle> = Map(), dimmers: List<Int> = [] }

// No job has had its turn yet.
pub fn Advice.new(workload: Workload) -> Advice {
  Advice { plan: Plan(workload.outlook, workload.jobs) }
}

// A job that has nothing left to run, or is under way, needs no turn.
pub fn Advice.take_turn(edit self, index: Size, terms: Terms) {
  booking = copy @plan.bookings[index]
  if booking.job.minutes == 0 or not booking.spans.is_empty() { return }
  if placing.give_times(edit @plan, index, terms) is some(obstacle) {
    @obstacles[booking.job.id] = obstacle
  }
}

// Gives every job its turn, on its own terms.
pub fn share_out(workload: Workload, terms: [Terms]) -> Advice {
  require terms.size == workload.jobs.size
  proved require every index, job in workload.jobs {
    if job.may_use_reserve() { terms[index] is :keep(_) }
  }

  claim is_fair(result, workload, any own in terms { own is :only(_, _) })

  jobs = workload.jobs
  var advice = Advice(workload)
  order = turns.in_turn(jobs)
  for at, index in order {
    invariant advice.plan.outlook == workload.outlook and advice.plan.bookings.size == jobs.size
    invariant every other, booking in advice.plan.bookings { booking.job == jobs[other] }
    invariant every later in at..order.size {
      jobs[order[later]].is_under_way() or advice.plan.bookings[order[later]].spans.is_empty()
    }

    invariant every earlier in 0..at {
      promises.is_served(workload.outlook, advice.plan.bookings, order[earlier])
        or terms[order[earlier]] is :only(_, _)
    }

    invariant every earlier in 0..at {
      booking = advice.plan.bookings[order[earlier]]
      booking.job.is_under_way()
        or booking.minutes() == booking.job.minutes
        or advice.obstacles.has(booking.job.id)
    }

    spec before = advice.plan.bookings
    prove if not jobs[index].chore.kind.is_optional { promises.ahead_of(before, index) == before }
    advice.take_turn(index, terms[index])

    prove every earlier in 0..=at {
      if not jobs[order[earlier]].chore.kind.is_optional {
        promises.ahead_of(advice.plan.bookings, order[earlier])
          == promises.ahead_of(before, order[earlier])
      }
    }
  }

  advice
}

// The plan is for these jobs, and no water or need is left short if there's room for it. Whatever
// is left short has a reason, so the family is told of it. While others are waiting, one that can
// be done by hand may have to leave its room to them.
pub spec fn is_fair(advice: Advice, workload: Workload, are_others_waiting: Bool) -> Bool {
  (outlook, jobs, bookings) = (workload.outlook, workload.jobs, advice.plan.bookings)
  advice.plan.outlook == outlook
    and bookings.map(booking => booking.job) == jobs
    and (every index in 0..jobs.size {
      promises.is_served(outlook, bookings, index)
        or (are_others_waiting and jobs[index].chore.by_hand != "")
    })
    and every booking in bookings {
      booking.job.is_under_way()
        or booking.minutes() == booking.job.minutes
        or advice.obstacles.has(booking.job.id)
    }
}
