// Plans the rest of the day, in these passes:
//
// 1. `arranging` gives each job its turn, and splits a job if that saves the lamps. Unless some job
//    is waiting for another in a way that this plan can't show, that's all.
// 2. `foresight` works out the plan as it will be once that waiting is over. It arranges the day
//    again with Done tapped for what's by hand, and `vetting` withholds any offer whose `sequel`
//    would cost the lamps light.
// 3. The turns are given again, and what may not use the reserve gets just what's foreseen for it.
// 4. The followers that will leave the lamps short even so are named.
import ../promises
import ./arranging
import ./foresight
import ./placing { Terms }
import ./sharing { Advice, Workload }

pub fn advise(workload: Workload) -> Advice {
  claim sharing.is_fair(result, workload, is_anyone_waiting(workload))

  usual = arranging.arrange(workload)
  if not foresight.is_needed(usual.plan) { return usual }
  foreseen = foresight.once_done(workload, usual)
  terms = List.filled_by(workload.jobs.size, index => terms_for(workload, index, usual, foreseen))
  var advice = sharing.share_out(workload, terms)
  advice.dimmers = foresight.dimmers(advice.plan, foreseen.plan)
  advice
}

pub spec fn is_anyone_waiting(workload: Workload) -> Bool {
  promises.keeps_waiting(arranging.arrange(workload).plan.bookings)
}

// A job that may use the reserve isn't held back, and keeps its usual times unless it's a follower.
fn terms_for(workload: Workload, index: Size, usual: Advice, foreseen: Advice) -> Terms {
  (job, spans) = (workload.jobs[index], foreseen.plan.bookings[index].spans)
  if job.may_use_reserve() and job.follows_any(workload.jobs) { return :keep(spans) }
  if job.may_use_reserve() { return :keep(usual.plan.bookings[index].spans) }
  if foreseen.obstacles.get(job.id) is some(obstacle) and not obstacle.is_a_wait() {
    return :only(spans, obstacle)
  }

  // If it's left short, those that are waiting would move a chore that it has to fit beside, or to
  // follow.
  :only(spans, :crowded)
}
