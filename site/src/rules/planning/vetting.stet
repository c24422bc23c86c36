// Withholds the offers that would cost the lamps light, once the followers have had their time.
import ../booking { Booking, Job }
import ../plan { Plan }
import ../units { ClockMinute, Energy, Span }
import ./placing { Terms }
import ./sequel { Sequel, after_done, after_obeying, turning_points }
import ./sharing { Advice, Workload }
import ./turns

// Gives each job its turn again. This can't be left to share_out, since each offer has to be judged
// before the next job's turn.
pub fn vetted(workload: Workload, usual: Advice) -> Advice {
  jobs = workload.jobs
  if not jobs.any(job => job.awaits_reserve(jobs)) { return usual }
  if usual.obstacles.is_empty() and turning_points(usual.plan).is_empty() { return usual }

  // A job that may use the reserve keeps its usual times, which may have been split to save the
  // lamps.
  terms = usual.plan.bookings.map(booking => {
    Terms.keep(if booking.job.may_use_reserve() { booking.spans } else { [] })
  })

  var advice = Advice(workload)
  order = turns.in_turn(jobs)
  for at, index in order {
    before = copy advice.plan
    advice.take_turn(index, terms[index])
    offer = advice.plan.bookings[index]
    if offer.job.may_use_reserve() or not offer.is_offered() { continue }

    // Any of its followers that may use the reserve come straight after it.
    rest = order[at + 1..]
    followers = rest[..rest.find_where(next => not jobs[next].may_use_reserve()) else rest.size]
    is_costly = ways_to_run(before, offer).any(spans => {
      var trial = Advice { plan: before }
      if not trial.plan.book(index, spans) { return false }
      for follower in followers { trial.take_turn(follower, terms[follower]) }
      costs_light(before, trial.plan, index)
    })

    if is_costly or is_needless_part(offer, rest.map(next => jobs[next]), jobs) {
      advice.plan = before
      advice.obstacles[jobs[index].id] = :reserve
    }
  }

  advice
}

// A first that was withheld may come to fit only in part, when it would no longer free its
// follower. Unless that was announced, it's no reason to send off a job that has a later turn.
fn is_needless_part(offer: Booking, later: [Job], jobs: [Job]) -> Bool {
  offer.is_short()
    and not offer.job.is_on
    and offer.job.expected_at is none
    and holds_back_reserve(jobs, offer.job)
    and later.any(job => job.is_on and not job.chore.is_cycle and job.minutes > 0)
}

fn holds_back_reserve(jobs: [Job], first: Job) -> Bool {
  jobs.any(job => job.may_use_reserve() and job.minutes > 0 and job.follows(first))
}

// A job in pieces may be given others once it's on, and mustn't then be prompted off again.
fn ways_to_run(before: Plan, offer: Booking) -> List<List<Span>> {
  var ways: List<List<Span>> = [offer.spans]
  if offer.spans.size > 1 {
    (once_on, _) = placing.propose(before, Job { ..offer.job, expected_at: offer.spans[0].from })
    ways.push_unique(once_on)
  }

  ways
}

// `offered` is `before` with that job's offer, and its followers' times.
fn costs_light(before: Plan, offered: Plan, index: Size) -> Bool {
  (job, spans) = (offered.bookings[index].job, offered.bookings[index].spans)
  all = turning_points(offered)

  // The earliest has every follower planned afresh. The offer's own times matter to just these.
  minutes = all.filter(minute => {
    minute == all.min()
      or spans.any(span => minute == span.to or (job.chore.is_cycle and span.covers(minute)))
  })

  spare = least_spare(offered, minutes)
  if spare >= 0 or job.chore.kind.is_optional { return spare < 0 }
  if not holds_back_reserve(before.jobs(), job) { return spare < least_spare(before, minutes) }

  // Its followers will run either way, so the earlier offers would have to make way for them.
  spare < Sequel { ..after_done(before, index), offers: [] }.spare()
}

// The least that the plan leaves to spare, now or once it has been obeyed until one of those
// minutes.
fn least_spare(plan: Plan, minutes: [ClockMinute]) -> Energy {
  var least = plan.night().spare()
  for minute in minutes { least = min(least, after_obeying(plan, minute).spare()) }
  least
}
