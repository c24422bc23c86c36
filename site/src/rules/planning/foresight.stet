// A plan has no time for what's waiting on a chore that's to be done by hand. It may have too
// little for a follower, which gets its own turn back once its first is finished. This works out
// what those will really get, and what that leaves for the chores that may not use the reserve.
import ../booking { Booking, Job }
import ../forecast { Outlook }
import ../obstacle { Obstacle }
import ../plan { Plan }
import ../promises
import ../units { ClockMinute, Energy, Span, dusk }
import ./arranging
import ./placing { Terms }
import ./sharing { Advice, Workload }
import ./turns

// Whether the plan may be hiding what some job will really get.
pub fn is_needed(plan: Plan) -> Bool {
  claim result == promises.keeps_waiting(plan.bookings)

  jobs = plan.jobs()
  plan.bookings.any(booking => {
    awaits_reserve(jobs, booking.job)
      or (booking.is_left_to_hand() and is_awaited(jobs, booking.job))
  })
}

// It may use the reserve, once its first is finished.
fn awaits_reserve(jobs: [Job], job: Job) -> Bool {
  job.may_use_reserve() and job.minutes > 0 and job.follows_any(jobs)
}

fn holds_back_reserve(jobs: [Job], first: Job) -> Bool {
  jobs.any(job => job.may_use_reserve() and job.minutes > 0 and job.follows(first))
}

fn is_awaited(jobs: [Job], other: Job) -> Bool {
  jobs.any(job => job.minutes > 0 and job.waits_for(other))
}

// Chores that are done by hand

// The plan as it would be if Done were tapped now for all that's to be done by hand, with no offer
// that costs the lamps light. Those chores have nothing left to run, but keep their obstacles.
pub fn once_done(workload: Workload, usual: Advice) -> Advice {
  (outlook, jobs) = (workload.outlook, workload.jobs)
  order = turns.in_turn(jobs)

  // A job that may use the reserve isn't moved for one that's waiting.
  announced = usual.plan.bookings.map(booking => {
    is_fixed = booking.job.may_use_reserve() and not booking.job.follows_any(jobs)
    if is_fixed { as_announced(booking) } else { booking.job }
  })

  // The keys are places in `order`.
  var by_hand = Map<Int, Obstacle>(), advice = vetted(workload, usual), can_retry = true
  loop {
    found = newly_by_hand(advice, order)
    earliest = found.keys().first() else break

    // If a follower has taken that one's power, then what's left may do for a later one after all.
    // Going back for that more than once could take minutes.
    retry_from =
      by_hand.keys().filter(at => can_retry and at > earliest and by_hand[at] == :reserve).min()
    if retry_from is none and not found.any((at, _) => is_awaited(jobs, jobs[order[at]])) { break }
    for at, obstacle in found { by_hand[at] = obstacle }
    if retry_from is some(from) {
      by_hand.retain((at, _) => at < from)
      can_retry = false
    }

    var left = copy announced
    for at, _ in by_hand { left[order[at]].minutes = 0 }
    rest = Workload { outlook: copy outlook, jobs: left }
    advice = vetted(rest, arranging.arrange(rest))
  }

  for at, obstacle in by_hand { advice.obstacles[jobs[order[at]].id] = obstacle }
  advice
}

fn newly_by_hand(advice: Advice, order: [Int]) -> Map<Int, Obstacle> {
  var found = Map<Int, Obstacle>()
  for at, index in order {
    booking = advice.plan.bookings[index]
    obstacle = advice.obstacles.get(booking.job.id) else continue
    if booking.is_left_to_hand() and not obstacle.is_a_wait() { found[at] = obstacle }
  }

  found
}

fn as_announced(booking: Booking) -> Job {
  Job { ..booking.job, expected_at: booking.spans.first()?.from else booking.job.expected_at }
}

// Offers that would cost light

// Gives each job its turn again, and withholds any offer that would cost the lamps light once the
// followers have had their time.
fn vetted(workload: Workload, usual: Advice) -> Advice {
  jobs = workload.jobs
  if not jobs.any(job => awaits_reserve(jobs, job)) { return usual }
  if usual.obstacles.is_empty() and turning_points(usual.plan).is_empty() { return usual }

  // A job that may use the reserve keeps its usual times, which may have been split to save the
  // lamps.
  terms = usual.plan.bookings.map(booking => {
    Terms.keep(if booking.job.may_use_reserve() { booking.spans } else { [] })
  })

  var advice = Advice(workload)
  order = turns.in_turn(jobs)
  for at, index in order {
    before = copy advice.plan
    advice.take_turn(index, terms[index])
    offer = advice.plan.bookings[index]
    if offer.job.may_use_reserve() or not offer.is_offered() { continue }

    // Any of its followers that may use the reserve come straight after it.
    rest = order[at + 1..]
    followers = rest[..rest.find_where(next => not jobs[next].may_use_reserve()) else rest.size]
    is_costly = ways_to_run(before, offer).any(spans => {
      var trial = Advice { plan: before }
      if not trial.plan.book(index, spans) { return false }
      for follower in followers { trial.take_turn(follower, terms[follower]) }
      costs_light(before, trial.plan, index)
    })

    if is_costly or cuts_in(offer, rest.map(next => jobs[next]), jobs) {
      advice.plan = before
      advice.obstacles[jobs[index].id] = :reserve
    }
  }

  advice
}

// A first that was withheld may come to fit only in part, when it would no longer free its
// follower. Unless that was announced, it's no reason to send off a job that has a later turn.
fn cuts_in(offer: Booking, later: [Job], jobs: [Job]) -> Bool {
  offer.is_short()
    and not offer.job.is_on
    and offer.job.expected_at is none
    and holds_back_reserve(jobs, offer.job)
    and later.any(job => job.is_on and not job.chore.is_cycle and job.minutes > 0)
}

// A job in pieces may be given others once it's on, and mustn't then be prompted off again.
fn ways_to_run(before: Plan, offer: Booking) -> List<List<Span>> {
  var ways: List<List<Span>> = [offer.spans]
  if offer.spans.size > 1 {
    (once_on, _) = placing.propose(before, Job { ..offer.job, expected_at: offer.spans[0].from })
    ways.push_unique(once_on)
  }

  ways
}

// `offered` is `before` with that job's offer, and its followers' times.
fn costs_light(before: Plan, offered: Plan, index: Size) -> Bool {
  (job, spans) = (offered.bookings[index].job, offered.bookings[index].spans)
  all = turning_points(offered)

  // The earliest has every follower planned afresh. The offer's own times matter to just these.
  minutes = all.filter(minute => {
    minute == all.min()
      or spans.any(span => minute == span.to or (job.chore.is_cycle and span.covers(minute)))
  })

  spare = least_spare(offered, minutes)
  if spare >= 0 or job.chore.kind.is_optional { return spare < 0 }
  if not holds_back_reserve(before.jobs(), job) { return spare < least_spare(before, minutes) }

  // Its followers will run either way, so the earlier offers would have to make way for them.
  spare < Sequel { ..after_done(before, index), offers: [] }.spare()
}

// The least that the plan leaves to spare, now or once it has been obeyed until one of those
// minutes.
fn least_spare(plan: Plan, minutes: [ClockMinute]) -> Energy {
  var least = plan.night().spare()
  for minute in minutes { least = min(least, after_obeying(plan, minute).spare()) }
  least
}

// When a follower may take more than the plan has for it. While the lamps are covered, one that has
// all of its time in one piece of daylight keeps just that.
fn turning_points(plan: Plan) -> List<ClockMinute> {
  (jobs, is_covered) = (plan.jobs(), plan.night().is_covered())
  var minutes = List<ClockMinute>()
  for booking in plan.bookings {
    if not awaits_reserve(jobs, booking.job) { continue }
    is_whole = booking.spans is [span] and span.to <= dusk and not booking.is_short()
    if is_whole and is_covered { continue }
    minutes.push_unique(plan.wait_ends_at(booking.job) else continue)
  }

  minutes
}

// What comes after a first is finished

// The jobs that may use the reserve are planned afresh, beside the cycles that are under way. The
// other offers would make way for them, and only their energy is counted.
data Sequel { fresh: Advice, offers: List<Booking> }

fn Sequel.new(take outlook: Outlook, bookings: [Booking]) -> Sequel {
  offers = bookings.filter(booking => can_make_way(booking.job))
  var jobs = bookings.filter(booking => not can_make_way(booking.job)).map(as_announced)
  for edit job in jobs {
    for first in offers {
      if not job.follows(first.job) { continue }
      (from, to) = (job.chore.window.from, job.chore.window.to)
      end = if first.is_short() { to } else { first.spans[first.spans.size - 1].to }
      job.chore.window = Span { from: end.clamp(from, to), to }
    }
  }

  Sequel { fresh: arranging.arrange(Workload { outlook, jobs }), offers }
}

fn can_make_way(job: Job) -> Bool { not job.may_use_reserve() and not job.is_under_way() }

// Once the battery runs down to its floor, an offer takes a chore's time in place of the lamps'. So
// on a short night, what such a chore has to go without counts as lacking too.
fn Sequel.spare(self) -> Energy {
  plan = @fresh.plan
  spare = forecast.night(plan.outlook, plan.bookings + @offers).spare()
  if spare >= 0 { return spare }
  cut_off = plan.bookings.filter(booking => {
    not booking.job.chore.is_cycle and @fresh.obstacles.get(booking.job.id) == :low_battery
  })

  spare
    - cut_off.sum(booking => booking.job.chore.watts * (booking.job.minutes - booking.minutes()))
}

// What comes of tapping Done for that job now.
fn after_done(plan: Plan, index: Size) -> Sequel {
  var bookings = plan.bookings
  bookings[index].job.minutes = 0
  Sequel(plan.outlook, bookings)
}

// What comes of obeying every prompt until that minute.
fn after_obeying(plan: Plan, now: ClockMinute) -> Sequel {
  charge = plan.charges(now)[now - plan.outlook.now]
  Sequel(
    Outlook { ..plan.outlook, now, charge },
    plan.bookings.map(booking => left_at(booking, now)),
  )
}

fn left_at(booking: Booking, now: ClockMinute) -> Booking {
  ahead = booking.spans.filter(span => span.to > now)
  var left = Booking {
    ..booking,
    spans: ahead.map(span => Span { ..span, from: max(now, span.from) }),
  }

  left.job.minutes -= booking.minutes() - left.minutes()
  left.job.is_on = booking.covers(now - 1)
  left
}

// The ids of the followers that will leave the lamps shorter than `plan` does, once their firsts
// are finished. `done` is the plan that `once_done` gave.
pub fn dimmers(plan: Plan, done: Plan) -> List<Int> {
  jobs = plan.jobs()
  followers = jobs.filter(job => awaits_reserve(jobs, job))
  var sequels = turning_points(done).map(minute => after_obeying(done, minute))
  sequels.push(Sequel { fresh: Advice { plan: done }, offers: [] })

  // Of several that are to be done by hand, any may be the first to be tapped.
  tapped = List.filled_by(jobs.size, index => index).filter(index => {
    done.bookings[index].job.minutes == 0 and followers.any(job => job.follows(jobs[index]))
  })

  if tapped.size > 1 { sequels.append(tapped.map(index => after_done(plan, index))) }
  least = min(0, plan.night().spare())
  run = sequels
    .filter(sequel => sequel.spare() < least)
    .flat_map(sequel => sequel.fresh.plan.bookings.filter(booking => booking.is_offered()))
  followers.map(job => job.id).filter(id => run.any(booking => booking.job.id == id))
}
