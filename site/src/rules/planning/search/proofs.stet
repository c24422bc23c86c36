// Why the search's quick checks never rule out a time that the plan would accept.
part of search

// The charge as this minute begins, if the job runs during the span.
spec fn Search.charge_with(self, span: Span, minute: Int) -> Int {
  require span.from <= @end

  @course.charge_with(@outlook, @job.chore.watts, [span], minute)
}

spec fn Search.allows(self, span: Span) -> Bool {
  (system, watts) = (@outlook.system, @job.chore.watts)
  (every minute in span.from..span.to { @course.loads[minute] + watts <= system.watt_limit })
    and (match @allowance {
      :unlimited => true
      :down_to(least) => @charge_with(span, @end) >= least
      :as_if_by_hand(by_hand) => @charge_with(span, @end)
        >= min(@outlook.needed_at(@end), by_hand.charge_with(@outlook, watts, [span], @end))
    })
    and every minute in span.from..=max(@busy_until, span.to) {
      @charge_with(span, minute) > system.floor()
    }
}

// It has the plan's own figures, and no pieces yet.
pub spec fn Search.is_fresh(self, plan: Plan, job: Job) -> Bool {
  (outlook, bookings) = (plan.outlook, plan.bookings)
  @outlook == outlook
    and @job == job
    and @pieces.is_empty()
    and @earliest >= outlook.now
    and @busy_until == forecast.busy_until(outlook, bookings)
    and @end == max(@busy_until, job.chore.window.to)
    and @course.is_for(outlook, bookings, @end)
    and @allowance == allowance_for(plan, job, @end, @course.charges[@end])
}

pub proof fn allows_all_that_fit(search: Search, plan: Plan, index: Size) {
  require index < plan.bookings.size

  spec job = plan.bookings[index].job

  require plan.bookings[index].spans.is_empty() and job.minutes > 0
  require not job.chore.kind.is_optional and search.is_fresh(plan, job)
  require plan.wait_ends_at(job) is some(end) and search.earliest == max(end, job.chore.window.from)

  claim every span: Span {
    if span.minutes() == job.minutes
        and promises.are_kept(plan.outlook, promises.given(plan.bookings, index, span)) {
      search.earliest <= span.from
        and span.to <= job.chore.window.to
        and search.allows(span)
        and not search.is_hopeless(job.minutes)
    }
  } by {
    allows_what_fits(search, plan, index, span)
  }
}

// The search's figures for a span are the plan's own, and its allowance is no less than the plan
// gives.
proof fn allows_what_fits(search: Search, plan: Plan, index: Size, span: Span) {
  require index < plan.bookings.size

  spec job = plan.bookings[index].job
  spec trial = promises.given(plan.bookings, index, span)

  require plan.bookings[index].spans.is_empty() and job.minutes > 0
  require not job.chore.kind.is_optional and search.is_fresh(plan, job)
  require plan.wait_ends_at(job) is some(end) and search.earliest == max(end, job.chore.window.from)
  require span.minutes() == job.minutes and promises.are_kept(plan.outlook, trial)

  claim search.earliest <= span.from and span.to <= job.chore.window.to
  claim search.allows(span)
  claim not search.is_hopeless(job.minutes)

  starts_after_its_first(plan, index, span)
  prove search.earliest <= span.from and span.to <= job.chore.window.to
  prove every minute in 0..search.end {
    promises.load(plan.outlook, trial, minute)
      == search.course.loads[minute] + if span.covers(minute) { job.chore.watts } else { 0 }
  }

  prove every minute in span.from..=search.end {
    search.charge_with(span, minute) == promises.charge(plan.outlook, trial, minute)
  } by {
    charge_when_given(search.course, plan.outlook, plan.bookings, index, span, minute)
  }

  busy_when_given(plan, index, span)
  prove every minute in span.from..=max(search.busy_until, span.to) {
    search.charge_with(span, minute) > plan.outlook.system.floor()
  }

  prove if job.chore.can_be_done_by_hand() {
    promises.all_by_hand(trial) == promises.all_by_hand(plan.bookings)
  }

  by_hand_leaves_more(plan.outlook, plan.bookings, units.next_dawn)
  forecast.spare_is_known_at(plan.outlook, plan.bookings, search.end)
  forecast.spare_is_known_at(plan.outlook, trial, search.end)
  if search.allowance is :as_if_by_hand(by_hand) {
    spec others = promises.all_by_hand(plan.bookings)
    prove promises.all_by_hand(trial) == promises.given(others, index, span)
    charge_when_given(by_hand, plan.outlook, others, index, span, search.end)
    forecast.spare_is_known_at(plan.outlook, promises.all_by_hand(trial), search.end)
  }

  prove if search.allowance is :down_to(least) { search.charge_with(span, search.end) >= least }
  takes_from_the_night(search, plan, span, search.end)
  takes_from_the_night(search, plan, span, max(search.busy_until, span.to))
  forecast.drains(plan.outlook, plan.bookings, search.busy_until, max(search.busy_until, span.to))
}

// The plan accepts a follower only once its first is over.
proof fn starts_after_its_first(plan: Plan, index: Size, span: Span) {
  require index < plan.bookings.size and plan.bookings[index].spans.is_empty()

  spec job = plan.bookings[index].job
  spec trial = promises.given(plan.bookings, index, span)

  require job.minutes > 0 and span.minutes() == job.minutes
  require promises.are_kept(plan.outlook, trial)

  claim plan.wait_ends_at(job) is some(end) and end <= span.from
}

// The plan is then busy until the span ends, if it wasn't already.
proof fn busy_when_given(plan: Plan, index: Size, span: Span) {
  require index < plan.bookings.size and plan.bookings[index].spans.is_empty()

  spec trial = promises.given(plan.bookings, index, span)
  spec before = forecast.busy_until(plan.outlook, plan.bookings)
  spec after = forecast.busy_until(plan.outlook, trial)

  claim after == max(before, span.to)

  prove promises.is_busy(plan.outlook, plan.bookings, before)
}

// Giving the job a span leaves the forecast alone until then, and a trial has it from there on.
proof fn charge_when_given(
  course: Course,
  outlook: Outlook,
  bookings: [Booking],
  index: Size,
  span: Span,
  minute: Int,
) {
  require index < bookings.size and bookings[index].spans.is_empty()

  spec end = course.loads.size

  require course.is_for(outlook, bookings, end)
  require outlook.now <= span.from <= end and outlook.now <= minute <= end

  claim promises.charge(outlook, promises.given(bookings, index, span), minute)
    == if minute <= span.from {
      course.charges[minute]
    } else {
      course.charge_with(outlook, bookings[index].job.chore.watts, [span], minute)
    }

  if minute > outlook.now {
    charge_when_given(course, outlook, bookings, index, span, minute - 1)
  }
}

// Doing chores by hand never leaves less in the battery.
proof fn by_hand_leaves_more(outlook: Outlook, bookings: [Booking], minute: Int) {
  claim promises.charge(outlook, promises.all_by_hand(bookings), minute)
    >= promises.charge(outlook, bookings, minute)

  if minute > outlook.now { by_hand_leaves_more(outlook, bookings, minute - 1) }
}

// Each minute of the job leaves the battery lower by at least what its watts would have stored.
proof fn takes_from_the_night(search: Search, plan: Plan, span: Span, minute: Int) {
  require search.is_fresh(plan, search.job) and search.earliest <= span.from <= minute <= search.end
  require every past in span.from..=dusk { search.charge_with(span, past) > 0 }

  spec taken = (min(minute, span.to) - span.from) * forecast.stored(search.job.chore.watts)

  claim if every past in span.from + 1..=search.end {
    search.course.charges[past] < plan.outlook.system.capacity()
  } {
    search.charge_with(span, minute) <= search.course.charges[minute] - taken
  }

  if minute > span.from { takes_from_the_night(search, plan, span, minute - 1) }
}
