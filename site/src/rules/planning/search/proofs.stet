// Why the search's quick checks never rule out a time that the plan would accept.
part of search

// The charge as this minute begins, if the job runs during the span.
spec fn Search.charge_with(self, span: Span, minute: Int) -> Int {
  require span.from <= @end

  if minute <= span.from or minute > @end { return @charges[span.from] }
  before = @charge_with(span, minute - 1)
  load = @loads[minute - 1] + if minute <= span.to { @job.chore.watts } else { 0 }
  if minute > dusk { return before - load }
  surplus = @outlook.sun[minute - 1] - load
  max(0, min(before + min(surplus, surplus * 9 / 10), @outlook.system.battery_watt_hours * 60))
}

// The same, if it runs during these pieces and all that can be done by hand is.
spec fn Search.by_hand_with(self, pieces: [Span], minute: Int) -> Int {
  if minute <= @outlook.now or minute > min(@end, @hand_loads.size) { return @outlook.charge }
  before = @by_hand_with(pieces, minute - 1)
  own = if any piece in pieces { piece.from < minute <= piece.to } { @job.chore.watts } else { 0 }
  load = @loads[minute - 1] - @hand_loads[minute - 1] + own
  if minute > dusk { return before - load }
  surplus = @outlook.sun[minute - 1] - load
  max(0, min(before + min(surplus, surplus * 9 / 10), @outlook.system.battery_watt_hours * 60))
}

spec fn Search.allows(self, span: Span) -> Bool {
  system = @outlook.system
  (every minute in span.from..span.to { @loads[minute] + @job.chore.watts <= system.watt_limit })
    and (if @hand_loads.is_empty() {
      if @target is some(least) { @charge_with(span, @end) >= least }
    } else {
      @charge_with(span, @end) >= min(@outlook.needed_at(@end), @by_hand_with([span], @end))
    })
    and every minute in span.from..=max(@busy_until, span.to) {
      @charge_with(span, minute) > system.floor()
    }
}

// It has the plan's own figures, and no pieces yet.
pub spec fn Search.is_fresh(self, plan: Plan, job: Job) -> Bool {
  (outlook, bookings) = (plan.outlook, plan.bookings)
  @outlook == outlook
    and @job == job
    and @pieces.is_empty()
    and @earliest >= outlook.now
    and @busy_until == forecast.busy_until(outlook, bookings)
    and @end == max(@busy_until, job.chore.window.to)
    and (@hand_loads.is_empty() or @target is none)
    and @target == target_for(plan, job, outlook.needed_at(@end), @charges[@end])
    and (@hand_loads.is_empty()
      or (@hand_loads.size == @end and every minute in 0..@end {
        @loads[minute] - @hand_loads[minute]
          == promises.load(outlook, promises.all_by_hand(bookings), minute)
      }))
    and (every minute in 0..@end { @loads[minute] == promises.load(outlook, bookings, minute) })
    and every minute in outlook.now..=@end {
      @charges[minute] == promises.charge(outlook, bookings, minute)
    }
}

pub proof fn allows_all_that_fit(search: Search, plan: Plan, index: Size) {
  require index < plan.bookings.size

  spec job = plan.bookings[index].job

  require plan.bookings[index].spans.is_empty() and job.minutes > 0
  require not job.chore.kind.is_optional and search.is_fresh(plan, job)
  require plan.wait_ends_at(job) is some(end) and search.earliest == max(end, job.chore.window.from)

  claim every span: Span {
    if span.minutes() == job.minutes
        and promises.are_kept(plan.outlook, promises.given(plan.bookings, index, span)) {
      search.earliest <= span.from
        and span.to <= job.chore.window.to
        and search.allows(span)
        and not search.is_hopeless(job.minutes)
    }
  } by {
    allows_what_fits(search, plan, index, span)
  }
}

// The search's figures for a span are the plan's own, and its target is no more than the plan asks.
proof fn allows_what_fits(search: Search, plan: Plan, index: Size, span: Span) {
  require index < plan.bookings.size

  spec job = plan.bookings[index].job
  spec trial = promises.given(plan.bookings, index, span)

  require plan.bookings[index].spans.is_empty() and job.minutes > 0
  require not job.chore.kind.is_optional and search.is_fresh(plan, job)
  require plan.wait_ends_at(job) is some(end) and search.earliest == max(end, job.chore.window.from)
  require span.minutes() == job.minutes and promises.are_kept(plan.outlook, trial)

  claim search.earliest <= span.from and span.to <= job.chore.window.to
  claim search.allows(span)
  claim not search.is_hopeless(job.minutes)

  starts_after_its_first(plan, index, span)
  prove search.earliest <= span.from and span.to <= job.chore.window.to
  prove every minute in 0..search.end {
    promises.load(plan.outlook, trial, minute)
      == search.loads[minute] + if span.covers(minute) { job.chore.watts } else { 0 }
  }

  prove every minute in span.from..=search.end {
    search.charge_with(span, minute) == promises.charge(plan.outlook, trial, minute)
  } by {
    charge_when_given(search, plan, index, span, minute)
  }

  busy_when_given(plan, index, span)
  prove every minute in span.from..=max(search.busy_until, span.to) {
    search.charge_with(span, minute) > plan.outlook.system.floor()
  }

  prove if job.chore.can_be_done_by_hand() {
    promises.all_by_hand(trial) == promises.all_by_hand(plan.bookings)
  }

  by_hand_leaves_more(plan.outlook, plan.bookings, units.next_dawn)
  forecast.spare_is_known_at(plan.outlook, plan.bookings, search.end)
  forecast.spare_is_known_at(plan.outlook, trial, search.end)
  if not search.hand_loads.is_empty() {
    by_hand_when_given(search, plan, index, span, search.end)
    forecast.spare_is_known_at(plan.outlook, promises.all_by_hand(trial), search.end)
  }

  prove if search.target is some(least) { search.charge_with(span, search.end) >= least }
  takes_from_the_night(search, plan, span, search.end)
  takes_from_the_night(search, plan, span, max(search.busy_until, span.to))
  forecast.drains(plan.outlook, plan.bookings, search.busy_until, max(search.busy_until, span.to))
}

// The plan accepts a follower only once its first is over.
proof fn starts_after_its_first(plan: Plan, index: Size, span: Span) {
  require index < plan.bookings.size and plan.bookings[index].spans.is_empty()

  spec job = plan.bookings[index].job
  spec trial = promises.given(plan.bookings, index, span)

  require job.minutes > 0 and span.minutes() == job.minutes
  require promises.are_kept(plan.outlook, trial)

  claim plan.wait_ends_at(job) is some(end) and end <= span.from
}

// The plan is then busy until the span ends, if it wasn't already.
proof fn busy_when_given(plan: Plan, index: Size, span: Span) {
  require index < plan.bookings.size and plan.bookings[index].spans.is_empty()

  spec trial = promises.given(plan.bookings, index, span)
  spec before = forecast.busy_until(plan.outlook, plan.bookings)
  spec after = forecast.busy_until(plan.outlook, trial)

  claim after == max(before, span.to)

  prove promises.is_busy(plan.outlook, plan.bookings, before)
}

// Giving the job a span leaves the forecast alone until then.
proof fn charge_when_given(search: Search, plan: Plan, index: Size, span: Span, minute: Int) {
  require index < plan.bookings.size and plan.bookings[index].spans.is_empty()
  require search.is_fresh(plan, plan.bookings[index].job)
  require plan.outlook.now <= span.from <= search.end and plan.outlook.now <= minute <= search.end

  claim promises.charge(plan.outlook, promises.given(plan.bookings, index, span), minute)
    == if minute <= span.from { search.charges[minute] } else { search.charge_with(span, minute) }

  if minute > plan.outlook.now { charge_when_given(search, plan, index, span, minute - 1) }
}

// The search's figures for doing all that can be by hand are the plan's own too.
proof fn by_hand_when_given(search: Search, plan: Plan, index: Size, span: Span, minute: Int) {
  require index < plan.bookings.size and plan.bookings[index].spans.is_empty()
  require search.is_fresh(plan, plan.bookings[index].job) and not search.hand_loads.is_empty()
  require plan.outlook.now <= minute <= search.end

  spec by_hand = promises.all_by_hand(promises.given(plan.bookings, index, span))

  claim search.by_hand_with([span], minute) == promises.charge(plan.outlook, by_hand, minute)

  prove by_hand == promises.given(promises.all_by_hand(plan.bookings), index, span)
  if minute > plan.outlook.now { by_hand_when_given(search, plan, index, span, minute - 1) }
}

// Doing chores by hand never leaves less in the battery.
proof fn by_hand_leaves_more(outlook: Outlook, bookings: [Booking], minute: Int) {
  claim promises.charge(outlook, promises.all_by_hand(bookings), minute)
    >= promises.charge(outlook, bookings, minute)

  if minute > outlook.now { by_hand_leaves_more(outlook, bookings, minute - 1) }
}

// Each minute of the job leaves the battery lower by at least what its watts would have stored.
proof fn takes_from_the_night(search: Search, plan: Plan, span: Span, minute: Int) {
  require search.is_fresh(plan, search.job) and search.earliest <= span.from <= minute <= search.end
  require every past in span.from..=dusk { search.charge_with(span, past) > 0 }

  spec taken = (min(minute, span.to) - span.from) * forecast.stored(search.job.chore.watts)

  claim if every past in span.from + 1..=search.end {
    search.charges[past] < plan.outlook.system.capacity()
  } {
    search.charge_with(span, minute) <= search.charges[minute] - taken
  }

  if minute > span.from { takes_from_the_night(search, plan, span, minute - 1) }
}
