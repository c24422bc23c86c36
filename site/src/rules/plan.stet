// A plan for the rest of the day. Only this file can make or change one, so however the planner
// searches, it can't produce a plan that breaks a promise.
import ./booking { Booking, Job }
import ./forecast { Outlook }
import ./night { Night }
import ./promises
import ./units { ClockMinute, Energy, Span, bedtime, dusk }

pub type Plan { pub readonly outlook: Outlook, pub readonly bookings: List<Booking> }
  claim promises.stays_within_limit(@outlook, @bookings)
  claim promises.leaves_reserve(@outlook, @bookings)
  claim promises.spares_the_night(@outlook, @bookings)
  claim promises.keeps_cycles_whole(@outlook, @bookings)
  claim promises.puts_water_first(@bookings)
  claim promises.keeps_followers_behind(@bookings)
  claim promises.spares_battery(@outlook, @bookings)
  claim promises.offers_usable_times(@outlook, @bookings)

// A plan that has only the cycles which are already under way.
pub fn Plan.new(take outlook: Outlook, jobs: [Job]) -> Plan {
  proved require outlook.can_carry(jobs)
  claim result.outlook == outlook
  claim result.bookings.map(booking => booking.job) == jobs
  claim every booking in result.bookings { booking.job.is_under_way() or booking.spans.is_empty() }

  bookings = jobs.map(job => Booking { job, spans: committed_spans(job, outlook.now) })
  Plan { outlook, bookings }
}

fn committed_spans(job: Job, now: ClockMinute) -> List<Span> {
  if not job.is_under_way() { return [] }
  [Span { from: min(bedtime, now), to: min(bedtime, now + job.minutes) }]
}

// Gives a job these times, unless that would break a promise.
pub fn Plan.book(edit self, index: Size, spans: [Span]) -> Bool {
  require index < @bookings.size
  spec wanted =
    (old @bookings).with_item_at(index, Booking { job: old @bookings[index].job, spans })

  claim result == promises.are_kept(@outlook, wanted)
  claim @bookings == if result { wanted } else { old @bookings }
  claim @outlook == old @outlook

  var trial = @bookings
  trial[index].spans = spans
  is_safe = is_within_limit(@outlook, trial)
    and has_good_times(@outlook.now, trial)
    and are_waits_kept(trial)
    and has_energy(@outlook, trial)
  if is_safe { @bookings = trial }
  is_safe
}

pub fn Plan.jobs(self) -> List<Job> { @bookings.map(booking => booking.job) }

pub fn Plan.load(self, minute: Int) -> Int { forecast.load(@outlook, @bookings, minute) }

// When all that the job waits for will be finished, or now if there's nothing. This is none if any
// of that doesn't have all of its time.
pub fn Plan.wait_ends_at(self, job: Job) -> ClockMinute? {
  claim (result is none) == any other in @bookings {
    promises.waits_for(job, other.job) and promises.minutes_given(other) < other.job.minutes
  }

  claim if result is some(end) {
    end == @outlook.now
      or (end > @outlook.now and any other in @bookings {
        promises.waits_for(job, other.job) and any span in other.spans { span.to == end }
      })
  }

  var end = @outlook.now
  for other in @bookings {
    if not job.waits_for(other.job) { continue }
    if other.minutes() < other.job.minutes { return none }
    for span in other.spans { end = max(end, span.to) }
  }

  end
}

// This tells a follower's wait from an extra's, for the reason that the family is given.
pub fn Plan.is_first_short(self, job: Job) -> Bool {
  @bookings.any(first => job.follows(first.job) and first.minutes() < first.job.minutes)
}

// The charge now, and after each minute until `end`.
pub fn Plan.charges(self, end: ClockMinute) -> List<Energy> {
  forecast.charges(@outlook, @bookings, end)
}

pub fn Plan.night(self) -> Night { forecast.night(@outlook, @bookings) }

// How many watts too many the lamps and the running cycles are now, or will be at dusk.
pub fn Plan.overload(self) -> Int {
  spec limit = @outlook.system.watt_limit

  claim result == max(0, promises.fixed_load(@outlook, @bookings, max(dusk, @outlook.now)) - limit)

  // No minute of the plan is over the limit by more than the family is told.
  claim every minute in @outlook.now..bedtime {
    promises.load(@outlook, @bookings, minute) <= limit + result
  }

  max(0, @load(max(dusk, @outlook.now)) - @outlook.system.watt_limit)
}

// If the lamps are said to be covered, then no minute until 6:00 finds the battery below its floor,
// with the whole plan run and the lamps given their hours. If they aren't, then some minute does.
pub proof fn lasts_the_night(plan: Plan) {
  spec outlook = plan.outlook

  claim plan.night().is_covered() == every minute in max(dusk, outlook.now)..=30 * 60 {
    promises.charge(outlook, plan.bookings, minute) >= outlook.system.floor()
  }

  // The battery is at its lowest at 6:00.
  prove every minute in dusk..=30 * 60 {
    promises.charge(outlook, plan.bookings, 30 * 60)
      <= promises.charge(outlook, plan.bookings, minute)
  } by {
    forecast.drains(outlook, plan.bookings, minute, 30 * 60)
  }
}

// The lamps burn for as long as they would if all that can be done by hand were.
pub proof fn keeps_the_light(plan: Plan, by_hand: Night) {
  spec powered = plan.night()

  require by_hand == Night { ..powered, charge: by_hand.charge, set_aside: by_hand.set_aside }
  require by_hand.spare() == promises.spare(plan.outlook, promises.all_by_hand(plan.bookings))

  claim powered.lamp_minutes() >= by_hand.lamp_minutes()
}

fn is_within_limit(outlook: Outlook, bookings: [Booking]) -> Bool {
  claim result == promises.stays_within_limit(outlook, bookings)

  for minute in outlook.now..forecast.busy_until(outlook, bookings) {
    if forecast.load(outlook, bookings, minute) <= outlook.system.watt_limit { continue }
    if minute < dusk or bookings.any(booking => booking.is_offered() and booking.covers(minute)) {
      return false
    }
  }

  true
}

fn has_good_times(now: ClockMinute, bookings: [Booking]) -> Bool {
  bookings.all(booking => {
    if booking.job.is_under_way() { return booking.spans == committed_spans(booking.job, now) }
    booking.spans.is_empty() or (is_whole(booking) and is_usable(booking, now))
  })
}

fn is_whole(booking: Booking) -> Bool {
  not booking.job.chore.is_cycle
    or (booking.spans.size == 1 and booking.minutes() == booking.job.minutes)
}

fn is_usable(booking: Booking, now: ClockMinute) -> Bool {
  (spans, window) = (booking.spans, booking.job.chore.window)
  for i in 1..spans.size {
    if spans[i].from < spans[i - 1].to { return false }
  }

  booking.minutes() <= booking.job.minutes
    and spans.all(span => max(now, window.from) <= span.from < span.to <= window.to)
}

// No offer starts before all that it waits for is finished.
fn are_waits_kept(bookings: [Booking]) -> Bool {
  proved require every booking in bookings { booking.job.minutes > 0 or booking.spans.is_empty() }
  claim result
    == (promises.puts_water_first(bookings) and promises.keeps_followers_behind(bookings))

  bookings.all(offer => {
    not offer.is_offered()
      or bookings.all(
        other => not offer.job.waits_for(other.job) or is_finished_before(other, offer)
      )
  })
}

fn is_finished_before(first: Booking, second: Booking) -> Bool {
  first.minutes() >= first.job.minutes
    and first.spans.all(span => second.spans.all(later => span.to <= later.from))
}

fn has_energy(outlook: Outlook, bookings: [Booking]) -> Bool {
  claim result
    == (promises.leaves_reserve(outlook, bookings)
      and promises.spares_the_night(outlook, bookings)
      and promises.spares_battery(outlook, bookings))

  end = forecast.busy_until(outlook, bookings)
  charges = forecast.charges(outlook, bookings, end)
  spare = charges[end - outlook.now] - outlook.needed_at(end)
  proof forecast.spare_is_known_at(outlook, bookings, end)
  if spare < 0 and is_night_shortened(outlook, bookings, spare) { return false }

  floor = outlook.system.floor()
  last_low = charges.find_last_where(charge => charge <= floor)
  bookings.all(booking => {
    if not booking.is_offered() { return true }
    if booking.job.chore.kind.is_optional and spare < 0 { return false }
    low = last_low else return true
    booking.spans.all(span => span.from > outlook.now + low)
  })
}

// Whether there would be more than this to spare, if all that can be done by hand were.
fn is_night_shortened(outlook: Outlook, bookings: [Booking], spare: Energy) -> Bool {
  proved require spare == promises.spare(outlook, bookings)
  claim result == (spare < promises.spare(outlook, promises.all_by_hand(bookings)))

  if not bookings.any(booking => booking.has_hand_way()) { return false }

  spare < forecast.night(outlook, all_by_hand(bookings)).spare()
}

// The bookings as they would be if all that's offered and can be done by hand were.
pub fn all_by_hand(bookings: [Booking]) -> List<Booking> {
  claim result == promises.all_by_hand(bookings)

  bookings.map(booking => if booking.has_hand_way() {
    Booking { ..booking, spans: [] }
  } else {
    booking
  })
}
