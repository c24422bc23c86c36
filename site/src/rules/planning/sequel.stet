// What comes after a first is finished. Its follower then has its own turn back, and may take more
// than the plan had for it.
import ../booking { Booking, Job }
import ../forecast { Outlook }
import ../plan { Plan }
import ../units { ClockMinute, Energy, Span, dusk }
import ./arranging
import ./sharing { Advice, Workload }

// The jobs that may use the reserve are planned afresh, beside the cycles that are under way. The
// other offers would make way for them, and only their energy is counted.
pub data Sequel { fresh: Advice, offers: List<Booking> }

fn Sequel.new(take outlook: Outlook, bookings: [Booking]) -> Sequel {
  offers = bookings.filter(booking => can_make_way(booking.job))
  var jobs =
    bookings.filter(booking => not can_make_way(booking.job)).map(booking => booking.as_announced())
  for edit job in jobs {
    for first in offers {
      if not job.follows(first.job) { continue }
      (from, to) = (job.chore.window.from, job.chore.window.to)
      end = if first.is_short() { to } else { first.spans[first.spans.size - 1].to }
      job.chore.window = Span { from: end.clamp(from, to), to }
    }
  }

  Sequel { fresh: arranging.arrange(Workload { outlook, jobs }), offers }
}

fn can_make_way(job: Job) -> Bool { not job.may_use_reserve() and not job.is_under_way() }

// Once the battery runs down to its floor, an offer takes a chore's time in place of the lamps'. So
// on a short night, what such a chore has to go without counts as lacking too.
pub fn Sequel.spare(self) -> Energy {
  plan = @fresh.plan
  spare = forecast.night(plan.outlook, plan.bookings + @offers).spare()
  if spare >= 0 { return spare }
  cut_off = plan.bookings.filter(booking => {
    not booking.job.chore.is_cycle and @fresh.obstacles.get(booking.job.id) == :low_battery
  })

  spare
    - cut_off.sum(booking => booking.job.chore.watts * (booking.job.minutes - booking.minutes()))
}

// What comes of tapping Done for that job now.
pub fn after_done(plan: Plan, index: Size) -> Sequel {
  var bookings = plan.bookings
  bookings[index].job.minutes = 0
  Sequel(plan.outlook, bookings)
}

// What comes of obeying every prompt until that minute.
pub fn after_obeying(plan: Plan, now: ClockMinute) -> Sequel {
  charge = plan.charges(now)[now - plan.outlook.now]
  Sequel(
    Outlook { ..plan.outlook, now, charge },
    plan.bookings.map(booking => left_at(booking, now)),
  )
}

fn left_at(booking: Booking, now: ClockMinute) -> Booking {
  ahead = booking.spans.filter(span => span.to > now)
  var left = Booking {
    ..booking,
    spans: ahead.map(span => Span { ..span, from: max(now, span.from) }),
  }

  left.job.minutes -= booking.minutes() - left.minutes()
  left.job.is_on = booking.covers(now - 1)
  left
}

// When a follower may take more than the plan has for it. While the lamps are covered, one that has
// all of its time in one piece of daylight keeps just that.
pub fn turning_points(plan: Plan) -> List<ClockMinute> {
  (jobs, is_covered) = (plan.jobs(), plan.night().is_covered())
  var minutes = List<ClockMinute>()
  for booking in plan.bookings {
    if not booking.job.awaits_reserve(jobs) { continue }
    is_whole = booking.spans is [span] and span.to <= dusk and not booking.is_short()
    if is_whole and is_covered { continue }
    minutes.push_unique(plan.wait_ends_at(booking.job) else continue)
  }

  minutes
}
