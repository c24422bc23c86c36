// What a plan asks of the family at this minute.
import ./booking { Booking }
import ./plan { Plan }
import ./promises
import ./units { ClockMinute, Minute, bedtime }

pub fn to_switch_off(plan: Plan) -> List<Booking> {
  // Whatever is on with no place in the plan is prompted off.
  claim every booking in plan.bookings {
    result.has(booking) == (booking.job.is_on and not booking.covers(plan.outlook.now))
  }

  // A follower goes off if its first has more to do, unless it's a cycle that's under way.
  claim every booking in plan.bookings {
    job = booking.job
    is_early = any first in plan.bookings { promises.follows(job, first.job) }
    if job.is_on and is_early and not job.is_under_way() { result.has(booking) }
  }

  // Nobody is told to stop a cycle that's under way.
  claim if plan.outlook.now < bedtime {
    every booking in result { not booking.job.chore.is_cycle or booking.job.minutes == 0 }
  }

  plan.bookings.filter(booking => booking.job.is_on and not booking.covers(plan.outlook.now))
}

pub fn to_keep_on(plan: Plan) -> List<Booking> {
  plan.bookings.filter(booking => booking.job.is_on and booking.covers(plan.outlook.now))
}

// This is empty while anything has to be switched off, so the order of the switches can't matter.
pub fn to_switch_on(plan: Plan) -> List<Booking> {
  spec outlook = plan.outlook
  spec already_on = outlook.system.base_watts(outlook.guests, outlook.now)
    + plan.bookings.sum(booking => booking.job.watts_now())
  spec prompted = result.sum(booking => booking.job.chore.watts)

  // Unless something has to go off first, all that's planned for this minute is prompted.
  claim if to_switch_off(plan).is_empty() {
    every booking in plan.bookings {
      result.has(booking) == (not booking.job.is_on and booking.covers(outlook.now))
    }
  }

  // Obeying every prompt, on top of the lamps and all that's already on, can't trip the inverter.
  claim if result.size > 0 { already_on + prompted <= outlook.system.watt_limit }

  // No prompt for an optional chore leaves the lodge in the dark.
  claim if result.any(booking => booking.job.chore.kind is :extra | :can_wait) {
    promises.spare(outlook, plan.bookings) >= 0
  }

  // No prompt for a guest extra comes while there's drinking water still to get.
  claim if result.any(booking => booking.job.chore.kind == :extra) {
    every water in plan.bookings { water.job.chore.kind != :water or water.job.minutes == 0 }
  }

  // No prompt for a follower comes while its first has time left to run, or is still on.
  claim every booking in result {
    every first in plan.bookings {
      if booking.job.chore.after == first.job.id { first.job.minutes == 0 and not first.job.is_on }
    }
  }

  // Each prompt is for time that the chore needs, and a cycle will end within its hours.
  claim every booking in result {
    job = booking.job
    job.minutes > 0
      and (not job.chore.is_cycle or outlook.now + job.minutes <= job.chore.window.to)
      and job.chore.window.covers(outlook.now)
      and already_on + job.chore.watts <= outlook.system.watt_limit
  }

  // Nothing is prompted on while something that has had its time is still on.
  claim if plan.bookings.any(booking => booking.job.is_on and booking.job.minutes == 0) {
    result.is_empty()
  }

  // Nothing is prompted on from 22:00.
  claim if outlook.now >= 22 * 60 { result.is_empty() }

  if not to_switch_off(plan).is_empty() { return [] }
  proof prompts_are_planned(plan.bookings, plan.outlook.now)
  prove if plan.bookings.any(booking => not booking.job.is_on and booking.covers(outlook.now)) {
    plan.load(outlook.now) <= outlook.system.watt_limit
  }

  plan.bookings.filter(booking => not booking.job.is_on and booking.covers(plan.outlook.now))
}

// If all that's on is in the plan for now, then that and the prompts make up the plan's load.
proof fn prompts_are_planned(bookings: [Booking], now: ClockMinute) {
  require every booking in bookings { not booking.job.is_on or booking.covers(now) }

  spec prompted = bookings.filter(booking => not booking.job.is_on and booking.covers(now))

  claim bookings.sum(booking => booking.job.watts_now())
      + prompted.sum(booking => booking.job.chore.watts)
    == bookings.sum(booking => booking.watts_at(now))

  if bookings.size > 0 { prompts_are_planned(bookings[..bookings.size - 1], now) }
}

// A time at which something is to be switched on.
pub data Start { booking: Booking, span: units.Span }

// The starts that aren't yet being prompted, soonest first.
pub fn upcoming(plan: Plan) -> List<Start> {
  now = plan.outlook.now
  is_held_back = not to_switch_off(plan).is_empty()
  starts = plan.bookings.flat_map(booking => booking.spans.map(span => Start { booking, span }))
  later =
    starts.filter(start => start.span.from > now or (is_held_back and not start.booking.job.is_on))
  later.sorted_by(start => start.span.from)
}

// The next time at which a switch has to be touched, or else bedtime.
pub fn next_change(plan: Plan) -> Minute {
  edges = plan.bookings.flat_map(booking => booking.spans.flat_map(span => [span.from, span.to]))
  edges.filter(minute => minute > plan.outlook.now).min() else bedtime
}
