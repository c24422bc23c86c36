// The rules that every plan keeps. Nothing here runs. It says plainly, and apart from the code,
// what plan.stet is proved to do.
import ./booking { Booking, Job }
import ./forecast { Outlook }
import ./units { Span, bedtime, dusk, next_dawn }

spec fn is_running(booking: Booking, minute: Int) -> Bool {
  any span in booking.spans { span.from <= minute < span.to }
}

// The appliances, the always-on load and the lamps.
pub spec fn load(outlook: Outlook, bookings: [Booking], minute: Int) -> Int {
  system = outlook.system
  are_lamps_on = 18 * 60 <= minute < (18 + system.lamp_hours) * 60
  lamps = system.lamp_watts + outlook.guests * system.lamp_watts_per_guest
  system.standby_watts
    + (if are_lamps_on { lamps } else { 0 })
    + bookings.sum(booking => if is_running(booking, minute) { booking.job.chore.watts } else { 0 })
}

// What the forecast says that the battery holds as this minute begins. After dusk all of the load
// is taken off, even if that leaves less than nothing.
pub spec fn charge(outlook: Outlook, bookings: [Booking], minute: Int) -> Int {
  if minute <= outlook.now { return outlook.charge }
  (before, drawn) = (charge(outlook, bookings, minute - 1), load(outlook, bookings, minute - 1))
  if minute > dusk { return before - drawn }
  surplus = outlook.sun[minute - 1] - drawn
  max(0, min(before + min(surplus, surplus * 9 / 10), outlook.system.battery_watt_hours * 60))
}

// What's left above the floor at 6:00, once the whole plan has run and the lamps have had their
// hours.
pub spec fn spare(outlook: Outlook, bookings: [Booking]) -> Int {
  charge(outlook, bookings, next_dawn) - outlook.system.floor()
}

spec fn is_under_way(booking: Booking) -> Bool {
  booking.job.chore.is_cycle and booking.job.is_on and booking.job.minutes > 0
}

spec fn is_offered(booking: Booking) -> Bool {
  booking.spans.size > 0 and not is_under_way(booking)
}

pub spec fn minutes_given(booking: Booking) -> Int {
  booking.spans.sum(span => span.to - span.from)
}

// The load that no prompt can change: all but the offers.
pub spec fn fixed_load(outlook: Outlook, bookings: [Booking], minute: Int) -> Int {
  load(outlook, [], minute) + bookings.sum(booking => {
    if is_under_way(booking) and is_running(booking, minute) { booking.job.chore.watts } else { 0 }
  })
}

// Appliances that are on together never exceed the watt limit. The lamps can take cycles that are
// under way over it, and then nothing is offered for that minute.
pub spec fn stays_within_limit(outlook: Outlook, bookings: [Booking]) -> Bool {
  every minute in outlook.now..bedtime {
    if minute < dusk
        or any booking in bookings { is_offered(booking) and is_running(booking, minute) } {
      load(outlook, bookings, minute) <= outlook.system.watt_limit
    }
  }
}

// An optional chore is offered only if the whole plan leaves zero or more to spare.
pub spec fn leaves_reserve(outlook: Outlook, bookings: [Booking]) -> Bool {
  every booking in bookings {
    if is_offered(booking) and booking.job.chore.kind is :extra | :can_wait {
      spare(outlook, bookings) >= 0
    }
  }
}

// The plan as it would be if all that's offered and can be done by hand were done by hand.
pub spec fn all_by_hand(bookings: [Booking]) -> [Booking] {
  bookings.map(booking => if could_be_by_hand(booking) {
    Booking { job: booking.job, spans: [] }
  } else {
    booking
  })
}

pub spec fn could_be_by_hand(booking: Booking) -> Bool {
  is_offered(booking) and booking.job.chore.by_hand != ""
}

// Chores that can be done by hand take nothing from the reserve. If it's out of reach anyway, they
// use only sun that would have been spilled.
pub spec fn spares_the_night(outlook: Outlook, bookings: [Booking]) -> Bool {
  spare(outlook, bookings) >= min(0, spare(outlook, all_by_hand(bookings)))
}

// A cycle gets all of its time in one piece or none at all, and one that has started runs on.
pub spec fn keeps_cycles_whole(outlook: Outlook, bookings: [Booking]) -> Bool {
  every booking in bookings {
    if is_under_way(booking) {
      booking.spans.size == 1
        and booking.spans[0].from == min(bedtime, outlook.now)
        and booking.spans[0].to == min(bedtime, outlook.now + booking.job.minutes)
    } else if booking.job.chore.is_cycle and booking.spans.size > 0 {
      booking.spans.size == 1 and minutes_given(booking) == booking.job.minutes
    } else {
      true
    }
  }
}

// A guest extra is offered only for a time by which all of the drinking water will be ready.
pub spec fn puts_water_first(bookings: [Booking]) -> Bool {
  every extra in bookings {
    every water in bookings {
      if is_offered(extra) and extra.job.chore.kind == :extra and water.job.chore.kind == :water {
        minutes_given(water) >= water.job.minutes and every first in water.spans {
          every later in extra.spans { first.to <= later.from }
        }
      }
    }
  }
}

// A follower is offered only for a time by which its first will have had all of its own.
pub spec fn keeps_followers_behind(bookings: [Booking]) -> Bool {
  every follower in bookings {
    every first in bookings {
      if is_offered(follower) and follows(follower.job, first.job) {
        minutes_given(first) >= first.job.minutes and every earlier in first.spans {
          every later in follower.spans { earlier.to <= later.from }
        }
      }
    }
  }
}

// A first that has nothing left to run holds nothing back.
pub spec fn follows(follower: Job, first: Job) -> Bool {
  follower.chore.after == some(first.id) and first.minutes != 0
}

// It can't be offered a time before the other has had its own.
pub spec fn waits_for(job: Job, other: Job) -> Bool {
  follows(job, other)
    or (job.chore.kind == :extra and other.chore.kind == :water and other.minutes != 0)
}

// This minute is no later than now, than dusk, or than the end of some chore.
pub spec fn is_busy(outlook: Outlook, bookings: [Booking], minute: Int) -> Bool {
  minute <= max(dusk, outlook.now) or any booking in bookings {
    any span in booking.spans { minute <= span.to }
  }
}

// From the moment that any offered chore starts, the battery stays above its floor until dusk, and
// until the last chore ends. That may be a cycle that's under way, which the floor would cut.
pub spec fn spares_battery(outlook: Outlook, bookings: [Booking]) -> Bool {
  every booking in bookings {
    if is_offered(booking) {
      every span in booking.spans {
        every minute in max(span.from, outlook.now)..24 * 60 {
          if is_busy(outlook, bookings, minute) {
            charge(outlook, bookings, minute) > outlook.system.floor()
          }
        }
      }
    }
  }
}

// An offer's times are in order, still to come and in the chore's own hours, and no more than it
// needs.
pub spec fn offers_usable_times(outlook: Outlook, bookings: [Booking]) -> Bool {
  every booking in bookings {
    if is_offered(booking) {
      window = booking.job.chore.window
      minutes_given(booking) <= booking.job.minutes
        and (every span in booking.spans {
          max(outlook.now, window.from) <= span.from < span.to <= window.to
        })
        and every i in 1..booking.spans.size { booking.spans[i - 1].to <= booking.spans[i].from }
    }
  }
}

pub spec fn are_kept(outlook: Outlook, bookings: [Booking]) -> Bool {
  stays_within_limit(outlook, bookings)
    and leaves_reserve(outlook, bookings)
    and spares_the_night(outlook, bookings)
    and keeps_cycles_whole(outlook, bookings)
    and puts_water_first(bookings)
    and keeps_followers_behind(bookings)
    and spares_battery(outlook, bookings)
    and offers_usable_times(outlook, bookings)
}

// Offering nothing would keep all of the promises above, so the planner makes one more.

// The bookings, with this one given just that span.
pub spec fn given(bookings: [Booking], index: Size, span: Span) -> [Booking] {
  require index < bookings.size

  bookings.with_item_at(index, Booking { job: bookings[index].job, spans: [span] })
}

// There's a stretch, starting at any minute, in which the job could run from start to end and be
// over by `deadline`.
pub spec fn has_room(outlook: Outlook, bookings: [Booking], index: Size, deadline: Int) -> Bool {
  require index < bookings.size

  any span: Span {
    span.to - span.from == bookings[index].job.minutes
      and span.to <= deadline
      and are_kept(outlook, given(bookings, index, span))
  }
}

// Power goes by each job's place, and otherwise in the order of the list.
pub spec fn goes_before(jobs: [Job], first: Size, second: Size) -> Bool {
  require first < jobs.size and second < jobs.size

  (a, b) = (place(jobs, first, jobs.size), place(jobs, second, jobs.size))
  a < b or (a == b and first < second)
}

// A job's place is its own turn and index. If that's ahead of a job that it follows, among the
// first `count`, then it's just after that one.
pub spec fn place(jobs: [Job], index: Size, count: Size) -> (Int, Int, Int) {
  require index < jobs.size and count <= jobs.size
  claim if jobs[index].chore.after is none { result == (turn(jobs, jobs[index]), index, 0) }
  claim every first in 0..count {
    if follows(jobs[index], jobs[first]) { result > (turn(jobs, jobs[first]), first, 0) }
  }

  own = turn(jobs, jobs[index])
  if count == 0 { return (own, index, 0) }
  (so_far, first) = (place(jobs, index, count - 1), jobs[count - 1])
  just_after: (Int, Int, Int) = (turn(jobs, first), count - 1, own)
  if follows(jobs[index], first) and so_far < just_after { just_after } else { so_far }
}

// First come water and needs that can't be done by hand, and then the other water and needs. What
// can wait comes after the extras, unless it was put off or drinking water is waiting for it.
pub spec fn turn(jobs: [Job], job: Job) -> Int {
  holds_water = any water in jobs {
    water.chore.kind == :water and water.minutes > 0 and follows(water, job)
  }

  match job.chore.kind {
    :water => if job.chore.by_hand == "" { 1 } else { 3 }
    :need => if job.chore.by_hand == "" { 2 } else { 4 }
    :extra => 6
    :can_wait => if job.was_put_off or holds_water { 5 } else { 7 }
  }
}

// The plan with only the cycles that are under way, and the offers that go before this one.
pub spec fn ahead_of(bookings: [Booking], index: Size) -> [Booking] {
  require index < bookings.size

  spec jobs = bookings.map(booking => booking.job)

  claim result.size == bookings.size
  claim every other, booking in bookings {
    result[other]
      == if is_under_way(booking) or goes_before(jobs, other, index) {
        booking
      } else {
        Booking { job: booking.job, spans: [] }
      }
  }

  range_list(0, bookings.size).map(other => {
    is_kept = is_under_way(bookings[other])
      or goes_before(bookings.map(booking => booking.job), other, index)
    if is_kept { bookings[other] } else { Booking { job: bookings[other].job, spans: [] } }
  })
}

// Water or a need gets all of its time, if there's room for it beside what goes before it. It
// goes past dusk only if there's no such room before then.
pub spec fn is_served(outlook: Outlook, bookings: [Booking], index: Size) -> Bool {
  require index < bookings.size

  (booking, ahead) = (bookings[index], ahead_of(bookings, index))
  booking.job.chore.kind is :extra | :can_wait
    or is_under_way(booking)
    or takes_its_room(outlook, ahead, index, booking)
}

pub spec fn takes_its_room(
  outlook: Outlook,
  ahead: [Booking],
  index: Size,
  booking: Booking,
) -> Bool {
  require index < ahead.size

  (minutes_given(booking) == booking.job.minutes or not has_room(outlook, ahead, index, bedtime))
    and ((every span in booking.spans { span.to <= dusk })
      or not has_room(outlook, ahead, index, dusk))
}

// A follower that may use the reserve is waiting for its first, or some job is waiting for one that
// the plan leaves to be done by hand.
pub spec fn keeps_waiting(bookings: [Booking]) -> Bool {
  any waiting in bookings {
    any first in bookings {
      (chore, kind) = (waiting.job.chore, first.job.chore.kind)
      is_follower = follows(waiting.job, first.job)
      is_by_hand = first.job.chore.by_hand != ""
        and kind != :can_wait
        and not is_under_way(first)
        and minutes_given(first) != first.job.minutes
      waiting.job.minutes > 0
        and ((is_follower and chore.kind is :water | :need and chore.by_hand == "")
          or (is_by_hand and (is_follower or (chore.kind == :extra and kind == :water))))
    }
  }
}
