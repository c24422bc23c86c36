// The rules that every plan keeps. Nothing here runs. It says plainly, and apart from the code,
// what plan.stet is proved to do.
import ./booking { Booking }
import ./chore { Chore }
import ./forecast { Outlook }
import ./system { System }
import ./units { Span, dusk }

pub spec fn load(system: System, bookings: [Booking], minute: Int) -> Int {
  system.standby_watts + bookings.sum(booking => {
    is_running = any span in booking.spans { span.from <= minute < span.to }
    if is_running { booking.job.chore.watts } else { 0 }
  })
}

// What the forecast says that the battery holds as this minute begins.
pub spec fn charge(outlook: Outlook, bookings: [Booking], minute: Int) -> Int {
  if minute <= outlook.now or minute > dusk { return outlook.charge }
  surplus = outlook.sun[minute - 1] - load(outlook.system, bookings, minute - 1)
  after = charge(outlook, bookings, minute - 1) + min(surplus, surplus * 9 / 10)
  max(0, min(after, outlook.system.battery_watt_hours * 60))
}

spec fn is_under_way(booking: Booking) -> Bool {
  booking.job.chore.is_cycle and booking.job.is_on and booking.job.minutes > 0
}

spec fn is_offered(booking: Booking) -> Bool {
  booking.spans.size > 0 and not is_under_way(booking)
}

pub spec fn minutes_given(booking: Booking) -> Int {
  booking.spans.sum(span => span.to - span.from)
}

// Appliances that are on together never exceed the watt limit.
pub spec fn stays_within_limit(outlook: Outlook, bookings: [Booking]) -> Bool {
  every minute in outlook.now..dusk {
    load(outlook.system, bookings, minute) <= outlook.system.watt_limit
  }
}

// An optional chore is offered only if the whole plan leaves the night's reserve at dusk.
pub spec fn leaves_reserve(outlook: Outlook, bookings: [Booking]) -> Bool {
  every booking in bookings {
    if is_offered(booking) and booking.job.chore.kind is :extra | :can_wait {
      charge(outlook, bookings, dusk) >= outlook.system.reserve(outlook.guests)
    }
  }
}

// The plan as it would be if all that's offered and can be done by hand were done by hand.
pub spec fn all_by_hand(bookings: [Booking]) -> [Booking] {
  bookings.map(booking => if could_be_by_hand(booking) {
    Booking { job: booking.job, spans: [] }
  } else {
    booking
  })
}

pub spec fn could_be_by_hand(booking: Booking) -> Bool {
  is_offered(booking) and booking.job.chore.by_hand != ""
}

// Chores that can be done by hand take nothing from the reserve. If it's out of reach anyway, they
// use only sun that would have been spilled.
pub spec fn spares_the_night(outlook: Outlook, bookings: [Booking]) -> Bool {
  charge(outlook, bookings, dusk)
    >= min(outlook.system.reserve(outlook.guests), charge(outlook, all_by_hand(bookings), dusk))
}

// A cycle gets all of its time in one piece or none at all, and one that has started runs on.
pub spec fn keeps_cycles_whole(outlook: Outlook, bookings: [Booking]) -> Bool {
  every booking in bookings {
    if is_under_way(booking) {
      booking.spans.size == 1
        and booking.spans[0].from == outlook.now
        and booking.spans[0].to == min(dusk, outlook.now + booking.job.minutes)
    } else if booking.job.chore.is_cycle and booking.spans.size > 0 {
      booking.spans.size == 1 and minutes_given(booking) == booking.job.minutes
    } else {
      true
    }
  }
}

// A guest extra is offered only for a time by which all of the drinking water will be ready.
pub spec fn puts_water_first(bookings: [Booking]) -> Bool {
  every extra in bookings {
    every water in bookings {
      if is_offered(extra) and extra.job.chore.kind == :extra and water.job.chore.kind == :water {
        minutes_given(water) >= water.job.minutes and every first in water.spans {
          every later in extra.spans { first.to <= later.from }
        }
      }
    }
  }
}

// From the moment that any offered chore starts, the battery stays above its floor until dusk.
pub spec fn spares_battery(outlook: Outlook, bookings: [Booking]) -> Bool {
  every booking in bookings {
    if is_offered(booking) {
      every span in booking.spans {
        every minute in max(span.from, outlook.now)..=dusk {
          charge(outlook, bookings, minute) > outlook.system.floor()
        }
      }
    }
  }
}

// An offer's times are in order, still to come and in the chore's own hours, and no more than it
// needs.
pub spec fn offers_usable_times(outlook: Outlook, bookings: [Booking]) -> Bool {
  every booking in bookings {
    if is_offered(booking) {
      window = booking.job.chore.window
      minutes_given(booking) <= booking.job.minutes
        and (every span in booking.spans {
          max(outlook.now, window.from) <= span.from < span.to <= window.to
        })
        and every i in 1..booking.spans.size { booking.spans[i - 1].to <= booking.spans[i].from }
    }
  }
}

pub spec fn are_kept(outlook: Outlook, bookings: [Booking]) -> Bool {
  stays_within_limit(outlook, bookings)
    and leaves_reserve(outlook, bookings)
    and spares_the_night(outlook, bookings)
    and keeps_cycles_whole(outlook, bookings)
    and puts_water_first(bookings)
    and spares_battery(outlook, bookings)
    and offers_usable_times(outlook, bookings)
}

// Offering nothing would keep all of the promises above, so the planner makes one more.

// The bookings, with this one given just that span.
pub spec fn given(bookings: [Booking], index: Size, span: Span) -> [Booking] {
  require index < bookings.size

  bookings.with_item_at(index, Booking { job: bookings[index].job, spans: [span] })
}

// There's a stretch, starting at any minute, in which the job could run from start to end.
pub spec fn has_room(outlook: Outlook, bookings: [Booking], index: Size) -> Bool {
  require index < bookings.size

  any span: Span {
    span.to - span.from == bookings[index].job.minutes
      and are_kept(outlook, given(bookings, index, span))
  }
}

// Power goes first to water and needs that can't be done by hand, then to the other water and
// needs, and only then to anything optional. Otherwise it goes in the order of the list.
pub spec fn goes_before(bookings: [Booking], first: Size, second: Size) -> Bool {
  require first < bookings.size and second < bookings.size

  (a, b) = (turn(bookings[first].job.chore), turn(bookings[second].job.chore))
  a < b or (a == b and first < second)
}

pub spec fn turn(chore: Chore) -> Int {
  if chore.kind is :extra | :can_wait { return 4 }
  (if chore.by_hand == "" { 0 } else { 2 }) + if chore.kind == :water { 0 } else { 1 }
}

// The plan with only the cycles that are under way, and the offers that go before this one.
pub spec fn ahead_of(bookings: [Booking], index: Size) -> [Booking] {
  require index < bookings.size
  claim result.size == bookings.size
  claim every other, booking in bookings {
    result[other]
      == if is_under_way(booking) or goes_before(bookings, other, index) {
        booking
      } else {
        Booking { job: booking.job, spans: [] }
      }
  }

  range_list(0, bookings.size).map(other => {
    is_kept = is_under_way(bookings[other]) or goes_before(bookings, other, index)
    if is_kept { bookings[other] } else { Booking { job: bookings[other].job, spans: [] } }
  })
}

// Water or a need gets all of its time, if there's room for it beside what goes before it.
pub spec fn is_served(outlook: Outlook, bookings: [Booking], index: Size) -> Bool {
  require index < bookings.size

  booking = bookings[index]
  booking.job.chore.kind is :extra | :can_wait
    or is_under_way(booking)
    or minutes_given(booking) == booking.job.minutes
    or not has_room(outlook, ahead_of(bookings, index), index)
}
