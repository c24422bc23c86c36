// How the battery fills and empties between now and the end of the last chore.
import ./booking { Booking, Job }
import ./night { Night }
import ./promises
import ./system { System }
import ./units { ClockMinute, Energy, Guests, dusk, next_dawn }

part proofs/forecast

// A tenth of what goes into the battery is lost as heat.
const stored_percent = 90

// `sun` has the panels' watts for each minute from midnight until dusk.
pub data Outlook {
  system: System,
  guests: Guests,
  now: ClockMinute,
  charge: Energy,
  sun: List<Int>,
} where sun.size == dusk

pub fn Outlook.reserve(self) -> Energy { @system.reserve(@guests) }

pub fn Outlook.needed_at(self, minute: ClockMinute) -> Energy { @system.needed_at(@guests, minute) }

// What's on now fits the watt limit, beside the always-on load.
pub fn Outlook.can_carry(self, jobs: [Job]) -> Bool {
  @system.standby_watts + jobs.sum(job => job.watts_now()) <= @system.watt_limit
}

// What the battery gains in a minute from this many watts.
pub fn stored(watts: Int) -> Energy { watts * stored_percent / 100 }

// The charge a minute later. `surplus` is the sun's watts less the lodge's.
pub fn step(system: System, charge: Energy, surplus: Int) -> Energy {
  claim 0 <= result <= system.capacity()
  claim result <= max(0, charge + surplus)

  gain = if surplus > 0 { stored(surplus) } else { surplus }
  max(0, min(system.capacity(), charge + gain))
}

// The charge as that minute ends. After dusk it may go below zero, which tells how much is lacking.
pub fn Outlook.after(self, minute: Int, charge: Energy, load: Int) -> Energy {
  if minute < dusk { step(@system, charge, @sun[minute] - load) } else { charge - load }
}

// All that the lodge draws in that minute.
pub fn load(outlook: Outlook, bookings: [Booking], minute: Int) -> Int {
  claim result == promises.load(outlook, bookings, minute)

  outlook.system.base_watts(outlook.guests, minute)
    + bookings.sum(booking => booking.watts_at(minute))
}

// The first minute from which the sun is down and every chore is over.
pub fn busy_until(outlook: Outlook, bookings: [Booking]) -> ClockMinute {
  claim result >= max(dusk, outlook.now)
  claim every booking in bookings {
    every span in booking.spans { span.to <= result }
  }

  claim every minute: Int {
    (minute <= result) == promises.is_busy(outlook, bookings, minute)
  }

  var end: ClockMinute = max(dusk, outlook.now)
  for booking in bookings {
    if booking.spans.max_by(span => span.to) is some(last) { end = max(end, last.to) }
  }

  end
}

// The charge now, and after each minute until `end`.
pub fn charges(outlook: Outlook, bookings: [Booking], end: ClockMinute) -> List<Energy> {
  require outlook.now <= end
  claim result.size == end - outlook.now + 1
  claim every i, charge in result {
    charge == promises.charge(outlook, bookings, outlook.now + i)
  }

  var charge = outlook.charge
  var found: List<Energy> = [charge]
  for minute in outlook.now..end {
    charge = outlook.after(minute, charge, load(outlook, bookings, minute))
    found.push(charge)
  }

  found
}

// The night as it will stand at dusk, or as it does now if that's later.
pub fn night(outlook: Outlook, bookings: [Booking]) -> Night {
  claim result.system == outlook.system and result.guests == outlook.guests
  claim result.now == max(dusk, outlook.now)
  claim result.charge == promises.charge(outlook, bookings, result.now)
  claim result.charge - result.set_aside - outlook.needed_at(result.now)
    == promises.spare(outlook, bookings)

  now = max(dusk, outlook.now)
  charge = charges(outlook, bookings, now)[now - outlook.now]
  var set_aside = 0
  end = busy_until(outlook, bookings)
  proof spare_is_known_at(outlook, bookings, end)
  for minute in now..end {
    invariant charge - set_aside - outlook.needed_at(now)
      == promises.charge(outlook, bookings, minute) - outlook.needed_at(minute)

    set_aside += bookings.sum(booking => booking.watts_at(minute))
  }

  Night { system: outlook.system, guests: outlook.guests, now, charge, set_aside }
}
