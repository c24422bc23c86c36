// How the battery fills and empties between now and dusk.
import ./booking { Booking }
import ./promises
import ./system { System }
import ./units { Energy, Guests, Minute, dusk }

// A tenth of what goes into the battery is lost as heat.
const stored_percent = 90

// `sun` has the panels' watts for each minute since midnight.
pub data Outlook { system: System, guests: Guests, now: Minute, charge: Energy, sun: List<Int> }
  where sun.size == dusk

pub fn Outlook.reserve(self) -> Energy { @system.reserve(@guests) }

// What the battery gains in a minute from this many watts.
pub fn stored(watts: Int) -> Energy { watts * stored_percent / 100 }

// The charge a minute later. `surplus` is the sun's watts less the lodge's.
pub fn step(system: System, charge: Energy, surplus: Int) -> Energy {
  claim 0 <= result <= system.capacity()
  claim result <= max(0, charge + surplus)

  gain = if surplus > 0 { stored(surplus) } else { surplus }
  max(0, min(system.capacity(), charge + gain))
}

// All that the lodge draws in that minute.
pub fn load(system: System, bookings: [Booking], minute: Int) -> Int {
  claim result == promises.load(system, bookings, minute)

  system.standby_watts + bookings.sum(booking => booking.watts_at(minute))
}

// The charge now, and after each minute until dusk.
pub fn charges(outlook: Outlook, bookings: [Booking]) -> List<Energy> {
  claim result.size == dusk - outlook.now + 1
  claim every i, charge in result {
    charge == promises.charge(outlook, bookings, outlook.now + i)
  }

  var charge = outlook.charge
  var found: List<Energy> = [charge]
  for minute in outlook.now..dusk {
    surplus = outlook.sun[minute] - load(outlook.system, bookings, minute)
    charge = step(outlook.system, charge, surplus)
    found.push(charge)
  }

  found
}
