// Why the forecast can stop once the last chore has.
part of forecast

// From then on, each minute takes from the battery just what it takes from the night's needs.
pub proof fn spare_is_known_at(outlook: Outlook, bookings: [Booking], end: ClockMinute) {
  require busy_until(outlook, bookings) <= end

  claim promises.spare(outlook, bookings)
    == promises.charge(outlook, bookings, end) - outlook.needed_at(end)

  rests(outlook, bookings, end, next_dawn)
}

proof fn rests(outlook: Outlook, bookings: [Booking], from: ClockMinute, minute: Int) {
  require busy_until(outlook, bookings) <= from <= minute

  spec system = outlook.system
  spec lit = max(0, min(minute, system.lamps_out()) - from)

  claim promises.charge(outlook, bookings, minute)
    == promises.charge(outlook, bookings, from)
      - system.standby_watts * (minute - from)
      - system.lighting_watts(outlook.guests) * lit

  if minute > from { rests(outlook, bookings, from, minute - 1) }
}

// After dusk the battery only goes down.
pub proof fn drains(outlook: Outlook, bookings: [Booking], from: Int, minute: Int) {
  require dusk <= from <= minute

  claim promises.charge(outlook, bookings, minute) <= promises.charge(outlook, bookings, from)

  if minute > from { drains(outlook, bookings, from, minute - 1) }
}
