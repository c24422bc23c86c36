// The battery's course through the day, and what one more job would make of it.
import ../booking { Booking }
import ../forecast { Outlook }
import ../promises
import ../units { ClockMinute, Energy, Span, dusk }

// These have each minute since midnight. A charge is the one as its minute begins.
pub type Course { pub readonly loads: List<Int>, pub readonly charges: List<Energy> }
  claim @charges.size == @loads.size + 1

pub fn Course.new(outlook: Outlook, bookings: [Booking], end: ClockMinute) -> Course {
  require outlook.now <= end
  claim result.is_for(outlook, bookings, end)

  var course = Course {
    loads: List.filled_by(end, minute => forecast.load(outlook, bookings, minute)),
    charges: List.filled(end + 1, outlook.charge),
  }

  course.redraw(outlook, outlook.now)
  course
}

pub fn Course.add(edit self, outlook: Outlook, watts: Int, span: Span) {
  claim @loads.size == old @loads.size

  for minute in span.from..span.to { @loads[minute] += watts }
  @redraw(outlook, span.from)
}

fn Course.redraw(edit self, outlook: Outlook, from: Size) {
  require from <= @loads.size
  claim @loads == old @loads and @charges[from] == old @charges[from]
  claim every minute in from..@loads.size {
    @charges[minute + 1] == after(outlook, minute, @charges[minute], @loads[minute])
  }

  for minute in from..@loads.size {
    @charges[minute + 1] = outlook.after(minute, @charges[minute], @loads[minute])
  }
}

// `charge` is what the battery holds as the course ends.
pub data Trial { charge: Energy, lowest: Energy }

// What would come of drawing these watts too, in pieces that are in order of time. The lowest
// charge is from the first piece until `watch_until`. A search makes hundreds of trials, so this
// walks the battery forward without drawing a new course. On a poor day most of them reach the
// floor, so a caller that then has no use for the charge can have it stop there.
pub fn Course.try_with(
  self,
  outlook: Outlook,
  watts: Int,
  pieces: [Span],
  watch_until: Int,
  stop_at_floor: Bool,
) -> Trial {
  require pieces.size > 0 and pieces[0].from <= @loads.size
  claim if result.lowest > outlook.system.floor() or not stop_at_floor {
    result.charge == @charge_with(outlook, watts, pieces, @loads.size)
  }

  claim (result.lowest > outlook.system.floor())
    == every minute in pieces[0].from..=max(pieces[0].from, min(@loads.size, watch_until)) {
      @charge_with(outlook, watts, pieces, minute) > outlook.system.floor()
    }

  (from, floor) = (pieces[0].from, outlook.system.floor())

  // Most of the walk comes after the pieces, and is quicker for not looking through them.
  off_at = pieces.max_by(piece => piece.to)?.to else from
  var charge = @charges[from], lowest = charge
  for minute in from..@loads.size {
    invariant charge == @charge_with(outlook, watts, pieces, minute)
    invariant (lowest > floor) == every past in from..=max(from, min(minute, watch_until)) {
      @charge_with(outlook, watts, pieces, past) > floor
    }

    if stop_at_floor and lowest <= floor { break }
    own = if minute < off_at and pieces.any(piece => piece.covers(minute)) { watts } else { 0 }
    charge = outlook.after(minute, charge, @loads[minute] + own)
    if minute < watch_until { lowest = min(lowest, charge) }
  }

  Trial { charge, lowest }
}

// For the prover

// The charge as this minute begins, if these watts are drawn too during the pieces.
pub spec fn Course.charge_with(
  self,
  outlook: Outlook,
  watts: Int,
  pieces: [Span],
  minute: Int,
) -> Int {
  require pieces.size > 0 and pieces[0].from <= @loads.size

  if minute <= pieces[0].from or minute > @loads.size { return @charges[pieces[0].from] }
  before = @charge_with(outlook, watts, pieces, minute - 1)
  own = if any piece in pieces { piece.from < minute <= piece.to } { watts } else { 0 }
  after(outlook, minute - 1, before, @loads[minute - 1] + own)
}

// The charge as this minute ends.
spec fn after(outlook: Outlook, minute: Int, charge: Int, load: Int) -> Int {
  require minute >= 0

  if minute >= dusk { return charge - load }
  surplus = outlook.sun[minute] - load
  max(0, min(charge + min(surplus, surplus * 9 / 10), outlook.system.battery_watt_hours * 60))
}

// It has the figures that the promises give for these bookings.
pub spec fn Course.is_for(self, outlook: Outlook, bookings: [Booking], end: Int) -> Bool {
  @loads.size == end
    and (every minute in 0..end { @loads[minute] == promises.load(outlook, bookings, minute) })
    and every minute in outlook.now..=end {
      @charges[minute] == promises.charge(outlook, bookings, minute)
    }
}
