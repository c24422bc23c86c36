// Looks for the best times to run one job. These are only proposals, which Plan.book then judges.
// Each search is in search/, and this file has what they share.
import ../booking { Booking, Job }
import ../forecast { Outlook }
import ../obstacle { Obstacle }
import ../plan { Plan }
import ../promises
import ../units { ClockMinute, Energy, Minute, Span, dusk }

part search/whole
part search/in_pieces
part search/soonest
part search/thriftier
part search/proofs

// Start times fall on the quarter hour where they can, and nobody is sent to a switch for less than
// that.
const quarter = 15
const max_pieces = 3

pub type Search {
  outlook: Outlook,
  job: Job,
  pub readonly earliest: ClockMinute,
  // The battery has to stay above its floor until then, or until this job ends if that's later.
  busy_until: ClockMinute,
  // No chore can run after this, so the forecast stops there.
  end: ClockMinute,
  // The least that the battery may hold at the end. There's none if the job may use the reserve.
  target: Energy?,
  // These have each minute since midnight, and take in the pieces that have been found so far.
  loads: List<Int>,
  charges: List<Energy>,
  // What's drawn by offers that could be done by hand. A follower that may use the reserve can find
  // some ahead of it. For any other job, this is empty.
  hand_loads: List<Int>,
  pieces: List<Span> = [],
}
  claim @loads.size == @end and @charges.size == @end + 1

pub fn Search.new(plan: Plan, job: Job, not_before: ClockMinute) -> Search {
  claim result.is_fresh(plan, job)
  claim result.earliest == max(not_before, max(plan.outlook.now, job.chore.window.from))

  outlook = plan.outlook
  busy_until = forecast.busy_until(outlook, plan.bookings)
  end = max(busy_until, job.chore.window.to)
  charges = List.filled(outlook.now, outlook.charge) + plan.charges(end)
  target = target_for(plan, job, outlook.needed_at(end), charges[end])
  prove every minute in 0..end {
    promises.load(outlook, plan.bookings, minute)
        - plan.bookings.sum(booking => if booking.has_hand_way() {
          booking.watts_at(minute)
        } else {
          0
        })
      == promises.load(outlook, promises.all_by_hand(plan.bookings), minute)
  }

  Search {
    outlook,
    job,
    earliest: max(not_before, max(outlook.now, job.chore.window.from)),
    busy_until,
    end,
    target,
    loads: List.filled_by(end, minute => plan.load(minute)),
    charges,
    hand_loads: if target is none { hand_loads(plan.bookings, end) } else { [] },
  }
}

fn hand_loads(bookings: [Booking], end: ClockMinute) -> List<Int> {
  claim result.is_empty() or result.size == end
  claim every minute, watts in result {
    watts
      == bookings.sum(booking => if booking.has_hand_way() { booking.watts_at(minute) } else { 0 })
  }

  offers = bookings.filter(booking => booking.has_hand_way())
  if offers.is_empty() { return [] }
  List.filled_by(end, minute => offers.sum(offer => offer.watts_at(minute)))
}

fn target_for(plan: Plan, job: Job, needed: Energy, charge: Energy) -> Energy? {
  is_behind_optional = plan.bookings.any(booking => booking.is_optional_offer())
  if job.chore.kind.is_optional or is_behind_optional { return needed }

  // Even when the reserve is out of reach, there's no point in working by hand while sun is
  // spilled.
  if job.chore.can_be_done_by_hand() { min(needed, charge) } else { none }
}

// Which times are tried, and which are preferred

// When the job's hours end, or else the daylight.
fn Search.daylight_end(self) -> Minute { min(dusk, @job.chore.window.to) }

// An appliance that's on stays on, and one that was announced keeps its time, if that still works.
fn Search.favorite(self) -> Minute? {
  wanted = if @job.is_on { @outlook.now } else { try @job.expected_at }
  Minute.of(max(wanted, @earliest))
}

fn Search.starts(self, until: Minute = dusk) -> List<Minute> {
  if @earliest >= until { return [] }
  var starts: List<Minute> = [@earliest]
  if @favorite() is some(start) { starts.push_unique(start) }
  for start in (@earliest / quarter + 1) * quarter..until by quarter { starts.push_unique(start) }
  starts
}

// The minutes at which something else goes off.
fn Search.handovers(self) -> List<Minute> {
  var minutes = List<Minute>()
  for minute in @earliest + 1..dusk {
    if @loads[minute] < @loads[minute - 1] { minutes.push(minute) }
  }

  minutes
}

fn Search.shortest_from(self, start: Minute) -> Int {
  if @job.is_on and start == @outlook.now { 1 } else { quarter }
}

// What the span takes from the battery and not straight from the sun, with a little more for each
// hour of waiting, since clouds may come. Waiting for water counts for more, as the extras wait
// too.
fn Search.cost(self, span: Span) -> Energy {
  watts = @job.chore.watts
  var from_battery = 0
  for minute in span.from..span.to {
    from_battery += (@loads[minute] + watts - @outlook.sun[minute]).clamp(0, watts)
  }

  percent_an_hour = if @job.chore.kind == :water { 15 } else { 5 }
  from_battery + watts * span.minutes() * (span.from - @earliest) * percent_an_hour / (100 * 60)
}

// Whether a time will do

fn Search.has_room_at(self, minute: Int) -> Bool {
  @loads[minute] + @job.chore.watts <= @outlook.system.watt_limit
}

// This is a quick forerunner of Plan.book's check, which also says what's wrong.
pub fn Search.obstacle_to(self, span: Span) -> Obstacle? {
  claim if @pieces.is_empty() { (result is none) == @allows(span) }

  (system, watts) = (@outlook.system, @job.chore.watts)
  if @pieces.any(piece => piece.from < span.to and span.from < piece.to) { return :crowded }
  if @loads[span.from..span.to].any(load => load + watts > system.watt_limit) {
    with_lamps = system.base_watts(@outlook.guests, max(dusk, span.from)) + watts
    return if span.to > dusk and with_lamps > system.watt_limit { :lamps } else { :crowded }
  }

  busy_until = max(@busy_until, span.to)
  var charge = @charges[span.from], lowest = charge
  for minute in span.from..@end {
    invariant charge == @charge_with(span, minute)
    invariant (lowest > system.floor()) == every past in span.from..=min(minute, busy_until) {
      @charge_with(span, past) > system.floor()
    }

    load = @loads[minute] + if minute < span.to { watts } else { 0 }
    charge = @outlook.after(minute, charge, load)
    if minute < busy_until { lowest = min(lowest, charge) }
  }

  if @overspends([span], charge) { return :reserve }
  if lowest <= system.floor() { return :low_battery }
  none
}

// If no sun is spilled, then the job takes from the night whenever it runs. On a poor day, this
// saves trying each minute.
pub fn Search.is_hopeless(self, minutes: Int) -> Bool {
  system = @outlook.system
  taken = minutes * forecast.stored(@job.chore.watts)
  (@misses_target(@charges[@end] - taken) or @charges[@busy_until] - taken <= system.floor())
    and @charges[@earliest + 1..].all(charge => charge < system.capacity())
}

fn Search.misses_target(self, charge: Energy) -> Bool { @target is some(least) and charge < least }

// Whether these pieces, which leave that charge at the end, take more from the night than they may.
fn Search.overspends(self, pieces: [Span], charge: Energy) -> Bool {
  if @hand_loads.is_empty() { return @misses_target(charge) }
  charge < @outlook.needed_at(@end) and charge < @charge_by_hand(pieces)
}

// This is none if the battery would reach its floor.
fn Search.charge_at_end(self, pieces: [Span]) -> Energy? {
  (floor, busy_until) = (@outlook.system.floor(), max(@busy_until, pieces[pieces.size - 1].to))
  var charge = @charges[pieces[0].from]
  if charge <= floor { return none }
  for index, piece in pieces {
    for minute in piece.from..(pieces.get(index + 1)?.from else @end) {
      load = @loads[minute] + if minute < piece.to { @job.chore.watts } else { 0 }
      charge = @outlook.after(minute, charge, load)
      if charge <= floor and minute < busy_until { return none }
    }
  }

  charge
}

// The charge at the end, if all that can be done by hand were.
fn Search.charge_by_hand(self, pieces: [Span]) -> Energy {
  require @hand_loads.size == @end and @outlook.now <= @end
  claim result == @by_hand_with(pieces, @end)

  var charge = @outlook.charge
  for minute in @outlook.now..@end {
    own = if pieces.any(piece => piece.covers(minute)) { @job.chore.watts } else { 0 }
    charge = @outlook.after(minute, charge, @loads[minute] - @hand_loads[minute] + own)
  }

  charge
}
