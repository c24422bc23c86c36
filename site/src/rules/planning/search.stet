// Looks for the best times to run one job. These are only proposals, which Plan.book then judges.
import ../booking { Booking, Job }
import ../forecast { Outlook }
import ../obstacle { Obstacle }
import ../plan { Plan }
import ../promises
import ../units { ClockMinute, Energy, Minute, Span, dusk }

part proofs/search

// Start times fall on the quarter hour where they can, and nobody is sent to a switch for less than
// that.
const quarter = 15
const max_pieces = 3

pub type Search {
  outlook: Outlook,
  job: Job,
  earliest: ClockMinute,
  // The battery has to stay above its floor until then, or until this job ends if that's later.
  busy_until: ClockMinute,
  // No chore can run after this, so the forecast stops there.
  end: ClockMinute,
  // The least that the battery may hold at the end. There's none if the job may use the reserve.
  target: Energy?,
  // These have each minute since midnight, and take in the pieces that have been found so far.
  loads: List<Int>,
  charges: List<Energy>,
  // What's drawn by offers that could be done by hand. A follower that may use the reserve can find
  // some ahead of it. For any other job, this is empty.
  hand_loads: List<Int>,
  pieces: List<Span> = [],
}
  claim @loads.size == @end and @charges.size == @end + 1

pub fn Search.new(plan: Plan, job: Job, not_before: ClockMinute) -> Search {
  claim result.is_fresh(plan, job)
  claim result.earliest == max(not_before, max(plan.outlook.now, job.chore.window.from))

  outlook = plan.outlook
  busy_until = forecast.busy_until(outlook, plan.bookings)
  end = max(busy_until, job.chore.window.to)
  charges = List.filled(outlook.now, outlook.charge) + plan.charges(end)
  target = target_for(plan, job, outlook.needed_at(end), charges[end])
  prove every minute in 0..end {
    promises.load(outlook, plan.bookings, minute)
        - plan.bookings.sum(booking => if booking.has_hand_way() {
          booking.watts_at(minute)
        } else {
          0
        })
      == promises.load(outlook, promises.all_by_hand(plan.bookings), minute)
  }

  Search {
    outlook,
    job,
    earliest: max(not_before, max(outlook.now, job.chore.window.from)),
    busy_until,
    end,
    target,
    loads: List.filled_by(end, minute => plan.load(minute)),
    charges,
    hand_loads: if target is none { hand_loads(plan.bookings, end) } else { [] },
  }
}

fn hand_loads(bookings: [Booking], end: ClockMinute) -> List<Int> {
  claim result.is_empty() or result.size == end
  claim every minute, watts in result {
    watts
      == bookings.sum(booking => if booking.has_hand_way() { booking.watts_at(minute) } else { 0 })
  }

  offers = bookings.filter(booking => booking.has_hand_way())
  if offers.is_empty() { return [] }
  List.filled_by(end, minute => offers.sum(offer => offer.watts_at(minute)))
}

fn target_for(plan: Plan, job: Job, needed: Energy, charge: Energy) -> Energy? {
  is_behind_optional = plan.bookings.any(booking => booking.is_optional_offer())
  if job.chore.kind.is_optional or is_behind_optional { return needed }

  // Even when the reserve is out of reach, there's no point in working by hand while sun is
  // spilled.
  if job.chore.can_be_done_by_hand() { min(needed, charge) } else { none }
}

fn Search.misses_target(self, charge: Energy) -> Bool { @target is some(least) and charge < least }

// Whether these pieces, which leave that charge at the end, take more from the night than they may.
fn Search.overspends(self, pieces: [Span], charge: Energy) -> Bool {
  if @hand_loads.is_empty() { return @misses_target(charge) }
  charge < @outlook.needed_at(@end) and charge < @charge_by_hand(pieces)
}

// The charge at the end, if all that can be done by hand were.
fn Search.charge_by_hand(self, pieces: [Span]) -> Energy {
  require @hand_loads.size == @end and @outlook.now <= @end
  claim result == @by_hand_with(pieces, @end)

  var charge = @outlook.charge
  for minute in @outlook.now..@end {
    own = if pieces.any(piece => piece.covers(minute)) { @job.chore.watts } else { 0 }
    charge = @outlook.after(minute, charge, @loads[minute] - @hand_loads[minute] + own)
  }

  charge
}

// When the job's hours end, or else the daylight.
fn Search.daylight_end(self) -> Minute { min(dusk, @job.chore.window.to) }

// The best time in daylight to run the job from start to end.
pub fn Search.whole(self) -> Span? { @best(@starts(), @job.minutes) }

// The last resort for water or a need, which tries every minute and not only the quarter hours.
// The job has to be over by `deadline`.
pub fn squeeze_in(edit plan: Plan, index: Size, deadline: Minute) -> Bool {
  require index < plan.bookings.size
  spec before = old plan.bookings
  proved require plan.bookings[index].spans.is_empty() and plan.bookings[index].job.minutes > 0
  proved require not plan.bookings[index].job.chore.kind.is_optional

  claim result == promises.has_room(plan.outlook, before, index, deadline)
  claim plan.outlook == old plan.outlook
  claim plan.bookings == before.with_item_at(index, Booking {
    job: before[index].job,
    spans: plan.bookings[index].spans,
  })

  claim if result {
    plan.bookings[index].minutes() == before[index].job.minutes
      and every span in plan.bookings[index].spans { span.to <= deadline }
  } else {
    plan.bookings == before
  }

  job = copy plan.bookings[index].job
  search = Search(plan, job, plan.wait_ends_at(job) else return false)
  proof allows_all_that_fit(search, plan, index)
  if search.is_hopeless(job.minutes) { return false }
  for start in search.earliest..min(deadline, job.chore.window.to) - job.minutes + 1 {
    invariant plan.bookings == before and plan.outlook == old plan.outlook
    invariant every span: Span {
      if span.from < start and span.minutes() == job.minutes {
        not promises.are_kept(plan.outlook, promises.given(before, index, span))
      }
    }

    span = Span { from: start, to: start + job.minutes }
    if search.obstacle_to(span) is none and plan.book(index, [span]) { return true }
  }

  false
}

// If no sun is spilled, then the job takes from the night whenever it runs. On a poor day, this
// saves trying each minute.
fn Search.is_hopeless(self, minutes: Int) -> Bool {
  system = @outlook.system
  taken = minutes * forecast.stored(@job.chore.watts)
  (@misses_target(@charges[@end] - taken) or @charges[@busy_until] - taken <= system.floor())
    and @charges[@earliest + 1..].all(charge => charge < system.capacity())
}

// Why there's no such time in all of the job's hours.
pub fn Search.obstacle(self) -> Obstacle {
  end = @job.chore.window.to
  found = spans(@starts(until: end), @job.minutes, end).filter_map(span => @obstacle_to(span))
  found.max_by(obstacle => Int(obstacle)) else :no_time
}

// As much of the job as fits in a few pieces of daylight, in order of time.
pub fn Search.in_pieces(edit self) -> List<Span> {
  for _ in 0..max_pieces {
    piece = @next_piece() else break
    @claim_piece(piece)
  }

  @pieces.sorted_by(piece => piece.from)
}

fn Search.next_piece(self) -> Span? {
  left = @job.minutes - @pieces.sum(piece => piece.minutes())
  if left == 0 { return none }
  if @favorite() is some(start) {
    shortest = if @job.is_on { 1 } else { min(quarter, left) }
    if @longest([start], shortest, left) is some(piece) { return piece }
  }

  // A piece starts as another chore goes off if that makes it longer. The plan that's made in that
  // minute would take the time anyway, and by then an optional chore might have had the power.
  piece = @longest(@starts(), min(quarter, left), left)
  longer = if piece is some(found) { found.minutes() + 1 } else { min(quarter, left) }
  if longer > left { piece } else { @longest(@handovers(), longer, left) else piece }
}

// The minutes at which something else goes off.
fn Search.handovers(self) -> List<Minute> {
  var minutes = List<Minute>()
  for minute in @earliest + 1..dusk {
    if @loads[minute] < @loads[minute - 1] { minutes.push(minute) }
  }

  minutes
}

fn Search.claim_piece(edit self, piece: Span) {
  @pieces.push(piece)
  for minute in piece.from..@end {
    if piece.covers(minute) { @loads[minute] += @job.chore.watts }
    @charges[minute + 1] = @outlook.after(minute, @charges[minute], @loads[minute])
  }
}

// As much of the job as fits in all of its hours, starting as early as that allows. This is empty
// if that's less than `at_least` minutes.
pub fn Search.soonest(self, at_least: Int) -> List<Span> {
  if @is_hopeless(at_least) { return [] }
  (gaps, max_count) = (@gaps(), if @job.chore.is_cycle { 1 } else { max_pieces })
  var found = List<Span>(), minutes = at_least
  for index, gap in gaps {
    for start in gap.from..gap.to {
      // A later start is taken only if it gives the job more time.
      while minutes <= @job.minutes {
        way = @fill(Span { from: start, to: gap.to }, gaps[index + 1..], minutes, max_count)
          else break
        if @overspends(way, @charge_at_end(way) else break) { break }
        (found, minutes) = (way, minutes + 1)
      }
    }
  }

  // A scrap of time is worth a tap only if it finishes the job.
  if minutes <= @job.minutes {
    found.retain(piece => piece.minutes() >= @shortest_from(piece.from))
  }

  if found.sum(piece => piece.minutes()) >= at_least { found } else { [] }
}

// The stretches of the job's hours in which the watt limit has room for it.
fn Search.gaps(self) -> List<Span> {
  var gaps = List<Span>(), from: Int = @earliest
  for minute in @earliest..=@job.chore.window.to {
    if minute < @job.chore.window.to and @has_room_at(minute) { continue }
    if from < minute { gaps.push(Span { from, to: minute }) }
    from = minute + 1
  }

  gaps
}

// Runs for that long from the start of `gap`, going on in the first of the later gaps that will do.
fn Search.fill(self, gap: Span, later: [Span], minutes: Int, max_count: Int) -> List<Span>? {
  if gap.minutes() >= minutes { return [Span { from: gap.from, to: gap.from + minutes }] }
  if max_count == 1 or gap.minutes() < @shortest_from(gap.from) { return none }
  for index, next in later {
    rest = @fill(next, later[index + 1..], minutes - gap.minutes(), max_count - 1) else continue
    return [gap] + rest
  }

  none
}

fn Search.shortest_from(self, start: Minute) -> Int {
  if @job.is_on and start == @outlook.now { 1 } else { quarter }
}

// Times that would leave more for the night than the job's usual ones, in the order to try them:
// any that would make up the lamps' shortfall, with the fewest pieces first, and then the best of
// all.
pub fn Search.thriftier_than(self, usual: [Span], shortfall: Energy) -> List<List<Span>> {
  if @favorite() is some(start) {
    found = @thriftier_from([start], usual, shortfall)
    is_due = start == @outlook.now and start == usual[0].from
    if is_due or not found.is_empty() { return found }
  }

  @thriftier_from(@starts() + @openings(), usual, shortfall)
}

fn Search.thriftier_from(
  self,
  starts: [Minute],
  usual: [Span],
  shortfall: Energy,
) -> List<List<Span>> {
  as_usual = @charge_at_end(usual) else return []
  openings = @openings()
  ways = starts.flat_map(start => @ways(start, @job.minutes, max_pieces, openings))
  var found = List<List<Span>>(), best = List<Span>(), most = as_usual
  for count in 1..=max_pieces {
    (charge, way) = @thriftiest(ways.filter(way => way.size == count)) else continue
    if charge <= most { continue }
    (most, best) = (charge, way)
    if charge < as_usual + shortfall { continue }

    // The plan would change at the tap, if the pieces that it would then have are enough too.
    found.push_unique(@pieces_once_on(way[0].from))
    found.push_unique(way)
  }

  // Clouds may come, so one piece isn't put later for lamps that will be short anyway.
  if best.size > 1 or (best.size == 1 and best[0].from < usual[0].from) { found.push_unique(best) }
  found
}

// The way that leaves the most for the night, and that charge.
fn Search.thriftiest(self, ways: [List<Span>]) -> (Energy, List<Span>)? {
  rated = ways.filter_map(way => (try @charge_at_end(way), way))
  most = try rated.map(((charge, _)) => charge).max()
  rated.filter(((charge, _)) => charge == most).min_by(((_, way)) => way.sum(span => @cost(span)))
}

fn Search.pieces_once_on(self, start: Minute) -> List<Span> {
  var later = Search { ..self, job: Job { ..@job, expected_at: start }, earliest: start }
  later.in_pieces()
}

// Each way to run for that long from `start`, going off only where other chores leave no room.
fn Search.ways(
  self,
  start: Minute,
  minutes: Int,
  max_count: Int,
  openings: [Minute],
) -> List<List<Span>> {
  var end = start
  while end < min(start + minutes, @daylight_end()) and @has_room_at(end) { end += 1 }
  first = Span { from: start, to: end }
  if first.minutes() == minutes { return [[first]] }
  if max_count == 1 or first.minutes() < @shortest_from(start) { return [] }
  rests = openings
    .filter(next => next > end)
    .flat_map(next => @ways(next, minutes - first.minutes(), max_count - 1, openings))
  rests.map(rest => [first] + rest)
}

fn Search.has_room_at(self, minute: Int) -> Bool {
  @loads[minute] + @job.chore.watts <= @outlook.system.watt_limit
}

// The minutes at which the other chores make room for this one.
fn Search.openings(self) -> List<Minute> {
  @handovers().filter(minute => @has_room_at(minute) and not @has_room_at(minute - 1))
}

// This is none if the battery would reach its floor.
fn Search.charge_at_end(self, pieces: [Span]) -> Energy? {
  (floor, busy_until) = (@outlook.system.floor(), max(@busy_until, pieces[pieces.size - 1].to))
  var charge = @charges[pieces[0].from]
  if charge <= floor { return none }
  for index, piece in pieces {
    for minute in piece.from..(pieces.get(index + 1)?.from else @end) {
      load = @loads[minute] + if minute < piece.to { @job.chore.watts } else { 0 }
      charge = @outlook.after(minute, charge, load)
      if charge <= floor and minute < busy_until { return none }
    }
  }

  charge
}

// If a span fits then so does a shorter one, so the longest can be found by halving.
fn Search.longest(self, starts: [Minute], shortest: Int, limit: Int) -> Span? {
  var found = try @best(starts, shortest)
  var too_long = limit + 1
  while too_long - found.minutes() > 1 {
    minutes = (found.minutes() + too_long) / 2
    if @best(starts, minutes) is some(span) { found = span } else { too_long = minutes }
  }

  found
}

// An appliance that's on stays on, and one that was announced keeps its time, if that still works.
fn Search.favorite(self) -> Minute? {
  wanted = if @job.is_on { @outlook.now } else { try @job.expected_at }
  Minute.of(max(wanted, @earliest))
}

fn Search.starts(self, until: Minute = dusk) -> List<Minute> {
  if @earliest >= until { return [] }
  var starts: List<Minute> = [@earliest]
  if @favorite() is some(start) { starts.push_unique(start) }
  for start in (@earliest / quarter + 1) * quarter..until by quarter { starts.push_unique(start) }
  starts
}

fn spans(starts: [Minute], minutes: Int, deadline: Minute) -> List<Span> {
  in_time = starts.filter(start => start + minutes <= deadline)
  in_time.map(start => Span { from: start, to: start + minutes })
}

fn Search.best(self, starts: [Minute], minutes: Int) -> Span? {
  ranked = spans(starts, minutes, @daylight_end())
    .map(span => (@favorite() != span.from, @cost(span), span))
  best = try ranked
    .sorted_by(entry => (entry.0, entry.1))
    .first_where(entry => @obstacle_to(entry.2) is none)
  best.2
}

// What the span takes from the battery and not straight from the sun, with a little more for each
// hour of waiting, since clouds may come. Waiting for water counts for more, as the extras wait
// too.
fn Search.cost(self, span: Span) -> Energy {
  watts = @job.chore.watts
  var from_battery = 0
  for minute in span.from..span.to {
    from_battery += (@loads[minute] + watts - @outlook.sun[minute]).clamp(0, watts)
  }

  percent_an_hour = if @job.chore.kind == :water { 15 } else { 5 }
  from_battery + watts * span.minutes() * (span.from - @earliest) * percent_an_hour / (100 * 60)
}

// This is a quick forerunner of Plan.book's check, which also says what's wrong.
fn Search.obstacle_to(self, span: Span) -> Obstacle? {
  claim if @pieces.is_empty() { (result is none) == @allows(span) }

  (system, watts) = (@outlook.system, @job.chore.watts)
  if @pieces.any(piece => piece.from < span.to and span.from < piece.to) { return :crowded }
  if @loads[span.from..span.to].any(load => load + watts > system.watt_limit) {
    with_lamps = system.base_watts(@outlook.guests, max(dusk, span.from)) + watts
    return if span.to > dusk and with_lamps > system.watt_limit { :lamps } else { :crowded }
  }

  busy_until = max(@busy_until, span.to)
  var charge = @charges[span.from], lowest = charge
  for minute in span.from..@end {
    invariant charge == @charge_with(span, minute)
    invariant (lowest > system.floor()) == every past in span.from..=min(minute, busy_until) {
      @charge_with(span, past) > system.floor()
    }

    load = @loads[minute] + if minute < span.to { watts } else { 0 }
    charge = @outlook.after(minute, charge, load)
    if minute < busy_until { lowest = min(lowest, charge) }
  }

  if @overspends([span], charge) { return :reserve }
  if lowest <= system.floor() { return :low_battery }
  none
}

// The charge as this minute begins, if the job runs during the span.
spec fn Search.charge_with(self, span: Span, minute: Int) -> Int {
  require span.from <= @end

  if minute <= span.from or minute > @end { return @charges[span.from] }
  before = @charge_with(span, minute - 1)
  load = @loads[minute - 1] + if minute <= span.to { @job.chore.watts } else { 0 }
  if minute > dusk { return before - load }
  surplus = @outlook.sun[minute - 1] - load
  max(0, min(before + min(surplus, surplus * 9 / 10), @outlook.system.battery_watt_hours * 60))
}

// The same, if it runs during these pieces and all that can be done by hand is.
spec fn Search.by_hand_with(self, pieces: [Span], minute: Int) -> Int {
  if minute <= @outlook.now or minute > min(@end, @hand_loads.size) { return @outlook.charge }
  before = @by_hand_with(pieces, minute - 1)
  own = if any piece in pieces { piece.from < minute <= piece.to } { @job.chore.watts } else { 0 }
  load = @loads[minute - 1] - @hand_loads[minute - 1] + own
  if minute > dusk { return before - load }
  surplus = @outlook.sun[minute - 1] - load
  max(0, min(before + min(surplus, surplus * 9 / 10), @outlook.system.battery_watt_hours * 60))
}

spec fn Search.allows(self, span: Span) -> Bool {
  system = @outlook.system
  (every minute in span.from..span.to { @loads[minute] + @job.chore.watts <= system.watt_limit })
    and (if @hand_loads.is_empty() {
      if @target is some(least) { @charge_with(span, @end) >= least }
    } else {
      @charge_with(span, @end) >= min(@outlook.needed_at(@end), @by_hand_with([span], @end))
    })
    and every minute in span.from..=max(@busy_until, span.to) {
      @charge_with(span, minute) > system.floor()
    }
}

// It has the plan's own figures, and no pieces yet.
pub spec fn Search.is_fresh(self, plan: Plan, job: Job) -> Bool {
  (outlook, bookings) = (plan.outlook, plan.bookings)
  @outlook == outlook
    and @job == job
    and @pieces.is_empty()
    and @earliest >= outlook.now
    and @busy_until == forecast.busy_until(outlook, bookings)
    and @end == max(@busy_until, job.chore.window.to)
    and (@hand_loads.is_empty() or @target is none)
    and @target == target_for(plan, job, outlook.needed_at(@end), @charges[@end])
    and (@hand_loads.is_empty()
      or (@hand_loads.size == @end and every minute in 0..@end {
        @loads[minute] - @hand_loads[minute]
          == promises.load(outlook, promises.all_by_hand(bookings), minute)
      }))
    and (every minute in 0..@end { @loads[minute] == promises.load(outlook, bookings, minute) })
    and every minute in outlook.now..=@end {
      @charges[minute] == promises.charge(outlook, bookings, minute)
    }
}
