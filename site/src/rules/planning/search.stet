// Looks for the best times to run one job. These are only proposals, which Plan.book then judges.
// Each search is in search/, and this file has what they share.
import ../booking { Booking, Job }
import ../forecast { Outlook }
import ../obstacle { Obstacle }
import ../plan { Plan, all_by_hand }
import ../promises
import ../units { ClockMinute, Energy, Minute, Span, dusk }
import ./course { Course, Trial }

part search/whole
part search/in_pieces
part search/soonest
part search/thriftier
part search/proofs

// Start times fall on the quarter hour where they can, and nobody is sent to a switch for less than
// that.
const quarter = 15
const max_pieces = 3

// How much a job may take from the night.
type Allowance =
  // It may use the reserve.
  | unlimited
  // The battery has to end with at least this.
  | down_to(Energy)
  // It may use the reserve, but it's a follower with offers ahead of it that could be done by hand,
  // and those mustn't come to cost any light. This is the battery's course without them.
  | as_if_by_hand(Course)

pub type Search {
  outlook: Outlook,
  job: Job,
  pub readonly earliest: ClockMinute,
  // The battery has to stay above its floor until then, or until this job ends if that's later.
  busy_until: ClockMinute,
  // No chore can run after this, so the forecast stops there.
  end: ClockMinute,
  // These take in the pieces that have been found so far.
  course: Course,
  allowance: Allowance,
  pieces: List<Span> = [],
}
  claim @course.loads.size == @end
  claim if @allowance is :as_if_by_hand(by_hand) { by_hand.loads.size == @end }

pub fn Search.new(plan: Plan, job: Job, not_before: ClockMinute) -> Search {
  claim result.is_fresh(plan, job)
  claim result.earliest == max(not_before, max(plan.outlook.now, job.chore.window.from))

  outlook = plan.outlook
  busy_until = forecast.busy_until(outlook, plan.bookings)
  end = max(busy_until, job.chore.window.to)
  course = Course(outlook, plan.bookings, end)
  Search {
    outlook,
    job,
    earliest: max(not_before, max(outlook.now, job.chore.window.from)),
    busy_until,
    end,
    allowance: allowance_for(plan, job, end, course.charges[end]),
    course,
  }
}

// Without the job, the battery would have `charge` at `end`.
fn allowance_for(plan: Plan, job: Job, end: ClockMinute, charge: Energy) -> Allowance {
  needed = plan.outlook.needed_at(end)
  is_behind_optional = plan.bookings.any(booking => booking.is_optional_offer())
  if job.chore.kind.is_optional or is_behind_optional { return :down_to(needed) }

  // Even when the reserve is out of reach, there's no point in working by hand while sun is
  // spilled.
  if job.chore.can_be_done_by_hand() { return :down_to(min(needed, charge)) }
  if not plan.bookings.any(booking => booking.has_hand_way()) { return :unlimited }
  :as_if_by_hand(Course(plan.outlook, all_by_hand(plan.bookings), end))
}

// Which times are tried, and which are preferred

// When the job's hours end, or else the daylight.
fn Search.daylight_end(self) -> Minute { min(dusk, @job.chore.window.to) }

// An appliance that's on stays on, and one that was announced keeps its time, if that still works.
fn Search.favorite(self) -> Minute? {
  wanted = if @job.is_on { @outlook.now } else { try @job.expected_at }
  Minute.of(max(wanted, @earliest))
}

fn Search.starts(self, until: Minute = dusk) -> List<Minute> {
  if @earliest >= until { return [] }
  var starts: List<Minute> = [@earliest]
  if @favorite() is some(start) { starts.push_unique(start) }
  for start in (@earliest / quarter + 1) * quarter..until by quarter { starts.push_unique(start) }
  starts
}

// The minutes at which something else goes off.
fn Search.handovers(self) -> List<Minute> {
  var minutes = List<Minute>()
  for minute in @earliest + 1..dusk {
    if @course.loads[minute] < @course.loads[minute - 1] { minutes.push(minute) }
  }

  minutes
}

fn Search.shortest_from(self, start: Minute) -> Int {
  if @job.is_on and start == @outlook.now { 1 } else { quarter }
}

// Of the spans of that length that will do, the favorite, or else the one that costs least.
fn Search.best(self, starts: [Minute], minutes: Int) -> Span? {
  ranked = spans(starts, minutes, @daylight_end())
    .map(span => (@favorite() != span.from, @cost(span), span))
  best = try ranked
    .sorted_by(entry => (entry.0, entry.1))
    .first_where(entry => @obstacle_to(entry.2) is none)
  best.2
}

fn spans(starts: [Minute], minutes: Int, deadline: Minute) -> List<Span> {
  in_time = starts.filter(start => start + minutes <= deadline)
  in_time.map(start => Span { from: start, to: start + minutes })
}

// What the span takes from the battery and not straight from the sun, with a little more for each
// hour of waiting, since clouds may come. Waiting for water counts for more, as the extras wait
// too.
fn Search.cost(self, span: Span) -> Energy {
  watts = @job.chore.watts
  var from_battery = 0
  for minute in span.from..span.to {
    from_battery += (@course.loads[minute] + watts - @outlook.sun[minute]).clamp(0, watts)
  }

  percent_an_hour = if @job.chore.kind == :water { 15 } else { 5 }
  from_battery + watts * span.minutes() * (span.from - @earliest) * percent_an_hour / (100 * 60)
}

// Whether a time will do

fn Search.has_room_at(self, minute: Int) -> Bool {
  @course.loads[minute] + @job.chore.watts <= @outlook.system.watt_limit
}

// This is a quick forerunner of Plan.book's check, which also says what's wrong.
pub fn Search.obstacle_to(self, span: Span) -> Obstacle? {
  claim if @pieces.is_empty() { (result is none) == @allows(span) }

  (system, watts) = (@outlook.system, @job.chore.watts)
  if @pieces.any(piece => piece.from < span.to and span.from < piece.to) { return :crowded }
  if @course.loads[span.from..span.to].any(load => load + watts > system.watt_limit) {
    with_lamps = system.base_watts(@outlook.guests, max(dusk, span.from)) + watts
    return if span.to > dusk and with_lamps > system.watt_limit { :lamps } else { :crowded }
  }

  trial = @try_on(@course, [span])
  if @overspends([span], trial.charge) { return :reserve }
  if trial.lowest <= system.floor() { :low_battery } else { none }
}

// If no sun is spilled, then the job takes from the night whenever it runs. On a poor day, this
// saves trying each minute.
pub fn Search.is_hopeless(self, minutes: Int) -> Bool {
  (system, charges) = (@outlook.system, @course.charges)
  taken = minutes * forecast.stored(@job.chore.watts)
  is_too_much = @allowance is :down_to(least) and charges[@end] - taken < least
  (is_too_much or charges[@busy_until] - taken <= system.floor())
    and charges[@earliest + 1..].all(charge => charge < system.capacity())
}

// Whether these pieces, which leave that charge at the end, take more from the night than they may.
fn Search.overspends(self, pieces: [Span], charge: Energy) -> Bool {
  match @allowance {
    :unlimited => false
    :down_to(least) => charge < least
    :as_if_by_hand(by_hand) =>
      charge < @outlook.needed_at(@end) and charge < @try_on(by_hand, pieces).charge
  }
}

// This is none if the battery would reach its floor.
fn Search.charge_at_end(self, pieces: [Span]) -> Energy? {
  trial = @try_on(@course, pieces, stop_at_floor: true)
  if trial.lowest > @outlook.system.floor() { trial.charge } else { none }
}

fn Search.try_on(self, course: Course, pieces: [Span], stop_at_floor: Bool = false) -> Trial {
  busy_until = max(@busy_until, pieces[pieces.size - 1].to)
  course.try_with(@outlook, @job.chore.watts, pieces, busy_until, stop_at_floor)
}
