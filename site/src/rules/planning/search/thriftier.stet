// The search for times that leave more for the night, for when the lamps are short.
part of search

// Times that would leave more for the night than the job's usual ones, in the order to try them:
// any that would make up the lamps' shortfall, with the fewest pieces first, and then the best of
// all.
pub fn Search.thriftier_than(self, usual: [Span], shortfall: Energy) -> List<List<Span>> {
  if @favorite() is some(start) {
    found = @thriftier_from([start], usual, shortfall)
    is_due = start == @outlook.now and start == usual[0].from
    if is_due or not found.is_empty() { return found }
  }

  @thriftier_from(@starts() + @openings(), usual, shortfall)
}

fn Search.thriftier_from(
  self,
  starts: [Minute],
  usual: [Span],
  shortfall: Energy,
) -> List<List<Span>> {
  as_usual = @charge_at_end(usual) else return []
  openings = @openings()
  ways = starts.flat_map(start => @ways(start, @job.minutes, max_pieces, openings))
  var found = List<List<Span>>(), best = List<Span>(), most = as_usual
  for count in 1..=max_pieces {
    (charge, way) = @thriftiest(ways.filter(way => way.size == count)) else continue
    if charge <= most { continue }
    (most, best) = (charge, way)
    if charge < as_usual + shortfall { continue }

    // The plan would change at the tap, if the pieces that it would then have are enough too.
    found.push_unique(@pieces_once_on(way[0].from))
    found.push_unique(way)
  }

  // Clouds may come, so one piece isn't put later for lamps that will be short anyway.
  if best.size > 1 or (best.size == 1 and best[0].from < usual[0].from) { found.push_unique(best) }
  found
}

// The way that leaves the most for the night, and that charge.
fn Search.thriftiest(self, ways: [List<Span>]) -> (Energy, List<Span>)? {
  rated = ways.filter_map(way => (try @charge_at_end(way), way))
  most = try rated.map(((charge, _)) => charge).max()
  rated.filter(((charge, _)) => charge == most).min_by(((_, way)) => way.sum(span => @cost(span)))
}

fn Search.pieces_once_on(self, start: Minute) -> List<Span> {
  var later = Search { ..self, job: Job { ..@job, expected_at: start }, earliest: start }
  later.in_pieces()
}

// Each way to run for that long from `start`, going off only where other chores leave no room.
fn Search.ways(
  self,
  start: Minute,
  minutes: Int,
  max_count: Int,
  openings: [Minute],
) -> List<List<Span>> {
  var end = start
  while end < min(start + minutes, @daylight_end()) and @has_room_at(end) { end += 1 }
  first = Span { from: start, to: end }
  if first.minutes() == minutes { return [[first]] }
  if max_count == 1 or first.minutes() < @shortest_from(start) { return [] }
  rests = openings
    .filter(next => next > end)
    .flat_map(next => @ways(next, minutes - first.minutes(), max_count - 1, openings))
  rests.map(rest => [first] + rest)
}

// The minutes at which the other chores make room for this one.
fn Search.openings(self) -> List<Minute> {
  @handovers().filter(minute => @has_room_at(minute) and not @has_room_at(minute - 1))
}
