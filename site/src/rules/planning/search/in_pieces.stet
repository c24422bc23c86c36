// The search for a few pieces of daylight, each the longest that still fits.
part of search

// As much of the job as fits in a few pieces of daylight, in order of time.
pub fn Search.in_pieces(edit self) -> List<Span> {
  for _ in 0..max_pieces {
    piece = @next_piece() else break
    @take_piece(piece)
  }

  @pieces.sorted_by(piece => piece.from)
}

fn Search.next_piece(self) -> Span? {
  left = @job.minutes - @pieces.sum(piece => piece.minutes())
  if left == 0 { return none }
  if @favorite() is some(start) {
    shortest = if @job.is_on { 1 } else { min(quarter, left) }
    if @longest([start], shortest, left) is some(piece) { return piece }
  }

  // A piece starts as another chore goes off if that makes it longer. The plan that's made in that
  // minute would take the time anyway, and by then an optional chore might have had the power.
  piece = @longest(@starts(), min(quarter, left), left)
  longer = if piece is some(found) { found.minutes() + 1 } else { min(quarter, left) }
  if longer > left { piece } else { @longest(@handovers(), longer, left) else piece }
}

// If a span fits then so does a shorter one, so the longest can be found by halving.
fn Search.longest(self, starts: [Minute], shortest: Int, limit: Int) -> Span? {
  var found = try @best(starts, shortest)
  var too_long = limit + 1
  while too_long - found.minutes() > 1 {
    minutes = (found.minutes() + too_long) / 2
    if @best(starts, minutes) is some(span) { found = span } else { too_long = minutes }
  }

  found
}

fn Search.take_piece(edit self, piece: Span) {
  @pieces.push(piece)
  @course.add(@outlook, @job.chore.watts, piece)
  if edit @allowance is :as_if_by_hand(by_hand) { by_hand.add(@outlook, @job.chore.watts, piece) }
}
