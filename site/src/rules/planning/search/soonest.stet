// The search for the earliest times in all of a job's hours, for one that daylight has no room for.
part of search

// As much of the job as fits in all of its hours, starting as early as that allows. This is empty
// if that's less than `at_least` minutes.
pub fn Search.soonest(self, at_least: Int) -> List<Span> {
  if @is_hopeless(at_least) { return [] }
  (gaps, max_count) = (@gaps(), if @job.chore.is_cycle { 1 } else { max_pieces })
  var found = List<Span>(), minutes = at_least
  for index, gap in gaps {
    for start in gap.from..gap.to {
      // A later start is taken only if it gives the job more time.
      while minutes <= @job.minutes {
        way = @fill(Span { from: start, to: gap.to }, gaps[index + 1..], minutes, max_count)
          else break
        if @overspends(way, @charge_at_end(way) else break) { break }
        (found, minutes) = (way, minutes + 1)
      }
    }
  }

  // A scrap of time is worth a tap only if it finishes the job.
  if minutes <= @job.minutes {
    found.retain(piece => piece.minutes() >= @shortest_from(piece.from))
  }

  if found.sum(piece => piece.minutes()) >= at_least { found } else { [] }
}

// The stretches of the job's hours in which the watt limit has room for it.
fn Search.gaps(self) -> List<Span> {
  var gaps = List<Span>(), from: Int = @earliest
  for minute in @earliest..=@job.chore.window.to {
    if minute < @job.chore.window.to and @has_room_at(minute) { continue }
    if from < minute { gaps.push(Span { from, to: minute }) }
    from = minute + 1
  }

  gaps
}

// Runs for that long from the start of `gap`, going on in the first of the later gaps that will do.
fn Search.fill(self, gap: Span, later: [Span], minutes: Int, max_count: Int) -> List<Span>? {
  if gap.minutes() >= minutes { return [Span { from: gap.from, to: gap.from + minutes }] }
  if max_count == 1 or gap.minutes() < @shortest_from(gap.from) { return none }
  for index, next in later {
    rest = @fill(next, later[index + 1..], minutes - gap.minutes(), max_count - 1) else continue
    return [gap] + rest
  }

  none
}
