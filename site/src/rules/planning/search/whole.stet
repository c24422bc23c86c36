// The search for one unbroken stretch of daylight.
part of search

// The best time in daylight to run the job from start to end.
pub fn Search.whole(self) -> Span? { @best(@starts(), @job.minutes) }

// Why there's no such time in all of the job's hours.
pub fn Search.obstacle(self) -> Obstacle {
  end = @job.chore.window.to
  found = spans(@starts(until: end), @job.minutes, end).filter_map(span => @obstacle_to(span))
  found.max_by(obstacle => Int(obstacle)) else :no_time
}

fn Search.best(self, starts: [Minute], minutes: Int) -> Span? {
  ranked = spans(starts, minutes, @daylight_end())
    .map(span => (@favorite() != span.from, @cost(span), span))
  best = try ranked
    .sorted_by(entry => (entry.0, entry.1))
    .first_where(entry => @obstacle_to(entry.2) is none)
  best.2
}

fn spans(starts: [Minute], minutes: Int, deadline: Minute) -> List<Span> {
  in_time = starts.filter(start => start + minutes <= deadline)
  in_time.map(start => Span { from: start, to: start + minutes })
}
