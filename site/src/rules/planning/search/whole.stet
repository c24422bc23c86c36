// The search for one unbroken stretch of daylight.
part of search

// The best time in daylight to run the job from start to end.
pub fn Search.whole(self) -> Span? { @best(@starts(), @job.minutes) }

// Why there's no such time in all of the job's hours.
pub fn Search.obstacle(self) -> Obstacle {
  end = @job.chore.window.to
  found = spans(@starts(until: end), @job.minutes, end).filter_map(span => @obstacle_to(span))
  found.max_by(obstacle => Int(obstacle)) else :no_time
}
