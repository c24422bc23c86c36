// What's left of a chore today, and the times that it's been given.
import ./chore { Chore }
import ./units { Minute, Span }

pub data Job {
  id: Int,
  chore: Chore,
  // How much longer it has to run.
  minutes: Size,
  is_on: Bool = false,
  was_put_off: Bool = false,
  // The family was told this time, so it's kept if it can be.
  expected_at: Minute? = none,
}

// A cycle that has started is no longer the plan's to offer or to refuse.
pub fn Job.is_under_way(self) -> Bool { @chore.is_cycle and @is_on and @minutes > 0 }

// The first may have two jobs, if it's owed a second cycle.
pub fn Job.follows(self, first: Job) -> Bool { @chore.after == first.id and first.minutes > 0 }

pub fn Job.follows_any(self, jobs: [Job]) -> Bool { jobs.any(first => @follows(first)) }

// A follower waits for its first, and an extra for the drinking water, until that has had its time.
pub fn Job.waits_for(self, other: Job) -> Bool {
  @follows(other) or (@chore.kind == :extra and other.chore.kind == :water and other.minutes > 0)
}

pub fn Job.may_use_reserve(self) -> Bool {
  not @chore.kind.is_optional and not @chore.can_be_done_by_hand()
}

// It may use the reserve, once its first is finished.
pub fn Job.awaits_reserve(self, jobs: [Job]) -> Bool {
  @may_use_reserve() and @minutes > 0 and @follows_any(jobs)
}

pub fn Job.watts_now(self) -> Int {
  if @is_on { @chore.watts } else { 0 }
}

pub data Booking { job: Job, spans: List<Span> }

pub fn Booking.covers(self, minute: Int) -> Bool { @spans.any(span => span.covers(minute)) }

// The end of the span that has this minute, or else the minute itself.
pub fn Booking.on_until(self, minute: Int) -> Int {
  @spans.first_where(span => span.covers(minute))?.to else minute
}

pub fn Booking.watts_at(self, minute: Int) -> Int {
  if @covers(minute) { @job.chore.watts } else { 0 }
}

pub fn Booking.minutes(self) -> Int { @spans.sum(span => span.minutes()) }

pub fn Booking.is_short(self) -> Bool { not @job.is_under_way() and @minutes() != @job.minutes }

pub fn Booking.is_offered(self) -> Bool { not @spans.is_empty() and not @job.is_under_way() }

pub fn Booking.has_hand_way(self) -> Bool { @is_offered() and @job.chore.can_be_done_by_hand() }

pub fn Booking.is_optional_offer(self) -> Bool { @is_offered() and @job.chore.kind.is_optional }

// A chore that can wait is put off instead.
pub fn Booking.is_left_to_hand(self) -> Bool {
  @is_short() and @job.chore.can_be_done_by_hand() and @job.chore.kind != :can_wait
}

// The job, once the family has been told when it starts.
pub fn Booking.as_announced(self) -> Job {
  Job { ..@job, expected_at: @spans.first()?.from else @job.expected_at }
}
