// Gives one job its times, by trying the searches in order and booking the first that will do.
import ../booking { Booking, Job }
import ../obstacle { Obstacle }
import ../plan { Plan }
import ../promises
import ../units { Minute, Span, bedtime, dusk }
import ./search { Search }

pub type Terms =
  // The job keeps these times if they're all of its time by dusk. Or else it's searched for.
  | keep(List<Span>)
  // It gets these times or none, and this is what stops it from having more. While it has to wait
  // for another, it's told that instead.
  | only(List<Span>, Obstacle)

// Books as much of the job as it should have, and says what stops it from having all.
pub fn give_times(edit plan: Plan, index: Size, terms: Terms) -> Obstacle? {
  require index < plan.bookings.size
  spec before = old plan.bookings
  proved require plan.bookings[index].spans.is_empty() and plan.bookings[index].job.minutes > 0

  claim plan.outlook == old plan.outlook
  claim plan.bookings == before.with_item_at(index, Booking {
    job: before[index].job,
    spans: plan.bookings[index].spans,
  })

  claim (result is none) == (plan.bookings[index].minutes() == before[index].job.minutes)
  claim if terms is :keep(_) and not before[index].job.chore.kind.is_optional {
    promises.takes_its_room(plan.outlook, before, index, plan.bookings[index])
  }

  job = copy plan.bookings[index].job
  if terms is :only(spans, obstacle) and plan.wait_ends_at(job) is not none {
    _ = plan.book(index, spans)
    return if plan.bookings[index].minutes() == job.minutes { none } else { obstacle }
  }

  if terms is :keep(spans) and is_all_by_dusk(job, spans) and plan.book(index, spans) {
    return none
  }

  is_needed = not job.chore.kind.is_optional
  (by_day, obstacle) = propose(plan, job)
  if is_all_by_dusk(job, by_day) and plan.book(index, by_day) { return none }
  if is_needed and squeeze_in(edit plan, index, dusk) { return none }

  var wanted = Booking { job, spans: by_day }
  if job.chore.window.to > dusk {
    wanted.spans = with_evening(plan, job, by_day)
    if wanted.minutes() == job.minutes and plan.book(index, wanted.spans) { return none }
    if is_needed and squeeze_in(edit plan, index, bedtime) { return none }
  }

  if wanted.minutes() == job.minutes { return :crowded }
  if not wanted.spans.is_empty() and not plan.book(index, wanted.spans) { return :crowded }
  obstacle else :crowded
}

pub fn is_all_by_dusk(job: Job, spans: [Span]) -> Bool {
  spans.sum(span => span.minutes()) == job.minutes and spans.all(span => span.to <= dusk)
}

// The last resort for water or a need, which tries every minute and not only the quarter hours.
// The job has to be over by `deadline`. Unlike the searches, this asks the plan about each time as
// it goes, which is how it's proved to find room whenever there is some.
fn squeeze_in(edit plan: Plan, index: Size, deadline: Minute) -> Bool {
  require index < plan.bookings.size
  spec before = old plan.bookings
  proved require plan.bookings[index].spans.is_empty() and plan.bookings[index].job.minutes > 0
  proved require not plan.bookings[index].job.chore.kind.is_optional

  claim result == promises.has_room(plan.outlook, before, index, deadline)
  claim plan.outlook == old plan.outlook
  claim plan.bookings == before.with_item_at(index, Booking {
    job: before[index].job,
    spans: plan.bookings[index].spans,
  })

  claim if result {
    plan.bookings[index].minutes() == before[index].job.minutes
      and every span in plan.bookings[index].spans { span.to <= deadline }
  } else {
    plan.bookings == before
  }

  job = copy plan.bookings[index].job
  fresh = Search(plan, job, plan.wait_ends_at(job) else return false)
  proof search.allows_all_that_fit(fresh, plan, index)
  if fresh.is_hopeless(job.minutes) { return false }
  for start in fresh.earliest..min(deadline, job.chore.window.to) - job.minutes + 1 {
    invariant plan.bookings == before and plan.outlook == old plan.outlook
    invariant every span: Span {
      if span.from < start and span.minutes() == job.minutes {
        not promises.are_kept(plan.outlook, promises.given(before, index, span))
      }
    }

    span = Span { from: start, to: start + job.minutes }
    if fresh.obstacle_to(span) is none and plan.book(index, [span]) { return true }
  }

  false
}

// The times for a job in daylight, and what stops it from having more.
pub fn propose(plan: Plan, job: Job) -> (List<Span>, Obstacle?) {
  (now, window) = (plan.outlook.now, job.chore.window)
  is_held = plan.is_first_short(job)
  if is_held and max(now, window.from) + job.minutes <= window.to { return ([], :follows) }
  if job.chore.watts > plan.outlook.system.spare_watts() { return ([], :too_strong) }
  if is_held or now >= window.to { return ([], :no_time) }
  not_before = plan.wait_ends_at(job) else return ([], :water_first)

  var search = Search(plan, job, not_before)
  whole = search.whole()
  if whole is some(span) and (not job.is_on or span.from == now) { return ([span], none) }
  obstacle = search.obstacle()
  if job.chore.is_cycle { return ([], obstacle) }

  pieces = search.in_pieces()
  is_all = pieces.sum(piece => piece.minutes()) == job.minutes

  // What's on stays on if it can, since a later time in one piece may be after the sun has gone.
  if whole is some(span) and not (is_all and pieces[0].from == now) { return ([span], none) }
  if is_all { return (pieces, none) }

  // A first piece at the favorite time can leave too little for the rest, when other pieces fit.
  if job.is_on or job.expected_at is not none {
    var afresh = Search(plan, Job { ..job, is_on: false, expected_at: none }, not_before)
    others = afresh.in_pieces()
    if others.sum(piece => piece.minutes()) == job.minutes { return (others, none) }
  }

  if is_worth_doing_in_part(job) { (pieces, obstacle) } else { ([], obstacle) }
}

// Times in all of the job's hours, if they give it more than `by_day` does.
fn with_evening(plan: Plan, job: Job, by_day: [Span]) -> List<Span> {
  not_before = plan.wait_ends_at(job) else return by_day
  at_least = if is_worth_doing_in_part(job) and not job.chore.is_cycle {
    by_day.sum(span => span.minutes()) + 1
  } else {
    job.minutes
  }

  spans = Search(plan, job, not_before).soonest(at_least)
  if spans.is_empty() { return by_day }

  // What's on stays on, as by day, unless going off would get it all of its time.
  is_sent_off =
    job.is_on and by_day.first()?.from == plan.outlook.now and spans[0].from > plan.outlook.now
  if is_sent_off and spans.sum(span => span.minutes()) < job.minutes { by_day } else { spans }
}

// Half a charge is better than none, but not if the whole chore can be done by hand or tomorrow.
fn is_worth_doing_in_part(job: Job) -> Bool {
  job.chore.kind != :can_wait and not job.chore.can_be_done_by_hand()
}
