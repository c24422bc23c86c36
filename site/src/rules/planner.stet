// Shares out the day's power, one job at a time, beginning with the most important.
import ./booking { Job }
import ./chore { Kind }
import ./forecast { Outlook }
import ./plan { Plan }
import ./search { Obstacle, Search }
import ./units { Minute, Span }

// `obstacles` has the id of each job that didn't get all of its time.
pub data Advice { plan: Plan, obstacles: Map<Int, Obstacle> }

pub fn advise(take outlook: Outlook, jobs: [Job]) -> Advice {
  proved require outlook.system.standby_watts + jobs.sum(job => job.watts_now())
    <= outlook.system.watt_limit
  claim result.plan.outlook == outlook
  claim result.plan.bookings.map(booking => booking.job) == jobs

  var plan = Plan(outlook, jobs), obstacles = Map<Int, Obstacle>()
  for index in List.filled_by(jobs.size, index => index).sorted_by(index => rank(jobs[index])) {
    job = jobs[index]
    if job.minutes == 0 or job.is_under_way() { continue }
    (spans, obstacle) = propose(plan, job)
    if obstacle is some(reason) { obstacles[job.id] = reason }
    if not spans.is_empty() and not plan.book(index, spans) { obstacles[job.id] = :crowded }
  }

  Advice { plan, obstacles }
}

fn rank(job: Job) -> Int {
  ranking(job.chore.kind, job.chore.can_be_done_by_hand(), job.was_put_off)
}

// What can only be done with power goes first, so that the reserve is spent only if it has to be.
// A chore that has already waited a day goes ahead of the extras, or it might wait forever.
table ranking(kind: Kind, can_be_done_by_hand: Bool, was_put_off: Bool) -> Int {
  :water    | false | _     => 1
  :need     | false | _     => 2
  :water    | true  | _     => 3
  :need     | true  | _     => 4
  :can_wait | _     | true  => 5
  :extra    | _     | _     => 6
  :can_wait | _     | false => 7
}

// The times for a job, and what stops it from having more.
fn propose(plan: Plan, job: Job) -> (List<Span>, Obstacle?) {
  if job.chore.watts > plan.outlook.system.spare_watts() { return ([], :too_strong) }
  not_before = earliest_start(plan, job) else return ([], :water_first)

  var search = Search(plan, job, not_before)
  if search.whole() is some(span) { return ([span], none) }
  obstacle = search.obstacle()
  if job.chore.is_cycle { return ([], obstacle) }

  pieces = search.in_pieces()
  if pieces.sum(piece => piece.minutes()) == job.minutes { return (pieces, none) }
  if is_worth_doing_in_part(job) { (pieces, obstacle) } else { ([], obstacle) }
}

// This is none for an extra while some of the drinking water has no time in the plan.
fn earliest_start(plan: Plan, job: Job) -> Minute? {
  if job.chore.kind != :extra { return plan.outlook.now }
  water = plan.bookings.filter(booking => booking.job.chore.kind == :water)
  if water.any(booking => booking.minutes() < booking.job.minutes) { return none }
  water.flat_map(booking => booking.spans.map(span => span.to)).max() else plan.outlook.now
}

// Half a charge is better than none, but not if the whole chore can be done by hand or tomorrow.
fn is_worth_doing_in_part(job: Job) -> Bool {
  job.chore.kind != :can_wait and not job.chore.can_be_done_by_hand()
}
