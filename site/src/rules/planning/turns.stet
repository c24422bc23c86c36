// The order in which the jobs have their turns at the power.
import ../booking { Job }
import ../chore { Kind }
import ../promises

// The jobs' indexes, with the most important first.
pub fn in_turn(jobs: [Job]) -> List<Int> {
  claim result.size == jobs.size and every index in result { 0 <= index < jobs.size }
  claim every index in 0..jobs.size { result.has(index) }
  claim every later, second in result {
    every earlier in 0..later { promises.goes_before(jobs, result[earlier], second) }
  }

  places = List.filled_by(jobs.size, index => place(jobs, index))
  List.filled_by(jobs.size, index => index).sorted_by(index => places[index])
}

// A follower that would be ahead of its first takes its turn just after it.
fn place(jobs: [Job], index: Size) -> (Int, Int, Int) {
  require index < jobs.size
  claim result == promises.place(jobs, index, jobs.size)

  own = rank(jobs, jobs[index])
  var latest: (Int, Int, Int) = (own, index, 0)
  for other, first in jobs {
    if jobs[index].follows(first) { latest = max(latest, (rank(jobs, first), other, own)) }
  }

  latest
}

// A follower never has its turn before its first, and any other job goes by its own rank.
pub proof fn keeps_turns(jobs: [Job], first: Size, other: Size) {
  require first < jobs.size and other < jobs.size and jobs[first].chore.after is none

  spec ranks = (promises.turn(jobs, jobs[first]), promises.turn(jobs, jobs[other]))

  claim if promises.follows(jobs[other], jobs[first]) { promises.goes_before(jobs, first, other) }
  claim if jobs[other].chore.after is none {
    promises.goes_before(jobs, first, other) == ((ranks.0, first) < (ranks.1, other))
  }
}

fn rank(jobs: [Job], job: Job) -> Int {
  claim result == promises.turn(jobs, job)

  holds_water =
    jobs.any(water => water.chore.kind == :water and water.minutes > 0 and water.follows(job))
  ranking(job.chore.kind, job.chore.can_be_done_by_hand(), job.was_put_off or holds_water)
}

// What can only be done with power goes first, so that the reserve is spent only if it has to be.
// A chore that has already waited a day goes ahead of the extras, or it might wait forever. So does
// one that drinking water follows, since the extras wait for that.
table ranking(kind: Kind, can_be_done_by_hand: Bool, is_pressing: Bool) -> Int {
  :water    | false | _     => 1
  :need     | false | _     => 2
  :water    | true  | _     => 3
  :need     | true  | _     => 4
  :can_wait | _     | true  => 5
  :extra    | _     | _     => 6
  :can_wait | _     | false => 7
}
