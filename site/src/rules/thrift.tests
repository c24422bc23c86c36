// Days in whole hours, for which every way to run a long chore can be tried.
import random
import ./booking { Job }
import ./chore { Chore, Kind }
import ./fixtures { advise_on, at, example_outlook, hours, oven }
import ./forecast { Outlook }
import ./sun { Sky }
import ./units { dusk }

// `fixed` has cycles that fill their own hours. The last of them takes its turn after `long`.
data Lodging { outlook: Outlook, fixed: List<Chore>, long: Chore }

fn any_lodging(edit rng: random.Rng) -> Lodging {
  outlook = example_outlook(Sky.all[rng.below(3)], 50 + rng.below(51), rng.below(30), at(8))

  var fixed = List<Chore>()
  for hour in [9 + rng.below(3), 12 + rng.below(2)] {
    if rng.chance(0.6) {
      fixed.push(Chore { ..oven, kind: :water, window: hours(hour, hour + 1) })
    }
  }

  fixed.push(Chore { ..oven, watts: rng.below(280), window: hours(17, 18) })
  long = Chore {
    name: "Long",
    kind: Kind.all[rng.below(2)],
    watts: 300 + rng.below(400),
    minutes: 60 * (2 + rng.below(5)),
  }

  Lodging { outlook, fixed, long }
}

// The charge at dusk if the long chore runs in those hours, or none if that does any harm.
fn Lodging.at_dusk(self, is_on: [Bool]) -> Int? {
  var charge = @outlook.charge
  for minute in at(8)..dusk {
    load = 20
      + @fixed.sum(chore => if chore.window.covers(minute) { chore.watts } else { 0 })
      + if is_on[minute / 60] { @long.watts } else { 0 }
    net = @outlook.sun[minute] - load
    charge = min(3600 * 60, charge + min(net, net * 9 / 10))
    if load > 1000 or charge <= 720 * 60 { return none }
  }

  charge
}

// The most that can be left at dusk with no more than that many pieces.
fn Lodging.best(self, max_pieces: Int) -> Int? {
  var found = List<Int>()
  for choice in 0..1024 {
    is_on = List.filled_by(18, hour => hour >= 8 and (choice >> (hour - 8)) & 1 == 1)
    if 60 * is_on.count(it => it) != @long.minutes { continue }
    pieces = List.filled_by(10, at => at + 8).count(hour => is_on[hour] and not is_on[hour - 1])
    if pieces <= max_pieces and @at_dusk(is_on) is some(charge) { found.push(charge) }
  }

  found.max()
}

test "a long chore is split only to save the lamps, and then leaves nearly all that it could" (
  seed: u32,
) {
  set_time_limit(120s)
  var rng = random.new(seed)
  lodging = any_lodging(edit rng)
  (in_one, in_three) = (lodging.best(1) else return, lodging.best(3) else return)

  (long, index) = (lodging.long, lodging.fixed.size - 1)
  var chores = copy lodging.fixed
  chores.insert(index, long)
  jobs = chores.map(chore => Job { id: 0, chore, minutes: chore.minutes })
  plan = advise_on(lodging.outlook, jobs).plan
  (pieces, reserve) = (plan.bookings[index].spans.size, lodging.outlook.reserve())
  expect plan.bookings.all(booking => not booking.is_short()) and pieces <= 3
  if in_one >= reserve { expect pieces == 1 and plan.night().charge >= reserve }
  if pieces > 1 { expect plan.night().charge > in_one }

  // All that may be missed is the tenth that's lost by storing the sun first.
  expect plan.night().charge >= min(reserve, in_three - long.watts * long.minutes / 10)
}
