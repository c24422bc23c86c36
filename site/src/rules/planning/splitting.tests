// Water or a need that can pause is split if that saves the lamps.
import random
import ../booking { Job }
import ../chore { Chore, Kind }
import ../example
import ../fixtures {
  advice_of, advise_on, at, dryer, example_outlook, hours, lodge_at, obey_until, oven, plan_of,
  times,
}
import ../forecast { Outlook }
import ../sun { Sky }
import ../units { dusk }

test "a long need goes round the oven to use the morning's sun, and the lamps stay covered" {
  var lodge = lodge_at(at(8), :clouding, 80, chores: [oven, dryer])
  expect times(advice_of(lodge)) == [[hours(12, 13)], [hours(8, 12), hours(13, 14)]]
  expect units.watt_hours(plan_of(lodge).night().charge) == 2739

  for minute in at(8)..=dusk { obey_until(edit lodge, minute) }
  expect units.watt_hours(plan_of(lodge).outlook.charge) == 2739
  expect lodge.entries.map(entry => entry.today.minutes_done) == [60, 300]
  expect lodge.day?.stints.size == 3
}

test "a long need that leaves the reserve in one piece stays in one" {
  expect times(advice_of(lodge_at(at(8), :clear, 80, chores: [oven, dryer])))
    == [[hours(12, 13)], [hours(13, 18)]]
}

test "water is split like a need, and in three pieces if two aren't enough" {
  ovens = [hours(9, 10), hours(12, 13)].map(window => Chore { ..oven, kind: :water, window })
  var lodge =
    lodge_at(at(8), :clouding, 80, chores: ovens + [Chore { ..dryer, kind: each(:water, :need) }])
  expect times(advice_of(lodge))[2] == [hours(10, 12), hours(13, 16)]
  lodge.report(:guests(25))
  expect times(advice_of(lodge))[2] == [hours(8, 9), hours(10, 12), hours(13, 15)]
}

// Four hours of the dryer leave the reserve in one piece, until the kettle takes 300 Wh.
test "a need is split if the lamps are short only once a later one has had its time" {
  (shorter, kettle) = (
    Chore { ..dryer, minutes: 240, window: hours(9, 18) },
    Chore { ..oven, watts: 300, window: hours(17, 18) },
  )
  expect times(advice_of(lodge_at(at(8), :clouding, 80, chores: [oven, shorter])))[1]
    == [hours(13, 17)]
  expect times(advice_of(lodge_at(at(8), :clouding, 80, chores: [oven, shorter, kettle])))[1]
    == [hours(9, 12), hours(13, 14)]
}

test "a need isn't split at the cost of a later one, and goes round it if that's put higher" {
  kettle = Chore { ..oven, window: hours(9, 10) }
  expect times(advice_of(lodge_at(at(8), :clouding, 80, chores: [oven, dryer, kettle])))[1..]
    == [[hours(13, 18)], [hours(9, 10)]]
  plan = plan_of(lodge_at(at(8), :clouding, 80, chores: [oven, kettle, dryer]))
  expect plan.bookings.all(booking => not booking.is_short())
  expect plan.night().charge >= plan.outlook.reserve()
}

test "a long need that could be done by hand is split too, and leaves the reserve" {
  chores = [oven, Chore { ..dryer, by_hand: "Hang it out" }]
  plan = plan_of(lodge_at(at(8), :clouding, 80, chores: chores))
  expect plan.bookings[1].spans.size == 2 and plan.bookings[1].minutes() == 300
  expect plan.night().charge >= plan.outlook.reserve()
}

test "a need can be brought forward while the lamps are short, and then stays on" {
  var lodge = lodge_at(at(6), :overcast, 55, guests: 20, chores: [Chore { ..dryer, watts: 300 }])
  expect not plan_of(lodge).bookings[0].covers(at(6))
  expect plan_of(lodge).night().charge < example.solar.reserve(20)
  expect lodge.bring_forward(0)
    and lodge.switch_on(0)
    and times(advice_of(lodge)) == [[hours(6, 11)]]
}

// Days in whole hours, for which every way to run a long chore can be tried

// `fixed` has cycles that fill their own hours. The last of them takes its turn after `long`.
data Lodging { outlook: Outlook, fixed: List<Chore>, long: Chore }

fn any_lodging(edit rng: random.Rng) -> Lodging {
  outlook = example_outlook(Sky.all[rng.below(3)], 50 + rng.below(51), rng.below(30), at(8))

  var fixed = List<Chore>()
  for hour in [9 + rng.below(3), 12 + rng.below(2)] {
    if rng.chance(0.6) {
      fixed.push(Chore { ..oven, kind: :water, window: hours(hour, hour + 1) })
    }
  }

  fixed.push(Chore { ..oven, watts: rng.below(280), window: hours(17, 18) })
  long = Chore {
    name: "Long",
    kind: Kind.all[rng.below(2)],
    watts: 300 + rng.below(400),
    minutes: 60 * (2 + rng.below(5)),
  }

  Lodging { outlook, fixed, long }
}

// The charge at dusk if the long chore runs in those hours, or none if that does any harm.
fn Lodging.at_dusk(self, is_on: [Bool]) -> Int? {
  var charge = @outlook.charge
  for minute in at(8)..dusk {
    load = 20
      + @fixed.sum(chore => if chore.window.covers(minute) { chore.watts } else { 0 })
      + if is_on[minute / 60] { @long.watts } else { 0 }
    net = @outlook.sun[minute] - load
    charge = min(3600 * 60, charge + min(net, net * 9 / 10))
    if load > 1000 or charge <= 720 * 60 { return none }
  }

  charge
}

// The most that can be left at dusk with no more than that many pieces.
fn Lodging.best(self, max_pieces: Int) -> Int? {
  var found = List<Int>()
  for choice in 0..1024 {
    is_on = List.filled_by(18, hour => hour >= 8 and (choice >> (hour - 8)) & 1 == 1)
    if 60 * is_on.count(it => it) != @long.minutes { continue }
    pieces = List.filled_by(10, at => at + 8).count(hour => is_on[hour] and not is_on[hour - 1])
    if pieces <= max_pieces and @at_dusk(is_on) is some(charge) { found.push(charge) }
  }

  found.max()
}

test "a long chore is split only to save the lamps, and then leaves nearly all that it could" (
  seed: u32,
) {
  set_time_limit(120s)
  var rng = random.new(seed)
  lodging = any_lodging(edit rng)
  (in_one, in_three) = (lodging.best(1) else return, lodging.best(3) else return)

  (long, index) = (lodging.long, lodging.fixed.size - 1)
  var chores = copy lodging.fixed
  chores.insert(index, long)
  jobs = chores.map(chore => Job { id: 0, chore, minutes: chore.minutes })
  plan = advise_on(lodging.outlook, jobs).plan
  (pieces, reserve) = (plan.bookings[index].spans.size, lodging.outlook.reserve())
  expect plan.bookings.all(booking => not booking.is_short()) and pieces <= 3
  if in_one >= reserve { expect pieces == 1 and plan.night().charge >= reserve }
  if pieces > 1 { expect plan.night().charge > in_one }

  // All that may be missed is the tenth that's lost by storing the sun first.
  expect plan.night().charge >= min(reserve, in_three - long.watts * long.minutes / 10)
}
