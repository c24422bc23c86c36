// Generated days with followers, on which the family obey every prompt and give no news.
import random
import ./chore { Chore, Kind }
import ./example
import ./fixtures { at, guide_of, hours, lodge_at }
import ./guide { Guide }
import ./lodge { Lodge }
import ./prompts
import ./sun { Sky }
import ./system { System }
import ./units { bedtime }

// The first is optional or has a way by hand, and what follows it often may use the reserve.
fn any_chores(edit rng: random.Rng) -> List<Chore> {
  var chores = List<Chore>()
  for id in 0..3 + rng.below(3) {
    kind = Kind.all[rng.below(if id == 1 { 2 } else { 4 })]
    has_hand_way = if id == 0 {
      not kind.is_optional or rng.chance(0.5)
    } else {
      rng.chance(0.2 * F64(id))
    }

    can_follow = id > 0 and (kind, chores[0].kind) != (:water, :extra)
    chores.push(Chore {
      name: "Chore {id}",
      kind,
      watts: 30 + rng.below(600),
      minutes: 15 + rng.below(100),
      is_cycle: rng.chance(0.4),
      window: hours(6 + 5 * rng.below(2), 22 - 2 * rng.below(3)),
      by_hand: if has_hand_way { "By hand" } else { "" },
      after: if can_follow and (id == 1 or rng.chance(0.3)) { 0 } else { none },
    })
  }

  chores
}

fn any_day(seed: Int) -> Lodge {
  var rng = random.new(seed)

  // With the brighter lamps, even a full battery is too little, and so sun is spilled on a short
  // night.
  is_bright = rng.chance(0.2)
  system = System { ..example.solar, lamp_watts: if is_bright { 450 } else { 60 } }
  chores = any_chores(edit rng)
  battery = if is_bright { 100 } else { 35 + rng.below(40) }
  sky = Sky.all[rng.below(5)]
  lodge_at(at(9) + rng.below(660), sky, battery, chores: chores, system: system)
}

fn is_warned(today: Guide) -> Bool { today.lines.any(line => line.will_dim_lamps) }

// Returns the chores that were switched on. Nothing is tapped as done by hand before `done_from`.
fn obey_all_day(edit lodge: Lodge, done_from: Int = 0) -> List<Chore> {
  var powered = List<Chore>(), today = guide_of(lodge)
  while today.day.now < bedtime {
    to_do =
      today.by_hand().filter(line => line.entry.chore.kind != :extra or today.is_water_ready())
    if prompts.to_switch_off(today.plan).first() is some(booking) {
      expect lodge.switch_off(booking.job.id)
    } else if today.day.now >= done_from and to_do.first() is some(line) {
      expect lodge.finish(line.id)
    } else if prompts.to_switch_on(today.plan).first() is some(booking) {
      expect lodge.switch_on(booking.job.id)
        and prompts.to_switch_off(guide_of(lodge).plan).is_empty()
      powered.push(booking.job.chore)
    } else {
      lodge.advance_to(min(today.day.now + 20, prompts.next_change(today.plan)))
    }

    next = guide_of(lodge)
    expect next.night.is_covered() or not today.night.is_covered() or is_warned(today)
    today = next
  }

  powered
}

test "the lamps never go from covered to short without a warning, however late Done is tapped" (
  seed: u32,
) {
  set_time_limit(120s)
  var lodge = any_day(seed)
  _ = obey_all_day(edit lodge, done_from: guide_of(lodge).day.now + 30 * (Int(seed) % 4))
}

test "no chore that's optional or has a way by hand costs the lamps any light" (seed: u32) {
  set_time_limit(120s)
  var lodge = any_day(seed)
  powered = obey_all_day(edit lodge)
  night = guide_of(lodge).night
  if night.is_covered() { return }
  expect not powered.any(chore => chore.kind.is_optional)
  if not powered.any(chore => chore.can_be_done_by_hand()) { return }

  // This family do by hand all the water and needs that they can, at once.
  var frugal = any_day(seed)
  for entry in lodge.entries {
    if entry.chore.can_be_done_by_hand() and not entry.chore.kind.is_optional {
      expect frugal.finish(entry.id)
    }
  }

  _ = obey_all_day(edit frugal)
  expect night.lamp_minutes() >= guide_of(frugal).night.lamp_minutes()
}

// In the example lodge, the purifier waits for the pump, and the extras for both.
fn poor_day(seed: Int) -> Lodge {
  var rng = random.new(seed)
  (sky, battery, guests) = (Sky.all[3 + rng.below(2)], 35 + rng.below(30), rng.below(20))
  lodge_at(at(6) + rng.below(720), sky, battery, guests: guests)
}

// Taps Done for all that's to be done by hand, and for all that then turns out to be.
fn do_by_hand(edit lodge: Lodge) {
  loop {
    lines = guide_of(lodge).by_hand()
    if lines.is_empty() { return }
    for line in lines { expect lodge.finish(line.id) }
  }
}

// More would be power that others were waiting for, and less would be power kept back for nothing.
test "what's optional or has a way by hand is offered just the time that it has once Done is tapped" (
  seed: u32,
) {
  set_time_limit(120s)
  var lodge = if each(true, false) { any_day(seed) } else { poor_day(seed) }
  before = guide_of(lodge)
  do_by_hand(edit lodge)
  after = guide_of(lodge)
  for line in before.lines {
    chore = line.entry.chore
    if not chore.kind.is_optional and not chore.can_be_done_by_hand() { continue }
    if line.outcome == :after_water or before.plan.is_first_short(line.booking.job) { continue }

    expect line.booking.minutes() == after.line(line.id).booking.minutes()
  }
}
