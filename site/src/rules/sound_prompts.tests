// On whole days with odd chores and odd events, every prompt can be obeyed and keeps the rules.
import ./chore { Chore, Kind }
import ./day { Morning, Report }
import ./fixtures { guide_of, lodge_at, plan_of }
import ./lodge { Lodge }
import ./practice
import ./prompts
import ./system
import ./units { Span, bedtime, dawn, dusk }

type Step = Int where 0 <= it <= 12
type Id = Int where 0 <= it <= 4

data Sketch {
  kind: Kind,
  strength: Step,
  quarters: Step,
  per_guest: Id,
  is_cycle: Bool,
  has_hand_way: Bool,
  first_hour: Step,
  hours_after_dusk: Id,
}

type Event =
  | play(Step)
  | dawdle(Step)
  | report(Report)
  | finish(Id)
  | skip(Id)
  | hurry(Id)
  | move(Id, Kind)
  | limit(Step)

fn chore_from(sketch: Sketch) -> Chore {
  Chore {
    name: "Chore",
    kind: sketch.kind,
    watts: 30 + sketch.strength * 80,
    minutes: 7 + sketch.quarters * 15,
    minutes_per_guest: sketch.per_guest,
    is_cycle: sketch.is_cycle,
    window: Span { from: dawn + sketch.first_hour * 20, to: dusk + sketch.hours_after_dusk * 60 },
    by_hand: if sketch.has_hand_way { "By hand" } else { "" },
  }
}

fn apply(edit lodge: Lodge, event: Event) {
  match event {
    :play(steps) => for _ in 0..=steps / 4 { _ = practice.play(edit lodge, bedtime) }
    :dawdle(steps) => lodge.advance_to(min(bedtime, (lodge.day?.now else dawn) + steps * 7))
    :report(news) => lodge.report(news)
    :finish(id) => _ = lodge.finish(id)
    :hurry(id) => _ = lodge.bring_forward(id)
    :skip(id) => _ = lodge.set_skipped(id, true)
    :move(id, kind) => _ = lodge.move_chore(id, kind, none)
    :limit(steps) => _ = lodge.set_system(system.System { ..lodge.system, watt_limit: steps * 100 })
  }
}

fn expect_sound_prompts(lodge: Lodge) {
  today = guide_of(lodge)
  guests = today.day.guests()
  for booking in prompts.to_switch_off(today.plan) {
    running = today.line(booking.job.id).entry.today.running else panic("it's on")
    expect not booking.job.chore.is_cycle or today.day.now >= running.since + running.minutes
  }

  // Every prompt can be obeyed, in any order, and obeying it doesn't bring a prompt to switch off.
  var obeyed = lodge
  to_start = prompts.to_switch_on(today.plan)
  for booking in to_start.reversed() {
    expect obeyed.switch_on(booking.job.id)
    if booking.job.chore.kind.is_optional { expect today.night.is_covered() }
    if booking.job.chore.kind == :extra {
      water = lodge.entries.filter(entry => entry.chore.kind == :water)
      expect water.all(entry => entry.today.minutes_done >= entry.chore.minutes_for(guests))
    }
  }

  if not to_start.is_empty() { expect prompts.to_switch_off(plan_of(obeyed)).is_empty() }
}

fn expect_sound_day(chores: [Chore], morning: Morning, events: [Event], from: Int = dawn) {
  (sky, battery, guests) = (morning.sky, morning.battery, morning.guests)
  var lodge = lodge_at(from, sky, battery, guests: guests, chores: chores, is_practice: true)
  for event in events {
    apply(edit lodge, event)
    expect_sound_prompts(lodge)
  }
}

test "whatever happens in a day, the prompts are sound" (
  sketches: [Sketch; 5],
  morning: Morning,
  events: [Event; 10],
) {
  set_time_limit(120s)
  expect_sound_day(sketches.map(chore_from), morning, events)
}

test "and so they are around dusk" (
  sketches: [Sketch; 5],
  morning: Morning,
  events: [Event; 10],
  start: Step,
) {
  set_time_limit(120s)
  expect_sound_day(sketches.map(chore_from), morning, events, from: 15 * 60 + 23 * start)
}

test "and when chores follow another" (
  sketches: [Sketch; 5],
  followers: [Bool; 5],
  first: Id,
  morning: Morning,
  events: [Event; 10],
  start: Step,
) {
  set_time_limit(120s)
  var chores = sketches.map(chore_from)
  for id in 0..5 {
    is_allowed = id != first and (chores[id].kind, chores[first].kind) != (:water, :extra)
    if is_allowed and followers[id] { chores[id].after = Int(first) }
  }

  expect_sound_day(chores, morning, events, from: dawn + 60 * start)
}

fn pausable(kind: Kind, watts: Int, minutes: Int, minutes_per_guest: Int = 0) -> Chore {
  Chore { name: "Chore", kind, watts, minutes, minutes_per_guest }
}

// In these two, the chore fits only if its longest piece is given the best of the sun.
test "a need that only just fits in pieces isn't prompted off as soon as it's on" {
  chores = [
    pausable(:need, 270, 7, minutes_per_guest: 1),
    pausable(:water, 30, 7),
    pausable(:can_wait, 30, 7),
    Chore { ..pausable(:need, 670, 37, minutes_per_guest: 4), by_hand: "By hand" },
    pausable(:need, 30, 7),
  ]

  morning = Morning { sky: :patchy, battery: 93, guests: 0 }
  expect_sound_day(chores, morning, [:play(8), :report(:guests(57)), :hurry(0), :play(0)])
}

test "nor is a chore that can wait" {
  chores = [
    pausable(:can_wait, 430, 187, minutes_per_guest: 4),
    pausable(:can_wait, 30, 7),
    pausable(:need, 430, 127, minutes_per_guest: 4),
    pausable(:extra, 830, 67, minutes_per_guest: 2),
    pausable(:can_wait, 30, 52),
  ]

  events = List.filled(3, Event.play(0)) + [Event.dawdle(1)] + List.filled(6, Event.play(0))
  expect_sound_day(chores, Morning { sky: :overcast, battery: 96, guests: 2 }, events)
}
