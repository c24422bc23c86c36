// A family who tap anything at any hour, for days on end, while their diary checks the guide.
import json
import random
import time { Date }
import ./booking { Booking }
import ./chore { Chore, Kind }
import ./day { Morning }
import ./diary { Diary, Note, Row, Tap }
import ./example
import ./guide { Guide }
import ./lodge { Lodge }
import ./prompts
import ./sun { Sky }
import ./system { System }
import ./undoing
import ./units { Span, bedtime, dawn, dusk }

pub type Step = tap(Tap) | wait(Int) | undo

// `minutes` counts from the first day's midnight. `history` has what came before each tap, and
// when.
pub data Family {
  lodge: Lodge,
  diary: Diary,
  minutes: Int,
  history: List<(Lodge, Diary, Int)> = [],
}

pub fn Family.new(minutes: Int) -> Family {
  (system, chores) = (example.solar, example.chores)
  Family { lodge: Lodge(system, chores), diary: Diary(system, chores), minutes }
}

pub fn Family.now(self) -> Int { @minutes % (24 * 60) }
fn Family.date(self) -> Date { Date { year: 2027, month: 3, day: 1 + @minutes / (24 * 60) } }

// Returns false if the lodge refused.
pub fn Family.act(edit self, step: Step) -> Bool {
  match step {
    :wait(minutes) => @wait(minutes)
    :undo => {
      lost = @lost_by_undo().map(note => note.id)
      (lodge, diary, then) = @history.pop() else return false
      expect undoing.forgotten(@lodge, lodge).map(entry => entry.id) == lost
      expect undoing.go_back(edit @lodge, lodge, lost)
      since = @minutes - then
      (@diary, @minutes) = (diary, then)
      @wait(since)
    }
    :tap(tap) => {
      before = copy @lodge
      is_made = make(edit @lodge, tap, @date(), @now())
      if @diary.allows(tap) is some(is_allowed) { expect is_made == is_allowed }
      if not is_made {
        expect @lodge == before
        return false
      }

      @history.push((before, @diary, @minutes))
      @diary.record(tap, @now())
    }
  }

  true
}

// What's on, and would be taken to be off after an Undo.
pub fn Family.lost_by_undo(self) -> List<Note> {
  (_, earlier, _) = @history.last() else return []
  @diary.on().filter(note => not earlier.on().any(other => other.id == note.id))
}

fn Family.wait(edit self, minutes: Int) {
  for _ in 0..minutes { @diary.pass_minute() }
  @minutes += minutes
  @lodge.catch_up(@date(), @now())
}

fn make(edit lodge: Lodge, tap: Tap, date: Date, now: Int) -> Bool {
  match tap {
    :begin(morning) => lodge.begin_day(date, now, morning)
    :end => lodge.end_day()
    :report(news) => lodge.report(news)
    :switch_on(id) => lodge.switch_on(id)
    :switch_off(id) => lodge.switch_off(id) or lodge.clear_left_on(id)
    :went_off(id) => lodge.switch_off(id, stopped_by_itself: true)
    :interrupt(id) => lodge.break_off(id) or lodge.switch_off(id)
    :finish(id) => lodge.finish(id)
    :hurry(id) => lodge.bring_forward(id)
    :skip(id, is_skipped) => lodge.set_skipped(id, is_skipped)
    :add(chore) => lodge.add_chore(chore)
    :rewrite(id, chore) => lodge.edit_chore(id, chore)
    :remove(id) => lodge.remove_chore(id)
    :move(id, kind) => lodge.move_chore(id, kind, none)
    :set_system(system) => lodge.set_system(system)
  }
}

// What they do next

fn Family.any_chore(self, edit rng: random.Rng, name: Str) -> Chore {
  to = bedtime - 60 * rng.below(7)
  Chore {
    name,
    kind: Kind.all[rng.below(4)],
    watts: 30 + 80 * rng.below(9),
    minutes: 7 + rng.below(90),
    minutes_per_guest: rng.below(5),
    is_cycle: rng.chance(0.6),
    window: Span { from: max(dawn, to - 120 - 60 * rng.below(16)), to },
    by_hand: if rng.chance(0.5) { "{name} by hand" } else { "" },
    after: if rng.chance(0.5) {
      @diary.notes.get(rng.below(@diary.notes.size + 1))?.id
    } else {
      none
    },
  }
}

// They mostly follow the prompts, and they meddle most with what's on.
pub fn Family.next_step(self, edit rng: random.Rng) -> Step {
  today = guide.of(@lodge) else {
    if rng.chance(0.2) { return :undo }
    if @diary.on().first() is some(note) and rng.chance(0.8) {
      return :tap(if rng.chance(0.6) { :switch_off(note.id) } else { @meddling(edit rng) })
    }

    if @now() >= bedtime { return :wait(24 * 60 - @now() + 5 * 60 + rng.below(600)) }
    (sky, battery, guests) = (Sky.all[rng.below(5)], 30 + rng.below(71), rng.below(9))
    return :tap(:begin(Morning { sky, battery, guests }))
  }

  roll = rng.below(10)
  if roll < 4 {
    if prompts.to_switch_off(today.plan).first() is some(booking) {
      return :tap(if roll == 0 { :went_off(booking.job.id) } else { :switch_off(booking.job.id) })
    }

    if prompts.to_switch_on(today.plan).last() is some(booking) {
      return :tap(:switch_on(booking.job.id))
    }

    return :wait(
      if today.has_more_to_run() { prompts.next_change(today.plan) - @now() } else { 90 }
    )
  }

  if roll == 4 {
    return :wait(rng.below(if rng.chance(0.5) { 15 } else { 300 }))
  }

  if roll == 5 {
    if rng.chance(0.15) { return :wait(24 * 60 - @now() + rng.below(600)) }
    return if rng.chance(0.7) { :undo } else { :wait(max(0, dusk - @now())) }
  }

  :tap(if roll < 8 and rng.chance(0.7) { @news(edit rng) } else { @meddling(edit rng) })
}

fn Family.news(self, edit rng: random.Rng) -> Tap {
  match rng.below(5) {
    0 => :report(:sky(Sky.all[rng.below(5)]))
    1 => :report(:battery(rng.below(101)))
    2 => :report(:guests(rng.below(9)))
    else => :report(:guests(min(60, @diary.guests() + 1 + rng.below(3))))
  }
}

fn Family.meddling(self, edit rng: random.Rng) -> Tap {
  (on, roll) = (@diary.on(), rng.below(20))
  notes = if not on.is_empty() and rng.chance(0.6) { on } else { @diary.notes }
  if roll == 0 or notes.is_empty() { return :add(@any_chore(edit rng, "Chore {@diary.next_id}")) }
  note = notes[rng.below(notes.size)]
  match roll {
    1 => :remove(note.id)
    2 | 3 => :rewrite(note.id, @any_chore(edit rng, note.chore.name))
    4 => :move(note.id, Kind.all[rng.below(4)])
    5 => :skip(note.id, not note.is_skipped)
    6 => :hurry(note.id)
    7 => :switch_on(note.id)
    8 => :switch_off(note.id)
    9 => if rng.chance(0.3) { :end } else { :went_off(note.id) }
    10 => :set_system(System { ..@diary.system, watt_limit: 300 + 100 * rng.below(10) })
    11 => :set_system(System {
      ..@diary.system,
      lamp_hours: rng.below(13),
      lamp_watts: 60 + 300 * rng.below(3),
    })
    12..=15 => :interrupt(note.id)
    else => :finish(note.id)
  }
}

// What the diary expects

fn Family.expect_guide_to_agree(self) {
  expect json.try_decode<Lodge>(json.encode(@lodge)) == @lodge
  expect @lodge.really_on().map(entry => entry.id).sorted()
    == @diary.on().map(note => note.id).sorted()
  found = guide.of(@lodge)
  expect (found is not none) == @diary.has_day()
  today = found else return
  expect today.watts_now == @diary.meter(@now())
  expect @diary.system.standby_watts + @diary.chore_watts() <= @diary.system.watt_limit
  expect today.charge_now() == @diary.charge()
  expect today.lines.size == @diary.notes.size
  for note in @diary.notes {
    jobs = today.plan.bookings.map(booking => booking.job).filter(job => job.id == note.id)
    left = if note.is_mid_cycle() { note.cycle_left } else { 0 }
    expect jobs.sum(job => job.minutes) == left + note.owed(@diary.guests())
    if left > 0 {
      expect today.line(note.id).ahead[0] == Span { from: @now(), to: @now() + left }
    }
  }

  @expect_sound_prompts(today)
  @expect_sound_followers(today)
  @expect_sound_minutes(today)
  @expect_sound_night(today)
}

// A follower's times come after all of its first's. If the first is short of time, it has none, and
// says why.
fn Family.expect_sound_followers(self, today: Guide) {
  for note in @diary.notes {
    line = today.line(note.id)
    expect line.entry.chore == note.chore
    first = @diary.note(note.chore.after else continue)
    (owed, before) = (note.owed(@diary.guests()), today.line(first.id).ahead)
    offered = line.ahead[if note.is_mid_cycle() { 1 } else { 0 }..]
    left = first.owed(@diary.guests()) + if first.is_mid_cycle() { first.cycle_left } else { 0 }
    if before.sum(span => span.minutes()) == left {
      expect offered.all(span => before.all(earlier => earlier.to <= span.from))
      expect line.outcome is not :after(_)
    } else if owed > 0 {
      free = @now() + if note.is_mid_cycle() { note.cycle_left } else { 0 }
      has_hours = max(free, note.chore.window.from) + owed <= note.chore.window.to
      expect offered.is_empty() and (line.outcome == :after(first.chore.name)) == has_hours
      expect has_hours or line.obstacle() is some(:no_time | :too_strong)
    }
  }
}

// No offer overloads the system or takes the battery to its floor, and the family is warned of just
// what the lamps and the running cycles are over by.
fn Family.expect_sound_minutes(self, today: Guide) {
  (bookings, limit, guests) = (today.plan.bookings, @diary.system.watt_limit, @diary.guests())
  (offers, floor) =
    (bookings.filter(it => it.is_offered()), @diary.charge_at(@diary.system.floor_percent))
  var charge = @diary.charge()
  for minute in @now()..bedtime {
    watts = bookings.sum(booking => booking.watts_at(minute))
    charge = @diary.charge_after(@row_at(minute), charge, watts)
    if offers.any(offer => offer.covers(minute)) {
      expect @diary.base_watts(minute, guests) + watts <= limit and charge > floor
    }
  }

  lit = max(dusk, @now())
  cycles = @diary.notes.filter(note => note.is_mid_cycle() and @now() + note.cycle_left > lit)
  expect today.plan.overload()
    == max(0, @diary.base_watts(lit, guests) + cycles.sum(note => note.chore.watts) - limit)
}

// A minute to come, under the latest sky.
fn Family.row_at(self, minute: Int) -> Row {
  Row { minute, sky: @diary.rows[@diary.rows.size - 1].sky, guests: @diary.guests() }
}

fn Family.expect_sound_prompts(self, today: Guide) {
  to_stop = prompts.to_switch_off(today.plan).map(booking => booking.job.id)
  for note in @diary.on() {
    if note.is_mid_cycle() { expect not to_stop.has(note.id) }
    if @now() >= note.chore.window.to { expect to_stop.has(note.id) }
  }

  to_start = prompts.to_switch_on(today.plan).map(booking => @diary.note(booking.job.id).chore)
  if to_start.is_empty() { return }
  expect @diary.meter(@now()) + to_start.sum(chore => chore.watts) <= @diary.system.watt_limit
  expect to_start.all(chore => chore.window.covers(@now()) and not @diary.is_held_back(chore))
  if to_start.any(chore => chore.kind == :extra) { expect @diary.is_water_ready() }
}

fn Family.expect_sound_night(self, today: Guide) {
  (night, bookings) = (today.night, today.plan.bookings)
  expect (night.now, night.charge, night.set_aside) == @follow(bookings)
  spare = night.charge - night.set_aside - @diary.needed(night.now)
  expect night.spare() == spare and night.is_covered() == (spare >= 0)
  if spare >= 0 { return }

  expect not bookings.any(it => it.is_offered() and it.job.chore.kind.is_optional)
  (_, charge, set_aside) =
    @follow(bookings.filter(it => it.job.chore.by_hand.is_empty() or it.job.is_under_way()))
  expect night.charge - night.set_aside == charge - set_aside
}

// When the night begins, the charge then, and what these bookings draw afterward.
fn Family.follow(self, bookings: [Booking]) -> (Int, Int, Int) {
  var charge = @diary.charge(), set_aside = 0
  for minute in @now()..24 * 60 {
    watts = bookings.sum(booking => booking.watts_at(minute))
    if minute < dusk {
      charge = @diary.charge_after(@row_at(minute), charge, watts)
    } else {
      set_aside += watts
    }
  }

  (max(dusk, @now()), charge, set_aside)
}

test "whatever is tapped, edited or undone, the guide agrees with the diary by day and night" (
  seed: u32,
) {
  set_time_limit(120s)
  var rng = random.new(seed)
  var family = Family(dawn + rng.below(900))
  for _ in 0..50 {
    _ = family.act(family.next_step(edit rng))
    family.expect_guide_to_agree()
  }
}
