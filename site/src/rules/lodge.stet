// All that the page knows and saves. Only this file can change it.
import json { Json }
import time { Date }
import ./booking { Job }
import ./chore { Chore, Kind }
import ./day { Day, Morning, Report, Stint }
import ./entry { Entry, Progress }
import ./planner { Advice }
import ./prompts
import ./system { System }
import ./taps
import ./units { ClockMinute, Guests, Minute, dusk }

pub type Lodge {
  pub readonly system: System,
  pub readonly entries: List<Entry>,
  // This is none until the morning's check has been made.
  pub readonly day: Day?,
  next_id: Int,
}
  // Whatever the family taps or edits, what the page has as switched on is within the watt limit.
  claim @system.standby_watts + @entries.sum(entry => entry.watts_now()) <= @system.watt_limit

  // A tap names one chore.
  claim every entry in @entries { entry.id < @next_id }
  // allow(slow-guard): a family types in each chore, so there are a few dozen at most.
  claim every i, a in @entries {
    every j, b in @entries { i == j or a.id != b.id }
  }

  // A day begins with everything off and nothing done, and nothing in it comes from the future.
  claim if @day is none {
    every entry in @entries {
      entry.today.running is none and entry.today.minutes_done == 0
    }
  }
  claim if @day is some(day) {
    (every (at, _) in day.reports { at <= day.now })
      and (every stint in day.stints { stint.span.to <= day.now })
      and every entry in @entries {
        if entry.today.running is some(run) { run.since <= day.now }
      }
  }

  // While the day lasts, a cycle runs to its end unless the family says that it has finished.
  claim every pub method except [finish] {
    if @day is some(day) { taps.leaves_cycles_running(old @entries, @entries, day.now) }
  }

  // No other tap begins or ends a day.
  claim every pub method except [begin_day, catch_up, end_day] {
    (@day is none) == (old @day is none)
  }

pub Lodge is Json

pub fn Lodge.new(system: System, chores: [Chore]) -> Lodge {
  require system.standby_watts <= system.watt_limit

  entries = List.filled_by(chores.size, id => Entry { id, chore: chores[id] })
  Lodge { system, entries, day: none, next_id: chores.size }
}

pub fn Lodge.watts_now(self) -> Int {
  @system.standby_watts + @entries.sum(entry => entry.watts_now())
}

pub fn Lodge.running(self, now: ClockMinute) -> List<Stint> {
  @entries.filter_map(entry => entry.stint(now))
}

// The plan for the rest of the day.
pub fn Lodge.advice(self) -> Advice? {
  claim (result is none) == (@day is none)

  // The plan is made for this lodge's own system, guests, time and chores.
  claim if result is some(advice) and @day is some(day) {
    outlook = advice.plan.outlook
    jobs = advice.plan.bookings.map(booking => booking.job)
    outlook.system == @system
      and outlook.guests == day.guests()
      and outlook.now == min(day.now, dusk)
      and jobs == @jobs(day.guests(), day.now)
  }

  day = try @day
  planner.advise(day.outlook(@system, @running(day.now)), @jobs(day.guests(), day.now))
}

// There's a job for each entry, in order, and then any second cycles.
fn Lodge.jobs(self, guests: Guests, now: ClockMinute) -> List<Job> {
  claim result.sum(job => job.watts_now()) == @entries.sum(entry => entry.watts_now())
  claim result.size >= @entries.size
  claim every index, entry in @entries { result[index] == entry.job(guests, now) }

  @entries.map(entry => entry.job(guests, now))
    + @entries.filter_map(entry => entry.next_cycle(guests))
}

// The day

pub fn Lodge.begin_day(
  edit self,
  date: Date,
  now: Minute,
  morning: Morning,
  is_practice: Bool = false,
) -> ignorable Bool {
  claim result == (old @day is none)
  claim if result {
    @day == Day { date, is_practice, began: now, now, morning }
  } else {
    self == old self
  }

  if @day is not none { return false }
  @day = Day { date, is_practice, began: now, now, morning }
  @replan()
  true
}

// Closes a day whose date has passed, or moves a real one on to the device's time. That's never
// taken to run backward.
pub fn Lodge.catch_up(edit self, date: Date, clock: ClockMinute) {
  claim (@day is not none) == (old @day?.date == date)
  claim if old @day is some(was) and @day is some(day) {
    day.now == if was.is_practice { was.now } else { max(was.now, clock) }
  }

  day = @day else return
  if day.date != date { return @close_day() }
  if not day.is_practice { @advance_to(clock) }
}

pub fn Lodge.advance_to(edit self, minute: ClockMinute) {
  if edit @day is some(day) { day.now = max(day.now, minute) }
}

// A real day can't be ended while anything is on, or the next one's prompts could overload the
// system.
pub fn Lodge.end_day(edit self) -> Bool {
  claim result
    == (old @day is some(day)
      and (day.is_practice or every entry in old @entries { entry.today.running is none }))
  claim if result { @day is none } else { self == old self }

  day = @day else return false
  if not day.is_practice and @entries.any(entry => entry.is_on()) { return false }
  @close_day()
  true
}

// Forgets the day, apart from which chores had to wait. A practice day leaves no trace.
fn Lodge.close_day(edit self) {
  day = @day else return
  @entries = @entries.map(entry => {
    is_left = entry.chore.kind == :can_wait and entry.job(day.guests(), day.now).minutes > 0
    Entry {
      ..entry,
      was_put_off: if day.is_practice { entry.was_put_off } else { is_left },
      today: Progress {},
    }
  })

  @day = none
}

pub fn Lodge.report(edit self, report: Report) -> ignorable Bool {
  if edit @day is some(day) { day.reports.push((day.now, report)) } else { return false }
  @replan()
  true
}

// Works out the best times afresh, and holds to them until something else changes.
fn Lodge.replan(edit self) {
  claim taps.are_all_alike(old @entries, @entries)
  claim self == Lodge { ..old self, entries: @entries }

  for index in 0..@entries.size {
    invariant taps.are_all_alike(old @entries, @entries)

    @entries[index].today.expected_at = none
  }

  if @advice() is some(advice) { @announce(advice) }
}

fn Lodge.announce(edit self, advice: Advice) {
  claim taps.are_all_alike(old @entries, @entries)
  claim self == Lodge { ..old self, entries: @entries }

  for index in 0..@entries.size {
    invariant taps.are_all_alike(old @entries, @entries)

    @entries[index].today.expected_at = advice.plan.bookings[index].spans.first()?.from
  }
}

// The switches

fn Lodge.index_of(self, id: Int) -> Size? { @entries.find_where(entry => entry.id == id) }

// Returns false, and does nothing, unless the page is prompting this chore.
pub fn Lodge.switch_on(edit self, id: Int) -> Bool {
  (day, advice, index) =
    (@day else return false, @advice() else return false, @index_of(id) else return false)
  if @entries[index].is_on() { return false }
  if not prompts.to_switch_on(advice.plan).any(booking => booking.job.id == id) { return false }
  if @watts_now() + @entries[index].chore.watts > @system.watt_limit { return false }
  @entries[index].switch_on(day.guests(), advice.plan.outlook.now)
  @announce(advice)
  true
}

// Moves a chore up to this minute, if the plan allows that.
pub fn Lodge.bring_forward(edit self, id: Int) -> Bool {
  (day, index) = (@day else return false, @index_of(id) else return false)
  if day.now >= dusk { return false }
  expected_at = replace(edit @entries[index].today.expected_at, day.now)
  if @advice() is some(advice) and advice.plan.bookings[index].covers(day.now) {
    @announce(advice)
    return true
  }

  @entries[index].today.expected_at = expected_at
  false
}

// Records that an appliance is off. If it stopped by itself, that was when its time was up. This
// refuses a cycle that's under way.
pub fn Lodge.switch_off(edit self, id: Int, stopped_by_itself: Bool = false) -> Bool {
  claim if result and old @day is some(day) and old @index_of(id) is some(index) {
    not (old @entries)[index].job(day.guests(), day.now).is_under_way()
  }

  (day, index) = (@day else return false, @index_of(id) else return false)
  due = @entries[index].due_off(day.guests()) else return false
  if @entries[index].job(day.guests(), day.now).is_under_way() { return false }
  @stop(index, if stopped_by_itself { due.clamp(0, day.now) } else { day.now })
  true
}

// The chore needs no more today, because it was done by hand or it finished early. A cycle that's
// on was loaded for the guests who were there when it began, so it counts only for them.
pub fn Lodge.finish(edit self, id: Int) -> Bool {
  claim taps.changes_only(id, old @entries, @entries)

  (day, index) = (@day else return false, @index_of(id) else return false)
  (guests, now, was_in_cycle) = (day.guests(), day.now, @entries[index].is_in_cycle())
  @stop(index, now)
  if not was_in_cycle { @entries[index].mark_done(guests) }
  true
}

fn Lodge.stop(edit self, index: Size, minute: ClockMinute) {
  proved require @day is some(day) and minute <= day.now

  stint = @entries[index].stint(minute) else return
  if edit @day is some(day) { day.stints.push(stint) }
  @entries[index].switch_off(minute)
}

// Leaves a chore out for today, or takes it back. This refuses drinking water, and anything that's
// on.
pub fn Lodge.set_skipped(edit self, id: Int, is_skipped: Bool) -> Bool {
  index = @index_of(id) else return false
  if @day is none or @entries[index].is_on() or @entries[index].chore.kind == :water {
    return false
  }

  @entries[index].today.is_skipped = is_skipped
  true
}

// The system and the list of chores

// This refuses a system that can't carry what's on now.
pub fn Lodge.set_system(edit self, system: System) -> Bool {
  if @watts_now() - @system.standby_watts > system.spare_watts() { return false }
  @system = system
  @replan()
  true
}

pub fn Lodge.add_chore(edit self, chore: Chore) -> Bool {
  @entries.push(Entry { id: @next_id, chore })
  @next_id += 1
  @replan()
  true
}

// This refuses a chore that's on, since its watts and its end are already settled.
pub fn Lodge.edit_chore(edit self, id: Int, chore: Chore) -> Bool {
  index = @index_of(id) else return false
  if @entries[index].is_on() { return false }
  @entries[index].rewrite(chore, @day?.guests() else 0)
  @replan()
  true
}

pub fn Lodge.remove_chore(edit self, id: Int) -> Bool {
  index = @index_of(id) else return false
  if @entries[index].is_on() { return false }
  _ = @entries.remove(index)
  @replan()
  true
}

// Puts a chore in a group, ahead of another or else last.
pub fn Lodge.move_chore(edit self, id: Int, kind: Kind, before: Int?) -> Bool {
  index = @index_of(id) else return false
  var moved = @entries.remove(index)
  moved.chore.kind = kind
  @entries.insert(@entries.find_where(entry => entry.id == before) else @entries.size, moved)
  @replan()
  true
}
