// All that the page knows and saves. Only this file can change it.
import json { Json }
import time { Date }
import ./booking { Job }
import ./chore { Chore, Kind }
import ./day { Day, Morning, Report, Stint }
import ./entry { Entry, Progress }
import ./links
import ./plan { Plan }
import ./planning/planner
import ./planning/sharing { Advice, Workload }
import ./promises
import ./prompts
import ./system { System }
import ./taps
import ./units { ClockMinute, Guests, Span, bedtime }

part proofs/lodge

pub type Lodge {
  pub readonly system: System,
  pub readonly entries: List<Entry>,
  // This is none until the morning's check has been made. Whatever is on then was left on.
  pub readonly day: Day?,
  next_id: Int,
}
  // Whatever the family taps or edits, what the page has as switched on is within the watt limit.
  // The lamps can take it over, since they grow with the guests.
  claim @system.standby_watts + @entries.sum(entry => entry.watts_now()) <= @system.watt_limit

  // A tap names one chore.
  claim every entry in @entries { entry.id < @next_id }
  // allow(slow-guard): a family types in each chore, so there are a few dozen at most.
  claim every i, a in @entries {
    every j, b in @entries { i == j or a.id != b.id }
  }

  // A follower's first is on the list, and doesn't wait for it in turn.
  claim links.are_sound(@entries)

  // A day begins with nothing done, and nothing in it comes from the future.
  claim if @day is none {
    every entry in @entries { entry.today.minutes_done == 0 }
  }
  claim if @day is some(day) {
    (every (at, _) in day.reports { at <= day.now })
      and (every stint in day.stints { stint.span.to <= day.now })
      and every entry in @entries {
        if entry.today.running is some(run) { run.since <= day.now }
      }
  }

  // Outside practice, an appliance stays on until the family says that it's off. Each of these taps
  // says that of just its own chore.
  claim every pub method except [switch_off, break_off, finish, clear_left_on] {
    (old @day is some(was) and was.is_practice) or taps.leaves_on(old @entries, @entries)
  }

  // While the day lasts, a cycle runs to its end unless the family says that it has finished or
  // broken off.
  claim every pub method except [finish, break_off] {
    if @day is some(day) { taps.leaves_cycles_running(old @entries, @entries, day.now) }
  }

  // Only a switch, a tap on Done or an edit changes the minutes that a chore is counted as having
  // had, and each of those says how.
  claim every pub method except [switch_on, switch_off, break_off, finish, edit_chore] {
    if @day is some(day) { taps.keeps_counts(old @entries, @entries, day.now) }
  }

  // Nor is a chore changed, skipped, added or dropped by any tap but its own.
  claim every pub method except [edit_chore, move_chore, remove_chore] {
    taps.keeps_chores(old @entries, @entries)
  }
  claim every pub method except [set_skipped] { taps.skips_nothing(old @entries, @entries) }
  claim every pub method except [add_chore] { taps.are_among(@entries, old @entries) }
  claim every pub method except [remove_chore] { taps.are_among(old @entries, @entries) }

  // Only a report changes what's known, and time never runs backward.
  claim every pub method except [report] {
    if old @day is some(was) and @day is some(day) {
      day == Day { ..was, now: day.now, stints: day.stints }
        and day.now >= was.now
        and day.known_at(day.now) == was.known_at(was.now)
    }
  }
  claim every pub method except [catch_up, advance_to] {
    if old @day is some(was) and @day is some(day) { day.now == was.now }
  }
  claim every pub method except [set_system] { @system == old @system }

  // No tap changes what has been drawn, and each minute that passes draws all that's on.
  claim every pub method except [switch_off] {
    if old @day is some(was) and @day is some(day) {
      taps.keeps_drawing(was, old @entries, day, @entries)
    }
  }

  // No other tap begins or ends a day.
  claim every pub method except [begin_day, catch_up, end_day] {
    (@day is none) == (old @day is none)
  }

pub Lodge is Json

// Each chore's id is its place in the list.
pub fn Lodge.new(system: System, chores: [Chore]) -> Lodge {
  require system.standby_watts <= system.watt_limit

  entries = List.filled_by(chores.size, id => Entry { id, chore: chores[id] })
  if not links.are_sound(entries) { panic("a chore follows one that it can't") }
  Lodge { system, entries, day: none, next_id: chores.size }
}

fn Lodge.chore_watts(self) -> Int { @entries.sum(entry => entry.watts_now()) }

// All that's being drawn, lamps and all.
pub fn Lodge.watts_now(self) -> Int {
  claim if @day is some(day) {
    result == @system.base_watts(day.guests(), day.now) + @entries.sum(entry => entry.watts_now())
  }

  day = @day else return @system.standby_watts + @chore_watts()
  day.base_watts(@system, day.now) + @chore_watts()
}

// What's on, unless that's only in practice.
pub fn Lodge.really_on(self) -> List<Entry> {
  if @day?.is_practice == true { [] } else { @entries.filter(entry => entry.is_on()) }
}

pub fn Lodge.running(self, now: ClockMinute) -> List<Stint> {
  // It has all that's on, from when each was switched on.
  claim every minute in 0..now { day.drawn(result, minute) == taps.on_since(@entries, minute) }

  @entries.filter_map(entry => entry.stint(now))
}

// The plan for the rest of the day.
pub fn Lodge.advice(self) -> Advice? {
  claim (result is none) == (@day is none)

  // The plan is made for this lodge's own system, guests, time, chores and battery.
  claim if result is some(advice) and @day is some(day) {
    outlook = advice.plan.outlook
    jobs = advice.plan.bookings.map(booking => booking.job)
    outlook.system == @system
      and outlook.guests == day.guests()
      and outlook.now == day.now
      and jobs == @jobs(day.guests(), day.now)
      and outlook == day.outlook(@system, @running(day.now))
  }

  // No water or need is left short if there's room for it, unless it can be done by hand and others
  // are waiting.
  claim if result is some(advice) and @day is some(day) {
    plan = advice.plan
    every index, booking in plan.bookings {
      promises.is_served(plan.outlook, plan.bookings, index)
        or (booking.job.chore.by_hand != "" and planner.is_anyone_waiting(@workload(day)))
    }
  }

  // A cycle that's on is planned until its end.
  claim if result is some(advice) and @day is some(day) and day.now < bedtime {
    every index, entry in @entries {
      if taps.is_mid_cycle(entry, day.now) and entry.today.running is some(run) {
        advice.plan.bookings[index].spans
          == [Span { from: day.now, to: min(bedtime, run.since + run.minutes) }]
      }
    }
  }

  // Guests who came after it began get a whole second one.
  claim if result is some(advice) and @day is some(day) {
    taps.has_second_cycles(
      @entries,
      advice.plan.bookings.map(booking => booking.job),
      day.guests(),
      day.now,
    )
  }

  // No extra is prompted until there's drinking water for every guest who has come.
  claim if result is some(advice) and @day is some(day) {
    if prompts.to_switch_on(advice.plan).any(booking => booking.job.chore.kind == :extra) {
      taps.is_water_ready(@entries, day.guests(), day.now)
    }
  }

  // No follower is prompted on while the chore that it follows is unfinished.
  claim if result is some(advice) and @day is some(day) {
    every booking in prompts.to_switch_on(advice.plan) {
      taps.is_first_finished(@entries, booking.job.chore, day.guests(), day.now)
    }
  }

  planner.advise(@workload(try @day))
}

fn Lodge.workload(self, day: Day) -> Workload {
  (outlook, jobs) = (day.outlook(@system, @running(day.now)), @jobs(day.guests(), day.now))

  // The planner never refuses a lodge for what it has on.
  prove outlook.can_carry(jobs)
  Workload { outlook, jobs }
}

// There's a job for each entry, in order, and then any second cycles.
fn Lodge.jobs(self, guests: Guests, now: ClockMinute) -> List<Job> {
  claim result.sum(job => job.watts_now()) == @entries.sum(entry => entry.watts_now())
  claim result.size >= @entries.size
  claim every index, entry in @entries { result[index] == entry.job(guests, now) }
  claim second_cycles_wait(result, @entries.size, now)
  claim taps.has_second_cycles(@entries, result, guests, now)

  // The water's jobs are all finished exactly when there's enough.
  claim if @day?.now == now {
    taps.is_water_ready(@entries, guests, now)
      == every job in result { job.chore.kind != :water or job.minutes == 0 }
  }

  @entries.map(entry => entry.job(guests, now))
    + @entries.filter_map(entry => entry.next_cycle(guests))
}

// The jobs after the first `count` can't start until one of those has had its time.
spec fn second_cycles_wait(jobs: [Job], count: Size, now: Int) -> Bool {
  every second in count..jobs.size {
    if jobs[second].chore.window.covers(now) {
      any job in jobs { job.is_on and job.minutes == 0 }
    }
  }
}

// The day

// This is refused from 22:00, and while anything is left on, since the new day's prompts could
// overload the system.
pub fn Lodge.begin_day(
  edit self,
  date: Date,
  now: ClockMinute,
  morning: Morning,
  is_practice: Bool = false,
) -> ignorable Bool {
  claim result
    == (now < 22 * 60
      and old @day is none
      and every entry in old @entries { entry.today.running is none })
  claim if result {
    @day == Day { date, is_practice, began: now, now, morning } and every entry in @entries {
      entry.today.running is none and entry.today.minutes_done == 0
    }
  } else {
    self == old self
  }

  if now >= bedtime or @day is not none or @entries.any(entry => entry.is_on()) { return false }
  @day = Day { date, is_practice, began: now, now, morning }
  @replan()
  true
}

// Closes a day whose date has passed, or moves a real one on to the device's time. That's never
// taken to run backward.
pub fn Lodge.catch_up(edit self, date: Date, clock: ClockMinute) {
  claim (@day is not none) == (old @day?.date == date)
  claim if old @day is some(was) and @day is some(day) {
    day.now == if was.is_practice { was.now } else { max(was.now, clock) }
  }

  day = @day else return
  if day.date != date { return @close_day() }
  if not day.is_practice { @advance_to(clock) }
}

pub fn Lodge.advance_to(edit self, minute: ClockMinute) {
  if edit @day is some(day) { day.now = max(day.now, minute) }
}

// A real day can't be ended while anything is on, or the next one's prompts could overload the
// system.
pub fn Lodge.end_day(edit self) -> Bool {
  claim result
    == (old @day is some(day)
      and (day.is_practice or every entry in old @entries { entry.today.running is none }))
  claim if result { @day is none } else { self == old self }

  day = @day else return false
  if not day.is_practice and @entries.any(entry => entry.is_on()) { return false }
  @close_day()
  true
}

// Forgets the day, apart from what's on and which chores had to wait. A practice day leaves no
// trace.
fn Lodge.close_day(edit self) {
  day = @day else return
  @entries = @entries.map(entry => {
    is_left = entry.chore.kind == :can_wait and entry.job(day.guests(), day.now).minutes > 0
    Entry {
      ..entry,
      was_put_off: if day.is_practice { entry.was_put_off } else { is_left },
      today: Progress { running: if day.is_practice { none } else { entry.today.running } },
    }
  })

  @day = none
}

// Records that an appliance which outlasted its day is off.
pub fn Lodge.clear_left_on(edit self, id: Int) -> Bool {
  claim result == (@day is none and any was in old @entries { was.id == id and was.is_on() })
  claim if result { taps.changes_only(id, old @entries, @entries) } else { self == old self }
  claim every entry in @entries {
    if result and entry.id == id { entry.today.running is none }
  }

  index = @index_of(id) else return false
  if @day is not none or not @entries[index].is_on() { return false }
  @entries[index].drop_run()
  true
}

pub fn Lodge.report(edit self, report: Report) -> ignorable Bool {
  claim result == (@day is not none)

  // It replaces what was known of that one thing, and a reading becomes the estimate.
  claim if old @day is some(was) and @day is some(day) {
    known = was.known_at(was.now)
    day == Day { ..was, reports: was.reports + [(was.now, report)] }
      and day.known_at(day.now) == match report {
        :sky(sky) => Morning { ..known, sky }
        :battery(battery) => Morning { ..known, battery }
        :guests(guests) => Morning { ..known, guests }
      }
  }

  claim if @day is some(day) and report is :battery(percent) {
    day.charges(@system, @running(day.now)).last() == @system.charge_at(percent)
  }

  if edit @day is some(day) { day.reports.push((day.now, report)) } else { return false }
  @replan()
  true
}

// Works out the best times afresh, and holds to them until something else changes.
fn Lodge.replan(edit self) {
  claim taps.are_all_alike(old @entries, @entries)
  claim self == Lodge { ..old self, entries: @entries }

  for index in 0..@entries.size { @entries[index].today.expected_at = none }

  if @advice() is some(advice) { @announce(advice) }
}

fn Lodge.announce(edit self, advice: Advice) {
  claim taps.are_all_alike(old @entries, @entries)
  claim self == Lodge { ..old self, entries: @entries }

  for index in 0..@entries.size {
    @entries[index].today.expected_at = advice.plan.bookings[index].spans.first()?.from
  }
}

// The switches

fn Lodge.index_of(self, id: Int) -> Size? { @entries.find_where(entry => entry.id == id) }

// Returns false, and does nothing, unless the page is prompting this chore.
pub fn Lodge.switch_on(edit self, id: Int) -> Bool {
  claim result
    == (old @advice() is some(advice)
      and prompts.to_switch_on(advice.plan).any(booking => booking.job.id == id))
  claim if result { taps.changes_only(id, old @entries, @entries) } else { self == old self }
  claim if result and @day is some(day) {
    every i, was in old @entries {
      if was.id == id { taps.is_started(was, @entries[i], day.guests(), day.now) }
    }
  }

  // No prompt takes the appliances, the always-on load and the lamps over the watt limit.
  claim if result and @day is some(day) {
    @system.base_watts(day.guests(), day.now) + @entries.sum(entry => entry.watts_now())
      <= @system.watt_limit
  }

  (day, advice) = (@day else return false, @advice() else return false)

  // A prompt never fails the other tests below.
  proof prompts_are_for_entries(advice.plan, @entries.size, day.now)
  prove advice.plan.bookings.sum(booking => booking.job.watts_now())
    == @entries.sum(entry => entry.watts_now())
  prove every booking in prompts.to_switch_on(advice.plan) {
    any entry in @entries {
      entry.id == booking.job.id and entry.chore == booking.job.chore and not entry.is_on()
    }
  }

  index = @index_of(id) else return false
  if @entries[index].is_on() { return false }
  if not prompts.to_switch_on(advice.plan).any(booking => booking.job.id == id) { return false }
  if @watts_now() + @entries[index].chore.watts > @system.watt_limit { return false }
  prove prompts.to_switch_on(advice.plan)
    .any(booking => booking.job == @entries[index].job(day.guests(), day.now))
  prove day.now < bedtime
  @entries[index].switch_on(day.guests(), day.now)
  prove taps.is_started((old @entries)[index], @entries[index], day.guests(), day.now)
  @announce(advice)
  true
}

// Moves a chore up to this minute, if the plan allows that.
pub fn Lodge.bring_forward(edit self, id: Int) -> Bool {
  (day, index) = (@day else return false, @index_of(id) else return false)
  if day.now >= bedtime { return false }
  expected_at = replace(edit @entries[index].today.expected_at, day.now)
  if @advice() is some(advice) and advice.plan.bookings[index].covers(day.now) {
    @announce(advice)
    return true
  }

  @entries[index].today.expected_at = expected_at
  false
}

// Records that an appliance is off. If it stopped by itself, that was when its time was up. This
// pauses a chore that has time left, and refuses a cycle that's under way.
pub fn Lodge.switch_off(edit self, id: Int, stopped_by_itself: Bool = false) -> Bool {
  claim if result and old @day is some(day) and old @index_of(id) is some(index) {
    not (old @entries)[index].job(day.guests(), day.now).is_under_way()
  }

  claim if result { taps.changes_only(id, old @entries, @entries) } else { self == old self }
  claim if @day is some(day) {
    every i, was in old @entries {
      if was.id == id {
        result == (was.is_on() and not taps.is_mid_cycle(was, day.now))
          and if result {
            taps.is_stopped(was, @entries[i], day.guests(), day.now, stopped_by_itself)
          }
      }
    }
  }

  // What has been drawn changes only by this chore's watts, from when it went off by itself.
  claim if old @day is some(was) and @day is some(day) {
    if result and stopped_by_itself {
      every entry in old @entries {
        if entry.id == id and entry.due_off(day.guests()) is some(due) {
          every minute in 0..day.now {
            taps.drew(day, @entries, minute)
              == taps.drew(was, old @entries, minute)
                - if minute >= due { entry.chore.watts } else { 0 }
          }
        }
      }
    } else {
      taps.keeps_drawing(was, old @entries, day, @entries)
    }
  }

  (day, index) = (@day else return false, @index_of(id) else return false)
  due = @entries[index].due_off(day.guests()) else return false
  if @entries[index].job(day.guests(), day.now).is_under_way() { return false }
  @stop(index, if stopped_by_itself { due.clamp(0, day.now) } else { day.now })
  true
}

// Records that a cycle is off without having finished, even if its time is up.
pub fn Lodge.break_off(edit self, id: Int) -> Bool {
  claim result
    == (@day is not none and any was in old @entries { was.id == id and was.is_in_cycle() })
  claim if result { taps.changes_only(id, old @entries, @entries) } else { self == old self }
  claim every i, was in old @entries {
    if result and was.id == id { taps.is_broken_off(was, @entries[i]) }
  }

  (day, index) = (@day else return false, @index_of(id) else return false)
  if not @entries[index].is_in_cycle() { return false }
  @keep_stint(index, day.now)
  @entries[index].drop_run()
  true
}

// The chore needs no more today, because it was done by hand or it finished early. A cycle that's
// on was loaded for the guests who were there when it began, so it counts only for them.
pub fn Lodge.finish(edit self, id: Int) -> Bool {
  claim taps.changes_only(id, old @entries, @entries)
  claim if @day is some(day) {
    every i, was in old @entries {
      if was.id == id { taps.is_finished(was, @entries[i], day.guests(), day.now) }
    }
  }

  (day, index) = (@day else return false, @index_of(id) else return false)
  (guests, now, was_in_cycle) = (day.guests(), day.now, @entries[index].is_in_cycle())
  @stop(index, now)
  if not was_in_cycle { @entries[index].mark_done(guests) }
  true
}

fn Lodge.stop(edit self, index: Size, minute: ClockMinute) {
  proved require @day is some(day) and minute <= day.now

  @keep_stint(index, minute)
  @entries[index].switch_off(minute)
}

// What an appliance has drawn stays drawn, however it stops.
fn Lodge.keep_stint(edit self, index: Size, minute: ClockMinute) {
  proved require @day is some(day) and minute <= day.now

  stint = @entries[index].stint(minute) else return
  if edit @day is some(day) { day.stints.push(stint) }
}

// Leaves a chore out for today, or takes it back. This refuses drinking water, and anything that's
// on.
pub fn Lodge.set_skipped(edit self, id: Int, is_skipped: Bool) -> Bool {
  claim taps.changes_only(id, old @entries, @entries)

  index = @index_of(id) else return false
  if @day is none or @entries[index].is_on() or @entries[index].chore.kind == :water {
    return false
  }

  @entries[index].today.is_skipped = is_skipped
  true
}

// The system and the list of chores

// This refuses a system that can't carry what's on now. That leaves out the lamps, since the family
// can leave some of them off.
pub fn Lodge.set_system(edit self, system: System) -> Bool {
  claim result
    == (system.standby_watts + old @entries.sum(entry => entry.watts_now()) <= system.watt_limit)
  claim @system == if result { system } else { old @system }

  if @chore_watts() > system.spare_watts() { return false }
  @system = system
  @replan()
  true
}

pub fn Lodge.add_chore(edit self, chore: Chore) -> Bool {
  spec wanted = old @entries + [Entry { id: old @next_id, chore }]

  claim result == taps.are_links_sound(wanted)
  claim if result { taps.are_all_alike(wanted, @entries) } else { self == old self }

  if links.clash(@entries, none, chore) is not none { return false }
  @entries.push(Entry { id: @next_id, chore })
  @next_id += 1
  @replan()
  true
}

// This refuses a chore that's on, since its watts and its end are already settled.
pub fn Lodge.edit_chore(edit self, id: Int, chore: Chore) -> Bool {
  claim result
    == ((any entry in old @entries { entry.id == id and not entry.is_on() })
      and taps.are_links_sound(taps.with_chore(old @entries, id, chore)))
  claim if result { taps.changes_only(id, old @entries, @entries) } else { self == old self }
  claim every i, was in old @entries {
    if result and was.id == id {
      taps.is_edited(was, @entries[i], chore, @day?.guests() else 0)
    }
  }

  // No edit makes a cycle count for a guest who missed it.
  claim every i, was in old @entries { taps.still_owes_late_guests(was, @entries[i]) }

  index = @index_of(id) else return false
  if @entries[index].is_on() or links.clash(@entries, id, chore) is not none { return false }
  @entries[index].rewrite(chore, @day?.guests() else 0)
  @replan()
  true
}

pub fn Lodge.remove_chore(edit self, id: Int) -> Bool {
  claim every was in old @entries {
    (any entry in @entries { entry.id == was.id }) == (was.id != id or was.is_on())
  }

  // Its followers are freed, and no other chore changes.
  claim every was in old @entries {
    every entry in @entries {
      if entry.id == was.id {
        is_freed = result and was.chore.after == id
        entry.chore == if is_freed { Chore { ..was.chore, after: none } } else { was.chore }
      }
    }
  }

  index = @index_of(id) else return false
  if @entries[index].is_on() { return false }
  _ = @entries.remove(index)
  @entries = @entries.map(entry => entry.freed_from(id))
  @replan()
  true
}

// Puts a chore in a group, ahead of another or else last.
pub fn Lodge.move_chore(edit self, id: Int, kind: Kind, before: Int?) -> Bool {
  claim result == any was in old @entries {
    was.id == id
      and taps.are_links_sound(taps.with_chore(old @entries, id, Chore { ..was.chore, kind }))
  }

  claim every was in old @entries {
    every entry in @entries {
      if entry.id == was.id {
        entry.chore == if result and was.id == id { Chore { ..was.chore, kind } } else { was.chore }
      }
    }
  }

  index = @index_of(id) else return false
  if links.clash(@entries, id, Chore { ..@entries[index].chore, kind }) is not none { return false }
  spec wanted = taps.with_chore(@entries, id, Chore { ..@entries[index].chore, kind })
  prove taps.are_links_sound(wanted)
  var moved = @entries.remove(index)
  moved.chore.kind = kind
  @entries.insert(@entries.find_where(entry => entry.id == before) else @entries.size, moved)
  prove every entry in wanted { @entries.has(entry) }
  prove every entry in @entries { wanted.has(entry) }
  proof links_hold_in_any_order(wanted, @entries)
  @replan()
  true
}
