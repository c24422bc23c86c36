// The family's own record of a day, kept a minute at a time and apart from the page's code. It
// shares only the sun's curve, and it doesn't plan.
import ./chore { Chore, Kind }
import ./day { Morning, Report }
import ./sun { Sky }
import ./system { System }

pub type Tap =
  | begin(Morning)
  | end
  | report(Report)
  | switch_on(Int)
  | switch_off(Int)
  | went_off(Int)
  // It has stopped with its work undone.
  | interrupt(Int)
  | finish(Int)
  | hurry(Int)
  | skip(Int, Bool)
  | add(Chore)
  | rewrite(Int, Chore)
  | remove(Int)
  | move(Int, Kind)
  | set_system(System)

// `cycle_left` goes below 0 while a finished cycle is left on. `served` is the most guests that a
// cycle has been done for. `before_run` has `had` and `served` from before it was switched on.
pub data Note {
  id: Int,
  chore: Chore,
  had: Int = 0,
  is_skipped: Bool = false,
  is_on: Bool = false,
  minutes_on: Int = 0,
  cycle_left: Int = 0,
  served: Int = 0,
  before_run: (Int, Int) = (0, 0),
}

pub fn Note.wanted(self, guests: Int) -> Int {
  is_pointless = @chore.kind == :extra and guests == 0
  if is_pointless { 0 } else { @chore.minutes + @chore.minutes_per_guest * guests }
}

pub fn Note.is_mid_cycle(self) -> Bool { @is_on and @chore.is_cycle and @cycle_left > 0 }

// This leaves out the rest of a cycle that's on.
pub fn Note.owed(self, guests: Int) -> Int {
  short = @wanted(guests) - @had
  if short <= 0 or (@is_skipped and @chore.kind != :water) { return 0 }
  if @chore.is_cycle and @had > 0 { @chore.minutes + short } else { short }
}

// How long ago it had had enough.
pub fn Note.overrun(self, guests: Int) -> Int {
  (if @chore.is_cycle { -@cycle_left } else { @had - @wanted(guests) }).clamp(0, @minutes_on)
}

// `on` has the id and the watts of each chore that ran in that minute.
pub data Row { minute: Int, sky: Sky, guests: Int, reading: Int? = none, on: List<(Int, Int)> = [] }

// `rows` has each minute from the morning's check until now, and is empty if there's no day.
pub data Diary { system: System, notes: List<Note>, next_id: Int, rows: List<Row> = [] }

pub fn Diary.new(system: System, chores: [Chore]) -> Diary {
  notes = List.filled_by(chores.size, id => Note { id, chore: chores[id] })
  Diary { system, notes, next_id: chores.size }
}

pub fn Diary.has_day(self) -> Bool { not @rows.is_empty() }
pub fn Diary.guests(self) -> Int { @rows.last()?.guests else 0 }
pub fn Diary.on(self) -> List<Note> { @notes.filter(note => note.is_on) }
pub fn Diary.chore_watts(self) -> Int { @on().sum(note => note.chore.watts) }

pub fn Diary.note(self, id: Int) -> Note {
  @notes.first_where(note => note.id == id) else panic("no chore {id}")
}

pub fn Diary.is_water_ready(self) -> Bool {
  water = @notes.filter(note => note.chore.kind == :water)
  water.all(note => note.had >= note.wanted(@guests()) and not note.is_mid_cycle())
}

// The chore that this one follows has time left to run, or is still on.
pub fn Diary.is_held_back(self, chore: Chore) -> Bool {
  first = @note(chore.after else return false)
  first.is_on or first.owed(@guests()) > 0
}

pub fn Diary.pass_minute(edit self) {
  row = copy (@rows.last() else return)
  @rows[@rows.size - 1].on = @on().map(note => (note.id, Int(note.chore.watts)))
  for edit note in @notes {
    if not note.is_on { continue }
    note.minutes_on += 1
    if note.chore.is_cycle { note.cycle_left -= 1 } else { note.had += 1 }
  }

  @rows.push(Row { minute: row.minute + 1, sky: row.sky, guests: row.guests })
  if row.minute + 1 == 24 * 60 { @close() }
}

fn Diary.close(edit self) {
  @rows = []
  @notes = @notes.map(note => Note { id: note.id, chore: note.chore, is_on: note.is_on })
}

// The battery

pub fn Diary.charge_at(self, percent: Int) -> Int {
  (@system.battery_watt_hours * 60 * percent + 99) / 100
}

pub fn Diary.lamp_watts(self, guests: Int) -> Int {
  @system.lamp_watts + guests * @system.lamp_watts_per_guest
}

// What's always on, and the lamps if they burn in that minute.
pub fn Diary.base_watts(self, minute: Int, guests: Int) -> Int {
  are_lamps_on = 18 <= minute / 60 < 18 + @system.lamp_hours
  @system.standby_watts + if are_lamps_on { @lamp_watts(guests) } else { 0 }
}

pub fn Diary.meter(self, now: Int) -> Int { @base_watts(now, @guests()) + @chore_watts() }

pub fn Diary.charge_after(self, row: Row, charge: Int, chore_watts: Int) -> Int {
  var net =
    sun.watts(@system, row.sky, row.minute) - @base_watts(row.minute, row.guests) - chore_watts
  if net > 0 { net = net * 9 / 10 }
  (charge + net).clamp(0, @charge_at(100))
}

pub fn Diary.charge(self) -> Int {
  var charge = 0
  for index, row in @rows {
    if row.reading is some(percent) { charge = @charge_at(percent) }
    if index + 1 < @rows.size { charge = @charge_after(row, charge, row.on.sum(on => on.1)) }
  }

  charge
}

// What the battery has to hold at this minute of the evening.
pub fn Diary.needed(self, from: Int) -> Int {
  var needed = @charge_at(@system.floor_percent)
  for minute in from..(24 + 6) * 60 {
    needed += @system.standby_watts
    if minute / 60 < 18 + @system.lamp_hours { needed += @lamp_watts(@guests()) }
  }

  needed
}

// The taps

// This is none where the answer is up to the plan.
pub fn Diary.allows(self, tap: Tap) -> Bool? {
  match tap {
    :begin(_) => not @has_day() and @on().is_empty()
    :end => @has_day() and @on().is_empty()
    :report(_) | :finish(_) => @has_day()
    :switch_on(_) | :hurry(_) => none
    :switch_off(id) => @note(id).is_on and not @note(id).is_mid_cycle()
    :went_off(id) => @has_day() and @note(id).is_on and not @note(id).is_mid_cycle()
    :interrupt(id) => @has_day() and @note(id).is_on
    :skip(id, _) => @has_day() and not @note(id).is_on and @note(id).chore.kind != :water
    :add(_) | :move(_, _) => @leaves_a_way(tap)
    :rewrite(id, _) => not @note(id).is_on and @leaves_a_way(tap)
    :remove(id) => not @note(id).is_on
    :set_system(system) => system.standby_watts + @chore_watts() <= system.watt_limit
  }
}

// After this change there would be no chain, and no water would wait for an extra.
fn Diary.leaves_a_way(self, tap: Tap) -> Bool {
  var changed = copy self
  changed.record(tap, 0)
  changed.notes.all(note => {
    first = changed.note(note.chore.after else return true).chore
    first.after is none and (note.chore.kind, first.kind) != (:water, :extra)
  })
}

pub fn Diary.record(edit self, tap: Tap, minute: Int) {
  match tap {
    :begin(check) =>
      @rows = [Row { minute, sky: check.sky, guests: check.guests, reading: Int(check.battery) }]
    :end => @close()
    :report(:sky(sky)) => @rows[@rows.size - 1].sky = sky
    :report(:battery(percent)) => @rows[@rows.size - 1].reading = Int(percent)
    :report(:guests(guests)) => @rows[@rows.size - 1].guests = guests
    :add(chore) => {
      @notes.push(Note { id: @next_id, chore })
      @next_id += 1
    }
    :remove(id) => {
      @notes.retain(note => note.id != id)
      for edit note in @notes {
        if note.chore.after == id { note.chore.after = none }
      }
    }
    :set_system(system) => @system = system
    :hurry(_) => {}
    :went_off(id) => {
      for back in 0..@note(id).overrun(@guests()) {
        @rows[@rows.size - 2 - back].on.retain(on => on.0 != id)
      }

      @record_for(id, tap)
    }
    :switch_on(id)
      | :switch_off(id)
      | :interrupt(id)
      | :finish(id)
      | :skip(id, _)
      | :rewrite(id, _)
      | :move(id, _) => @record_for(id, tap)
  }
}

fn Diary.record_for(edit self, id: Int, tap: Tap) {
  guests = @guests()
  was = copy @note(id)
  var note = was
  match tap {
    :switch_on(_) => {
      note = Note { id, chore: was.chore, had: was.had, is_on: true, cycle_left: was.owed(guests) }
      note.before_run = (was.had, was.served)
      if was.chore.is_cycle { (note.had, note.served) = (was.wanted(guests), guests) }
    }
    :skip(_, is_skipped) => note.is_skipped = is_skipped
    :move(_, kind) => note.chore.kind = kind
    :rewrite(_, chore) => {
      note.chore = chore
      if chore.is_cycle and not was.chore.is_cycle { note.had = 0 }
      if not was.chore.is_cycle or was.chore.minutes_per_guest == 0 { note.served = guests }
      if was.chore.is_cycle and was.had > 0 {
        note.had = chore.minutes + chore.minutes_per_guest * note.served
      }

      if was.had >= max(1, was.wanted(guests)) { note.had = max(note.had, note.wanted(guests)) }
    }
    else => {
      note.is_on = false
      if tap is :went_off(_) and not was.chore.is_cycle { note.had -= was.overrun(guests) }
      if tap is :interrupt(_) and was.chore.is_cycle { (note.had, note.served) = was.before_run }
      if tap is :finish(_) and not (was.is_on and was.chore.is_cycle) {
        note.had = max(was.had, was.wanted(guests))
        if note.had > was.had { note.served = guests }
      }
    }
  }

  @notes = @notes.map(other => if other.id == id { note } else { other })
}
