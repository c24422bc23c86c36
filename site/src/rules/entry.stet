// A chore on the family's list, and how far it has got today.
import ./booking { Job }
import ./chore { Chore }
import ./day { Stint }
import ./taps
import ./units { ClockMinute, ClockSpan, Guests, Minute, Span }

// An announced time is forgotten once it's this many minutes old.
const patience = 30

// `minutes` is what the chore had left when it was switched on, which fixes the end of a cycle.
// `need` is what it needed for the whole day, given the guests who were there then.
pub data Running { since: Minute, minutes: Size, need: Size }

pub data Progress {
  running: Running? = none,
  minutes_done: Size = 0,
  is_skipped: Bool = false,
  expected_at: Minute? = none,
}

pub data Entry {
  key id: Int,
  chore: Chore,
  was_put_off: Bool = false,
  today: Progress = Progress {},
}

pub fn Entry.is_on(self) -> Bool { @today.running is not none }

// This stays true after the cycle's time is up, until it's switched off.
pub fn Entry.is_in_cycle(self) -> Bool { @chore.is_cycle and @is_on() }

pub fn Entry.watts_now(self) -> Int {
  if @is_on() { @chore.watts } else { 0 }
}

// Drinking water can't be skipped, even by moving a skipped chore into that group.
pub fn Entry.is_skipped(self) -> Bool { @today.is_skipped and @chore.kind != :water }

// When the appliance will have run for long enough. This may have passed already.
pub fn Entry.due_off(self, guests: Guests) -> Int? {
  running = try @today.running
  running.since + if @chore.is_cycle { running.minutes } else { @minutes_owed(guests) }
}

// What's still needed, leaving out the time since it was last switched on.
fn Entry.minutes_owed(self, guests: Guests) -> Size {
  owed = max(0, @chore.minutes_for(guests) - @today.minutes_done)
  if @is_skipped() or owed == 0 { return 0 }

  // A finished cycle can't be topped up, so guests who come later get a whole one of their own.
  if @chore.is_cycle and @today.minutes_done > 0 { @chore.minutes + owed } else { owed }
}

pub fn Entry.job(self, guests: Guests, now: ClockMinute) -> Job {
  claim result.id == @id and result.chore == @chore and result.is_on == @is_on()

  // Once a cycle has started, neither the guests nor anything else can change when it ends.
  claim if @chore.is_cycle and @today.running is some(running) {
    result.minutes == max(0, running.since + running.minutes - now)
  }

  // Drinking water counts as ready only when there's enough for every guest.
  claim if @chore.kind == :water and not @is_on() and result.minutes == 0 {
    @today.minutes_done >= @chore.minutes + guests * @chore.minutes_per_guest
  }

  // What can pause is owed just what it hasn't had, and so is a cycle that hasn't run yet.
  spec short = taps.wanted(@chore, guests) - taps.counted(self, now)
  spec is_excused = @today.is_skipped and @chore.kind != :water

  claim if not @is_in_cycle() and (@today.running?.since else 0) <= now {
    result.minutes
      == if is_excused or short <= 0 {
        0
      } else if @chore.is_cycle and @today.minutes_done > 0 {
        @chore.minutes + short
      } else {
        short
      }
  }

  minutes = if @due_off(guests) is some(due) { max(0, due - now) } else { @minutes_owed(guests) }
  is_expected = @today.expected_at is some(start) and now <= start + patience
  expected_at = if is_expected { @today.expected_at } else { none }
  Job { id: @id, chore: @chore, minutes, is_on: @is_on(), was_put_off: @was_put_off, expected_at }
}

// The second cycle that's owed to guests who have come while this one runs. It's planned for at
// once, so that no optional chore is offered the power that it will need.
pub fn Entry.next_cycle(self, guests: Guests) -> Job? {
  spec short = taps.wanted(@chore, guests) - taps.counted(self, 0)

  claim (result is not none) == (@is_in_cycle() and short > 0)
  claim if result is some(job) {
    not job.is_on
      and job.id == @id
      and job.minutes == @chore.minutes + short
      and job.chore == Chore { ..@chore, window: job.chore.window }
  }

  // It comes after the first, and may have any of the chore's hours that are left.
  claim if result is some(job) and @today.running is some(run) {
    every minute in 0..units.bedtime {
      job.chore.window.covers(minute)
        == (@chore.window.covers(minute) and minute >= run.since + run.minutes)
    }
  }

  running = try @today.running
  owed = @chore.minutes_for(guests) - running.need
  if not @chore.is_cycle or owed <= 0 { return none }
  from = (running.since + running.minutes).clamp(@chore.window.from, @chore.window.to)
  chore = Chore { ..@chore, window: Span { from, to: @chore.window.to } }
  Job { id: @id, chore, minutes: @chore.minutes + owed, was_put_off: @was_put_off }
}

// The time for which it has been on, if it is.
pub fn Entry.stint(self, until: ClockMinute) -> Stint? {
  running = try @today.running
  Stint {
    id: @id,
    watts: @chore.watts,
    span: ClockSpan { from: min(running.since, until), to: until },
  }
}

pub fn Entry.switch_on(edit self, guests: Guests, now: Minute) {
  // It runs for just the time that the plan made room for.
  claim if not old @is_on() { @job(guests, now).minutes == old @job(guests, now).minutes }
  claim @is_on()

  spec minutes = old @job(guests, now).minutes

  claim if not old @is_on()
      and minutes > 0
      and (not @chore.is_cycle or now + minutes <= units.bedtime) {
    taps.is_started(old self, self, guests, now)
  }

  need = @chore.minutes_for(guests)
  @today.running = Running { since: now, minutes: @minutes_owed(guests), need }

  // Moving a skipped chore to the drinking water overrules its skip, and running it ends that.
  if @chore.kind == :water { @today.is_skipped = false }
}

pub fn Entry.switch_off(edit self, now: ClockMinute) {
  running = @today.running.take() else return
  @today.expected_at = none
  if @chore.is_cycle {
    @today.minutes_done = running.need
  } else {
    @today.minutes_done += max(0, now - running.since)
  }
}

// The run that was on counts for nothing.
pub fn Entry.drop_run(edit self) {
  @today.running = none
  @today.expected_at = none
}

pub fn Entry.mark_done(edit self, guests: Guests) {
  @today.minutes_done = max(@today.minutes_done, @chore.minutes_for(guests))
}

pub fn Entry.freed_from(self, first: Int) -> Entry {
  if @chore.after == first {
    Entry { ..self, chore: Chore { ..@chore, after: none } }
  } else {
    self
  }
}

// A chore that's finished for today stays finished. A cycle still counts for the guests that it was
// for, and half of a chore doesn't count toward one.
pub fn Entry.rewrite(edit self, chore: Chore, guests: Guests) {
  was_finished = @today.minutes_done > 0 and @today.minutes_done >= @chore.minutes_for(guests)
  if @guests_served(guests) is some(served) {
    @today.minutes_done = chore.minutes + chore.minutes_per_guest * served
  } else if @chore.is_cycle or chore.is_cycle {
    @today.minutes_done = 0
  }

  @chore = chore
  if was_finished { @mark_done(guests) }
}

// How many guests today's cycles were for, if there has been one. A cycle whose length doesn't tell
// is taken to be for those who are there.
fn Entry.guests_served(self, guests: Guests) -> Int? {
  for_guests = @today.minutes_done - @chore.minutes
  if not @chore.is_cycle or @today.minutes_done == 0 or for_guests < 0 { return none }
  if @chore.minutes_per_guest == 0 { guests } else { for_guests / @chore.minutes_per_guest }
}
