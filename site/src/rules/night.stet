// Whether the battery will last until dawn, as seen from dusk or from a minute after it.
import ./system { System }
import ./units { ClockMinute, Energy, Guests, dusk }

// `set_aside` is what the chores that are planned from `now` on will draw.
pub data Night {
  system: System,
  guests: Guests,
  now: ClockMinute,
  charge: Energy,
  set_aside: Energy = 0,
} where now >= dusk

// How much longer the lamps are wanted for.
pub fn Night.minutes_wanted(self) -> Int { max(0, @system.lamps_out() - @now) }

// Like a plan, this supposes that any prompt to switch off is obeyed at once.
pub fn Night.needed(self) -> Energy {
  claim if @now == dusk { result == @system.reserve(@guests) }

  @system.needed_at(@guests, @now)
}

pub fn Night.spare(self) -> Energy { @charge - @set_aside - @needed() }

pub fn Night.is_covered(self) -> Bool {
  // After the evening's chores, the battery holds its floor, the always-on load until 6:00 and the
  // lamps' remaining time.
  spec left = @charge - @set_aside
  spec lamps = @system.lamp_watts + @guests * @system.lamp_watts_per_guest
  spec time_left = max(0, (18 + @system.lamp_hours) * 60 - @now)

  claim result
    == (left >= @system.floor() + @system.standby_watts * (30 * 60 - @now) + lamps * time_left)

  // No all-clear is followed by a minute below the floor, and no alarm by a night without one.
  claim result == every minutes in 0..=30 * 60 - @now {
    left - @system.standby_watts * minutes - lamps * min(minutes, time_left) >= @system.floor()
  }

  @spare() >= 0
}

// How long the lamps can burn on this charge, up to the time that they're wanted for.
pub fn Night.lamp_minutes(self) -> Int {
  spec left = @charge - @set_aside - @system.floor() - @system.standby_watts * (30 * 60 - @now)
  spec lamps = @system.lighting_watts(@guests)

  // The light that's promised can be had, and not a minute more unless it's all that's wanted.
  claim 0 <= result <= @minutes_wanted()
  claim result == 0 or lamps * result <= left
  claim result == @minutes_wanted() or lamps * (result + 1) > left

  if @is_covered() { return @minutes_wanted() }
  for_lamps = @spare() + @system.lighting_watts(@guests) * @minutes_wanted()
  if for_lamps <= 0 { 0 } else { for_lamps / @system.lighting_watts(@guests) }
}

pub fn Night.percent_needed(self) -> Int { @system.percent_needed(@needed()) }

// When the need is only just met, rounding mustn't make it look as if it were missed.
pub fn Night.percent(self) -> Int {
  percent = @system.percent_of(@charge)
  if @is_covered() { max(percent, @percent_needed()) } else { percent }
}
