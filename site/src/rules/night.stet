// Whether the battery will last until dawn, as seen from dusk or from a minute after it.
import ./system { System }
import ./units { ClockMinute, Energy, Guests, dawn, dusk }

const next_dawn = 24 * 60 + dawn

pub data Night { system: System, guests: Guests, now: ClockMinute, charge: Energy }
  where now >= dusk

// How much longer the lamps are wanted for.
pub fn Night.minutes_wanted(self) -> Int { max(0, @system.lamps_out() - @now) }

fn Night.needed_without_lamps(self) -> Energy {
  @system.floor() + @system.standby_watts * (next_dawn - @now)
}

// Like a plan, this supposes that any prompt to switch off is obeyed at once.
pub fn Night.needed(self) -> Energy {
  claim if @now == dusk { result == @system.reserve(@guests) }

  @needed_without_lamps() + @system.lighting_watts(@guests) * @minutes_wanted()
}

pub fn Night.spare(self) -> Energy { @charge - @needed() }

pub fn Night.is_covered(self) -> Bool { @spare() >= 0 }

// How long the lamps can burn on this charge, up to the time that they're wanted for.
pub fn Night.lamp_minutes(self) -> Int {
  if @is_covered() { return @minutes_wanted() }
  for_lamps = @charge - @needed_without_lamps()
  if for_lamps <= 0 { 0 } else { for_lamps / @system.lighting_watts(@guests) }
}

pub fn Night.percent_needed(self) -> Int { @system.percent_needed(@needed()) }

// When the need is only just met, rounding mustn't make it look as if it were missed.
pub fn Night.percent(self) -> Int {
  percent = @system.percent_of(@charge)
  if @is_covered() { max(percent, @percent_needed()) } else { percent }
}
