// The lodge's panels, battery and lamps.
import ./units { ClockMinute, Energy, Guests, Percent, Span, Watts, dusk, next_dawn, night_hours }

pub type Capacity = Int where 100 <= it <= 100_000, "Enter from 100 to 100,000 watt-hours."
pub type LampHours = Int where 0 <= it <= night_hours, "Enter from 0 to 12 hours."

pub data System {
  panel_watts: Watts,
  // Outside these hours, the panels are in the shadow of a ridge.
  sunlit: Span,
  battery_watt_hours: Capacity,
  // The battery is harmed, or the inverter cuts out, below this level.
  floor_percent: Percent,
  watt_limit: Watts,
  // This is drawn day and night, by the inverter itself and whatever is never unplugged.
  standby_watts: Watts,
  lamp_watts: Watts,
  lamp_watts_per_guest: Watts,
  lamp_hours: LampHours,
}

// The most that the chores can draw between them.
pub fn System.spare_watts(self) -> Int { @watt_limit - @standby_watts }

pub fn System.capacity(self) -> Energy { @battery_watt_hours * 60 }

pub fn System.charge_at(self, percent: Percent) -> Energy {
  // A reading that's been entered is shown as the same number.
  claim @percent_of(result) == percent

  (@capacity() * percent).ceil_div(100)
}

// This rounds down, to err on the side of caution.
pub fn System.percent_of(self, charge: Energy) -> Int { charge * 100 / @capacity() }

// This rounds up, so that a battery which shows a mark has really reached it.
pub fn System.percent_needed(self, charge: Energy) -> Int { (charge * 100).ceil_div(@capacity()) }

pub fn System.floor(self) -> Energy {
  claim 0 <= 100 * result - 60 * @battery_watt_hours * @floor_percent < 100

  @charge_at(@floor_percent)
}

pub fn System.lighting_watts(self, guests: Guests) -> Int {
  @lamp_watts + @lamp_watts_per_guest * guests
}

// The page can't know when the lamps really burn, so it takes them to burn from dusk until this
// minute, which may be past midnight.
pub fn System.lamps_out(self) -> Int { dusk + @lamp_hours * 60 }

// What's drawn in that minute with no chore on.
pub fn System.base_watts(self, guests: Guests, minute: Int) -> Int {
  spec are_lamps_on = 18 * 60 <= minute < (18 + @lamp_hours) * 60

  claim result
    == @standby_watts + if are_lamps_on { @lamp_watts + guests * @lamp_watts_per_guest } else { 0 }

  @standby_watts + if dusk <= minute < @lamps_out() { @lighting_watts(guests) } else { 0 }
}

pub fn System.lighting(self, guests: Guests) -> Energy {
  @lighting_watts(guests) * @lamp_hours * 60
}

pub fn System.night_standby(self) -> Energy { @standby_watts * night_hours * 60 }

// What the battery has to hold at dusk.
pub fn System.reserve(self, guests: Guests) -> Energy {
  // With this much, every lamp can burn for its hours, and dawn finds the battery at its floor.
  spec lamps = (@lamp_watts + guests * @lamp_watts_per_guest) * @lamp_hours
  spec spare = result - 60 * (lamps + 12 * @standby_watts)

  claim 0 <= 100 * spare - 60 * @battery_watt_hours * @floor_percent < 100

  @floor() + @lighting(guests) + @night_standby()
}

// What it has to hold at that minute of the evening, if no chore runs afterward.
pub fn System.needed_at(self, guests: Guests, minute: ClockMinute) -> Energy {
  lamps = @lighting_watts(guests) * max(0, @lamps_out() - minute)
  @floor() + @standby_watts * (next_dawn - minute) + lamps
}
