// A rough forecast of what the panels give, from the look of the sky.
import ./system { System }
import ./units { dawn, dusk }

pub const noon = 12 * 60

// Panels give less than their label says, because of heat, dust and wiring.
const panel_percent = 75

// In a ridge's shadow, the panels get only the light of the open sky.
const shadow_percent = 10

// The two numbers are the share of a clear day's light, in percent.
pub table Sky | label: Str     | morning: Int | afternoon: Int {
  clear       | "Clear"        | 100          | 100
  clouding    | "Cloudy later" | 100          | 35
  patchy      | "Patchy cloud" | 60           | 60
  overcast    | "Overcast"     | 28           | 28
  storm       | "Rain or snow" | 12           | 12
}

// How high the sun is, from 0 at dawn and dusk to 1,000 at noon. This is Bhaskara's approximation
// of a sine, which needs only whole numbers.
pub fn height(minute: Int) -> Int {
  claim 0 <= result <= 1000

  if minute <= dawn or minute >= dusk { return 0 }
  arch = (minute - dawn) * (dusk - minute)
  16_000 * arch / (5 * (dusk - dawn) * (dusk - dawn) - 4 * arch)
}

pub fn watts(system: System, sky: Sky, minute: Int) -> Int {
  // The forecast never counts on more than 75% of the panels' label, or on any sun at night.
  claim 0 <= 4 * result <= 3 * system.panel_watts
  claim 6 * 60 < minute < 18 * 60 or result == 0

  sky_percent = if minute < noon { sky.morning } else { sky.afternoon }
  light_percent = if system.sunlit.covers(minute) {
    sky_percent
  } else {
    min(sky_percent, shadow_percent)
  }

  system.panel_watts * panel_percent * light_percent * height(minute) / 10_000_000
}
