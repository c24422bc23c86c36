// The lodge that a first visit starts with, for the family to change into their own.
import ./chore { Chore }
import ./system { System }
import ./units { Span, bedtime, dawn }

pub const solar = System {
  panel_watts: 1000,
  sunlit: Span { from: 7 * 60, to: 17 * 60 },
  battery_watt_hours: 3600,
  floor_percent: 20,
  watt_limit: 1000,
  standby_watts: 20,
  lamp_watts: 60,
  lamp_watts_per_guest: 5,
  lamp_hours: 6,
}

// Trekkers come late, and still want water and a charge.
const until_bedtime = Span { from: dawn, to: bedtime }

// A new lodge's ids are the places in this list.
const pump = 0

pub const chores: List<Chore> = [
  Chore {
    name: "Spring pump",
    picture: :pump,
    kind: :water,
    watts: 370,
    minutes: 30,
    minutes_per_guest: 5,
    window: until_bedtime,
    by_hand: "Carry water from the spring.",
  },
  Chore {
    name: "UV purifier",
    picture: :glass,
    kind: :water,
    watts: 60,
    minutes: 30,
    minutes_per_guest: 5,
    is_cycle: true,
    window: until_bedtime,
    by_hand: "Boil the drinking water on the stove.",
    after: pump,
  },
  Chore {
    name: "Rice cooker",
    picture: :pot,
    kind: :need,
    watts: 600,
    minutes: 30,
    minutes_per_guest: 2,
    is_cycle: true,
    window: Span { from: 10 * 60, to: 13 * 60 },
    by_hand: "Cook the dal bhat on the wood stove.",
  },
  Chore { name: "Freezer", picture: :cold, kind: :need, watts: 120, minutes: 150 },
  Chore { name: "Radio and torches", picture: :radio, kind: :need, watts: 40, minutes: 120 },
  Chore {
    name: "Guests’ phones",
    picture: :phone,
    kind: :extra,
    watts: 80,
    minutes: 60,
    minutes_per_guest: 10,
    window: until_bedtime,
  },
  Chore {
    name: "Shower heater",
    picture: :shower,
    kind: :extra,
    watts: 750,
    minutes: 15,
    minutes_per_guest: 8,
    window: Span { from: 11 * 60, to: 17 * 60 },
    by_hand: "Warm a bucket on the stove for each guest.",
  },
  Chore {
    name: "Washing machine",
    picture: :laundry,
    kind: :can_wait,
    watts: 450,
    minutes: 75,
    is_cycle: true,
    window: Span { from: 6 * 60, to: 15 * 60 },
    by_hand: "Wash the sheets at the tap.",
  },
  Chore {
    name: "Flour mill",
    picture: :grain,
    kind: :can_wait,
    watts: 550,
    minutes: 30,
    by_hand: "Grind on the stone janto.",
  },
]
