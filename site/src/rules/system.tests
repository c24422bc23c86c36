import ./example

// The floor is 720 Wh, standby takes 240 Wh, and eight guests' lamps take 100 W for six hours.
expect units.watt_hours(example.solar.reserve(8)) == 1560
expect units.watt_hours(example.solar.reserve(0)) == 1320

test "a level is rounded down, and a mark to reach is rounded up" {
  reserve = example.solar.reserve(8)
  expect example.solar.percent_of(reserve) == 43
  expect example.solar.percent_needed(reserve) == 44
}

test "the lamps get what's left after the floor and the standby load" {
  expect example.solar.lamp_minutes(8, 3600 * 60) == 360
  expect example.solar.lamp_minutes(8, 1210 * 60) == 150
  expect example.solar.lamp_minutes(8, 900 * 60) == 0
}

test "the lamps never burn for longer than they're wanted" (
  system: System,
  guests: Guests,
  level: Percent,
) {
  expect 0 <= system.lamp_minutes(guests, system.charge_at(level)) <= system.lamp_hours * 60
}
