import ./example

// The floor is 720 Wh, standby takes 240 Wh, and eight guests' lamps take 100 W for six hours.
expect units.watt_hours(example.solar.reserve(8)) == 1560
expect units.watt_hours(example.solar.reserve(0)) == 1320

test "a level is rounded down, and a mark to reach is rounded up" {
  reserve = example.solar.reserve(8)
  expect example.solar.percent_of(reserve) == 43
  expect example.solar.percent_needed(reserve) == 44
}
