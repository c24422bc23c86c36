import ./example
import ./fixtures { at }
import ./units { Percent }

fn night_at(now: ClockMinute, watt_hours: Int) -> Night {
  Night { system: example.solar, guests: 8, now, charge: watt_hours * 60 }
}

// The floor is 720 Wh, standby takes 20 W, and eight guests' lamps take 100 W until midnight.
test "the lamps get what's left after the floor and the standby load" {
  expect night_at(dusk, 3600).lamp_minutes() == 360
  expect night_at(dusk, 1210).lamp_minutes() == 150
  expect night_at(dusk, 900).lamp_minutes() == 0
  expect night_at(at(21), 1000).lamp_minutes() == 60
}

test "the lamps never burn for longer than they're wanted" (
  system: System,
  guests: Guests,
  level: Percent,
  now: ClockMinute,
) {
  night = Night { system, guests, now: max(now, dusk), charge: system.charge_at(level) }
  expect 0 <= night.lamp_minutes() <= night.minutes_wanted() <= system.lamp_hours * 60
}

// At 22:00 the night still needs 1,080 Wh, and at 22:30 it needs 1,020 Wh, which is 28.3%.
test "a need that's just met is covered, and looks it" {
  expect night_at(at(22), 1080).is_covered() and not night_at(at(22), 1079).is_covered()
  (met, missed) = (night_at(at(22, minute: 30), 1020), night_at(at(22, minute: 30), 1019))
  expect (met.percent(), missed.percent(), met.percent_needed()) == (29, 28, 29)
}
