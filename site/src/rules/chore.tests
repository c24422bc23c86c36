test "a chore grows with the guests, and an extra isn't needed without any" {
  pump = Chore { name: "Pump", kind: :water, watts: 300, minutes: 30, minutes_per_guest: 5 }
  expect pump.minutes_for(0) == 30 and pump.minutes_for(4) == 50
  showers = Chore { ..pump, kind: :extra }
  expect showers.minutes_for(0) == 0 and showers.minutes_for(1) == 35
}
