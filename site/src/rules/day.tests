import ./fixtures { at, hours, plain_system }

fn day_until(now: Minute) -> Day {
  morning = Morning { sky: :clear, battery: 50, guests: 4 }
  Day { date: Date { year: 2027, month: 1, day: 8 }, began: at(8), now, morning }
}

const no_panels = System { ..plain_system, panel_watts: 0, standby_watts: 10 }

test "the battery's estimate takes off standby, and all that has been on" {
  day = Day { ..day_until(at(11)), stints: [Stint { id: 1, watts: 300, span: hours(8, 9) }] }
  running = [Stint { id: 2, watts: 100, span: hours(9, 11) }]
  expect day.outlook(no_panels, running).charge == (1000 - 30 - 300 - 200) * 60
}

test "a reading replaces the estimate, and the later of two in a minute counts" {
  day = Day { ..day_until(at(11)), reports: [(at(10), :battery(80)), (at(10), :battery(30))] }
  expect day.outlook(no_panels, []).charge == (600 - 10) * 60
  expect Day { ..day_until(at(8)), reports: [(at(8), :battery(80))] }.outlook(no_panels, []).charge
    == 1600 * 60
}

test "clouds change the forecast, but not the sun that has already shone" {
  clear = day_until(at(12))
  cloudy = Day { ..clear, reports: [(at(12), :sky(:overcast)), (at(12), :guests(9))] }
  (before, after) = (clear.outlook(plain_system, []), cloudy.outlook(plain_system, []))
  expect after.charge == before.charge and after.sun[..at(12)] == before.sun[..at(12)]
  expect (before.sun[at(12)], after.sun[at(12)]) == (750, 210)
  expect (before.guests, after.guests) == (4, 9)
}
