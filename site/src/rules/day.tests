import ./fixtures { at, friday, plain_system }

fn day_until(now: ClockMinute) -> Day {
  morning = Morning { sky: :clear, battery: 50, guests: 4 }
  Day { date: friday, began: at(8), now, morning }
}

fn on_between(from: Int, to: Int) -> ClockSpan { ClockSpan { from: at(from), to: at(to) } }

const no_panels = System { ..plain_system, panel_watts: 0, standby_watts: 10 }

test "the battery's estimate takes off standby, and all that has been on" {
  day = Day { ..day_until(at(11)), stints: [Stint { id: 1, watts: 300, span: on_between(8, 9) }] }
  running = [Stint { id: 2, watts: 100, span: on_between(9, 11) }]
  expect day.outlook(no_panels, running).charge == (1000 - 30 - 300 - 200) * 60
}

test "a reading replaces the estimate, and the later of two in a minute counts" {
  day = Day { ..day_until(at(11)), reports: [(at(10), :battery(80)), (at(10), :battery(30))] }
  expect day.outlook(no_panels, []).charge == (600 - 10) * 60
  expect Day { ..day_until(at(8)), reports: [(at(8), :battery(80))] }.outlook(no_panels, []).charge
    == 1600 * 60
}

test "clouds change the forecast, but not the sun that has already shone" {
  clear = day_until(at(12))
  cloudy = Day { ..clear, reports: [(at(12), :sky(:overcast)), (at(12), :guests(9))] }
  (before, after) = (clear.outlook(plain_system, []), cloudy.outlook(plain_system, []))
  expect after.charge == before.charge and after.sun[..at(12)] == before.sun[..at(12)]
  expect (before.sun[at(12)], after.sun[at(12)]) == (750, 210)
  expect (before.guests, after.guests) == (4, 9)
}

// The lamps take 50 W and 5 W a guest, from 18:00 until 21:00.
test "after dusk the estimate also takes off the lamps, for the guests known at each minute" {
  system = System { ..no_panels, lamp_watts_per_guest: 5, lamp_hours: 3 }
  day = Day { ..day_until(at(23)), reports: [(at(20), :guests(10))] }
  running = [Stint { id: 2, watts: 100, span: on_between(17, 19) }]
  expect day.charges(system, running).last() == (1000 - 150 - 200 - 2 * 70 - 100) * 60
}

test "a reading after dusk counts from its own minute, and the plan starts from that" {
  day = Day { ..day_until(at(22)), reports: [(at(21), :battery(80))] }
  expect day.charges(no_panels, []).last() == (1600 - 60) * 60
  expect day.charges(no_panels, [])[..=dusk - at(8)] == day_until(dusk).charges(no_panels, [])
  expect day.outlook(no_panels, []).charge == (1600 - 60) * 60
}

test "a reading at 18:00 exactly starts the evening" {
  day = Day { ..day_until(dusk), reports: [(dusk, :battery(80)), (dusk, :guests(2))] }
  expect day.outlook(no_panels, []).charge == 1600 * 60
}
