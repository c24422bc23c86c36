import ./example
import ./fixtures {
  advice_of, at, dryer, example_id, friday, hours, lodge_at, obey_until, oven, plan_of, times,
  unlinked,
}

const saturday = Date { year: 2027, month: 1, day: 9 }
const pump = example_id("Spring pump")
const purifier = example_id("UV purifier")
const rice = example_id("Rice cooker")
const freezer = example_id("Freezer")
const phones = example_id("Guests’ phones")
const washing = example_id("Washing machine")
const mill = example_id("Flour mill")

test "a need is split when clouds are reported, or if an earlier version announced one piece" {
  var lodge = lodge_at(at(8), :clear, 80, chores: [oven, dryer])
  lodge.report(:sky(:clouding))
  expect times(advice_of(lodge))[1] == [hours(8, 12), hours(13, 14)]
  lodge.entries[1].today.expected_at = at(13)
  expect times(advice_of(lodge))[1] == [hours(8, 12), hours(13, 14)]
}

test "a wash that has started runs on through a storm" {
  var lodge = lodge_at(at(6), :clear, 55)
  wash = plan_of(lodge).bookings[washing].spans[0]
  obey_until(edit lodge, wash.from + 10)
  lodge.report(:sky(:storm))
  lodge.report(:battery(25))
  expect plan_of(lodge).bookings[washing].spans
    == [units.Span { from: wash.from + 10, to: wash.to }]
  expect not lodge.switch_off(washing) and not lodge.set_skipped(washing, true)
}

test "only a prompted chore can be switched on, and only once" {
  var lodge = lodge_at(at(11), :clear, 80)
  expect not lodge.switch_on(phones) and not lodge.switch_on(99)
  lodge.advance_to(plan_of(lodge).bookings[pump].spans[0].from)
  expect lodge.switch_on(pump) and not lodge.switch_on(pump)
  expect not lodge.set_skipped(purifier, true)
}

test "what had to wait is remembered on the next day, unless it was practice" {
  var lodge = lodge_at(at(6), :storm, 40)
  expect lodge.set_skipped(mill, true)
  lodge.catch_up(saturday, at(6))
  expect lodge.day is none
  expect lodge.entries.filter(entry => entry.was_put_off).map(entry => entry.id) == [washing]

  lodge.begin_day(
    saturday,
    at(6),
    Morning { sky: :clear, battery: 50, guests: 2 },
    is_practice: true,
  )
  lodge.catch_up(saturday, at(12))
  expect lodge.day?.now == at(6) and lodge.finish(washing)
  lodge.close_day()
  expect lodge.entries[washing].was_put_off and lodge.entries[washing].today == Progress {}
}

test "a day can start until 22:00, and not from then" {
  var lodge = Lodge(example.solar, example.chores)
  morning = Morning { sky: :clear, battery: 50, guests: 2 }
  expect not lodge.begin_day(friday, at(22), morning)
  expect lodge.begin_day(friday, at(21, minute: 59), morning)
}

test "a clock that's set back doesn't move the day back" {
  var lodge = lodge_at(at(9), :clear, 50)
  lodge.catch_up(friday, at(7))
  expect lodge.day?.now == at(9)
}

test "a saved lodge reads back, unless what's on is over its limit" {
  var lodge = lodge_at(at(6), :clear, 55)
  obey_until(edit lodge, at(11))
  saved = json.encode(lodge)
  expect json.try_decode<Lodge>(saved) == lodge
  expect json.try_decode<Lodge>(saved.replace(`"watt_limit":1000`, `"watt_limit":21`)) is none
}

test "a saved lodge isn't read if two chores share an id, or a report is from the future" {
  var lodge = lodge_at(at(9), :clear, 55)
  lodge.report(:guests(8))
  saved = json.encode(lodge)
  expect json.try_decode<Lodge>(saved) == lodge
  expect json.try_decode<Lodge>(saved.replace(`"id":1,`, `"id":0,`)) is none
  expect json.try_decode<Lodge>(saved.replace(`"reports":[[540`, `"reports":[[541`)) is none
}

test "guests who come during a cycle have their second one planned at once, ahead of the extras" {
  var lodge = lodge_at(at(6), :clear, 45, chores: unlinked)
  obey_until(edit lodge, at(7, minute: 30))
  lodge.report(:guests(8))
  plan = plan_of(lodge)
  second = plan.bookings[unlinked.size]
  expect second.job.chore.name == "UV purifier" and second.minutes() == 40
  expect at(8, minute: 15) <= second.spans[0].from
    and second.spans[0].to <= plan.bookings[phones].spans[0].from
}

test "a cycle that finishes early doesn't count for the guests who came during it" {
  var lodge = lodge_at(at(6), :clear, 45, chores: unlinked)
  obey_until(edit lodge, at(7, minute: 30))
  lodge.report(:guests(8))
  expect lodge.finish(pump) and lodge.finish(purifier)
  plan = plan_of(lodge)
  expect plan.bookings[purifier].minutes() == 40
  expect plan.bookings[purifier].spans[0].to <= plan.bookings[phones].spans[0].from

  // Now that it's off, the second cycle can be marked as done too.
  expect lodge.finish(purifier) and plan_of(lodge).bookings[purifier].job.minutes == 0
}

test "a skip that was overruled doesn't come back to cancel a second cycle" {
  var lodge = lodge_at(at(11), :clear, 80)
  expect lodge.set_skipped(rice, true) and lodge.move_chore(rice, :water, none)
  expect lodge.finish(pump) and lodge.bring_forward(rice) and lodge.switch_on(rice)
  lodge.report(:guests(8))
  expect lodge.move_chore(rice, :need, none)
  lodge.advance_to(at(11, minute: 42))
  expect lodge.switch_off(rice) and plan_of(lodge).bookings.last()?.job.minutes == 34
}

test "from 22:00 nothing can be started, and what's still on is counted until it's off" {
  var lodge = lodge_at(at(17), :clear, 45)
  expect lodge.switch_on(freezer)
  lodge.catch_up(friday, at(22))
  for entry in copy lodge.entries {
    expect not lodge.bring_forward(entry.id) and not lodge.switch_on(entry.id)
  }

  expect lodge.switch_off(freezer) and lodge.entries[freezer].today.minutes_done == 300
  expect json.try_decode<Lodge>(json.encode(lodge)) == lodge
}
