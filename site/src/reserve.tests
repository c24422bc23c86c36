// Real days on which a follower may take the night's reserve. Each has 6 guests, and a clear sky
// unless it says otherwise.
import test_tabs { BrowserTab }
import ./browsing { listed, minute_now, obey, prompts, return_at, row, rows, start_at, tonight }
import ./rules/chore { Chore }
import ./rules/example
import ./rules/fixtures { at, example_chore, example_id, hours, until_ten }

with test_tabs

const warning = "Once the chore that it follows is finished, it may run and leave the lamps short."
const covered = "Tonight’s lamps are covered"

fn follower(name: Str, watts: Int) -> Chore {
  Chore { name, kind: :need, watts, minutes: 60, window: until_ten, after: 0 }
}

const washing = Chore { ..example_chore("Washing machine"), window: until_ten }
const laundry: List<Chore> = [washing, follower("Spin dryer", 300)]
const waterworks: List<Chore> = [example_chore("Spring pump"), follower("Filter", 100)]

fn expect_covered_until(edit tab: BrowserTab, end: Int, every_minutes: Int) {
  while minute_now() < end {
    obey(tab)
    expect tonight(tab)[0] == covered
    return_at(edit tab, minute_now() + every_minutes)
  }

  expect tonight(tab)[0] == covered
}

test "the washing isn't prompted if its dryer would then take the night's light" {
  set_time_limit(120s)
  var tab = start_at(at(19), battery: each(55, 62), chores: laundry)
  expect prompts(tab) == ["The sun has gone, so the battery is for the lamps now."]
  expect rows(tab) == ["Spin dryer: After Washing machine", "Washing machine: Put off"]
  expect not listed(tab, "Has to wait").has(warning)
  expect_covered_until(edit tab, at(22), 5)
}

test "it is if there's enough for both" {
  tab = start_at(at(19), battery: 63, chores: laundry)
  expect prompts(tab)
    == ["Switch on: Washing machine", "450 W until 20:15. Once started, it must run to the end."]
  expect row(tab, "Spin dryer") == "20:15–21:15"
  expect tonight(tab)[1] == "5 h of light to come, with 15 Wh to spare."
}

test "the water is carried if the pump and its filter would make the night shorter" {
  tab = start_at(at(19), battery: 50, chores: waterworks)
  expect rows(tab) == ["Spring pump: By hand", "Filter: After Spring pump"]
  expect listed(tab, "Has to wait")
    == ["Filter", "After Spring pump. The chore that it follows comes first."]
  tab.click("Spring pump was done by hand")
  expect prompts(tab) == ["Switch on: Filter", "100 W until 20:00."]
  expect tonight(tab)[1] == "5 h of light to come, with 310 Wh to spare."
}

test "it's pumped if there's enough for both" {
  tab = start_at(at(19), battery: 52, chores: waterworks)
  expect prompts(tab) == ["Switch on: Spring pump", "370 W until 20:00."]
  expect row(tab, "Filter") == "20:00–21:00"
  expect tonight(tab)[1] == "5 h of light to come, with 12 Wh to spare."
}

test "a filter that will leave the lamps short even so warns of it" {
  tab = start_at(at(19), battery: 40, chores: waterworks)
  expect rows(tab) == ["Spring pump: By hand", "Filter: After Spring pump"]
    and tonight(tab)[0] == covered
  expect listed(tab, "Has to wait")[2] == warning
  tab.click("Spring pump was done by hand")
  expect tonight(tab)[1] == "Only 4 h 26 min of the remaining 5 h. Have candles ready."
}

test "a purifier with no way by hand has its time after the water is carried, and so does the mill" {
  set_time_limit(120s)
  var chores = example.chores
  chores[example_id("UV purifier")].by_hand = ""
  var tab = start_at(at(6), sky: "Overcast", battery: 40, guests: 12, chores: chores)
  expect row(tab, "Spring pump") == "By hand"
  expect row(tab, "UV purifier") == "After Spring pump"
  expect row(tab, "Washing machine") == "Put off"
  expect row(tab, "Flour mill") == "6:00–6:30"
  expect_covered_until(edit tab, at(7), 30)
  tab.click("Spring pump was done by hand")
  expect row(tab, "UV purifier") == "7:15–8:45"
  expect_covered_until(edit tab, at(18), 15)
  expect row(tab, "UV purifier") == "Done"
}

// At 17:30 the battery is too low for the boiler's three hours.
test "nothing is kept back for a follower that will never run" {
  cooker = Chore {
    name: "Cooker",
    kind: :need,
    watts: 600,
    minutes: 30,
    window: hours(17, 19),
    by_hand: "Cook on the stove.",
  }

  boiler = Chore { ..follower("Boiler", 800), minutes: 180, is_cycle: true, window: hours(17, 22) }
  chores = [cooker, boiler, example_chore("Guests’ phones"), example_chore("Washing machine")]
  tab = start_at(at(6), sky: "Patchy cloud", battery: 45, chores: chores)
  expect rows(tab) == [
    "Cooker: 17:00–17:30",
    "Boiler: Not today",
    "Guests’ phones: 7:00–9:00",
    "Washing machine: 10:45–12:00",
  ]
  expect not listed(tab, "Has to wait").has(warning)
}
