// Real days on which one chore follows another. Each has a clear sky and 6 guests.
import test_tabs { BrowserTab, css }
import ./browsing {
  check, choose, enter, listed, obey, prompts, return_at, row, rows, start_at, stay_until, tonight,
}
import ./rules/chore { Chore }
import ./rules/fixtures { at, example_chore, until_ten }

with test_tabs

const purifier_until_eight: List<Text> = [
  "Switch on: UV purifier",
  "60 W until 20:00. Once started, it must run to the end.",
]

test "the purifier comes after the pump, and can be marked as done but not brought forward" {
  tab = start_at(at(6), battery: 45)
  expect row(tab, "Spring pump") == "8:45–9:45"
  expect row(tab, "UV purifier") == "9:45–10:45"
  choose(tab, "UV purifier", "Do it now instead")
  expect tab.has_text(css(".toast"), "UV purifier can’t start yet")
  expect row(tab, "Spring pump") == "8:45–9:45"
  expect row(tab, "UV purifier") == "9:45–10:45"
  choose(tab, "UV purifier", "Mark as done")
  expect row(tab, "Spring pump") == "8:45–9:45"
  expect row(tab, "UV purifier") == "Done"
}

test "in the evening the purifier is prompted once the pump is tapped off" {
  var tab = start_at(at(19), battery: 70)
  expect prompts(tab) == ["Switch on: Spring pump", "370 W until 20:00."]
  expect row(tab, "UV purifier") == "20:00–21:00"
    and row(tab, "Guests’ phones") == "21:00–22:00, in part"
  expect tonight(tab)[1] == "5 h of light to come, with 620 Wh to spare."
  expect tonight(tab)[4] == "510 Wh"
  tab.click("Switch on Spring pump")

  return_at(edit tab, at(20))
  expect prompts(tab) == ["Switch off: Spring pump", "It has run for long enough."]
  tab.click("Spring pump is off")
  expect prompts(tab)
    == ["Switch on: UV purifier", "60 W until 21:00. Once started, it must run to the end."]
}

test "the purifier has to wait until the water has been carried" {
  tab = start_at(at(19), battery: 45)
  expect listed(tab, "By hand today")[0] == "Carry water from the spring."
  expect listed(tab, "Has to wait")[..2]
    == ["UV purifier", "After Spring pump. The chore that it follows comes first."]
  expect row(tab, "UV purifier") == "After Spring pump"
  tab.click("Spring pump was done by hand")
  expect prompts(tab) == purifier_until_eight and row(tab, "Guests’ phones") == "20:00–22:00"
  expect tonight(tab)[1] == "5 h of light to come, with 10 Wh to spare."
}

const filter = Chore {
  name: "Filter",
  kind: :need,
  watts: 100,
  minutes: 60,
  window: until_ten,
  after: 0,
}

test "a filter goes off when more guests give the pump more to do" {
  var tab = start_at(at(19), battery: 90, chores: [example_chore("Spring pump"), filter])
  expect rows(tab) == ["Spring pump: 19:00–20:00", "Filter: 20:00–21:00"]
  for minute in [at(20), at(20, minute: 30)] {
    obey(tab)
    return_at(edit tab, minute)
  }

  enter(tab, "Guests", 10)
  expect prompts(tab) == ["Switch off: Filter", "It goes on again at 20:50."]
  expect rows(tab) == ["Spring pump: 20:30–20:50", "Filter: 20:50–21:20"]
  expect tonight(tab)[1] == "3 h 30 min of light to come, with 1,186 Wh to spare."
}

test "the water is boiled if the pump leaves too little time for the purifier" {
  tab = start_at(at(20, minute: 30), battery: 90)
  expect prompts(tab) == ["Switch on: Spring pump", "370 W until 21:30."]
  expect listed(tab, "By hand today")[..2] == [
    "Boil the drinking water on the stove.",
    "In place of UV purifier. There isn’t enough time left for it.",
  ]
}

fn edit_chore(tab: BrowserTab, name: Str) {
  tab.click("Chores")
  tab.click("Edit {name}")
}

test "renaming the pump keeps its follower, removing it frees that, and Undo ties it again" {
  tab = start_at(at(19), battery: 70)
  edit_chore(tab, "Spring pump")
  tab.type("Name", "Tank pump")
  tab.click("Save")
  expect tab.texts(css(".badge.first")) == ["After Tank pump"]
  tab.reload()
  edit_chore(tab, "Tank pump")
  expect tab.texts(css(".badge.first")) == ["After Tank pump"]

  tab.click("Remove")
  expect tab.count(css(".badge.first")) == 0
  tab.click("Today")
  expect prompts(tab) == purifier_until_eight
  tab.click("Undo")
  expect row(tab, "Tank pump") == "19:00–20:00"
  expect row(tab, "UV purifier") == "20:00–21:00"
}

// It's too strong to be given any time.
const sauna = Chore { name: "Sauna", kind: :extra, watts: 2000, minutes: 60, window: until_ten }

test "a first that's skipped, marked as done or not needed counts as finished" {
  tab = start_at(at(19), battery: 90, chores: [sauna, filter])
  expect rows(tab) == ["Filter: After Sauna", "Sauna: Not today"]
  match each("Skip today", "Mark as done", "No guests") {
    "No guests" => check(tab, "Clear", 90, 0)
    item => choose(tab, "Sauna", item)
  }

  expect prompts(tab) == ["Switch on: Filter", "100 W until 20:00."]
}

test "a purifier that has started runs on when guests come, and its second cycle waits" {
  tab = start_at(at(19), battery: 90, chores: ["Spring pump", "UV purifier"].map(example_chore))
  choose(tab, "Spring pump", "Mark as done")
  tab.click("Switch on UV purifier")
  stay_until(at(19, minute: 50))
  for _ in 0..4 { tab.click("One guest more") }
  expect rows(tab) == ["Spring pump: 19:50–20:10", "UV purifier: On until 20:00, 20:10–21:00"]
  check(tab, "Clear", 38, 10)
  expect rows(tab)
    == ["Spring pump: By hand", "UV purifier: On until 20:00, then after Spring pump"]
}
