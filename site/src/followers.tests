// Days on which a chore waits for another. Setting one to follow another is in chores.tests.
import test_tabs { BrowserTab, css }
import ./browsing {
  check, choose, enter, listed, minute_now, obey, prompts, return_at, row, rows, start_at,
  stay_until, tonight,
}
import ./rules/chore { Chore }
import ./rules/example
import ./rules/fixtures { at, example_chore, example_id, hours, until_ten }

with test_tabs

// A need that follows the first chore in the list, and may use the reserve.
fn follower(name: Str, watts: Int) -> Chore {
  Chore { name, kind: :need, watts, minutes: 60, window: until_ten, after: 0 }
}

const filter = follower("Filter", 100)
const waterworks: List<Chore> = [example_chore("Spring pump"), filter]

// When a follower runs

const purifier_until_eight: List<Text> = [
  "Switch on: UV purifier",
  "60 W until 20:00. Once started, it must run to the end.",
]

test "the purifier comes after the pump, and can be marked as done but not brought forward" {
  tab = start_at(at(6), battery: 45)
  expect row(tab, "Spring pump") == "8:45–9:45"
  expect row(tab, "UV purifier") == "9:45–10:45"
  choose(tab, "UV purifier", "Do it now instead")
  expect tab.has_text(css(".toast"), "UV purifier can’t start yet")
  expect row(tab, "Spring pump") == "8:45–9:45"
  expect row(tab, "UV purifier") == "9:45–10:45"
  choose(tab, "UV purifier", "Mark as done")
  expect row(tab, "Spring pump") == "8:45–9:45"
  expect row(tab, "UV purifier") == "Done"
}

test "in the evening the purifier is prompted once the pump is tapped off" {
  var tab = start_at(at(19), battery: 70)
  expect prompts(tab) == ["Switch on: Spring pump", "370 W until 20:00."]
  expect row(tab, "UV purifier") == "20:00–21:00"
    and row(tab, "Guests’ phones") == "21:00–22:00, in part"
  expect tonight(tab)[1] == "5 h of light to come, with 620 Wh to spare."
  expect tonight(tab)[4] == "510 Wh"
  tab.click("Switch on Spring pump")

  return_at(edit tab, at(20))
  expect prompts(tab) == ["Switch off: Spring pump", "It has run for long enough."]
  tab.click("Spring pump is off")
  expect prompts(tab)
    == ["Switch on: UV purifier", "60 W until 21:00. Once started, it must run to the end."]
}

test "the purifier has to wait until the water has been carried" {
  tab = start_at(at(19), battery: 45)
  expect listed(tab, "By hand today")[0] == "Carry water from the spring."
  expect listed(tab, "Has to wait")[..2]
    == ["UV purifier", "After Spring pump. The chore that it follows comes first."]
  expect row(tab, "UV purifier") == "After Spring pump"
  tab.click("Spring pump was done by hand")
  expect prompts(tab) == purifier_until_eight and row(tab, "Guests’ phones") == "20:00–22:00"
  expect tonight(tab)[1] == "5 h of light to come, with 10 Wh to spare."
}

test "a filter goes off when more guests give the pump more to do" {
  var tab = start_at(at(19), battery: 90, chores: waterworks)
  expect rows(tab) == ["Spring pump: 19:00–20:00", "Filter: 20:00–21:00"]
  for minute in [at(20), at(20, minute: 30)] {
    obey(tab)
    return_at(edit tab, minute)
  }

  enter(tab, "Guests", 10)
  expect prompts(tab) == ["Switch off: Filter", "It goes on again at 20:50."]
  expect rows(tab) == ["Spring pump: 20:30–20:50", "Filter: 20:50–21:20"]
  expect tonight(tab)[1] == "3 h 30 min of light to come, with 1,186 Wh to spare."
}

test "the water is boiled if the pump leaves too little time for the purifier" {
  tab = start_at(at(20, minute: 30), battery: 90)
  expect prompts(tab) == ["Switch on: Spring pump", "370 W until 21:30."]
  expect listed(tab, "By hand today")[..2] == [
    "Boil the drinking water on the stove.",
    "In place of UV purifier. There isn’t enough time left for it.",
  ]
}

// It's too strong to be given any time.
const sauna = Chore { name: "Sauna", kind: :extra, watts: 2000, minutes: 60, window: until_ten }

test "a first that's skipped, marked as done or not needed counts as finished" {
  tab = start_at(at(19), battery: 90, chores: [sauna, filter])
  expect rows(tab) == ["Filter: After Sauna", "Sauna: Not today"]
  match each("Skip today", "Mark as done", "No guests") {
    "No guests" => check(tab, "Clear", 90, 0)
    item => choose(tab, "Sauna", item)
  }

  expect prompts(tab) == ["Switch on: Filter", "100 W until 20:00."]
}

test "a purifier that has started runs on when guests come, and its second cycle waits" {
  tab = start_at(at(19), battery: 90, chores: ["Spring pump", "UV purifier"].map(example_chore))
  choose(tab, "Spring pump", "Mark as done")
  tab.click("Switch on UV purifier")
  stay_until(at(19, minute: 50))
  for _ in 0..4 { tab.click("One guest more") }
  expect rows(tab) == ["Spring pump: 19:50–20:10", "UV purifier: On until 20:00, 20:10–21:00"]
  check(tab, "Clear", 38, 10)
  expect rows(tab)
    == ["Spring pump: By hand", "UV purifier: On until 20:00, then after Spring pump"]
}

fn edit_chore(tab: BrowserTab, name: Str) {
  tab.click("Chores")
  tab.click("Edit {name}")
}

test "renaming the pump keeps its follower, removing it frees that, and Undo ties it again" {
  tab = start_at(at(19), battery: 70)
  edit_chore(tab, "Spring pump")
  tab.type("Name", "Tank pump")
  tab.click("Save")
  expect tab.texts(css(".badge.first")) == ["After Tank pump"]
  tab.reload()
  edit_chore(tab, "Tank pump")
  expect tab.texts(css(".badge.first")) == ["After Tank pump"]

  tab.click("Remove")
  expect tab.count(css(".badge.first")) == 0
  tab.click("Today")
  expect prompts(tab) == purifier_until_eight
  tab.click("Undo")
  expect row(tab, "Tank pump") == "19:00–20:00"
  expect row(tab, "UV purifier") == "20:00–21:00"
}

// What's kept back while the water is carried

test "the mill isn't offered the power of the purifier and the phones" {
  (hour, times, spare) =
    each((6, ["12:15–13:15", "13:15–15:15"], 128), (9, ["9:30–10:30", "14:00–16:00"], 90))
  var tab = start_at(at(hour), sky: "Rain or snow", battery: 50)
  expect row(tab, "Spring pump") == "By hand"
  expect row(tab, "UV purifier") == "After Spring pump"
  expect row(tab, "Flour mill") == "Put off"
  obey(tab)

  return_at(edit tab, at(hour, minute: 30))
  tab.click("Spring pump was done by hand")
  expect [row(tab, "UV purifier"), row(tab, "Guests’ phones")] == times
  expect tonight(tab)[1] == "6 h of light, with {spare} Wh to spare."
}

// A follower that may take the reserve

const warning = "Once the chore that it follows is finished, it may run and leave the lamps short."
const covered = "Tonight’s lamps are covered"

const washing = Chore { ..example_chore("Washing machine"), window: until_ten }
const laundry: List<Chore> = [washing, follower("Spin dryer", 300)]

fn expect_covered_until(edit tab: BrowserTab, end: Int, every_minutes: Int) {
  while minute_now() < end {
    obey(tab)
    expect tonight(tab)[0] == covered
    return_at(edit tab, minute_now() + every_minutes)
  }

  expect tonight(tab)[0] == covered
}

test "the washing isn't prompted if its dryer would then take the night's light" {
  set_time_limit(120s)
  var tab = start_at(at(19), battery: each(55, 62), chores: laundry)
  expect prompts(tab) == ["The sun has gone, so the battery is for the lamps now."]
  expect rows(tab) == ["Spin dryer: After Washing machine", "Washing machine: Put off"]
  expect not listed(tab, "Has to wait").has(warning)
  expect_covered_until(edit tab, at(22), 5)
}

test "it is if there's enough for both" {
  tab = start_at(at(19), battery: 63, chores: laundry)
  expect prompts(tab)
    == ["Switch on: Washing machine", "450 W until 20:15. Once started, it must run to the end."]
  expect row(tab, "Spin dryer") == "20:15–21:15"
  expect tonight(tab)[1] == "5 h of light to come, with 15 Wh to spare."
}

test "the water is carried if the pump and its filter would make the night shorter" {
  tab = start_at(at(19), battery: 50, chores: waterworks)
  expect rows(tab) == ["Spring pump: By hand", "Filter: After Spring pump"]
  expect listed(tab, "Has to wait")
    == ["Filter", "After Spring pump. The chore that it follows comes first."]
  tab.click("Spring pump was done by hand")
  expect prompts(tab) == ["Switch on: Filter", "100 W until 20:00."]
  expect tonight(tab)[1] == "5 h of light to come, with 310 Wh to spare."
}

test "it's pumped if there's enough for both" {
  tab = start_at(at(19), battery: 52, chores: waterworks)
  expect prompts(tab) == ["Switch on: Spring pump", "370 W until 20:00."]
  expect row(tab, "Filter") == "20:00–21:00"
  expect tonight(tab)[1] == "5 h of light to come, with 12 Wh to spare."
}

test "a filter that will leave the lamps short even so warns of it" {
  tab = start_at(at(19), battery: 40, chores: waterworks)
  expect rows(tab) == ["Spring pump: By hand", "Filter: After Spring pump"]
    and tonight(tab)[0] == covered
  expect listed(tab, "Has to wait")[2] == warning
  tab.click("Spring pump was done by hand")
  expect tonight(tab)[1] == "Only 4 h 26 min of the remaining 5 h. Have candles ready."
}

test "a purifier with no way by hand has its time after the water is carried, and so does the mill" {
  set_time_limit(120s)
  var chores = example.chores
  chores[example_id("UV purifier")].by_hand = ""
  var tab = start_at(at(6), sky: "Overcast", battery: 40, guests: 12, chores: chores)
  expect row(tab, "Spring pump") == "By hand"
  expect row(tab, "UV purifier") == "After Spring pump"
  expect row(tab, "Washing machine") == "Put off"
  expect row(tab, "Flour mill") == "6:00–6:30"
  expect_covered_until(edit tab, at(7), 30)
  tab.click("Spring pump was done by hand")
  expect row(tab, "UV purifier") == "7:15–8:45"
  expect_covered_until(edit tab, at(18), 15)
  expect row(tab, "UV purifier") == "Done"
}

// At 17:30 the battery is too low for the boiler's three hours.
test "nothing is kept back for a follower that will never run" {
  cooker = Chore {
    name: "Cooker",
    kind: :need,
    watts: 600,
    minutes: 30,
    window: hours(17, 19),
    by_hand: "Cook on the stove.",
  }

  boiler = Chore { ..follower("Boiler", 800), minutes: 180, is_cycle: true, window: hours(17, 22) }
  chores = [cooker, boiler, example_chore("Guests’ phones"), example_chore("Washing machine")]
  tab = start_at(at(6), sky: "Patchy cloud", battery: 45, chores: chores)
  expect rows(tab) == [
    "Cooker: 17:00–17:30",
    "Boiler: Not today",
    "Guests’ phones: 7:00–9:00",
    "Washing machine: 10:45–12:00",
  ]
  expect not listed(tab, "Has to wait").has(warning)
}

test "a follower whose first is put off gives no warning, and runs if that's marked as done" {
  var chores = example.chores
  chores[example_id("Freezer")].after = example_id("Flour mill")
  tab = start_at(at(13), battery: 40, guests: 3, chores: chores)
  expect row(tab, "Flour mill") == "Put off" and row(tab, "Freezer") == "After Flour mill"
  expect row(tab, "Shower heater") == "14:30–15:09" and not tab.is_visible(warning)
  expect tonight(tab)[1] == "6 h of light, with 323 Wh to spare."

  choose(tab, "Flour mill", "Mark as done")
  expect row(tab, "Freezer") == "13:00–15:30" and row(tab, "Shower heater") == "15:30–16:09"
  expect tonight(tab)[1] == "6 h of light, with 36 Wh to spare."
}

test "a follower that has its time warns under Next that it may leave the lamps short" {
  var chores = example.chores
  for name in ["Spring pump", "UV purifier"] { chores[example_id(name)].by_hand = "" }
  tab = start_at(at(15), sky: "Overcast", battery: 36, chores: chores)
  expect row(tab, "Spring pump") == "15:00–16:00"
  expect listed(tab, "Next")[..4] == ["16:00", "UV purifier", "In 1 h, for 1 h", warning]
  expect tonight(tab)[1] == "Nothing is left for them. Have candles ready."
}
