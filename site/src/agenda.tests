// The day's lists, and a chore's menu in them.
import test_tabs { css }
import ./browsing { choose, listed, prompts, return_at, row, start_at }
import ./rules/fixtures { at }

with test_tabs

test "what comes next is in order of time" {
  tab = start_at(at(6))
  next = listed(tab, "Next")
  expect next.size == 9 * 3
  expect next[..3] == ["7:00", "Freezer", "In 1 h, for 2 h 30 min"]
  expect next[6..12] == [
    "8:45",
    "Spring pump",
    "In 2 h 45 min, for 1 h",
    "9:45",
    "UV purifier",
    "In 3 h 45 min, for 1 h",
  ]
  expect listed(tab, "By hand today").is_empty() and listed(tab, "Has to wait").is_empty()
}

test "what's due now is under Next while something has to go off first" {
  var tab = start_at(at(19), battery: 70)
  tab.click("Switch on Spring pump")
  return_at(edit tab, at(20))
  expect prompts(tab)[0] == "Switch off: Spring pump"
  expect listed(tab, "Next") == [
    "20:00",
    "UV purifier",
    "After the switching off, for 1 h",
    "21:00",
    "Guests’ phones",
    "In 1 h, for 1 h",
  ]
}

test "a need that the watt limit has no room for is done by hand, and says so" {
  tab = start_at(at(12, minute: 18), battery: 90)
  expect listed(tab, "By hand today") == [
    "Cook the dal bhat on the wood stove.",
    "In place of Rice cooker. Other chores fill the watt limit.",
  ]
}

test "on a poor day, the extras wait until the water has been fetched by hand" {
  tab = start_at(at(6), sky: "Rain or snow", battery: 30)
  expect listed(tab, "By hand today")[..2] == [
    "Carry water from the spring.",
    "In place of Spring pump. The battery is being saved for tonight.",
  ]
  expect listed(tab, "Has to wait")[2..4]
    == ["Guests’ phones", "After the water. Drinking water comes first."]
  tab.click("Spring pump was done by hand")
  expect row(tab, "Guests’ phones") == "After the water"
  expect row(tab, "Shower heater") == "After the water"
  tab.click("UV purifier was done by hand")
  expect row(tab, "Guests’ phones") == "Not today"
  expect row(tab, "Shower heater") == "By hand"
  expect tab.is_enabled("Shower heater was done by hand")
  expect listed(tab, "Off the list") == ["Spring pump", "Done", "UV purifier", "Done"]
}

test "an extra that's done by hand waits for the pump too, and a part says what's missing" {
  tab = start_at(at(6), sky: "Overcast", battery: 45)
  expect tab.is_disabled("Shower heater was done by hand")
  expect tab.is_visible("Wait until the drinking water is ready.")
  expect listed(tab, "Has to wait")[..5] == [
    "Guests’ phones",
    "7 min short. The battery is being saved for tonight.",
    "Washing machine",
    "Put off. The battery is being saved for tonight.",
    "Or by hand: Wash the sheets at the tap.",
  ]
}

// The shower heater's hours end at 17:00.
test "an extra whose hours are over says so, though there's still water to fetch" {
  tab = start_at(at(17), sky: "Rain or snow", battery: 30)
  expect row(tab, "Guests’ phones") == "After the water"
  expect row(tab, "Shower heater") == "By hand"
  expect listed(tab, "By hand today")
    .has("In place of Shower heater. There isn’t enough time left for it.")
  expect tab.is_disabled("Shower heater was done by hand")
}

test "a chore can be skipped and brought back, but drinking water can't" {
  tab = start_at(at(6))
  tab.click("More for Flour mill")
  expect tab.is_visible("Skip today")
  tab.click("Skip today")
  expect row(tab, "Flour mill") == "Skipped"
  tab.click("Bring back Flour mill")
  expect row(tab, "Flour mill") == "9:45–10:15"
  tab.click("More for Spring pump")
  expect tab.is_visible("Mark as done") and not tab.is_visible("Skip today")
}

test "a chore can be brought forward, but an extra can't go ahead of the water" {
  tab = start_at(at(6))
  choose(tab, "Washing machine", "Do it now instead")
  expect prompts(tab)
    == ["Switch on: Washing machine", "450 W until 7:15. Once started, it must run to the end."]
  expect tab.texts(css(".revision li")) == ["Washing machine 12:15–13:30 → 6:00–7:15"]

  choose(tab, "Guests’ phones", "Do it now instead")
  expect tab.has_text(css(".toast"), "Guests’ phones can’t start yet")
  expect row(tab, "Guests’ phones") == "10:45–12:45"
}
