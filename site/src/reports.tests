// Reports of the sky, the battery and the guests, and the revision that they bring.
import test_tabs { css }
import ./browsing {
  check, choose, enter, listed, open_now, prompts, revision, row, rows, start_at, stay_until,
  tonight,
}
import ./rules/fixtures { at, unlinked }

with test_tabs

test "when a storm arrives, the page says what has changed" {
  tab = start_at(at(6))
  tab.click("Rain or snow")
  expect revision(tab)[0] == "The plan has been revised."
  expect revision(tab).has("Washing machine 12:15–13:30 → Put off")
  tab.click("Clear")
  expect revision(tab) == ["The plan still holds."]
  tab.click("Dismiss the revision")
  expect revision(tab).is_empty()
}

test "a report that revises the plan and leaves the lamps short says both" {
  tab = start_at(at(6))
  check(tab, "Rain or snow", 30, 6)
  expect revision(tab)[..2] == ["The lamps will now run short.", "The plan has been revised."]
}

test "more trekkers need more water, so an extra that's on is switched off" {
  tab = start_at(at(6))
  for chore in ["Spring pump", "UV purifier"] { choose(tab, chore, "Mark as done") }
  choose(tab, "Guests’ phones", "Do it now instead")
  tab.click("Switch on Guests’ phones")
  for _ in 0..4 { tab.click("One guest more") }
  expect prompts(tab)[0] == "Switch off: Guests’ phones"
  expect revision(tab).any(line => line.starts_with("Spring pump Done → "))
  expect tonight(tab)[3] == "45%"

  // Four more guests take 20 minutes of pumping, and a whole cycle of the purifier.
  next = listed(tab, "Next")
  expect next[(next.find("Spring pump") else panic("no pump")) + 1].ends_with("for 20 min")
  expect next[(next.find("UV purifier") else panic("no purifier")) + 1].ends_with("for 50 min")
}

test "the extras aren't needed until the first guest comes" {
  tab = start_at(at(6), guests: 0)
  lists =
    ["By hand today", "Next", "Has to wait", "Off the list"].flat_map(title => listed(tab, title))
  expect lists.has("Spring pump")
  for extra in ["Guests’ phones", "Shower heater"] {
    expect row(tab, extra) == "Not needed" and not lists.has(extra)
  }

  expect tonight(tab)[1] == "6 h of light, with 2,269 Wh to spare."
  tab.click("One guest more")
  expect revision(tab).has("Guests’ phones Not needed → 10:30–11:40")
  expect revision(tab).has("Shower heater Not needed → 11:45–12:08")
}

test "a low reading stops what can pause, and lets a cycle finish" {
  tab = start_at(at(6), chores: unlinked)
  stay_until(at(7, minute: 15))
  tab.click("Switch on UV purifier")
  tab.click("Switch on Freezer")
  tab.click("Rain or snow")
  enter(tab, "Battery reading", 15)
  expect tab.texts(css("output")) == ["15%"]
  expect prompts(tab)[0] == "Switch off: Freezer"
  expect row(tab, "UV purifier") == "On until 8:15"
    and tab.texts(css(".running b")) == ["UV purifier"]
}

test "a number of guests that makes no sense changes nothing" {
  tab = start_at(at(6))
  for typed in ["-3", "many", "61", ""] {
    tab.type("Guests", typed)
    tab.press("tab")
    expect revision(tab).is_empty() and tonight(tab)[3] == "42%"
  }
}

test "a revision goes when another tab changes the chores" {
  tab = start_at(at(6))
  tab.click("Overcast")
  other = open_now()
  other.click("Chores")
  other.click("Add a chore")
  other.type("Name", "Kettle")
  other.type("Watts", "100")
  other.type("Minutes a day", "5")
  other.click("Save")
  expect revision(tab).is_empty() and rows(tab).size == 10
}
