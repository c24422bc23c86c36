// Chores that are paused, break off or finish early, and the second cycle that late guests are
// owed.
import test_tabs { BrowserTab, css }
import ./browsing { check, choose, listed, load, prompts, return_at, row, start_at, stay_until }
import ./rules/fixtures { at, unlinked }

with test_tabs

fn menu_of(tab: BrowserTab, chore: Str) -> List<Text> {
  tab.click("More for {chore}")
  items = tab.texts(css("[role=menuitem]"))
  tab.press("escape")
  items
}

test "a paused pump is owed the rest of its minutes, and the extras wait for them" {
  tab = start_at(at(10), chores: unlinked)
  for chore in ["Spring pump", "UV purifier"] { tab.click("Switch on {chore}") }
  stay_until(at(10, minute: 1))
  expect menu_of(tab, "Spring pump") == ["Pause, it’s off now", "It finished early, and is off"]
  choose(tab, "Spring pump", "Pause, it’s off now")
  expect load(tab) == "80 of 1,000 W" and row(tab, "Spring pump") == "10:01–11:00"

  stay_until(at(11))
  tab.click("UV purifier is off")
  stay_until(at(12, minute: 30))
  expect row(tab, "Spring pump") == "12:30–13:29"
  expect row(tab, "UV purifier") == "Done" and prompts(tab).has("Switch on: Spring pump")
  for extra in ["Guests’ phones", "Shower heater"] {
    expect not prompts(tab).has("Switch on: {extra}")
  }
}

test "a cycle that broke off is owed to every guest, and one that finished early to the late ones" {
  (choice, times) =
    each(("It broke off", "10:10–11:20"), ("It finished early, and is off", "10:10–10:50"))
  tab = start_at(at(10), chores: unlinked)
  tab.click("Switch on UV purifier")
  stay_until(at(10, minute: 5))
  for _ in 0..2 { tab.click("One guest more") }
  expect menu_of(tab, "UV purifier") == ["It broke off", "It finished early, and is off"]
  stay_until(at(10, minute: 10))
  choose(tab, "UV purifier", choice)
  expect load(tab) == "20 of 1,000 W" and row(tab, "UV purifier") == times
  expect tab.count(css(".bar.past")) == 1
}

test "a cycle can be said to have broken off once its time is up" {
  tab = start_at(at(10), chores: unlinked)
  tab.click("Switch on UV purifier")
  stay_until(at(11, minute: 10))
  tab.click("UV purifier broke off")
  expect load(tab) == "20 of 1,000 W" and row(tab, "UV purifier") == "11:10–12:10"
}

test "a second cycle that broke off leaves the first one counted" {
  tab = start_at(at(10), chores: unlinked)
  tab.click("Switch on UV purifier")
  stay_until(at(11))
  tab.click("UV purifier is off")
  for _ in 0..2 { tab.click("One guest more") }
  tab.click("Switch on UV purifier")
  stay_until(at(11, minute: 10))
  choose(tab, "UV purifier", "It broke off")
  expect row(tab, "UV purifier") == "11:10–11:50"
}

test "a chore that finishes early isn't prompted again" {
  tab = start_at(at(6), chores: unlinked)
  stay_until(at(7, minute: 15))
  tab.click("Switch on UV purifier")
  stay_until(at(7, minute: 25))
  choose(tab, "UV purifier", "It finished early, and is off")
  expect row(tab, "UV purifier") == "Done" and not prompts(tab).has("Switch on: UV purifier")
}

test "guests who come during a cycle still get theirs if it finishes early" {
  tab = start_at(at(6), chores: unlinked)
  stay_until(at(7, minute: 15))
  tab.click("Switch on UV purifier")
  for _ in 0..2 { tab.click("One guest more") }
  choose(tab, "UV purifier", "It finished early, and is off")
  expect prompts(tab)[..2]
    == ["Switch on: UV purifier", "60 W until 7:55. Once started, it must run to the end."]
}

test "a second cycle that gets no power is said to be by hand while the first still runs" {
  var tab = start_at(at(6), chores: unlinked)
  stay_until(at(7, minute: 15))
  tab.click("Switch on UV purifier")
  check(tab, "Rain or snow", 25, 6)
  tab.click("Dismiss the revision")
  tab.click("One guest more")
  expect tab.texts(css(".revision li"))
    == ["UV purifier On until 8:15 → On until 8:15, then by hand"]
  expect listed(tab, "By hand today")[2..5] == [
    "Boil the drinking water on the stove.",
    "In place of UV purifier. The battery is being saved for tonight.",
    "This is for the guests who came after its cycle began.",
  ]
  expect tab.is_disabled("UV purifier was done by hand")

  return_at(edit tab, at(8, minute: 15))
  expect prompts(tab)[0] == "Switch off: UV purifier" and row(tab, "UV purifier") == "By hand"
  tab.click("Clear")
  expect row(tab, "UV purifier") == "8:15–8:50"
}
