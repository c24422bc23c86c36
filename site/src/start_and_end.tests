// The morning check, and how a real day starts and ends.
import test_tabs { BrowserTab, css }
import ./browsing { check, enter, left_on, load, next_day, open_at, return_at, row, start_at }
import ./rules/fixtures { at, unlinked }

with test_tabs

test "the morning's check survives a look at another screen" {
  tab = open_at(at(6))
  check(tab, "Overcast", 70, 3)
  tab.click("Power")
  expect tab.is_visible("The night’s reserve, for 3 guests")
  tab.click("Today")
  tab.click("Start the day")
  expect tab.is_visible("Overcast · 3 guests · battery about 70%")
}

test "the last minute to start a real day is 21:59" {
  var tab = open_at(at(21, minute: 59))
  expect tab.is_enabled("Start the day")
  return_at(edit tab, at(22))
  expect not tab.is_visible("Start the day")
}

test "a real day ends only when everything is off" {
  tab = start_at(at(7))
  tab.click("Switch on Freezer")
  expect tab.is_disabled("Switch everything off to end the day")
  for step in ["Undo", "Yes, it’s off", "End the day"] { tab.click(step) }
  expect tab.is_visible("Morning check")
}

test "a day ends by itself at midnight, and what it left undone is remembered" {
  var tab = start_at(at(17))
  tab.click("Switch on Freezer")
  expect row(tab, "Washing machine") == "Put off"

  return_at(edit tab, next_day + at(6))
  tab.click("Freezer is off")
  tab.click("Start the day")
  expect tab.texts(css(".draw")) == ["20 of 1,000 W"]
  tab.click("Chores")
  expect tab.texts(css(".chore:has(.warning) b")) == ["Washing machine", "Flour mill"]
}

// What was left on when a day ended

fn expect_no_day_to_start(tab: BrowserTab) {
  expect tab.is_disabled("Start the day") and tab.is_disabled("Try a practice day")
}

test "a pump that's left on is named next morning, and no day starts until it's off" {
  var tab = start_at(at(10))
  tab.click("Switch on Spring pump")
  return_at(edit tab, next_day + at(10))
  expect left_on(tab) == ["Spring pump"]
  expect_no_day_to_start(tab)

  tab.click("Spring pump is off")
  expect left_on(tab).is_empty()
  tab.click("Start the day")
  expect load(tab) == "20 of 1,000 W" and row(tab, "Spring pump") == "10:00–11:00"
}

// The device says that it's 10:00 on the next day, until its clock is put right.
test "what's on is remembered if the date goes back, and each is said to be off by itself" {
  var tab = open_at(at(22), chores: unlinked, hours_fast: 12)
  tab.click("Start the day")
  for chore in ["Spring pump", "UV purifier"] { tab.click("Switch on {chore}") }
  return_at(edit tab, at(22))
  expect left_on(tab) == ["Spring pump", "UV purifier"]

  tab.click("UV purifier is off")
  tab.reload()
  expect left_on(tab) == ["Spring pump"] and tab.is_disabled("Try a practice day")
}

test "what's left on still counts as on under Chores and Power" {
  var tab = start_at(at(10))
  tab.click("Switch on Spring pump")
  return_at(edit tab, next_day + at(10))
  tab.click("Chores")
  expect tab.is_disabled("Edit Spring pump") and tab.is_enabled("Edit Freezer")

  tab.click("Power")
  enter(tab, "Watt limit (W)", 389)
  expect tab.has_text(css(".toast"), "what’s on now would be over the watt limit")
}

test "a practice day leaves nothing on" {
  var tab = open_at(at(10))
  for step in ["Try a practice day", "Skip to 7:00", "Switch on Freezer"] { tab.click(step) }
  return_at(edit tab, next_day + at(10))
  expect left_on(tab).is_empty() and tab.is_enabled("Start the day")
}
