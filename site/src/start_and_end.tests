// The morning check, and how a real day starts and ends.
import test_tabs { css }
import ./browsing { check, next_day, open_at, return_at, row, start_at }
import ./rules/fixtures { at }

with test_tabs

test "the morning's check survives a look at another screen" {
  tab = open_at(at(6))
  check(tab, "Overcast", 70, 3)
  tab.click("Power")
  expect tab.is_visible("The night’s reserve, for 3 guests")
  tab.click("Today")
  tab.click("Start the day")
  expect tab.is_visible("Overcast · 3 guests · battery about 70%")
}

test "the last minute to start a real day is 21:59" {
  var tab = open_at(at(21, minute: 59))
  expect tab.is_enabled("Start the day")
  return_at(edit tab, at(22))
  expect not tab.is_visible("Start the day")
}

test "a real day ends only when everything is off" {
  tab = start_at(at(7))
  tab.click("Switch on Freezer")
  expect tab.is_disabled("Switch everything off to end the day")
  for step in ["Undo", "Yes, it’s off", "End the day"] { tab.click(step) }
  expect tab.is_visible("Morning check")
}

test "a day ends by itself at midnight, and what it left undone is remembered" {
  var tab = start_at(at(17))
  tab.click("Switch on Freezer")
  expect row(tab, "Washing machine") == "Put off"

  return_at(edit tab, next_day + at(6))
  tab.click("Freezer is off")
  tab.click("Start the day")
  expect tab.texts(css(".draw")) == ["20 of 1,000 W"]
  tab.click("Chores")
  expect tab.texts(css(".chore:has(.warning) b")) == ["Washing machine", "Flour mill"]
}
