// Every screen fits a small phone. The chart has its own tests of that, in timeline.tests.
import test_tabs { css }
import ./browsing { left_on, next_day, open_at, question, return_at }
import ./rules/fixtures { at }

with test_tabs

test "every screen fits a small phone" {
  tab = open_at(at(6))
  tab.resize(340, 700)
  for step in [
    "Rain or snow", "Try a practice day", "Clear", "Skip to 7:00", "Power", "Chores", "Add a chore",
  ] {
    tab.click(step)
    expect not tab.overflows_horizontally(css("html"))
  }
}

test "the longest words that the form takes still fit a small phone" {
  tab = open_at(at(6))
  tab.resize(340, 700)
  tab.click("Chores")
  for index, name in ["Spring pump", "Freezer", "Flour mill"] {
    tab.click("Edit {name}")
    tab.type("Name", "{index}".pad_start(40, fill: 'W'))
    if name != "Freezer" { tab.type("How to do it by hand", "W".repeat(80)) }
    tab.click("Save")
  }

  for step in ["Chores", "Today", "Try a practice day", "Skip to 7:00", "Rain or snow"] {
    tab.click(step)
    expect not tab.overflows_horizontally(css("html"))
  }
}

test "the longest name still fits a small phone when it's asked about or left on" {
  var tab = open_at(at(10))
  name = "W".repeat(40)
  for step in ["Chores", "Edit Spring pump"] { tab.click(step) }
  tab.type("Name", name)
  tab.click("Save")
  tab.resize(340, 700)
  for step in ["Today", "Start the day", "Switch on {name}", "Undo"] { tab.click(step) }
  expect question(tab) == ["Is {name} off?"] and not tab.overflows_horizontally(css("dialog"))

  return_at(edit tab, next_day + at(10))
  tab.resize(340, 700)
  expect left_on(tab) == [name] and not tab.overflows_horizontally(css("html"))
}
