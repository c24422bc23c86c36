import test_tabs { css }
import ./browsing { open_at, start_at }
import ./rules/fixtures { at }

with test_tabs

test "every screen fits a small phone" {
  tab = open_at(at(6))
  tab.resize(340, 700)
  for step in [
    "Rain or snow", "Try a practice day", "Clear", "Skip to 7:00", "Power", "Chores", "Add a chore",
  ] {
    tab.click(step)
    expect not tab.overflows_horizontally(css("html"))
  }
}

test "the longest words that the form takes still fit a small phone" {
  tab = open_at(at(6))
  tab.resize(340, 700)
  tab.click("Chores")
  for index, name in ["Spring pump", "Freezer", "Flour mill"] {
    tab.click("Edit {name}")
    tab.type("Name", "{index}".pad_start(40, fill: 'W'))
    if name != "Freezer" { tab.type("How to do it by hand", "W".repeat(80)) }
    tab.click("Save")
  }

  for step in ["Chores", "Today", "Try a practice day", "Skip to 7:00", "Rain or snow"] {
    tab.click(step)
    expect not tab.overflows_horizontally(css("html"))
  }
}

test "random taps never break the page" {
  set_time_limit(120s)
  start_at(at(7)).run_random_steps(150)
}
