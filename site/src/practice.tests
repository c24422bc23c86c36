import test_tabs { css, wait }
import ./browsing { open_at, prompts, row, rows, start_at, tonight }
import ./rules/fixtures { at }

with test_tabs

test "from 22:00 there's only practice, whose clock moves by hand" {
  tab = open_at(at(22))
  expect not tab.is_visible("Start the day") and row(tab, "Spring pump") == "8:45–9:45"
  tab.click("Try a practice day")
  wait(5m)
  expect tab.is_visible("Practice day, 6:00")
  tab.click("Skip to 7:00")
  expect prompts(tab)[0] == "Switch on: Freezer"
  tab.click("Switch on Freezer")
  tab.click("End practice")
  expect tab.is_visible("Morning check") and row(tab, "Freezer") == "7:00–9:30"
}

test "a played day does every chore, and can be paused and undone" {
  set_time_limit(120s)
  tab = open_at(at(6))
  tab.click("Try a practice day")
  tab.click("Play")
  wait(1100ms)
  tab.click("Pause")
  wait(5s)
  expect tab.is_visible("Practice day, 6:30")

  tab.click("Play")
  wait(40s)
  expect tab.is_visible("Practice day, 22:00") and rows(tab).all(line => line.ends_with(": Done"))
  expect prompts(tab) == ["The sun has gone, so the battery is for the lamps now."]
  expect tab.texts(css(".hour")).last() == "22:00" and tab.count(css(".bar.past")) == 9

  // The battery had 3,589 Wh at dusk, and the lamps and standby take 110 W.
  expect tonight(tab)[2] == "87% 3,149 Wh"
  tab.click("Undo")
  expect tab.is_visible("Practice day, 6:30")
}

test "a real day ends only when everything is off" {
  tab = start_at(at(7))
  tab.click("Switch on Freezer")
  expect tab.is_disabled("Switch everything off to end the day")
  for step in ["Undo", "Yes, it’s off", "End the day"] { tab.click(step) }
  expect tab.is_visible("Morning check")
}
