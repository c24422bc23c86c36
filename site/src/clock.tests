// The device's clock, and the minute that a tap counts from.
import test_tabs { BrowserTab, css, wait }
import ./browsing {
  choose, listed, load, minute_now, next_day, open_at, open_now, prompts, return_at, start_at,
  stay_until, wait_until,
}
import ./rules/fixtures { at }

with test_tabs

// A clock that goes back

fn set_clock_back_an_hour(edit tab: BrowserTab) {
  return_at(edit tab, minute_now(), hours_fast: -1)
}

fn time_shown(tab: BrowserTab) -> List<Text> { tab.texts(css(".scene h2")) }

// The notices that are just above Now.
fn notices(tab: BrowserTab) -> List<Text> { tab.texts(css(".alert:has(+ .now)")) }

test "the page says that the device's clock is behind, until it reaches the latest tap" {
  var tab = start_at(at(10))
  tab.click("Switch on Spring pump")
  stay_until(at(10, minute: 30))
  tab.click("Switch on Freezer")
  expect notices(tab).is_empty()

  set_clock_back_an_hour(edit tab)
  expect time_shown(tab) == ["10:30"] and load(tab) == "510 of 1,000 W"
  expect notices(tab) == [
    "This device’s clock is behind: it says 9:30, but the latest tap was at 10:30. The day waits there until it catches up, so prompts will come late.",
  ]
  wait(59m + 30s)
  expect time_shown(tab) == ["10:30"] and notices(tab).size == 1
  wait(30s)
  expect time_shown(tab) == ["10:30"] and notices(tab).is_empty()
}

test "an Undo counts as a tap" {
  var tab = start_at(at(10))
  tab.click("Overcast")
  stay_until(at(10, minute: 30))
  tab.click("Undo")
  set_clock_back_an_hour(edit tab)
  expect time_shown(tab) == ["10:30"] and notices(tab).size == 1
}

test "a practice day may be ahead of the device's clock" {
  tab = open_at(at(4))
  tab.click("Try a practice day")
  expect time_shown(tab) == ["6:00"] and notices(tab).is_empty()
}

// The first tab looks at its clock at 10:00:58, and the second is tapped three seconds later.
test "another tab's tap isn't taken for a clock that's behind" {
  other = start_at(at(10))
  wait_until(at(10), second: 53)
  tab = open_now()
  wait_until(at(10, minute: 1), second: 1)
  expect time_shown(tab) == ["10:00"]
  other.click("Switch on Freezer")
  expect time_shown(tab) == ["10:01"] and notices(tab).is_empty()
}

// A tap in a minute that the page hasn't seen, since it looks at its clock every five seconds

// Each has the minute that has just begun, the taps that came earlier, and the one that's made
// then.
const cases: List<(Int, List<Text>, Text)> = [
  (at(13), [], "Start the day"),
  (at(13), [], "Try a practice day"),
  (next_day, [], "Try a practice day"),
  (at(13), ["Start the day"], "Overcast"),
  (at(13), ["Start the day"], "One guest more"),
  (at(13), ["Start the day"], "Switch on Freezer"),
  (at(13), ["Start the day"], "Rice cooker was done by hand"),
  (at(13), ["Start the day", "Switch on Freezer", "More for Freezer"], "Pause, it’s off now"),
  (at(13), ["Start the day", "Overcast"], "Undo"),
  (at(13), ["Start the day"], "End the day"),
]

test "a tap saves just what it would on a page that has seen the time" {
  (minute, earlier, last) = each(cases)
  wait_until(minute - 1, second: 18)
  (behind, abreast) = (open_now(browser: "behind"), open_now(browser: "abreast"))
  for label in earlier {
    for tab in [behind, abreast] { tab.click(label) }
    wait(1s)
  }

  // Both last looked two seconds before the minute turned, and will again three seconds after.
  wait_until(minute, second: 1)
  before = behind.screen()
  behind.click(last)
  wait(5s)
  expect abreast.screen() != before
  abreast.click(last)
  expect behind.stored(:unsent, "lodge") == abreast.stored(:unsent, "lodge")

  // Any toasts have gone by then.
  wait(30s)
  expect behind.screen() == abreast.screen()
}

// The page looks at its clock at 21:00:58, and next at 21:01:03.
test "a prompt that the new minute has withdrawn is refused, and the page says so" {
  wait_until(at(21), second: 3)
  tab = start_at(at(21), battery: 90)
  choose(tab, "Spring pump", "Mark as done")
  wait_until(at(21, minute: 1), second: 1)
  expect time_shown(tab) == ["21:00"]
  expect prompts(tab)
    == ["Switch on: UV purifier", "60 W until 22:00. Once started, it must run to the end."]

  tab.click("Switch on UV purifier")
  expect tab.is_visible("The plan has just changed, so leave UV purifier off.")
  expect load(tab) == "110 of 1,000 W"
  expect listed(tab, "By hand today")[..2] == [
    "Boil the drinking water on the stove.",
    "In place of UV purifier. There isn’t enough time left for it.",
  ]
}
