// The page looks at its clock every five seconds, so a tap can come in a minute that it hasn't
// seen.
import test_tabs { wait }
import ./browsing { next_day, open_now, wait_until }
import ./rules/fixtures { at }

with test_tabs

// Each has the minute that has just begun, the taps that came earlier, and the one that's made
// then.
const cases: List<(Int, List<Text>, Text)> = [
  (at(13), [], "Start the day"),
  (at(13), [], "Try a practice day"),
  (next_day, [], "Try a practice day"),
  (at(13), ["Start the day"], "Overcast"),
  (at(13), ["Start the day"], "One guest more"),
  (at(13), ["Start the day"], "Switch on Freezer"),
  (at(13), ["Start the day"], "Rice cooker was done by hand"),
  (at(13), ["Start the day", "Switch on Freezer", "More for Freezer"], "Pause, it’s off now"),
  (at(13), ["Start the day", "Overcast"], "Undo"),
  (at(13), ["Start the day"], "End the day"),
]

test "a tap saves just what it would on a page that has seen the time" {
  (minute, earlier, last) = each(cases)
  wait_until(minute - 1, second: 18)
  (behind, abreast) = (open_now(browser: "behind"), open_now(browser: "abreast"))
  for label in earlier {
    for tab in [behind, abreast] { tab.click(label) }
    wait(1s)
  }

  // Both last looked two seconds before the minute turned, and will again three seconds after.
  wait_until(minute, second: 1)
  before = behind.screen()
  behind.click(last)
  wait(5s)
  expect abreast.screen() != before
  abreast.click(last)
  expect behind.stored(:unsent, "lodge") == abreast.stored(:unsent, "lodge")

  // Any toasts have gone by then.
  wait(30s)
  expect behind.screen() == abreast.screen()
}
