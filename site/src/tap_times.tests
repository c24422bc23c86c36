// The page looks at its clock every five seconds, so a tap can come in a minute that it hasn't
// seen.
import test_tabs { open_blank_tab, wait }
import ./rules/fixtures { at }
import ./visits { zone }

with test_tabs

// Each has the minute that has just begun, the taps that came earlier, and the one that's made
// then.
const cases: List<(Int, List<Text>, Text)> = [
  (at(13), [], "Start the day"),
  (at(13), [], "Try a practice day"),
  (24 * 60, [], "Try a practice day"),
  (at(13), ["Start the day"], "Overcast"),
  (at(13), ["Start the day"], "One guest more"),
  (at(13), ["Start the day"], "Switch on Freezer"),
  (at(13), ["Start the day"], "Rice cooker was done by hand"),
  (at(13), ["Start the day", "Switch on Freezer", "More for Freezer"], "Pause, it’s off now"),
  (at(13), ["Start the day", "Overcast"], "Undo"),
  (at(13), ["Start the day"], "End the day"),
]

test "a tap saves just what it would on a page that has seen the time" {
  (minute, earlier, last) = each(cases)
  turn = Clock.now() + 1m * (minute - at(6))
  (behind, abreast) = (open_blank_tab(browser: "behind"), open_blank_tab(browser: "abreast"))
  wait(turn - 42s - Clock.now())
  for tab in [behind, abreast] {
    tab.set_time_zone(zone)
    tab.visit("/")
  }

  for label in earlier {
    for tab in [behind, abreast] { tab.click(label) }
    wait(1s)
  }

  // Both last looked two seconds before the minute turned, and will again three seconds after.
  wait(turn + 1s - Clock.now())
  before = behind.screen()
  behind.click(last)
  wait(5s)
  expect abreast.screen() != before
  abreast.click(last)
  expect behind.stored(:unsent, "lodge") == abreast.stored(:unsent, "lodge")

  // Any toasts have gone by then.
  wait(30s)
  expect behind.screen() == abreast.screen()
}
