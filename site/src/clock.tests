// A device whose clock goes back. It's an hour earlier in UTC than where these days start.
import test_tabs { BrowserTab, css, wait }
import ./browsing { load, open_at_ten, open_in, start_at_ten }

with test_tabs

fn set_clock_back(tab: BrowserTab) -> BrowserTab {
  tab.close()
  open_in("UTC")
}

fn time_shown(tab: BrowserTab) -> List<Text> { tab.texts(css(".scene h2")) }

// The notices that are just above Now.
fn notices(tab: BrowserTab) -> List<Text> { tab.texts(css(".alert:has(+ .now)")) }

test "the page says that the device's clock is behind, until it reaches the latest tap" {
  var tab = start_at_ten()
  tab.click("Switch on Spring pump")
  wait(30m)
  tab.click("Switch on Freezer")
  expect notices(tab).is_empty()

  tab = set_clock_back(tab)
  expect time_shown(tab) == ["10:30"] and load(tab) == "510 of 1,000 W"
  expect notices(tab) == [
    "This device’s clock is behind: it says 9:30, but the latest tap was at 10:30. The day waits there until it catches up, so prompts will come late.",
  ]
  wait(59m + 30s)
  expect time_shown(tab) == ["10:30"] and notices(tab).size == 1
  wait(30s)
  expect time_shown(tab) == ["10:30"] and notices(tab).is_empty()
}

test "an Undo counts as a tap" {
  var tab = start_at_ten()
  tab.click("Overcast")
  wait(30m)
  tab.click("Undo")
  tab = set_clock_back(tab)
  expect time_shown(tab) == ["10:30"] and notices(tab).size == 1
}

test "a practice day may be ahead of the device's clock" {
  tab = open_in("America/Bogota")
  tab.click("Try a practice day")
  expect time_shown(tab) == ["6:00"] and notices(tab).is_empty()
}

// The first tab looks at its clock at 10:00:58, and the second is tapped three seconds later.
test "another tab's tap isn't taken for a clock that's behind" {
  (ten, other) = (Clock.now(), start_at_ten())
  wait(ten + 53s - Clock.now())
  tab = open_at_ten()
  wait(ten + 61s - Clock.now())
  expect time_shown(tab) == ["10:00"]
  other.click("Switch on Freezer")
  expect time_shown(tab) == ["10:01"] and notices(tab).is_empty()
}
