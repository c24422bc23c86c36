import test_tabs { BrowserTab, css, wait }
import ./browsing { open_in, prompts }

with test_tabs

fn open_at_five() -> BrowserTab { open_in("Asia/Singapore") }

// The example lodge has a clear sky, 45% and 6 guests.
fn start_at_five() -> BrowserTab {
  tab = open_at_five()
  tab.click("Start the day")
  return tab
}

// Closing the page meanwhile saves drawing every minute.
fn come_back(tab: BrowserTab, after: Duration) -> BrowserTab {
  tab.close()
  wait(after)
  open_at_five()
}

fn enter(tab: BrowserTab, field: Str, number: Int) {
  tab.type(field, "{number}")
  tab.press("tab")
}

fn read_meter(tab: BrowserTab, percent: Int) { enter(tab, "Battery reading", percent) }

// The time, the verdict and its reason, and then the battery and what's still needed.
fn evening(tab: BrowserTab) -> List<Text> { tab.texts(css(".scene h2, .tonight :is(h2, p, dd)")) }

test "a freezer that's left on after dusk runs the lamps short" {
  var tab = start_at_five()
  tab.click("Switch on Freezer")
  tab = come_back(tab, 1h)
  read_meter(tab, 45)
  tab = come_back(tab, 2h)
  expect evening(tab) == [
    "20:00",
    "Tonight’s lamps will run short",
    "Only 2 h 40 min of the remaining 4 h. Have candles ready.",
    "32% 1,160 Wh",
    "36% 1,280 Wh",
  ]
  expect prompts(tab)[0] == "Switch off: Freezer"
}

test "a late reading has to cover only the rest of the night" {
  tab = come_back(start_at_five(), 5h)
  read_meter(tab, 36)
  expect evening(tab) == [
    "22:00",
    "Tonight’s lamps are covered",
    "2 h of light to come, with 236 Wh to spare.",
    "36% 1,296 Wh",
    "30% 1,060 Wh",
  ]
}
