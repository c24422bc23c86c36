// Steps for the page tests that come back at other hours of one day.
import json
import test_tabs { BrowserTab, css, wait }
import ./browsing { check, open_in }
import ./rules/chore { Chore }
import ./rules/example
import ./rules/fixtures { at }
import ./rules/lodge { Lodge }

// A test's clock starts at 6:00 there.
pub const zone = "America/Sao_Paulo"

// `minute` is the time of day.
pub data Visit { tab: BrowserTab, minute: Int }

pub fn open_at(minute: Int, chores: [Chore]) -> Visit {
  var visit = Visit { tab: open_in(zone), minute: at(6) }
  visit.tab.store(:unsent, "lodge", json.encode(Lodge(example.solar, chores)))
  visit.return_at(minute)
  visit
}

pub fn start_at(
  minute: Int,
  chores: [Chore],
  battery: Int,
  sky: Str = "Clear",
  guests: Int = 6,
) -> Visit {
  visit = open_at(minute, chores)
  check(visit.tab, sky, battery, guests)
  visit.tab.click("Start the day")
  visit
}

// Closing the page meanwhile saves drawing every minute.
pub fn Visit.return_at(edit self, minute: Int) {
  @tab.close()
  wait(1m * (minute - @minute))
  (@tab, @minute) = (open_in(zone), minute)
}

// The first button of the first prompt does what it asks.
pub fn obey(tab: BrowserTab) {
  while tab.count(css(".prompt")) > 0 {
    tab.click(css(".prompt:first-child button.primary"))
    wait(1s)
  }
}
