// Steps that the page tests share.
import json
import test_tabs { BrowserTab, css, open_blank_tab, wait }
import ./rules/chore { Chore }
import ./rules/example
import ./rules/fixtures { unlinked }
import ./rules/lodge { Lodge }
import ./rules/units { Span, dusk }

// A test's clock starts at 9:00 UTC, so the time zone picks the time of day.
pub fn open_in(zone: Str) -> BrowserTab {
  tab = open_blank_tab()
  tab.set_time_zone(zone)
  tab.visit("/")
  tab
}

pub fn open_at_dawn() -> BrowserTab { open_in("America/Sao_Paulo") }

// It's 22:00 there.
pub fn open_at_night() -> BrowserTab { open_in("Pacific/Tongatapu") }

// Replaces the lodge with the example, but with no chore's hours going past dusk.
pub fn end_hours_by_dusk(tab: BrowserTab) {
  chores = example.chores.map(chore => Chore {
    ..chore,
    window: Span { ..chore.window, to: min(dusk, chore.window.to) },
  })

  tab.store(:unsent, "lodge", json.encode(Lodge(example.solar, chores)))
}

// Replaces the lodge with the example, but with a purifier that doesn't wait for the pump.
pub fn unlink(tab: BrowserTab) {
  tab.store(:unsent, "lodge", json.encode(Lodge(example.solar, unlinked)))
}

pub fn check(tab: BrowserTab, sky: Str, battery: Int, guests: Int) {
  tab.click(sky)
  tab.type(css("input[type=range]"), "{battery}")
  tab.type("Guests", "{guests}")
  tab.press("enter")
}

pub fn tonight(tab: BrowserTab) -> List<Text> { tab.texts(css(".tonight :is(h2, p, dd)")) }

// What each chore's row in the timeline says.
pub fn rows(tab: BrowserTab) -> List<Text> { tab.texts(css(".timeline li small")) }

// What the latest reports are said to have changed.
pub fn revision(tab: BrowserTab) -> List<Text> { tab.texts(css(".revision :is(h3, li)")) }

// The title and the detail of each prompt, or else what's shown in their place.
pub fn prompts(tab: BrowserTab) -> List<Text> { tab.texts(css(".prompts :is(h3, p)")) }

pub fn start_day(sky: Str, battery: Int) -> BrowserTab {
  tab = open_at_dawn()
  check(tab, sky, battery, 6)
  tab.click("Start the day")
  tab
}

pub fn start_clear_day(is_unlinked: Bool = false) -> BrowserTab {
  tab = open_at_dawn()
  if is_unlinked { unlink(tab) }
  tab.click("Start the day")
  tab
}

// The times, titles and notes in one of the day's lists.
pub fn listed(tab: BrowserTab, title: Str) -> List<Text> {
  tab.texts(css("section[aria-label='{title}'] li :is(time, b, small)"))
}

pub fn choose(tab: BrowserTab, chore: Str, item: Str) {
  tab.click("More for {chore}")
  tab.click(item)
}

// At seven the sun clears the ridge, and the freezer and the radio are prompted.
pub fn open_at_seven() -> BrowserTab { open_in("America/Noronha") }

pub fn start_at_seven() -> BrowserTab {
  tab = open_at_seven()
  tab.click("Start the day")
  tab
}

// At ten the pump is prompted, and so is a purifier that doesn't wait for it.
pub fn open_at_ten() -> BrowserTab { open_in("Africa/Lagos") }

pub fn start_at_ten(is_unlinked: Bool = false) -> BrowserTab {
  tab = open_at_ten()
  if is_unlinked { unlink(tab) }
  tab.click("Start the day")

  // The page looks at its clock every five seconds.
  wait(6s)
  tab
}

// The title of the question that's being asked, if there is one.
pub fn question(tab: BrowserTab) -> List<Text> { tab.texts(css("dialog h2")) }

pub fn load(tab: BrowserTab) -> Text { tab.texts(css(".draw")).join("") }
