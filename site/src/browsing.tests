// Steps that the page tests share. A time is in minutes since the first day's midnight.
import json
import test_tabs { BoundingBox, BrowserTab, css, open_blank_tab, wait }
import time
import ./rules/chore { Chore }
import ./rules/example
import ./rules/lodge { Lodge }

// The clock

// A test's clock starts just after this, and each tab is in the time zone where it's midnight.
const midnight = time.parse("2027-03-01T09:00:00Z") else panic("it's a time")
const hours_behind_utc = 9

pub const next_day = 24 * 60

fn seconds_gone() -> Int { (Clock.now() - midnight).ms() / 1000 }

pub fn minute_now() -> Int { seconds_gone() / 60 }

pub fn wait_until(minute: Int, second: Int = 0) {
  expect minute >= minute_now()

  // A wait before any tab has been opened would count twice on the page's clock.
  if seconds_gone() == 0 { open_blank_tab().close() }
  wait(1s * max(0, minute * 60 + second - seconds_gone()))
}

// This is for a page that's open, which looks at its clock every five seconds.
pub fn stay_until(minute: Int) { wait_until(minute, second: 6) }

// Opening the page

// A width and a height.
pub type ScreenSize = (Int, Int)

pub const phone: ScreenSize = (390, 760)

// Opens a tab on whatever is saved. `hours_fast` is for a device whose clock is wrong.
pub fn open_now(
  touch_screen: ScreenSize? = none,
  hours_fast: Int = 0,
  browser: Str = "tab",
) -> BrowserTab {
  tab = open_blank_tab(browser: browser)
  behind = hours_behind_utc - hours_fast
  tab.set_time_zone(if behind < 0 { "Etc/GMT{behind}" } else { "Etc/GMT+{behind}" })
  if touch_screen is some((width, height)) {
    tab.add_touch_screen()
    tab.resize(width, height)
  }

  tab.visit("/")
  tab
}

// Opens the morning check. The lodge has the example's power system, and with the example's chores
// nothing is saved yet.
pub fn open_at(
  minute: Int,
  chores: [Chore] = example.chores,
  touch_screen: ScreenSize? = none,
  hours_fast: Int = 0,
) -> BrowserTab {
  wait_until(minute)
  tab = open_now(touch_screen: touch_screen, hours_fast: hours_fast)
  if chores != example.chores {
    tab.store(:unsent, "lodge", json.encode(Lodge(example.solar, chores)))
  }

  tab
}

// Starts a real day.
pub fn start_at(
  minute: Int,
  sky: Str = "Clear",
  battery: Int = 45,
  guests: Int = 6,
  chores: [Chore] = example.chores,
  touch_screen: ScreenSize? = none,
) -> BrowserTab {
  tab = open_at(minute, chores: chores, touch_screen: touch_screen)
  check(tab, sky, battery, guests)
  tab.click("Start the day")

  // The page would take a finger's quicker next tap for a double one.
  if touch_screen is not none { wait(1s) }
  tab
}

// Closing the page meanwhile saves drawing every minute, and forgets what could be undone.
pub fn return_at(edit tab: BrowserTab, minute: Int, hours_fast: Int = 0) {
  tab.close()
  wait_until(minute)
  tab = open_now(hours_fast: hours_fast)
}

// Using it

// Gives the sky, the battery's reading and the guests.
pub fn check(tab: BrowserTab, sky: Str, battery: Int, guests: Int) {
  tab.click(sky)
  tab.type(css("input[type=range]"), "{battery}")
  tab.type("Guests", "{guests}")
  tab.press("enter")
}

pub fn enter(tab: BrowserTab, field: Str, number: Int) {
  tab.type(field, "{number}")
  tab.press("tab")
}

pub fn read_meter(tab: BrowserTab, percent: Int) { enter(tab, "Battery reading", percent) }

pub fn choose(tab: BrowserTab, chore: Str, item: Str) {
  tab.click("More for {chore}")
  tab.click(item)
}

// The first button of the first prompt does what it asks.
pub fn obey(tab: BrowserTab) {
  while tab.count(css(".prompt")) > 0 {
    tab.click(css(".prompt:first-child button.primary"))
    wait(1s)
  }
}

// Returns where the target then is. It goes to the middle of a phone, unless `y` is given.
pub fn scroll_to(tab: BrowserTab, target: Str, y: F64 = 350.0) -> BoundingBox {
  tab.hover(target)
  tab.scroll_by(target, 0.0, tab.bounding_box(target).y - y)
  tab.bounding_box(target)
}

// Reading it

pub fn tonight(tab: BrowserTab) -> List<Text> { tab.texts(css(".tonight :is(h2, p, dd)")) }

// The time, the verdict and its reason, and then the battery and what's still needed.
pub fn evening(tab: BrowserTab) -> List<Text> {
  tab.texts(css(".scene h2, .tonight :is(h2, p, dd)"))
}

// The chores in the chart, from the top.
pub fn charted(tab: BrowserTab) -> List<Text> { tab.texts(css(".timeline li b")) }

// Each one's name, and what its row says.
pub fn rows(tab: BrowserTab) -> List<Text> {
  (names, notes) = (charted(tab), tab.texts(css(".timeline li small")))
  List.filled_by(notes.size, index => "{names[index]}: {notes[index]}")
}

// What that chore's row says.
pub fn row(tab: BrowserTab, chore: Str) -> Text {
  index = charted(tab).find(chore) else panic("the chart has no {chore}")
  tab.texts(css(".timeline li small"))[index]
}

// What the latest reports are said to have changed.
pub fn revision(tab: BrowserTab) -> List<Text> { tab.texts(css(".revision :is(h3, li)")) }

// The title and the detail of each prompt, or else what's shown in their place.
pub fn prompts(tab: BrowserTab) -> List<Text> { tab.texts(css(".prompts :is(h3, p)")) }

// The times, titles and notes in one of the day's lists.
pub fn listed(tab: BrowserTab, title: Str) -> List<Text> {
  tab.texts(css("section[aria-label='{title}'] li :is(time, b, small)"))
}

// The title of the question that's being asked, if there is one.
pub fn question(tab: BrowserTab) -> List<Text> { tab.texts(css("dialog h2")) }

pub fn load(tab: BrowserTab) -> Text { tab.texts(css(".draw")).join("") }

// What the morning check says is still on.
pub fn left_on(tab: BrowserTab) -> List<Text> { tab.texts(css(".left-on b")) }

// The points of a shape in one of the charts.
pub fn points(tab: BrowserTab, shape: Str) -> List<Text> {
  outline = tab.attribute(css(shape), "points") else panic("{shape} has no points")
  outline.words().map(point => Text(point))
}
