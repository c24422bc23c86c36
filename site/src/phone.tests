// Steps for the page tests on a touch screen.
import test_tabs { BoundingBox, BrowserTab, css, open_blank_tab, wait }
import ./browsing { check }
import ./rules/fixtures { at }
import ./visits

pub fn open_on_phone(minute: Int, width: Int = 390, height: Int = 760) -> BrowserTab {
  tab = open_blank_tab()
  tab.set_time_zone(visits.zone)
  tab.add_touch_screen()
  tab.resize(width, height)
  wait(1m * (minute - at(6)))
  tab.visit("/")
  tab
}

pub fn start_on_phone(
  minute: Int,
  battery: Int,
  width: Int = 390,
  height: Int = 760,
) -> BrowserTab {
  tab = open_on_phone(minute, width: width, height: height)
  check(tab, "Clear", battery, 6)
  tab.click("Start the day")
  wait(1s)
  tab
}

// Returns where the target then is.
pub fn scroll_to(tab: BrowserTab, target: Str, y: F64) -> BoundingBox {
  tab.hover(target)
  tab.scroll_by(target, 0.0, tab.bounding_box(target).y - y)
  tab.bounding_box(target)
}

pub fn scroll_to_middle(tab: BrowserTab, target: Str) -> BoundingBox {
  scroll_to(tab, target, 350.0)
}
