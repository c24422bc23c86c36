// A report changes much of the page, and the controls that gave it have to stay under the finger.
import test_tabs { BoundingBox, BrowserTab, css, wait }
import ./phone { scroll_to_middle, start_on_phone }
import ./rules/fixtures { at }
import ./browsing

with test_tabs

// Taps the screen where that box was, whatever is there now.
fn tap_at(tab: BrowserTab, box: BoundingBox) {
  page = tab.bounding_box(css("body"))
  (x, y) = (box.x + box.width / 2.0, box.y + box.height / 2.0)
  tab.finger_down(css("body"), x - page.x, y - page.y)
  tab.finger_up()
}

fn count_in(tab: BrowserTab, taps: Int, apart: Duration) -> Text {
  plus = scroll_to_middle(tab, "One guest more")
  for _ in 0..taps {
    tap_at(tab, plus)
    wait(apart)
  }

  tab.texts(css(".scene p"))[0]
}

test "two taps in the same place count in two guests, and leave the sky clear" {
  (width, height) = each((390, 760), (360, 640))
  tab = start_on_phone(at(6), 45, width: width, height: height)
  expect count_in(tab, 2, each(1s, 300ms)) == "Clear · 8 guests · battery about 45%"
}

test "six count in six, though the lamps turn short on the way" {
  tab = start_on_phone(at(19), 40)
  expect browsing.tonight(tab)[0] == "Tonight’s lamps are covered"
  expect count_in(tab, 6, each(1s, 300ms)) == "Clear · 12 guests · battery about 40%"
  expect browsing.tonight(tab)[0] == "Tonight’s lamps will run short"
}
