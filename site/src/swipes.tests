// Fingers on the sliders.
import test_tabs { BrowserTab, css }
import ./browsing { tonight }
import ./phone { start_on_phone }
import ./rules/fixtures { at }

with test_tabs

const battery = "input[type=range]"

test "a swipe up from the battery's track scrolls, and gives no reading" {
  tab = start_on_phone(at(19), 35)
  box = phone.scroll_to_middle(tab, css(battery))
  tab.finger_down(css(battery), box.width * 0.9, box.height / 2.0)
  tab.finger_move(css(battery), box.width * 0.9, -150.0)
  tab.finger_up()
  expect tab.bounding_box(css(battery)).y < box.y - 50.0
  expect tab.texts(css("output")) == ["35%"]
  expect tonight(tab)[1] == "Only 3 h 33 min of the remaining 5 h. Have candles ready."
}
