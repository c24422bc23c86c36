// Fingers on the sliders.
import test_tabs { BrowserTab, css, wait }
import ./browsing { open_at, phone, scroll_to, start_at, tonight }
import ./rules/fixtures { at }

with test_tabs

const battery = "input[type=range]"

test "a swipe up from the battery's track scrolls, and gives no reading" {
  tab = start_at(at(19), battery: 35, touch_screen: phone)
  box = scroll_to(tab, css(battery))
  tab.finger_down(css(battery), box.width * 0.9, box.height / 2.0)
  tab.finger_move(css(battery), box.width * 0.9, -150.0)
  tab.finger_up()
  expect tab.bounding_box(css(battery)).y < box.y - 50.0
  expect tab.texts(css("output")) == ["35%"]
  expect tonight(tab)[1] == "Only 3 h 33 min of the remaining 5 h. Have candles ready."
}

const from_hour = "input[aria-label='From hour']"
const until_hour = "input[aria-label='Until hour']"

type Screen = morning | day | power | form

// Returns the screen's sliders. Counting them means that one which is added later has to be listed.
fn go_to(tab: BrowserTab, screen: Screen) -> List<Text> {
  match screen {
    :morning => {}
    :day => tab.click("Start the day")
    :power => tab.click("Power")
    :form => for label in ["Chores", "Edit Freezer"] { tab.click(label) }
  }

  wait(1s)
  sliders: List<Text> = if screen is :morning | :day { [battery] } else { [from_hour, until_hour] }
  expect tab.count(css("input[type=range]")) == sliders.size
  sliders
}

// All that the page shows or has saved.
fn everything(tab: BrowserTab) -> (Text, Text?) { (tab.screen(), tab.stored(:unsent, "lodge")) }

// Each is a finger's path from where it lands. The last sets off sideways before it turns up.
const strokes: List<List<(F64, F64)>> = [
  [],
  [(0.0, -120.0)],
  [(25.0, 120.0)],
  [(-40.0, -90.0), (-120.0, -100.0)],
  [(7.0, -1.0), (9.0, -120.0)],
]

test "no swipe that scrolls, and no tap, changes a slider, wherever on it the finger lands" {
  set_time_limit(120s)
  tab = open_at(at(19), touch_screen: phone)
  for slider in go_to(tab, each(Screen.all)).map(selector => css(selector)) {
    before = everything(tab)
    for share in [0.03, 0.2, 0.44, 0.7, 0.97] {
      for stroke in strokes {
        box = scroll_to(tab, slider)
        (x, y) = (box.x + box.width * share, box.y + box.height / 2.0)
        tab.finger_down(slider, x - box.x, y - box.y)
        for (right, down) in stroke {
          now = tab.bounding_box(slider)
          tab.finger_move(slider, (x + right).clamp(5.0, 385.0) - now.x, y + down - now.y)
        }

        tab.finger_up()
        expect everything(tab) == before
      }
    }
  }
}

test "a sideways drag, the mouse and the keys set every slider, even just after a swipe" {
  set_time_limit(120s)
  tab = open_at(at(19), touch_screen: phone)
  slider = css(go_to(tab, each(Screen.all))[0])
  for way in ["finger", "mouse", "keys"] {
    box = scroll_to(tab, slider)
    tab.finger_down(slider, box.width * 0.9, box.height / 2.0)
    tab.finger_move(slider, box.width * 0.9, 80.0)
    tab.finger_up()
    wait(1s)

    before = tab.screen()
    match way {
      "finger" => drag(tab, slider, box.width * 0.2, box.width * 0.7)
      "mouse" => {
        tab.point_at(slider, box.width * 0.3, box.height / 2.0)
        tab.pointer_down()
        tab.pointer_up()
      }
      else => tab.press_in(slider, "right")
    }

    expect tab.screen() != before
  }
}

fn drag(tab: BrowserTab, slider: Str, from: F64, to: F64) {
  middle = tab.bounding_box(slider).height / 2.0
  tab.finger_down(slider, from, middle)
  tab.finger_move(slider, to, middle + 4.0)
  tab.finger_up()
}

test "dragging the battery's thumb to 60% gives that reading" {
  tab = start_at(at(19), battery: 35, touch_screen: phone)

  // The thumb is 16 pixels wide.
  travel = scroll_to(tab, css(battery)).width - 16.0
  drag(tab, css(battery), 8.0 + travel * 0.35, 8.0 + travel * 0.6)
  tab.reload()
  expect tab.texts(css(".scene p")) == ["Clear · 6 guests · battery about 60%"]
}
