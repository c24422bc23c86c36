// A report changes much of the page, and the controls that gave it have to stay under the finger.
import random
import test_tabs { BoundingBox, BrowserTab, css, wait }
import ./browsing { open_at, phone, read_meter, scroll_to, start_at, tonight }
import ./rules/example
import ./rules/fixtures { at }
import ./rules/sun { Sky }

with test_tabs

// Taps the screen where that box was, whichever control is there now.
fn tap_at(tab: BrowserTab, box: BoundingBox) {
  panel = tab.bounding_box(css(".controls"))
  (x, y) = (box.x + box.width / 2.0, box.y + box.height / 2.0)
  tab.finger_down(css(".controls"), x - panel.x, y - panel.y)
  tab.finger_up()
}

fn count_in(tab: BrowserTab, taps: Int, apart: Duration) -> Text {
  plus = scroll_to(tab, "One guest more")
  for _ in 0..taps {
    tap_at(tab, plus)
    wait(apart)
  }

  tab.texts(css(".scene p"))[0]
}

test "two taps in the same place count in two guests, and leave the sky clear" {
  tab = start_at(at(6), touch_screen: each(phone, (360, 640)))
  expect count_in(tab, 2, each(1s, 300ms)) == "Clear · 8 guests · battery about 45%"
}

test "six count in six, though the lamps turn short on the way" {
  tab = start_at(at(19), battery: 40, touch_screen: phone)
  expect tonight(tab)[0] == "Tonight’s lamps are covered"
  expect count_in(tab, 6, each(1s, 300ms)) == "Clear · 12 guests · battery about 40%"
  expect tonight(tab)[0] == "Tonight’s lamps will run short"
}

const controls = ".controls :is(button, input)"

fn give_any_report(tab: BrowserTab, edit rng: random.Rng) {
  match rng.below(4) {
    0 => tap_at(tab, tab.bounding_box(Sky.all[rng.below(5)].label))
    1 => tap_at(
      tab,
      tab.bounding_box(if rng.chance(0.7) { "One guest more" } else { "One guest fewer" }),
    )
    else => {
      tab.type(css("input[type=range]"), "{[5, 30, 45, 100][rng.below(4)]}")
      tab.press("enter")
    }
  }
}

// With few chores, the page is short enough to run out of room to scroll.
test "no report moves a control, on any screen, at any hour and however the page is scrolled" {
  set_time_limit(120s)
  (width, height) = each((390, 760), (360, 640), (820, 1180), (1280, 800))
  (minute, count) = each((at(6), 9), (at(12), 2), (at(19), 9), (at(19), 1))
  var rng = random.new(width + minute + count)
  tab = open_at(minute, chores: example.chores[..count], touch_screen: (width, height))
  tab.click(if width == 360 and count < 9 { "Try a practice day" } else { "Start the day" })
  for y in [height - 280, height / 2, 110] {
    wait(1s)
    _ = scroll_to(tab, css(".controls"), y: F64(y))
    before = tab.bounding_boxes(css(controls))
    for _ in 0..5 {
      give_any_report(tab, edit rng)
      wait(100ms)
      for index, box in tab.bounding_boxes(css(controls)) {
        expect (box.x - before[index].x).abs() < 1.0 and (box.y - before[index].y).abs() < 1.0
        expect box.width == before[index].width
      }
    }
  }
}

fn gap_above_controls(tab: BrowserTab) -> F64 {
  above = tab.bounding_box(css("section.now"))
  tab.bounding_box(css("section:has(.controls)")).y - above.y - above.height
}

// The warning above Now goes, and the page is too near its top to scroll back by as much.
test "a gap that holds the controls goes with the revision, or with a look at another screen" {
  tab = start_at(at(19), battery: 30, chores: [], touch_screen: (820, 1180))
  usual = gap_above_controls(tab)
  read_meter(tab, 90)
  wait(100ms)
  expect gap_above_controls(tab) > usual + 50.0
  if each(true, false) {
    tab.click("Dismiss the revision")
  } else {
    for screen in ["Power", "Today"] { tab.click(screen) }
  }

  expect (gap_above_controls(tab) - usual).abs() < 1.0
}
