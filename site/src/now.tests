// The prompts under Now, and the scene above them.
import test_tabs { css }
import ./browsing { open_at, points, prompts, row, start_at, stay_until }
import ./rules/fixtures { at, unlinked }

with test_tabs

test "prompts follow the device's clock, and the load follows the switches" {
  tab = start_at(at(6))
  expect prompts(tab) == ["No switch to touch until 7:00."]
  stay_until(at(7))
  expect prompts(tab) == [
    "Switch on: Freezer",
    "120 W until 9:30.",
    "Switch on: Radio and torches",
    "40 W until 9:00.",
  ]
  tab.click("Switch on Freezer")
  tab.click("Switch on Radio and torches")
  expect tab.texts(css(".draw")) == ["180 of 1,000 W"]
  expect prompts(tab) == ["No switch to touch until 8:45."]
  tab.reload()
  expect tab.texts(css(".running small")) == ["On until 9:30", "On until 9:00"]
}

test "a cycle that's started late still gets its whole time, and is switched off first" {
  tab = start_at(at(6), chores: unlinked)
  stay_until(at(7, minute: 22))
  tab.click("Switch on UV purifier")
  expect tab.texts(css(".running small")) == ["On until 8:22 · don’t interrupt"]
  stay_until(at(8, minute: 21))
  expect not tab.is_visible("UV purifier is off")
  expect tab.attribute(css("progress"), "max") == "60"
  expect tab.attribute(css("progress"), "value") == "59"
  expect tab.attribute(css("meter"), "value") == "80"
  expect tab.count(css(".bar.past")) == 1
  stay_until(at(8, minute: 22))
  expect prompts(tab)
    == ["Switch off: UV purifier", "Its time is up. Let it finish first, if it hasn’t yet."]
  stay_until(at(8, minute: 32))
  tab.click("UV purifier went off at 8:22")
  expect points(tab, ".load.kind-water").join(" ").contains("442,-80 502,-80 502,0")
  expect row(tab, "UV purifier") == "Done" and tab.texts(css(".draw")) == ["20 of 1,000 W"]
}

test "the scene shows the time, the sky and the battery" {
  tab = open_at(at(6))
  tab.click("Start the day")
  expect tab.texts(css(".scene :is(h2, p)")) == ["6:00", "Clear · 6 guests · battery about 45%"]
  expect tab.count(css(".scene.twilight.clear")) == 1
  tab.click("Rain or snow")
  stay_until(at(7))
  expect tab.texts(css(".scene :is(h2, p)"))
    == ["7:00", "Rain or snow · 6 guests · battery about 44%"]
  expect tab.count(css(".scene.day.storm")) == 1
}

test "a double tap answers one prompt, and not the one that takes its place" {
  tab = start_at(at(7))
  first = tab.bounding_box("Switch on Freezer")
  tab.double_click("Switch on Freezer")
  expect tab.bounding_box("Switch on Radio and torches").overlaps(first)
  expect tab.texts(css(".running b")) == ["Freezer"]
}

test "a chore that can pause is switched off when it has had its time" {
  tab = open_at(at(7))
  tab.click("Try a practice day")
  tab.click("Skip to 7:00")
  tab.click("Switch on Radio and torches")
  while not tab.is_visible("Radio and torches is off") {
    tab.click(css(".practice button:nth-child(2)"))
  }

  expect tab.is_visible("Practice day, 9:00")
  expect prompts(tab) == ["Switch off: Radio and torches", "It has run for long enough."]
}
