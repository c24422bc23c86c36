import test_tabs { TabStorageArea, css }
import ./browsing { check, next_day, open_at, return_at, row, start_at, tonight }
import ./rules/fixtures { at }

with test_tabs

// The storm gives 677 Wh. Standby, the freezer and the radio take 620 Wh, and charging loses 26 Wh.
// From 1,080 Wh that leaves 1,111 Wh, which is 151 Wh for 90 W of lamps after the floor and
// standby.
test "a stormy morning warns that the lamps will run short" {
  tab = open_at(at(6))
  check(tab, "Rain or snow", 30, 6)
  expect tonight(tab) == [
    "Tonight’s lamps will run short",
    "Only 1 h 40 min of the usual 6 h. Have candles ready.",
    "30%",
    "42%",
  ]
}

test "the reserve grows with the guests, who can't be fewer than none" {
  tab = open_at(at(6))
  check(tab, "Clear", 90, 0)
  expect tab.is_disabled("One guest fewer") and tonight(tab)[3] == "37%"
  for _ in 0..12 { tab.click("One guest more") }
  expect tab.value("Guests") == "12" and tonight(tab)[3] == "47%"
  expect tonight(tab)[0] == "Tonight’s lamps are covered"
}

test "a day ends by itself at midnight, and what it left undone is remembered" {
  var tab = start_at(at(17))
  tab.click("Switch on Freezer")
  expect row(tab, "Washing machine") == "Put off"

  return_at(edit tab, next_day + at(6))
  tab.click("Freezer is off")
  tab.click("Start the day")
  expect tab.texts(css(".draw")) == ["20 of 1,000 W"]
  tab.click("Chores")
  expect tab.texts(css(".chore:has(.warning) b")) == ["Washing machine", "Flour mill"]
}

test "the morning's check survives a look at another screen" {
  tab = open_at(at(6))
  check(tab, "Overcast", 70, 3)
  tab.click("Power")
  expect tab.is_visible("The night’s reserve, for 3 guests")
  tab.click("Today")
  tab.click("Start the day")
  expect tab.is_visible("Overcast · 3 guests · battery about 70%")
}

test "saved data that's damaged is reported" {
  area = each(TabStorageArea.unsent, TabStorageArea.local)
  tab = if area == :unsent { start_at(at(7)) } else { open_at(at(6)) }
  notice = "What was saved here couldn’t be read, so check the lodge under Chores and Power."
  expect not tab.is_visible(notice)
  tab.store(area, "lodge", `{"system":`)
  tab.reload()
  expect tab.is_visible(notice) and tab.is_visible("Morning check")
  tab.click("Start the day")
  expect not tab.is_visible(notice)
}

// slow/killed_browser.py tries that with a real one.
test "all that's saved is in the area that outlasts a killed browser" {
  tab = start_at(at(7))
  expect tab.stored_keys(:unsent) == ["lodge"] and tab.stored_keys(:local).is_empty()
}

test "a tap that can't be saved is reported, and still counts while the page is open" {
  tab = start_at(at(7))
  tab.set_storage_full(true)
  for chore in ["Freezer", "Radio and torches"] { tab.click("Switch on {chore}") }
  expect tab.is_visible("Your changes couldn't be saved on this device.")
  expect tab.texts(css(".draw")) == ["180 of 1,000 W"]
}

test "every screen fits a small phone" {
  tab = open_at(at(6))
  tab.resize(340, 700)
  for step in [
    "Rain or snow", "Try a practice day", "Clear", "Skip to 7:00", "Power", "Chores", "Add a chore",
  ] {
    tab.click(step)
    expect not tab.overflows_horizontally(css("html"))
  }
}

test "the longest words that the form takes still fit a small phone" {
  tab = open_at(at(6))
  tab.resize(340, 700)
  tab.click("Chores")
  for index, name in ["Spring pump", "Freezer", "Flour mill"] {
    tab.click("Edit {name}")
    tab.type("Name", "{index}".pad_start(40, fill: 'W'))
    if name != "Freezer" { tab.type("How to do it by hand", "W".repeat(80)) }
    tab.click("Save")
  }

  for step in ["Chores", "Today", "Try a practice day", "Skip to 7:00", "Rain or snow"] {
    tab.click(step)
    expect not tab.overflows_horizontally(css("html"))
  }
}

test "random taps never break the page" {
  set_time_limit(120s)
  start_at(at(7)).run_random_steps(150)
}
