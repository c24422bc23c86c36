// The Power screen.
import test_tabs { css }
import ./browsing { enter, listed, open_at, points, row, start_at, tonight }
import ./rules/fixtures { at }

with test_tabs

test "the reserve is added up from the fields" {
  tab = open_at(at(6))
  tab.click("Power")
  expect tab.texts(css(".reserve dd")) == ["540 Wh", "240 Wh", "720 Wh", "1,500 Wh"]
  enter(tab, "Capacity (Wh)", 5000)
  enter(tab, "Floor (%)", 30)
  enter(tab, "Always on (W)", 10)
  enter(tab, "House lamps (W)", 40)
  enter(tab, "For each guest (W)", 7)
  enter(tab, "Hours a night", 5)
  expect tab.texts(css(".reserve dd")) == ["410 Wh", "120 Wh", "1,500 Wh", "2,030 Wh"]
  tab.reload()
  expect tonight(tab)[3] == "41%"
}

test "a reserve that's more than the battery holds is warned of, and one that just fits isn't" {
  tab = open_at(at(6))
  tab.click("Power")
  enter(tab, "Capacity (Wh)", 900)
  expect tab.texts(css(".reserve :is(.total, .alert)")) == [
    "Needed at dusk, 107% of the battery",
    "960 Wh",
    "That’s more than the battery holds, so no optional chore can be offered before dusk.",
  ]
  enter(tab, "Capacity (Wh)", 975)
  expect tab.texts(css(".reserve :is(.total, .alert)"))
    == ["Needed at dusk, 100% of the battery", "975 Wh"]
}

test "the panels and their hours set the sun's curve, and Undo puts the slider back" {
  tab = open_at(at(6))
  tab.click("Power")
  enter(tab, "Panels (W)", 2000)
  enter(tab, "Until hour", 12)
  tab.click("Today")
  curve = points(tab, ".sun-edge")
  expect curve[120] == "480,-750" and curve[360] == "720,-150"
  tab.click("Power")
  tab.click("Undo")
  expect tab.value("Until hour") == "17"
}

test "the limit can't go below what's on, and a lower one rules out the heavy chores" {
  tab = start_at(at(7))
  tab.click("Switch on Freezer")
  tab.click("Power")
  enter(tab, "Watt limit (W)", 139)
  expect tab.is_visible("That wasn’t saved, since what’s on now would be over the watt limit.")
  expect tab.value("Watt limit (W)") == "1000"
  enter(tab, "Watt limit (W)", 140)
  tab.click("Today")
  expect listed(tab, "By hand today")[1]
    == "In place of Spring pump. It draws more than the system can give."
  expect row(tab, "Freezer") == "On until 9:30"
  expect row(tab, "Radio and torches") == "9:30–11:30"
}
