import test_tabs { BrowserTab, css }
import ./browsing { charted, choose, open_at, open_now, prompts, row, rows, start_at }
import ./rules/fixtures { at, unlinked }

with test_tabs

fn group(tab: BrowserTab, kind: Str) -> List<Text> {
  tab.texts(css("section.kind-{kind} .chore b"))
}

fn fill(tab: BrowserTab, name: Str, watts: Str, minutes: Str) {
  tab.type("Name", name)
  tab.type("Watts", watts)
  tab.type("Minutes a day", minutes)
}

test "a chore that's added is saved, and gets its place in the plan" {
  tab = open_at(at(6))
  tab.click("Chores")
  tab.click("Add a chore")
  fill(tab, " Butter churn ", "200", "20")
  tab.type("Minutes more a guest", "5")
  tab.type("From hour", "14")
  tab.click("pot")
  tab.click("It’s a cycle that can’t be interrupted")
  tab.click("Save")
  expect group(tab, "need").last() == "Butter churn"
  expect tab.texts(css("section.kind-need li:last-child :is(small, .badge)"))
    == ["200 W · 20 min + 5 min a guest", "Uninterruptible", "14:00–18:00"]
  tab.reload()
  expect row(tab, "Butter churn") == "14:00–14:50"
  expect charted(tab).join(", ").contains("Radio and torches, Butter churn, Guests’ phones")
  tab.click("Chores")
  tab.click("Edit Butter churn")
  expect tab.texts(css("[aria-label=pot][aria-pressed=true]")).size == 1
}

test "a chore's hours may end as late as 22:00, though a new one's end at dusk, as the sun's do" {
  tab = open_at(at(6))
  tab.click("Chores")
  tab.click("Add a chore")
  expect [tab.value("From hour"), tab.value("Until hour")] == ["6", "18"]
  expect tab.attribute("Until hour", "max") == "22"
  fill(tab, "Supper", "600", "45")
  tab.type("Until hour", "22")
  tab.type("From hour", "21")
  tab.click("Save")
  tab.reload()
  expect row(tab, "Supper") == "21:00–21:45"
  tab.click("Power")
  expect tab.attribute("Until hour", "max") == "18"
}

test "a form that's half filled says what's missing, and saves nothing" {
  tab = open_at(at(6))
  tab.click("Chores")
  tab.click("Add a chore")
  for (name, watts, minutes, problem) in [
    ("  ", "10", "10", "Give the chore a name."),
    ("Kettle", "", "10", "Say how many watts it draws."),
    ("Kettle", "981", "", "Say how many minutes it runs for."),
  ] {
    fill(tab, name, watts, minutes)
    tab.click("Save")
    expect tab.texts(css("dialog [role=alert]")) == [problem]
  }

  expect tab.is_visible("The system has only 980 W to give, so this will never be prompted.")
  fill(tab, "Kettle", "900", "61")
  tab.type("From hour", "17")
  tab.click("Save")
  expect tab.is_visible("Its hours are too short for it to finish.")
  tab.click("Cancel")
  expect tab.count(css(".chore")) == 9 and tab.is_disabled("Undo")
}

test "a chore can be edited, removed and put back" {
  tab = open_at(at(6))
  tab.click("Chores")
  tab.click("Edit Shower heater")
  tab.type("Watts", "700")
  tab.click("Save")
  expect tab.texts(css("section.kind-extra li:last-child :is(small, .badge)"))
    == ["700 W · 15 min + 8 min a guest", "11:00–17:00", "Or by hand"]
  tab.click("Edit Flour mill")
  tab.click("Remove")
  expect group(tab, "can_wait") == ["Washing machine"]
  tab.click("Undo")
  expect group(tab, "can_wait") == ["Washing machine", "Flour mill"]
}

test "shortening a cycle doesn't count it for guests who came after it" {
  tab = start_at(at(7))
  for chore in ["Spring pump", "UV purifier"] { choose(tab, chore, "Mark as done") }
  for _ in 0..2 { tab.click("One guest more") }
  tab.click("Chores")
  tab.click("Edit UV purifier")
  tab.type("Minutes a day", "20")
  tab.click("Save")
  tab.click("Today")
  expect row(tab, "UV purifier") == "9:10–9:40"
}

test "a chore is dragged into another group" {
  tab = open_at(at(6))
  tab.click("Chores")
  tab.drag(css(".chore b", text: "Freezer"), css(".chore b", text: "UV purifier"))
  expect group(tab, "water").has("Freezer")
    and group(tab, "need") == ["Rice cooker", "Radio and torches"]
}

test "a chore that's on can't be changed, even from a form that was already open" {
  tab = start_at(at(7))
  tab.click("Chores")
  tab.click("Edit Freezer")
  open_now().click("Switch on Freezer")
  tab.click("Remove")
  expect tab.is_visible("This chore has been switched on or removed in the meantime.")
  tab.click("Cancel")
  expect tab.is_disabled("Edit Freezer")
}

test "a lodge with no chores still has a day" {
  tab = open_at(at(6))
  tab.click("Chores")
  for name in tab.texts(css(".chore b")) {
    tab.click("Edit {name}")
    tab.click("Remove")
  }

  tab.click("Today")
  tab.click("Start the day")
  expect prompts(tab) == ["Nothing more to switch on today."] and rows(tab).is_empty()
}

test "the chore that's put higher gets the earlier turn" {
  tab = open_at(at(6), chores: unlinked)
  tab.click("Chores")
  tab.press_in(css("section.kind-can_wait li:last-child button:not(.ghost)"), "space")
  tab.press("up")
  tab.press("space")
  expect group(tab, "can_wait") == ["Flour mill", "Washing machine"]
  tab.click("Today")
  expect charted(tab).join(", ").ends_with("Flour mill, Washing machine")
  expect row(tab, "Flour mill") < row(tab, "Washing machine")
}
