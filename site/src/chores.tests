// The Chores screen, and its form.
import test_tabs { BrowserTab, css }
import ./browsing { charted, choose, open_at, open_now, prompts, row, rows, start_at }
import ./rules/fixtures { at, unlinked }

with test_tabs

fn open_chores() -> BrowserTab {
  tab = open_at(at(6))
  tab.click("Chores")
  tab
}

fn problem(tab: BrowserTab) -> List<Text> { tab.texts(css("dialog [role=alert]")) }

fn group(tab: BrowserTab, kind: Str) -> List<Text> {
  tab.texts(css("section.kind-{kind} .chore b"))
}

fn fill(tab: BrowserTab, name: Str, watts: Str, minutes: Str) {
  tab.type("Name", name)
  tab.type("Watts", watts)
  tab.type("Minutes a day", minutes)
}

test "a chore that's added is saved, and gets its place in the plan" {
  tab = open_chores()
  tab.click("Add a chore")
  fill(tab, " Butter churn ", "200", "20")
  tab.type("Minutes more a guest", "5")
  tab.type("From hour", "14")
  tab.click("pot")
  tab.click("It’s a cycle that can’t be interrupted")
  tab.click("Save")
  expect group(tab, "need").last() == "Butter churn"
  expect tab.texts(css("section.kind-need li:last-child :is(small, .badge)"))
    == ["200 W · 20 min + 5 min a guest", "Uninterruptible", "14:00–18:00"]
  tab.reload()
  expect row(tab, "Butter churn") == "14:00–14:50"
  expect charted(tab).join(", ").contains("Radio and torches, Butter churn, Guests’ phones")
  tab.click("Chores")
  tab.click("Edit Butter churn")
  expect tab.texts(css("[aria-label=pot][aria-pressed=true]")).size == 1
}

test "a chore's hours may end as late as 22:00, though a new one's end at dusk, as the sun's do" {
  tab = open_chores()
  tab.click("Add a chore")
  expect [tab.value("From hour"), tab.value("Until hour")] == ["6", "18"]
  expect tab.attribute("Until hour", "max") == "22"
  fill(tab, "Supper", "600", "45")
  tab.type("Until hour", "22")
  tab.type("From hour", "21")
  tab.click("Save")
  tab.reload()
  expect row(tab, "Supper") == "21:00–21:45"
  tab.click("Power")
  expect tab.attribute("Until hour", "max") == "18"
}

test "a form that's half filled says what's missing, and saves nothing" {
  tab = open_chores()
  tab.click("Add a chore")
  for (name, watts, minutes, missing) in [
    ("  ", "10", "10", "Give the chore a name."),
    ("Kettle", "", "10", "Say how many watts it draws."),
    ("Kettle", "981", "", "Say how many minutes it runs for."),
  ] {
    fill(tab, name, watts, minutes)
    tab.click("Save")
    expect problem(tab) == [missing]
  }

  expect tab.is_visible("The system has only 980 W to give, so this will never be prompted.")
  fill(tab, "Kettle", "900", "61")
  tab.type("From hour", "17")
  tab.click("Save")
  expect tab.is_visible("Its hours are too short for it to finish.")
  tab.click("Cancel")
  expect tab.count(css(".chore")) == 9 and tab.is_disabled("Undo")
}

test "a chore can be edited, removed and put back" {
  tab = open_chores()
  tab.click("Edit Shower heater")
  tab.type("Watts", "700")
  tab.click("Save")
  expect tab.texts(css("section.kind-extra li:last-child :is(small, .badge)"))
    == ["700 W · 15 min + 8 min a guest", "11:00–17:00", "Or by hand"]
  tab.click("Edit Flour mill")
  tab.click("Remove")
  expect group(tab, "can_wait") == ["Washing machine"]
  tab.click("Undo")
  expect group(tab, "can_wait") == ["Washing machine", "Flour mill"]
}

test "shortening a cycle doesn't count it for guests who came after it" {
  tab = start_at(at(7))
  for chore in ["Spring pump", "UV purifier"] { choose(tab, chore, "Mark as done") }
  for _ in 0..2 { tab.click("One guest more") }
  tab.click("Chores")
  tab.click("Edit UV purifier")
  tab.type("Minutes a day", "20")
  tab.click("Save")
  tab.click("Today")
  expect row(tab, "UV purifier") == "9:10–9:40"
}

test "a chore is dragged into another group" {
  tab = open_chores()
  tab.drag(css(".chore b", text: "Freezer"), css(".chore b", text: "UV purifier"))
  expect group(tab, "water").has("Freezer")
    and group(tab, "need") == ["Rice cooker", "Radio and torches"]
}

test "a chore that's on can't be changed, even from a form that was already open" {
  tab = start_at(at(7))
  tab.click("Chores")
  tab.click("Edit Freezer")
  open_now().click("Switch on Freezer")
  tab.click("Remove")
  expect tab.is_visible("This chore has been switched on or removed in the meantime.")
  tab.click("Cancel")
  expect tab.is_disabled("Edit Freezer")
}

test "a lodge with no chores still has a day" {
  tab = open_chores()
  for name in tab.texts(css(".chore b")) {
    tab.click("Edit {name}")
    tab.click("Remove")
  }

  tab.click("Today")
  tab.click("Start the day")
  expect prompts(tab) == ["Nothing more to switch on today."] and rows(tab).is_empty()
}

test "the chore that's put higher gets the earlier turn" {
  tab = open_at(at(6), chores: unlinked)
  tab.click("Chores")
  tab.press_in(css("section.kind-can_wait li:last-child button:not(.ghost)"), "space")
  tab.press("up")
  tab.press("space")
  expect group(tab, "can_wait") == ["Flour mill", "Washing machine"]
  tab.click("Today")
  expect charted(tab).join(", ").ends_with("Flour mill, Washing machine")
  expect row(tab, "Flour mill") < row(tab, "Washing machine")
}

// Setting one chore to follow another

fn follow(tab: BrowserTab, chore: Str, first: Str) {
  tab.click("Edit {chore}")
  tab.type("Only after", first)
  tab.click("Save")
}

// Each follower's name, and then what its card says.
fn links(tab: BrowserTab, kind: Str) -> List<Text> {
  tab.texts(css("section.kind-{kind} .chore:has(.first) :is(b, .first)"))
}

test "a new chore follows nothing until it's told to, and can be freed again" {
  tab = open_chores()
  tab.click("Add a chore")
  expect tab.value("Only after") == ""
  for (field, text) in [
    ("Name", "Churn"), ("Watts", "50"), ("Minutes a day", "20"), ("Only after", "Rice cooker"),
  ] {
    tab.type(field, text)
  }

  tab.click("Save")
  tab.reload()
  expect row(tab, "Rice cooker") == "10:15–10:57" and row(tab, "Churn") == "10:57–11:17"
  tab.click("Chores")
  tab.click("Edit Churn")
  tab.click("Save")
  expect links(tab, "need") == ["Churn", "After Rice cooker"]
  follow(tab, "Churn", "")
  expect links(tab, "need").is_empty()
}

const no_water_after_extras =
  "Drinking water can’t follow a guest extra, since extras wait for the water."

test "the form says why drinking water can't follow a guest extra" {
  tab = open_chores()
  follow(tab, "UV purifier", "Shower heater")
  expect problem(tab) == [no_water_after_extras]
  tab.click("Cancel")
  expect tab.is_disabled("Undo")
}

test "and so does a drag that would have it do so" {
  tab = open_chores()
  follow(tab, "Freezer", "Shower heater")
  tab.drag(css(".chore b", text: "Freezer"), css(".chore b", text: "UV purifier"))
  expect tab.is_visible(no_water_after_extras)
  expect links(tab, "need") == ["Freezer", "After Shower heater"]
}

test "a form that was already open can't make a chain, or name a chore that's gone" {
  (tab, other) = (open_chores(), open_chores())
  tab.click("Edit Flour mill")
  tab.type("Only after", "Freezer")
  follow(other, "Freezer", "Rice cooker")
  tab.click("Save")
  expect problem(tab) == ["A chore that follows another can’t itself be followed."]
  other.click("Edit Freezer")
  other.click("Remove")
  tab.click("Save")
  expect problem(tab) == ["The chore that it was to follow has been removed."]
  tab.type("Only after", "")
  tab.click("Save")
  expect tab.count(css("dialog")) == 0
}

fn choices(tab: BrowserTab) -> List<Text> { tab.texts(css("label:has(option[value='']) option")) }

test "the washing can follow the pump but not the purifier or itself, and the pump can follow nothing" {
  tab = open_chores()
  expect links(tab, "water") == ["UV purifier", "After Spring pump"]
  tab.click("Edit Washing machine")
  expect choices(tab) == [
    "", "Spring pump", "Rice cooker", "Freezer", "Radio and torches", "Guests’ phones",
    "Shower heater", "Flour mill",
  ]
  tab.type("Only after", "Spring pump")
  tab.click("Save")
  expect links(tab, "can_wait") == ["Washing machine", "After Spring pump"]

  tab.click("Undo")
  tab.click("Edit Spring pump")
  expect tab.is_disabled("Only after") and choices(tab) == [""]
  expect tab.is_visible("It’s followed by UV purifier, so it can’t follow another chore.")
  tab.click("Cancel")
  follow(tab, "UV purifier", "")
  follow(tab, "Spring pump", "Freezer")
  expect links(tab, "water") == ["Spring pump", "After Freezer"]
}
