// Setting one chore to follow another.
import test_tabs { BrowserTab, css }
import ./browsing { open_at, row }
import ./rules/fixtures { at }

with test_tabs

fn open_chores() -> BrowserTab {
  tab = open_at(at(6))
  tab.click("Chores")
  tab
}

fn follow(tab: BrowserTab, chore: Str, first: Str) {
  tab.click("Edit {chore}")
  tab.type("Only after", first)
  tab.click("Save")
}

// Each follower's name, and then what its card says.
fn links(tab: BrowserTab, kind: Str) -> List<Text> {
  tab.texts(css("section.kind-{kind} .chore:has(.first) :is(b, .first)"))
}

fn problem(tab: BrowserTab) -> List<Text> { tab.texts(css("dialog [role=alert]")) }

test "a new chore follows nothing until it's told to, and can be freed again" {
  tab = open_chores()
  tab.click("Add a chore")
  expect tab.value("Only after") == ""
  for (field, text) in [
    ("Name", "Churn"), ("Watts", "50"), ("Minutes a day", "20"), ("Only after", "Rice cooker"),
  ] {
    tab.type(field, text)
  }

  tab.click("Save")
  tab.reload()
  expect row(tab, "Rice cooker") == "10:15–10:57" and row(tab, "Churn") == "10:57–11:17"
  tab.click("Chores")
  tab.click("Edit Churn")
  tab.click("Save")
  expect links(tab, "need") == ["Churn", "After Rice cooker"]
  follow(tab, "Churn", "")
  expect links(tab, "need").is_empty()
}

const no_water_after_extras =
  "Drinking water can’t follow a guest extra, since extras wait for the water."

test "the form says why drinking water can't follow a guest extra" {
  tab = open_chores()
  follow(tab, "UV purifier", "Shower heater")
  expect problem(tab) == [no_water_after_extras]
  tab.click("Cancel")
  expect tab.is_disabled("Undo")
}

test "and so does a drag that would have it do so" {
  tab = open_chores()
  follow(tab, "Freezer", "Shower heater")
  tab.drag(css(".chore b", text: "Freezer"), css(".chore b", text: "UV purifier"))
  expect tab.is_visible(no_water_after_extras)
  expect links(tab, "need") == ["Freezer", "After Shower heater"]
}

test "a form that was already open can't make a chain, or name a chore that's gone" {
  (tab, other) = (open_chores(), open_chores())
  tab.click("Edit Flour mill")
  tab.type("Only after", "Freezer")
  follow(other, "Freezer", "Rice cooker")
  tab.click("Save")
  expect problem(tab) == ["A chore that follows another can’t itself be followed."]
  other.click("Edit Freezer")
  other.click("Remove")
  tab.click("Save")
  expect problem(tab) == ["The chore that it was to follow has been removed."]
  tab.type("Only after", "")
  tab.click("Save")
  expect tab.count(css("dialog")) == 0
}

fn choices(tab: BrowserTab) -> List<Text> { tab.texts(css("label:has(option[value='']) option")) }

test "the washing can follow the pump but not the purifier or itself, and the pump can follow nothing" {
  tab = open_chores()
  expect links(tab, "water") == ["UV purifier", "After Spring pump"]
  tab.click("Edit Washing machine")
  expect choices(tab) == [
    "", "Spring pump", "Rice cooker", "Freezer", "Radio and torches", "Guests’ phones",
    "Shower heater", "Flour mill",
  ]
  tab.type("Only after", "Spring pump")
  tab.click("Save")
  expect links(tab, "can_wait") == ["Washing machine", "After Spring pump"]

  tab.click("Undo")
  tab.click("Edit Spring pump")
  expect tab.is_disabled("Only after") and choices(tab) == [""]
  expect tab.is_visible("It’s followed by UV purifier, so it can’t follow another chore.")
  tab.click("Cancel")
  follow(tab, "UV purifier", "")
  follow(tab, "Spring pump", "Freezer")
  expect links(tab, "water") == ["Spring pump", "After Freezer"]
}
