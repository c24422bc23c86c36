// What's on is never forgotten, unless the family says that it's off.
import test_tabs { BrowserTab, css }
import ./browsing {
  enter, load, next_day, open_at, open_now, prompts, question, return_at, row, start_at, stay_until,
}
import ./rules/fixtures { at, unlinked }

with test_tabs

fn left_on(tab: BrowserTab) -> List<Text> { tab.texts(css(".left-on b")) }

fn expect_no_day_to_start(tab: BrowserTab) {
  expect tab.is_disabled("Start the day") and tab.is_disabled("Try a practice day")
}

test "a pump that's left on is named next morning, and no day starts until it's off" {
  var tab = start_at(at(10))
  tab.click("Switch on Spring pump")
  return_at(edit tab, next_day + at(10))
  expect left_on(tab) == ["Spring pump"]
  expect_no_day_to_start(tab)

  tab.click("Spring pump is off")
  expect left_on(tab).is_empty()
  tab.click("Start the day")
  expect load(tab) == "20 of 1,000 W" and row(tab, "Spring pump") == "10:00–11:00"
}

// The device says that it's 10:00 on the next day, until its clock is put right.
test "what's on is remembered if the date goes back, and each is said to be off by itself" {
  var tab = open_at(at(22), chores: unlinked, hours_fast: 12)
  tab.click("Start the day")
  for chore in ["Spring pump", "UV purifier"] { tab.click("Switch on {chore}") }
  return_at(edit tab, at(22))
  expect left_on(tab) == ["Spring pump", "UV purifier"]

  tab.click("UV purifier is off")
  tab.reload()
  expect left_on(tab) == ["Spring pump"] and tab.is_disabled("Try a practice day")
}

test "what's left on still counts as on under Chores and Power" {
  var tab = start_at(at(10))
  tab.click("Switch on Spring pump")
  return_at(edit tab, next_day + at(10))
  tab.click("Chores")
  expect tab.is_disabled("Edit Spring pump") and tab.is_enabled("Edit Freezer")

  tab.click("Power")
  enter(tab, "Watt limit (W)", 389)
  expect tab.has_text(css(".toast"), "what’s on now would be over the watt limit")
}

test "a practice day leaves nothing on" {
  var tab = open_at(at(10))
  for step in ["Try a practice day", "Skip to 7:00", "Switch on Freezer"] { tab.click(step) }
  return_at(edit tab, next_day + at(10))
  expect left_on(tab).is_empty() and tab.is_enabled("Start the day")
}

test "Undo asks whether a running cooker is off, and forgets it only on a yes" {
  tab = start_at(at(10), chores: unlinked)
  for chore in ["Spring pump", "UV purifier"] { tab.click("Switch on {chore}") }
  stay_until(at(11))
  for chore in ["Spring pump", "UV purifier"] { tab.click("{chore} is off") }
  stay_until(at(12))
  tab.click("Switch on Rice cooker")
  stay_until(at(12, minute: 30))

  saved = tab.stored(:unsent, "lodge")
  tab.click("Undo")
  expect question(tab) == ["Is Rice cooker off?"]
  if each(true, false) { tab.click("No, it’s still on") } else { tab.press("escape") }
  expect question(tab).is_empty() and tab.stored(:unsent, "lodge") == saved
  expect load(tab) == "620 of 1,000 W" and row(tab, "Rice cooker") == "On until 12:42"
  expect not prompts(tab).has("Switch on: Washing machine")

  tab.click("Undo")
  tab.click("Yes, it’s off")
  expect load(tab) == "20 of 1,000 W" and tab.is_visible("Undone: switching on Rice cooker")
}

test "an Undo that leaves all on asks nothing" {
  tab = start_at(at(10))
  tab.click("Switch on Freezer")
  tab.click("Overcast")
  tab.click("Undo")
  expect question(tab).is_empty() and tab.is_visible("Clear · 6 guests · battery about 45%")
  expect load(tab) == "140 of 1,000 W"
}

test "an Undo in practice asks nothing" {
  tab = open_at(at(10))
  for step in ["Try a practice day", "Skip to 7:00", "Switch on Freezer", "Undo"] {
    tab.click(step)
  }

  expect question(tab).is_empty() and load(tab) == "20 of 1,000 W"
}

test "an Undo after midnight asks about what was left on" {
  set_time_limit(120s)
  tab = start_at(at(17))
  tab.click("Switch on Freezer")
  stay_until(next_day)
  for step in ["Freezer is off", "Undo"] { tab.click(step) }
  expect question(tab).is_empty() and left_on(tab) == ["Freezer"]

  tab.click("Undo")
  expect question(tab) == ["Is Freezer off?"]
  tab.click("Yes, it’s off")
  expect left_on(tab).is_empty()
}

test "a yes undoes nothing if another tab has switched something on meanwhile" {
  tab = start_at(at(10))
  for step in ["Switch on Freezer", "Undo"] { tab.click(step) }
  expect question(tab) == ["Is Freezer off?"]
  open_now().click("Switch on Spring pump")
  tab.click("Yes, it’s off")
  expect load(tab) == "510 of 1,000 W" and tab.has_text(css(".toast"), "Nothing was undone")
}

test "the longest name still fits a small phone when it's asked about or left on" {
  var tab = open_at(at(10))
  name = "W".repeat(40)
  for step in ["Chores", "Edit Spring pump"] { tab.click(step) }
  tab.type("Name", name)
  tab.click("Save")
  tab.resize(340, 700)
  for step in ["Today", "Start the day", "Switch on {name}", "Undo"] { tab.click(step) }
  expect question(tab) == ["Is {name} off?"] and not tab.overflows_horizontally(css("dialog"))

  return_at(edit tab, next_day + at(10))
  tab.resize(340, 700)
  expect left_on(tab) == [name] and not tab.overflows_horizontally(css("html"))
}
