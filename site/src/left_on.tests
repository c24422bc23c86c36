// What's on is never forgotten, unless the family says that it's off.
import test_tabs { BrowserTab, css, wait }
import ./browsing { load, open_at_ten, open_in, prompts, question, rows, start_at_ten }

with test_tabs

fn left_on(tab: BrowserTab) -> List<Text> { tab.texts(css(".left-on b")) }

fn expect_no_day_to_start(tab: BrowserTab) {
  expect tab.is_disabled("Start the day") and tab.is_disabled("Try a practice day")
}

fn next_morning(tab: BrowserTab) -> BrowserTab {
  tab.close()
  wait(24h)
  open_at_ten()
}

test "a pump that's left on is named next morning, and no day starts until it's off" {
  var tab = start_at_ten()
  tab.click("Switch on Spring pump")
  tab = next_morning(tab)
  expect left_on(tab) == ["Spring pump"]
  expect_no_day_to_start(tab)

  tab.click("Spring pump is off")
  expect left_on(tab).is_empty()
  tab.click("Start the day")
  expect load(tab) == "20 of 1,000 W" and rows(tab)[0] == "10:00–11:00"
}

// It's 22:00 on the day before in Pago Pago.
test "what's on is remembered if the date goes back, and each is said to be off by itself" {
  var tab = start_at_ten(is_unlinked: true)
  for chore in ["Spring pump", "UV purifier"] { tab.click("Switch on {chore}") }
  tab.close()
  tab = open_in("Pacific/Pago_Pago")
  expect left_on(tab) == ["Spring pump", "UV purifier"]

  tab.click("UV purifier is off")
  tab.reload()
  expect left_on(tab) == ["Spring pump"] and tab.is_disabled("Try a practice day")
}

test "what's left on still counts as on under Chores and Power" {
  var tab = start_at_ten()
  tab.click("Switch on Spring pump")
  tab = next_morning(tab)
  tab.click("Chores")
  expect tab.is_disabled("Edit Spring pump") and tab.is_enabled("Edit Freezer")

  tab.click("Power")
  tab.type("Watt limit (W)", "389")
  tab.press("tab")
  expect tab.has_text(css(".toast"), "what’s on now would be over the watt limit")
}

test "a practice day leaves nothing on" {
  var tab = open_at_ten()
  for step in ["Try a practice day", "Skip to 7:00", "Switch on Freezer"] { tab.click(step) }
  tab = next_morning(tab)
  expect left_on(tab).is_empty() and tab.is_enabled("Start the day")
}

test "Undo asks whether a running cooker is off, and forgets it only on a yes" {
  tab = start_at_ten(is_unlinked: true)
  for chore in ["Spring pump", "UV purifier"] { tab.click("Switch on {chore}") }
  wait(1h)
  for chore in ["Spring pump", "UV purifier"] { tab.click("{chore} is off") }
  wait(1h)
  tab.click("Switch on Rice cooker")
  wait(30m)

  saved = tab.stored(:unsent, "lodge")
  tab.click("Undo")
  expect question(tab) == ["Is Rice cooker off?"]
  if each(true, false) { tab.click("No, it’s still on") } else { tab.press("escape") }
  expect question(tab).is_empty() and tab.stored(:unsent, "lodge") == saved
  expect load(tab) == "620 of 1,000 W" and rows(tab)[2] == "On until 12:42"
  expect not prompts(tab).has("Switch on: Washing machine")

  tab.click("Undo")
  tab.click("Yes, it’s off")
  expect load(tab) == "20 of 1,000 W" and tab.is_visible("Undone: switching on Rice cooker")
}

test "an Undo that leaves all on asks nothing" {
  tab = start_at_ten()
  tab.click("Switch on Freezer")
  tab.click("Overcast")
  tab.click("Undo")
  expect question(tab).is_empty() and tab.is_visible("Clear · 6 guests · battery about 45%")
  expect load(tab) == "140 of 1,000 W"
}

test "an Undo in practice asks nothing" {
  tab = open_at_ten()
  for step in ["Try a practice day", "Skip to 7:00", "Switch on Freezer", "Undo"] {
    tab.click(step)
  }

  expect question(tab).is_empty() and load(tab) == "20 of 1,000 W"
}

// It's 17:00 in Singapore.
test "an Undo after midnight asks about what was left on" {
  set_time_limit(120s)
  tab = open_in("Asia/Singapore")
  for step in ["Start the day", "Switch on Freezer"] { tab.click(step) }
  wait(7h + 6s)
  for step in ["Freezer is off", "Undo"] { tab.click(step) }
  expect question(tab).is_empty() and left_on(tab) == ["Freezer"]

  tab.click("Undo")
  expect question(tab) == ["Is Freezer off?"]
  tab.click("Yes, it’s off")
  expect left_on(tab).is_empty()
}

test "a yes undoes nothing if another tab has switched something on meanwhile" {
  tab = start_at_ten()
  for step in ["Switch on Freezer", "Undo"] { tab.click(step) }
  expect question(tab) == ["Is Freezer off?"]
  open_at_ten().click("Switch on Spring pump")
  tab.click("Yes, it’s off")
  expect load(tab) == "510 of 1,000 W" and tab.has_text(css(".toast"), "Nothing was undone")
}

test "the longest name still fits a small phone when it's asked about or left on" {
  var tab = open_at_ten()
  name = "W".repeat(40)
  for step in ["Chores", "Edit Spring pump"] { tab.click(step) }
  tab.type("Name", name)
  tab.click("Save")
  tab.resize(340, 700)
  for step in ["Today", "Start the day", "Switch on {name}", "Undo"] { tab.click(step) }
  expect question(tab) == ["Is {name} off?"] and not tab.overflows_horizontally(css("dialog"))

  tab = next_morning(tab)
  tab.resize(340, 700)
  expect left_on(tab) == [name] and not tab.overflows_horizontally(css("html"))
}
