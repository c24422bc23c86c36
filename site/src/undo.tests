// Undo, and what it asks before it forgets something that's on.
import test_tabs { css }
import ./browsing {
  choose, enter, left_on, load, next_day, open_at, open_now, prompts, question, row, start_at,
  stay_until,
}
import ./rules/fixtures { at, unlinked }

with test_tabs

test "a mistaken tap can be undone, but not over another tab's work" {
  tab = start_at(at(7))
  tab.click("Switch on Freezer")
  for step in ["Undo", "Yes, it’s off"] { tab.click(step) }
  expect tab.is_visible("Undone: switching on Freezer") and tab.is_visible("Switch on Freezer")

  other = open_now()
  other.click("Switch on Freezer")
  tab.click("Switch on Radio and torches")
  expect other.texts(css(".draw")) == ["180 of 1,000 W"] and other.is_disabled("Undo")
  for step in ["Undo", "Yes, it’s off"] { tab.click(step) }
  expect tab.is_disabled("Undo") and tab.texts(css(".draw")) == ["140 of 1,000 W"]
}

test "undoing what was tapped during a cycle keeps its end, and takes back the second one" {
  tab = start_at(at(6), chores: unlinked)
  stay_until(at(7, minute: 15))
  tab.click("Switch on UV purifier")
  stay_until(at(7, minute: 25))
  tab.click("One guest more")
  choose(tab, "UV purifier", "It finished early, and is off")
  stay_until(at(7, minute: 35))
  tab.click("Undo")
  expect row(tab, "UV purifier") == "On until 8:15, 8:15–8:50"
  tab.click("Undo")
  expect row(tab, "UV purifier") == "On until 8:15"
}

// The freezer takes 120 Wh in the hour after 18:00, and the lamps and standby take 110 Wh.
test "undoing a switch-off after dusk charges the battery for all the time since" {
  tab = start_at(at(17))
  tab.click("Switch on Freezer")
  stay_until(at(18))
  enter(tab, "Battery reading", 50)
  tab.click("Freezer is off")
  stay_until(at(19))
  expect tab.texts(css(".tonight dd"))[0] == "46% 1,690 Wh"
  tab.click("Undo")
  expect tab.texts(css(".tonight dd"))[0] == "43% 1,570 Wh"
  expect prompts(tab)[0] == "Switch off: Freezer"
}

test "Undo asks whether a running cooker is off, and forgets it only on a yes" {
  tab = start_at(at(10), chores: unlinked)
  for chore in ["Spring pump", "UV purifier"] { tab.click("Switch on {chore}") }
  stay_until(at(11))
  for chore in ["Spring pump", "UV purifier"] { tab.click("{chore} is off") }
  stay_until(at(12))
  tab.click("Switch on Rice cooker")
  stay_until(at(12, minute: 30))

  saved = tab.stored(:unsent, "lodge")
  tab.click("Undo")
  expect question(tab) == ["Is Rice cooker off?"]
  if each(true, false) { tab.click("No, it’s still on") } else { tab.press("escape") }
  expect question(tab).is_empty() and tab.stored(:unsent, "lodge") == saved
  expect load(tab) == "620 of 1,000 W" and row(tab, "Rice cooker") == "On until 12:42"
  expect not prompts(tab).has("Switch on: Washing machine")

  tab.click("Undo")
  tab.click("Yes, it’s off")
  expect load(tab) == "20 of 1,000 W" and tab.is_visible("Undone: switching on Rice cooker")
}

test "an Undo that leaves all on asks nothing" {
  tab = start_at(at(10))
  tab.click("Switch on Freezer")
  tab.click("Overcast")
  tab.click("Undo")
  expect question(tab).is_empty() and tab.is_visible("Clear · 6 guests · battery about 45%")
  expect load(tab) == "140 of 1,000 W"
}

test "an Undo in practice asks nothing" {
  tab = open_at(at(10))
  for step in ["Try a practice day", "Skip to 7:00", "Switch on Freezer", "Undo"] {
    tab.click(step)
  }

  expect question(tab).is_empty() and load(tab) == "20 of 1,000 W"
}

test "an Undo after midnight asks about what was left on" {
  set_time_limit(120s)
  tab = start_at(at(17))
  tab.click("Switch on Freezer")
  stay_until(next_day)
  for step in ["Freezer is off", "Undo"] { tab.click(step) }
  expect question(tab).is_empty() and left_on(tab) == ["Freezer"]

  tab.click("Undo")
  expect question(tab) == ["Is Freezer off?"]
  tab.click("Yes, it’s off")
  expect left_on(tab).is_empty()
}

test "a yes undoes nothing if another tab has switched something on meanwhile" {
  tab = start_at(at(10))
  for step in ["Switch on Freezer", "Undo"] { tab.click(step) }
  expect question(tab) == ["Is Freezer off?"]
  open_now().click("Switch on Spring pump")
  tab.click("Yes, it’s off")
  expect load(tab) == "510 of 1,000 W" and tab.has_text(css(".toast"), "Nothing was undone")
}
