// What's on is never forgotten, unless the family says that it's off.
import test_tabs { BrowserTab, css, wait }
import ./browsing { load, open_at_ten, open_in, rows, start_at_ten }

with test_tabs

fn left_on(tab: BrowserTab) -> List<Text> { tab.texts(css(".left-on b")) }

fn expect_no_day_to_start(tab: BrowserTab) {
  expect tab.is_disabled("Start the day") and tab.is_disabled("Try a practice day")
}

fn next_morning(tab: BrowserTab) -> BrowserTab {
  tab.close()
  wait(24h)
  open_at_ten()
}

test "a pump that's left on is named next morning, and no day starts until it's off" {
  var tab = start_at_ten()
  tab.click("Switch on Spring pump")
  tab = next_morning(tab)
  expect left_on(tab) == ["Spring pump"]
  expect_no_day_to_start(tab)

  tab.click("Spring pump is off")
  expect left_on(tab).is_empty()
  tab.click("Start the day")
  expect load(tab) == "20 of 1,000 W" and rows(tab)[0] == "10:00–11:00"
}

// It's 22:00 on the day before in Pago Pago.
test "what's on is remembered if the date goes back, and each is said to be off by itself" {
  var tab = start_at_ten()
  for chore in ["Spring pump", "UV purifier"] { tab.click("Switch on {chore}") }
  tab.close()
  tab = open_in("Pacific/Pago_Pago")
  expect left_on(tab) == ["Spring pump", "UV purifier"]

  tab.click("UV purifier is off")
  tab.reload()
  expect left_on(tab) == ["Spring pump"] and tab.is_disabled("Try a practice day")
}

test "what's left on still counts as on under Chores and Power" {
  var tab = start_at_ten()
  tab.click("Switch on Spring pump")
  tab = next_morning(tab)
  tab.click("Chores")
  expect tab.is_disabled("Edit Spring pump") and tab.is_enabled("Edit Freezer")

  tab.click("Power")
  tab.type("Watt limit (W)", "389")
  tab.press("tab")
  expect tab.has_text(css(".toast"), "what’s on now would be over the watt limit")
}

test "a practice day leaves nothing on" {
  var tab = open_at_ten()
  for step in ["Try a practice day", "Skip to 7:00", "Switch on Freezer"] { tab.click(step) }
  tab = next_morning(tab)
  expect left_on(tab).is_empty() and tab.is_enabled("Start the day")
}
