// Each field for a number refuses one that's out of range, and says what the range is.
import test_tabs { BrowserTab, css }
import ./browsing { enter, open_at, start_at }
import ./rules/fixtures { at }

with test_tabs

fn expect_refusal(tab: BrowserTab, field: Str, typed: Int, range: Str) {
  before = tab.value(field)
  enter(tab, field, typed)
  expect tab.is_visible("{field}: Enter from {range}.")
  expect tab.value(field) == before
}

test "too many guests, or too high a watt limit, is answered with the range" {
  tab = start_at(at(6))
  expect_refusal(tab, "Guests", 61, "0 to 60 guests")
  tab.click("Power")
  expect_refusal(tab, "Watt limit (W)", 20_001, "0 to 20,000 watts")
}

data Limits { field: Str, low: Int, high: Int, unit: Str = "" }

fn Limits.range(self) -> Text { "{@low} to {@high.with_commas()}{@unit}" }

fn watts(field: Str) -> Limits { Limits { field, low: 0, high: 20_000, unit: " watts" } }

fn minutes(field: Str) -> Limits { Limits { field, low: 0, high: 720, unit: " minutes" } }

// Counting the fields means that one which is added later has to be listed here.
fn number_fields(tab: BrowserTab) -> Int { tab.count(css("input[inputmode=numeric]")) }

test "each number that saves itself gives its range when it's just outside it" {
  set_time_limit(120s)
  tab = open_at(at(6))
  guests = Limits { field: "Guests", low: 0, high: 60, unit: " guests" }
  power = [
    watts("Panels (W)"),
    watts("Watt limit (W)"),
    watts("Always on (W)"),
    Limits { field: "Capacity (Wh)", low: 100, high: 100_000, unit: " watt-hours" },
    Limits { field: "Floor (%)", low: 0, high: 100 },
    watts("House lamps (W)"),
    watts("For each guest (W)"),
    Limits { field: "Hours a night", low: 0, high: 12, unit: " hours" },
  ]

  for (screen, fields) in [("Today", [guests].list()), ("Power", power.list())] {
    tab.click(screen)
    expect number_fields(tab) == fields.size
    for limits in fields {
      for typed in [limits.low - 1, limits.high + 1] {
        expect_refusal(tab, limits.field, typed, limits.range())
        tab.click("Dismiss")
      }

      tab.type(limits.field, limits.high.with_commas())
      tab.press("tab")
    }

    // The top of each range was saved, and not just left in its field.
    tab.click("Chores")
    tab.click(screen)
    for limits in fields { expect tab.value(limits.field) == "{limits.high}" }
  }
}

test "each number in a chore's form gives its range when it's just outside it" {
  tab = open_at(at(6))
  tab.click("Chores")
  tab.click("Edit Freezer")
  fields = [watts("Watts"), minutes("Minutes a day"), minutes("Minutes more a guest")]
  expect number_fields(tab) == fields.size
  for limits in fields {
    for typed in [limits.low - 1, limits.high + 1] {
      tab.type(limits.field, "{typed}")
      tab.click("Save")
      expect tab.texts(css(".field-error")) == ["Enter from {limits.range()}."]
      tab.type(limits.field, "10")
    }
  }

  tab.click("Save")
  expect tab.is_visible("10 W · 10 min + 10 min a guest")
}
