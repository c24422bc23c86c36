import test_tabs { BrowserTab }
import ./browsing { start_clear_day }

with test_tabs

fn expect_refusal(tab: BrowserTab, field: Str, typed: Int, range: Str) {
  before = tab.value(field)
  tab.type(field, "{typed}")
  tab.press("tab")
  expect tab.is_visible("{field}: Enter from {range}.")
  expect tab.value(field) == before
}

test "too many guests, or too high a watt limit, is answered with the range" {
  tab = start_clear_day()
  expect_refusal(tab, "Guests", 61, "0 to 60 guests")
  tab.click("Power")
  expect_refusal(tab, "Watt limit (W)", 20_001, "0 to 20,000 watts")
}
