import test_tabs { css }
import ./browsing { check, open_at_dawn, tonight }

with test_tabs

// The storm gives 677 Wh. Standby, the freezer and the radio take 620 Wh, and charging loses 26 Wh.
// From 1,080 Wh that leaves 1,111 Wh, which is 151 Wh for 90 W of lamps after the floor and
// standby.
test "a stormy morning warns that the lamps will run short" {
  tab = open_at_dawn()
  check(tab, "Rain or snow", 30, 6)
  expect tonight(tab) == [
    "Tonight’s lamps will run short",
    "Only 1 h 40 min of the usual 6 h. Have candles ready.",
    "30%",
    "42%",
  ]
}

test "the reserve grows with the guests, who can't be fewer than none" {
  tab = open_at_dawn()
  check(tab, "Clear", 90, 0)
  expect tab.is_disabled("One guest fewer") and tonight(tab)[3] == "37%"
  for _ in 0..12 { tab.click("One guest more") }
  expect tab.value("Guests") == "12" and tonight(tab)[3] == "47%"
  expect tonight(tab)[0] == "Tonight’s lamps are covered"
}
