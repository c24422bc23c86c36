// Real days in the example lodge on which the water is carried while others wait for it.
import test_tabs
import ./browsing { obey, return_at, row, start_at, tonight }
import ./rules/fixtures { at }

with test_tabs

test "the mill isn't offered the power of the purifier and the phones" {
  (hour, times, spare) =
    each((6, ["12:15–13:15", "13:15–15:15"], 128), (9, ["9:30–10:30", "14:00–16:00"], 90))
  var tab = start_at(at(hour), sky: "Rain or snow", battery: 50)
  expect row(tab, "Spring pump") == "By hand"
  expect row(tab, "UV purifier") == "After Spring pump"
  expect row(tab, "Flour mill") == "Put off"
  obey(tab)

  return_at(edit tab, at(hour, minute: 30))
  tab.click("Spring pump was done by hand")
  expect [row(tab, "UV purifier"), row(tab, "Guests’ phones")] == times
  expect tonight(tab)[1] == "6 h of light, with {spare} Wh to spare."
}
