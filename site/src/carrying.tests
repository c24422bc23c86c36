// Real days in the example lodge on which the water is carried while others wait for it.
import test_tabs
import ./browsing { obey, return_at, rows, start_at, tonight }
import ./rules/fixtures { at }

with test_tabs

test "the mill isn't offered the power of the purifier and the phones" {
  (hour, times, spare) =
    each((6, ["12:15–13:15", "13:15–15:15"], 128), (9, ["9:30–10:30", "14:00–16:00"], 90))
  var tab = start_at(at(hour), sky: "Rain or snow", battery: 50)
  expect rows(tab)[..2] == ["By hand", "After Spring pump"]
  expect rows(tab)[8] == "Put off"
  obey(tab)

  return_at(edit tab, at(hour, minute: 30))
  tab.click("Spring pump was done by hand")
  expect [rows(tab)[1], rows(tab)[5]] == times
  expect tonight(tab)[1] == "6 h of light, with {spare} Wh to spare."
}
