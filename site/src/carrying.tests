// Real days in the example lodge on which the water is carried while others wait for it.
import test_tabs
import ./browsing { rows, tonight }
import ./rules/example
import ./rules/fixtures { at }
import ./visits { obey, start_at }

with test_tabs

test "the mill isn't offered the power of the purifier and the phones" {
  (hour, times, spare) =
    each((6, ["12:15–13:15", "13:15–15:15"], 128), (9, ["9:30–10:30", "14:00–16:00"], 90))
  var visit = start_at(at(hour), example.chores, 50, sky: "Rain or snow")
  expect rows(visit.tab)[..2] == ["By hand", "After Spring pump"]
  expect rows(visit.tab)[8] == "Put off"
  obey(visit.tab)

  visit.return_at(at(hour, minute: 30))
  visit.tab.click("Spring pump was done by hand")
  expect [rows(visit.tab)[1], rows(visit.tab)[5]] == times
  expect tonight(visit.tab)[1] == "6 h of light, with {spare} Wh to spare."
}
