// What's saved in the browser, and days that earlier versions saved.
import test_tabs { TabStorageArea, css }
import ./browsing { charted, evening, open_at, return_at, row, rows, start_at, tonight }
import ./rules/fixtures { at }

with test_tabs

test "saved data that's damaged is reported" {
  area = each(TabStorageArea.unsent, TabStorageArea.local)
  tab = if area == :unsent { start_at(at(7)) } else { open_at(at(6)) }
  notice = "What was saved here couldn’t be read, so check the lodge under Chores and Power."
  expect not tab.is_visible(notice)
  tab.store(area, "lodge", `{"system":`)
  tab.reload()
  expect tab.is_visible(notice) and tab.is_visible("Morning check")
  tab.click("Start the day")
  expect not tab.is_visible(notice)
}

// slow/killed_browser.py tries that with a real one.
test "all that's saved is in the area that outlasts a killed browser" {
  tab = start_at(at(7))
  expect tab.stored_keys(:unsent) == ["lodge"] and tab.stored_keys(:local).is_empty()
}

test "a tap that can't be saved is reported, and still counts while the page is open" {
  tab = start_at(at(7))
  tab.set_storage_full(true)
  for chore in ["Freezer", "Radio and torches"] { tab.click("Switch on {chore}") }
  expect tab.is_visible("Your changes couldn't be saved on this device.")
  expect tab.texts(css(".draw")) == ["180 of 1,000 W"]
}

// Earlier versions

// This is how a day was saved while its clock stopped at dusk. The freezer is still on.
const earlier_save = `{"system":{"panel_watts":1000,"sunlit":{"from":420,"to":1020},`
  + `"battery_watt_hours":3600,"floor_percent":20,"watt_limit":1000,"standby_watts":20,`
  + `"lamp_watts":60,"lamp_watts_per_guest":5,"lamp_hours":6},"entries":[{"id":3,"chore":`
  + `{"name":"Freezer","picture":"cold","kind":"need","watts":120,"minutes":150,`
  + `"minutes_per_guest":0,"is_cycle":false,"window":{"from":360,"to":1080},"by_hand":""},`
  + `"was_put_off":false,"today":{"running":{"since":1020,"minutes":150,"need":150},`
  + `"minutes_done":0,"is_skipped":false}}],"day":{"date":"2027-03-01","is_practice":false,`
  + `"began":1020,"now":1080,"morning":{"sky":"clear","battery":45,"guests":6},`
  + `"reports":[[1080,{"battery":45}]],"stints":[{"id":4,"watts":40,`
  + `"span":{"from":1020,"to":1080}}]},"next_id":9}`

test "a day that an earlier version saved opens, and goes on from dusk" {
  var tab = open_at(at(17))
  tab.store(:local, "lodge", earlier_save)
  return_at(edit tab, at(20))
  expect evening(tab)[3..] == ["32% 1,160 Wh", "36% 1,280 Wh"]
}

test "a change to an earlier version's lodge is kept, along with the rest of that lodge" {
  var tab = open_at(at(17))
  tab.store(:local, "lodge", earlier_save)
  return_at(edit tab, at(20))
  tab.click("Freezer went off at 19:30")
  tab.reload()
  expect evening(tab)[3] == "33% 1,220 Wh" and charted(tab) == ["Freezer"]
}

// It's the example lodge at 10:30. The pump has been on since 10:00, and the purifier has just
// begun.
const saved =
  `{"system":{"panel_watts":1000,"sunlit":{"from":420,"to":1020},"battery_watt_hours":3600,`
    + `"floor_percent":20,"watt_limit":1000,"standby_watts":20,"lamp_watts":60,`
    + `"lamp_watts_per_guest":5,"lamp_hours":6},"entries":[{"id":0,"chore":{"name":"Spring pump",`
    + `"picture":"pump","kind":"water","watts":370,"minutes":30,"minutes_per_guest":5,`
    + `"is_cycle":false,"window":{"from":360,"to":1080},"by_hand":"Carry water from the spring."},`
    + `"was_put_off":false,"today":{"running":{"since":600,"minutes":60,"need":60},`
    + `"minutes_done":0,"is_skipped":false,"expected_at":630}},{"id":1,`
    + `"chore":{"name":"UV purifier","picture":"glass","kind":"water","watts":60,"minutes":30,`
    + `"minutes_per_guest":5,"is_cycle":true,"window":{"from":360,"to":1080},`
    + `"by_hand":"Boil the drinking water on the stove."},"was_put_off":false,`
    + `"today":{"running":{"since":630,"minutes":60,"need":60},"minutes_done":0,"is_skipped":false,`
    + `"expected_at":630}},{"id":2,"chore":{"name":"Rice cooker","picture":"pot","kind":"need",`
    + `"watts":600,"minutes":30,"minutes_per_guest":2,"is_cycle":true,"window":{"from":600,`
    + `"to":780},"by_hand":"Cook the dal bhat on the wood stove."},"was_put_off":false,`
    + `"today":{"minutes_done":0,"is_skipped":false,"expected_at":720}},{"id":3,`
    + `"chore":{"name":"Freezer","picture":"cold","kind":"need","watts":120,"minutes":150,`
    + `"minutes_per_guest":0,"is_cycle":false,"window":{"from":360,"to":1080},"by_hand":""},`
    + `"was_put_off":false,"today":{"minutes_done":0,"is_skipped":false,"expected_at":630}},`
    + `{"id":4,"chore":{"name":"Radio and torches","picture":"radio","kind":"need","watts":40,`
    + `"minutes":120,"minutes_per_guest":0,"is_cycle":false,"window":{"from":360,"to":1080},`
    + `"by_hand":""},"was_put_off":false,"today":{"minutes_done":0,"is_skipped":false,`
    + `"expected_at":630}},{"id":5,"chore":{"name":"Guests’ phones","picture":"phone",`
    + `"kind":"extra","watts":80,"minutes":60,"minutes_per_guest":10,"is_cycle":false,`
    + `"window":{"from":360,"to":1080},"by_hand":""},"was_put_off":false,"today":{"minutes_done":0,`
    + `"is_skipped":false,"expected_at":750}},{"id":6,"chore":{"name":"Shower heater",`
    + `"picture":"shower","kind":"extra","watts":750,"minutes":15,"minutes_per_guest":8,`
    + `"is_cycle":false,"window":{"from":660,"to":1020},`
    + `"by_hand":"Warm a bucket on the stove for each guest."},"was_put_off":false,`
    + `"today":{"minutes_done":0,"is_skipped":false,"expected_at":765}},{"id":7,`
    + `"chore":{"name":"Washing machine","picture":"laundry","kind":"can_wait","watts":450,`
    + `"minutes":75,"minutes_per_guest":0,"is_cycle":true,"window":{"from":360,"to":900},`
    + `"by_hand":"Wash the sheets at the tap."},"was_put_off":false,"today":{"minutes_done":0,`
    + `"is_skipped":false}},{"id":8,"chore":{"name":"Flour mill","picture":"grain",`
    + `"kind":"can_wait","watts":550,"minutes":30,"minutes_per_guest":0,"is_cycle":false,`
    + `"window":{"from":360,"to":1080},"by_hand":"Grind on the stone janto."},"was_put_off":false,`
    + `"today":{"minutes_done":0,"is_skipped":false,"expected_at":660}}],`
    + `"day":{"date":"2027-03-01","is_practice":false,"began":600,"now":630,`
    + `"morning":{"sky":"clear","battery":45,"guests":6},"reports":[],"stints":[]},"next_id":9}`

// The plan and the figures are those that the page which saved it showed.
test "a day that was saved before chores could run after dusk goes on as it was" {
  tab = open_at(at(10, minute: 30))
  tab.store(:unsent, "lodge", saved)
  tab.reload()
  expect rows(tab) == [
    "Spring pump: On until 11:00",
    "UV purifier: On until 11:30",
    "Rice cooker: 12:00–12:42",
    "Freezer: 10:30–13:00",
    "Radio and torches: 10:30–12:30",
    "Guests’ phones: 12:30–14:30",
    "Shower heater: 12:45–13:48",
    "Washing machine: Put off",
    "Flour mill: 11:00–11:30",
  ]
  expect tonight(tab)[1..] == ["6 h of light, with 1,526 Wh to spare.", "84%", "42%"]
  expect tab.texts(css(".hour")).last() == "18:00"
  expect tab.attribute(css(".battery svg"), "viewBox") == "360 -1000 720 1000"

  tab.click("Chores")
  expect tab.texts(css("section.kind-water li:first-child .badge"))
    == ["On now, so it can’t be edited", "Or by hand"]
  tab.click("Edit Guests’ phones")
  expect tab.value("Until hour") == "18"
}

// It's the example lodge at 19:30. It was started at 19:00 with 70%, and the pump and the purifier
// have been on since.
const saved_in_the_evening =
  `{"system":{"panel_watts":1000,"sunlit":{"from":420,"to":1020},"battery_watt_hours":3600,`
    + `"floor_percent":20,"watt_limit":1000,"standby_watts":20,"lamp_watts":60,`
    + `"lamp_watts_per_guest":5,"lamp_hours":6},"entries":[{"id":0,"chore":{"name":"Spring pump",`
    + `"picture":"pump","kind":"water","watts":370,"minutes":30,"minutes_per_guest":5,`
    + `"is_cycle":false,"window":{"from":360,"to":1320},`
    + `"by_hand":"Carry water from the spring."},"was_put_off":false,`
    + `"today":{"running":{"since":1140,"minutes":60,"need":60},"minutes_done":0,`
    + `"is_skipped":false,"expected_at":1140}},{"id":1,"chore":{"name":"UV purifier",`
    + `"picture":"glass","kind":"water","watts":60,"minutes":30,"minutes_per_guest":5,`
    + `"is_cycle":true,"window":{"from":360,"to":1320},`
    + `"by_hand":"Boil the drinking water on the stove."},"was_put_off":false,`
    + `"today":{"running":{"since":1140,"minutes":60,"need":60},"minutes_done":0,`
    + `"is_skipped":false,"expected_at":1140}},{"id":2,"chore":{"name":"Rice cooker",`
    + `"picture":"pot","kind":"need","watts":600,"minutes":30,"minutes_per_guest":2,`
    + `"is_cycle":true,"window":{"from":600,"to":780},`
    + `"by_hand":"Cook the dal bhat on the wood stove."},"was_put_off":false,`
    + `"today":{"minutes_done":0,"is_skipped":false}},{"id":3,"chore":{"name":"Freezer",`
    + `"picture":"cold","kind":"need","watts":120,"minutes":150,"minutes_per_guest":0,`
    + `"is_cycle":false,"window":{"from":360,"to":1080},"by_hand":""},"was_put_off":false,`
    + `"today":{"minutes_done":0,"is_skipped":false}},{"id":4,`
    + `"chore":{"name":"Radio and torches","picture":"radio","kind":"need","watts":40,`
    + `"minutes":120,"minutes_per_guest":0,"is_cycle":false,"window":{"from":360,"to":1080},`
    + `"by_hand":""},"was_put_off":false,"today":{"minutes_done":0,"is_skipped":false}},{"id":5,`
    + `"chore":{"name":"Guests’ phones","picture":"phone","kind":"extra","watts":80,"minutes":60,`
    + `"minutes_per_guest":10,"is_cycle":false,"window":{"from":360,"to":1320},"by_hand":""},`
    + `"was_put_off":false,"today":{"minutes_done":0,"is_skipped":false,"expected_at":1200}},`
    + `{"id":6,"chore":{"name":"Shower heater","picture":"shower","kind":"extra","watts":750,`
    + `"minutes":15,"minutes_per_guest":8,"is_cycle":false,"window":{"from":660,"to":1020},`
    + `"by_hand":"Warm a bucket on the stove for each guest."},"was_put_off":false,`
    + `"today":{"minutes_done":0,"is_skipped":false}},{"id":7,"chore":{"name":"Washing machine",`
    + `"picture":"laundry","kind":"can_wait","watts":450,"minutes":75,"minutes_per_guest":0,`
    + `"is_cycle":true,"window":{"from":360,"to":900},"by_hand":"Wash the sheets at the tap."},`
    + `"was_put_off":false,"today":{"minutes_done":0,"is_skipped":false}},{"id":8,`
    + `"chore":{"name":"Flour mill","picture":"grain","kind":"can_wait","watts":550,"minutes":30,`
    + `"minutes_per_guest":0,"is_cycle":false,"window":{"from":360,"to":1080},`
    + `"by_hand":"Grind on the stone janto."},"was_put_off":false,"today":{"minutes_done":0,`
    + `"is_skipped":false}}],"day":{"date":"2027-03-01","is_practice":false,"began":1140,`
    + `"now":1170,"morning":{"sky":"clear","battery":70,"guests":6},"reports":[],"stints":[]},`
    + `"next_id":9}`

test "a day that was saved before a chore could follow another goes on as it was" {
  tab = open_at(at(19, minute: 30))
  tab.store(:unsent, "lodge", saved_in_the_evening)
  tab.reload()
  expect row(tab, "Spring pump") == "On until 20:00"
  expect row(tab, "UV purifier") == "On until 20:00"
  expect tonight(tab)[1] == "4 h 30 min of light to come, with 540 Wh to spare."

  tab.click("Chores")
  expect tab.texts(css("section.kind-water li:last-child .badge"))
    == ["On now, so it can’t be edited", "Uninterruptible", "6:00–22:00", "Or by hand"]
}
