// Chores after dusk. Each day has the example's system, whose lamps take 90 W for 6 guests.
import test_tabs { BrowserTab, css }
import ./browsing {
  enter, listed, load, obey, prompts, return_at, revision, row, rows, start_at, stay_until, tonight,
}
import ./rules/chore { Chore }
import ./rules/fixtures { at, example_chore, example_id, hours, supper, unlinked }

with test_tabs

const washing = example_chore("Washing machine")

test "supper's rice is set aside from the morning on, and the energy to spare stays the same" {
  var tab = start_at(at(10), sky: "Overcast", battery: 35, chores: [washing, supper])
  expect rows(tab) == ["Supper’s rice: 19:00–19:45", "Washing machine: Put off"]
  expect tonight(tab)[1..] == ["6 h of light, with 225 Wh to spare.", "60%", "42%", "450 Wh"]
  expect tab.is_visible("Set aside for chores")

  return_at(edit tab, at(18))
  expect tonight(tab)[1] == "6 h of light to come, with 225 Wh to spare."
  expect prompts(tab) == ["No switch to touch until 19:00."]
  return_at(edit tab, at(19))
  tab.click("Switch on Supper’s rice")
  return_at(edit tab, at(19, minute: 20))
  expect tonight(tab)[1] == "4 h 40 min of light to come, with 225 Wh to spare."
  expect tonight(tab)[4] == "250 Wh" and load(tab) == "710 of 1,000 W"

  return_at(edit tab, at(19, minute: 45))
  tab.click("Supper’s rice is off")
  return_at(edit tab, at(22))
  expect tonight(tab)[1] == "2 h of light to come, with 225 Wh to spare."
  expect not tab.is_visible("Set aside for chores")
}

test "without the rice, the washing is offered" {
  tab = start_at(at(10), sky: "Overcast", battery: 35, chores: [washing])
  expect tab.count(css(".bar")) == 1 and row(tab, "Washing machine") != "Put off"
}

test "with less in the battery, the rice is done by hand" {
  tab = start_at(at(10), sky: "Overcast", battery: 25, chores: [washing, supper])
  expect rows(tab) == ["Supper’s rice: By hand", "Washing machine: Put off"]
  expect tonight(tab)[1..] == ["6 h of light, with 315 Wh to spare.", "50%", "42%"]
}

const kettle = Chore { ..supper, name: "Kettle", watts: 900, minutes: 30, window: hours(17, 22) }

// The warnings that are above Now.
fn warnings(tab: BrowserTab) -> List<Text> { tab.texts(css(".alert:has(~ .now)")) }

test "a kettle that the lamps would take over the limit is done by hand" {
  tab = start_at(at(17, minute: 45), battery: 90, chores: [kettle])
  expect listed(tab, "By hand today") == [
    "Cook it on the stove.",
    "In place of Kettle. With the lamps on, it would be over the watt limit.",
  ]
  expect warnings(tab).is_empty()
}

// It's 17:50, and two more guests have just come.
fn boil_for_late_guests(chore: Chore) -> BrowserTab {
  var tab = start_at(at(17, minute: 45), battery: 90, guests: 4, chores: [chore])
  expect prompts(tab)[1].starts_with("900 W until 18:15.")
  tab.click("Switch on Kettle")
  expect warnings(tab).is_empty()
  return_at(edit tab, at(17, minute: 50))
  enter(tab, "Guests", 6)
  tab
}

test "a cycle that late guests take over the limit runs on, with a warning" {
  tab = boil_for_late_guests(kettle)
  for minute in at(17, minute: 50)..at(18, minute: 15) {
    stay_until(minute)
    when = if minute < at(18) { "At 18:00 the lamps will make" } else { "The lamps make" }
    expect warnings(tab) == ["{when} 10 W too many for the watt limit, so leave some of them off."]
    expect prompts(tab) == ["No switch to touch until 18:15."]
    if minute == at(18, minute: 5) {
      expect load(tab) == "1,010 of 1,000 W"
      tab.reload()
      expect load(tab) == "1,010 of 1,000 W"
    }
  }

  stay_until(at(18, minute: 15))
  expect prompts(tab)[0] == "Switch off: Kettle" and warnings(tab).is_empty()
}

test "a kettle that can pause is prompted off instead" {
  tab = boil_for_late_guests(Chore { ..kettle, is_cycle: false })
  expect warnings(tab).is_empty()
  expect prompts(tab)
    == ["Switch off: Kettle", "With the lamps on, it would be over the watt limit."]
}

test "more lamps aren't refused for taking what's on over the limit" {
  var tab = boil_for_late_guests(kettle)
  return_at(edit tab, at(18, minute: 5))
  tab.click("Power")
  enter(tab, "House lamps (W)", 100)
  tab.click("Today")
  expect load(tab) == "1,050 of 1,000 W"
  expect warnings(tab)[0].starts_with("The lamps make 50 W too many")
}

// The example's pump, purifier and phones are started at 19:00, and it's now 20:00.
fn charge_phones_after_water() -> BrowserTab {
  chores = ["Spring pump", "UV purifier", "Guests’ phones"].map(name => unlinked[example_id(name)])
  var tab = start_at(at(19), battery: 70, chores: chores)
  expect rows(tab)
    == ["Spring pump: 19:00–20:00", "UV purifier: 19:00–20:00", "Guests’ phones: 20:00–22:00"]
  expect tonight(tab)[1..]
    == ["5 h of light to come, with 540 Wh to spare.", "70% 2,520 Wh", "39% 1,390 Wh", "590 Wh"]
  for name in ["Spring pump", "UV purifier"] { tab.click("Switch on {name}") }
  expect load(tab) == "540 of 1,000 W"

  return_at(edit tab, at(20))
  for step in ["Spring pump is off", "UV purifier is off", "Switch on Guests’ phones"] {
    tab.click(step)
  }

  tab
}

test "in a day that starts after dusk, a low reading has the phones give way" {
  var tab = charge_phones_after_water()
  return_at(edit tab, at(20, minute: 30))
  enter(tab, "Battery reading", 34)
  expect prompts(tab) == ["Switch off: Guests’ phones", "The battery is being saved for tonight."]
  expect tonight(tab)[1] == "Only 3 h 29 min of the remaining 3 h 30 min. Have candles ready."
}

test "the phones go off at 22:00, and a low reading then brings a warning above Now" {
  set_time_limit(120s)
  var tab = charge_phones_after_water()
  return_at(edit tab, at(22))
  tab.resize(390, 800)
  expect prompts(tab) == ["Switch off: Guests’ phones", "It has run for long enough."]
  tab.click("Guests’ phones is off")
  enter(tab, "Battery reading", 27)
  expect tonight(tab)[1] == "Only 1 h 1 min of the remaining 2 h. Have candles ready."
  expect revision(tab) == ["The lamps will now run short."]
  expect tab.bounding_box(css(".tonight")).y < tab.bounding_box(css("section.now")).y
}

const heater = Chore {
  name: "Heater",
  kind: :need,
  watts: 300,
  minutes: 60,
  is_cycle: true,
  window: hours(18, 22),
}

test "a need with no way by hand may use the reserve in the evening" {
  tab = start_at(at(19), battery: 45, chores: [heater])
  expect prompts(tab)[0] == "Switch on: Heater"
  expect tonight(tab)[1] == "Only 4 h 13 min of the remaining 5 h. Have candles ready."
}

test "one with a way by hand may not" {
  tab = start_at(at(19), battery: 45, chores: [Chore { ..heater, by_hand: "Light the stove." }])
  expect rows(tab) == ["Heater: By hand"]
  expect tonight(tab)[..2]
    == ["Tonight’s lamps are covered", "5 h of light to come, with 230 Wh to spare."]
}

test "and neither may take the battery to its floor" {
  tab = start_at(at(19), battery: 30, chores: [heater])
  expect listed(tab, "Has to wait") == ["Heater", "Not today. The battery would run too low."]
}

fn next_switch(tab: BrowserTab) -> Int? {
  time = try prompts(tab)[0].strip_prefix("No switch to touch until ")?.strip_suffix(".")
  (hour, minute) = time.cut(':')
  at(try hour.to_int(), minute: try minute?.to_int())
}

test "trekkers who come at 17:30 get their water, and then their phones" {
  set_time_limit(120s)
  var tab = start_at(at(6), battery: 55, guests: 4, chores: unlinked)
  expect not tab.is_visible("Set aside for chores")
  while next_switch(tab) is some(minute) {
    return_at(edit tab, minute)
    obey(tab)
  }

  expect rows(tab).all(line => line.ends_with(": Done"))
  return_at(edit tab, at(17, minute: 30))
  enter(tab, "Battery reading", 80)
  enter(tab, "Guests", 10)
  expect row(tab, "Spring pump") == "17:30–18:00"
  expect row(tab, "UV purifier") == "17:30–18:30"
  expect row(tab, "Guests’ phones") == "18:30–19:30"
  expect row(tab, "Shower heater") == "By hand"
  expect tonight(tab)[1] == "6 h of light, with 927 Wh to spare."
  expect listed(tab, "By hand today")
    .has("In place of Shower heater. There isn’t enough time left for it.")

  obey(tab)
  return_at(edit tab, at(18))
  expect prompts(tab) == ["Switch off: Spring pump", "It has run for long enough."]
  expect row(tab, "UV purifier") == "On until 18:30"
}

test "at 21:15 the purifier doesn't fit, so the water is boiled and the phones wait" {
  tab = start_at(at(21, minute: 15), battery: 90)
  expect listed(tab, "By hand today")[2..4] == [
    "Boil the drinking water on the stove.",
    "In place of UV purifier. There isn’t enough time left for it.",
  ]
  expect row(tab, "Guests’ phones") == "After the water"
  expect row(tab, "Shower heater") == "By hand"
  expect prompts(tab) == ["The sun has gone, so the battery is for the lamps now."]
}
