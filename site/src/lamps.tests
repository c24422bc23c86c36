// The word on tonight's lamps, and the battery's estimate after dusk. Chores that are planned for
// the evening are in chores_after_dusk.tests.
import random
import test_tabs { BrowserTab, css }
import ./browsing {
  check, enter, evening, load, open_at, prompts, read_meter, return_at, revision, start_at,
  stay_until, tonight,
}
import ./rules/fixtures { at, by_dusk }
import ./views/words

with test_tabs

// The storm gives 677 Wh. Standby, the freezer and the radio take 620 Wh, and charging loses 26 Wh.
// From 1,080 Wh that leaves 1,111 Wh, which is 151 Wh for 90 W of lamps after the floor and
// standby.
test "a stormy morning warns that the lamps will run short" {
  tab = open_at(at(6))
  check(tab, "Rain or snow", 30, 6)
  expect tonight(tab) == [
    "Tonight’s lamps will run short",
    "Only 1 h 40 min of the usual 6 h. Have candles ready.",
    "30%",
    "42%",
  ]
}

test "the reserve grows with the guests, who can't be fewer than none" {
  tab = open_at(at(6))
  check(tab, "Clear", 90, 0)
  expect tab.is_disabled("One guest fewer") and tonight(tab)[3] == "37%"
  for _ in 0..12 { tab.click("One guest more") }
  expect tab.value("Guests") == "12" and tonight(tab)[3] == "47%"
  expect tonight(tab)[0] == "Tonight’s lamps are covered"
}

fn set_lamp_hours(tab: BrowserTab, hours: Int) {
  tab.click("Power")
  enter(tab, "Hours a night", hours)
  tab.click("Today")
}

test "a freezer that's left on after dusk runs the lamps short" {
  var tab = start_at(at(17), chores: by_dusk)
  tab.click("Switch on Freezer")
  return_at(edit tab, at(18))
  read_meter(tab, 45)
  return_at(edit tab, at(20))
  expect evening(tab) == [
    "20:00",
    "Tonight’s lamps will run short",
    "Only 2 h 40 min of the remaining 4 h. Have candles ready.",
    "32% 1,160 Wh",
    "36% 1,280 Wh",
  ]
  expect prompts(tab)[0] == "Switch off: Freezer"
}

test "the meter counts the lamps while they burn, for the guests who are there" {
  var tab = start_at(at(17), chores: by_dusk)
  tab.click("Switch on Freezer")
  set_lamp_hours(tab, 3)
  return_at(edit tab, at(17, minute: 59))
  expect load(tab) == "140 of 1,000 W"
  return_at(edit tab, at(18))
  expect load(tab) == "230 of 1,000 W"
  enter(tab, "Guests", 10)
  return_at(edit tab, at(20, minute: 59))
  expect load(tab) == "250 of 1,000 W"
  return_at(edit tab, at(21))
  expect load(tab) == "140 of 1,000 W"
}

test "a late reading has to cover only the rest of the night" {
  var tab = start_at(at(17), chores: by_dusk)
  return_at(edit tab, at(22))
  read_meter(tab, 36)
  expect evening(tab) == [
    "22:00",
    "Tonight’s lamps are covered",
    "2 h of light to come, with 236 Wh to spare.",
    "36% 1,296 Wh",
    "30% 1,060 Wh",
  ]
}

test "a low reading says how much of the remaining light there will be" {
  var tab = start_at(at(17), chores: by_dusk)
  return_at(edit tab, at(22))
  read_meter(tab, 27)
  expect evening(tab)[1..3] == [
    "Tonight’s lamps will run short",
    "Only 1 h 1 min of the remaining 2 h. Have candles ready.",
  ]
  read_meter(tab, 24)
  expect evening(tab)[2] == "Nothing is left for them. Have candles ready."
}

fn is_verdict_above_now(tab: BrowserTab) -> Bool {
  tab.bounding_box(css(".tonight")).y < tab.bounding_box(css("section.now")).y
}

test "on a phone, a warning about the lamps is above Now from dusk" {
  set_time_limit(120s)
  tab = start_at(at(17), chores: by_dusk)
  tab.resize(390, 800)
  read_meter(tab, 30)
  stay_until(at(17, minute: 59))
  expect evening(tab)[..2] == ["17:59", "Tonight’s lamps will run short"]
  expect not is_verdict_above_now(tab)
  stay_until(at(18))
  expect is_verdict_above_now(tab)
  read_meter(tab, 50)
  expect evening(tab)[1] == "Tonight’s lamps are covered" and not is_verdict_above_now(tab)
}

test "a report that changes whether the lamps are covered says so, even if it changes it back" {
  var tab = start_at(at(17), chores: by_dusk)
  return_at(edit tab, at(22))
  read_meter(tab, 36)
  tab.click("Dismiss the revision")
  for (percent, news) in [
    (35, "The plan still holds."),
    (27, "The lamps will now run short."),
    (26, "The lamps will now run short."),
    (36, "The lamps are now covered."),
  ] {
    read_meter(tab, percent)
    expect revision(tab) == [news]
  }

  tab.click("Dismiss the revision")
  read_meter(tab, 37)
  expect revision(tab) == ["The plan still holds."]
}

test "a quiet evening keeps its energy to spare, and late guests count from when they come" {
  set_time_limit(120s)
  var tab = start_at(at(17), chores: by_dusk)
  return_at(edit tab, at(18))
  read_meter(tab, 50)
  expect evening(tab)[2] == "6 h of light to come, with 300 Wh to spare."

  // The page is closed for most of the time, and open for the last of it.
  return_at(edit tab, at(20, minute: 50))
  stay_until(at(21))
  at_nine: List<Text> = [
    "21:00",
    "Tonight’s lamps are covered",
    "3 h of light to come, with 300 Wh to spare.",
    "40% 1,470 Wh",
    "33% 1,170 Wh",
  ]
  expect evening(tab) == at_nine
  tab.reload()
  expect evening(tab) == at_nine
  expect tab.is_visible("Clear · 6 guests · battery about 40%")
    and tab.value("Battery reading") == "40"

  enter(tab, "Guests", 10)
  expect evening(tab)[2..]
    == ["3 h of light to come, with 240 Wh to spare.", "40% 1,470 Wh", "35% 1,230 Wh"]
  tab.click("Undo")
  expect evening(tab) == at_nine
}

test "once the lamps' hours are up, a low battery is a warning about its floor" {
  var tab = start_at(at(17), chores: by_dusk)
  set_lamp_hours(tab, 3)
  return_at(edit tab, at(18))
  read_meter(tab, 50)
  return_at(edit tab, at(23))
  expect evening(tab) == [
    "23:00",
    "Tonight’s lamps are covered",
    "Their hours are up, with 570 Wh to spare.",
    "39% 1,430 Wh",
    "24% 860 Wh",
  ]
  read_meter(tab, 22)
  expect evening(tab)[1] == "The battery will reach its floor before dawn"
  expect revision(tab) == ["The battery will now reach its floor before dawn."]
  expect tab.count(css(".tonight.short")) == 1
}

// It had run for its 150 minutes by 19:30, so 60 Wh are given back.
test "a freezer that went off by itself after dusk is charged only until then" {
  var tab = start_at(at(17), chores: by_dusk)
  tab.click("Switch on Freezer")
  return_at(edit tab, at(18))
  read_meter(tab, 45)
  return_at(edit tab, at(20))
  tab.click("Freezer went off at 19:30")
  expect evening(tab)[3] == "33% 1,220 Wh"
  expect prompts(tab) == ["The sun has gone, so the battery is for the lamps now."]
}

// Generated evenings

// The example lodge's evening, worked out apart from the page's code. The charge is in
// watt-minutes.
data Model { minute: Int, charge: Int, guests: Int, lamp_hours: Int, is_freezer_on: Bool }

fn Model.lamp_watts(self) -> Int { 60 + 5 * @guests }
fn Model.are_lamps_on(self, minute: Int) -> Bool { minute < (18 + @lamp_hours) * 60 }

fn Model.pass_minute(edit self) {
  @charge -= 20
  if @are_lamps_on(@minute) { @charge -= @lamp_watts() }
  if @is_freezer_on { @charge -= 120 }
  @charge = max(0, @charge)
  @minute += 1
}

fn Model.shown(self) -> List<Text> {
  var without_lamps = 720 * 60, wanted = 0, lit = 0
  for minute in @minute..(24 + 6) * 60 {
    without_lamps += 20
    if @are_lamps_on(minute) { wanted += 1 }
  }

  while without_lamps + (lit + 1) * @lamp_watts() <= @charge { lit += 1 }
  needed = without_lamps + wanted * @lamp_watts()
  (is_covered, spare) = (@charge >= needed, words.energy(@charge - needed))
  (verdict, reason): (Text, Text) = if is_covered and wanted > 0 {
    (
      "Tonight’s lamps are covered",
      "{words.duration(wanted)} of light to come, with {spare} to spare.",
    )
  } else if is_covered {
    ("Tonight’s lamps are covered", "Their hours are up, with {spare} to spare.")
  } else if wanted == 0 {
    (
      "The battery will reach its floor before dawn",
      "The lamps’ hours are up, but there’s too little for what’s always on.",
    )
  } else if lit == 0 {
    ("Tonight’s lamps will run short", "Nothing is left for them. Have candles ready.")
  } else {
    (
      "Tonight’s lamps will run short",
      "Only {words.duration(lit)} of the remaining {words.duration(wanted)}. Have candles ready.",
    )
  }

  (level, mark) = (@charge / one_percent, needed.ceil_div(one_percent))
  [
    words.time(@minute),
    verdict,
    reason,
    "{if is_covered { max(level, mark) } else { level }}% {words.energy(@charge)}",
    "{mark}% {words.energy(needed)}",
  ]
}

const one_percent = 36 * 60

// The thumb goes by way of 100%, since one that doesn't move gives no reading.
fn give_reading(tab: BrowserTab, edit model: Model, percent: Int) {
  read_meter(tab, 100)
  read_meter(tab, percent)
  model.charge = percent * one_percent
}

// Opening the page is slow, so the evenings are drawn from a few seeds.
test "whatever happens in an evening, the page agrees with a minute-by-minute model" {
  set_time_limit(120s)
  var rng = random.new(each(0..12))
  (lamp_hours, is_freezer_on) = (rng.below(13), rng.chance(0.5))
  var tab = start_at(at(17), chores: by_dusk)
  if is_freezer_on { tab.click("Switch on Freezer") }
  set_lamp_hours(tab, lamp_hours)
  return_at(edit tab, at(18))
  var model = Model { minute: 18 * 60, charge: 0, guests: 6, lamp_hours, is_freezer_on }
  give_reading(tab, edit model, rng.below(101))
  for _ in 0..4 {
    minutes = rng.below(90)
    return_at(edit tab, model.minute + minutes)
    for _ in 0..minutes { model.pass_minute() }
    expect evening(tab) == model.shown()
    match rng.below(3) {
      0 => give_reading(tab, edit model, rng.below(101))
      1 => {
        model.guests = rng.below(61)
        enter(tab, "Guests", model.guests)
      }
      else => {
        if model.is_freezer_on { tab.click("Freezer is off") }
        model.is_freezer_on = false
      }
    }

    expect evening(tab) == model.shown()
    expect tab.is_visible("Switch off: Freezer") == model.is_freezer_on
    expect not prompts(tab).any(prompt => prompt.starts_with("Switch on"))
  }
}
