import random
import test_tabs { BrowserTab, css, wait }
import ./browsing {
  charted, enter, load, next_day, open_at, points, prompts, return_at, revision, start_at,
  stay_until, tonight,
}
import ./rules/chore { Chore }
import ./rules/example
import ./rules/fixtures { at }
import ./rules/units { Span, dusk }
import ./views/words

with test_tabs

// With no chore's hours going past dusk, the evening is for the lamps alone.
const by_dusk: List<Chore> = example.chores.map(chore => Chore {
  ..chore,
  window: Span { ..chore.window, to: min(dusk, chore.window.to) },
})

fn read_meter(tab: BrowserTab, percent: Int) { enter(tab, "Battery reading", percent) }

fn set_lamp_hours(tab: BrowserTab, hours: Int) {
  tab.click("Power")
  enter(tab, "Hours a night", hours)
  tab.click("Today")
}

// The time, the verdict and its reason, and then the battery and what's still needed.
fn evening(tab: BrowserTab) -> List<Text> { tab.texts(css(".scene h2, .tonight :is(h2, p, dd)")) }

test "a freezer that's left on after dusk runs the lamps short" {
  var tab = start_at(at(17), chores: by_dusk)
  tab.click("Switch on Freezer")
  return_at(edit tab, at(18))
  read_meter(tab, 45)
  return_at(edit tab, at(20))
  expect evening(tab) == [
    "20:00",
    "Tonight’s lamps will run short",
    "Only 2 h 40 min of the remaining 4 h. Have candles ready.",
    "32% 1,160 Wh",
    "36% 1,280 Wh",
  ]
  expect prompts(tab)[0] == "Switch off: Freezer"
}

test "the meter counts the lamps while they burn, for the guests who are there" {
  var tab = start_at(at(17), chores: by_dusk)
  tab.click("Switch on Freezer")
  set_lamp_hours(tab, 3)
  return_at(edit tab, at(17, minute: 59))
  expect load(tab) == "140 of 1,000 W"
  return_at(edit tab, at(18))
  expect load(tab) == "230 of 1,000 W"
  enter(tab, "Guests", 10)
  return_at(edit tab, at(20, minute: 59))
  expect load(tab) == "250 of 1,000 W"
  return_at(edit tab, at(21))
  expect load(tab) == "140 of 1,000 W"
}

test "a late reading has to cover only the rest of the night" {
  var tab = start_at(at(17), chores: by_dusk)
  return_at(edit tab, at(22))
  read_meter(tab, 36)
  expect evening(tab) == [
    "22:00",
    "Tonight’s lamps are covered",
    "2 h of light to come, with 236 Wh to spare.",
    "36% 1,296 Wh",
    "30% 1,060 Wh",
  ]
}

test "a low reading says how much of the remaining light there will be" {
  var tab = start_at(at(17), chores: by_dusk)
  return_at(edit tab, at(22))
  read_meter(tab, 27)
  expect evening(tab)[1..3] == [
    "Tonight’s lamps will run short",
    "Only 1 h 1 min of the remaining 2 h. Have candles ready.",
  ]
  read_meter(tab, 24)
  expect evening(tab)[2] == "Nothing is left for them. Have candles ready."
}

fn is_verdict_above_now(tab: BrowserTab) -> Bool {
  tab.bounding_box(css(".tonight")).y < tab.bounding_box(css("section.now")).y
}

test "on a phone, a warning about the lamps is above Now from dusk" {
  set_time_limit(120s)
  tab = start_at(at(17), chores: by_dusk)
  tab.resize(390, 800)
  read_meter(tab, 30)
  stay_until(at(17, minute: 59))
  expect evening(tab)[..2] == ["17:59", "Tonight’s lamps will run short"]
  expect not is_verdict_above_now(tab)
  stay_until(at(18))
  expect is_verdict_above_now(tab)
  read_meter(tab, 50)
  expect evening(tab)[1] == "Tonight’s lamps are covered" and not is_verdict_above_now(tab)
}

test "a report that changes whether the lamps are covered says so, even if it changes it back" {
  var tab = start_at(at(17), chores: by_dusk)
  return_at(edit tab, at(22))
  read_meter(tab, 36)
  tab.click("Dismiss the revision")
  for (percent, news) in [
    (35, "The plan still holds."),
    (27, "The lamps will now run short."),
    (26, "The lamps will now run short."),
    (36, "The lamps are now covered."),
  ] {
    read_meter(tab, percent)
    expect revision(tab) == [news]
  }

  tab.click("Dismiss the revision")
  read_meter(tab, 37)
  expect revision(tab) == ["The plan still holds."]
}

test "a quiet evening keeps its energy to spare, and late guests count from when they come" {
  set_time_limit(120s)
  var tab = start_at(at(17), chores: by_dusk)
  return_at(edit tab, at(18))
  read_meter(tab, 50)
  expect evening(tab)[2] == "6 h of light to come, with 300 Wh to spare."

  // The page is closed for most of the time, and open for the last of it.
  return_at(edit tab, at(20, minute: 50))
  stay_until(at(21))
  at_nine: List<Text> = [
    "21:00",
    "Tonight’s lamps are covered",
    "3 h of light to come, with 300 Wh to spare.",
    "40% 1,470 Wh",
    "33% 1,170 Wh",
  ]
  expect evening(tab) == at_nine
  tab.reload()
  expect evening(tab) == at_nine
  expect tab.is_visible("Clear · 6 guests · battery about 40%")
    and tab.value("Battery reading") == "40"

  enter(tab, "Guests", 10)
  expect evening(tab)[2..]
    == ["3 h of light to come, with 240 Wh to spare.", "40% 1,470 Wh", "35% 1,230 Wh"]
  tab.click("Undo")
  expect evening(tab) == at_nine
}

test "once the lamps' hours are up, a low battery is a warning about its floor" {
  var tab = start_at(at(17), chores: by_dusk)
  set_lamp_hours(tab, 3)
  return_at(edit tab, at(18))
  read_meter(tab, 50)
  return_at(edit tab, at(23))
  expect evening(tab) == [
    "23:00",
    "Tonight’s lamps are covered",
    "Their hours are up, with 570 Wh to spare.",
    "39% 1,430 Wh",
    "24% 860 Wh",
  ]
  read_meter(tab, 22)
  expect evening(tab)[1] == "The battery will reach its floor before dawn"
  expect revision(tab) == ["The battery will now reach its floor before dawn."]
  expect tab.count(css(".tonight.short")) == 1
}

// It had run for its 150 minutes by 19:30, so 60 Wh are given back.
test "a freezer that went off by itself after dusk is charged only until then" {
  var tab = start_at(at(17), chores: by_dusk)
  tab.click("Switch on Freezer")
  return_at(edit tab, at(18))
  read_meter(tab, 45)
  return_at(edit tab, at(20))
  tab.click("Freezer went off at 19:30")
  expect evening(tab)[3] == "33% 1,220 Wh"
  expect prompts(tab) == ["The sun has gone, so the battery is for the lamps now."]
}

fn chart(tab: BrowserTab) -> List<Text> {
  shapes =
    [".sun-edge", ".load.kind-need", ".charge-edge"].map(shape => points(tab, shape).join(" "))
  shapes + tab.texts(css("div.lane small, .mark"))
}

test "the chart ends with the chores' hours, and a later reading doesn't redraw it" {
  var tab = start_at(at(17), chores: by_dusk)
  tab.click("Switch on Freezer")
  return_at(edit tab, at(18))
  read_meter(tab, 50)
  at_dusk = chart(tab)
  expect at_dusk[2].ends_with(" 1080,-500") and at_dusk.has("45% → 50%")
  return_at(edit tab, at(18, minute: 1))
  read_meter(tab, 20)
  expect chart(tab) == at_dusk
  return_at(edit tab, at(23, minute: 59))
  expect evening(tab)[0] == "23:59" and chart(tab) == at_dusk
  stay_until(next_day)
  expect tab.is_visible("Morning check")
}

test "a practice day stops at dusk if no chore's hours go past it" {
  tab = open_at(at(22), chores: by_dusk)
  tab.click("Power")
  enter(tab, "Watt limit (W)", 20)
  tab.click("Today")
  tab.click("Try a practice day")
  tab.click("Skip to 18:00")
  read_meter(tab, 50)
  wait(5m)
  expect tab.texts(css(".scene :is(h2, p)"))
    == ["Lamps on", "Clear · 6 guests · battery about 50% at dusk"]
  expect tonight(tab)[1..] == ["6 h of light, with 300 Wh to spare.", "50%", "42%"]
}

// This is how a day was saved while its clock stopped at dusk. The freezer is still on.
const earlier_save = `{"system":{"panel_watts":1000,"sunlit":{"from":420,"to":1020},`
  + `"battery_watt_hours":3600,"floor_percent":20,"watt_limit":1000,"standby_watts":20,`
  + `"lamp_watts":60,"lamp_watts_per_guest":5,"lamp_hours":6},"entries":[{"id":3,"chore":`
  + `{"name":"Freezer","picture":"cold","kind":"need","watts":120,"minutes":150,`
  + `"minutes_per_guest":0,"is_cycle":false,"window":{"from":360,"to":1080},"by_hand":""},`
  + `"was_put_off":false,"today":{"running":{"since":1020,"minutes":150,"need":150},`
  + `"minutes_done":0,"is_skipped":false}}],"day":{"date":"2027-03-01","is_practice":false,`
  + `"began":1020,"now":1080,"morning":{"sky":"clear","battery":45,"guests":6},`
  + `"reports":[[1080,{"battery":45}]],"stints":[{"id":4,"watts":40,`
  + `"span":{"from":1020,"to":1080}}]},"next_id":9}`

test "a day that an earlier version saved opens, and goes on from dusk" {
  var tab = open_at(at(17))
  tab.store(:local, "lodge", earlier_save)
  return_at(edit tab, at(20))
  expect evening(tab)[3..] == ["32% 1,160 Wh", "36% 1,280 Wh"]
}

test "a change to an earlier version's lodge is kept, along with the rest of that lodge" {
  var tab = open_at(at(17))
  tab.store(:local, "lodge", earlier_save)
  return_at(edit tab, at(20))
  tab.click("Freezer went off at 19:30")
  tab.reload()
  expect evening(tab)[3] == "33% 1,220 Wh" and charted(tab) == ["Freezer"]
}

// The example lodge's evening, worked out apart from the page's code. The charge is in
// watt-minutes.
data Model { minute: Int, charge: Int, guests: Int, lamp_hours: Int, is_freezer_on: Bool }

fn Model.lamp_watts(self) -> Int { 60 + 5 * @guests }
fn Model.are_lamps_on(self, minute: Int) -> Bool { minute < (18 + @lamp_hours) * 60 }

fn Model.pass_minute(edit self) {
  @charge -= 20
  if @are_lamps_on(@minute) { @charge -= @lamp_watts() }
  if @is_freezer_on { @charge -= 120 }
  @charge = max(0, @charge)
  @minute += 1
}

fn Model.shown(self) -> List<Text> {
  var without_lamps = 720 * 60, wanted = 0, lit = 0
  for minute in @minute..(24 + 6) * 60 {
    without_lamps += 20
    if @are_lamps_on(minute) { wanted += 1 }
  }

  while without_lamps + (lit + 1) * @lamp_watts() <= @charge { lit += 1 }
  needed = without_lamps + wanted * @lamp_watts()
  (is_covered, spare) = (@charge >= needed, words.energy(@charge - needed))
  (verdict, reason): (Text, Text) = if is_covered and wanted > 0 {
    (
      "Tonight’s lamps are covered",
      "{words.duration(wanted)} of light to come, with {spare} to spare.",
    )
  } else if is_covered {
    ("Tonight’s lamps are covered", "Their hours are up, with {spare} to spare.")
  } else if wanted == 0 {
    (
      "The battery will reach its floor before dawn",
      "The lamps’ hours are up, but there’s too little for what’s always on.",
    )
  } else if lit == 0 {
    ("Tonight’s lamps will run short", "Nothing is left for them. Have candles ready.")
  } else {
    (
      "Tonight’s lamps will run short",
      "Only {words.duration(lit)} of the remaining {words.duration(wanted)}. Have candles ready.",
    )
  }

  (level, mark) = (@charge / one_percent, needed.ceil_div(one_percent))
  [
    words.time(@minute),
    verdict,
    reason,
    "{if is_covered { max(level, mark) } else { level }}% {words.energy(@charge)}",
    "{mark}% {words.energy(needed)}",
  ]
}

const one_percent = 36 * 60

// The thumb goes by way of 100%, since one that doesn't move gives no reading.
fn give_reading(tab: BrowserTab, edit model: Model, percent: Int) {
  read_meter(tab, 100)
  read_meter(tab, percent)
  model.charge = percent * one_percent
}

// Opening the page is slow, so the evenings are drawn from a few seeds.
test "whatever happens in an evening, the page agrees with a minute-by-minute model" {
  set_time_limit(120s)
  var rng = random.new(each(0..12))
  (lamp_hours, is_freezer_on) = (rng.below(13), rng.chance(0.5))
  var tab = start_at(at(17), chores: by_dusk)
  if is_freezer_on { tab.click("Switch on Freezer") }
  set_lamp_hours(tab, lamp_hours)
  return_at(edit tab, at(18))
  var model = Model { minute: 18 * 60, charge: 0, guests: 6, lamp_hours, is_freezer_on }
  give_reading(tab, edit model, rng.below(101))
  for _ in 0..4 {
    minutes = rng.below(90)
    return_at(edit tab, model.minute + minutes)
    for _ in 0..minutes { model.pass_minute() }
    expect evening(tab) == model.shown()
    match rng.below(3) {
      0 => give_reading(tab, edit model, rng.below(101))
      1 => {
        model.guests = rng.below(61)
        enter(tab, "Guests", model.guests)
      }
      else => {
        if model.is_freezer_on { tab.click("Freezer is off") }
        model.is_freezer_on = false
      }
    }

    expect evening(tab) == model.shown()
    expect tab.is_visible("Switch off: Freezer") == model.is_freezer_on
    expect not prompts(tab).any(prompt => prompt.starts_with("Switch on"))
  }
}
