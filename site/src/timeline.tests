// The chart of the day's sun, loads and battery.
import test_tabs { BrowserTab, css }
import ./browsing {
  charted, check, evening, next_day, open_at, points, prompts, read_meter, return_at, row, rows,
  start_at, stay_until, tonight,
}
import ./rules/fixtures { at, by_dusk, dryer, example_chore, oven, supper, unlinked }

with test_tabs

test "a clear morning gives each chore its time, and the extras follow the water" {
  tab = open_at(at(6), chores: unlinked)
  expect rows(tab) == [
    "Spring pump: 8:45–9:45",
    "UV purifier: 7:15–8:15",
    "Rice cooker: 10:00–10:42",
    "Freezer: 7:00–9:30",
    "Radio and torches: 7:00–9:00",
    "Guests’ phones: 10:30–12:30",
    "Shower heater: 12:15–13:18",
    "Washing machine: 10:45–12:00",
    "Flour mill: 13:30–14:00",
  ]
}

test "a poor morning says what is done by hand, and what waits" {
  tab = open_at(at(6), chores: unlinked)
  check(tab, "Overcast", 45, 6)
  expect row(tab, "Guests’ phones") == "12:30–14:21, in part"
  expect row(tab, "Shower heater") == "By hand"
  expect row(tab, "Washing machine") == "Put off"
  expect row(tab, "Flour mill") == "Put off"
  expect tab.count(css(".bar")) == 6 and tab.count(css(".unpowered")) == 1
}

test "the charts are drawn from the plan" {
  tab = open_at(at(6))
  check(tab, "Rain or snow", 30, 6)
  expect row(tab, "Freezer") == "9:45–12:15"
  expect row(tab, "Radio and torches") == "7:45–9:45"
  expect tab.texts(css("div.lane small")) == ["676 Wh of sun", "30% → 18%"]

  // The radio's 40 W and then the freezer's 120 W stand on 20 W of standby.
  expect points(tab, ".load.kind-need").join(" ")
    == "465,0 465,0 465,-60 585,-60 585,-140 735,-140 735,0 1320,0 1320,0"
  expect points(tab, ".load.kind-water").all(point => point.ends_with(",0"))
  expect points(tab, ".sun-edge")[6 * 60] == "720,-90"
  battery = points(tab, ".charge-edge")
  expect battery.first() == "360,-300" and battery[720] == "1080,-308"

  // By 22:00 the lamps and standby have taken 440 Wh more.
  expect battery.last() == "1320,-186"

  freezer = charted(tab).find("Freezer") else panic("no freezer")
  style = tab.attribute(css("li:nth-child({freezer + 1}) .bar"), "style") else ""
  expect style.contains("left: 23.4375%") and style.contains("width: 15.625%")
  expect (tab.attribute(css(".battery .mark"), "style") else "").contains("bottom: 42%")
}

test "a clear day stacks its loads, and ends with the battery nearly full" {
  tab = open_at(at(6), chores: unlinked)

  // The freezer and the radio draw 180 W with standby, and the purifier adds 60 W at 7:15.
  expect points(tab, ".load.kind-need")[2..5] == ["420,-180", "435,-180", "435,-240"]

  // The battery is full by 17:00, and loses 11 Wh in the ridge's shadow. The reserve is 1,500 Wh.
  expect tonight(tab)[1..] == ["6 h of light, with 2,089 Wh to spare.", "99%", "42%"]
}

test "the limit and the time are marked where they belong" {
  tab = start_at(at(7))
  tab.click("Power")
  tab.type("Watt limit (W)", "800")
  tab.click("Today")
  expect tab.attribute(css(".power svg"), "viewBox") == "360 -920 960 920"
  expect (tab.attribute(css(".power .mark"), "style") else "").contains("bottom: 86.95")

  tab.click("End the day")
  tab.click("Try a practice day")
  tab.click("Skip to 7:00")
  expect (tab.attribute(css(".lanes .now"), "style") else "").contains("left: 6.25%")
}

test "a need that would leave the lamps short in one piece is shown in two" {
  tab = start_at(at(8), sky: "Cloudy later", battery: 80, chores: [oven, dryer])
  expect tonight(tab)[..2]
    == ["Tonight’s lamps are covered", "6 h of light, with 1,239 Wh to spare."]
  expect rows(tab) == ["Oven: 12:00–13:00", "Dryer: 8:00–12:00, 13:00–14:00"]
  expect prompts(tab) == ["Switch on: Dryer", "500 W until 12:00."]
}

fn chart(tab: BrowserTab) -> List<Text> {
  shapes =
    [".sun-edge", ".load.kind-need", ".charge-edge"].map(shape => points(tab, shape).join(" "))
  shapes + tab.texts(css("div.lane small, .mark"))
}

test "the chart ends with the chores' hours, and a later reading doesn't redraw it" {
  var tab = start_at(at(17), chores: by_dusk)
  tab.click("Switch on Freezer")
  return_at(edit tab, at(18))
  read_meter(tab, 50)
  at_dusk = chart(tab)
  expect at_dusk[2].ends_with(" 1080,-500") and at_dusk.has("45% → 50%")
  return_at(edit tab, at(18, minute: 1))
  read_meter(tab, 20)
  expect chart(tab) == at_dusk
  return_at(edit tab, at(23, minute: 59))
  expect evening(tab)[0] == "23:59" and chart(tab) == at_dusk
  stay_until(next_day)
  expect tab.is_visible("Morning check")
}

// The rice stands on 110 W of lamps and standby. By 20:00 they've all taken 670 Wh from 2,175 Wh.
test "the chart goes on to the latest hour of any chore, and marks dusk" {
  chores = [example_chore("Washing machine"), supper]
  tab = start_at(at(10), sky: "Overcast", battery: 35, chores: chores)
  expect tab.texts(css(".hour")).last() == "20:00" and tab.texts(css(".dusk")) == ["Dusk"]
  expect points(tab, ".load.kind-need").join(" ")
    == "1140,0 1140,0 1140,-710 1185,-710 1185,0 1200,0 1200,0"
  expect points(tab, ".charge-edge").last() == "1200,-418"
  expect tab.texts(css("div.lane small"))[1] == "35% → 41%"
  for (part, style) in [
    (".dusk", "left: 85.71"), (".bar", "left: 92.85"), (".battery .mark", "right: 14.28"),
  ] {
    expect tab.attribute(css(part), "style")?.contains(style) == true
  }
}

test "a day can start after the chart has ended" {
  tab = start_at(at(19), battery: 70, chores: [example_chore("Washing machine")])
  expect tonight(tab)[1] == "5 h of light to come, with 1,130 Wh to spare."
  expect points(tab, ".charge-edge").is_empty() and tab.texts(css("div.lane small"))[1] == "70%"
}

fn expect_line_clear_of_captions(tab: BrowserTab) {
  captions = tab.bounding_boxes(css(".caption > *"))
  for piece in tab.bounding_boxes(css(".timeline .now")) {
    expect not captions.any(caption => caption.overlaps(piece))
  }
}

test "on a phone at seven, the line for now doesn't strike through the charts' captions" {
  tab = start_at(at(7))
  tab.resize(390, 800)
  expect_line_clear_of_captions(tab)
}

test "at any hour and width, the line for now crosses every track and no caption" {
  set_time_limit(120s)
  var tab = start_at(at(7))
  for hour in 7..=17 by 2 {
    return_at(edit tab, at(hour))
    for width in [340, 640, 641, 1280] {
      tab.resize(width, 800)
      expect_line_clear_of_captions(tab)
      pieces = tab.bounding_boxes(css(".timeline .now"))
      expect pieces.all(piece => (piece.x - pieces[0].x).abs() < 1.0)
      for track in tab.bounding_boxes(css(".track")) {
        expect pieces.any(piece => piece.overlaps(track))
      }
    }
  }
}

test "on a small phone, the hours until 22:00 stand apart" {
  tab = open_at(at(6))
  tab.resize(340, 700)
  labels = tab.bounding_boxes(css(".hour"))
  expect labels.size == 9
  for i in 1..labels.size {
    expect labels[i].x - labels[i - 1].x - labels[i - 1].width >= 4.0
  }
}
