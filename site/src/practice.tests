// A practice day, whose clock is moved by hand.
import test_tabs { css, wait }
import ./browsing {
  enter, listed, load, open_at, prompts, read_meter, revision, row, rows, tonight,
}
import ./rules/chore { Chore }
import ./rules/fixtures { at, by_dusk, example_chore, hours, supper }

with test_tabs

test "the example in README.md runs as it's shown, at any hour" {
  tab = open_at(at(each(3, 14, 23)))
  tab.click("Try a practice day")
  expect prompts(tab) == ["No switch to touch until 7:00."]
  expect tonight(tab)[..2]
    == ["Tonight’s lamps are covered", "6 h of light, with 2,089 Wh to spare."]

  tab.click("Skip to 7:00")
  expect prompts(tab) == [
    "Switch on: Freezer",
    "120 W until 9:30.",
    "Switch on: Radio and torches",
    "40 W until 9:00.",
  ]

  tab.click(css(".prompt:first-child button", text: "Tap, then switch on"))
  expect load(tab) == "140 of 1,000 W"
  expect tab.texts(css(".running :is(b, small)")) == ["Freezer", "On until 9:30"]

  tab.click("Overcast")
  expect revision(tab)[0] == "The plan has been revised."
  expect revision(tab).has("Washing machine 12:15–13:30 → Put off")
  expect listed(tab, "By hand today")[0] == "Warm a bucket on the stove for each guest."
  expect tonight(tab)[..2] == ["Tonight’s lamps are covered", "6 h of light, with 1 Wh to spare."]

  tab.click("End practice")
  expect tab.is_visible("Morning check")
}

test "from 22:00 there's only practice, whose clock moves by hand" {
  tab = open_at(at(22))
  expect not tab.is_visible("Start the day") and row(tab, "Spring pump") == "8:45–9:45"
  tab.click("Try a practice day")
  wait(5m)
  expect tab.is_visible("Practice day, 6:00")
  tab.click("Skip to 7:00")
  expect prompts(tab)[0] == "Switch on: Freezer"
  tab.click("Switch on Freezer")
  tab.click("End practice")
  expect tab.is_visible("Morning check") and row(tab, "Freezer") == "7:00–9:30"
}

test "a played day does every chore, and can be paused and undone" {
  set_time_limit(120s)
  tab = open_at(at(6))
  tab.click("Try a practice day")
  tab.click("Play")
  wait(1100ms)
  tab.click("Pause")
  wait(5s)
  expect tab.is_visible("Practice day, 6:30")

  tab.click("Play")
  wait(40s)
  expect tab.is_visible("Practice day, 22:00") and rows(tab).all(line => line.ends_with(": Done"))
  expect prompts(tab) == ["The sun has gone, so the battery is for the lamps now."]
  expect tab.texts(css(".hour")).last() == "22:00" and tab.count(css(".bar.past")) == 9

  // The battery had 3,589 Wh at dusk, and the lamps and standby take 110 W.
  expect tonight(tab)[2] == "87% 3,149 Wh"
  tab.click("Undo")
  expect tab.is_visible("Practice day, 6:30")
}

test "a practice day stops at dusk if no chore's hours go past it" {
  tab = open_at(at(22), chores: by_dusk)
  tab.click("Power")
  enter(tab, "Watt limit (W)", 20)
  tab.click("Today")
  tab.click("Try a practice day")
  tab.click("Skip to 18:00")
  read_meter(tab, 50)
  wait(5m)
  expect tab.texts(css(".scene :is(h2, p)"))
    == ["Lamps on", "Clear · 6 guests · battery about 50% at dusk"]
  expect tonight(tab)[1..] == ["6 h of light, with 300 Wh to spare.", "50%", "42%"]
}

test "a practice day goes on to the latest hour of any chore, and stops there" {
  tab = open_at(at(6), chores: [supper])
  for step in ["Try a practice day", "Skip to 19:00", "Switch on Supper’s rice", "Skip to 19:45"] {
    tab.click(step)
  }

  expect tab.texts(css(".scene h2")) == ["19:45"] and load(tab) == "710 of 1,000 W"
  expect tonight(tab)[1].starts_with("4 h 15 min of light to come")
  for step in ["Supper’s rice is off", "Skip to 20:00"] { tab.click(step) }
  expect tab.texts(css(".scene :is(h2, p)"))
    == ["Lamps on", "Clear · 6 guests · battery about 81% at 20:00"]
  expect tab.texts(css(".practice button")) == ["End practice"]
}

test "a practice day gives the night as it stands at dusk, and after that as it stands now" {
  phones = Chore { ..example_chore("Guests’ phones"), window: hours(18, 22) }
  tab = open_at(at(6), chores: [phones])
  for step in ["Try a practice day", "Skip to 18:00"] { tab.click(step) }
  expect tonight(tab)[1..] == ["6 h of light, with 1,929 Wh to spare.", "99%", "42%", "160 Wh"]
  expect tab.texts(css(".tonight dt")) == ["At dusk", "Reserve", "Set aside for chores"]

  for step in ["Switch on Guests’ phones", "Skip to 20:00"] { tab.click(step) }
  expect tonight(tab)[1..]
    == ["4 h of light to come, with 1,929 Wh to spare.", "89% 3,209 Wh", "36% 1,280 Wh"]
  expect tab.texts(css(".tonight dt")) == ["Battery now", "Still needed"]
}
