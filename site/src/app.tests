// Generated days and random taps on the whole page, with its own clock, storage and Undo.
import random
import test_tabs { BrowserTab, css }
import ./browsing {
  check, enter, left_on, open_at, question, return_at, rows, start_at, stay_until,
}
import ./rules/chore { Chore }
import ./rules/diary { Tap }
import ./rules/family { Family }
import ./rules/fixtures { at }
import ./rules/guide
import ./views/words

with test_tabs

fn click_if_offered(tab: BrowserTab, label: Str) -> Bool {
  if not tab.is_visible(label) or tab.is_disabled(label) { return false }
  tab.click(label)
  true
}

// This leaves the form open if it doesn't offer the chore's first, or refuses the chore.
fn save_chore(tab: BrowserTab, family: Family, chore: Chore, was_cycle: Bool) {
  first: Text = chore.after.map(id => name_of(family, id)) else ""
  if not tab.texts(css("dialog option")).has(first) { return }
  if tab.is_enabled("Only after") { tab.type("Only after", first) }
  tab.type("Name", chore.name)
  tab.type("Group", chore.kind.label)
  tab.type("Watts", "{chore.watts}")
  tab.type("Minutes a day", "{chore.minutes}")
  tab.type("Minutes more a guest", "{chore.minutes_per_guest}")
  tab.type("From hour", "6")
  tab.type("Until hour", "{chore.window.to / 60}")
  tab.type("From hour", "{chore.window.from / 60}")
  tab.type("How to do it by hand", chore.by_hand)
  if chore.is_cycle != was_cycle { tab.click("It’s a cycle that can’t be interrupted") }
  tab.click("Save")
}

// Returns false if the page has no control for this tap just now. Dragging and Power have their own
// tests.
fn make(tab: BrowserTab, family: Family, tap: Tap) -> Bool {
  match tap {
    :begin(morning) => {
      check(tab, morning.sky.label, morning.battery, morning.guests)
      click_if_offered(tab, "Start the day")
    }
    :end => click_if_offered(tab, "End the day")
    :report(:sky(sky)) => family.lodge.day?.sky() != sky and click_if_offered(tab, sky.label)
    :report(:guests(guests)) => change_field(tab, "Guests", guests)
    :report(:battery(percent)) => change_field(tab, "Battery reading", percent)
    :switch_on(id) => click_if_offered(tab, "Switch on {name_of(family, id)}")
    :switch_off(id) => click_if_offered(tab, "{name_of(family, id)} is off")
    :went_off(id) => {
      note = family.diary.note(id)
      due = family.now() - note.overrun(family.diary.guests())
      click_if_offered(tab, "{note.chore.name} went off at {words.time(due)}")
    }
    :interrupt(id) => {
      if not family.diary.has_day() { return false }
      is_offered = interrupt(tab, family.diary.note(id).chore)
      expect is_offered == family.diary.note(id).is_on
      is_offered
    }
    :finish(id) => {
      is_on = family.diary.note(id).is_on
      use_menu(
        tab,
        name_of(family, id),
        if is_on { "It finished early, and is off" } else { "Mark as done" },
      )
    }
    :skip(id, true) => use_menu(tab, name_of(family, id), "Skip today")
    :skip(id, false) => click_if_offered(tab, "Bring back {name_of(family, id)}")
    :hurry(id) => use_menu(tab, name_of(family, id), "Do it now instead")
    :add(_) | :rewrite(_, _) | :remove(_) => {
      tab.click("Chores")
      is_made = change_chores(tab, family, tap)
      tab.click("Today")
      is_made
    }
    :move(_, _) | :set_system(_) => false
  }
}

fn name_of(family: Family, id: Int) -> Text { family.diary.note(id).chore.name }

fn change_field(tab: BrowserTab, field: Str, number: Int) -> Bool {
  if tab.value(field) == "{number}" { return false }
  enter(tab, field, number)
  true
}

fn use_menu(tab: BrowserTab, name: Str, item: Str) -> Bool {
  if tab.count(css("button[aria-label='More for {name}']")) != 1 { return false }
  tab.click("More for {name}")
  if click_if_offered(tab, item) { return true }
  tab.press("escape")
  false
}

// What's prompted off has buttons, and what's to stay on has a menu.
fn interrupt(tab: BrowserTab, chore: Chore) -> Bool {
  if chore.is_cycle {
    click_if_offered(tab, "{chore.name} broke off") or use_menu(tab, chore.name, "It broke off")
  } else {
    click_if_offered(tab, "{chore.name} is off") or use_menu(tab, chore.name, "Pause, it’s off now")
  }
}

fn change_chores(tab: BrowserTab, family: Family, tap: Tap) -> Bool {
  match tap {
    :add(chore) => {
      tab.click("Add a chore")
      save_chore(tab, family, chore, false)
    }
    :rewrite(id, chore) => {
      if not click_if_offered(tab, "Edit {name_of(family, id)}") { return false }
      save_chore(tab, family, chore, family.diary.note(id).chore.is_cycle)
    }
    :remove(id) => {
      if not click_if_offered(tab, "Edit {name_of(family, id)}") { return false }
      tab.click("Remove")
    }
    else => return false
  }

  is_refused = click_if_offered(tab, "Cancel")
  expect family.diary.allows(tap) == not is_refused
  not is_refused
}

// The page has to ask about just what it would forget. Returns false if nothing was undone.
fn undo(tab: BrowserTab, family: Family, is_off: Bool) -> Bool {
  if not click_if_offered(tab, "Undo") { return false }
  lost = family.lost_by_undo()
  expect question(tab) == lost.map(note => "Is {note.chore.name} off?")
  if lost.is_empty() { return true }
  tab.click(if is_off { "Yes, it’s off" } else { "No, it’s still on" })
  is_off
}

fn expect_page_to_agree(tab: BrowserTab, family: Family) {
  diary = family.diary
  expect tab.is_disabled("Undo") == family.history.is_empty()
  expect tab.is_visible("Morning check") == not diary.has_day()
  still_on = if diary.has_day() { [] } else { diary.on().map(note => Text(note.chore.name)) }
  expect left_on(tab) == still_on
  today = guide.of(family.lodge) else return
  percent = diary.charge() * 100 / diary.charge_at(100)
  expect tab.texts(css(".scene :is(h2, p)")) == [
    words.time(family.now()),
    "{today.day.sky().label} · {diary.guests().with_noun("guest", "guests")} · battery about {percent}%",
  ]
  expect tab.texts(css(".draw")) == ["{diary.meter(family.now()).with_commas()} of 1,000 W"]
  expect rows(tab)
    == today.lines.map(line => "{line.entry.chore.name}: {words.arrangement(line, family.now())}")
  expect tab.is_visible("Tonight’s lamps are covered") == today.night.is_covered()
  expect tab.is_visible("Set aside for chores") == (today.night.set_aside > 0)
  for note in diary.notes {
    if note.is_mid_cycle() {
      expect tab.is_visible(
        "On until {words.time(family.now() + note.cycle_left)} · don’t interrupt"
      )
    }
  }
}

// Opening the page is slow, so the days are drawn from a few seeds.
test "whatever is tapped, edited or undone, the page agrees with the diary by day and night" {
  set_time_limit(240s)
  var rng = random.new(each(0..6))
  var tab = open_at(at(15)), family = Family(at(15))
  stay_until(at(15))
  for _ in 0..40 {
    step = family.next_step(edit rng)
    is_offered = match step {
      :tap(tap) => make(tab, family, tap)
      :undo => undo(tab, family, is_off: rng.chance(0.5))
      :wait(minutes) if minutes <= 45 => {
        stay_until(family.minutes + minutes)
        true
      }
      :wait(minutes) => {
        return_at(edit tab, family.minutes + minutes)
        family.history = []
        true
      }
    }

    if is_offered { _ = family.act(step) }
    expect_page_to_agree(tab, family)
  }
}

test "random taps never break the page" {
  set_time_limit(120s)
  start_at(at(7)).run_random_steps(150)
}
