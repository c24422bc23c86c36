// The saved lodge, the steps that can be undone, and the device's clock.
import locale
import storage
import time { Date }
import extra/undo
import widgets/dialog
import widgets/toasts
import ./rules/day { Report }
import ./rules/entry { Entry }
import ./rules/example
import ./rules/guide
import ./rules/lodge { Lodge }
import ./rules/undoing
import ./rules/units { ClockMinute }

pub data WallClock { date: Date, minute: ClockMinute }

data Step { label: Text, before: Lodge }

// This is for drawing. After the device has slept it may be hours old, so a tap looks again.
pub var clock = read_clock()
var history = undo.History<Step>.new(max_steps: 50)

// This is the lodge as it was before the latest run of reports, to show what they've changed.
var unrevised: Lodge? = none

// Whether the lamps were covered before each report in that run.
pub var earlier_verdicts = List<Bool>()

// Earlier versions saved here. It stands in until the first change is saved.
live earlier_store =
  storage.slot("lodge", Lodge(example.solar, example.chores), on.outside_change: follow_other_tab())

// Only this area keeps the latest taps if the browser is killed.
live store =
  storage.slot("lodge", @earlier_store.value, area: :unsent, on.outside_change: follow_other_tab())

pub live before_reports = @unrevised.map(before => caught_up(before, @clock))

pub live is_unreadable =
  @store.is_unreadable or (@store.found is none and @earlier_store.is_unreadable)

pub live can_undo = @history.can_undo()

// Time passing isn't saved, since it can be worked out again.
pub live current = caught_up(@store.value, @clock)

pub live today = guide.of(@current)

// Makes a change as one step that can be undone. Returns false if the lodge refused it.
pub fn change(label: Str, make_change: pure fn(edit Lodge) -> Bool) -> ignorable Bool {
  change_at(label, (lodge, _) => make_change(edit lodge))
}

// The same, for a change that needs the time of its tap.
pub fn change_at(
  label: Str,
  make_change: pure fn(edit Lodge, WallClock) -> Bool,
) -> ignorable Bool {
  update_clock()
  (before, now) = (@current, @clock)
  if not save(now, lodge => make_change(edit lodge, now)) { return false }
  @history.record(Step { label, before })
  true
}

// Makes a change as part of the latest step.
pub fn carry_on(make_change: pure fn(edit Lodge) -> Bool) -> Bool {
  update_clock()
  save(@clock, make_change)
}

fn save(now: WallClock, make_change: pure fn(edit Lodge) -> Bool) -> Bool {
  @unrevised = none
  @store.change(saved => {
    saved.catch_up(now.date, now.minute)
    make_change(edit saved)
  })
}

// Makes a change whose effect on the plan is then shown.
pub fn revise(label: Str, make_change: pure fn(edit Lodge) -> Bool) -> ignorable Bool {
  update_clock()
  before = @unrevised else @current
  var verdicts = if @unrevised is none { List<Bool>() } else { @earlier_verdicts }
  if @today is some(shown) { verdicts.push_unique(shown.night.is_covered()) }
  if not change(label, make_change) { return false }
  @unrevised = before
  @earlier_verdicts = verdicts
  true
}

pub fn report(label: Str, news: Report) { revise(label, lodge => lodge.report(news)) }

pub fn dismiss_revision() { @unrevised = none }

fn follow_other_tab() {
  // Undo would erase what the other tab has done.
  @history.clear()
  @unrevised = none

  // Its tap may be later than this tab last looked, which would seem like a clock that's behind.
  update_clock()
}

pub action undo_last() {
  skip if running

  step = latest_step() else return
  lost = undoing.forgotten(@current, step.before)
  if not lost.is_empty() and not await ask_if_off(lost, step.label) { return }
  if take_back(lost.map(entry => entry.id)) {
    toasts.show("Undone: {step.label}")
  } else {
    toasts.show("Nothing was undone, since another tab has changed the lodge.", kind: :warning)
  }
}

fn latest_step() -> Step? {
  var steps = copy @history, step = Step { label: "", before: @current }
  if steps.undo(edit step) { step } else { none }
}

fn ask_if_off(lost: [Entry], label: Str) -> Bool {
  names = lost.map(entry => entry.chore.name).join(" and ")
  await dialog.confirm(
    "Is {names} off?",
    detail: "If you undo {label}, the page will take it to be off, and may prompt others in its place.",
    accept: "Yes, it’s off",
    decline: "No, it’s still on",
  )
}

// This looks again, since another tab may have made a change while the question was open.
fn take_back(said_off: [Int]) -> Bool {
  var step = latest_step() else return false
  update_clock()
  earlier = caught_up(step.before, @clock)
  if not @store.change(saved => undoing.go_back(edit saved, earlier, said_off)) { return false }
  @history.undo(edit step)
  @unrevised = none
  true
}

fn caught_up(take saved: Lodge, now: WallClock) -> Lodge {
  saved.catch_up(now.date, now.minute)
  saved
}

fn read_clock() -> WallClock {
  now = Clock.now()
  local = now + (locale.utc_offset(now) else 0s)
  of_day = time.time_of_day(local)
  WallClock { date: time.date(local), minute: of_day.hour * 60 + of_day.minute }
}

fn update_clock() {
  now = read_clock()
  if now != @clock { @clock = now }
}

// This looks often, so that a phone which has been asleep soon shows the right prompts.
task keep_time {
  loop {
    await sleep(5s)
    update_clock()
  }
}
