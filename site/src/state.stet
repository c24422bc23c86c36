// The saved lodge, the steps that can be undone, and the device's clock.
import locale
import storage
import time { Date }
import extra/undo
import widgets/dialog
import widgets/toasts
import ./rules/entry { Entry }
import ./rules/example
import ./rules/guide
import ./rules/lodge { Lodge }
import ./rules/undoing
import ./rules/units { ClockMinute }

pub data WallClock { date: Date, minute: ClockMinute }

data Step { label: Text, before: Lodge }

// The latest run of changes whose effect is being shown. It has the lodge as it was before them,
// and whether the lamps were covered before each.
data Revision { before: Lodge, verdicts: List<Bool> = [] }

pub type ChangeKind =
  // It's one step that can be undone.
  | step
  // It's such a step, and the page shows what it does to the plan.
  | revision
  // It carries on the latest step, and is undone with that.
  | same_step

// This is for drawing. After the device has slept it may be hours old, so a tap looks again.
pub var clock = read_clock()
var history = undo.History<Step>.new(max_steps: 50)
var revision: Revision? = none

// Earlier versions saved here. It stands in until the first change is saved.
live earlier_store =
  storage.slot("lodge", Lodge(example.solar, example.chores), on.outside_change: follow_other_tab())

// Only this area keeps the latest taps if the browser is killed.
live store =
  storage.slot("lodge", @earlier_store.value, area: :unsent, on.outside_change: follow_other_tab())

pub live before_revision = @revision.map(shown => caught_up(shown.before, @clock))
pub live earlier_verdicts = @revision?.verdicts else List<Bool>()

pub live is_unreadable =
  @store.is_unreadable or (@store.found is none and @earlier_store.is_unreadable)

pub live can_undo = @history.can_undo()

// Time passing isn't saved, since it can be worked out again.
pub live current = caught_up(@store.value, @clock)

pub live today = guide.of(@current)

// Every change but an Undo is made here. `make_change` is given the lodge as it stands at the tap,
// and the time of that tap. Returns false if the lodge refused it.
pub fn change(
  label: Str,
  make_change: pure fn(edit Lodge, WallClock) -> Bool,
  kind: ChangeKind = :step,
) -> ignorable Bool {
  now = look_at_clock()
  before = @current
  to_show: Revision? = if kind == :revision { revision_so_far() } else { none }
  is_made = @store.change(saved => {
    saved.catch_up(now.date, now.minute)
    make_change(edit saved, now)
  })

  @revision = if is_made { to_show } else { none }
  if is_made and kind != :same_step { @history.record(Step { label, before }) }
  is_made
}

// The revision that's being shown, or else a new one, with the lamps' verdict as it is now.
fn revision_so_far() -> Revision {
  var so_far = @revision else Revision { before: @current }
  if @today is some(shown) { so_far.verdicts.push_unique(shown.night.is_covered()) }
  so_far
}

pub fn dismiss_revision() { @revision = none }

fn follow_other_tab() {
  // Undo would erase what the other tab has done.
  @history.clear()
  @revision = none

  // Its tap may be later than this tab last looked, which would seem like a clock that's behind.
  look_at_clock()
}

pub action undo_last() {
  skip if running

  step = latest_step() else return
  lost = undoing.forgotten(@current, step.before)
  if not lost.is_empty() and not await ask_if_off(lost, step.label) { return }
  if take_back(lost.map(entry => entry.id)) {
    toasts.show("Undone: {step.label}")
  } else {
    toasts.show("Nothing was undone, since another tab has changed the lodge.", kind: :warning)
  }
}

fn latest_step() -> Step? {
  var steps = copy @history, step = Step { label: "", before: @current }
  if steps.undo(edit step) { step } else { none }
}

fn ask_if_off(lost: [Entry], label: Str) -> Bool {
  names = lost.map(entry => entry.chore.name).join(" and ")
  await dialog.confirm(
    "Is {names} off?",
    detail: "If you undo {label}, the page will take it to be off, and may prompt others in its place.",
    accept: "Yes, it’s off",
    decline: "No, it’s still on",
  )
}

// This looks again, since another tab may have made a change while the question was open.
fn take_back(said_off: [Int]) -> Bool {
  var step = latest_step() else return false
  earlier = caught_up(step.before, look_at_clock())
  if not @store.change(saved => undoing.go_back(edit saved, earlier, said_off)) { return false }
  @history.undo(edit step)
  @revision = none
  true
}

fn caught_up(take saved: Lodge, now: WallClock) -> Lodge {
  saved.catch_up(now.date, now.minute)
  saved
}

fn read_clock() -> WallClock {
  now = Clock.now()
  local = now + (locale.utc_offset(now) else 0s)
  of_day = time.time_of_day(local)
  WallClock { date: time.date(local), minute: of_day.hour * 60 + of_day.minute }
}

// This brings the page up to that time too.
fn look_at_clock() -> ignorable WallClock {
  now = read_clock()
  if now != @clock { @clock = now }
  now
}

// This looks often, so that a phone which has been asleep soon shows the right prompts.
task keep_time {
  loop {
    await sleep(5s)
    look_at_clock()
  }
}
