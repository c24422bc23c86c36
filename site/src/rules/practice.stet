// A practice day, whose clock is moved by hand. None of this touches a real day.
import ./guide { Guide }
import ./lodge { Lodge }
import ./prompts
import ./units { Minute }

// The next switch, or else the day's end.
pub fn next_stop(today: Guide) -> Minute { min(prompts.next_change(today.plan), today.ends_at()) }

// Moves the clock on by that many minutes, but not past the next switch.
pub fn move_on(edit lodge: Lodge, minutes: Size) -> Bool {
  today = guide.of(lodge) else return false
  if not today.day.is_practice or today.is_practice_over() { return false }
  lodge.advance_to(min(today.day.now + minutes, next_stop(today)))
  true
}

// Acts as a family would who do all that they're asked, and then moves on.
pub fn play(edit lodge: Lodge, minutes: Size) -> Bool {
  today = guide.of(lodge) else return false
  if not today.day.is_practice { return false }
  for booking in prompts.to_switch_off(today.plan) { _ = lodge.switch_off(booking.job.id) }
  for line in today.by_hand() {
    if line.booking.job.is_under_way() or today.waits_for_water(line) { continue }
    _ = lodge.finish(line.id)
  }

  advice = lodge.advice() else return false
  for booking in prompts.to_switch_on(advice.plan) { _ = lodge.switch_on(booking.job.id) }
  move_on(edit lodge, minutes)
}
