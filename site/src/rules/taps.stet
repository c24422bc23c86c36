// What a tap or an edit may change. Nothing here runs. It says plainly, and apart from the code,
// what lodge.stet is proved to do.
import ./booking { Job }
import ./chore { Chore }
import ./day { Day, drawn }
import ./entry { Entry, Progress }
import ./units { bedtime }

// How far a chore has got

// The minutes that a chore needs today.
pub spec fn wanted(chore: Chore, guests: Int) -> Int {
  if chore.kind == :extra and guests == 0 { return 0 }
  chore.minutes + guests * chore.minutes_per_guest
}

// The minutes that it's counted as having had. A cycle counts as soon as it starts, for what was
// wanted then, and anything else counts for as long as it has been on.
pub spec fn counted(entry: Entry, now: Int) -> Int {
  run = entry.today.running else return entry.today.minutes_done
  if entry.chore.is_cycle { run.need } else { entry.today.minutes_done + now - run.since }
}

// A cycle has been started or done, but for fewer guests than there are now.
pub spec fn is_owed_another_cycle(entry: Entry, guests: Int, now: Int) -> Bool {
  entry.chore.is_cycle
    and (entry.today.running is not none or entry.today.minutes_done > 0)
    and counted(entry, now) < wanted(entry.chore, guests)
    and (entry.chore.kind == :water or not entry.today.is_skipped)
}

// Each such cycle has a job, for its own fixed minutes and those of the guests who missed it.
pub spec fn has_second_cycles(entries: [Entry], jobs: [Job], guests: Int, now: Int) -> Bool {
  every entry in entries {
    if is_owed_another_cycle(entry, guests, now) {
      any job in jobs {
        job.id == entry.id
          and not job.is_on
          and job.chore == Chore { ..entry.chore, window: job.chore.window }
          and job.minutes == entry.chore.minutes + wanted(entry.chore, guests) - counted(entry, now)
      }
    }
  }
}

// There's drinking water for every guest, and none of it is still in a cycle.
pub spec fn is_water_ready(entries: [Entry], guests: Int, now: Int) -> Bool {
  every entry in entries {
    if entry.chore.kind == :water {
      counted(entry, now) >= wanted(entry.chore, guests) and not is_mid_cycle(entry, now)
    }
  }
}

// The chore that this one follows, if any, is off, and is skipped or has had all that it needs.
pub spec fn is_first_finished(entries: [Entry], chore: Chore, guests: Int, now: Int) -> Bool {
  every first in entries {
    if chore.after == some(first.id) {
      is_excused = first.today.is_skipped and first.chore.kind != :water
      first.today.running is none
        and (is_excused or counted(first, now) >= wanted(first.chore, guests))
    }
  }
}

pub spec fn is_mid_cycle(entry: Entry, now: Int) -> Bool {
  entry.chore.is_cycle and entry.today.running is some(run) and now < run.since + run.minutes
}

// What the appliances have drawn

// The watts of those that are on now, and already were in that minute.
pub spec fn on_since(entries: [Entry], minute: Int) -> Int {
  entries.sum(entry => if entry.today.running is some(run) and run.since <= minute {
    entry.chore.watts
  } else {
    0
  })
}

pub spec fn drew(day: Day, entries: [Entry], minute: Int) -> Int {
  drawn(day.stints, minute) + on_since(entries, minute)
}

// Each minute that was past drew what it did, and each one since has drawn all that was on.
pub spec fn keeps_drawing(was: Day, before: [Entry], day: Day, after: [Entry]) -> Bool {
  all_on = before.sum(entry => if entry.today.running is none { 0 } else { entry.chore.watts })
  every minute in 0..day.now {
    drew(day, after, minute) == if minute < was.now { drew(was, before, minute) } else { all_on }
  }
}

// What a tap leaves alone

// The chore is the same but for the time that's announced for it.
pub spec fn are_alike(before: Entry, after: Entry) -> Bool {
  after.id == before.id
    and after.chore == before.chore
    and after.was_put_off == before.was_put_off
    and after.today == Progress { ..before.today, expected_at: after.today.expected_at }
}

pub spec fn are_all_alike(before: [Entry], after: [Entry]) -> Bool {
  after.size == before.size and every i in 0..before.size { are_alike(before[i], after[i]) }
}

pub spec fn changes_only(id: Int, before: [Entry], after: [Entry]) -> Bool {
  after.size == before.size and every i in 0..before.size {
    if before[i].id == id { after[i].id == id } else { are_alike(before[i], after[i]) }
  }
}

// All that was on still is, with the same watts.
pub spec fn leaves_on(before: [Entry], after: [Entry]) -> Bool {
  every was in before {
    if was.today.running is not none {
      any entry in after {
        entry.id == was.id
          and entry.chore.watts == was.chore.watts
          and entry.today.running is not none
      }
    }
  }
}

// Each cycle that has time left at `now` is still on, with the same end and the same watts.
pub spec fn leaves_cycles_running(before: [Entry], after: [Entry], now: Int) -> Bool {
  every was in before {
    if is_mid_cycle(was, now) {
      any entry in after {
        entry.id == was.id
          and entry.chore.is_cycle
          and entry.chore.watts == was.chore.watts
          and entry.today.running == was.today.running
      }
    }
  }
}

pub spec fn keeps_counts(before: [Entry], after: [Entry], now: Int) -> Bool {
  every was in before {
    every entry in after {
      if entry.id == was.id {
        counted(entry, now) == counted(was, now)
          and entry.today.minutes_done == was.today.minutes_done
      }
    }
  }
}

pub spec fn keeps_chores(before: [Entry], after: [Entry]) -> Bool {
  every was in before {
    every entry in after {
      if entry.id == was.id { entry.chore == was.chore }
    }
  }
}

pub spec fn skips_nothing(before: [Entry], after: [Entry]) -> Bool {
  every was in before {
    every entry in after {
      if entry.id == was.id and entry.today.is_skipped { was.today.is_skipped }
    }
  }
}

pub spec fn are_among(entries: [Entry], others: [Entry]) -> Bool {
  every entry in entries {
    any other in others { other.id == entry.id }
  }
}

// What a tap does to its own chore

// A cycle counts for the guests who are there, and ends by bedtime. It runs for the minutes that
// this adds, and a second one for its fixed minutes too. Anything else has had nothing more as yet.
pub spec fn is_started(was: Entry, entry: Entry, guests: Int, now: Int) -> Bool {
  run = entry.today.running else return false
  added = counted(entry, now) - counted(was, now)
  was.today.running is none
    and run.since == now
    and entry.today.minutes_done == was.today.minutes_done
    and if was.chore.is_cycle {
      counted(entry, now) == wanted(was.chore, guests)
        and added > 0
        and run.minutes == added + (if counted(was, now) > 0 { was.chore.minutes } else { 0 })
        and now + run.minutes <= bedtime
    } else {
      added == 0
    }
}

// It keeps what it was counted as having had. If it went off by itself, that was once it had had
// what it was owed.
pub spec fn is_stopped(was: Entry, entry: Entry, guests: Int, now: Int, by_itself: Bool) -> Bool {
  is_excused = was.today.is_skipped and was.chore.kind != :water
  enough = max(was.today.minutes_done, if is_excused { 0 } else { wanted(was.chore, guests) })
  entry.today.running is none
    and counted(entry, now)
      == if by_itself and not was.chore.is_cycle {
        min(counted(was, now), enough)
      } else {
        counted(was, now)
      }
}

// It's counted as having had just what it had before this cycle began.
pub spec fn is_broken_off(was: Entry, entry: Entry) -> Bool {
  entry.today.running is none and entry.today.minutes_done == was.today.minutes_done
}

// It's done for the guests who are there, unless it's a cycle that began before they came.
pub spec fn is_finished(was: Entry, entry: Entry, guests: Int, now: Int) -> Bool {
  entry.today.running is none
    and if was.chore.is_cycle and was.today.running is not none {
      counted(entry, now) == counted(was, now)
    } else {
      counted(entry, now) == max(counted(was, now), wanted(was.chore, guests))
    }
}

// Each follower names a chore on the list that follows nothing, and so isn't itself. No drinking
// water follows a guest extra.
pub spec fn are_links_sound(entries: [Entry]) -> Bool {
  every follower in entries {
    if follower.chore.after is some(id) {
      any first in entries {
        first.id == id
          and first.chore.after is none
          and (follower.chore.kind != :water or first.chore.kind != :extra)
      }
    }
  }
}

// The list, with the chore that has this id replaced.
pub spec fn with_chore(entries: [Entry], id: Int, chore: Chore) -> [Entry] {
  entries.map(entry => if entry.id == id { Entry { ..entry, chore } } else { entry })
}

// A finished chore stays finished, and a cycle counts for the same guests as before. Anything else
// keeps its minutes, though they don't count toward a cycle.
pub spec fn is_edited(was: Entry, entry: Entry, chore: Chore, guests: Int) -> Bool {
  (had, has) = (was.today.minutes_done, entry.today.minutes_done)
  least = if had > 0 and had >= wanted(was.chore, guests) { wanted(chore, guests) } else { 0 }
  entry.chore == chore
    and entry.today.running is none
    and if was.chore.is_cycle and had > 0 {
      has >= least and every served in 0..=units.max_guests {
        is_told_apart = was.chore.minutes_per_guest > 0 or served == guests
        if is_told_apart and had == was.chore.minutes + served * was.chore.minutes_per_guest {
          has == chore.minutes + served * chore.minutes_per_guest
        }
      }
    } else {
      has == max(least, if chore.is_cycle { 0 } else { had })
    }
}

// If a cycle wasn't enough for some number of guests then it still isn't, unless its length no
// longer depends on them.
pub spec fn still_owes_late_guests(was: Entry, entry: Entry) -> Bool {
  every guests in 1..=units.max_guests {
    was_short = was.today.minutes_done < wanted(was.chore, guests)
    if was.chore.is_cycle and was_short and entry.chore.minutes_per_guest > 0 {
      entry.today.minutes_done < wanted(entry.chore, guests)
    }
  }
}
