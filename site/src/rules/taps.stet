// What a tap or an edit may change. Nothing here runs. It says plainly, and apart from the code,
// what lodge.stet is proved to do.
import ./entry { Entry, Progress }

// The chore is the same but for the time that's announced for it.
pub spec fn are_alike(before: Entry, after: Entry) -> Bool {
  after.id == before.id
    and after.chore == before.chore
    and after.was_put_off == before.was_put_off
    and after.today == Progress { ..before.today, expected_at: after.today.expected_at }
}

pub spec fn are_all_alike(before: [Entry], after: [Entry]) -> Bool {
  after.size == before.size and every i in 0..before.size { are_alike(before[i], after[i]) }
}

pub spec fn changes_only(id: Int, before: [Entry], after: [Entry]) -> Bool {
  after.size == before.size and every i in 0..before.size {
    if before[i].id == id { after[i].id == id } else { are_alike(before[i], after[i]) }
  }
}

// Each cycle that has time left at `now` is still on, with the same end and the same watts.
pub spec fn leaves_cycles_running(before: [Entry], after: [Entry], now: Int) -> Bool {
  every was in before {
    if was.chore.is_cycle and was.today.running is some(run) and now < run.since + run.minutes {
      any entry in after {
        entry.id == was.id
          and entry.chore.is_cycle
          and entry.chore.watts == was.chore.watts
          and entry.today.running == run
      }
    }
  }
}
