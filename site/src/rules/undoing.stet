// Undo puts back a whole earlier lodge, which may not know of an appliance that's on.
import ./entry { Entry }
import ./lodge { Lodge }

// What's on, and would be taken to be off.
pub fn forgotten(lodge: Lodge, earlier: Lodge) -> List<Entry> {
  claim every entry in lodge.entries {
    result.has(entry) == (has_on(lodge, entry.id) and not has_on(earlier, entry.id))
  }

  kept = earlier.really_on()
  lodge.really_on().filter(entry => not kept.any(other => other.id == entry.id))
}

// This is refused if it would forget any but the chores that are said to be off.
pub fn go_back(edit lodge: Lodge, earlier: Lodge, said_off: [Int]) -> Bool {
  claim result == every entry in old lodge.entries {
    if has_on(old lodge, entry.id) { has_on(earlier, entry.id) or said_off.has(entry.id) }
  }

  claim lodge == if result { earlier } else { old lodge }

  if not forgotten(lodge, earlier).all(entry => said_off.has(entry.id)) { return false }
  lodge = earlier
  true
}

spec fn has_on(lodge: Lodge, id: Int) -> Bool {
  not (lodge.day is some(day) and day.is_practice)
    and any entry in lodge.entries { entry.id == id and entry.today.running is not none }
}
