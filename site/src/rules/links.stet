// Which chore may follow which.
import ./chore { Chore }
import ./entry { Entry }
import ./taps

// Extras wait for all of the drinking water, so water that followed one would wait forever.
pub type Clash = first_is_gone | chain | water_after_extra

pub fn are_sound(entries: [Entry]) -> Bool {
  claim result == taps.are_links_sound(entries)

  entries.all(
    entry => entry.chore.after is none or entries.any(first => {
      entry.chore.after == first.id
        and first.chore.after is none
        and not (entry.chore.kind == :water and first.chore.kind == :extra)
    })
  )
}

// What would be wrong if the chore with this id became `chore`. A new one has no id.
pub fn clash(entries: [Entry], id: Int?, chore: Chore) -> Clash? {
  own = followers(entries, id)
  if chore.kind == :extra and own.any(entry => entry.chore.kind == :water) {
    return :water_after_extra
  }

  if chore.after is none { return none }
  first = first_of(entries, chore) else return :first_is_gone
  if first.id == id or first.chore.after is not none or not own.is_empty() { return :chain }
  if chore.kind == :water and first.chore.kind == :extra { :water_after_extra } else { none }
}

pub fn first_of(entries: [Entry], chore: Chore) -> read Entry? {
  entries.first_where(entry => chore.after == entry.id)
}

// The chores that the one with this id can name without making a chain.
pub fn choices(entries: [Entry], id: Int?) -> List<Entry> {
  if not followers(entries, id).is_empty() { return [] }
  entries.filter(entry => entry.id != id and entry.chore.after is none)
}

pub fn followers(entries: [Entry], id: Int?) -> List<Entry> {
  entries.filter(entry => id is not none and entry.chore.after == id)
}
