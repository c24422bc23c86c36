import json
import ./chore { Kind }
import ./example
import ./lodge { Lodge }

const pump = 0
const purifier = 1
const freezer = 2
const phones = 3

fn plain(name: Str, kind: Kind, after: Int? = none) -> Chore {
  Chore { name, kind, watts: 100, minutes: 60, after }
}

fn small_lodge() -> Lodge {
  Lodge(example.solar, [
    plain("Pump", :water),
    plain("Purifier", :water, after: pump),
    plain("Freezer", :need),
    plain("Phones", :extra),
  ])
}

fn follow(edit lodge: Lodge, id: Int, first: Int?) -> Bool {
  lodge.edit_chore(id, Chore { ..lodge.entries[id].chore, after: first })
}

fn firsts(lodge: Lodge) -> List<Int?> { lodge.entries.map(entry => entry.chore.after) }

test "a chore can follow another, but not a follower, itself or one that's gone" {
  var lodge = small_lodge()
  for first in [purifier, freezer, 4] { expect not follow(edit lodge, freezer, first) }
  for first in [purifier, 4] {
    expect not lodge.add_chore(plain("New", :need, after: first))
  }

  expect follow(edit lodge, freezer, pump) and lodge.add_chore(plain("New", :need, after: phones))
  expect firsts(lodge) == [none, pump, pump, none, phones]
}

test "a chore that's followed can't follow anything until it's no longer followed" {
  var lodge = small_lodge()
  expect not follow(edit lodge, pump, freezer) and not follow(edit lodge, pump, purifier)
  expect follow(edit lodge, purifier, none) and follow(edit lodge, pump, purifier)
}

test "removing the first frees its followers, and renaming or moving it doesn't" {
  var lodge = small_lodge()
  expect follow(edit lodge, phones, freezer)
  expect lodge.edit_chore(pump, plain("Tank pump", :water)) and lodge.move_chore(pump, :need, none)
  expect firsts(lodge) == [pump, none, freezer, none]
  expect lodge.remove_chore(pump)
  expect firsts(lodge) == [none, none, freezer]
}

test "no edit or move has drinking water follow a guest extra" {
  var lodge = small_lodge()
  expect not follow(edit lodge, purifier, phones)
  expect not lodge.add_chore(plain("Filter", :water, after: phones))
  expect not lodge.edit_chore(pump, plain("Pump", :extra))
    and not lodge.move_chore(pump, :extra, none)
  expect follow(edit lodge, freezer, phones) and not lodge.move_chore(freezer, :water, none)
  expect lodge.move_chore(pump, :can_wait, none)
}

test "a saved lodge keeps its followers, and isn't read if one could never run" {
  saved = json.encode(small_lodge())
  expect json.try_decode<Lodge>(saved) == small_lodge()
  first = each(purifier, phones, 4)
  expect json.try_decode<Lodge>(saved.replace(`"after":0`, "\"after\":{first}")) is none
}
