import ./fixtures { at }

fn entry(is_cycle: Bool) -> Entry {
  chore = Chore {
    name: "Water",
    kind: :water,
    watts: 100,
    minutes: 30,
    minutes_per_guest: 5,
    is_cycle,
  }

  Entry { id: 1, chore }
}

test "a chore that can pause picks up where it stopped, and runs longer for new guests" {
  var pump = entry(is_cycle: false)
  pump.switch_on(4, at(8))
  expect pump.job(4, at(8, minute: 20)).minutes == 30
  expect pump.job(6, at(8, minute: 20)).minutes == 40
  pump.switch_off(at(8, minute: 20))
  expect pump.job(4, at(12)).minutes == 30
}

test "guests who come during a cycle get a whole cycle afterward" {
  var purifier = entry(is_cycle: true)
  purifier.switch_on(4, at(8))
  expect purifier.job(6, at(8, minute: 20)).minutes == 30
  purifier.switch_off(at(11))
  expect purifier.job(4, at(11)).minutes == 0
  expect purifier.job(6, at(11)).minutes == 40

  purifier.switch_on(6, at(11))
  purifier.switch_off(at(11, minute: 40))
  expect purifier.job(6, at(12)).minutes == 0
}

test "what's done by hand covers only the guests who were there" {
  var pump = entry(is_cycle: false)
  pump.mark_done(4)
  expect [2, 4, 7].map(guests => pump.job(guests, at(9)).minutes) == [0, 0, 15]
}

test "an announced time is forgotten after half an hour" {
  var pump = entry(is_cycle: false)
  pump.today.expected_at = at(9)
  expect pump.job(4, at(9, minute: 30)).expected_at == at(9)
  expect pump.job(4, at(9, minute: 31)).expected_at is none
}

test "editing a finished chore doesn't bring it back, and a half-done one restarts as a cycle" {
  var purifier = entry(is_cycle: true)
  purifier.mark_done(4)
  purifier.rewrite(Chore { ..purifier.chore, minutes: 45 }, 4)
  expect purifier.job(4, at(9)).minutes == 0

  var pump = entry(is_cycle: false)
  pump.today.minutes_done = 20
  pump.rewrite(Chore { ..pump.chore, is_cycle: true }, 4)
  expect pump.job(4, at(9)).minutes == 50
}
