import ./fixtures { at, guide_of, lodge_at }
import ./sun { Sky }

fn outcomes(sky: Sky, battery: Int, guests: Int) -> List<Outcome> {
  guide_of(lodge_at(at(6), sky, battery, guests: guests)).lines.map(line => line.outcome)
}

test "a clear day powers everything, and without guests there are no extras" {
  expect outcomes(:clear, 55, 6).all(outcome => outcome == :powered)
  expect outcomes(:clear, 55, 0)[5..7] == [:not_needed, :not_needed]
}

// The reserve is 1,500 Wh. The battery has 1,440 Wh and the storm gives about 660 Wh, of which
// standby, the freezer and the radio take 620 Wh.
test "a storm brings in handwork, holds back the extras and puts off the rest" {
  (by_hand, put_off) = (Outcome.by_hand(:reserve), Outcome.put_off(:reserve))
  expect outcomes(:storm, 40, 6) == [
    by_hand,
    :after("Spring pump"),
    by_hand,
    :powered,
    :powered,
    :after_water,
    :after_water,
    put_off,
    put_off,
  ]
}
