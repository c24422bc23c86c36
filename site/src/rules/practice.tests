import ./day { Report }
import ./fixtures { at, example_id, lodge_at, unlinked }

test "playing doesn't cut a cycle short when its second one is to be done by hand" {
  purifier = unlinked[example_id("UV purifier")]
  var lodge = lodge_at(at(9), :clear, 50, chores: [purifier], is_practice: true)
  expect lodge.switch_on(0)
  for news in [Report.sky(:storm), :battery(25), :guests(8)] { lodge.report(news) }
  expect guide.of(lodge)?.by_hand().size == 1
  expect play(edit lodge, 5) and lodge.entries[0].is_on()
}
