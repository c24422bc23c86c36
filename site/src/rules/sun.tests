import ./example

expect [height(dawn), height(8 * 60), height(noon), height(16 * 60), height(dusk)]
  == [0, 500, 1000, 500, 0]

expect Sky.all.map(sky => watts(example.solar, sky, 8 * 60)) == [375, 375, 225, 105, 45]
expect Sky.all.map(sky => watts(example.solar, sky, noon)) == [750, 262, 450, 210, 90]

test "the ridge shades the panels until seven" {
  expect watts(example.solar, :clear, 7 * 60 - 1) == 19
  expect watts(example.solar, :clear, 7 * 60) == 195
}

test "no sky gives more than a clear one, or less than nothing" (
  system: System,
  sky: Sky,
  minute: units.Minute,
) {
  expect 0 <= watts(system, sky, minute) <= watts(system, :clear, minute) <= system.panel_watts
}
