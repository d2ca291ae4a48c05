import ./eras { survey }
import ./fixtures { parted }

test "a change reads differently from each side" {
  world = parted(30, 20, [0, 0, 0]).lands
  steps = survey(world, 40)
  expect changes(steps[19], steps[20], :older, world) == ["West and East still touch"]
  expect changes(steps[20], steps[19], :younger, world) == ["West and East have parted"]
  expect changes(steps[10], steps[11], :older, world) == ["Isle hasn't emerged yet"]
  expect changes(steps[11], steps[10], :younger, world) == ["Isle has emerged"]
  expect changes(steps[5], steps[6], :older, world).is_empty()
}
