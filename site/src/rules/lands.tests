import json
import ./fixtures { square }

test "a land moves steadily between keyframes, and rests beyond them" {
  land = square("Isle", 0, [(50, 300), (10, 700), (30, 600)])
  places = [0.0, 10.0, 15.0, 30.0, 40.0, 90.0].map(time => land.drift.pose_at(time).center.x)
  expect places == [700.0, 700.0, 675.0, 600.0, 450.0, 300.0]
}

test "a land turns steadily too, and its coast turns with it" {
  var land = square("Isle", 0, [(0, 500)])
  land.drift.set(Keyframe { age: 20, x: 500, y: 400, turn: 90 })
  beyond_the_side = Point { x: 565.0, y: 400.0 }
  expect land.outline_at(10.0).has(beyond_the_side)
    and not land.outline_at(0.0).has(beyond_the_side)
}

test "a keyframe replaces one of the same age, and the last can't be removed" {
  var drift = square("Isle", 0, [(10, 100), (20, 200), (10, 150)]).drift
  expect drift.keyframes.map(keyframe => keyframe.x) == [150, 200]
  drift.remove(20)
  drift.remove(10)
  expect drift.keyframes.map(keyframe => keyframe.x) == [150]
}

test "a keyframe that was added on the way holds the land there when the others change" {
  var drift = square("Isle", 0, [(0, 100), (30, 200)]).drift
  drift.add(10)
  held = drift.pose_at(10.0)
  match each(0..3) {
    0 => drift.set(Keyframe { age: 0, x: 900, y: 10, turn: 45 })
    1 => drift.retime(2, 90)
    else => drift.remove(0)
  }

  expect drift.pose_at(10.0) == held and (held.center.x - 400.0 / 3.0).abs() < 1e-12
}

test "such a keyframe takes its place with it when it's moved in time" {
  var drift = square("Isle", 0, [(0, 100), (30, 200)]).drift
  drift.add(10)
  held = drift.pose_at(10.0)
  drift.retime(1, 20)
  expect drift.pose_at(20.0) == held
}

test "removing such keyframes, in any order, gives the drift back as it was" {
  before = square("Isle", 0, [(5, 100), (35, 200)]).drift
  var drift = copy before
  for age in [0, 12, 17, 40] { drift.add(age) }
  for age in each([0, 12, 17, 40], [17, 40, 0, 12]) {
    drift.remove(age)
    for step in 0..=40 { expect drift.pose_at(F64(step)) == before.pose_at(F64(step)) }
  }

  expect drift == before
}

test "a saved drift is refused if none of its keyframes steers" {
  text = json.encode(square("Isle", 0, [(5, 100)]).drift)
  expect json.try_decode<Drift>(text) is not none
  expect json.try_decode<Drift>(text.replace(`"idle":[]`, `"idle":[5]`)) is none
}

test "a land is dry from the step when it emerges, until the step when it sinks" {
  land = Land { ..square("Isle", 0, [(0, 500)]), emerged: 30, sank: 10 }
  expect [31, 30, 11, 10, 0].map(age => land.is_dry(age)) == [false, true, true, false, false]
  expect square("Isle", 0, [(0, 500)]).is_dry(500)
}

test "a keyframe that's moved in time stops short of its neighbors" {
  var drift = square("Isle", 0, [(10, 100), (20, 200), (30, 300)]).drift
  drift.retime(1, 45)
  drift.retime(0, 3)
  drift.retime(2, 0)
  expect drift.keyframes.map(keyframe => Int(keyframe.age)) == [3, 29, 30]
}
