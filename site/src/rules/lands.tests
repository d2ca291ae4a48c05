import ./fixtures { square }

test "a land moves steadily between keyframes, and rests beyond them" {
  land = square("Isle", 0, [(50, 300), (10, 700), (30, 600)])
  places = [0.0, 10.0, 15.0, 30.0, 40.0, 90.0].map(time => land.drift.pose_at(time).center.x)
  expect places == [700.0, 700.0, 675.0, 600.0, 450.0, 300.0]
}

test "a land turns steadily too, and its coast turns with it" {
  var land = square("Isle", 0, [(0, 500)])
  land.drift.set(Keyframe { age: 20, x: 500, y: 400, turn: 90 })
  beyond_the_side = Point { x: 565.0, y: 400.0 }
  expect land.outline_at(10.0).has(beyond_the_side)
    and not land.outline_at(0.0).has(beyond_the_side)
}

test "a keyframe replaces one of the same age, and the last can't be removed" {
  var drift = square("Isle", 0, [(10, 100), (20, 200), (10, 150)]).drift
  expect drift.keyframes.map(keyframe => keyframe.x) == [150, 200]
  drift.remove(20)
  drift.remove(10)
  expect drift.keyframes.map(keyframe => keyframe.x) == [150]
}

test "a land is dry from the step when it emerges, until the step when it sinks" {
  land = Land { ..square("Isle", 0, [(0, 500)]), emerged: 30, sank: 10 }
  expect [31, 30, 11, 10, 0].map(age => land.is_dry(age)) == [false, true, true, false, false]
  expect square("Isle", 0, [(0, 500)]).is_dry(500)
}

test "a keyframe that's moved in time stops short of its neighbors" {
  var drift = square("Isle", 0, [(10, 100), (20, 200), (30, 300)]).drift
  drift.retime(1, 45)
  drift.retime(0, 3)
  drift.retime(2, 0)
  expect drift.keyframes.map(keyframe => Int(keyframe.age)) == [3, 29, 30]
}
