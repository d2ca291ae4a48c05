fn box(left: F64, top: F64, width: F64, height: F64) -> Polygon {
  Polygon([
    Point { x: left, y: top },
    Point { x: left + width, y: top },
    Point { x: left + width, y: top + height },
    Point { x: left, y: top + height },
  ])
}

test "a quarter turn takes east to south" {
  expect (Point { x: 2.0 }.turned(90.0) - Point { y: 2.0 }).length() < 1e-9
}

test "two boxes meet just when the gap between them is within reach" (x: i8, y: i8, width: u8) {
  other = box(F64(x), F64(y), F64(width) + 1.0, 7.0)
  across = max(0.0, max(F64(x) - 40.0, -F64(x) - F64(width) - 1.0))
  down = max(0.0, max(F64(y) - 30.0, -F64(y) - 7.0))
  is_near = across.hypot(down) <= 3.5
  expect (box(0.0, 0.0, 40.0, 30.0).meeting(other, 3.5) is not none) == is_near
  expect (other.meeting(box(0.0, 0.0, 40.0, 30.0), 3.5) is not none) == is_near
}

test "bars that cross meet, though neither has a corner near the other" {
  expect box(0.0, 40.0, 100.0, 20.0).meeting(box(40.0, 0.0, 20.0, 100.0), 1.0) is not none
}

test "an island in a bay doesn't meet the land round it" {
  corners = [(0, 0), (90, 0), (90, 90), (70, 90), (70, 20), (20, 20), (20, 90), (0, 90)]
  bay = Polygon(corners.map(((x, y)) => Point { x: F64(x), y: F64(y) }))
  expect bay.meeting(box(35.0, 40.0, 20.0, 20.0), 3.0) is none
  expect bay.meeting(box(22.0, 40.0, 20.0, 20.0), 3.0) is not none
}

test "an island in a loop that's wound twice meets it, and one between a bow tie's wings doesn't" {
  square = [(0, 0), (90, 0), (90, 90), (0, 90)]
  twice = Polygon((square[..] + square).map(((x, y)) => Point { x: F64(x), y: F64(y) }))
  expect twice.meeting(box(40.0, 40.0, 5.0, 5.0), 3.0) is not none
  bow = Polygon([0, 2, 1, 3].map(i => Point { x: F64(square[i].0), y: F64(square[i].1) }))
  expect bow.meeting(box(42.0, 5.0, 5.0, 5.0), 3.0) is none
  for left in [8.0, 77.0] {
    expect bow.meeting(box(left, 42.0, 5.0, 5.0), 3.0) is not none
  }
}
