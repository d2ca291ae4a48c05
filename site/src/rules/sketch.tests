fn points(pairs: [(Int, Int)]) -> List<Point> {
  pairs.map(((x, y)) => Point { x: F64(x), y: F64(y) })
}

test "a coast keeps its corners and loses the points between them" {
  stroke =
    points([(100, 100), (150, 100), (200, 100), (200, 130), (200, 160), (100, 160), (100, 101)])
  coast = coast_from(stroke, Pose { center: center_of(stroke) }) else panic("it encloses a box")
  expect coast.size == 4 and coast.has((50, -30)) and coast.has((-50, 30))
}

test "a coast that's drawn on a turned land lands where it was drawn" {
  stroke = points([(100, 100), (200, 100), (200, 160)])
  expect coast_from(stroke, Pose { center: Point { x: 100.0, y: 100.0 }, turn: 90.0 })
    == some(Coast([(0, 0), (0, -100), (60, -100)]))
}

test "a dot or a line is no coast" {
  expect coast_from([], Pose { center: Point {} }) is none
  expect coast_from(points([(5, 5), (6, 6), (5, 7)]), Pose { center: Point {} }) is none
  expect coast_from(points([(0, 0), (100, 101), (200, 199), (400, 400)]), Pose { center: Point {} })
    is none
}

test "a long land bridge with a bend in it is a coast" {
  stroke = points([(100, 100), (900, 100), (900, 120), (120, 120), (120, 700), (100, 700)])
  expect coast_from(stroke, Pose { center: center_of(stroke) })?.size == 6
}

test "a bridge is kept or not by its width alone, and its plants stand on it" (
  long: u8,
  tall: u8,
  turn: u8,
) {
  width = each(6, 10, 20)
  (right, bottom) = (40 + 3 * Int(long), 40 + 2 * Int(tall))
  bridge = [(0, 0), (right, 0), (right, width), (width, width), (width, bottom), (0, bottom)]

  // It's drawn along the map's sides, for a land that may have been turned.
  coast = coast_from(points(bridge), Pose { center: Point {}, turn: F64(turn) })
  expect (coast is none) == (width == 6)
  if coast is some(corners) {
    outline = Polygon(points(corners.map(((x, y)) => (Int(x), Int(y)))))
    expect sites.sites(outline, 5).all(site => outline.has(site))
  }
}

test "a long, jagged stroke is cut down to the most corners allowed" {
  star = List.filled_by(
    600,
    i => Point { x: if i % 2 == 0 { 300.0 } else { 200.0 } }.turned(0.6 * F64(i)),
  )
  expect coast_from(star, Pose { center: Point {} })?.size == 80
}
