// Finds spots on a land at which to draw its lineages.
import ./geometry { Bounds, Point, Polygon }

const grid_size = 15
const spacing = 31.0
const margin = 11.0

// This is just over half the width of the narrowest land that can be sketched.
const inset = 4.1

data Candidate { point: Point, depth: F64, room: F64 = spacing }

// The first site is the furthest from the sea, and the rest cluster round it. On a land that's too
// small for them all, they crowd together and don't spill into the sea.
pub fn sites(outline: Polygon, count: Size) -> List<Point> {
  var candidates = inland_points(outline)
  heart = candidates.max_by(it => it.depth)?.point else return List.filled(count, outline.middle())
  var chosen = List<Point>(), next = heart
  for _ in 0..count {
    chosen.push(next)
    for edit it in candidates { it.room = min(it.room, (it.point - next).length()) }
    next = candidates.max_by(it => it.appeal(heart))?.point else heart
  }

  chosen
}

// Roughly how far from the sea one can get.
pub fn depth_of(outline: Polygon) -> F64 {
  inland_points(outline).map(it => it.depth).max() else 0.0
}

fn Candidate.appeal(self, heart: Point) -> F64 {
  2.0 * @room + min(@depth, margin) - (@point - heart).length() / 10.0
}

fn inland_points(outline: Polygon) -> List<Candidate> {
  found = on_land(outline, grid_over(outline.bounds))
  if found.any(it => it.depth >= inset) { return found }

  // A long, narrow land can slip between the points of the grid.
  found + on_land(outline, outline.beside_edges(inset))
}

fn on_land(outline: Polygon, points: [Point]) -> List<Candidate> {
  points
    .filter(point => outline.has(point))
    .map(point => Candidate { point, depth: outline.distance_to(point) })
}

fn grid_over(bounds: Bounds) -> List<Point> {
  var points = List<Point>()
  for row in 0..grid_size {
    for column in 0..grid_size {
      points.push(Point {
        x: bounds.left + (bounds.right - bounds.left) * (F64(column) + 0.5) / F64(grid_size),
        y: bounds.top + (bounds.bottom - bounds.top) * (F64(row) + 0.5) / F64(grid_size),
      })
    }
  }

  points
}

test "every site is on the land, even where its middle is a bay" {
  corners = [(0, 0), (150, 0), (150, 150), (120, 150), (120, 30), (30, 30), (30, 150), (0, 150)]
  bay = Polygon(corners.map(((x, y)) => Point { x: F64(x), y: F64(y) }))
  found = sites(bay, 40)
  expect found.size == 40 and found.all(site => bay.has(site))
  expect (found[1] - found[0]).length() >= spacing
}
