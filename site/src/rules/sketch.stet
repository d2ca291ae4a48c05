// Turns a freehand stroke into a coast.
import ./geometry { Point, Polygon }
import ./lands { Coast, Offset, Pose, max_corners }
import ./sites { depth_of }

// A corner that makes less difference than this to the area is only a wobble of the hand.
const wobble_area = 8.0
const least_width = 8.0

pub fn center_of(stroke: [Point]) -> Point {
  if stroke.is_empty() { Point {} } else { Polygon(stroke).middle() }
}

// The coast of a land that has this outline while it's in this pose. It's none for a stroke that
// encloses next to nothing, such as a dot or a line.
pub fn coast_from(stroke: [Point], pose: Pose) -> Coast? {
  corners = simplified(stroke)
  if corners.size < 3 or depth_of(Polygon(corners)) * 2.0 < least_width { return none }
  Coast.of(corners.map(corner => {
    local = (corner - pose.center).turned(-pose.turn)
    (offset(local.x), offset(local.y))
  }))
}

fn offset(distance: F64) -> Offset { distance.round().to_int_clamped(-2000, 2000) }

// Visvalingam's method, which keeps dropping the corner that matters least.
fn simplified(stroke: [Point]) -> List<Point> {
  var corners: List<Point> = stroke
  while corners.size > 3 {
    areas = List.filled_by(corners.size, i => area_at(corners, i))
    least = areas.min() else break
    if least > wobble_area and corners.size <= max_corners { break }
    _ = corners.remove(areas.find(least) else break)
  }

  corners
}

fn area_at(corners: [Point], index: Size) -> F64 {
  before = corners[(index + corners.size - 1) % corners.size] - corners[index]
  after = corners[(index + 1) % corners.size] - corners[index]
  before.cross(after).abs() / 2.0
}

// A roundish outline, for someone who can't draw one.
pub fn island_at(center: Point) -> List<Point> {
  radii = [52.0, 44.0, 50.0, 41.0, 47.0, 55.0, 46.0, 50.0, 40.0, 45.0, 53.0, 47.0]
  List.filled_by(radii.size, i => center + Point { x: radii[i] }.turned(30.0 * F64(i)))
}
