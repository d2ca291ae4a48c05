// Points and polygons on a flat map, with y pointing down.

pub data Point { x: F64 = 0.0, y: F64 = 0.0 }
pub Point is vector

pub fn Point.length(self) -> F64 { @dot(self).sqrt() }
pub fn Point.degrees(self) -> F64 { @y.atan2(@x).to_degrees() }

fn Point.dot(self, other: Point) -> F64 { @x * other.x + @y * other.y }
pub fn Point.cross(self, other: Point) -> F64 { @x * other.y - @y * other.x }

// Turns the point clockwise about the origin.
pub fn Point.turned(self, degrees: F64) -> Point { @turned_toward(heading(degrees)) }

// To turn many points by one angle, work out its heading once.
pub fn heading(degrees: F64) -> Point {
  Point { x: degrees.to_radians().cos(), y: degrees.to_radians().sin() }
}

pub fn Point.turned_toward(self, way: Point) -> Point {
  Point { x: @x * way.x - @y * way.y, y: @x * way.y + @y * way.x }
}

data Edge { from: Point, to: Point }

fn Edge.nearest_to(self, point: Point) -> Point {
  along = @to - @from
  if along.dot(along) == 0.0 { return @from }
  @from + along * ((point - @from).dot(along) / along.dot(along)).clamp(0.0, 1.0)
}

fn Edge.distance_to(self, point: Point) -> F64 { (@nearest_to(point) - point).length() }

// A point where the two edges cross, or come within `reach` of each other.
fn Edge.meeting(self, other: Edge, reach: F64) -> Point? {
  (along, other_along, between) = (@to - @from, other.to - other.from, other.from - @from)
  slant = along.cross(other_along)
  if slant != 0.0 {
    (share, other_share) = (between.cross(other_along) / slant, between.cross(along) / slant)
    if 0.0 <= share <= 1.0 and 0.0 <= other_share <= 1.0 { return @from + along * share }
  }

  // Edges that don't cross are nearest at an end of one of them.
  if other.distance_to(@from) <= reach { return @from }
  if other.distance_to(@to) <= reach { return @to }
  if @distance_to(other.from) <= reach { return other.from }
  if @distance_to(other.to) <= reach { return other.to }
  none
}

pub data Bounds { left: F64, top: F64, right: F64, bottom: F64 }

fn Edge.bounds(self) -> Bounds {
  Bounds {
    left: min(@from.x, @to.x),
    top: min(@from.y, @to.y),
    right: max(@from.x, @to.x),
    bottom: max(@from.y, @to.y),
  }
}

fn Bounds.joined(self, other: Bounds) -> Bounds {
  Bounds {
    left: min(@left, other.left),
    top: min(@top, other.top),
    right: max(@right, other.right),
    bottom: max(@bottom, other.bottom),
  }
}

fn Bounds.is_near(self, other: Bounds, reach: F64) -> Bool {
  @left <= other.right + reach
    and other.left <= @right + reach
    and @top <= other.bottom + reach
    and other.top <= @bottom + reach
}

pub type Polygon { edges: List<Edge>, pub readonly bounds: Bounds }

pub fn Polygon.new(corners: [Point]) -> Polygon {
  require corners.size > 0

  edges = List.filled_by(corners.size, i => Edge {
    from: corners[i],
    to: corners[(i + 1) % corners.size],
  })

  var bounds = edges[0].bounds()
  for edge in edges { bounds = bounds.joined(edge.bounds()) }
  Polygon { edges, bounds }
}

pub fn Polygon.middle(self) -> Point {
  Point { x: @bounds.left + @bounds.right, y: @bounds.top + @bounds.bottom } / 2.0
}

// How far the point is from the nearest edge.
pub fn Polygon.distance_to(self, point: Point) -> F64 {
  var nearest = F64.infinity()
  for edge in @edges { nearest = min(nearest, edge.distance_to(point)) }
  nearest
}

// A few points along each side of each edge, at this distance from it.
pub fn Polygon.beside_edges(self, distance: F64) -> List<Point> {
  var points = List<Point>()
  for edge in @edges {
    along = edge.to - edge.from
    aside = Point { x: distance }.turned(along.degrees() + 90.0)
    for share in [0.25, 0.5, 0.75] {
      points.extend([edge.from + along * share + aside, edge.from + along * share - aside])
    }
  }

  points
}

// A loop that's wound twice counts as inside, as it does where the browser fills it.
pub fn Polygon.has(self, point: Point) -> Bool {
  var winding = 0
  for edge in @edges {
    side = (edge.to - edge.from).cross(point - edge.from)
    if edge.from.y <= point.y < edge.to.y and side > 0.0 { winding += 1 }
    if edge.to.y <= point.y < edge.from.y and side < 0.0 { winding -= 1 }
  }

  winding != 0
}

// This is far more than rounding adds to a distance on the map, and far less than can be seen.
const rounding = 1e-9

// A point where the two polygons overlap, or come within `gap` of each other.
pub fn Polygon.meeting(self, other: Polygon, gap: F64) -> Point? {
  reach = gap + rounding
  if not @bounds.is_near(other.bounds, reach) { return none }
  facing = other.edges.filter(edge => edge.bounds().is_near(@bounds, reach))
  for edge in @edges {
    bounds = edge.bounds()
    if not bounds.is_near(other.bounds, reach) { continue }
    for other_edge in facing {
      if not bounds.is_near(other_edge.bounds(), reach) { continue }
      if edge.meeting(other_edge, reach) is some(point) { return point }
    }
  }

  // The coasts are apart, but one may lie wholly inside the other.
  if other.has(@edges[0].from) { return @edges[0].from }
  if @has(other.edges[0].from) { return other.edges[0].from }
  none
}
