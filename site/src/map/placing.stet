// Where things go on the map at the playhead's time.
import page
import ../rules/family { max_species }
import ../rules/geometry { Point, Polygon }
import ../rules/lands { LandId, Pose, coast_width, map_height, map_width }
import ../rules/sites { sites }
import ../state/desk
import ../state/playhead

live outlines = desk.lands.map(land => land.corners())
live sites_by_land = @outlines.map(corners => sites(Polygon(corners), max_species))

pub live poses = desk.lands.map(land => land.drift.pose_at(playhead.time))

live shapes = desk.lands.map(land => land.outline_at(playhead.time))

// Where the lineage that's `rank`th on a land stands, before the land has been moved and turned.
pub fn site(land: LandId, rank: Size) -> Point { @sites_by_land[land][rank] }

// The point of a land that's furthest from the sea.
pub fn heart(land: LandId) -> Point { @poses[land].place(site(land, 0)) }

// A point where two lands touch, if they do.
pub fn bridge(first: LandId, second: LandId) -> Point? {
  @shapes[first].meeting(@shapes[second], coast_width)
}

// A large land has its name on it, below its lineages. A small one has it off the coast, on the
// first side that's open sea.
pub fn label_point(land: LandId) -> Point {
  (middle, bounds) = (heart(land), @shapes[land].bounds)
  if @shapes[land].distance_to(middle) > 40.0 { return middle + Point { y: 63.0 } }
  reach = Point { x: 5.5 * F64(desk.lands[land].name.char_count()) }
  sides = [
    Point { x: middle.x, y: bounds.bottom + 24.0 },
    Point { x: middle.x, y: bounds.top - 10.0 },
    Point { x: bounds.right + 8.0, y: middle.y + 7.0 } + reach,
    Point { x: bounds.left - 8.0, y: middle.y + 7.0 } - reach,
  ]

  sides.first_where(side => [side - reach, side, side + reach].all(point => is_open_sea(point)))
    else sides[0]
}

// Whether there's room for a word whose baseline passes through this point.
fn is_open_sea(point: Point) -> Bool {
  if not (0.0 <= point.x <= F64(map_width) and 20.0 <= point.y <= F64(map_height) - 8.0) {
    return false
  }

  for id, land in desk.lands {
    if land.is_dry(playhead.age) and @shapes[id].has(point - Point { y: 7.0 }) { return false }
  }

  true
}

// The point of the map that's under the pointer, however far the map is zoomed.
pub fn under_pointer(event: PointerEvent) -> Point {
  box = page.rect("#map") else return Point {}
  Point { x: event.client_x - box.x, y: event.client_y - box.y }
    * (F64(map_width) / max(box.width, 1.0))
}

pub fn moved_to(point: Point) -> Text { "translate({point.x.to_fixed(1)} {point.y.to_fixed(1)})" }

pub fn posed(pose: Pose) -> Text { "{moved_to(pose.center)} rotate({pose.turn.to_fixed(1)})" }
