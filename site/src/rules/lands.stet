// A landmass: its coast, where it drifts, and when it's above the sea.
import json { Json }
import ./ages { Age }
import ./geometry { Point, Polygon, heading }

pub const map_width = 1000
pub const map_height = 800
pub const max_lands = 12
pub const max_corners = 80
pub const max_turn = 720

// Coasts are drawn this thick, so two lands touch just when they're seen to.
pub const coast_width = 3.0

// A land's position in its study's list.
pub type LandId = Int where 0 <= it < max_lands
pub type Name = Text where 1 <= it.size <= 200, "must be 1 to 200 bytes"
pub type Offset = Int where -2000 <= it <= 2000

// A corner of a coast, measured from the point that its land turns about.
pub type Corner = (Offset, Offset)
pub type Coast = List<Corner> where 3 <= it.size <= max_corners, "must have 3 to 80 corners"

pub data Keyframe is Json { age: Age, x: Int, y: Int, turn: Int = 0 }
  where 0 <= x <= map_width and 0 <= y <= map_height and -max_turn <= turn <= max_turn

// Where a land is at some time. `turn` is in degrees, clockwise.
pub data Pose { center: Point, turn: F64 = 0.0 }

pub fn Keyframe.pose(self) -> Pose {
  Pose { center: Point { x: F64(@x), y: F64(@y) }, turn: F64(@turn) }
}

// The nearest keyframe to this pose that keeps the land on the map.
pub fn Pose.keyframe(self, age: Age) -> Keyframe {
  Keyframe {
    age,
    x: @center.x.round().to_int_clamped(0, map_width),
    y: @center.y.round().to_int_clamped(0, map_height),
    turn: @turn.round().to_int_clamped(-max_turn, max_turn),
  }
}

pub fn Pose.place(self, local: Point) -> Point { @center + local.turned(@turn) }

// A land's keyframes, from the youngest to the oldest.
pub type Drift { pub readonly keyframes: List<Keyframe> }
  claim @keyframes.size > 0, "needs a keyframe"
  claim every i in 1..@keyframes.size { @keyframes[i - 1].age < @keyframes[i].age },
    "must go from the youngest keyframe to the oldest"

pub Drift is Json

pub fn Drift.new(first: Keyframe) -> Drift { Drift { keyframes: [first] } }

pub fn Drift.has(self, age: Int) -> Bool { @keyframes.any(keyframe => keyframe.age == age) }

// Adds a keyframe, in place of any that has the same age.
pub fn Drift.set(edit self, keyframe: Keyframe) {
  claim every other: Keyframe {
    @keyframes.has(other)
      == (other == keyframe or (other.age != keyframe.age and (old @keyframes).has(other)))
  }

  at = @keyframes.find_where(other => other.age >= keyframe.age) else @keyframes.size
  if at < @keyframes.size and @keyframes[at].age == keyframe.age {
    @keyframes[at] = keyframe
  } else {
    @keyframes.insert(at, keyframe)
  }
}

// One keyframe has the nearest date to `wanted` that keeps it between its neighbors, and nothing
// else has changed.
pub spec fn is_retimed(before: Drift, after: Drift, index: Size, wanted: Int) -> Bool {
  (was, now) = (before.keyframes, after.keyframes)
  index < was.size
    and now.size == was.size
    and now[index] == Keyframe { ..was[index], age: now[index].age }
    and (every other, keyframe in was { other == index or now[other] == keyframe })
    and (now[index].age <= wanted or (index > 0 and now[index].age == was[index - 1].age + 1))
    and (now[index].age >= wanted
      or (index + 1 < was.size and now[index].age == was[index + 1].age - 1))
}

// Moves a keyframe in time, though never as far as its neighbors.
pub fn Drift.retime(edit self, index: Size, wanted: Age) {
  require index < @keyframes.size
  claim is_retimed(old self, self, index, wanted)

  var age = wanted
  if index > 0 { age = max(age, @keyframes[index - 1].age + 1) }
  if index + 1 < @keyframes.size { age = min(age, @keyframes[index + 1].age - 1) }
  @keyframes[index] = Keyframe { ..@keyframes[index], age }
}

// The last keyframe stays, since a land has to be somewhere.
pub fn Drift.remove(edit self, age: Int) {
  claim every other: Keyframe {
    @keyframes.has(other)
      == ((old @keyframes).has(other) and (other.age != age or old @keyframes.size == 1))
  }

  at = @keyframes.find_where(keyframe => keyframe.age == age) else return
  if @keyframes.size > 1 { _ = @keyframes.remove(at) }
}

// A land moves steadily between its keyframes, and rests before the first and after the last.
pub fn Drift.pose_at(self, time: F64) -> Pose {
  next = @keyframes.find_where(keyframe => F64(keyframe.age) >= time)
    else return @keyframes[@keyframes.size - 1].pose()
  if next == 0 { return @keyframes[0].pose() }
  (younger, older) = (@keyframes[next - 1], @keyframes[next])
  share = (time - F64(younger.age)) / F64(older.age - younger.age)
  (from, to) = (younger.pose(), older.pose())
  Pose {
    center: from.center + (to.center - from.center) * share,
    turn: from.turn + (to.turn - from.turn) * share,
  }
}

// The two put a land in the very same place at every time.
pub spec fn moves_alike(one: Drift, other: Drift) -> Bool {
  every time: F64 { identical(one.pose_at(time), other.pose_at(time)) }
}

pub data Land is Json {
  name: Name,
  color: LandId,
  coast: Coast,
  drift: Drift,
  emerged: Age? = none,  // Without this, the land is older than the timeline.
  sank: Age? = none,
}

pub fn Land.is_dry(self, age: Int) -> Bool {
  claim if @emerged is some(emerged) and age > emerged { not result }
  claim if @sank is some(sank) and age <= sank { not result }
  claim if (@emerged else age) >= age and (@sank else age - 1) < age { result }
  claim never panics

  if @emerged is some(emerged) and age > emerged { return false }
  if @sank is some(sank) { age > sank } else { true }
}

pub fn Land.corners(self) -> List<Point> { @coast.map(((x, y)) => Point { x: F64(x), y: F64(y) }) }

pub fn Land.outline_at(self, time: F64) -> Polygon {
  pose = @drift.pose_at(time)
  way = heading(pose.turn)
  Polygon(@corners().map(corner => pose.center + corner.turned_toward(way)))
}
