// A landmass: its coast, where it drifts, and when it's above the sea.
import json { Json }
import ./ages { Age }
import ./geometry { Point, Polygon, heading }

pub const map_width = 1000
pub const map_height = 800
pub const max_lands = 12
pub const max_corners = 80
pub const max_turn = 720

// Coasts are drawn this thick, so two lands touch just when they're seen to.
pub const coast_width = 3.0

// A land's position in its study's list.
pub type LandId = Int where 0 <= it < max_lands
pub const all_land_ids = List.filled_by(max_lands, id => LandId(id))

pub type Name = Text where 1 <= it.size <= 200, "must be 1 to 200 bytes"
pub type Offset = Int where -2000 <= it <= 2000

// A corner of a coast, measured from the point that its land turns about.
pub type Corner = (Offset, Offset)
pub type Coast = List<Corner> where 3 <= it.size <= max_corners, "must have 3 to 80 corners"

pub data Keyframe { age: Age, x: F64, y: F64, turn: F64 = 0.0 }
  where 0.0 <= x <= F64(map_width)
    and 0.0 <= y <= F64(map_height)
    and -F64(max_turn) <= turn <= F64(max_turn)

pub Keyframe is Json {
  version = 2
  fn upgrade(take old: KeyframeV1) -> Keyframe {
    Keyframe { age: old.age, x: F64(old.x), y: F64(old.y), turn: F64(old.turn) }
  }
}

// Earlier studies have their keyframes in whole units and degrees.
data KeyframeV1 { age: Age, x: Int, y: Int, turn: Int = 0 }
  where 0 <= x <= map_width and 0 <= y <= map_height and -max_turn <= turn <= max_turn

pub KeyframeV1 is Json

// Where a land is at some time. `turn` is in degrees, clockwise.
pub data Pose { center: Point, turn: F64 = 0.0 }

pub fn Keyframe.pose(self) -> Pose { Pose { center: Point { x: @x, y: @y }, turn: @turn } }

// For a land that's placed by hand: the nearest whole units and degrees that keep it on the map.
pub fn Pose.keyframe(self, age: Age) -> Keyframe {
  Keyframe {
    age,
    x: F64(@center.x.round().to_int_clamped(0, map_width)),
    y: F64(@center.y.round().to_int_clamped(0, map_height)),
    turn: F64(@turn.round().to_int_clamped(-max_turn, max_turn)),
  }
}

pub fn Pose.place(self, local: Point) -> Point { @center + local.turned(@turn) }

// A land's keyframes, from the youngest to the oldest.
//
// `idle` has the ages of those that were added where the land already was. They don't steer it
// until the drift is next changed, since a leg that's split in two rounds differently, and a
// contact can turn on the last digit.
pub type Drift { pub readonly keyframes: List<Keyframe>, idle: Set<Age> = Set() }
  claim @keyframes.size > 0
  claim every i in 1..@keyframes.size { @keyframes[i - 1].age < @keyframes[i].age }
  claim @idle.is_empty() or @keyframes.any(keyframe => not @idle.has(keyframe.age))

pub Drift is Json

pub fn Drift.new(first: Keyframe) -> Drift { Drift { keyframes: [first] } }

pub fn Drift.has(self, age: Int) -> Bool { @keyframes.any(keyframe => keyframe.age == age) }

// Adds a keyframe, in place of any that has the same age.
pub fn Drift.set(edit self, keyframe: Keyframe) {
  claim every other: Keyframe {
    @keyframes.has(other)
      == (other == keyframe or (other.age != keyframe.age and (old @keyframes).has(other)))
  }

  at = @keyframes.find_where(other => other.age >= keyframe.age) else @keyframes.size
  if at < @keyframes.size and @keyframes[at].age == keyframe.age {
    @keyframes[at] = keyframe
  } else {
    @keyframes.insert(at, keyframe)
  }

  @idle.clear()
}

// Adds a keyframe where the land already is.
pub fn Drift.add(edit self, age: Age) {
  require not @has(age)
  claim @has(age) and moves_alike(old self, self)

  pose = @pose_at(F64(age))
  at = @keyframes.find_where(other => other.age > age) else @keyframes.size
  @keyframes.insert(at, Keyframe { age, x: pose.center.x, y: pose.center.y, turn: pose.turn })
  @idle.add(age)
  proof steers_alike(old self, self, at)
}

// A keyframe that's put in as an idle one leaves the same ones steering.
proof fn steers_alike(before: Drift, after: Drift, at: Size) {
  spec was = before.keyframes
  spec now = after.keyframes

  require at <= was.size and at < now.size and identical(now, was[..at] + [now[at]] + was[at..])
  require after.idle.has(now[at].age)
  require every it in was { after.idle.has(it.age) == before.idle.has(it.age) }

  claim identical(steering(now, after.idle), steering(was, before.idle))

  (idle, was_idle) = (after.idle, before.idle)
  filter_same(was, it => not idle.has(it.age), it => not was_idle.has(it.age))
  filter_join(was[..at] + [now[at]], was[at..], it => not idle.has(it.age))
  filter_join(was[..at], [now[at]], it => not idle.has(it.age))
  filter_join(was[..at], was[at..], it => not idle.has(it.age))
  filter_none([now[at]], it => not idle.has(it.age))
  prove identical(was, was[..at] + was[at..])
}

// One keyframe has the nearest date to `wanted` that keeps it between its neighbors, and nothing
// else has changed.
pub spec fn is_retimed(before: Drift, after: Drift, index: Size, wanted: Int) -> Bool {
  (was, now) = (before.keyframes, after.keyframes)
  index < was.size
    and now.size == was.size
    and now[index] == Keyframe { ..was[index], age: now[index].age }
    and (every other, keyframe in was { other == index or now[other] == keyframe })
    and (now[index].age <= wanted or (index > 0 and now[index].age == was[index - 1].age + 1))
    and (now[index].age >= wanted
      or (index + 1 < was.size and now[index].age == was[index + 1].age - 1))
}

// Moves a keyframe in time, though never as far as its neighbors.
pub fn Drift.retime(edit self, index: Size, wanted: Age) {
  require index < @keyframes.size
  claim is_retimed(old self, self, index, wanted)

  var age = wanted
  if index > 0 { age = max(age, @keyframes[index - 1].age + 1) }
  if index + 1 < @keyframes.size { age = min(age, @keyframes[index + 1].age - 1) }
  if age == @keyframes[index].age { return }
  @keyframes[index] = Keyframe { ..@keyframes[index], age }
  @idle.clear()
}

// The last keyframe stays, since a land has to be somewhere.
pub fn Drift.remove(edit self, age: Age) {
  claim every other: Keyframe {
    @keyframes.has(other)
      == ((old @keyframes).has(other) and (other.age != age or old @keyframes.size == 1))
  }

  at = @keyframes.find_where(keyframe => keyframe.age == age) else return
  if @keyframes.size == 1 { return }
  _ = @keyframes.remove(at)
  if not @idle.swap_remove(age) { @idle.clear() }
}

// A land moves steadily between its keyframes, and rests before the first and after the last.
pub fn Drift.pose_at(self, time: F64) -> Pose { pose_along(steering(@keyframes, @idle), time) }

fn steering(keyframes: [Keyframe], idle: Set<Age>) -> List<Keyframe> {
  keyframes.filter(keyframe => not idle.has(keyframe.age))
}

fn pose_along(keyframes: [Keyframe], time: F64) -> Pose {
  next = keyframes.find_where(keyframe => F64(keyframe.age) >= time)
    else return keyframes[keyframes.size - 1].pose()
  if next == 0 or F64(keyframes[next].age) == time { return keyframes[next].pose() }
  (younger, older) = (keyframes[next - 1], keyframes[next])
  share = (time - F64(younger.age)) / F64(older.age - younger.age)
  (from, to) = (younger.pose(), older.pose())
  Pose {
    center: from.center + (to.center - from.center) * share,
    turn: from.turn + (to.turn - from.turn) * share,
  }
}

// The two put a land in the very same place at every time.
pub spec fn moves_alike(one: Drift, other: Drift) -> Bool {
  every time: F64 { identical(one.pose_at(time), other.pose_at(time)) }
}

pub data Land is Json {
  name: Name,
  color: LandId,
  coast: Coast,
  drift: Drift,
  emerged: Age? = none,  // Without this, the land is older than the timeline.
  sank: Age? = none,
}

pub fn Land.is_dry(self, age: Int) -> Bool {
  claim if @emerged is some(emerged) and age > emerged { not result }
  claim if @sank is some(sank) and age <= sank { not result }
  claim if (@emerged else age) >= age and (@sank else age - 1) < age { result }
  claim never panics

  if @emerged is some(emerged) and age > emerged { return false }
  if @sank is some(sank) { age > sank } else { true }
}

pub fn Land.corners(self) -> List<Point> { @coast.map(((x, y)) => Point { x: F64(x), y: F64(y) }) }

pub fn Land.outline_at(self, time: F64) -> Polygon {
  pose = @drift.pose_at(time)
  way = heading(pose.turn)
  Polygon(@corners().map(corner => pose.center + corner.turned_toward(way)))
}

// All of the land's dates are younger than this age.
pub spec fn is_at_rest(land: Land, age: Int) -> Bool {
  (land.emerged else 0) < age
    and (land.sank else 0) < age
    and every keyframe in land.drift.keyframes { keyframe.age < age }
}

pub proof fn stays_at_rest(land: Land, age: Age, older: Age) {
  require age <= older
  claim if is_at_rest(land, age) {
    identical(land.outline_at(F64(older)), land.outline_at(F64(age)))
  }

  if is_at_rest(land, age) {
    prove identical(land.drift.pose_at(F64(older)), land.drift.pose_at(F64(age)))
  }
}
