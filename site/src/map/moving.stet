// Moving and turning a land by hand, which sets its keyframe at the playhead.
import ../rules/geometry { Point }
import ../rules/lands { LandId, Pose, map_height, map_width }
import ../state/desk
import ../state/playhead
import ../state/selection
import ./placing { moved_to }

// A press that moves no further than this across the map is only a click.
const slack = 5.0
const nudge_distance = 4.0
const nudge_degrees = 3.0

data Grip {
  land: LandId,
  pose: Pose,
  start: Point,
  latest: Point,
  turned: F64 = 0.0,
  has_moved: Bool = false,
}

var grip: Grip? = none

fn grab(land: LandId, event: PointerEvent) {
  if not desk.can_drag(event) { return }

  // The map itself pans under any press that reaches it.
  event.stop_propagation()
  await desk.begin_drag(event)
  playhead.pause()
  selection.select(:land(land))
  start = placing.under_pointer(event)
  @grip = Grip { land, pose: placing.poses[land], start, latest: start }
}

// Returns the grip as it is after this move, once the pointer has really left its starting point.
fn follow(event: PointerEvent) -> Grip? {
  if not desk.is_held_by(event) { return none }
  held = try @grip
  latest = placing.under_pointer(event)
  if not held.has_moved and (latest - held.start).length() <= slack { return none }

  // Small turns are added up, so that a land can be wound past half a circle.
  swing = (latest - held.pose.center).degrees() - (held.latest - held.pose.center).degrees()
  turned = held.turned + (swing + 180.0).floor_mod(360.0) - 180.0
  @grip = Grip { ..held, latest, turned, has_moved: true }
  @grip
}

fn show_at(land: LandId, pose: Pose) {
  keyframe = pose.keyframe(playhead.age)
  desk.preview(study => study.set_keyframe(land, keyframe))
}

fn slide(event: PointerEvent) {
  held = follow(event) else return
  show_at(held.land, Pose { ..held.pose, center: held.pose.center + held.latest - held.start })
}

fn spin(event: PointerEvent) {
  held = follow(event) else return
  show_at(held.land, Pose { ..held.pose, turn: held.pose.turn + held.turned })
}

fn nudge(land: LandId, event: KeyEvent) {
  (x, y, turns) = match event.key {
    "ArrowLeft" => (-1.0, 0.0, 0.0)
    "ArrowRight" => (1.0, 0.0, 0.0)
    "ArrowUp" => (0.0, -1.0, 0.0)
    "ArrowDown" => (0.0, 1.0, 0.0)
    "[" => (0.0, 0.0, -1.0)
    "]" => (0.0, 0.0, 1.0)
    "Enter" | " " => return selection.select(:land(land))
    else => return
  }

  event.prevent_default()
  event.stop_propagation()
  playhead.pause()
  selection.select(:land(land))
  pose = placing.poses[land]
  center = pose.center + Point { x, y } * nudge_distance * if event.shift { 5.0 } else { 1.0 }
  keyframe = Pose { center, turn: pose.turn + turns * nudge_degrees }.keyframe(playhead.age)
  desk.change(study => study.set_keyframe(land, keyframe))
}

// Whatever is in this moves its land when it's dragged.
pub view Movable(land: LandId, children: view(), ...g) {
  <g
    class="movable"
    on.pointerdown={await grab(land, event)}
    on.pointermove={slide(event)}
    on.pointerup={@grip = none}
    on.keydown={nudge(land, event)}
    ...
  >
    children()
  </g>
}

// The selected land's path through its keyframes, and a knob that turns it.
pub view Rigging(land: LandId) {
  live stops = desk.lands[land].drift.keyframes.map(keyframe => keyframe.pose().center)
  live center = placing.poses[land].center
  live knob = knob_point(land)

  <polyline class="path" points={@stops.map(stop => "{stop.x},{stop.y}").join(" ")}/>
  for i, stop in @stops key i {
    <rect
      class="stop"
      x="-5"
      y="-5"
      width="10"
      height="10"
      transform="{moved_to(stop)} rotate(45)"
    />
  }
  <line class="arm" x1={@center.x} y1={@center.y} x2={@knob.x} y2={@knob.y}/>
  <g
    class="knob"
    transform={moved_to(@knob)}
    on.pointerdown={await grab(land, event)}
    on.pointermove={spin(event)}
    on.pointerup={@grip = none}
  >
    <title>"Drag to turn"</title>
    <circle r="17"/>
    <path d="M 8 0 A 8 8 0 1 1 5 -6.2 M 6.5 -11 V -5 H 0.5"/>
  </g>
}

// The knob is just beyond the coast, unless that would be off the map.
fn knob_point(land: LandId) -> Point {
  reach = desk.lands[land].corners().map(corner => -corner.y).max() else 0.0
  point = placing.poses[land].place(Point { y: -max(reach, 20.0) - 36.0 })
  Point {
    x: point.x.clamp(20.0, F64(map_width) - 20.0),
    y: point.y.clamp(20.0, F64(map_height) - 20.0),
  }
}
