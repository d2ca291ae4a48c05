// Drawing a coast by hand, for a new land or in place of the selected one's.
import icons { Icon }
import widgets/toasts
import ../rules/geometry { Point }
import ../rules/lands { Pose, map_height, map_width, max_lands }
import ../rules/sketch { center_of, coast_from, island_at }
import ../state/desk
import ../state/playhead
import ../state/selection
import ./placing

// Points that are closer than this to the last one add nothing.
const least_stride = 4.0

pub type Purpose = new_land | new_coast

var wanted: Purpose? = none
var stroke: List<Point> = []

// What the sketch is for, while that can still be done.
live purpose: Purpose? = match @wanted {
  some(:new_land) if desk.lands.size < max_lands => :new_land
  some(:new_coast) if selection.land is not none => :new_coast
  else => none
}

pub live is_on = @purpose is not none

// Otherwise the pad would come back by itself, as soon as another land was selected.
task drop_stale_sketch {
  run while @wanted is not none and not @is_on

  stop()
}

pub fn start(chosen: Purpose) {
  playhead.pause()
  @wanted = chosen
}

pub fn stop() {
  @wanted = none
  @stroke = []
}

fn add_point(event: PointerEvent) {
  at = placing.under_pointer(event)
  point = Point { x: at.x.clamp(0.0, F64(map_width)), y: at.y.clamp(0.0, F64(map_height)) }
  if @stroke.last() is some(last) and (point - last).length() < least_stride { return }
  @stroke.push(point)
}

fn finish(outline: [Point]) {
  redrawn = if @purpose == :new_coast { selection.land } else { none }
  pose = if redrawn is some(land) {
    placing.poses[land]
  } else {
    Pose { center: center_of(outline) }
  }

  coast = coast_from(outline, pose) else {
    toasts.show("That was too thin for a land. Hold the button down, and draw a loop.")
    return
  }

  if redrawn is some(land) {
    desk.change(study => study.redraw_land(land, coast))
  } else {
    place = pose.keyframe(playhead.age)
    desk.change(study => study.add_land(coast, place))
    selection.select(:land(desk.lands.size - 1))
  }

  stop()
}

// This covers the map, so that a stroke can pass over other lands.
pub view SketchPad() {
  <rect
    class="pad"
    width={map_width}
    height={map_height}
    on.pointerdown={
      if not desk.can_drag(event) { return }
      event.stop_propagation()
      await desk.begin_drag(event)
      @stroke = []
      add_point(event)
    }
    on.pointermove={if desk.is_held_by(event) { add_point(event) }}
    on.pointerup={if desk.is_held_by(event) { finish(@stroke) }}
  />
  if desk.is_dragging {
    <polygon
      class="stroke"
      points={@stroke.map(point => "{point.x.round()},{point.y.round()}").join(" ")}
    />
  }
}

pub view SketchButtons() {
  <div class="buttons">
    if @is_on {
      <p>
        if @purpose == :new_land {
          "Draw its coast in one stroke."
        } else {
          "Draw the new coast in one stroke."
        }
      </p>
      if @purpose == :new_land {
        <button
          class="small"
          on.click={finish(island_at(Point { x: F64(map_width), y: F64(map_height) } / 2.0))}
        >
          "Use a plain island"
        </button>
      }
      <button class="small" on.click={stop()}>"Cancel"</button>
    } else if desk.lands.size < max_lands {
      <button class="small" on.click={start(:new_land)}>
        <Icon name={icons.pencil_line}/>"Sketch a land"
      </button>
    } else {
      <p>"The map holds {max_lands} lands at most."</p>
    }
  </div>
}
