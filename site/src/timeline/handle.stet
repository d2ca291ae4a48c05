// A date on the timeline that can be dragged, or moved with the arrow keys. The playhead follows
// it, so the map shows the world as it was at that date.
import ../rules/study { Slider }
import ../state/desk
import ../state/playhead
import ../state/selection
import ./axis { left_of }

// A press that moves no further than this many pixels is only a click.
const slack = 3.0

data Grip { client_x: F64, has_moved: Bool = false }

pub view Handle(slider: Slider, label: Str, tip: Str, children: view(), ...div) {
  var grip: Grip? = none

  // A land that emerges before the start has no date, and its handle waits at the start.
  live dated = desk.study.age_at(slider)
  live age = @dated else desk.span
  live when = @dated.map(it => desk.scale.label(it))
  live full_tip = if @when is some(when) { "{tip}, {when}" } else { "{tip} before the start" }

  fn choose() {
    selection.select(match slider {
      :date(:fork(node)) => :node(node)
      :date(:emergence(land) | :sinking(land)) | :keyframe(land, _) => :land(land)
    })

    playhead.go_to(@age)
  }

  fn grab(event: PointerEvent) {
    if not desk.can_drag(event) { return }
    await desk.begin_drag(event)
    @grip = Grip { client_x: event.client_x }
    choose()
  }

  fn follow(event: PointerEvent) {
    held = @grip else return
    pixels = event.client_x - held.client_x
    if not desk.is_held_by(event) or (not held.has_moved and pixels.abs() <= slack) { return }
    @grip = Grip { ..held, has_moved: true }
    steps = -axis.steps_in(pixels)
    desk.preview(study => study.slide(slider, steps))
    playhead.go_to(@age)
  }

  fn nudge(event: KeyEvent) {
    steps = match event.key {
      "ArrowLeft" | "ArrowUp" => 1
      "ArrowRight" | "ArrowDown" => -1
      "Enter" => 0
      else => return
    }

    event.prevent_default()
    desk.change(study => study.slide(slider, steps * if event.shift { 10 } else { 1 }))
    choose()
  }

  <div
    class="handle"
    role="slider"
    tabindex="0"
    aria-label={label}
    aria-valuemin="0"
    aria-valuemax={desk.span}
    aria-valuenow={@age}
    aria-valuetext={@when else "Before the start"}
    data-tip={if desk.is_dragging { none } else { @full_tip }}
    style.left="{left_of(@age)}%"
    on.pointerdown={await grab(event)}
    on.pointermove={follow(event)}
    on.pointerup={@grip = none}
    on.pointercancel={@grip = none}
    on.keydown={nudge(event)}
    ...
  >
    children()
  </div>
}
