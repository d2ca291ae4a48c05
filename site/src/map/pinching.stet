// Two fingers zoom the map, whatever they land on.
import browser
import extra/gestures { Pointers }
import extra/zoomable { Zoom }
import extra/zoomable/zoom { Extent }
import ../state/desk
import ../state/selection { Choice }

pub const most_zoom = 8.0

// This hears each finger before anything inside it does. One finger is left to what it's on. Once
// there's a second, nothing inside hears a press or a move until they've all lifted.
pub view Pinchable(edit zoom: Zoom, children: view(), ...div) {
  var fingers = Pointers.new()
  var is_pinching = false
  var earlier_choice: Choice? = none

  fn press(event: browser.PointerEvent, frame: HTMLElement) {
    if event.pointer_type != "touch" { return }

    // It's the only finger on the screen, so any that's still counted lifted without being heard.
    if event.is_primary { @fingers = Pointers.new() }
    @fingers.press(in_frame(event, frame))
    if @fingers.count() == 1 {
      @is_pinching = false
      @earlier_choice = selection.choice
      return
    }

    event.stop_propagation()
    @is_pinching = true
    desk.abandon_drag()
    selection.put_back(@earlier_choice)
  }

  fn move(event: browser.PointerEvent, frame: HTMLElement) {
    if @fingers.count() == 0 { return }
    finger = in_frame(event, frame)
    motion = @fingers.move(finger) else return
    if not @is_pinching { return }
    event.stop_propagation()
    (across, down) = (Extent(finger.width, finger.width), Extent(finger.height, finger.height))
    @zoom.follow(motion, across, down, most_zoom)
  }

  fn lift(event: browser.PointerEvent, frame: HTMLElement) {
    if @fingers.count() == 0 { return }
    @fingers.cancel(in_frame(event, frame))
    if @fingers.count() == 0 { @is_pinching = false }
  }

  // The window hears a finger even if what it came down on has gone.
  fn listen(frame: HTMLElement) {
    frame.on_pointerdown(event => press(event, frame), capture: true)
    window.on_pointermove(event => move(event, frame), capture: true)
    window.on_pointerup(event => lift(event, frame), capture: true)
    window.on_pointercancel(event => lift(event, frame), capture: true)
  }

  <div class.is-pinching={@is_pinching} on.mount={listen(element)} ...>children()</div>
}

// The event as a handler on the frame would get it.
fn in_frame(event: browser.PointerEvent, frame: HTMLElement) -> PointerEvent {
  box = frame.get_bounding_client_rect()
  PointerEvent {
    id: event.pointer_id,
    touch: true,
    x: event.client_x - box.x,
    y: event.client_y - box.y,
    client_x: event.client_x,
    client_y: event.client_y,
    width: box.width,
    height: box.height,
  }
}
