// A field saves what's been typed when it loses the focus, but not if it leaves the page first.
import browser

fn is_in_field() -> Bool {
  Window.find(".details input", "").any(((_, has_focus)) => has_focus)
}

// Call this before anything that could replace the fields, and that doesn't move the focus itself.
pub fn finish() {
  if not is_in_field() { return }
  document.active_element?.blur()
  await next_draw()
}

// For the mousedown of a button that a typed date could change. Taking the focus would enter that
// date before the click came, so the button's click notes what it's to do, and then calls `finish`.
pub fn keep_focus(event: PointerEvent) {
  if is_in_field() { event.prevent_default() }
}
