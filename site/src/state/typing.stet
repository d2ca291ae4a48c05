// A field saves what's been typed when it loses the focus, but not if it leaves the page first.
import browser

// Call this before anything that could replace the fields, and that doesn't move the focus itself.
pub fn finish() {
  if not Window.find(".details input", "").any(((_, has_focus)) => has_focus) { return }
  document.active_element?.blur()
  await next_draw()
}
