// Half-typed text: what's been typed in a field of the details, but isn't in the study yet.
//
// The browser enters it at Enter, or when its field loses the focus. This file adds the rest:
// - `finish` enters it before anything that could take the field away without moving the focus,
//   which is a drag or a change of layout.
// - A `Button` enters it when it's clicked, and then does what it said before that.
// - In `Fields`, the keys for Undo and Redo work on that text if there is any, and otherwise on the
//   study.
import browser
import widgets/shortcuts { Command }

fn is_in_field() -> Bool {
  Window.find("[data-typing] input", "").any(((_, has_focus)) => has_focus)
}

// Enters any half-typed text. A field that's removed while it has the focus would lose it.
pub fn finish() {
  if not is_in_field() { return }
  document.active_element?.blur()
  await next_draw()
}

// A button whose meaning a typed date could change. `offer` is what it now says that it'll do, and
// that's what `on.accept` gets, once the typing has been entered.
//
// With `time`, a click counts only if that hasn't changed since the button was first pressed. A
// typed date can move the playhead between the halves of a double click, or during a press that
// found the button disabled.
pub view Button<T: Copy + Equal + Owned>(
  offer: T,
  time: Int? = none,
  children: view(),
  on.accept: T,
  ...button,
) {
  var was_pressed_at_this_time = false

  task forget_press {
    restart on time

    @was_pressed_at_this_time = false
  }

  fn press(event: PointerEvent) {
    // Taking the focus would enter the typing before the click came.
    if is_in_field() { event.prevent_default() }
    is_repeat = event.click_count > 1
    if not is_repeat { @was_pressed_at_this_time = true }
  }

  fn click(event: PointerEvent) {
    is_by_key = event.click_count == 0
    if time is not none and not is_by_key and not @was_pressed_at_this_time { return }
    offered = offer
    await finish()
    await on.accept(offered)
  }

  <button on.mousedown={press(event)} on.click={await click(event)} ...>children()</button>
}

// What's been typed in a field since it was last entered.
type Typed = nothing | some_text | taken_back

fn focused_field() -> HTMLInputElement? { document.active_element?.as<HTMLInputElement>() }

// The browser undoes a run of typing as a whole, even across an Enter. Placing the caret ends one.
fn end_run_of_typing() {
  field = focused_field() else return
  field.set_selection_range(field.selection_start, field.selection_end)
}

// Holds the fields that this file is about. `on.command` hears the keys for `undo` and `redo`
// whenever they're meant for the study.
pub view Fields<T: Copy + Equal + Owned>(
  undo: Command<T>,
  redo: Command<T>,
  children: view(),
  on.command: T,
  ...div,
) {
  var listener = shortcuts.Listener()
  var typed = Typed.nothing
  var entered_text: Text? = none

  // A field's own Undo would go on past what was entered, and leave the study behind. So the keys
  // are the field's only while it has typing to take back or to redo.
  fn study_commands() -> List<Command<T>> {
    match @typed {
      :nothing => [undo, redo]
      :taken_back => [undo]
      :some_text => []
    }
  }

  fn note_typing(input: InputEvent?) {
    is_undo = input?.input_type == "historyUndo"
    @typed = if is_undo and focused_field()?.value == @entered_text {
      :taken_back
    } else {
      :some_text
    }
  }

  fn press(event: KeyEvent) {
    if not event.in_text_field { return }
    if event.key == "Enter" {
      @typed = :nothing
      end_run_of_typing()
    }

    keys = study_commands()
    command = @listener.press(KeyEvent { ..event, in_text_field: false }, keys) else return
    @typed = :nothing
    on.command(command)
  }

  <div
    data-typing=""
    on.focusin={@typed = :nothing}
    on.beforeinput={if @typed == :nothing { @entered_text = focused_field()?.value }}
    on.input={note_typing(browser.event_of(event.handle)?.as<InputEvent>())}
    on.keydown={press(event)}
    ...
  >
    children()
  </div>
}
