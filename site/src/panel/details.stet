// The fields and buttons for whatever is selected.
import browser
import widgets/shortcuts
import ../commands
import ../state/desk
import ../state/selection
import ./land_details { LandDetails }
import ./node_details { ForkDetails, SpeciesDetails }

// What's been typed in a field since it was last entered.
type Typed = nothing | some_text | taken_back

// A field's own Undo would go on past what was entered, and leave the study behind. So the keys are
// the field's only while it has typing to take back or to redo.
table is_for_study(command: commands.Action, typed: Typed) -> Bool {
  :undo | :nothing or :taken_back => true
  :redo | :nothing                => true
  _     | _                       => false
}

fn focused_field() -> HTMLInputElement? { document.active_element?.as<HTMLInputElement>() }

// The browser undoes a run of typing as a whole, even across an Enter. Placing the caret ends one.
fn end_run_of_typing() {
  field = focused_field() else return
  field.set_selection_range(field.selection_start, field.selection_end)
}

pub view Details(item: selection.Item) {
  var listener = shortcuts.Listener()
  var typed = Typed.nothing
  var entered_text: Text? = none

  fn note_typing(input: InputEvent?) {
    is_undo = input?.input_type == "historyUndo"
    @typed = if is_undo and focused_field()?.value == @entered_text {
      :taken_back
    } else {
      :some_text
    }
  }

  fn press(event: KeyEvent) {
    if not event.in_text_field { return }
    if event.key == "Enter" {
      @typed = :nothing
      end_run_of_typing()
    }

    keys = commands.all.filter(command => is_for_study(command.id, @typed))
    command = @listener.press(KeyEvent { ..event, in_text_field: false }, keys) else return
    @typed = :nothing
    commands.run(command)
  }

  <div
    class="details"
    on.focusin={@typed = :nothing}
    on.beforeinput={if @typed == :nothing { @entered_text = focused_field()?.value }}
    on.input={note_typing(browser.event_of(event.handle)?.as<InputEvent>())}
    on.keydown={press(event)}
  >
    match item {
      :land(id) => <LandDetails key={id} id={id}/>
      :node(id) => {
        if desk.family.nodes[id].is_species() {
          <SpeciesDetails key={id} id={id}/>
        } else {
          <ForkDetails key={id} id={id}/>
        }
      }
    }
  </div>
}
