// The fields and buttons for the selected land.
import icons { Icon }
import widgets/toasts
import ../map/sketching
import ../rules/lands { LandId, Name }
import ../state/dates
import ../state/desk
import ../state/playhead
import ../state/typing
import ./date_field { DateField }

fn rename_land(id: LandId, typed: Str) {
  name = Name.of(typed.trim())
    else return toasts.show("A land needs a name, and a short one.", kind: :warning)
  desk.change(study => if not study.rename_land(id, name) {
    toasts.show("Another land is already called {name}.", kind: :warning)
  })
}

pub view LandDetails(id: LandId) {
  live land = desk.lands[id]

  <div class="fields">
    <label class="grows">
      "Land" <input value={Text(@land.name)} on.change={rename_land(id, value)}/>
    </label>
    <DateField
      label="Emerges (Ma)"
      age={@land.emerged}
      blank="Before the start"
      on.enter={
        if value is some(age) {
          dates.enter(:emergence(id), age)
        } else {
          desk.change(study => study.clear_emergence(id))
        }
      }
    />
    <DateField
      label="Sinks (Ma)"
      age={@land.sank}
      blank="Never"
      on.enter={
        if value is some(age) {
          dates.enter(:sinking(id), age)
        } else {
          desk.change(study => study.clear_sinking(id))
        }
      }
    />
  </div>
  <p class="muted">"Scrub to a time, then drag the land or turn its knob. That sets a keyframe."</p>
  <div class="row">
    <KeyframeButton id={id}/>
    <button on.click={sketching.start(:new_coast)}>
      <Icon name={icons.pencil_line}/>"Redraw coast"
    </button>
    <button class="ghost end" on.click={desk.change(study => study.remove_land(id))}>
      <Icon name={icons.trash_2}/>"Delete land"
    </button>
  </div>
}

view KeyframeButton(id: LandId) {
  var was_pressed = false

  live drift = desk.lands[id].drift
  live is_on_keyframe = @drift.has(playhead.age)

  // A press counts only at its own time. A typed date can move the playhead between the halves of a
  // double click, or during a press that found the button disabled.
  task forget_press {
    restart on playhead.age

    @was_pressed = false
  }

  fn press(event: PointerEvent) {
    typing.keep_focus(event)
    if event.click_count <= 1 { @was_pressed = true }
  }

  fn toggle(event: PointerEvent) {
    is_by_key = event.click_count == 0
    if not is_by_key and not @was_pressed { return }
    playhead.pause()
    (age, is_removing) = (playhead.age, @is_on_keyframe)
    await typing.finish()
    Window.focus("keyframe-button")
    if is_removing { return desk.change(study => study.remove_keyframe(id, age)) }
    desk.change(study => study.add_keyframe(id, age))
  }

  <button
    id="keyframe-button"
    disabled={@is_on_keyframe and @drift.keyframes.size == 1}
    on.pointerdown={playhead.pause()}
    on.mousedown={press(event)}
    on.click={await toggle(event)}
  >
    <Icon name={icons.diamond}/>
    if @is_on_keyframe { "Remove this keyframe" } else { "Add a keyframe here" }
  </button>
}
