// The fields and buttons for the selected land.
import icons { Icon }
import widgets/toasts
import ../map/sketching
import ../rules/ages { Age }
import ../rules/lands { LandId, Name }
import ../state/dates
import ../state/desk
import ../state/playhead
import ../state/typing
import ./date_field { DateField }

fn rename_land(id: LandId, typed: Str) {
  name = Name.of(typed.trim())
    else return toasts.show("A land needs a name, and a short one.", kind: :warning)
  desk.change(study => if not study.rename_land(id, name) {
    toasts.show("Another land is already called {name}.", kind: :warning)
  })
}

pub view LandDetails(id: LandId) {
  live land = desk.lands[id]

  <div class="fields">
    <label class="grows">
      "Land" <input value={Text(@land.name)} on.change={rename_land(id, value)}/>
    </label>
    <DateField
      label="Emerges (Ma)"
      age={@land.emerged}
      blank="Before the start"
      on.enter={
        if value is some(age) {
          dates.enter(:emergence(id), age)
        } else {
          desk.change(study => study.clear_emergence(id))
        }
      }
    />
    <DateField
      label="Sinks (Ma)"
      age={@land.sank}
      blank="Never"
      on.enter={
        if value is some(age) {
          dates.enter(:sinking(id), age)
        } else {
          desk.change(study => study.clear_sinking(id))
        }
      }
    />
  </div>
  <p class="muted">"Scrub to a time, then drag the land or turn its knob. That sets a keyframe."</p>
  <div class="row">
    <KeyframeButton id={id}/>
    <button on.click={sketching.start(:new_coast)}>
      <Icon name={icons.pencil_line}/>"Redraw coast"
    </button>
    <button class="ghost end" on.click={desk.change(study => study.remove_land(id))}>
      <Icon name={icons.trash_2}/>"Delete land"
    </button>
  </div>
}

type KeyframeEdit = add(Age) | remove(Age)

// It adds a keyframe at the playhead, or removes the one that's there.
view KeyframeButton(id: LandId) {
  live drift = desk.lands[id].drift
  live is_on_keyframe = @drift.has(playhead.age)
  live offer: KeyframeEdit = if @is_on_keyframe {
    :remove(playhead.age)
  } else {
    :add(playhead.age)
  }

  fn make(wanted: KeyframeEdit) {
    playhead.pause()
    Window.focus("keyframe-button")
    desk.change(study => match wanted {
      :add(age) => study.add_keyframe(id, age)
      :remove(age) => study.remove_keyframe(id, age)
    })
  }

  <typing.Button
    id="keyframe-button"
    offer={@offer}
    time={playhead.age}
    disabled={@is_on_keyframe and @drift.keyframes.size == 1}
    on.pointerdown={playhead.pause()}
    on.accept={make(value)}
  >
    <Icon name={icons.diamond}/>
    if @is_on_keyframe { "Remove this keyframe" } else { "Add a keyframe here" }
  </typing.Button>
}
