// The fields and buttons for whatever is selected.
import icons { Icon }
import widgets/toasts
import ../map/sketching
import ../rules/family { max_species }
import ../rules/lands { LandId, Name }
import ../state/answer
import ../state/desk
import ../state/playhead
import ../state/selection
import ./date_field { DateField, set_date }

pub view Details(item: selection.Item) {
  <div class="details">
    match item {
      :land(id) => <LandDetails key={id} id={id}/>
      :node(id) => {
        if desk.family.nodes[id].is_species() {
          <SpeciesDetails key={id} id={id}/>
        } else {
          <ForkDetails key={id} id={id}/>
        }
      }
    }
  </div>
}

fn rename_land(id: LandId, typed: Str) {
  name = Name.of(typed.trim())
    else return toasts.show("A land needs a name, and a short one.", kind: :warning)
  if desk.lands.find_where(land => land.name == name) is some(other) and other != id {
    return toasts.show("Another land is already called {name}.", kind: :warning)
  }

  desk.change(study => study.lands[id].name = name)
}

view LandDetails(id: LandId) {
  live land = desk.lands[id]

  <div class="fields">
    <label class="grows">
      "Land" <input value={Text(@land.name)} on.change={rename_land(id, value)}/>
    </label>
    <DateField
      label="Emerges (Ma)"
      age={@land.emerged}
      blank="Before the start"
      on.enter={
        if value is some(age) {
          set_date(:emergence(id), age)
        } else {
          desk.change(study => study.lands[id].emerged = none)
        }
      }
    />
    <DateField
      label="Sinks (Ma)"
      age={@land.sank}
      blank="Never"
      on.enter={
        if value is some(age) {
          set_date(:sinking(id), age)
        } else {
          desk.change(study => study.lands[id].sank = none)
        }
      }
    />
  </div>
  <p class="muted">"Scrub to a time, then drag the land or turn its knob. That sets a keyframe."</p>
  <div class="row">
    <KeyframeButton id={id}/>
    <button on.click={sketching.start(:new_coast)}>
      <Icon name={icons.pencil_line}/>"Redraw coast"
    </button>
    <button class="ghost end" on.click={desk.change(study => study.remove_land(id))}>
      <Icon name={icons.trash_2}/>"Delete land"
    </button>
  </div>
}

view KeyframeButton(id: LandId) {
  live drift = desk.lands[id].drift
  live is_on_keyframe = @drift.has(playhead.age)

  fn toggle() {
    playhead.pause()
    age = playhead.age
    if @is_on_keyframe {
      return desk.change(study => study.lands[id].drift.remove(age))
    }

    keyframe = @drift.pose_at(F64(age)).keyframe(age)
    desk.change(study => study.lands[id].drift.set(keyframe))
  }

  <button disabled={@is_on_keyframe and @drift.keyframes.size == 1} on.click={toggle()}>
    <Icon name={icons.diamond}/>
    if @is_on_keyframe { "Remove this keyframe" } else { "Add a keyframe here" }
  </button>
}

fn rename_node(id: Size, typed: Str) {
  renamed = desk.family.renamed(id, typed)
    else return toasts.show("A species needs a name.", kind: :warning)
  desk.change(study => study.family = renamed)
}

fn remove_species(id: Size) {
  smaller = desk.family.without_species(id) else return
  desk.change(study => study.family = smaller)
}

view SpeciesDetails(id: Size) {
  live node = desk.family.nodes[id]

  <div class="fields">
    <label class="grows">
      "Species" <input id="species-name" value={@node.name} on.change={rename_node(id, value)}/>
    </label>
    <label class="grows">
      "Present home"
      <select value={@node.home} on.change={desk.change(study => study.set_home(id, value))}>
        <option value="">"Not chosen"</option>
        for index, land in desk.lands key index { <option value={index}>{land.name}</option> }
      </select>
    </label>
  </div>
  <div class="row">
    <RelativeButton id={id}/>
    <button
      class="ghost end"
      disabled={desk.family.species_count() <= 2}
      on.click={remove_species(id)}
    >
      <Icon name={icons.trash_2}/>"Delete species"
    </button>
  </div>
}

view ForkDetails(id: Size) {
  live node = desk.family.nodes[id]

  <div class="fields">
    <label class="grows">
      "Ancestor"
      <input
        placeholder={desk.family.title(id)}
        value={@node.name}
        on.change={rename_node(id, value)}
      />
    </label>
    <DateField
      label="Splits (Ma)"
      age={@node.age}
      on.enter={if value is some(age) { set_date(:fork(id), age) }}
    />
    <RelativeButton id={id}/>
  </div>
  <Homes id={id}/>
}

view Homes(id: Size) {
  live homes = answer.homes_of(id)
  live shown = answer.home_at(id, desk.family.nodes[id].age)

  match @homes.size {
    0 => <p class="muted">"There's no history, so this ancestor has no home."</p>
    1 => <p>"Every best history puts it on " <b>{answer.home_names(id)}</b> "."</p>
    else => {
      <p>"{@homes.size} homes tie. Choose one to see a history that passes through it."</p>
      <div class="row homes">
        for land in @homes {
          <button
            class="small land-{desk.lands[land].color}"
            aria-pressed={@shown == land}
            on.click={answer.prefer(id, land)}
          >
            "On {desk.lands[land].name}"
          </button>
        }
      </div>
    }
  }
}

view RelativeButton(id: Size) {
  live is_full = desk.family.species_count() == max_species

  <button
    disabled={@is_full}
    on.click={
      desk.change(study => study.add_relative(id))
      selection.select(:node(desk.family.nodes.size - 1))
      Window.focus("species-name")
    }
  >
    <Icon name={icons.git_branch_plus}/>
    if @is_full { "{max_species} species at most" } else { "Add a sister species" }
  </button>
}
