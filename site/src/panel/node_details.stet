// The fields and buttons for the selected species or fork.
import icons { Icon }
import widgets/toasts
import ../rules/family { max_species }
import ../state/answer
import ../state/dates
import ../state/desk
import ../state/selection
import ./date_field { DateField, RangeField }
import ./recalibrate { RecalibrateButton }

fn rename_node(id: Size, typed: Str) {
  desk.change(study => if not study.rename_node(id, typed) {
    toasts.show("A species needs a name.", kind: :warning)
  })
}

pub view SpeciesDetails(id: Size) {
  live node = desk.family.nodes[id]

  <div class="fields">
    <label class="grows">
      "Species" <input id="species-name" value={@node.name} on.change={rename_node(id, value)}/>
    </label>
    <label class="grows">
      "Present home"
      <select value={@node.home} on.change={desk.change(study => study.set_home(id, value))}>
        <option value="">"Not chosen"</option>
        for index, land in desk.lands key index { <option value={index}>{land.name}</option> }
      </select>
    </label>
  </div>
  <div class="row">
    <RelativeButton id={id}/>
    <button
      class="ghost end"
      disabled={desk.family.species_count() <= 2}
      on.click={desk.change(study => study.remove_species(id))}
    >
      <Icon name={icons.trash_2}/>"Delete species"
    </button>
  </div>
}

pub view ForkDetails(id: Size) {
  live node = desk.family.nodes[id]

  <div class="fields">
    <label class="grows">
      "Ancestor"
      <input
        placeholder={desk.family.title(id)}
        value={@node.name}
        on.change={rename_node(id, value)}
      />
    </label>
    <DateField
      label="Splits (Ma)"
      age={@node.age}
      on.enter={if value is some(age) { dates.enter(:fork(id), age) }}
    />
    <RangeField fork={id}/>
    <RecalibrateButton fork={id}/>
    <RelativeButton id={id}/>
  </div>
  if @node.is_outside_range() { <p>"Its date is outside its range."</p> }
  <Homes id={id}/>
}

view Homes(id: Size) {
  live homes = answer.homes_of(id)
  live shown = answer.home_at(id, desk.family.nodes[id].age)

  match @homes.size {
    0 => <p class="muted">"There's no history, so this ancestor has no home."</p>
    1 => <p>"Every best history puts it on " <b>{answer.home_names(id)}</b> "."</p>
    else => {
      <p>"{@homes.size} homes tie. Choose one to see a history that passes through it."</p>
      <div class="row homes">
        for land in @homes {
          <button
            class="small land-{desk.lands[land].color}"
            aria-pressed={@shown == land}
            on.click={answer.prefer(id, land)}
          >
            "On {desk.lands[land].name}"
          </button>
        }
      </div>
    }
  }
}

view RelativeButton(id: Size) {
  live is_full = desk.family.species_count() == max_species

  <button
    disabled={@is_full}
    on.click={
      desk.change(study => study.add_relative(id))
      selection.select(:node(desk.family.nodes.size - 1))
      Window.focus("species-name")
    }
  >
    <Icon name={icons.git_branch_plus}/>
    if @is_full { "{max_species} species at most" } else { "Add a sister species" }
  </button>
}
