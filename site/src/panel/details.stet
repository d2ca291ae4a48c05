// The fields and buttons for whatever is selected.
import ../state/desk
import ../state/selection
import ./land_details { LandDetails }
import ./node_details { ForkDetails, SpeciesDetails }

pub view Details(item: selection.Item) {
  <div class="details">
    match item {
      :land(id) => <LandDetails key={id} id={id}/>
      :node(id) => {
        if desk.family.nodes[id].is_species() {
          <SpeciesDetails key={id} id={id}/>
        } else {
          <ForkDetails key={id} id={id}/>
        }
      }
    }
  </div>
}
