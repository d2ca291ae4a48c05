// The fields and buttons for whatever is selected.
import ../commands
import ../state/desk
import ../state/selection
import ../state/typing
import ./land_details { LandDetails }
import ./node_details { ForkDetails, SpeciesDetails }

pub view Details(item: selection.Item) {
  <typing.Fields
    class="details"
    undo={commands.undo}
    redo={commands.redo}
    on.command={commands.run(value)}
  >
    match item {
      :land(id) => <LandDetails key={id} id={id}/>
      :node(id) => {
        if desk.family.nodes[id].is_species() {
          <SpeciesDetails key={id} id={id}/>
        } else {
          <ForkDetails key={id} id={id}/>
        }
      }
    }
  </typing.Fields>
}
