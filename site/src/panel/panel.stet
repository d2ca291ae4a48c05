// What's under the map: the selection's details, or one of the tables.
import widgets/tabs
import ../state/desk
import ../state/selection
import ./details { Details }
import ./guide { Guide }
import ./tables { AncestorsTable, ContactsTable, MovesTable }

table Sheet | label: Str {
  details   | "Details"
  moves     | "Moves"
  ancestors | "Ancestors"
  contacts  | "Contacts"
}

pub view Panel() {
  var sheet = Sheet.details

  // A table stays open as forks are dragged, since that's when it's worth watching.
  task show_what_is_chosen {
    restart on selection.item

    is_fork = selection.node is some(id) and not desk.family.nodes[id].is_species()
    if selection.item is not none and not is_fork { @sheet = :details }
  }

  <section class="panel">
    <tabs.Tabs
      id="sheets"
      aria-label="About the study"
      items={Sheet.all}
      selected={@sheet}
      on.select={@sheet = value}
    >
      view label(item) { {item.label} }
    </tabs.Tabs>
    if selection.item is not none {
      <button class="ghost small done" on.click={selection.clear()}>"Done"</button>
    }
    <tabs.Panel id="sheets" class="sheet">
      match @sheet {
        :details => if selection.item is some(item) { <Details item={item}/> } else { <Guide/> }
        :moves => <MovesTable/>
        :ancestors => <AncestorsTable/>
        :contacts => <ContactsTable/>
      }
    </tabs.Panel>
  </section>
}
