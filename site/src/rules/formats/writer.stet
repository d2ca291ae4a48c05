// Writes a family in Newick format, with its homes and ranges, so that it reads back the same.
import ../ages { Scale }
import ../family { Family }
import ../lands { Land }
import ./comments { write_home, write_range }
import ./labels { write_name }

pub fn write_tree(family: Family, lands: [Land], scale: Scale) -> Text {
  "{write_clade(family, 0, lands, scale)};"
}

fn write_clade(family: Family, id: Size, lands: [Land], scale: Scale) -> Text {
  node = family.nodes[id]
  children = family.children(id).map(child => write_clade(family, child, lands, scale))
  var text = if node.is_species() { "" } else { "({children.join(",")})" }
  text.add(write_name(node.name))
  if node.home is some(home) { text.add(write_home(lands[home].name)) }
  if node.range is some(range) { text.add(write_range(range, scale)) }
  if id > 0 {
    text.add(":{scale.number(family.nodes[node.parent].age - node.age)}")
  }

  text
}
