import ../ages { Range }
import ../fixtures { grown, trio }
import ./reader { atlas, read_tree }

test "a tree reads back as it was written" (seeds: List<u8>, name: Text, scale: Scale) {
  tree = grown(seeds, 60, 3)
  text = write_tree(tree.renamed(tree.nodes.size - 1, name) else tree, atlas, scale)
  reading = read_tree(text, atlas, scale)
  expect write_tree(reading.family, atlas, scale) == text and reading.nudged == 0
  expect reading.family.root_age() == tree.root_age()
    and reading.family.nodes.size == tree.nodes.size
}

test "any ranges read back as they were written, even those that don't hold their forks" (
  ranges: [Range?; 2],
  scale: Scale,
) {
  tree = trio(30, 1, [0, 1, 2]).with_range(0, ranges[0]).with_range(1, ranges[1])
  reading = read_tree(write_tree(tree, atlas, scale), atlas, scale)
  expect reading.family == tree and reading.stretched == 0 and reading.cut == 0
}

// Names are built from what means something in Newick, since random text seldom has it.
const pieces = [
  "7", "0.98", "e3", "-", "a", " ", "_", "'", "\"", "%22", ",", ":", "(", "]", "[&home=",
]

test "whatever a fork, a species or a land is called, the text gives the same tree back" (
  picks: List<u8>,
) {
  name = picks[..min(picks.size, 4)].map(pick => pieces[Int(pick) % pieces.size]).join("").trim()
  if name.is_empty() { return }
  var lands = copy atlas
  lands[1].name = name
  for id in 0..5 {
    tree = trio(30, 20, [0, 1, 2]).renamed(id, name) else panic("the name isn't blank")
    expect read_tree(write_tree(tree, lands, :continents), lands, :continents).family == tree
  }
}

expect write_tree(trio(30, 20, [0, 1, 0]), atlas, :islands)
  == `((a[&home="West"]:2.0,b[&home="East"]:2.0):1.0,c[&home="West"]:3.0);`
