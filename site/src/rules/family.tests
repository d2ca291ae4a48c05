import json
import ./fixtures { grown, trio }

fn ages(family: Family) -> List<Int> { family.nodes.map(node => Int(node.age)) }

test "a date pushes the forks in its way, and stops where they run out of room" {
  family = trio(30, 20, [0, 0, 0])
  expect ages(family.redated(1, 25, 50)) == [30, 25, 0, 0, 0]
  expect ages(family.redated(1, 30, 50)) == [31, 30, 0, 0, 0]
  expect ages(family.redated(1, 999, 50)) == [50, 49, 0, 0, 0]
  expect ages(family.redated(0, 8, 50)) == [8, 7, 0, 0, 0]
  expect ages(family.redated(0, -5, 50)) == [2, 1, 0, 0, 0]
}

test "a fork moves only if the new date leaves it no room" (seeds: List<u8>, pick: u8, wanted: i8) {
  before = grown(seeds, 60, 3)
  id = Int(pick) % before.nodes.size
  if before.nodes[id].is_species() { return }
  after = before.redated(id, wanted, 60)
  (youngest, oldest) = before.date_limits(id, 60)
  expect after.root_age() <= 60
  expect (after.nodes[id].age == wanted) == (youngest <= wanted <= oldest)
  for other, node in after.nodes {
    expect node == Node { ..before.nodes[other], age: node.age }
    if other == id or node.age == before.nodes[other].age { continue }
    expect before.is_within(id, other) or before.is_within(other, id)
    expect node.age - after.nodes[id].age
      == before.generations_above(id) - before.generations_above(other)
  }
}

test "a relative splits off halfway along a branch, or joins a fork if there's no room" {
  family = trio(30, 20, [0, 1, 2])
  larger = family.with_relative(4, "d", 50) else panic("there's room")
  expect ages(larger) == [30, 20, 0, 0, 15, 0, 0] and larger.title(4) == "c + d"
  expect larger.nodes[6].home == 2
  expect family.with_relative(0, "d", 50)?.root_age() == 40
  expect family.with_relative(0, "d", 30)?.children(0) == [1, 4, 5]
  expect trio(21, 20, [0, 1, 2]).with_relative(1, "d", 50)?.children(0) == [1, 4, 5]
}

test "removing a relative that was just added restores the tree" (seeds: List<u8>, pick: u8) {
  family = grown(seeds, 60, 3)
  larger = family.with_relative(Int(pick) % family.nodes.size, "new", 60)
  expect (larger is none) == (family.species_count() == 40)
  if larger is some(tree) { expect tree.without_species(tree.nodes.size - 1) == family }
}

test "the root goes with its only other branch, but two species always remain" {
  pair = trio(30, 20, [0, 1, 2]).without_species(4) else panic("there are three")
  expect ages(pair) == [20, 0, 0] and pair.title(0) == "a + b"
  expect pair.without_species(1) is none
}

test "only a fork may have no name" {
  family = trio(30, 20, [0, 1, 2])
  expect family.renamed(2, "  ") is none
  expect family.renamed(1, " Beeches ")?.title(1) == "Beeches"
}

test "a saved tree is refused if an ancestor isn't older than its descendant" {
  text = json.encode(trio(30, 20, [0, 1, 2]))
  expect json.try_decode<Family>(text) is not none
  expect json.try_decode<Family>(text.replace("20", "30")) is none
}

test "a lineage lasts from just after its parent's date to its own" {
  family = trio(30, 20, [0, 1, 2])
  expect family.lineages_at(31) == [] and family.lineages_at(30) == [0]
  expect family.lineages_at(20) == [1, 4] and family.lineages_at(19) == [2, 3, 4]
}
