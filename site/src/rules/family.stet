// A dated family tree. Its tips are living species, and each fork is their common ancestor.
import json { Json }
import ./ages { Age }
import ./lands { LandId }

pub const max_species = 40

// A node whose age is 0 is a species, and any other is a fork. `parent` is a position in the
// family's list, and is 0 for the root.
pub data Node is Json { name: Text = "", parent: Size = 0, age: Age = 0, home: LandId? = none }

pub fn Node.is_species(self) -> Bool { @age == 0 }

// The root comes first, and every other node comes after its parent.
pub type Family { pub readonly nodes: List<Node> }
  claim @nodes.size > 0, "has no species"
  claim every i in 1..@nodes.size { @nodes[i].parent < i }, "must list a parent before its children"
  claim every i in 1..@nodes.size { @nodes[@nodes[i].parent].age > @nodes[i].age },
    "has an ancestor that isn't older than its descendant"
  claim is_well_formed(@nodes), "must have 2 to 40 named species, and two branches at each fork"

pub Family is Json

fn is_well_formed(nodes: [Node]) -> Bool {
  if not (2 <= nodes.count(node => node.is_species()) <= max_species) { return false }
  if nodes[0].parent != 0 { return false }
  for id, node in nodes {
    if node.is_species() {
      if node.name.is_blank() { return false }
    } else if node.home is not none or nodes[id + 1..].count(other => other.parent == id) < 2 {
      return false
    }
  }

  true
}

// Every family is made here, so every edit is checked against the rules.
pub fn Family.of(take nodes: List<Node>) -> Family? {
  claim if result is some(family) { family.nodes == old nodes }

  if nodes.is_empty() or not is_well_formed(nodes) { return none }
  for i in 1..nodes.size {
    if nodes[i].parent >= i or nodes[nodes[i].parent].age <= nodes[i].age { return none }
  }

  Family { nodes }
}

pub fn Family.root_age(self) -> Age { @nodes[0].age }
pub fn Family.species_count(self) -> Size { @nodes.count(node => node.is_species()) }

pub fn Family.ids(self) -> List<Size> { List.filled_by(@nodes.size, id => id) }
pub fn Family.forks(self) -> List<Size> { @ids().filter(id => not @nodes[id].is_species()) }

pub fn Family.children(self, id: Size) -> List<Size> {
  var found = List<Size>()
  for other in id + 1..@nodes.size {
    if @nodes[other].parent == id { found.push(other) }
  }

  found
}

// Whether `id` is `ancestor` or one of its descendants.
pub fn Family.is_within(self, id: Size, ancestor: Size) -> Bool {
  var at = id
  while at > ancestor { at = @nodes[at].parent }
  at == ancestor
}

// The nodes whose branches are alive at an age. At its own date, a fork is still one lineage.
pub fn Family.lineages_at(self, age: Int) -> List<Size> {
  @ids().filter(id => if id == 0 {
    age == @root_age()
  } else {
    @nodes[id].age <= age < @nodes[@nodes[id].parent].age
  })
}

// The species that descend from a node, in the order that they're drawn.
pub fn Family.species_of(self, id: Size) -> List<Size> {
  if @nodes[id].is_species() { [id] } else { @children(id).flat_map(child => @species_of(child)) }
}

// A fork with no name goes by its outermost species, which no other fork has.
pub fn Family.title(self, id: Size) -> Text {
  if not @nodes[id].name.is_blank() { return @nodes[id].name }
  species = @species_of(id)
  "{@nodes[species[0]].name} + {@nodes[species[species.size - 1]].name}"
}

// The youngest and oldest dates that leave a step for each fork below and above this one.
pub fn Family.date_limits(self, id: Size, span: Age) -> (Int, Int) {
  (@generations_below(id), span - @generations_above(id))
}

fn Family.generations_below(self, id: Size) -> Int {
  @children(id).map(child => @generations_below(child) + 1).max() else 0
}

fn Family.generations_above(self, id: Size) -> Int {
  if id == 0 { 0 } else { @generations_above(@nodes[id].parent) + 1 }
}

// Gives a fork the nearest date to `wanted` that fits in `span`. Ancestors and descendants that are
// in the way are pushed along, no further than they have to be.
pub fn Family.redated(self, id: Size, wanted: Int, span: Age) -> Family {
  require id < @nodes.size and not @nodes[id].is_species() and @root_age() <= span

  (youngest, oldest) = @date_limits(id, span)
  var nodes = copy @nodes
  nodes[id].age = wanted.clamp(youngest, oldest)
  var child = id
  while child > 0 {
    parent = nodes[child].parent
    nodes[parent].age = max(nodes[parent].age, nodes[child].age + 1)
    child = parent
  }

  for below in id + 1..nodes.size {
    nodes[below].age = min(nodes[below].age, nodes[nodes[below].parent].age - 1)
  }

  Family.of(nodes) else panic("the limits leave room for every fork")
}

// Returns none for a blank name, which only a fork may have.
pub fn Family.renamed(self, id: Size, name: Str) -> Family? {
  var nodes = copy @nodes
  nodes[id].name = name.trim()
  Family.of(nodes)
}

// Gives each species the home that `choose` picks, from its position and its present home.
pub fn Family.rehomed(self, choose: fn(Size, LandId?) -> LandId?) -> Family {
  var nodes = copy @nodes
  for id, node in @nodes {
    if node.is_species() { nodes[id].home = choose(id, node.home) }
  }

  Family.of(nodes) else panic("a species may live anywhere")
}

// Adds a species, as the last node, that splits off halfway along the branch to `id`. If the branch
// is too short for a new fork, it joins the one at its start. Returns none if the family is full.
pub fn Family.with_relative(self, id: Size, name: Str, span: Age) -> Family? {
  node = @nodes[id]
  start = if id == 0 { span + 1 } else { @nodes[node.parent].age }
  var nodes = copy @nodes
  if start - node.age < 2 {
    nodes.push(Node { name, parent: if id == 0 { 0 } else { node.parent }, home: node.home })
    return Family.of(nodes)
  }

  for edit other in nodes[id + 1..] {
    if other.parent >= id { other.parent += 1 }
  }

  nodes[id].parent = id
  nodes.insert(id, Node { parent: node.parent, age: (start + node.age) / 2 })
  nodes.push(Node { name, parent: id, home: node.home })
  Family.of(nodes)
}

// Removes a species, and its fork if that's left with one branch. Returns none for the last two.
pub fn Family.without_species(self, id: Size) -> Family? {
  require id < @nodes.size and @nodes[id].is_species()

  fork = @nodes[id].parent
  var nodes = copy @nodes
  if @children(fork).filter(child => child != id) is [heir] {
    nodes[fork] = Node { ..nodes[heir], parent: nodes[fork].parent }
    for child in @children(heir) { nodes[child].parent = fork }
    remove_childless(edit nodes, max(id, heir))
    remove_childless(edit nodes, min(id, heir))
  } else {
    remove_childless(edit nodes, id)
  }

  Family.of(nodes)
}

fn remove_childless(edit nodes: List<Node>, id: Size) {
  _ = nodes.remove(id)
  for edit node in nodes[id..] {
    if node.parent > id { node.parent -= 1 }
  }
}
