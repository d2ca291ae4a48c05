// A dated family tree. Its tips are living species, and each fork is their common ancestor.
import json { Json }
import ./ages { Age, Range, is_between }
import ./lands { LandId }

pub const max_species = 40

// A node whose age is 0 is a species, and any other is a fork. `parent` is a position in the
// family's list, and is 0 for the root.
pub data Node is Json {
  name: Text = "",
  parent: Size = 0,
  age: Age = 0,
  home: LandId? = none,
  range: Range? = none,
}

pub fn Node.is_species(self) -> Bool { @age == 0 }

// A node with no range can only have the date that it has.
pub fn Node.plausible_dates(self) -> Range { @range else Range { oldest: @age, youngest: @age } }

pub fn Node.is_outside_range(self) -> Bool { @range is some(range) and not range.has(@age) }

// The root comes first, and every other node comes after its parent.
pub type Family { pub readonly nodes: List<Node> }
  claim @nodes.size > 0
  claim every i in 1..@nodes.size { @nodes[i].parent < i }
  // An ancestor is older than its descendants.
  claim every i in 1..@nodes.size { @nodes[@nodes[i].parent].age > @nodes[i].age }
  // There are 2 to 40 named species, and two or more branches at each fork.
  claim is_well_formed(@nodes)
  // Only a fork has a range.
  claim every node in @nodes { node.age > 0 or node.range is none }

pub Family is Json

fn is_well_formed(nodes: [Node]) -> Bool {
  if not (2 <= nodes.count(node => node.is_species()) <= max_species) { return false }
  if nodes[0].parent != 0 { return false }
  for id, node in nodes {
    if node.is_species() {
      if node.name.is_blank() { return false }
    } else if node.home is not none or nodes[id + 1..].count(other => other.parent == id) < 2 {
      return false
    }
  }

  true
}

// Each fork has two or more branches, so there are fewer forks than species.
pub proof fn has_few_nodes(family: Family) {
  claim family.nodes.size < 2 * max_species

  species_outnumber_forks(family, 1)
}

// The nodes from `first` on are whole clades, and each has one more species than forks, or more.
proof fn species_outnumber_forks(family: Family, first: Size) {
  require 1 <= first <= family.nodes.size

  spec rest = family.nodes[first..]
  claim 2 * rest.count(node => node.is_species())
    >= rest.size + rest.count(node => node.parent < first)

  decreases family.nodes.size - first

  if first < family.nodes.size {
    species_outnumber_forks(family, first + 1)
    later = family.nodes[first + 1..]
    prove later.count(node => node.parent < first + 1)
      == later.count(node => node.parent < first) + later.count(node => node.parent == first)
  }
}

// Every family is made here, so every edit is checked against the rules.
pub fn Family.of(take nodes: List<Node>) -> Family? {
  claim if result is some(family) { family.nodes == old nodes }
  claim every family: Family {
    if family.nodes == old nodes { result is not none }
  }

  if nodes.is_empty() or not is_well_formed(nodes) { return none }
  if nodes.any(node => node.is_species() and node.range is not none) { return none }
  for i in 1..nodes.size {
    if nodes[i].parent >= i or nodes[nodes[i].parent].age <= nodes[i].age { return none }
  }

  Family { nodes }
}

pub fn Family.root_age(self) -> Age { @nodes[0].age }
pub fn Family.species_count(self) -> Size { @nodes.count(node => node.is_species()) }

// How far back a timeline has to go, to hold the root and every range.
pub fn Family.reach(self) -> Age {
  claim every span: Age {
    (span >= result)
      == (span >= @root_age() and every node in @nodes { (node.range?.oldest else 0) <= span })
  }

  max(@root_age(), @nodes.map(node => node.range?.oldest else 0).max() else 0)
}

pub fn Family.ids(self) -> List<Size> { List.filled_by(@nodes.size, id => id) }
pub fn Family.forks(self) -> List<Size> { @ids().filter(id => not @nodes[id].is_species()) }

pub fn Family.children(self, id: Size) -> List<Size> {
  claim every child in result { id < child < @nodes.size and @nodes[child].parent == id }
  claim every child in 1..@nodes.size {
    if @nodes[child].parent == id { result.has(child) }
  }

  var found = List<Size>()
  for other in id + 1..@nodes.size {
    invariant every child in id + 1..other {
      if @nodes[child].parent == id { found.has(child) }
    }

    if @nodes[other].parent == id { found.push(other) }
  }

  found
}

// Whether `id` is `ancestor` or one of its descendants.
pub fn Family.is_within(self, id: Size, ancestor: Size) -> Bool {
  var at = id
  while at > ancestor { at = @nodes[at].parent }
  at == ancestor
}

// Whether the branch that ends at this node is there at this age. The root's has just one step.
pub fn spans(nodes: [Node], id: Size, age: Int) -> Bool {
  claim never panics

  nodes.get(id) is some(node)
    and nodes.get(node.parent) is some(parent)
    and node.age <= age <= parent.age
}

// The nodes whose branches are alive at an age. At its own date, a fork is still one lineage.
pub fn Family.lineages_at(self, age: Int) -> List<Size> {
  claim every id: Size {
    result.has(id)
      == (spans(@nodes, id, age) and (id == 0 or not spans(@nodes, @nodes[id].parent, age)))
  }

  @ids().filter(id => if id == 0 {
    age == @root_age()
  } else {
    @nodes[id].age <= age < @nodes[@nodes[id].parent].age
  })
}

// The species that descend from a node, in the order that they're drawn.
pub fn Family.species_of(self, id: Size) -> List<Size> {
  if @nodes[id].is_species() { [id] } else { @children(id).flat_map(child => @species_of(child)) }
}

// A fork with no name goes by its outermost species, which no other fork has.
pub fn Family.title(self, id: Size) -> Text {
  if not @nodes[id].name.is_blank() { return @nodes[id].name }
  species = @species_of(id)
  "{@nodes[species[0]].name} + {@nodes[species[species.size - 1]].name}"
}

// There's a species of this name, and every one of them has this home.
pub spec fn Family.lives_only_on(self, name: Str, land: LandId) -> Bool {
  (any node in @nodes { node.is_species() and node.name == name }) and every node in @nodes {
    if node.is_species() and node.name == name { node.home == land }
  }
}

// Where the species of this name lives. It's none if several have the name, and their homes differ.
pub fn Family.home_of(self, name: Str) -> LandId? {
  claim every land: LandId { (result == land) == @lives_only_on(name, land) }

  home = try @nodes.first_where(node => node.is_species() and node.name == name)?.home
  if @is_scattered(name) { none } else { home }
}

// Whether species of this name have different homes, as when one is entered for each of its lands.
pub fn Family.is_scattered(self, name: Str) -> Bool {
  namesakes = @nodes.filter(node => node.is_species() and node.name == name)
  namesakes.any(node => node.home != namesakes[0].home)
}

// It's the same tree, with the same names, homes and ranges, though its dates may differ.
pub spec fn Family.is_same_tree(self, other: Family) -> Bool {
  @nodes.size == other.nodes.size
    and every id, node in @nodes { other.nodes[id] == Node { ..node, age: other.nodes[id].age } }
}

// A fork has a child, and so is older than today in any tree of its shape.
pub proof fn has_the_same_forks(one: Family, other: Family, id: Size) {
  require id < one.nodes.size and one.nodes.size == other.nodes.size
  require every i, node in one.nodes { other.nodes[i].parent == node.parent }
  claim one.nodes[id].is_species() or not other.nodes[id].is_species()

  if not one.nodes[id].is_species() {
    prove one.nodes[id + 1..].count(node => node.parent == id) > 0
  }
}

// No dating that fits in `span` has the fork any nearer to `wanted`, or pushes the others less.
pub spec fn is_redated(before: Family, after: Family, fork: Size, wanted: Int, span: Age) -> Bool {
  fork < before.nodes.size
    and before.is_same_tree(after)
    and after.root_age() <= span
    and is_least_push(after.nodes, before, fork)
    and every other: Family {
      if before.is_same_tree(other) and other.root_age() <= span {
        is_between(after.nodes[fork].age, wanted, other.nodes[fork].age)
      }
    }
}

// Any dating that gives this fork the date that it has in `nodes` moves every other date of
// `before` at least as far, and the same way.
spec fn is_least_push(nodes: [Node], before: Family, fork: Size) -> Bool {
  require fork < nodes.size and nodes.size == before.nodes.size

  every other: Family {
    if before.is_same_tree(other) and other.nodes[fork].age == nodes[fork].age {
      every id, node in nodes {
        is_between(node.age, before.nodes[id].age, other.nodes[id].age)
      }
    }
  }
}

// The youngest and oldest dates that leave a step for each fork below and above this one.
pub fn Family.date_limits(self, id: Size, span: Age) -> (Int, Int) {
  require id < @nodes.size

  // No date that the fork could have is left out.
  claim every other: Family {
    if @is_same_tree(other) and other.root_age() <= span {
      result.0 <= other.nodes[id].age <= result.1
    }
  }

  (@generations_below(id), span - @generations_above(id))
}

fn Family.generations_below(self, id: Size) -> Int {
  require id < @nodes.size
  claim every other: Family {
    if @is_same_tree(other) { result <= other.nodes[id].age }
  }

  var most = 0
  for child in @children(id) { most = max(most, @generations_below(child) + 1) }
  most
}

// How many forks there are above a node. Each takes up at least a step.
spec fn Family.depth(self, id: Int) -> Int {
  require 0 <= id < @nodes.size
  claim 0 <= result <= @root_age() - @nodes[id].age
  decreases id

  if id == 0 { 0 } else { @depth(@nodes[id].parent) + 1 }
}

fn Family.generations_above(self, id: Size) -> Int {
  require id < @nodes.size
  claim result == @depth(id)
  claim every other: Family {
    if @is_same_tree(other) { other.nodes[id].age + result <= other.root_age() }
  }

  if id == 0 { 0 } else { @generations_above(@nodes[id].parent) + 1 }
}

// Gives a fork the nearest date to `wanted` that fits in `span`. Ancestors and descendants that are
// in the way are pushed along, no further than they have to be.
pub fn Family.redated(self, id: Size, wanted: Int, span: Age) -> Family {
  require id < @nodes.size and not @nodes[id].is_species() and @root_age() <= span
  claim is_redated(self, result, id, wanted, span)

  spec limits = @date_limits(id, span)
  claim if limits.0 <= wanted <= limits.1 { result.nodes[id].age == wanted }

  // The harm to avoid: a living species that's dragged into the past.
  claim every i, node in @nodes {
    if node.is_species() { result.nodes[i].is_species() }
  }

  (youngest, oldest) = @date_limits(id, span)
  var nodes = copy @nodes
  nodes[id].age = wanted.clamp(youngest, oldest)
  var child = id
  while child > 0 {
    // There's room for the ancestors that are left, and each push so far was forced.
    invariant child <= id and nodes[child].age + @depth(child) <= span
    invariant every i in 0..child { nodes[i].age == @nodes[i].age }
    invariant is_least_push(nodes, self, id)

    parent = nodes[child].parent
    nodes[parent].age = max(nodes[parent].age, nodes[child].age + 1)
    child = parent
  }

  for below in id + 1..nodes.size {
    // A node is pushed only by a parent that had to move.
    invariant is_least_push(nodes, self, id)

    nodes[below].age = min(nodes[below].age, nodes[nodes[below].parent].age - 1)
  }

  Family.of(nodes) else panic("the limits leave room for every fork")
}

// Returns none for a blank name, which only a fork may have.
pub fn Family.renamed(self, id: Size, name: Str) -> Family? {
  var nodes = copy @nodes
  nodes[id].name = name.trim()
  Family.of(nodes)
}

pub fn Family.with_range(self, fork: Size, range: Range?) -> Family {
  require fork < @nodes.size and not @nodes[fork].is_species()

  var nodes = copy @nodes
  nodes[fork].range = range
  Family.of(nodes) else panic("a fork may have any range")
}

// Gives each species the home that `choose` picks, from its position and its present home.
pub fn Family.rehomed(self, choose: fn(Size, LandId?) -> LandId?) -> Family {
  var nodes = copy @nodes
  for id, node in @nodes {
    if node.is_species() { nodes[id].home = choose(id, node.home) }
  }

  Family.of(nodes) else panic("a species may live anywhere")
}

// Adds a species, as the last node, that splits off halfway along the branch to `id`. If the branch
// is too short for a new fork, it joins the one at its start. Returns none if the family is full.
pub fn Family.with_relative(self, id: Size, name: Str, span: Age) -> Family? {
  require not name.is_blank()
  claim (result is none) == (@species_count() == max_species)

  if @species_count() == max_species { return none }
  node = @nodes[id]
  start = if id == 0 { span + 1 } else { @nodes[node.parent].age }
  var nodes = copy @nodes
  if start - node.age < 2 {
    nodes.push(Node { name, parent: if id == 0 { 0 } else { node.parent }, home: node.home })
    return checked(nodes)
  }

  for edit other in nodes[id + 1..] {
    if other.parent >= id { other.parent += 1 }
  }

  nodes[id].parent = id
  nodes.insert(id, Node { parent: node.parent, age: (start + node.age) / 2 })
  nodes.push(Node { name, parent: id, home: node.home })
  checked(nodes)
}

// Removes a species, and its fork if that's left with one branch. Returns none for the last two.
pub fn Family.without_species(self, id: Size) -> Family? {
  require id < @nodes.size and @nodes[id].is_species()
  claim (result is none) == (@species_count() == 2)

  if @species_count() == 2 { return none }
  fork = @nodes[id].parent
  var nodes = copy @nodes
  if @children(fork).filter(child => child != id) is [heir] {
    nodes[fork] = Node { ..nodes[heir], parent: nodes[fork].parent }
    for child in @children(heir) { nodes[child].parent = fork }
    remove_childless(edit nodes, max(id, heir))
    remove_childless(edit nodes, min(id, heir))
  } else {
    remove_childless(edit nodes, id)
  }

  checked(nodes)
}

fn checked(take nodes: List<Node>) -> Family {
  Family.of(nodes) else panic("adding or removing a species keeps the rules")
}

fn remove_childless(edit nodes: List<Node>, id: Size) {
  _ = nodes.remove(id)
  for edit node in nodes[id..] {
    if node.parent > id { node.parent -= 1 }
  }
}
