// Changing the tree's shape, and its names, homes and ranges.
part of study

// Gives a fork a range, or none. The timeline lengthens if it has to.
pub fn Study.set_range(edit self, fork: Size, range: Range?) {
  require fork < @family.nodes.size and not @family.nodes[fork].is_species()
  claim @entries() == Entries { ..old @entries(), family: @family, span: @span }
  claim @span == max(old @span, range?.oldest else 0)
  claim @family.nodes.size == old @family.nodes.size
  claim every id, node in old @family.nodes {
    @family.nodes[id] == if id == fork { Node { ..node, range } } else { node }
  }

  @family = @family.with_range(fork, range)
  @span = max(@span, range?.oldest else 0)
}

pub fn Study.set_home(edit self, species: Size, home: LandId?) {
  require (home else -1) < @lands.size
  claim changes_only_tree(old self, self) and @family.nodes.size == old @family.nodes.size
  claim every id, node in old @family.nodes {
    @family.nodes[id]
      == if id == species and node.is_species() { Node { ..node, home } } else { node }
  }

  @family = @family.rehomed((id, present) => if id == species { home } else { present })
}

// A species that comes with no home gets the one that its name has in the old tree.
pub fn Study.replace_family(edit self, next: Family) {
  require next.nodes.all(node => (node.home else -1) < @lands.size)
  claim @entries() == Entries { ..old @entries(), family: @family, span: @span }
  claim @span == max(old @span, next.reach()) and @family.nodes.size == next.nodes.size
  claim every id, node in next.nodes {
    @family.nodes[id] == Node { ..node, home: @family.nodes[id].home }
      and (node.home is none or @family.nodes[id].home == node.home)
  }

  // The harm to avoid: a species that's put on a land where it didn't live, or that loses a home
  // which was never in doubt.
  claim every id, node in next.nodes {
    if node.home is none and node.is_species() {
      every land: LandId {
        (@family.nodes[id].home == land) == (old @family).lives_only_on(node.name, land)
      }
    }
  }

  // The best case's dates are used this way, so the same tree has to come out just as it went in.
  claim if (old @family).is_same_tree(next) { @family.nodes == next.nodes }

  housed = next.rehomed((id, home) => {
    if home is not none { home } else { @family.home_of(next.nodes[id].name) }
  })

  prove every id in 0..next.nodes.size {
    if @family.is_same_tree(next) { housed.nodes[id] == next.nodes[id] }
  } by {
    if @family.is_same_tree(next) { has_the_same_forks(@family, next, id) }
    if next.nodes[id].home is none and housed.nodes[id].home is some(land) {
      prove not @family.lives_only_on(next.nodes[id].name, land)
    }
  }

  @span = max(@span, next.reach())
  @family = housed
}

// Does nothing if the family is full.
pub fn Study.add_relative(edit self, node: Size) {
  claim changes_only_tree(old self, self)

  name = unused_name("Species", @family.nodes.map(other => other.name))
  @family = @family.with_relative(node, name, @span) else return
}

// Does nothing to the last two species.
pub fn Study.remove_species(edit self, id: Size) {
  claim changes_only_tree(old self, self)

  @family = @family.without_species(id) else return
}

// Returns false for a blank name, which only a fork may have.
pub fn Study.rename_node(edit self, id: Size, name: Str) -> Bool {
  claim changes_only_tree(old self, self) and @family.nodes.size == old @family.nodes.size
  claim every other, node in old @family.nodes {
    @family.nodes[other]
      == if other == id { Node { ..node, name: @family.nodes[id].name } } else { node }
  }

  @family = @family.renamed(id, name) else return false
  true
}
