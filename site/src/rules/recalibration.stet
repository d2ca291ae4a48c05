// Scaling every date and range of a tree, so that one fork gets a new date.
import ./ages { Age, Range, max_age }
import ./family { Family, Node, has_the_same_forks }

// A fork's new date over its present one. It's kept as a fraction, so that half a step is exact.
pub data Factor { wanted: Size, present: Age } where present > 0

// The step that's nearest to the product, or the older of two. It may be off the longest timeline.
pub fn Factor.times(self, steps: Age) -> Int {
  // The exact product is at most half a step younger, and less than half a step older.
  claim (2 * result - 1) * @present <= 2 * steps * @wanted < (2 * result + 1) * @present
  claim if @wanted == @present { result == steps }

  (2 * steps * @wanted + @present) / (2 * @present)
}

pub fn Factor.label(self) -> Text {
  hundredths = @times(100)
  "{hundredths / 100}.{(hundredths % 100).zero_pad(2)}"
}

fn Factor.cuts(self, range: Range?) -> Bool { @times(range?.oldest else 0) > max_age }

fn Factor.scale_range(self, range: Range) -> Range {
  Range.between(min(@times(range.oldest), max_age), min(@times(range.youngest), max_age))
}

// The oldest date that a fork can be given, without taking the root off the longest timeline.
pub fn oldest_calibration(family: Family, fork: Size) -> Int {
  require fork < family.nodes.size and not family.nodes[fork].is_species()
  claim every wanted: Size {
    (wanted <= result)
      == (Factor { wanted, present: family.nodes[fork].age }.times(family.root_age()) <= max_age)
  }

  ((2 * max_age + 1) * family.nodes[fork].age - 1) / (2 * family.root_age())
}

// Only dates and the ends of ranges differ, and each end is scaled, or cut at the longest timeline.
pub spec fn has_scaled_ranges(before: [Node], after: [Node], factor: Factor) -> Bool {
  after.size == before.size and every id, node in before {
    after[id] == Node { ..node, age: after[id].age, range: after[id].range } and match node.range {
      none => after[id].range is none
      some(was) => after[id].range is some(now)
        and now.oldest == min(factor.times(was.oldest), max_age)
        and now.youngest == min(factor.times(was.youngest), max_age)
    }
  }
}

// Each node has its scaled date, unless a child or its parent is in its way, and just a step off.
pub spec fn has_scaled_dates(before: [Node], after: [Node], factor: Factor) -> Bool {
  after.size == before.size and every id, node in after {
    scaled = factor.times(before[id].age)
    (node.age <= scaled or is_held_up(after, id, 1))
      and (node.age >= scaled or after.get(node.parent)?.age == node.age + 1)
  }
}

// One of the nodes from `first` on is a child of this fork, and leaves it no room to be younger.
spec fn is_held_up(nodes: [Node], fork: Size, first: Size) -> Bool {
  require fork < nodes.size

  any child in first..nodes.size {
    nodes[child].parent == fork and nodes[child].age + 1 >= nodes[fork].age
  }
}

// Rounding brings no fork level with a descendant.
pub spec fn keeps_order(nodes: [Node], factor: Factor) -> Bool {
  every id in 1..nodes.size {
    nodes.get(nodes[id].parent) is some(parent)
      and factor.times(parent.age) > factor.times(nodes[id].age)
  }
}

// Rounding can bring a fork level with a descendant. It's then made a step older, unless it's the
// chosen fork, which keeps its date and pushes its descendants.
pub fn recalibrated(family: Family, fork: Size, factor: Factor) -> Family {
  require fork < family.nodes.size and factor.present == family.nodes[fork].age
  claim has_scaled_ranges(family.nodes, result.nodes, factor)
  claim has_scaled_dates(family.nodes, result.nodes, factor)
  claim result.nodes[fork].age == factor.wanted
  claim if factor.wanted == factor.present { result.nodes == family.nodes }
  claim every id, node in family.nodes { result.nodes[id].is_species() == node.is_species() }
  claim if keeps_order(family.nodes, factor) {
    every id, node in family.nodes { result.nodes[id].age == factor.times(node.age) }
  }

  var nodes = family.nodes.map(node => Node {
    ..node,
    age: factor.times(node.age),
    range: node.range.map(range => factor.scale_range(range)),
  })

  spec scaled = nodes
  prove has_scaled_ranges(family.nodes, scaled, factor)
  prove scaled[fork].age == factor.wanted
  for id in reverse 1..nodes.size {
    // A fork is made older only by a child that has been settled.
    invariant if keeps_order(family.nodes, factor) { nodes == scaled }
    invariant nodes[fork].age == factor.wanted
    invariant every i, node in nodes { node == Node { ..scaled[i], age: node.age } }
    invariant every i, node in nodes {
      node.age == scaled[i].age or (node.age > scaled[i].age and is_held_up(nodes, i, id))
    }

    parent = nodes[id].parent
    if parent != fork {
      nodes[parent].age = max(nodes[parent].age, nodes[id].age + 1)
    }
  }

  for id in fork + 1..nodes.size {
    // A fork is made younger only by a parent that has been settled.
    invariant if keeps_order(family.nodes, factor) { nodes == scaled }
    invariant nodes[fork].age == factor.wanted
    invariant every i, node in nodes { node == Node { ..scaled[i], age: node.age } }
    invariant every i, node in nodes { node.age <= scaled[i].age or is_held_up(nodes, i, 1) }
    invariant every i, node in nodes {
      node.age >= scaled[i].age or (0 < i < id and nodes[node.parent].age == node.age + 1)
    }

    nodes[id].age = min(nodes[id].age, nodes[nodes[id].parent].age - 1)
  }

  found = Family.of(nodes) else panic("the new date leaves room for every fork")
  prove every id, node in family.nodes { found.nodes[id].is_species() == node.is_species() } by {
    has_the_same_forks(family, found, id)
    has_the_same_forks(found, family, id)
  }

  found
}

// `cut` counts the ranges that passed the longest timeline, and `moved` the forks that couldn't
// have their nearest step.
pub data Report { factor: Factor, cut: Size, moved: Size }

pub fn report_on(before: Family, after: Family, factor: Factor) -> Report {
  Report {
    factor,
    cut: before.nodes.count(node => factor.cuts(node.range)),
    moved: before.ids().count(id => after.nodes[id].age != factor.times(before.nodes[id].age)),
  }
}

expect Factor { wanted: 45, present: 40 }.label() == "1.13"
expect Factor { wanted: 201, present: 200 }.label() == "1.01"
expect Factor { wanted: 500, present: 1 }.label() == "500.00"
