// Scaling every date and range of a tree, so that one fork gets a new date.
import ./ages { Age, Range, max_age }
import ./family { Family, Node }

// A fork's new date over its present one. It's kept as a fraction, so that half a step is exact.
pub data Factor { wanted: Size, present: Age } where present > 0

// The step that's nearest to the product, or the older of two. It may be off the longest timeline.
pub fn Factor.times(self, steps: Age) -> Int { (2 * steps * @wanted + @present) / (2 * @present) }

pub fn Factor.label(self) -> Text {
  hundredths = @times(100)
  "{hundredths / 100}.{(hundredths % 100).zero_pad(2)}"
}

fn Factor.cuts(self, range: Range?) -> Bool { @times(range?.oldest else 0) > max_age }

fn Factor.scale_range(self, range: Range) -> Range {
  Range.between(min(@times(range.oldest), max_age), min(@times(range.youngest), max_age))
}

// The oldest date that a fork can be given, without taking the root off the longest timeline.
pub fn oldest_calibration(family: Family, fork: Size) -> Int {
  require fork < family.nodes.size and not family.nodes[fork].is_species()

  ((2 * max_age + 1) * family.nodes[fork].age - 1) / (2 * family.root_age())
}

// Rounding can bring a fork level with a descendant. It's then made a step older, unless it's the
// chosen fork, which keeps its date and pushes its descendants.
pub fn recalibrated(family: Family, fork: Size, factor: Factor) -> Family {
  require fork < family.nodes.size and factor.present == family.nodes[fork].age

  var nodes = family.nodes.map(node => Node {
    ..node,
    age: factor.times(node.age),
    range: node.range.map(range => factor.scale_range(range)),
  })

  for id in reverse 1..nodes.size {
    parent = nodes[id].parent
    if parent != fork {
      nodes[parent].age = max(nodes[parent].age, nodes[id].age + 1)
    }
  }

  for id in fork + 1..nodes.size {
    nodes[id].age = min(nodes[id].age, nodes[nodes[id].parent].age - 1)
  }

  Family.of(nodes) else panic("the new date leaves room for every fork")
}

// `cut` counts the ranges that passed the longest timeline, and `moved` the forks that couldn't
// have their nearest step.
pub data Report { factor: Factor, cut: Size, moved: Size }

pub fn report_on(before: Family, after: Family, factor: Factor) -> Report {
  Report {
    factor,
    cut: before.nodes.count(node => factor.cuts(node.range)),
    moved: before.ids().count(id => after.nodes[id].age != factor.times(before.nodes[id].age)),
  }
}

expect Factor { wanted: 45, present: 40 }.label() == "1.13"
expect Factor { wanted: 201, present: 200 }.label() == "1.01"
expect Factor { wanted: 500, present: 1 }.label() == "500.00"
