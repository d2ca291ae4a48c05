// Which datings of a tree are plausible, and what's in the way if none is.
import ./ages { max_age }
import ./family { Family, Node }

// `dated` is the same tree. Each fork with a range is within it, each other node has its present
// date, and every ancestor is at least a step older than its descendants.
pub spec fn is_plausible(family: Family, dated: [Node]) -> Bool {
  dated.size == family.nodes.size
    and every id in 0..dated.size { is_plausible_at(family, dated, id) }
}

pub spec fn is_plausible_at(family: Family, dated: [Node], id: Size) -> Bool {
  require id < dated.size <= family.nodes.size

  node = family.nodes[id]
  dated[id] == Node { ..node, age: dated[id].age }
    and (id == 0 or dated[node.parent].age > dated[id].age)
    and match node.range {
      some(range) => range.youngest <= dated[id].age <= range.oldest
      none => dated[id].age == node.age
    }
}

// How many steps the first `count` nodes have been moved, in total.
pub spec fn steps_moved(family: Family, dated: [Node], count: Int) -> Int {
  require 0 <= count <= dated.size and dated.size == family.nodes.size
  claim 0 <= result <= max_age * count

  if count == 0 { return 0 }
  (was, now) = (family.nodes[count - 1].age, dated[count - 1].age)
  steps_moved(family, dated, count - 1) + max(was - now, now - was)
}

// The fork has no room. Either an ancestor can't be enough steps older than it, or else its own
// range leaves no step for its species.
pub data Squeeze { fork: Size, ancestor: Ancestor? }

pub data Ancestor { fork: Size, generations: Int }

// It's none just when some dating is plausible.
pub fn find_squeeze(family: Family) -> Squeeze? {
  claim (result is none) == any dated: List<Node> { is_plausible(family, dated) }

  // For each node so far, the fork that most limits how old it can be, which may be itself.
  var limits = List<Ancestor>()
  spec var oldest = List<Node>()
  for id, node in family.nodes {
    invariant limits.size == id and oldest.size == id
    invariant every i, limit in limits {
      limit.fork <= i and 0 <= limit.generations <= i and oldest[i].age == limit.ceiling(family)
    }

    // The oldest dates so far are plausible, and no plausible dating has any that are older.
    invariant every i in 0..id { is_plausible_at(family, oldest, i) }
    invariant every dated: List<Node> {
      if is_plausible(family, dated) {
        every i in 0..id { dated[i].age <= oldest[i].age }
      }
    }

    // A fork has a branch, and so can't be today.
    prove every dated: List<Node> {
      if is_plausible(family, dated) and not node.is_species() { dated[id].age > 0 }
    }

    dates = node.plausible_dates()
    youngest = max(dates.youngest, if node.is_species() { 0 } else { 1 })
    if dates.oldest < youngest { return Squeeze { fork: id, ancestor: none } }
    var limit = Ancestor { fork: id, generations: 0 }
    if id > 0 and limits[node.parent].ceiling(family) <= dates.oldest {
      limit = Ancestor { ..limits[node.parent], generations: limits[node.parent].generations + 1 }
    }

    if limit.ceiling(family) < youngest { return Squeeze { fork: id, ancestor: limit } }
    limits.push(limit)
    spec oldest.push(Node { ..node, age: limit.ceiling(family) })
  }

  none
}

// The oldest date that this ancestor leaves for its descendant.
fn Ancestor.ceiling(self, family: Family) -> Int {
  family.nodes[@fork].plausible_dates().oldest - @generations
}
