// Where the tree's forks and crossing marks go, so that none covers another.
import ../rules/family { Family }
import ../rules/geometry { Point }

pub const row_height = 23.0

// A fork and a mark are each 18 pixels across, and their middles are kept this far apart.
const clearance = 21.0

// A mark stays this far from today, where the species have their dots.
const margin = 16.0

// How far down each node is, in pixels. Each fork has a row to itself, between the species of two
// of its branches, so no two forks meet whatever their dates.
pub fn levels_of(tree: Family) -> List<F64> {
  var found = List.filled(tree.nodes.size, 0.0)
  for row, id in tree.species_of(0) { found[id] = (F64(row) + 0.5) * row_height }
  for id in tree.forks() {
    children = tree.children(id)
    found[id] = found[tree.species_of(children[children.size / 2])[0]] - row_height / 2.0
  }

  found
}

// A mark's own place, and the two ends of its branch.
pub data Mark { at: Point, start: F64, end: F64 }

// How far to move each mark to the right, on an axis of this width, so that it's clear of the forks
// and the other marks. A mark stays put if its row has no room.
pub fn shifts(marks: [Mark], forks: [Point], width: F64) -> List<F64> {
  var taken = forks.map(fork => fork), found = List.filled(marks.size, 0.0)
  for i, mark in reverse marks {
    near = taken.filter(it => (it.y - mark.at.y).abs() < clearance).map(it => it.x)
    x = mark.clear_of(near, width - margin) else mark.at.x
    taken.push(Point { x, y: mark.at.y })
    found[i] = x - mark.at.x
  }

  found
}

// The nearest place that's clear, and on its branch if any is. Failing that, one that leads up to
// the branch is better than one among its descendants.
fn Mark.clear_of(self, others: [F64], right: F64) -> F64? {
  var places = others.flat_map(x => [x - clearance, x + clearance])
  places.push(min(@at.x, right))
  places
    .filter(x => 0.0 <= x <= right and others.all(other => (x - other).abs() > clearance - 0.01))
    .min_by(x => (x > @end, x < @start, (x - @at.x).abs()))
}
