import ./fixtures { grown, pair, parted, ranged, study_of }
import ./study { Entries, Refusal, Study }

// These are the pair study's forks.
const root = 0
const x = 1
const y = 4

fn dates_of(study: Study) -> List<Int> {
  study.family.forks().map(id => Int(study.family.nodes[id].age))
}

test "half a step goes to the older date, even where a float would fall just short of it" {
  var study = parted(30, 25, [0, 1, 2])
  study.set_range(1, Range.between(15, 27))

  // In floats, 15 * (123 / 30) is less than 61.5.
  _ = study.recalibrate(0, 123)
  expect dates_of(study) == [123, 103] and study.family.nodes[1].range == Range.between(62, 111)
}

test "a range is cut only if it passes the longest timeline, and is kept even if all of it does" {
  var study = ranged(pair(), [("Root", 100, 60), ("X", 101, 40), ("Y", 120, 110)])
  expect study.recalibrate(x, 250).cut == 2 and study.span == 500
  expect [root, x, y].map(id => study.family.nodes[id].range)
    == [some(Range.between(500, 300)), some(Range.between(500, 200)), some(Range.between(500, 500))]
}

test "a refusal gives the nearest date that would have done" {
  var study = pair()
  expect study.recalibrate(x, each(358, 501)) fails Refusal.root_too_old(357)
  expect study.recalibrate(root, 501) fails Refusal.root_too_old(500)
  expect study.recalibrate(root, 1) fails Refusal.descendants(2)
  expect study.recalibrate(y, 0) fails Refusal.descendants(1)
  expect study == pair()
}

test "forks that round to one date, or to today, stay a step apart around the chosen one" {
  (fork_age, chosen, wanted, dates) =
    each((29, 1, 5, [6, 5]), (29, 0, 5, [5, 4]), (2, 0, 5, [5, 1]))
  var study = parted(30, fork_age, [0, 1, 2])
  expect study.recalibrate(chosen, wanted).moved == 1 and dates_of(study) == dates
}

// The rest is a slow model, from the ticket's words.
fn nearest_step(age: Int, wanted: Int, present: Int) -> Int {
  var step = 0
  while ((step + 1) * present - age * wanted).abs() <= (step * present - age * wanted).abs() {
    step += 1
  }

  step
}

// The youngest date that a node can have, if no fork below it is to be younger than in `dates`.
fn clear_of_descendants(family: Family, dates: [Int], id: Size, chosen: Size?) -> Int {
  if id == chosen { return dates[id] }
  below = family.children(id).map(child => clear_of_descendants(family, dates, child, chosen) + 1)
  max(dates[id], below.max() else 0)
}

test "it agrees with a slow model, on any tree and at any date" (
  seeds: List<u8>,
  pick: u8,
  date: u8,
) {
  span = each(12, 60, 500)
  var study =
    study_of(Entries { ..pair().entries(), span: max(span, 55), family: grown(seeds, span, 2) })
  forks = study.family.forks()
  for i, seed in seeds[..min(seeds.size, forks.size)] {
    if seed % 3 != 0 { study.set_range(forks[i], Range.between(seed, 2 * i)) }
  }

  before = copy study
  (tree, fork, wanted) = (before.family, forks[Int(pick) % forks.size], each(date % 12, date))
  present = tree.nodes[fork].age
  nearest = tree.nodes.map(node => nearest_step(node.age, wanted, present))
  room = clear_of_descendants(tree, List.filled(nearest.size, 0), fork, none)
  is_possible = wanted >= room and nearest[0] <= 500
  report = study.recalibrate(fork, wanted) catch _ {
    expect not is_possible and study == before
    return
  }

  var nodes = copy tree.nodes, cut = 0, moved = 0, span_needed = before.span
  for id, node in tree.nodes {
    age = clear_of_descendants(tree, nearest, id, fork)
    nodes[id].age = if id == 0 { age } else { min(age, nodes[node.parent].age - 1) }
    if nodes[id].age != nearest[id] { moved += 1 }
    span_needed = max(span_needed, nodes[id].age)
    range = node.range else continue
    ends = [range.oldest, range.youngest].map(end => nearest_step(end, wanted, present))
    if ends[0] > 500 { cut += 1 }
    nodes[id].range = Range { oldest: min(ends[0], 500), youngest: min(ends[1], 500) }
    span_needed = max(span_needed, min(ends[0], 500))
  }

  expect is_possible and study.family.nodes == nodes and (report.cut, report.moved) == (cut, moved)
  expect study.entries() == Entries { ..before.entries(), family: study.family, span: span_needed }
}
