// Tries every date for one fork, to find those at which the explanation changes.
import ./ages { Age, max_age }
import ./course { Course, a_course_has_room, has_room, is_ascending, is_tree, may_live, position }
import ./eras { Era }
import ./explanation { Explanation }
import ./family { Family, Node, is_redated, spans }
import ./lands { LandId }
import ./parsimony { Parsimony, crossings, fewest_is_least, is_history, is_history_with }

part proofs/sweep

// The fewest crossings, which is none if there's no history, and where the fork may have lived.
pub data Finding { crossings: Int?, homes: List<LandId> }

// A run of dates that all give the same finding. `turning_points` say why younger dates don't: they
// are the ages of changes in the geography, which this fork or one that it pushes would then miss.
pub data Stretch { oldest: Age, youngest: Age, finding: Finding, turning_points: List<Age> }

// It's what a search of this tree would find, a step at a time, as the page's own count is found.
pub spec fn is_found(finding: Finding, nodes: [Node], eras: [Era], fork: Size) -> Bool {
  total = finding.crossings else return not has_room(nodes, eras) and finding.homes.is_empty()
  has_room(nodes, eras) and is_ascending(finding.homes) and every course: Course {
    if course.nodes == nodes and course.eras == eras { is_best(course, total, fork, finding.homes) }
  }
}

// No history has fewer crossings than `total`, and those that have so many put the fork on `lands`.
pub spec fn is_best(course: Course, total: Int, fork: Size, lands: [LandId]) -> Bool {
  fork < course.nodes.size
    and lands.size > 0
    and (every homes: List<LandId> {
      if is_history(course, homes) { crossings(course, homes, homes.size) >= total }
    })
    and every land: LandId {
      lands.has(land) == any homes: List<LandId> {
        is_history_with(course, homes, total) and homes[course.ends[fork]] == land
      }
    }
}

// The harm to avoid: a chart that promises one answer, and a page that then gives another.
pub proof fn agrees_with_the_page(finding: Finding, shown: Explanation, fork: Size) {
  require fork < shown.course.nodes.size
  require is_found(finding, shown.course.nodes, shown.course.eras, fork)
  claim finding.crossings == shown.crossings
  claim if shown.tied_at(fork, shown.course.nodes[fork].age) returns tied {
    every land: LandId { finding.homes.has(land) == tied.has(land) }
  }

  a_course_has_room(shown.course)
}

// A period is a run of steps that share one geography. A lineage gains nothing by moving twice in
// one, so a whole period can stand in for a step, and that's far quicker to solve.
type Periods { steps: [Era], eras: List<Era>, by_age: List<Age> }
  claim @by_age.size == @steps.size and is_grouping(@steps, @eras, @by_age)

// Each age so far has the geography of its period, and the periods are numbered in order from 0.
spec fn is_grouping(steps: [Era], eras: [Era], by_age: [Age]) -> Bool {
  by_age.size <= steps.size and every age, period in by_age {
    period < eras.size
      and eras[period] == steps[age]
      and period <= (if age == 0 { 0 } else { by_age[age - 1] + 1 })
      and every younger in 0..age { by_age[younger] <= period }
  }
}

fn Periods.of(steps: [Era]) -> Periods {
  claim result.steps == steps

  var eras = List<Era>(), by_age = List<Age>()
  for age, era in steps {
    invariant by_age.size == age and is_grouping(steps, eras, by_age)
    invariant eras.size == if age == 0 { 0 } else { by_age[age - 1] + 1 }

    if eras.last() != era { eras.push(era) }
    by_age.push(eras.size - 1)
  }

  Periods { steps, eras, by_age }
}

// The ages of the nodes in `older` that are in another period than they are in `younger`. Forks
// that are pushed together share an age, which is given once.
fn Periods.crossed(self, younger: Family, older: Family) -> List<Age> {
  claim if result.is_empty() and younger.is_same_tree(older) { @agree(younger, older) }

  var ages = List<Age>()
  for id, node in older.nodes {
    has_crossed = @by_age[younger.nodes[id].age] != @by_age[node.age]
    if has_crossed and not ages.has(node.age) { ages.push(node.age) }
  }

  ages
}

fn Periods.finding(self, family: Family, fork: Size) -> Finding {
  require fork < family.nodes.size
  claim @holds_for(result, family, fork)

  nodes = family.nodes.map(node => Node { ..node, age: @by_age[node.age] })
  prove every other: Family {
    if @agree(family, other) { @shorten(other.nodes, nodes) }
  }

  prove every other: Family {
    if @agree(family, other) { has_room(other.nodes, @steps) == has_room(nodes, @eras) }
  } by {
    room_is_the_same(self, other.nodes, nodes)
  }

  course = Course(nodes, @eras) catch _ { return Finding { crossings: none, homes: [] } }
  end = course.ends[fork]
  best = Parsimony(course)
  tied = best.tied_homes()[end]
  homes = best.course.stages[end].lands.filter(land => tied[land])
  proof fewest_is_least(best)
  prove is_best(best.course, best.fewest, fork, homes)
  prove every long: Course {
    if @relate(long, best.course) { is_best(long, best.fewest, fork, homes) }
  } by {
    best_is_the_same(self, long, best.course, best.fewest, fork, homes)
  }

  Finding { crossings: best.fewest, homes }
}

// Each date from `youngest` to `oldest` is in just one stretch, and neighbors have different
// findings.
pub spec fn is_covered(stretches: [Stretch], youngest: Int, oldest: Int) -> Bool {
  stretches.size > 0
    and stretches[0].youngest == youngest
    and stretches[stretches.size - 1].oldest == oldest
    and (every stretch in stretches { stretch.youngest <= stretch.oldest })
    and every i in 1..stretches.size {
      stretches[i].youngest == stretches[i - 1].oldest + 1
        and stretches[i].finding != stretches[i - 1].finding
    }
}

pub spec fn is_unbroken(stretches: [Stretch]) -> Bool {
  stretches.size > 0
    and is_covered(stretches, stretches[0].youngest, stretches[stretches.size - 1].oldest)
}

// The chart's promise: move the fork to this date, and the page will show this finding.
spec fn is_foretold(finding: Finding, family: Family, fork: Size, eras: [Era], date: Int) -> Bool {
  require 1 <= eras.size <= max_age + 1

  every moved: Family {
    if is_redated(family, moved, fork, date, eras.size - 1) {
      moved.nodes[fork].age == date and is_found(finding, moved.nodes, eras, fork)
    }
  }
}

// The stretches go from the youngest date that the fork can have to the oldest.
pub fn sweep(family: Family, fork: Size, eras: [Era]) -> List<Stretch> {
  require fork < family.nodes.size and 1 <= eras.size <= max_age + 1

  spec limits = family.date_limits(fork, eras.size - 1)
  claim is_covered(result, limits.0, limits.1)
  claim is_unbroken(result)
  claim every other: Family {
    if family.is_same_tree(other) and other.root_age() < eras.size {
      result[0].youngest <= other.nodes[fork].age <= result[result.size - 1].oldest
    }
  }

  claim every stretch in result {
    every date in stretch.youngest..stretch.oldest + 1 {
      is_foretold(stretch.finding, family, fork, eras, date)
    }
  }

  span = eras.size - 1
  periods = Periods.of(eras)
  (youngest, oldest) = family.date_limits(fork, span)
  var previous = family.redated(fork, youngest, span)
  first = Stretch {
    oldest: youngest,
    youngest,
    finding: periods.finding(previous, fork),
    turning_points: [],
  }

  var stretches: List<Stretch> = [first]
  proof foretells(periods, stretches[0].finding, family, previous, fork, youngest)
  for age in youngest + 1..oldest + 1 {
    invariant is_covered(stretches, youngest, age - 1) and family.is_same_tree(previous)
    invariant periods.holds_for(stretches[stretches.size - 1].finding, previous, fork)

    // Every date so far has the right finding.
    invariant every stretch in stretches {
      every date in stretch.youngest..stretch.oldest + 1 {
        is_foretold(stretch.finding, family, fork, eras, date)
      }
    }

    tried = family.redated(fork, age, span)
    turning_points = periods.crossed(previous, tried)
    last = stretches.size - 1
    finding = if turning_points.is_empty() {
      stretches[last].finding
    } else {
      periods.finding(tried, fork)
    }

    proof foretells(periods, finding, family, tried, fork, age)
    if finding == stretches[last].finding {
      stretches[last].oldest = age
    } else {
      stretches.push(Stretch { oldest: age, youngest: age, finding, turning_points })
    }

    previous = tried
  }

  stretches
}
