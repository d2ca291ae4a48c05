// Tries every date for one fork, to find those at which the explanation changes.
import ./ages { Age }
import ./course { Course }
import ./eras { Era }
import ./family { Family, Node }
import ./lands { LandId }
import ./parsimony { Parsimony }

// The fewest crossings, which is none if there's no history, and where the fork may have lived.
pub data Finding { crossings: Int?, homes: List<LandId> }

// A run of dates that all give the same finding. `turning_points` say why younger dates don't: they
// are the ages of changes in the geography, which this fork or one that it pushes would then miss.
pub data Stretch { oldest: Age, youngest: Age, finding: Finding, turning_points: List<Age> }

// A period is a run of steps that share one geography. A lineage gains nothing by moving twice in
// one, so a whole period can stand in for a step, and that's far quicker to solve.
type Periods { eras: List<Era> = [], by_age: List<Age> = [] }

fn Periods.of(eras: [Era]) -> Periods {
  var periods = Periods {}
  for era in eras {
    if periods.eras.last() != era { periods.eras.push(era) }
    periods.by_age.push(periods.eras.size - 1)
  }

  periods
}

// The ages of the nodes in `older` that are in another period than they are in `younger`.
fn Periods.crossed(self, younger: Family, older: Family) -> List<Age> {
  older.ids()
    .filter(id => @by_age[younger.nodes[id].age] != @by_age[older.nodes[id].age])
    .map(id => older.nodes[id].age)
}

fn Periods.finding(self, family: Family, fork: Size) -> Finding {
  nodes = family.nodes.map(node => Node { ..node, age: @by_age[node.age] })
  course = Course(nodes, @eras) catch _ { return Finding { crossings: none, homes: [] } }
  end = course.ends[fork]
  best = Parsimony(course)
  tied = best.tied_homes()[end]
  Finding {
    crossings: best.fewest,
    homes: best.course.stages[end].lands.filter(land => tied[land]),
  }
}

// The stretches go from the youngest date that the fork can have to the oldest.
pub fn sweep(family: Family, fork: Size, eras: [Era]) -> List<Stretch> {
  span = eras.size - 1
  periods = Periods.of(eras)
  (youngest, oldest) = family.date_limits(fork, span)
  var previous = family.redated(fork, youngest, span)
  first = Stretch {
    oldest: youngest,
    youngest,
    finding: periods.finding(previous, fork),
    turning_points: [],
  }

  var stretches: List<Stretch> = [first]
  for age in youngest + 1..=oldest {
    tried = family.redated(fork, age, span)
    turning_points = periods.crossed(previous, tried)
    last = stretches.size - 1
    finding = if turning_points.is_empty() {
      stretches[last].finding
    } else {
      periods.finding(tried, fork)
    }

    if finding == stretches[last].finding {
      stretches[last].oldest = age
    } else {
      stretches.push(Stretch { oldest: age, youngest: age, finding, turning_points })
    }

    previous = tried
  }

  stretches
}
