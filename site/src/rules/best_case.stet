// The best case: the fewest crossings of any plausible dating, with all the forks varied together.
import ./ages { max_age }
import ./best_homes { best_homes }
import ./course { Course, has_room }
import ./eras { Era }
import ./explanation { Explanation }
import ./family { Family, Node, has_few_nodes }
import ./lands { LandId }
import ./outlook { Outlook, crossings_in, is_plausible_history }
import ./parsimony { crossings, is_history, is_history_with }
import ./plausible { Squeeze, find_squeeze, is_plausible, steps_moved }

// Of the plausible datings that need so few crossings, `dated` moves the forks the fewest steps.
// `homes` has the lands of each node in any history with that count, under any plausible dating.
pub data BestCase { crossings: Int, dated: Family, homes: List<List<LandId>> }

pub type Prospect = found(BestCase) | no_dating(Squeeze) | no_history

// The dates are plausible, and have a history with this count. No history of any plausible dating
// has fewer crossings, and one that has as many moves the forks at least as far.
pub spec fn is_best_case(best: BestCase, family: Family, eras: [Era]) -> Bool {
  (dated, size) = (best.dated.nodes, family.nodes.size)
  is_plausible(family, dated) and has_room(dated, eras) and every chosen: Course {
    if chosen.nodes == dated and chosen.eras == eras {
      (any homes: List<LandId> { is_history_with(chosen, homes, best.crossings) })
        and every other: Course {
          every homes: List<LandId> {
            if is_plausible_history(family, eras, other, homes) {
              total = crossings(other, homes, homes.size)
              total > best.crossings
                or (total == best.crossings
                  and steps_moved(family, other.nodes, size) >= steps_moved(family, dated, size))
            }
          }
        }
    }
  }
}

// The harm to avoid: dates that give another count than the page promised, or that someone could
// beat by dragging the forks within their ranges.
pub proof fn keeps_its_promise(
  best: BestCase,
  family: Family,
  used: Explanation,
  tried: Explanation,
) {
  require is_best_case(best, family, used.course.eras) and used.course.nodes == best.dated.nodes
  require is_plausible(family, tried.course.nodes) and tried.course.eras == used.course.eras
  claim used.crossings == best.crossings and tried.crossings >= best.crossings
}

pub fn best_case(family: Family, eras: [Era]) -> Prospect {
  require family.reach() < eras.size <= max_age + 1
  claim (result is :no_dating(_)) == every dated: List<Node> { not is_plausible(family, dated) }
  claim if result is :found(best) { is_best_case(best, family, eras) }
  claim if result is :no_history {
    every course: Course {
      every homes: List<LandId> { not is_plausible_history(family, eras, course, homes) }
    }
  }

  // So all the steps that the forks could be moved score less than one crossing.
  proof has_few_nodes(family)

  if find_squeeze(family) is some(squeeze) { return :no_dating(squeeze) }
  outlook = Outlook(family, eras)
  start = outlook.best_start() else return :no_history
  fewest = crossings_in(start.score)
  :found(BestCase {
    crossings: fewest,
    dated: outlook.dating(start),
    homes: best_homes(outlook, fewest),
  })
}
