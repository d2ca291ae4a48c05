// The best case: the fewest crossings of any plausible dating, with all the forks varied together.
import ./ages { max_age }
import ./best_homes { best_homes }
import ./eras { Era }
import ./family { Family }
import ./lands { LandId }
import ./outlook { Outlook, crossings_in }
import ./plausible { Squeeze, find_squeeze }

// Of the plausible datings that need so few crossings, `dated` moves the forks the fewest steps.
// `homes` has the lands of each node in any history with that count, under any plausible dating.
pub data BestCase { crossings: Int, dated: Family, homes: List<List<LandId>> }

pub type Prospect = found(BestCase) | no_dating(Squeeze) | no_history

pub fn best_case(family: Family, eras: [Era]) -> Prospect {
  require family.reach() < eras.size <= max_age + 1

  if find_squeeze(family) is some(squeeze) { return :no_dating(squeeze) }
  outlook = Outlook(family, eras)
  start = outlook.best_start() else return :no_history
  crossings = crossings_in(start.score)
  :found(BestCase {
    crossings,
    dated: outlook.dating(start),
    homes: best_homes(outlook, crossings),
  })
}
