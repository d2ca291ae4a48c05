// The best case: the fewest crossings of any plausible dating, with all the forks varied together.
import ./ages { max_age }
import ./eras { Era }
import ./family { Family }
import ./outlook { Outlook, per_crossing }
import ./plausible { Squeeze, find_squeeze }

// Of the plausible datings that need so few crossings, `dated` moves the forks the fewest steps.
pub data BestCase { crossings: Int, dated: Family }

pub type Prospect = found(BestCase) | no_dating(Squeeze) | no_history

pub fn best_case(family: Family, eras: [Era]) -> Prospect {
  require family.reach() < eras.size <= max_age + 1

  if find_squeeze(family) is some(squeeze) { return :no_dating(squeeze) }
  outlook = Outlook(family, eras)
  start = outlook.best_start() else return :no_history
  :found(BestCase { crossings: start.score / per_crossing, dated: outlook.dating(start) })
}
