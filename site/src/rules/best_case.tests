import ./ages { Range }
import ./eras { survey }
import ./explanation { explain }
import ./fixtures { Few, Scene, every_dating, grown, pair, parted, ranged }
import ./study { Study }

fn best_of(study: Study) -> Prospect { best_case(study.family, survey(study.lands, study.span)) }

// The count, and the forks' dates.
fn summary(study: Study) -> (Int, List<Int>)? {
  :found(best) = best_of(study) else return none
  (best.crossings, best.dated.forks().map(id => Int(best.dated.nodes[id].age)))
}

test "forks move only as far as saves a crossing" {
  expect summary(ranged(pair(), [("X", 60, 40), ("Y", 55, 40)])) == (0, [70, 55, 55])
  expect summary(ranged(pair(), [("X", 60, 40), ("Y", 54, 40)])) == (1, [70, 55, 45])
}

test "a fork can only go back as far as its ancestor can" {
  expect summary(ranged(pair(), [("X", 60, 40), ("Root", 55, 40)])) == (2, [55, 50, 45])
  expect summary(ranged(pair(), [("X", 60, 40), ("Root", 56, 40)])) == (1, [56, 55, 45])
}

test "a fork's homes include those of the datings that move it further" {
  // As it's dated, a + b can only be on West, since East has parted from it by then.
  study = ranged(parted(30, 10, [0, 0, 1]), [("a + b", each(19, 20), 10)])
  :found(best) = best_of(study) else panic("it has a best case")
  expect best.crossings == 0 and best.dated == study.family
  expect best.homes[1].has(0)
    and best.homes[1].has(1) == (study.family.nodes[1].range?.oldest == 20)
}

// The generated worlds have nine steps.
type WorldAge = Int where 0 <= it <= 8
type NodeId = Int where 0 <= it <= 8

fn steps_between(one: Family, other: Family) -> Int {
  one.ids().sum(id => (Int(one.nodes[id].age) - other.nodes[id].age).abs())
}

test "the best case is what solving each plausible dating in turn gives" (
  scenes: [(Scene, u8); 8],
  seeds: [u8; 2],
  ranges: [(Few, Few, WorldAge)?; 4],
  homeless: NodeId,
) {
  set_time_limit(120s)

  // Every land is dry today. Now and then in the past they're all under the sea.
  var eras: List<Era> = [Scene {}.era(4)]
  for (scene, flood) in scenes {
    eras.push(scene.at_most(sunk: 2, touching: 2).era(if flood % 32 == 7 { 0 } else { 4 }))
  }

  var family = grown(seeds, 8, 4).rehomed((id, home) => if id == homeless { none } else { home })

  // Most ranges hold their fork's date, or else few of these trees would have a plausible dating.
  for i, fork in family.forks() {
    (older, younger, elsewhere) = ranges[i] else continue
    middle: Int = if seeds[0] % 4 == i { elsewhere } else { family.nodes[fork].age }
    family =
      family.with_range(fork, Range.between(min(middle + older, 8), max(middle - younger, 0)))
  }

  datings = every_dating(family)
  solved = datings.filter_map(dated => some((dated, explain(dated, eras) catch _ { return none })))
  fewest = solved.map(((_, shown)) => shown.crossings).min()
  match best_case(family, eras) {
    :no_dating(_) => expect datings.is_empty()
    :no_history => expect datings.size > 0 and solved.is_empty()
    :found(best) => {
      expect best.crossings == fewest
      winners = solved.filter(((_, shown)) => shown.crossings == fewest)
      expect winners.any(((dated, _)) => dated == best.dated)
      expect steps_between(family, best.dated)
        == winners.map(((dated, _)) => steps_between(family, dated)).min()
      for id in family.ids() {
        homes = winners.flat_map(((dated, shown)) => shown.tied_at(id, dated.nodes[id].age))
        expect best.homes[id] == Set.of(homes).keys().sorted()
      }
    }
  }
}
