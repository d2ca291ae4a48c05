import ./course { Stranded }
import ./eras { survey }
import ./fixtures { Scene, parted, trio }
import ./lands { all_land_ids }

fn solved(root_age: Int, fork_age: Int, homes: [LandId]) -> Parsimony {
  study = parted(root_age, fork_age, homes)
  Parsimony(Course(study.family.nodes, survey(study.lands, study.span)))
}

fn homes_of(best: Parsimony, node: Size) -> List<LandId> {
  tied = best.tied_homes()[best.course.ends[node]]
  all_land_ids.filter(land => tied[land])
}

test "relatives ride apart if they split while their lands still touch" {
  expect solved(30, 20, [0, 1, 0]).fewest == 0
  expect solved(30, 19, [0, 1, 0]).fewest == 1
}

test "an ancestor isn't put on an island before it rises" {
  expect solved(30, 10, [2, 2, 0]).fewest == 1 and homes_of(solved(30, 10, [2, 2, 0]), 1) == [2]
  expect solved(30, 11, [2, 2, 0]).fewest == 2 and homes_of(solved(30, 11, [2, 2, 0]), 1) == [0, 1]
}

test "when histories tie, every ancestral home is kept" {
  expect homes_of(solved(8, 4, [0, 0, 1]), 0) == [0, 1]
  expect homes_of(solved(8, 4, [0, 1, 1]), 0) == [1]
}

// The rest is a slow model of a world that has three lands.
type Home = Int where 0 <= it < 3

fn Scene.is_joined(self, a: Int, b: Int) -> Bool {
  a == b or @touch(a, b) or (@touch(a, 3 - a - b) and @touch(3 - a - b, b))
}

fn Scene.touch(self, a: Int, b: Int) -> Bool {
  not @sunk.has(a)
    and not @sunk.has(b)
    and @touching.any(((x, y)) => (x == a and y == b) or (x == b and y == a))
}

// The stages of trio(2, 1), written out by hand, as each one's age and the stage before it.
const trio_stages = [(2, 0), (2, 0), (1, 1), (1, 2), (0, 3), (1, 2), (0, 5), (2, 0), (1, 7), (0, 8)]

// Every history of trio(2, 1), with its number of crossings.
fn all_histories(scenes: [Scene], homes: [Home]) -> List<(List<Int>, Int)> {
  var histories: List<(List<Int>, Int)> = [([], 0)]
  for stage, (age, previous) in trio_stages {
    var longer = List<(List<Int>, Int)>()
    for (history, count) in histories {
      for land in 0..3 {
        if scenes[age].sunk.has(land) { continue }
        if [4, 6, 9].find(stage) is some(species) and homes[species] != land { continue }
        is_free = stage == 0 or scenes[age].is_joined(history[previous], land)
        longer.push((history + [land], count + if is_free { 0 } else { 1 }))
      }
    }

    histories = longer
  }

  histories
}

test "it agrees with trying every history" (generated: [Scene; 3], homes: [Home; 3]) {
  set_time_limit(120s)
  scenes = generated.map(scene => scene.at_most(sunk: 1))
  histories = all_histories(scenes, homes)
  nodes = trio(2, 1, homes.map(home => LandId(home))).nodes
  eras = scenes.map(scene => scene.era(3))
  fewest = histories.map(((_, count)) => count).min() else {
    expect Course(nodes, eras) fails Stranded { .. }
    return
  }

  best = Parsimony(Course(nodes, eras))
  winners = histories.filter(((_, count)) => count == fewest).map(((history, _)) => history)
  expect best.fewest == fewest
  expect winners.has(best.history((_, _, to) => to).map(land => Int(land)))
  for stage, tied in best.tied_homes() {
    for land in 0..max_lands {
      expect tied[land] == winners.any(history => history[stage] == land)
    }
  }
}
