// Sankoff's method, with each fork's date left open as well as its home. It scores every way that a
// branch could go on, from the species back to the root, and so tries all the datings together.
import ./ages { Age, max_age }
import ./course { Course, has_room, may_live, position }
import ./eras { Era }
import ./family { Family, Node, spans }
import ./lands { LandId, max_lands }
import ./parsimony { crossings, is_history }
import ./plausible { is_plausible, is_plausible_at, steps_moved }

part proofs/outlook

// A score counts the crossings, and a point for each step that a fork is moved. A crossing is worth
// more than all the steps that there could be, so those only break ties.
pub const per_crossing = 100_000

pub fn crossings_in(score: Int) -> Int { score / per_crossing }

// There's a score for each land. It's none where no plausible dating has a way to go on.
pub type Scores = [Int?; max_lands]

// It's a history of the family on this map, under some plausible dating.
pub spec fn is_plausible_history(
  family: Family,
  eras: [Era],
  course: Course,
  homes: [LandId],
) -> Bool {
  is_plausible(family, course.nodes) and course.eras == eras and is_history(course, homes)
}

pub spec fn score_of(family: Family, course: Course, homes: [LandId]) -> Int {
  require course.nodes.size == family.nodes.size and homes.size == course.stages.size

  per_crossing * crossings(course, homes, homes.size)
    + steps_moved(family, course.nodes, course.nodes.size)
}

// Both tables are by node and then by age. They have the least score that's still to come, once the
// node's branch has made its move at that age.
pub type Outlook {
  pub readonly family: read Family,
  pub readonly eras: [Era],
  // The branch ends there, and that's the node's date.
  pub readonly ending: List<List<Scores>>,
  // The branch goes on to a younger age.
  pub readonly going_on: List<List<Scores>>,
}
  claim 1 <= @eras.size <= max_age + 1 and is_scored(@family, @eras, @ending, @going_on, 1)

pub fn Outlook.new(family: Family, eras: [Era]) -> Outlook {
  require 1 <= eras.size <= max_age + 1
  claim result.family == family and result.eras == eras

  var ending = family.nodes.map(node => own_scores(node, eras))
  var going_on = List.filled(family.nodes.size, List<Scores>())
  for id in reverse 1..family.nodes.size {
    invariant is_scored(family, eras, ending, going_on, id)

    spec earlier = going_on
    going_on[id] = scores_of_branch(ending[id], eras)
    proof later_branches_are_enough(family, eras, earlier, going_on, id + 1)
    parent = family.nodes[id].parent
    ending[parent] = with_branch(ending[parent], going_on[id], eras)
  }

  Outlook { family, eras, ending, going_on }
}

// What each date and home would score, leaving out the node's descendants.
fn own_scores(node: Node, eras: [Era]) -> List<Scores> {
  require eras.size <= max_age + 1
  claim result.size == eras.size
  claim every age, era in eras {
    every land: LandId { result[age][land] == own_score(node, age, era, land) }
  }

  var table = List<Scores>()
  for age, era in eras {
    var scores: Scores = [none; max_lands]
    if node.plausible_dates().has(age) {
      for land in 0..max_lands {
        if era.is_dry(land) and (node.home is none or node.home == land) {
          scores[land] = (age - node.age).abs()
        }
      }
    }

    table.push(scores)
  }

  table
}

fn scores_of_branch(ending: [Scores], eras: [Era]) -> List<Scores> {
  proved require 1 <= eras.size and ending.size == eras.size
  claim result.size == eras.size and is_branch(ending, result, eras)

  var going_on: List<Scores> = [[none; max_lands]]
  for age in 1..eras.size {
    // Each age is scored from the next younger one.
    invariant going_on.size == age and is_branch(ending, going_on, eras)

    after = lesser_of(ending[age - 1], going_on[age - 1])
    var scores: Scores = [none; max_lands]
    for land in 0..max_lands {
      invariant every other: LandId {
        scores[other]
          == if other < land and eras[age].is_dry(other) {
            cheapest(eras[age - 1], other, after, max_lands)
          } else {
            none
          }
      }

      if eras[age].is_dry(land) { scores[land] = least_from(eras[age - 1], land, after) }
    }

    going_on.push(scores)
  }

  going_on
}

// A branch makes its first move at the very age of its fork, but can't end there.
fn with_branch(fork: [Scores], going_on: [Scores], eras: [Era]) -> List<Scores> {
  proved require fork.size == eras.size and going_on.size == eras.size
  claim result.size == eras.size
  claim every age, era in eras {
    every land: LandId {
      result[age][land] == plus(fork[age][land], cheapest(era, land, going_on[age], max_lands))
    }
  }

  var table = List<Scores>()
  for age, era in eras {
    var scores: Scores = [none; max_lands]
    for land in 0..max_lands {
      invariant every other: LandId {
        scores[other]
          == if other < land {
            plus(fork[age][other], cheapest(era, other, going_on[age], max_lands))
          } else {
            none
          }
      }

      so_far = fork[age][land] else continue
      branch = least_from(era, land, going_on[age]) else continue
      scores[land] = so_far + branch
    }

    table.push(scores)
  }

  table
}

fn lesser(first: Int?, second: Int?) -> Int? {
  one = first else return second
  other = second else return first
  min(one, other)
}

pub fn lesser_of(first: Scores, second: Scores) -> Scores {
  claim every land: LandId { result[land] == lesser(first[land], second[land]) }
  claim never panics

  var least = first
  for land in 0..max_lands { least[land] = lesser(first[land], second[land]) }
  least
}

// The score of a move, and of all that comes after it.
pub fn score_of_move(era: Era, from: LandId, to: LandId, after: Scores) -> Int? {
  claim result == plus(toll(era, from, to), after[to])

  score = try after[to]
  if era.is_crossing(from, to) { score + per_crossing } else { score }
}

pub fn least_from(era: Era, from: LandId, after: Scores) -> Int? {
  claim result == cheapest(era, from, after, max_lands)

  var least: Int? = none
  for to in 0..max_lands {
    invariant least == cheapest(era, from, after, to)

    least = lesser(least, score_of_move(era, from, to, after))
  }

  least
}

// A date and a home for the root, and the score that follows from them.
pub data Start { age: Age, land: LandId, score: Int }

// It's none if no plausible dating has a history.
pub fn Outlook.best_start(self) -> Start? {
  claim if result is some(start) { @is_start(start) }

  // No history of any plausible dating scores less.
  claim every course: Course {
    every homes: List<LandId> {
      if is_plausible_history(@family, @eras, course, homes) {
        result is some(start) and start.score <= score_of(@family, course, homes)
      }
    }
  } by {
    root_is_bounded(self, course, homes, [])
  }

  var best: Start? = none
  for age, scores in @ending[0] {
    for land in 0..max_lands {
      invariant is_best_start_so_far(self, best, age, land)

      score = scores[land] else continue
      if best is some(start) and start.score <= score { continue }
      best = Start { age, land, score }
    }
  }

  best
}

pub spec fn Outlook.is_start(self, start: Start) -> Bool {
  start.age < @eras.size and @ending[0][start.age][start.land] == start.score
}

// A node's date, and the land that its branch is on at each age that it spans.
data Trail { age: Age, lands: List<LandId> }

// Follows the best moves forward from the root, to the dates that they give.
pub fn Outlook.dating(self, start: Start) -> Family {
  proved require @is_start(start)
  claim is_plausible(@family, result.nodes) and has_room(result.nodes, @eras)
  claim every course: Course {
    if course.nodes == result.nodes and course.eras == @eras {
      any homes: List<LandId> {
        is_history(course, homes) and score_of(@family, course, homes) == start.score
      }
    }
  }

  var nodes = copy @family.nodes
  var trails: List<Trail> = [Trail { age: start.age, lands: List.filled(@eras.size, start.land) }]
  nodes[0].age = start.age
  for id in 1..nodes.size {
    invariant trails.size == id and are_best(self, trails) and is_dated_by(@family, nodes, trails)

    fork = trails[nodes[id].parent]
    proof branch_has_a_score(self, id, fork.age, fork.lands[fork.age], nodes[id].parent + 1)
    trail = @trail(id, fork.age, fork.lands[fork.age])
    nodes[id].age = trail.age
    trails.push(trail)
  }

  proof trails_give_a_history(self, nodes, trails, start.score)
  Family.of(nodes) else panic("a branch ends at least a step after it starts")
}

fn Outlook.trail(self, id: Size, start: Age, origin: LandId) -> Trail {
  proved require 1 <= id < @family.nodes.size and start < @eras.size
  proved require cheapest(@eras[start], origin, @going_on[id][start], max_lands) is not none
  claim is_best_trail(self, id, start, origin, result)

  var lands = List.filled(@eras.size, origin), age = start
  lands[age] = best_move(@eras[age], origin, @going_on[id][age])
  loop {
    invariant is_best_so_far(self, id, start, origin, lands, age)

    age -= 1
    after = lesser_of(@ending[id][age], @going_on[id][age])
    land = best_move(@eras[age], lands[age + 1], after)
    lands[age] = land
    if @ending[id][age][land] == after[land] { return Trail { age, lands } }
  }
}

fn best_move(era: Era, from: LandId, after: Scores) -> LandId {
  claim plus(toll(era, from, result), after[result]) == cheapest(era, from, after, max_lands)

  least = least_from(era, from, after)
  for to in 0..max_lands {
    if score_of_move(era, from, to, after) == least { return to }
  }

  panic("some move is best")
}
