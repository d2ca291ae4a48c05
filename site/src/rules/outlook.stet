// Sankoff's method, with each fork's date left open as well as its home. It scores every way that a
// branch could go on, from the species back to the root, and so tries all the datings together.
import ./ages { Age }
import ./eras { Era }
import ./family { Family, Node }
import ./lands { LandId, max_lands }

// A score counts the crossings, and a point for each step that a fork is moved. A crossing is worth
// more than all the steps that there could be, so those only break ties.
const per_crossing = 100_000

pub fn crossings_in(score: Int) -> Int { score / per_crossing }

// There's a score for each land. It's none where no plausible dating has a way to go on.
pub type Scores = [Int?; max_lands]

// Both tables are by node and then by age. They have the least score that's still to come, once the
// node's branch has made its move at that age.
pub type Outlook {
  pub readonly family: read Family,
  pub readonly eras: [Era],
  // The branch ends there, and that's the node's date.
  pub readonly ending: List<List<Scores>>,
  // The branch goes on to a younger age.
  pub readonly going_on: List<List<Scores>>,
}

pub fn Outlook.new(family: Family, eras: [Era]) -> Outlook {
  var ending = family.nodes.map(node => own_scores(node, eras))
  var going_on = List.filled(family.nodes.size, List<Scores>())
  for id in reverse 1..family.nodes.size {
    going_on[id] = scores_of_branch(ending[id], eras)
    parent = family.nodes[id].parent
    ending[parent] = with_branch(ending[parent], going_on[id], eras)
  }

  Outlook { family, eras, ending, going_on }
}

// What each date and home would score, leaving out the node's descendants.
fn own_scores(node: Node, eras: [Era]) -> List<Scores> {
  var table = List<Scores>()
  for age, era in eras {
    var scores: Scores = [none; max_lands]
    if node.plausible_dates().has(age) {
      for land in 0..max_lands {
        if era.is_dry(land) and (node.home is none or node.home == land) {
          scores[land] = (age - node.age).abs()
        }
      }
    }

    table.push(scores)
  }

  table
}

fn scores_of_branch(ending: [Scores], eras: [Era]) -> List<Scores> {
  var going_on: List<Scores> = [[none; max_lands]]
  for age in 1..eras.size {
    after = lesser_of(ending[age - 1], going_on[age - 1])
    var scores: Scores = [none; max_lands]
    for land in 0..max_lands {
      if eras[age].is_dry(land) { scores[land] = least_from(eras[age - 1], land, after) }
    }

    going_on.push(scores)
  }

  going_on
}

// A branch makes its first move at the very age of its fork, but can't end there.
fn with_branch(fork: [Scores], going_on: [Scores], eras: [Era]) -> List<Scores> {
  var table = List<Scores>()
  for age, era in eras {
    var scores: Scores = [none; max_lands]
    for land in 0..max_lands {
      so_far = fork[age][land] else continue
      branch = least_from(era, land, going_on[age]) else continue
      scores[land] = so_far + branch
    }

    table.push(scores)
  }

  table
}

fn lesser(first: Int?, second: Int?) -> Int? {
  one = first else return second
  other = second else return first
  min(one, other)
}

pub fn lesser_of(first: Scores, second: Scores) -> Scores {
  var least = first
  for land in 0..max_lands { least[land] = lesser(first[land], second[land]) }
  least
}

// The score of a move, and of all that comes after it.
pub fn score_of_move(era: Era, from: LandId, to: LandId, after: Scores) -> Int? {
  score = try after[to]
  if era.is_crossing(from, to) { score + per_crossing } else { score }
}

pub fn least_from(era: Era, from: LandId, after: Scores) -> Int? {
  var least: Int? = none
  for to in 0..max_lands { least = lesser(least, score_of_move(era, from, to, after)) }
  least
}

// A date and a home for the root, and the score that follows from them.
pub data Start { age: Age, land: LandId, score: Int }

// It's none if no plausible dating has a history.
pub fn Outlook.best_start(self) -> Start? {
  var best: Start? = none
  for age, scores in @ending[0] {
    for land in 0..max_lands {
      score = scores[land] else continue
      if best is some(start) and start.score <= score { continue }
      best = Start { age, land, score }
    }
  }

  best
}

// A node's date, and the land that its branch is on at each age that it spans.
data Trail { age: Age, lands: List<LandId> }

// Follows the best moves forward from the root, to the dates that they give.
pub fn Outlook.dating(self, start: Start) -> Family {
  var nodes = copy @family.nodes
  var trails: List<Trail> = [Trail { age: start.age, lands: List.filled(@eras.size, start.land) }]
  nodes[0].age = start.age
  for id in 1..nodes.size {
    fork = trails[nodes[id].parent]
    trail = @trail(id, fork.age, fork.lands[fork.age])
    nodes[id].age = trail.age
    trails.push(trail)
  }

  Family.of(nodes) else panic("a branch ends at least a step after it starts")
}

fn Outlook.trail(self, id: Size, start: Age, origin: LandId) -> Trail {
  var lands = List.filled(@eras.size, origin), age = start
  lands[age] = best_move(@eras[age], origin, @going_on[id][age])
  loop {
    age -= 1
    after = lesser_of(@ending[id][age], @going_on[id][age])
    land = best_move(@eras[age], lands[age + 1], after)
    lands[age] = land
    if @ending[id][age][land] == after[land] { return Trail { age, lands } }
  }
}

fn best_move(era: Era, from: LandId, after: Scores) -> LandId {
  least = least_from(era, from, after)
  for to in 0..max_lands {
    if score_of_move(era, from, to, after) == least { return to }
  }

  panic("some move is best")
}
