// The answer that the page shows: one of the best histories, its moves, and the homes that tie.
import ./ages { Age }
import ./course { Course, Stage, has_room, is_ascending, position }
import ./eras { Era, is_era_of, same_lands_same_moves }
import ./family { Family, Node, spans }
import ./geometry { Point }
import ./lands { Land, LandId, max_lands }
import ./parsimony { LandSet, Parsimony, is_history, is_history_with }

part proofs/explanation

// A wish to see a history in which this node is on this land. It's met only if one of the best is.
pub data Pin { node: Size, land: LandId }

// A lineage's move on the branch that ends at `node`. It's drawn at `age`, but any time from
// `oldest` to `youngest` would do as well.
pub data Move {
  node: Size,
  from: LandId,
  to: LandId,
  is_crossing: Bool,
  age: Age,
  oldest: Age,
  youngest: Age,
}

pub type Explanation {
  pub readonly crossings: Int,
  pub readonly course: Course,
  homes: List<LandId>,
  tied: List<LandSet>,
}
  claim is_history_with(@course, @homes, @crossings)
  // No history has fewer crossings than the one that's shown.
  claim every other: List<LandId> {
    if is_history(@course, other) {
      parsimony.crossings(@course, other, other.size) >= @crossings
    }
  }
  claim @tied.size == @homes.size
  // A land is listed for a stage just when one of the best histories has it there.
  claim every stage in 0..@tied.size {
    every land: LandId {
      @tied[stage][land] == any homes: List<LandId> {
        is_history_with(@course, homes, @crossings) and homes[stage] == land
      }
    }
  }

// Fails with Stranded if a lineage would have nowhere to live. `places` say where each land is
// today, and only help to choose among histories that tie.
pub fn explain(family: Family, eras: [Era], pin: Pin? = none, places: [Point] = []) -> Explanation {
  require family.root_age() < eras.size
  claim succeeds == has_room(family.nodes, eras)
  claim if succeeds {
    result.course.nodes == family.nodes and result.course.eras == eras
  }

  // The harm to avoid: showing a lineage, even as a tie, on land that's under the sea.
  claim if succeeds {
    every i, stage in result.course.stages {
      eras[stage.age].is_dry(result.homes[i]) and every land: LandId {
        if result.tied[i][land] { eras[stage.age].is_dry(land) }
      }
    }
  }

  best = Parsimony(Course(family.nodes, eras))
  taste = Taste { family, pin, places }
  fuss = taste.fuss_after(best)
  homes =
    best.history((stage, from, to) => taste.fuss_of(best.course, stage, from, to) + fuss[stage][to])
  Explanation { crossings: best.fewest, course: best.course, homes, tied: best.tied_homes() }
}

// Among histories that tie, the one to show meets the pin, then has the fewest moves, then the
// shortest, and then makes them near the middle of each branch, where they're easy to see.
type Taste { family: read Family, pin: Pin?, places: [Point] }

const missed_pin = 1_000_000_000_000_000
const extra_move = 1_000_000_000
const extra_distance = 1000

fn Taste.fuss_of(self, course: Course, index: Size, from: LandId, to: LandId) -> Int {
  stage = course.stages[index]
  misses_pin = @pin is some(pin) and course.ends.get(pin.node) == index and pin.land != to
  node = @family.nodes[stage.node]
  off_middle = (2 * stage.age - node.age - @family.nodes[node.parent].age).abs()
  pin_fuss = if misses_pin { missed_pin } else { 0 }
  if from == to { return pin_fuss }

  // Passing through a third land within one step is worse than stopping on it, where it's seen.
  era = course.eras[stage.age]
  passes_through = not era.is_crossing(from, to) and not era.touch(from, to)
  moves = if passes_through { max_lands } else { 1 }
  pin_fuss + extra_move * moves + extra_distance * @distance(from, to) + off_middle
}

fn Taste.distance(self, from: LandId, to: LandId) -> Int {
  if max(from, to) >= @places.size { return 0 }
  (@places[from] - @places[to]).length().to_int_clamped(0, 2000)
}

// The least fuss that follows each stage on each land, by best moves alone.
fn Taste.fuss_after(self, best: Parsimony) -> List<[Int; max_lands]> {
  stages = best.course.stages
  var fuss = List.filled(stages.size, [0; max_lands])
  for index in reverse 1..stages.size {
    previous = stages[index].previous
    for from in stages[previous].lands {
      var least = Int.max_value()
      for to in stages[index].lands {
        if not best.is_best_move(index, from, to) { continue }
        least = min(least, @fuss_of(best.course, index, from, to) + fuss[index][to])
      }

      fuss[previous][from] += least
    }
  }

  fuss
}

// Where the shown history has the branch that ends at `node`, at an age that the branch spans.
pub fn Explanation.home_at(self, node: Size, age: Int) -> LandId {
  require spans(@course.nodes, node, age)
  claim every i, stage in @course.stages {
    if stage.node == node and stage.age == age { result == @homes[i] }
  }

  // The harm to avoid: a plant that's shown in the sea, or a species that's away from its home.
  claim @course.eras[age].is_dry(result)
  claim if age == @course.nodes[node].age and @course.nodes[node].home is some(home) {
    result == home
  }

  @homes[@course.stage_at(node, age)]
}

// Some history with this many crossings has the branch on this land at this age.
pub spec fn is_best_home(course: Course, total: Int, node: Size, age: Int, land: LandId) -> Bool {
  require spans(course.nodes, node, age)

  any homes: List<LandId> {
    is_history_with(course, homes, total) and homes[course.stage_at(node, age)] == land
  }
}

// Everywhere that the best histories have it.
pub fn Explanation.tied_at(self, node: Size, age: Int) -> List<LandId> {
  require spans(@course.nodes, node, age)
  claim every land: LandId {
    result.has(land) == is_best_home(@course, @crossings, node, age, land)
  }

  claim result.has(@home_at(node, age))
  claim every land in result { @course.eras[age].is_dry(land) }

  // The page counts these, so none is there twice.
  claim is_ascending(result)

  index = @course.stage_at(node, age)
  @course.stages[index].lands.filter(land => @tied[index][land])
}

// They're one tree on one map, though its ranges and the length of its timeline may differ.
pub spec fn differ_only_in_ranges(one: Course, other: Course, lands: [Land]) -> Bool {
  one.nodes.size == other.nodes.size
    and (every id, node in one.nodes {
      other.nodes[id] == Node { ..node, range: other.nodes[id].range }
    })
    and (every age, era in one.eras { is_era_of(era, lands, age) })
    and every age, era in other.eras { is_era_of(era, lands, age) }
}

// The harm to avoid: a range that changes the main count or its ties.
pub proof fn ranges_change_nothing(before: Explanation, after: Explanation, lands: [Land]) {
  require differ_only_in_ranges(before.course, after.course, lands)
  claim before.crossings == after.crossings
  claim every id, node in before.course.nodes {
    every land: LandId {
      is_best_home(before.course, before.crossings, id, node.age, land)
        == is_best_home(after.course, after.crossings, id, node.age, land)
    }
  }

  histories_match(before.course, after.course, lands)
}

// The shown history makes this move, from where the lineage was just before.
pub spec fn Explanation.makes(self, move: Move) -> Bool {
  move.node > 0
    and spans(@course.nodes, move.node, move.age)
    and move.from != move.to
    and move.from == @homes[@course.stages[@course.stage_at(move.node, move.age)].previous]
    and move.to == @homes[@course.stage_at(move.node, move.age)]
}

// At any time from `oldest` to `youngest`, the move would be by sea or by land just as it says, and
// the lineage could wait for it on one land, and stay on the other.
pub spec fn has_leeway(course: Course, move: Move) -> Bool {
  move.youngest <= move.age <= move.oldest and every age in move.youngest..move.oldest + 1 {
    spans(course.nodes, move.node, age)
      and age < course.eras.size
      and course.eras[age].is_crossing(move.from, move.to) == move.is_crossing
      and course.eras[age].is_dry(move.to)
      and (age == move.youngest or course.eras[age].is_dry(move.from))
  }
}

// The shown history's moves, oldest first.
pub fn Explanation.moves(self) -> List<Move> {
  claim every move in result { @makes(move) and has_leeway(@course, move) }

  // Each change of land is listed, and only once.
  claim every i in 1..@homes.size {
    if @homes[@course.stages[i].previous] != @homes[i] {
      result.count(move => is_into(move, @course.stages[i])) == 1
    }
  }

  claim every i in 1..result.size { result[i - 1].age >= result[i].age }

  // The harm to avoid: a headline that disagrees with the crossings that are drawn and listed.
  claim result.count(move => move.is_crossing) == @crossings

  var moves = List<Move>()
  for index in 1..@homes.size {
    invariant moves.count(move => move.is_crossing) == parsimony.crossings(@course, @homes, index)
    invariant every i in 1..@homes.size {
      moves.count(move => is_into(move, @course.stages[i]))
        == if i < index and @homes[@course.stages[i].previous] != @homes[i] { 1 } else { 0 }
    }

    if @homes[@course.stages[index].previous] != @homes[index] { moves.push(@move_into(index)) }
  }

  moves.sorted_by(move => -move.age)
}

spec fn is_into(move: Move, stage: Stage) -> Bool {
  move.node == stage.node and move.age == stage.age
}

fn Explanation.move_into(self, index: Size) -> Move {
  proved require 1 <= index < @homes.size
    and @homes[@course.stages[index].previous] != @homes[index]
  claim is_into(result, @course.stages[index]) and @makes(result)
  claim has_leeway(@course, result)

  stages = @course.stages
  (node, from, to) = (stages[index].node, @homes[stages[index].previous], @homes[index])
  (age, toll) = (stages[index].age, @course.toll(index, from, to))
  var move = Move { node, from, to, is_crossing: toll > 0, age, oldest: age, youngest: age }

  // A branch's stages are neighbors in the list, so the move can slide along them for as long as
  // the lineage can be on the other land, and the move costs the same.
  var first = index, last = index
  while first > 1
      and stages[first - 1].node == node
      and stages[first - 1].lands.has(to)
      and @homes[stages[first - 1].previous] == from
      and @course.toll(first - 1, from, to) == toll {
    invariant 1 <= first <= index
      and stages[first].node == node
      and stages[first].age == move.oldest
    invariant @homes[stages[first].previous] == from and has_leeway(@course, move)

    first -= 1
    move.oldest += 1
  }

  while last < @course.ends[node]
      and stages[last].lands.has(from)
      and @homes[last + 1] == to
      and @course.toll(last + 1, from, to) == toll {
    invariant last < stages.size and stages[last].node == node and stages[last].age == move.youngest
    invariant has_leeway(@course, move)

    prove last + 1 == @course.stage_at(node, move.youngest - 1)
    last += 1
    move.youngest -= 1
  }

  move
}
