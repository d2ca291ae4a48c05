// Why an Outlook's scores are the least. Take any history of any plausible dating. Along each
// branch it scores at least what the tables say, and just that if it follows the best moves. Adding
// up the branches then gives the same for the whole tree.
part of outlook

spec fn plus(first: Int?, second: Int?) -> Int? { (try first) + (try second) }

spec fn toll(era: Era, from: LandId, to: LandId) -> Int {
  if era.is_crossing(from, to) { per_crossing } else { 0 }
}

spec fn is_at_most(score: Int?, limit: Int) -> Bool { score is some(known) and known <= limit }

// The least score of a move to one of the first `count` lands.
spec fn cheapest(era: Era, from: LandId, after: Scores, count: Int) -> Int? {
  require 0 <= count <= max_lands
  claim every to in 0..count {
    if after[to] is some(score) { is_at_most(result, toll(era, from, to) + score) }
  }

  if count == 0 { return none }
  rest = cheapest(era, from, after, count - 1)
  last = plus(toll(era, from, count - 1), after[count - 1]) else return rest
  min(rest else last, last)
}

spec fn own_score(node: Node, age: Int, era: Era, land: LandId) -> Int? {
  may_end = node.plausible_dates().youngest <= age <= node.plausible_dates().oldest
    and era.is_dry(land)
    and (node.home is none or node.home == land)
  if may_end { max(age - node.age, node.age - age) } else { none }
}

spec fn is_branch(ending: [Scores], going_on: [Scores], eras: [Era]) -> Bool {
  require going_on.size <= ending.size and ending.size == eras.size

  every age in 0..going_on.size {
    every land: LandId {
      going_on[age][land]
        == if age > 0 and eras[age].is_dry(land) {
          cheapest(eras[age - 1], land, lesser_of(ending[age - 1], going_on[age - 1]), max_lands)
        } else {
          none
        }
    }
  }
}

// Each node from `first` on has a row, with scores for each age.
spec fn has_rows(table: [List<Scores>], family: Family, eras: [Era], first: Int) -> Bool {
  require first >= 0

  table.size == family.nodes.size and every id in first..table.size { table[id].size == eras.size }
}

// A node's own score, with those of its branches that lead to the nodes from `first` on.
spec fn fork_score(
  family: Family,
  eras: [Era],
  going_on: [List<Scores>],
  id: Size,
  age: Int,
  land: LandId,
  first: Int,
) -> Int? {
  require id < first <= family.nodes.size and 0 <= age < eras.size
  require has_rows(going_on, family, eras, first)
  claim result is none or own_score(family.nodes[id], age, eras[age], land) is not none
  decreases family.nodes.size - first

  if first == family.nodes.size { return own_score(family.nodes[id], age, eras[age], land) }
  rest = fork_score(family, eras, going_on, id, age, land, first + 1)
  if family.nodes[first].parent != id { return rest }
  plus(rest, cheapest(eras[age], land, going_on[first][age], max_lands))
}

// The branches to the nodes from `first` on have been scored.
spec fn is_scored(
  family: Family,
  eras: [Era],
  ending: [List<Scores>],
  going_on: [List<Scores>],
  first: Int,
) -> Bool {
  1 <= first <= family.nodes.size
    and has_rows(ending, family, eras, 0)
    and has_rows(going_on, family, eras, first)
    and (every id in first..family.nodes.size { is_branch(ending[id], going_on[id], eras) })
    and every id in 0..family.nodes.size {
      every age in 0..eras.size {
        every land: LandId {
          ending[id][age][land]
            == fork_score(family, eras, going_on, id, age, land, max(first, id + 1))
        }
      }
    }
}

proof fn later_branches_are_enough(
  family: Family,
  eras: [Era],
  one: [List<Scores>],
  other: [List<Scores>],
  first: Int,
) {
  require 1 <= first <= family.nodes.size
  require has_rows(one, family, eras, first) and has_rows(other, family, eras, first)
  require every id in first..one.size { identical(one[id], other[id]) }
  claim every id in 0..family.nodes.size {
    every age in 0..eras.size {
      every land: LandId {
        fork_score(family, eras, one, id, age, land, max(first, id + 1))
          == fork_score(family, eras, other, id, age, land, max(first, id + 1))
      }
    }
  }

  decreases family.nodes.size - first

  if first < family.nodes.size {
    later_branches_are_enough(family, eras, one, other, first + 1)
  }
}

// It's the best of the starts that come before this age and land.
spec fn is_best_start_so_far(best: Outlook, found: Start?, age: Int, land: Int) -> Bool {
  (if found is some(start) { best.is_start(start) }) and every at in 0..best.eras.size {
    every other: LandId {
      if (at < age or (at == age and other < land)) and best.ending[0][at][other] is some(score) {
        is_at_most(found?.score, score)
      }
    }
  }
}

// If a fork has a score, then so has each of its branches.
proof fn branch_has_a_score(best: Outlook, child: Size, age: Int, land: LandId, first: Int) {
  require child < best.family.nodes.size and 0 <= age < best.eras.size
  require best.family.nodes[child].parent < first <= child

  spec fork = best.family.nodes[child].parent
  claim fork_score(best.family, best.eras, best.going_on, fork, age, land, first) is none
    or cheapest(best.eras[age], land, best.going_on[child][age], max_lands) is not none

  decreases child - first

  if first < child { branch_has_a_score(best, child, age, land, first + 1) }
}

// From `start` down to `age`, the branch has made only best moves, and it goes on from there.
spec fn is_best_so_far(
  best: Outlook,
  id: Size,
  start: Age,
  origin: LandId,
  lands: [LandId],
  age: Int,
) -> Bool {
  require 1 <= id < best.family.nodes.size

  1 <= age <= start < best.eras.size
    and lands.size == best.eras.size
    and plus(toll(best.eras[start], origin, lands[start]), best.going_on[id][start][lands[start]])
      == cheapest(best.eras[start], origin, best.going_on[id][start], max_lands)
    and (every at in age..start + 1 { best.going_on[id][at][lands[at]] is not none })
    and every at in age..start {
      plus(toll(best.eras[at], lands[at + 1], lands[at]), best.going_on[id][at][lands[at]])
        == best.going_on[id][at + 1][lands[at + 1]]
    }
}

spec fn is_best_trail(best: Outlook, id: Size, start: Age, origin: LandId, trail: Trail) -> Bool {
  require 1 <= id < best.family.nodes.size

  (age, lands) = (trail.age, trail.lands)
  is_best_so_far(best, id, start, origin, lands, age + 1)
    and plus(toll(best.eras[age], lands[age + 1], lands[age]), best.ending[id][age][lands[age]])
      == best.going_on[id][age + 1][lands[age + 1]]
}

// They're the trails of the first nodes, and each leaves from where its parent's ends.
spec fn are_best(best: Outlook, trails: [Trail]) -> Bool {
  trails.size <= best.family.nodes.size
    and (every id, trail in trails {
      trail.age < best.eras.size
        and trail.lands.size == best.eras.size
        and best.ending[id][trail.age][trail.lands[trail.age]] is not none
    })
    and every id in 1..trails.size {
      fork = trails[best.family.nodes[id].parent]
      is_best_trail(best, id, fork.age, fork.lands[fork.age], trails[id])
    }
}

spec fn is_dated_by(family: Family, nodes: [Node], trails: [Trail]) -> Bool {
  nodes.size == family.nodes.size and every id, node in family.nodes {
    nodes[id] == Node { ..node, age: if id < trails.size { trails[id].age } else { node.age } }
  }
}

// The history is the one that these trails make, and they make only best moves.
spec fn keeps_to(best: Outlook, course: Course, homes: [LandId], trails: [Trail]) -> Bool {
  trails.size == best.family.nodes.size
    and are_best(best, trails)
    and is_dated_by(best.family, course.nodes, trails)
    and homes.size == course.stages.size
    and every i, stage in course.stages { trails[stage.node].lands.get(stage.age) == homes[i] }
}

// What the crossings score in a history's stages up to this one, and including it.
spec fn paid_by(course: Course, homes: [LandId], stage: Int) -> Int {
  require stage < homes.size and homes.size == course.stages.size

  per_crossing * crossings(course, homes, stage + 1)
}

// What the history's moves on this branch score, from this age to its end.
spec fn paid_from(course: Course, homes: [LandId], id: Size, age: Int) -> Int {
  require spans(course.nodes, id, age) and homes.size == course.stages.size

  paid_by(course, homes, course.ends[id])
    - paid_by(course, homes, position(course.nodes, course.ends, id, age) - 1)
}

// What the tables say is to come, just before the history makes its move at this age.
spec fn expected_at(best: Outlook, course: Course, homes: [LandId], id: Size, age: Int) -> Int? {
  require is_plausible_history(best.family, best.eras, course, homes)
  require id > 0 and spans(course.nodes, id, age)

  fork = course.nodes[id].parent
  if age == course.nodes[fork].age {
    cheapest(best.eras[age], homes[course.ends[fork]], best.going_on[id][age], max_lands)
  } else {
    best.going_on[id][age + 1][homes[position(course.nodes, course.ends, id, age + 1)]]
  }
}

spec fn expected_at_end(best: Outlook, course: Course, homes: [LandId], id: Size) -> Int? {
  require is_plausible_history(best.family, best.eras, course, homes) and id < course.nodes.size

  best.ending[id][course.nodes[id].age][homes[course.ends[id]]]
}

proof fn branch_is_bounded(
  best: Outlook,
  course: Course,
  homes: [LandId],
  trails: [Trail],
  id: Size,
  age: Int,
  end: Int,
) {
  require is_plausible_history(best.family, best.eras, course, homes)
  require id > 0
    and spans(course.nodes, id, age)
    and expected_at_end(best, course, homes, id) == end

  spec expected = expected_at(best, course, homes, id, age)
  claim is_at_most(expected, paid_from(course, homes, id, age) + end)
  claim if keeps_to(best, course, homes, trails) {
    expected == paid_from(course, homes, id, age) + end
  }

  decreases age

  if age > course.nodes[id].age {
    branch_is_bounded(best, course, homes, trails, id, age - 1, end)
  }

  at = course.stage_at(id, age)
  previous = course.stages[at].previous
  fork = course.nodes[id].parent
  prove previous == if age == course.nodes[fork].age { course.ends[fork] } else { at - 1 }
  prove paid_by(course, homes, at)
    == paid_by(course, homes, at - 1) + toll(best.eras[age], homes[previous], homes[at])
  (land, is_end) = (homes[at], age == course.nodes[id].age)
  (ending, going_on) = (best.ending[id][age], best.going_on[id][age])
  after = if is_end { ending[land] } else { going_on[land] }
  rest = paid_by(course, homes, course.ends[id]) - paid_by(course, homes, at) + end
  prove is_at_most(after, rest)
  prove if keeps_to(best, course, homes, trails) {
    expected == plus(toll(best.eras[age], homes[previous], land), after)
  }

  if age < course.nodes[fork].age {
    prove course.stages[previous].lands.has(homes[previous])
    prove expected
      == cheapest(best.eras[age], homes[previous], lesser_of(ending, going_on), max_lands)
  }
}

// What the history scores for a node's date, and for its clades that begin with the nodes from
// `first` on.
spec fn paid_below(family: Family, course: Course, homes: [LandId], id: Size, first: Int) -> Int {
  require course.nodes.size == family.nodes.size and homes.size == course.stages.size
  require id < first <= course.nodes.size
  decreases course.nodes.size - first

  (was, now) = (family.nodes[id].age, course.nodes[id].age)
  if first == course.nodes.size { return max(was - now, now - was) }
  rest = paid_below(family, course, homes, id, first + 1)
  if course.nodes[first].parent != id { return rest }
  rest + paid_from(course, homes, first, now) + paid_below(family, course, homes, first, first + 1)
}

proof fn fork_is_bounded(
  best: Outlook,
  course: Course,
  homes: [LandId],
  trails: [Trail],
  id: Size,
  first: Int,
) {
  require is_plausible_history(best.family, best.eras, course, homes)
  require id < first <= course.nodes.size

  spec (age, land) = (course.nodes[id].age, homes[course.ends[id]])
  spec expected = fork_score(best.family, best.eras, best.going_on, id, age, land, first)
  claim is_at_most(expected, paid_below(best.family, course, homes, id, first))
  claim if keeps_to(best, course, homes, trails) {
    expected == paid_below(best.family, course, homes, id, first)
  }

  decreases course.nodes.size - first

  prove course.ends[id] == course.stage_at(id, age)
  if first == course.nodes.size { return }
  fork_is_bounded(best, course, homes, trails, id, first + 1)
  if course.nodes[first].parent != id { return }
  fork_is_bounded(best, course, homes, trails, first, first + 1)
  end = expected_at_end(best, course, homes, first) else 0
  branch_is_bounded(best, course, homes, trails, first, age, end)
}

// The sum of `paid_below` for the first `count` nodes.
spec fn pending(family: Family, course: Course, homes: [LandId], count: Int, first: Int) -> Int {
  require course.nodes.size == family.nodes.size and homes.size == course.stages.size
  require 0 <= count <= first <= course.nodes.size

  if count == 0 { return 0 }
  pending(family, course, homes, count - 1, first)
    + paid_below(family, course, homes, count - 1, first)
}

proof fn one_clade_is_settled(
  family: Family,
  course: Course,
  homes: [LandId],
  count: Int,
  id: Size,
) {
  require course.nodes.size == family.nodes.size and homes.size == course.stages.size
  require 0 <= count <= id and 1 <= id < course.nodes.size

  spec fork = course.nodes[id].parent
  spec clade = paid_from(course, homes, id, course.nodes[fork].age)
    + paid_below(family, course, homes, id, id + 1)
  claim pending(family, course, homes, count, id)
    == pending(family, course, homes, count, id + 1) + if fork < count { clade } else { 0 }

  if count > 0 { one_clade_is_settled(family, course, homes, count - 1, id) }
}

proof fn only_dates_are_left(family: Family, course: Course, homes: [LandId], count: Int) {
  require course.nodes.size == family.nodes.size and homes.size == course.stages.size
  require 0 <= count <= course.nodes.size
  claim pending(family, course, homes, count, course.nodes.size)
    == steps_moved(family, course.nodes, count)

  if count > 0 { only_dates_are_left(family, course, homes, count - 1) }
}

proof fn branches_add_up(family: Family, course: Course, homes: [LandId], count: Int) {
  require course.nodes.size == family.nodes.size and homes.size == course.stages.size
  require 1 <= count <= course.nodes.size
  claim paid_below(family, course, homes, 0, 1)
    == paid_by(course, homes, course.ends[count - 1]) + pending(family, course, homes, count, count)

  if count > 1 {
    branches_add_up(family, course, homes, count - 1)
    one_clade_is_settled(family, course, homes, count - 1, count - 1)
  }
}

proof fn root_is_bounded(best: Outlook, course: Course, homes: [LandId], trails: [Trail]) {
  require is_plausible_history(best.family, best.eras, course, homes)

  spec expected = expected_at_end(best, course, homes, 0)
  claim is_at_most(expected, score_of(best.family, course, homes))
  claim if keeps_to(best, course, homes, trails) {
    expected == score_of(best.family, course, homes)
  }

  fork_is_bounded(best, course, homes, trails, 0, 1)
  branches_add_up(best.family, course, homes, course.nodes.size)
  only_dates_are_left(best.family, course, homes, course.nodes.size)
}

// A lineage can live where its trail is, and before it begins, where its ancestors' are.
proof fn trail_has_land(best: Outlook, nodes: [Node], trails: [Trail], id: Size, age: Int) {
  require trails.size == nodes.size
    and are_best(best, trails)
    and is_dated_by(best.family, nodes, trails)
  require id < nodes.size and (spans(nodes, id, age) or nodes[id].age <= age <= nodes[0].age)
  claim if spans(nodes, id, age) {
    may_live(nodes[id], age, best.eras[age], trails[id].lands[age])
  }

  claim any land: LandId { may_live(nodes[id], age, best.eras[age], land) }
  decreases id

  if not spans(nodes, id, age) { trail_has_land(best, nodes, trails, nodes[id].parent, age) }
}

proof fn trails_give_a_history(best: Outlook, nodes: [Node], trails: [Trail], score: Int) {
  require trails.size == nodes.size
    and are_best(best, trails)
    and is_dated_by(best.family, nodes, trails)
  require best.ending[0][trails[0].age][trails[0].lands[trails[0].age]] == score
  claim is_plausible(best.family, nodes) and has_room(nodes, best.eras)
  claim every course: Course {
    if course.nodes == nodes and course.eras == best.eras {
      any homes: List<LandId> {
        is_history(course, homes) and score_of(best.family, course, homes) == score
      }
    }
  } by {
    homes = course.stages.map(stage => trails[stage.node].lands[stage.age])
    prove every i, stage in course.stages { stage.lands.has(homes[i]) } by {
      prove spans(nodes, stage.node, stage.age)
      trail_has_land(best, nodes, trails, stage.node, stage.age)
    }

    prove keeps_to(best, course, homes, trails)
    root_is_bounded(best, course, homes, trails)
  }

  prove every id in 0..nodes.size { is_plausible_at(best.family, nodes, id) }
  prove every id in 0..nodes.size {
    every age in nodes[id].age..nodes[0].age + 1 {
      any land: LandId { may_live(nodes[id], age, best.eras[age], land) }
    }
  } by {
    trail_has_land(best, nodes, trails, id, age)
  }
}
