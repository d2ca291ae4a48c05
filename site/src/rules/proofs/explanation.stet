// Why ranges make no difference to a tree's histories: its course has the same stages and tolls.
part of explanation

proof fn ends_match(one: Course, other: Course, lands: [Land], id: Size) {
  require differ_only_in_ranges(one, other, lands) and id < one.nodes.size
  claim one.ends[id] == other.ends[id]
  decreases id

  if id > 0 { ends_match(one, other, lands, id - 1) }
}

proof fn stages_match(one: Course, other: Course, lands: [Land], index: Size) {
  require differ_only_in_ranges(one, other, lands) and index < one.stages.size
  claim index < other.stages.size and one.stages[index].age == other.stages[index].age
  claim index == 0 or one.stages[index].previous == other.stages[index].previous
  claim every land: LandId {
    one.stages[index].lands.has(land) == other.stages[index].lands.has(land)
  }

  stage = one.stages[index]
  ends_match(one, other, lands, stage.node)
  ends_match(one, other, lands, one.nodes[stage.node].parent)
  prove index == other.stage_at(stage.node, stage.age)
}

proof fn crossings_match(one: Course, other: Course, lands: [Land], homes: [LandId], count: Int) {
  require differ_only_in_ranges(one, other, lands)
  require count <= homes.size and homes.size == one.stages.size and homes.size == other.stages.size
  claim parsimony.crossings(one, homes, count) == parsimony.crossings(other, homes, count)
  decreases count

  if count > 1 {
    stage = one.stages[count - 1]
    crossings_match(one, other, lands, homes, count - 1)
    stages_match(one, other, lands, count - 1)
    (from, to) = (homes[stage.previous], homes[count - 1])
    same_lands_same_moves(one.eras[stage.age], other.eras[stage.age], lands, stage.age, from, to)
  }
}

proof fn histories_match(one: Course, other: Course, lands: [Land]) {
  require differ_only_in_ranges(one, other, lands)
  claim every id in 0..one.nodes.size { one.ends[id] == other.ends[id] }

  claim every homes: List<LandId> {
    is_history(one, homes) == is_history(other, homes)
      and (not is_history(one, homes)
        or parsimony.crossings(one, homes, homes.size)
          == parsimony.crossings(other, homes, homes.size))
  } by {
    prove every index in 0..one.stages.size {
      every land: LandId {
        one.stages[index].lands.has(land) == other.stages[index].lands.has(land)
      }
    } by {
      stages_match(one, other, lands, index)
    }

    if is_history(one, homes) { crossings_match(one, other, lands, homes, homes.size) }
  }
}
