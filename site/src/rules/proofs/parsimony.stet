// Why the counts in a Parsimony are the fewest. A history's crossings come to the root's count,
// plus whatever each of its moves loses against the best one there. So the best histories are just
// those that start well and never lose anything.
part of parsimony

// The fewest crossings that follow `stage` on `land`, through its successors from `first` on.
spec fn to_come(course: Course, stage: Int, land: LandId, first: Int) -> Int {
  require first >= 0
  decreases (course.stages.size - first, 1, 0)

  if first >= course.stages.size { return 0 }
  rest = to_come(course, stage, land, first + 1)
  if course.stages[first].previous != stage { return rest }
  rest + cheapest_of(course, first, land, course.stages[first].lands.size)
}

spec fn cheapest_of(course: Course, stage: Int, from: LandId, count: Int) -> Int {
  require 0 <= stage < course.stages.size and 1 <= count <= course.stages[stage].lands.size
  decreases (course.stages.size - stage, 0, count)

  to = course.stages[stage].lands[count - 1]
  cost = course.toll(stage, from, to) + to_come(course, stage, to, stage + 1)
  if count == 1 { cost } else { min(cheapest_of(course, stage, from, count - 1), cost) }
}

spec fn cheapest(course: Course, stage: Int, from: LandId) -> Int {
  require 0 <= stage < course.stages.size

  cheapest_of(course, stage, from, course.stages[stage].lands.size)
}

spec fn cost_of(course: Course, stage: Int, from: LandId, to: LandId) -> Int {
  require 0 <= stage < course.stages.size

  course.toll(stage, from, to) + to_come(course, stage, to, stage + 1)
}

proof fn cheapest_is_least(course: Course, stage: Int, from: LandId, count: Int) {
  require 0 <= stage < course.stages.size and 1 <= count <= course.stages[stage].lands.size
  claim every at in 0..count {
    cheapest_of(course, stage, from, count)
      <= cost_of(course, stage, from, course.stages[stage].lands[at])
  }

  claim any at in 0..count {
    cheapest_of(course, stage, from, count)
      == cost_of(course, stage, from, course.stages[stage].lands[at])
  }

  if count > 1 { cheapest_is_least(course, stage, from, count - 1) }
}

// The stages from `first` on have been counted.
spec fn is_counted(course: Course, after: [Counts], before: [Counts], first: Int) -> Bool {
  require after.size == course.stages.size and before.size == course.stages.size and first >= 1

  (every stage in 0..after.size {
    every land in 0..max_lands {
      after[stage][land] == to_come(course, stage, land, max(first, stage + 1))
    }
  })
    and every stage in first..before.size {
      every from in 0..max_lands { before[stage][from] == cheapest(course, stage, from) }
    }
}

// What's still to come after the first `count` stages of a history, through those from `first` on.
spec fn pending(course: Course, homes: [LandId], count: Int, first: Int) -> Int {
  require count <= homes.size and first >= 0

  if count <= 0 { return 0 }
  pending(course, homes, count - 1, first) + to_come(course, count - 1, homes[count - 1], first)
}

proof fn one_stage_is_settled(course: Course, homes: [LandId], count: Int, stage: Int) {
  require 0 <= count <= homes.size and 1 <= stage < course.stages.size

  spec previous = course.stages[stage].previous
  claim pending(course, homes, count, stage)
    == pending(course, homes, count, stage + 1)
      + if previous < count { cheapest(course, stage, homes[previous]) } else { 0 }

  if count > 0 { one_stage_is_settled(course, homes, count - 1, stage) }
}

proof fn nothing_is_pending_at_the_end(course: Course, homes: [LandId], count: Int) {
  require 0 <= count <= homes.size
  claim pending(course, homes, count, course.stages.size) == 0

  if count > 0 { nothing_is_pending_at_the_end(course, homes, count - 1) }
}

spec fn can_start(best: Parsimony, land: LandId) -> Bool {
  best.course.stages[0].lands.has(land) and to_come(best.course, 0, land, 1) == best.fewest
}

spec fn can_move(course: Course, stage: Int, from: LandId, to: LandId) -> Bool {
  require 0 <= stage < course.stages.size

  course.stages[stage].lands.has(to)
    and cost_of(course, stage, from, to) == cheapest(course, stage, from)
}

spec fn loses_nothing(course: Course, homes: [LandId], count: Int) -> Bool {
  require count <= homes.size <= course.stages.size

  every stage in 1..count {
    can_move(course, stage, homes[course.stages[stage].previous], homes[stage])
  }
}

spec fn is_best_so_far(best: Parsimony, homes: [LandId]) -> Bool {
  1 <= homes.size <= best.course.stages.size
    and can_start(best, homes[0])
    and loses_nothing(best.course, homes, homes.size)
}

proof fn losses_add_up(course: Course, homes: [LandId], count: Int) {
  require is_history(course, homes) and 1 <= count <= homes.size

  spec total = crossings(course, homes, count) + pending(course, homes, count, count)
  claim total >= to_come(course, 0, homes[0], 1)
  claim (total == to_come(course, 0, homes[0], 1)) == loses_nothing(course, homes, count)

  if count > 1 {
    stage = count - 1
    from = homes[course.stages[stage].previous]
    losses_add_up(course, homes, stage)
    one_stage_is_settled(course, homes, stage, stage)
    cheapest_is_least(course, stage, from, course.stages[stage].lands.size)
    prove cheapest(course, stage, from) <= cost_of(course, stage, from, homes[stage])
  }
}

proof fn best_histories(best: Parsimony, homes: [LandId]) {
  require is_history(best.course, homes)
  claim crossings(best.course, homes, homes.size) >= best.fewest
  claim is_history_with(best.course, homes, best.fewest) == is_best_so_far(best, homes)

  losses_add_up(best.course, homes, homes.size)
  nothing_is_pending_at_the_end(best.course, homes, homes.size)
}

spec fn can_arrive(best: Parsimony, stage: Int, origins: LandSet, to: LandId) -> Bool {
  require 0 <= stage < best.course.stages.size

  any from in 0..max_lands { origins[from] and can_move(best.course, stage, from, to) }
}

spec fn is_tied_so_far(best: Parsimony, tied: [LandSet]) -> Bool {
  1 <= tied.size <= best.course.stages.size
    and (every land: LandId { tied[0][land] == can_start(best, land) })
    and every stage in 1..tied.size {
      every to: LandId {
        tied[stage][to] == can_arrive(best, stage, tied[best.course.stages[stage].previous], to)
      }
    }
}

proof fn none_is_missed(best: Parsimony, tied: [LandSet], homes: [LandId]) {
  require is_tied_so_far(best, tied) and tied.size == best.course.stages.size
  require is_history_with(best.course, homes, best.fewest)
  claim every stage in 0..homes.size { tied[stage][homes[stage]] }

  best_histories(best, homes)
  prove every stage in 0..homes.size { tied[stage][homes[stage]] } by {
    is_reached(best, tied, homes, stage)
  }
}

proof fn is_reached(best: Parsimony, tied: [LandSet], homes: [LandId], stage: Int) {
  require is_tied_so_far(best, tied) and is_best_so_far(best, homes)
  require 0 <= stage < homes.size and homes.size == tied.size
  claim tied[stage][homes[stage]]
  decreases stage

  if stage > 0 {
    previous = best.course.stages[stage].previous
    is_reached(best, tied, homes, previous)
  }
}

// A best history's first stages can always be carried on, to any length.
spec fn carried_on(best: Parsimony, homes: [LandId], count: Int) -> [LandId] {
  require is_best_so_far(best, homes) and homes.size <= count <= best.course.stages.size
  claim result.size == count and is_best_so_far(best, result)
  claim every stage in 0..homes.size { result[stage] == homes[stage] }
  decreases count - homes.size

  if homes.size == count { return homes }
  stage = homes.size
  from = homes[best.course.stages[stage].previous]
  carried_on(best, extended(best, homes, some_move(best.course, stage, from)), count)
}

spec fn some_move(course: Course, stage: Int, from: LandId) -> LandId {
  require 0 <= stage < course.stages.size
  claim can_move(course, stage, from, result)

  lands = course.stages[stage].lands
  proof cheapest_is_least(course, stage, from, lands.size)
  lands.first_where(to => cost_of(course, stage, from, to) == cheapest(course, stage, from)) else 0
}

spec fn extended(best: Parsimony, homes: [LandId], to: LandId) -> [LandId] {
  require is_best_so_far(best, homes) and homes.size < best.course.stages.size
  require can_move(best.course, homes.size, homes[best.course.stages[homes.size].previous], to)
  claim result == homes + [to] and is_best_so_far(best, result)

  homes + [to]
}

// The first stages of a best history, as far as a stage that's on one of its tied homes.
spec fn leading_to(best: Parsimony, tied: [LandSet], stage: Int, land: LandId) -> [LandId] {
  require is_tied_so_far(best, tied) and 0 <= stage < tied.size and tied[stage][land]
  claim result.size == stage + 1 and is_best_so_far(best, result) and result[stage] == land
  decreases stage

  if stage == 0 { return [land] }
  previous = best.course.stages[stage].previous
  from = origin(best, stage, tied[previous], land, max_lands)
  extended(best, carried_on(best, leading_to(best, tied, previous, from), stage), land)
}

spec fn origin(best: Parsimony, stage: Int, origins: LandSet, to: LandId, count: Int) -> LandId {
  require 0 <= stage < best.course.stages.size and 1 <= count <= max_lands
  require any from in 0..count { origins[from] and can_move(best.course, stage, from, to) }
  claim origins[result] and can_move(best.course, stage, result, to)

  last = count - 1
  if origins[last] and can_move(best.course, stage, last, to) { return last }
  origin(best, stage, origins, to, last)
}

proof fn has_a_history(best: Parsimony, tied: [LandSet], stage: Int, land: LandId) {
  require is_tied_so_far(best, tied) and 0 <= stage < tied.size and tied[stage][land]
  claim any homes: List<LandId> {
    is_history_with(best.course, homes, best.fewest) and homes[stage] == land
  }

  whole = carried_on(best, leading_to(best, tied, stage, land), best.course.stages.size)
  best_histories(best, whole)
}
