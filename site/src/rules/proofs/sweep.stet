// Why a period can stand in for its steps. `long` is a course that has a stage for each step, and
// `short` has one for each period. Any short history can be spread over the steps at the same cost,
// by staying put within each period. Any long one can be cut down to where it is at the end of each
// period, at no more cost, since two moves in one geography are never cheaper than one.
part of sweep

// `short` is the same tree as `nodes`, but it has each node's period in place of its age.
spec fn Periods.shorten(self, nodes: [Node], short: [Node]) -> Bool {
  is_tree(nodes) and short.size == nodes.size and every id, node in nodes {
    node.age < @by_age.size and short[id] == Node { ..node, age: @by_age[node.age] }
  }
}

// The finding is right for any dates that are in the same periods as this family's.
spec fn Periods.holds_for(self, finding: Finding, family: Family, fork: Size) -> Bool {
  every other: Family {
    if @agree(family, other) { is_found(finding, other.nodes, @steps, fork) }
  }
}

// They're the same tree, and each node is in the same period in both.
spec fn Periods.agree(self, a: Family, b: Family) -> Bool {
  a.is_same_tree(b) and every id, node in a.nodes {
    node.age < @by_age.size
      and b.nodes[id].age < @by_age.size
      and @by_age[node.age] == @by_age[b.nodes[id].age]
  }
}

// They're the courses of one tree, by steps and by periods.
spec fn Periods.relate(self, long: Course, short: Course) -> Bool {
  long.eras == @steps and short.eras == @eras and @shorten(long.nodes, short.nodes)
}

// The short stage that stands for a long one.
spec fn Periods.short_stage(self, long: Course, short: Course, index: Int) -> Int {
  opaque

  require @relate(long, short) and 0 <= index < long.stages.size

  stage = long.stages[index]
  position(short.nodes, short.ends, stage.node, @by_age[stage.age])
}

// No later stage on this one's branch is in its period.
spec fn Periods.is_last(self, long: Course, index: Int) -> Bool {
  opaque

  require long.eras == @steps and 0 <= index < long.stages.size

  stage = long.stages[index]
  stage.age <= long.nodes[stage.node].age or @by_age[stage.age - 1] != @by_age[stage.age]
}

proof fn stages_match(periods: Periods, long: Course, short: Course, index: Int) {
  require periods.relate(long, short) and 0 <= index < long.stages.size

  spec at = periods.short_stage(long, short, index)
  claim 0 <= at < short.stages.size
  claim short.stages[at].node == long.stages[index].node
  claim short.stages[at].age == periods.by_age[long.stages[index].age]
  claim short.eras[short.stages[at].age] == long.eras[long.stages[index].age]
}

proof fn ends_match(periods: Periods, long: Course, short: Course, node: Size) {
  require periods.relate(long, short) and node < long.nodes.size
  claim periods.short_stage(long, short, long.ends[node]) == short.ends[node]
  claim periods.is_last(long, long.ends[node])

  prove long.ends[node] == long.stage_at(node, long.nodes[node].age)
}

// A long stage either begins the next short one, or carries on from the one before it.
proof fn steps_match(periods: Periods, long: Course, short: Course, index: Int) {
  require periods.relate(long, short) and 1 <= index < long.stages.size

  spec at = periods.short_stage(long, short, index)
  spec previous = long.stages[index].previous
  claim if periods.is_last(long, index - 1) {
    at == periods.short_stage(long, short, index - 1) + 1
      and 0 <= at < short.stages.size
      and short.stages[at].previous == periods.short_stage(long, short, previous)
      and periods.is_last(long, previous)
  } else {
    at == periods.short_stage(long, short, index - 1) and previous == index - 1
  }

  stage = long.stages[index]
  parent = long.nodes[stage.node].parent
  stages_match(periods, long, short, index)
  if stage.age == long.nodes[parent].age { ends_match(periods, long, short, stage.node - 1) }
}

// At the end of each period, the long history is where the short one is.
spec fn Periods.meet(
  self,
  long: Course,
  short: Course,
  by_step: [LandId],
  by_period: [LandId],
) -> Bool {
  @relate(long, short)
    and by_step.size == long.stages.size
    and by_period.size == short.stages.size
    and every index in 0..by_step.size {
      if @is_last(long, index) {
        by_period.get(@short_stage(long, short, index)) == by_step[index]
      }
    }
}

// And it's there for the whole of the period.
spec fn Periods.stay(
  self,
  long: Course,
  short: Course,
  by_step: [LandId],
  by_period: [LandId],
) -> Bool {
  @relate(long, short) and by_step.size == long.stages.size and every index in 0..by_step.size {
    by_period.get(@short_stage(long, short, index)) == by_step[index]
  }
}

// The short history's crossings, if it went straight to where the long one is at this stage.
spec fn Periods.cost_to(
  self,
  long: Course,
  short: Course,
  by_period: [LandId],
  index: Int,
  land: LandId,
) -> Int {
  require @relate(long, short)
    and by_period.size == short.stages.size
    and 0 <= index < long.stages.size

  proof stages_match(self, long, short, index)

  at = @short_stage(long, short, index)
  if at == 0 { return 0 }
  crossings(short, by_period, at) + short.toll(at, by_period[short.stages[at].previous], land)
}

proof fn costs_so_far(
  periods: Periods,
  long: Course,
  short: Course,
  by_step: [LandId],
  by_period: [LandId],
  index: Int,
) {
  require periods.meet(long, short, by_step, by_period) and 0 <= index < long.stages.size

  spec direct = periods.cost_to(long, short, by_period, index, by_step[index])
  claim crossings(long, by_step, index + 1) >= direct
  claim if periods.stay(long, short, by_step, by_period) {
    crossings(long, by_step, index + 1) == direct
  }

  decreases index

  ends_match(periods, long, short, 0)
  if index > 0 {
    previous = long.stages[index].previous
    costs_so_far(periods, long, short, by_step, by_period, index - 1)
    stages_match(periods, long, short, index)
    steps_match(periods, long, short, index)
    at = periods.short_stage(long, short, index)
    if not periods.is_last(long, index - 1) {
      // Going by way of another land is never cheaper than going straight there.
      from = by_period[short.stages[at].previous]
      prove short.toll(at, from, by_step[index])
        <= short.toll(at, from, by_step[previous])
          + short.toll(at, by_step[previous], by_step[index])
    }
  }
}

proof fn costs_in_all(
  periods: Periods,
  long: Course,
  short: Course,
  by_step: [LandId],
  by_period: [LandId],
) {
  require periods.meet(long, short, by_step, by_period)

  spec (long_cost, short_cost) =
    (crossings(long, by_step, by_step.size), crossings(short, by_period, by_period.size))
  claim long_cost >= short_cost
  claim if periods.stay(long, short, by_step, by_period) { long_cost == short_cost }

  ends_match(periods, long, short, long.nodes.size - 1)
  costs_so_far(periods, long, short, by_step, by_period, long.stages.size - 1)
}

// The first `count` stages of the long history that stays put within each period.
spec fn Periods.spread(
  self,
  long: Course,
  short: Course,
  by_period: [LandId],
  count: Int,
) -> [LandId] {
  require @relate(long, short) and is_history(short, by_period) and 0 <= count <= long.stages.size
  claim result.size == count
  claim every index in 0..count {
    by_period.get(@short_stage(long, short, index)) == result[index]
      and long.stages[index].lands.has(result[index])
  }

  if count == 0 { return [] }
  proof stages_match(self, long, short, count - 1)
  land = by_period[@short_stage(long, short, count - 1)]
  prove long.stages[count - 1].lands.has(land)
  @spread(long, short, by_period, count - 1) + [land]
}

// The youngest age in a period, looking forward from `age`, though no further than `least`.
spec fn Periods.last_step(self, period: Int, least: Int, age: Int) -> Int {
  require 0 <= least <= age < @by_age.size and @by_age[least] <= period <= @by_age[age]
  claim least <= result <= age and @by_age[result] == period
  claim result == least or @by_age[result - 1] < period
  decreases age

  if age == least or @by_age[age - 1] < period { age } else { @last_step(period, least, age - 1) }
}

// The last of the long stages that a short one stands for.
spec fn Periods.long_stage(self, long: Course, short: Course, at: Int) -> Int {
  opaque

  require @relate(long, short) and 0 <= at < short.stages.size
  claim 0 <= result < long.stages.size and @short_stage(long, short, result) == at
  claim every land in long.stages[result].lands { short.stages[at].lands.has(land) }
  claim every index in 0..long.stages.size {
    if @is_last(long, index) and @short_stage(long, short, index) == at { index == result }
  } by {
    stages_match(self, long, short, index)
    unfold @is_last(long, index)
  }

  stage = short.stages[at]
  node = long.nodes[stage.node]
  age = @last_step(stage.age, node.age, long.nodes[node.parent].age)
  prove spans(long.nodes, stage.node, age)
  found = position(long.nodes, long.ends, stage.node, age)
  proof stages_match(self, long, short, found)
  found
}

// The first `count` stages of the short history that has just the end of each period.
spec fn Periods.cut_down(
  self,
  long: Course,
  short: Course,
  by_step: [LandId],
  count: Int,
) -> [LandId] {
  require @relate(long, short) and is_history(long, by_step) and 0 <= count <= short.stages.size
  claim result.size == count
  claim every at in 0..count { result[at] == by_step[@long_stage(long, short, at)] }

  if count == 0 { return [] }
  @cut_down(long, short, by_step, count - 1) + [by_step[@long_stage(long, short, count - 1)]]
}

proof fn has_a_short_history(
  periods: Periods,
  long: Course,
  short: Course,
  by_step: [LandId],
  fork: Size,
) {
  require periods.relate(long, short) and is_history(long, by_step) and fork < long.nodes.size
  claim any homes: List<LandId> {
    is_history(short, homes)
      and crossings(short, homes, homes.size) <= crossings(long, by_step, by_step.size)
      and homes[short.ends[fork]] == by_step[long.ends[fork]]
  }

  by_period = periods.cut_down(long, short, by_step, short.stages.size)
  prove is_history(short, by_period)
  prove every index in 0..by_step.size {
    if periods.is_last(long, index) {
      by_period.get(periods.short_stage(long, short, index)) == by_step[index]
    }
  } by {
    stages_match(periods, long, short, index)
  }

  costs_in_all(periods, long, short, by_step, by_period)
  ends_match(periods, long, short, fork)
}

proof fn has_a_long_history(
  periods: Periods,
  long: Course,
  short: Course,
  by_period: [LandId],
  fork: Size,
) {
  require periods.relate(long, short) and is_history(short, by_period) and fork < long.nodes.size
  claim any homes: List<LandId> {
    is_history_with(long, homes, crossings(short, by_period, by_period.size))
      and homes[long.ends[fork]] == by_period[short.ends[fork]]
  }

  by_step = periods.spread(long, short, by_period, long.stages.size)
  costs_in_all(periods, long, short, by_step, by_period)
  ends_match(periods, long, short, fork)
}

proof fn best_is_the_same(
  periods: Periods,
  long: Course,
  short: Course,
  total: Int,
  fork: Size,
  lands: [LandId],
) {
  require periods.relate(long, short) and is_best(short, total, fork, lands)
  claim is_best(long, total, fork, lands)

  prove every homes: List<LandId> {
    if is_history(long, homes) {
      crossings(long, homes, homes.size) >= total
        and (crossings(long, homes, homes.size) > total or lands.has(homes[long.ends[fork]]))
    }
  } by {
    has_a_short_history(periods, long, short, homes, fork)
  }

  prove every by_period: List<LandId> {
    if is_history_with(short, by_period, total) {
      any homes: List<LandId> {
        is_history_with(long, homes, total)
          and homes[long.ends[fork]] == by_period[short.ends[fork]]
      }
    }
  } by {
    has_a_long_history(periods, long, short, by_period, fork)
  }
}

proof fn room_is_the_same(periods: Periods, nodes: [Node], short: [Node]) {
  require periods.shorten(nodes, short)
  claim has_room(nodes, periods.steps) == has_room(short, periods.eras)

  if has_room(short, periods.eras) {
    prove every id in 0..nodes.size {
      every age in nodes[id].age..nodes[0].age + 1 {
        any land: LandId { may_live(nodes[id], age, periods.steps[age], land) }
      }
    } by {
      period = periods.by_age[age]
      prove any land: LandId { may_live(short[id], period, periods.eras[period], land) }
    }
  }

  if has_room(nodes, periods.steps) {
    prove every id in 0..nodes.size {
      every period in short[id].age..short[0].age + 1 {
        any land: LandId { may_live(short[id], period, periods.eras[period], land) }
      }
    } by {
      root_is_oldest(nodes, id)
      age = periods.last_step(period, nodes[id].age, nodes[0].age)
      prove any land: LandId { may_live(nodes[id], age, periods.steps[age], land) }
    }
  }
}

proof fn root_is_oldest(nodes: [Node], id: Size) {
  require is_tree(nodes) and id < nodes.size
  claim nodes[id].age <= nodes[0].age
  decreases id

  if id > 0 { root_is_oldest(nodes, nodes[id].parent) }
}

// There's only one way to push the other forks least, so the tree that was tried is the one that
// the page would make.
proof fn foretells(
  periods: Periods,
  finding: Finding,
  family: Family,
  tried: Family,
  fork: Size,
  date: Int,
) {
  require 1 <= periods.steps.size <= max_age + 1
  require is_redated(family, tried, fork, date, periods.steps.size - 1)
  require tried.nodes[fork].age == date and periods.holds_for(finding, tried, fork)
  claim is_foretold(finding, family, fork, periods.steps, date)

  prove every id in 0..tried.nodes.size { tried.nodes[id].age <= tried.root_age() } by {
    root_is_oldest(tried.nodes, id)
  }
}
