// Finds the histories that have the fewest sea crossings, by Sankoff's method. It counts from the
// species back to the root, and then follows the best moves forward.
import ./course { Course }
import ./lands { LandId, max_lands }

part proofs/parsimony

type Counts = [Int; max_lands]
pub type LandSet = [Bool; max_lands]

// A history puts every stage on one of the lands where it may live.
pub spec fn is_history(course: Course, homes: [LandId]) -> Bool {
  homes.size == course.stages.size
    and every stage in 0..homes.size { course.stages[stage].lands.has(homes[stage]) }
}

// The sea crossings that a history makes in its first `count` stages.
pub spec fn crossings(course: Course, homes: [LandId], count: Int) -> Int {
  require count <= homes.size and homes.size == course.stages.size

  if count <= 1 { return 0 }
  stage = count - 1
  crossings(course, homes, stage)
    + course.toll(stage, homes[course.stages[stage].previous], homes[stage])
}

pub spec fn is_history_with(course: Course, homes: [LandId], total: Int) -> Bool {
  is_history(course, homes) and crossings(course, homes, homes.size) == total
}

pub type Parsimony {
  pub readonly course: Course,
  // The fewest crossings that are still to come after each stage, if it's on each land.
  after: List<Counts>,
  // The same from just before each stage, if the previous one is on each land.
  before: List<Counts>,
  pub readonly fewest: Int,
}
  claim @after.size == @course.stages.size and @before.size == @course.stages.size
  claim is_counted(@course, @after, @before, 1)
  claim every land in @course.stages[0].lands { @fewest <= @after[0][land] }
  claim any land in @course.stages[0].lands { @fewest == @after[0][land] }

pub fn Parsimony.new(take course: Course) -> Parsimony {
  claim identical(result.course, old course)

  var after = List.filled(course.stages.size, [0; max_lands])
  var before = List.filled(course.stages.size, [0; max_lands])
  for stage in reverse 1..course.stages.size {
    invariant is_counted(course, after, before, stage)

    before[stage] = least_by_origin(course, stage, after[stage])
    previous = course.stages[stage].previous
    after[previous] = added(after[previous], before[stage])
  }

  fewest = course.stages[0].lands.map(land => after[0][land]).min() else panic("a stage has a land")
  Parsimony { course, after, before, fewest }
}

// Some history has `fewest` crossings, and none has fewer.
pub proof fn fewest_is_least(best: Parsimony) {
  claim any homes: List<LandId> { is_history_with(best.course, homes, best.fewest) }
  claim every homes: List<LandId> {
    if is_history(best.course, homes) { crossings(best.course, homes, homes.size) >= best.fewest }
  } by {
    best_histories(best, homes)
  }

  start = best.course.stages[0].lands.first_where(land => best.after[0][land] == best.fewest) else 0
  best_histories(best, carried_on(best, [start], best.course.stages.size))
}

fn least_by_origin(course: Course, stage: Size, after: Counts) -> Counts {
  proved require stage < course.stages.size
  proved require every land in 0..max_lands {
    after[land] == to_come(course, stage, land, stage + 1)
  }

  claim every from in 0..max_lands { result[from] == cheapest(course, stage, from) }

  var least = [0; max_lands]
  for from in 0..max_lands { least[from] = least_from(course, stage, from, after) }
  least
}

fn least_from(course: Course, stage: Size, from: LandId, after: Counts) -> Int {
  proved require stage < course.stages.size
  proved require every land in 0..max_lands {
    after[land] == to_come(course, stage, land, stage + 1)
  }

  claim result == cheapest(course, stage, from)

  lands = course.stages[stage].lands
  var least = course.toll(stage, from, lands[0]) + after[lands[0]]
  for at in 1..lands.size {
    least = min(least, course.toll(stage, from, lands[at]) + after[lands[at]])
  }

  least
}

fn added(first: Counts, second: Counts) -> Counts {
  claim every land in 0..max_lands { result[land] == first[land] + second[land] }

  var sum = first
  for land in 0..max_lands { sum[land] += second[land] }
  sum
}

pub fn Parsimony.is_best_start(self, land: LandId) -> Bool { @after[0][land] == @fewest }

// Whether a lineage on `from` loses nothing by being on `to` at this stage.
pub fn Parsimony.is_best_move(self, stage: Size, from: LandId, to: LandId) -> Bool {
  require stage < @course.stages.size

  @course.toll(stage, from, to) + @after[stage][to] == @before[stage][from]
}

// One of the best histories, as a land for each stage. Where several tie, it takes the move that
// has the lowest `rank(stage, from, to)`. At the root, `from` is `to`.
pub fn Parsimony.history(self, rank: pure fn(Size, LandId, LandId) -> Int) -> List<LandId> {
  claim is_history_with(@course, result, @fewest)

  // No history has fewer crossings.
  claim every other: List<LandId> {
    if is_history(@course, other) {
      crossings(@course, other, other.size) >= crossings(@course, result, result.size)
    }
  } by {
    best_histories(self, other)
  }

  starts = @course.stages[0].lands.filter(land => @is_best_start(land))
  var homes: List<LandId> = [
    starts.min_by(land => rank(0, land, land)) else panic("some start is best"),
  ]
  for stage in 1..@course.stages.size {
    invariant homes.size == stage and is_best_so_far(self, homes)

    from = homes[@course.stages[stage].previous]
    moves = @course.stages[stage].lands.filter(to => @is_best_move(stage, from, to))
    homes.push(moves.min_by(to => rank(stage, from, to)) else panic("some move is best"))
  }

  proof best_histories(self, homes)
  homes
}

// For each stage, the lands that it's on in any of the best histories.
pub fn Parsimony.tied_homes(self) -> List<LandSet> {
  claim result.size == @course.stages.size

  // Every home in every best history is there.
  claim every homes: List<LandId> {
    if is_history_with(@course, homes, @fewest) {
      every stage in 0..homes.size { result[stage][homes[stage]] }
    }
  } by {
    none_is_missed(self, result, homes)
  }

  // And nothing else is.
  claim every stage in 0..result.size {
    every land: LandId {
      if result[stage][land] {
        any homes: List<LandId> {
          is_history_with(@course, homes, @fewest) and homes[stage] == land
        }
      }
    }
  } by {
    has_a_history(self, result, stage, land)
  }

  var tied: List<LandSet> = [@best_starts()]
  for stage in 1..@course.stages.size {
    // Each stage so far has just the lands that a best move reaches from the stage before.
    invariant tied.size == stage and is_tied_so_far(self, tied)

    tied.push(@best_arrivals(stage, tied[@course.stages[stage].previous]))
  }

  tied
}

fn Parsimony.best_starts(self) -> LandSet {
  claim every land: LandId { result[land] == can_start(self, land) }

  var starts = [false; max_lands]
  for land in @course.stages[0].lands { starts[land] = @is_best_start(land) }
  starts
}

fn Parsimony.best_arrivals(self, stage: Size, origins: LandSet) -> LandSet {
  proved require 1 <= stage < @course.stages.size
  claim every to: LandId { result[to] == can_arrive(self, stage, origins, to) }

  var arrivals = [false; max_lands]
  for to in @course.stages[stage].lands {
    for from in 0..max_lands {
      // Without this, the proof takes a long search.
      invariant every land: LandId {
        if arrivals[land] { can_arrive(self, stage, origins, land) }
      }

      if origins[from] and @is_best_move(stage, from, to) { arrivals[to] = true }
    }
  }

  arrivals
}
