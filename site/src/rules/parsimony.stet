// Finds the histories that have the fewest sea crossings, by Sankoff's method. It counts from the
// species back to the root, and then follows the best moves forward.
import ./course { Course }
import ./lands { LandId, max_lands }

type Counts = [Int; max_lands]
pub type LandSet = [Bool; max_lands]

pub type Parsimony {
  pub readonly course: Course,
  // The fewest crossings that are still to come after each stage, if it's on each land.
  after: List<Counts>,
  // The same from just before each stage, if the previous one is on each land.
  before: List<Counts>,
  pub readonly fewest: Int,
}

pub fn Parsimony.new(take course: Course) -> Parsimony {
  var after = List.filled(course.stages.size, [0; max_lands])
  var before = List.filled(course.stages.size, [0; max_lands])
  for stage in reverse 1..course.stages.size {
    before[stage] = least_by_origin(course, stage, after[stage])
    previous = course.stages[stage].previous
    after[previous] = added(after[previous], before[stage])
  }

  fewest = course.stages[0].lands.map(land => after[0][land]).min() else panic("a stage has a land")
  Parsimony { course, after, before, fewest }
}

fn least_by_origin(course: Course, stage: Size, after: Counts) -> Counts {
  var least = [0; max_lands]
  for from in 0..max_lands { least[from] = least_from(course, stage, from, after) }
  least
}

fn least_from(course: Course, stage: Size, from: LandId, after: Counts) -> Int {
  lands = course.stages[stage].lands
  var least = course.toll(stage, from, lands[0]) + after[lands[0]]
  for at in 1..lands.size {
    least = min(least, course.toll(stage, from, lands[at]) + after[lands[at]])
  }

  least
}

fn added(first: Counts, second: Counts) -> Counts {
  var sum = first
  for land in 0..max_lands { sum[land] += second[land] }
  sum
}

pub fn Parsimony.is_best_start(self, land: LandId) -> Bool { @after[0][land] == @fewest }

// Whether a lineage on `from` loses nothing by being on `to` at this stage.
pub fn Parsimony.is_best_move(self, stage: Size, from: LandId, to: LandId) -> Bool {
  require stage < @course.stages.size

  @course.toll(stage, from, to) + @after[stage][to] == @before[stage][from]
}

// One of the best histories, as a land for each stage. Where several tie, it takes the move that
// has the lowest `rank(stage, from, to)`. At the root, `from` is `to`.
pub fn Parsimony.history(self, rank: pure fn(Size, LandId, LandId) -> Int) -> List<LandId> {
  starts = @course.stages[0].lands.filter(land => @is_best_start(land))
  var homes: List<LandId> = [
    starts.min_by(land => rank(0, land, land)) else panic("some start is best"),
  ]
  for stage in 1..@course.stages.size {
    from = homes[@course.stages[stage].previous]
    moves = @course.stages[stage].lands.filter(to => @is_best_move(stage, from, to))
    homes.push(moves.min_by(to => rank(stage, from, to)) else panic("some move is best"))
  }

  homes
}

// For each stage, the lands that it's on in any of the best histories.
pub fn Parsimony.tied_homes(self) -> List<LandSet> {
  var tied: List<LandSet> = [@best_starts()]
  for stage in 1..@course.stages.size {
    tied.push(@best_arrivals(stage, tied[@course.stages[stage].previous]))
  }

  tied
}

fn Parsimony.best_starts(self) -> LandSet {
  var starts = [false; max_lands]
  for land in @course.stages[0].lands { starts[land] = @is_best_start(land) }
  starts
}

fn Parsimony.best_arrivals(self, stage: Size, origins: LandSet) -> LandSet {
  var arrivals = [false; max_lands]
  for to in @course.stages[stage].lands {
    for from in 0..max_lands {
      if origins[from] and @is_best_move(stage, from, to) { arrivals[to] = true }
    }
  }

  arrivals
}
