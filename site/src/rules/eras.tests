import random
import ../examples/tracks { track }
import ./fixtures { square }
import ./lands { Coast, Corner, Drift, Keyframe }

test "two lands touch until the gap between them is wider than a coast" {
  // The gap grows by 1 with each step, from nothing at age 20.
  eras = survey([square("West", 0, [(0, 300)]), square("East", 1, [(20, 400), (0, 420)])], 30)
  expect eras.find_where(era => era.touch(0, 1)) == 17
  expect eras[16].is_crossing(0, 1) and not eras[17].is_crossing(1, 0)
}

test "two lands whose coasts just meet stay in touch as they drift together" {
  west = square("West", 0, [(0, 159), (40, 492)])
  east = square("East", 1, [(0, 262), (40, 595)])
  expect survey([west, east], 40).count(era => era.touch(0, 1)) == 41
}

test "lands that keep their gap always touch or never do, wherever they drift" (
  from: (u8, u8),
  to: (u8, u8),
  quarter_turns: (i8, i8),
) {
  gap = each(2, 3, 4)
  (across, down) = each((100 + gap, 0), (100 + gap, 37), (-61, 100 + gap))
  pair = [(0, 0, quarter_turns.0), (across, down, quarter_turns.1)].map(((x, y, quarters)) => {
    turn = 90 * (Int(quarters) % 9)
    drift = track([
      (0, 100 + x + Int(from.0), y + Int(from.1), turn),
      (13, 100 + x + 3 * Int(to.0), y + 2 * Int(to.1), turn),
    ])

    Land { ..square("Square", 0, [(0, 0)]), drift }
  })

  for era in survey(pair, 13) { expect era.touch(0, 1) == (gap <= 3) }
}

test "a land joins its neighbors only while it's above the sea" {
  bridge = Land { ..square("Bridge", 2, [(0, 400)]), emerged: 6, sank: 3 }
  eras = survey([square("West", 0, [(0, 300)]), square("East", 1, [(0, 500)]), bridge], 8)
  walkable = List.filled_by(9, age => age).filter(age => not eras[age].is_crossing(0, 1))
  expect walkable == [4, 5, 6]
  expect not eras[5].touch(0, 1) and eras[5].touch(2, 1)
}

test "a move is free just when a search finds a way over dry land" (
  sunk: List<LandId>,
  touching: List<Contact>,
  from: LandId,
) {
  var dry = [true; max_lands]
  for land in sunk { dry[land] = false }

  var reached = Set<Int>.of([from])
  for _ in 0..max_lands {
    for contact in touching {
      if dry[contact.first]
          and dry[contact.second]
          and (reached.has(contact.first) or reached.has(contact.second)) {
        reached.add(contact.first)
        reached.add(contact.second)
      }
    }
  }

  era = Era(dry, touching)
  for to in 0..max_lands { expect era.is_crossing(from, to) == not reached.has(to) }
}

// A plain model of contact, which shares no geometry with the code. A land is a comb: a row of bars
// of different lengths, with bays between the longer ones. The gap between two lands is then the
// least between any two bars, and needs no coasts at all.
data Comb { bar_width: Int, lengths: List<Int>, stops: List<Keyframe> }

// A bar's middle, the directions of its sides, and half of its width and length.
data Bar { x: F64, y: F64, cos: F64, sin: F64, half_width: F64, half_length: F64 }

const comb_span = 24

fn Comb.random(edit rng: random.Rng, bar_width: Int) -> Comb {
  lengths = List.filled_by(1 + rng.below(5), _ => bar_width * (1 + rng.below(5)))
  stops = List.filled_by(1 + rng.below(3), i => Keyframe {
    age: 8 * i + rng.below(8),
    x: F64(420 + rng.below(160)),
    y: F64(320 + rng.below(160)),
    turn: F64(rng.below(1441) - 720),
  })

  Comb { bar_width, lengths, stops }
}

// The comb's back lies along the x axis, and its first bar starts two bars to the left.
fn Comb.edge(self, bar: Int) -> Int { (bar - 2) * @bar_width }

fn Comb.land(self, is_clockwise: Bool) -> Land {
  var corners: List<Corner> = [(@edge(0), 0)]
  for bar, length in @lengths {
    corners.extend([(@edge(bar), length), (@edge(bar + 1), length)])
  }

  corners.push((@edge(@lengths.size), 0))
  if is_clockwise { corners.reverse() }
  var drift = Drift(@stops[0])
  for stop in @stops { drift.set(stop) }
  Land { name: "Comb", color: 0, coast: Coast.of(corners) else panic("it's small"), drift }
}

// Adds up the share of each leg of the drift that lies between today and this age.
fn Comb.part_at(self, age: Int, part: fn(Keyframe) -> F64) -> F64 {
  var value = part(@stops[0])
  for i in 1..@stops.size {
    (from, to) = (@stops[i - 1], @stops[i])
    steps = age.clamp(from.age, to.age) - from.age
    value += (part(to) - part(from)) * F64(steps) / F64(to.age - from.age)
  }

  value
}

fn Comb.bars_at(self, age: Int) -> List<Bar> {
  angle = @part_at(age, stop => stop.turn) * 3.141592653589793 / 180.0
  (cos, sin) = (angle.cos(), angle.sin())
  List.filled_by(@lengths.size, bar => {
    (half_width, half_length) = (F64(@bar_width) / 2.0, F64(@lengths[bar]) / 2.0)
    across = F64(@edge(bar)) + half_width
    x = @part_at(age, stop => stop.x) + across * cos - half_length * sin
    y = @part_at(age, stop => stop.y) + across * sin + half_length * cos
    Bar { x, y, cos, sin, half_width, half_length }
  })
}

// Where a point is, measured along this bar's own sides.
fn Bar.sees(self, x: F64, y: F64) -> (F64, F64) {
  ((x - @x) * @cos + (y - @y) * @sin, (y - @y) * @cos - (x - @x) * @sin)
}

fn Bar.distance_to(self, x: F64, y: F64) -> F64 {
  (across, along) = @sees(x, y)
  max(across.abs() - @half_width, 0.0).hypot(max(along.abs() - @half_length, 0.0))
}

fn Bar.corners(self) -> List<(F64, F64)> {
  [(-1.0, -1.0), (-1.0, 1.0), (1.0, -1.0), (1.0, 1.0)].map(
    ((a, b)) => (
      @x + a * @half_width * @cos - b * @half_length * @sin,
      @y + a * @half_width * @sin + b * @half_length * @cos,
    )
  )
}

// Whether the other bar is wholly beyond one of this one's sides.
fn Bar.is_clear_of(self, other: Bar) -> Bool {
  seen = other.corners().map(((x, y)) => @sees(x, y))
  [-1.0, 1.0].any(
    sign => seen.all(it => sign * it.0 > @half_width) or seen.all(it => sign * it.1 > @half_length)
  )
}

fn gap_between(a: Bar, b: Bar) -> F64 {
  if not a.is_clear_of(b) and not b.is_clear_of(a) { return 0.0 }
  distances = a.corners().map(((x, y)) => b.distance_to(x, y))
    + b.corners().map(((x, y)) => a.distance_to(x, y))
  distances.min() else panic("a bar has corners")
}

// Compares a survey of three combs with the model, and returns every gap. The third is an islet,
// which fits in a bay or wholly inside another land.
fn checked_gaps(seed: u32) -> List<F64> {
  var rng = random.new(seed)
  var combs = [30, 12, 2].map(width => Comb.random(edit rng, width))
  rng.shuffle(edit combs)
  lands = combs.map(comb => comb.land(rng.below(2) == 0))
  var gaps = List<F64>()
  for age, era in survey(lands, comb_span) {
    for (first, second) in [(0, 1), (0, 2), (1, 2)] {
      (ours, theirs) = (combs[first].bars_at(age), combs[second].bars_at(age))
      gap = ours.flat_map(a => theirs.map(b => gap_between(a, b))).min() else panic("it has bars")
      gaps.push(gap)

      // Coasts are 3 wide, so they meet at just that gap, however the model's own sums round.
      expect era.touch(first, second) == (gap < 3.0 + 1e-9)
    }

    for (contact, point) in meetings(lands, age) {
      for land in [contact.first, contact.second] {
        expect combs[land].bars_at(age).any(bar => bar.distance_to(point.x, point.y) < 3.0 + 1e-9)
      }
    }
  }

  gaps
}

test "lands with bays, which drift and turn, touch just when the model says so" (seed: u32) {
  _ = checked_gaps(seed)
}

test "those lands often overlap, often only just touch, and often only just miss" {
  gaps = List.filled_by(60, seed => u32(seed)).flat_map(seed => checked_gaps(seed))
  expect gaps.count(gap => gap == 0.0) > 300
  expect gaps.count(gap => 0.0 < gap < 3.0) > 30 and gaps.count(gap => 3.0 < gap < 6.0) > 30
}
