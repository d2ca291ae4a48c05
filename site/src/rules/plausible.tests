import ./ages { Range }
import ./fixtures { every_dating, grown, pair, ranged, trio }

test "a fork has no room if an ancestor can't be a step older" {
  expect find_squeeze(ranged(pair(), [("Root", 51, 20)]).family) is none
  expect find_squeeze(ranged(pair(), [("Root", 50, 20)]).family)
    == Squeeze { fork: 1, ancestor: Ancestor { fork: 0, generations: 1 } }
  expect find_squeeze(ranged(pair(), [("Y", 90, 70)]).family)
    == Squeeze { fork: 4, ancestor: Ancestor { fork: 0, generations: 1 } }
}

test "a fork can't split today, though no ancestor is in its way" {
  expect find_squeeze(ranged(pair(), [("Y", 0, 0)]).family) == Squeeze { fork: 4, ancestor: none }
}

test "the ancestor that's named is the one whose own dates are in the way" {
  // The forks are the root, one at 25 and one at 20.
  chain = trio(30, 20, [0, 0, 0]).with_relative(1, "d", 50) else panic("there's room")
  family = chain.with_range(0, Range.between(0, 21)).with_range(1, Range.between(0, 50))
  expect find_squeeze(family) == Squeeze { fork: 2, ancestor: Ancestor { fork: 0, generations: 2 } }
}

type RangeEnd = Int where 0 <= it <= 7

test "a fork is named just when no dating is plausible" (
  seeds: [u8; 2],
  ranges: [(RangeEnd, RangeEnd)?; 4],
) {
  var family = grown(seeds, 7, 3)
  for i, fork in family.forks() {
    family = family.with_range(fork, ranges[i].map(((a, b)) => Range.between(a, b)))
  }

  found = find_squeeze(family)
  expect (found is none) == (every_dating(family).size > 0)

  // The forks that are named leave no room by themselves, however free the others are.
  squeeze = found else return
  (fork, ancestor) = (squeeze.fork, squeeze.ancestor?.fork else squeeze.fork)
  expect family.forks().has(fork) and family.is_within(fork, ancestor)
  for other in family.forks() {
    if other != fork and other != ancestor {
      family = family.with_range(other, Range.between(0, 10))
    }
  }

  expect every_dating(family).is_empty()
}
