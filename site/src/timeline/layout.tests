import ../rules/fixtures { grown }

test "no two forks share a row, and each is between its outer branches" (seeds: List<u8>) {
  tree = grown(seeds, each(500, 6), 3)
  levels = levels_of(tree)
  for fork in tree.forks() {
    children = tree.children(fork)
    expect levels[children[0]] < levels[fork] < levels[children[children.size - 1]]
    for other in tree.forks() {
      expect other == fork or (levels[other] - levels[fork]).abs() >= row_height
    }
  }
}

fn mark_at(x: F64, start: F64, end: F64) -> Mark { Mark { at: Point { x, y: 11.5 }, start, end } }

test "a mark moves only if it's in the way, and along its own branch if it can" {
  fork = Point { x: 100.0, y: 23.0 }
  expect shifts([mark_at(150.0, 100.0, 300.0)], [fork], 300.0) == [0.0]
  expect shifts([mark_at(100.0, 100.0, 300.0)], [fork], 300.0) == [21.0]
  expect shifts([mark_at(101.0, 100.0, 102.0)], [fork], 300.0) == [-22.0]
  expect shifts([mark_at(100.0, 0.0, 300.0)], [Point { ..fork, y: 46.0 }], 300.0) == [0.0]
}

test "marks on one branch keep their order, and stay clear of the species" {
  marks = [mark_at(298.0, 0.0, 300.0), mark_at(299.0, 0.0, 300.0), mark_at(300.0, 0.0, 300.0)]
  expect shifts(marks, [], 300.0) == [-56.0, -36.0, -16.0]
}
