import ./fixtures { square }

test "two lands touch until the gap between them is wider than a coast" {
  // The gap grows by 1 with each step, from nothing at age 20.
  eras = survey([square("West", 0, [(0, 300)]), square("East", 1, [(20, 400), (0, 420)])], 30)
  expect eras.find_where(era => era.touch(0, 1)) == 17
  expect eras[16].is_crossing(0, 1) and not eras[17].is_crossing(1, 0)
}

test "a land joins its neighbors only while it's above the sea" {
  bridge = Land { ..square("Bridge", 2, [(0, 400)]), emerged: 6, sank: 3 }
  eras = survey([square("West", 0, [(0, 300)]), square("East", 1, [(0, 500)]), bridge], 8)
  walkable = List.filled_by(9, age => age).filter(age => not eras[age].is_crossing(0, 1))
  expect walkable == [4, 5, 6]
  expect not eras[5].touch(0, 1) and eras[5].touch(2, 1)
}

test "a move is free just when a search finds a way over dry land" (
  sunk: List<LandId>,
  touching: List<Contact>,
  from: LandId,
) {
  var dry = [true; max_lands]
  for land in sunk { dry[land] = false }

  var reached = Set<Int>.of([from])
  for _ in 0..max_lands {
    for contact in touching {
      if dry[contact.first]
          and dry[contact.second]
          and (reached.has(contact.first) or reached.has(contact.second)) {
        reached.add(contact.first)
        reached.add(contact.second)
      }
    }
  }

  era = Era(dry, touching)
  for to in 0..max_lands { expect era.is_crossing(from, to) == not reached.has(to) }
}
