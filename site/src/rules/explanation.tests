import random
import ./eras { survey }
import ./fixtures { grown, parted, square, study_of }
import ./lands { Land }
import ./study { Entries, Study }

fn explained(study: Study, pin: Pin? = none) -> Explanation {
  places = study.lands.map(land => land.drift.pose_at(0.0).center)
  explain(study.family, survey(study.lands, study.span), pin: pin, places: places)
}

test "a lineage that rides apart walks once, while the lands still touch" {
  expect explained(parted(30, 26, [0, 1, 0])).moves()
    == [Move { node: 3, from: 0, to: 1, is_crossing: false, age: 20, oldest: 26, youngest: 20 }]
}

test "a crossing can be at any time since the split, once there's land to reach" {
  expect explained(parted(30, 16, [0, 1, 0])).moves()
    == [Move { node: 3, from: 0, to: 1, is_crossing: true, age: 8, oldest: 16, youngest: 0 }]
  expect explained(parted(30, 26, [0, 2, 0])).moves()
    == [Move { node: 3, from: 0, to: 2, is_crossing: true, age: 10, oldest: 10, youngest: 0 }]
}

test "a lineage that walks through a third land is shown on it" {
  lands = [
    square("West", 0, [(0, 200)]),
    square("East", 1, [(0, 400)]),
    square("Bridge", 2, [(0, 300)]),
  ]
  shown = explained(study_of(Entries { ..parted(30, 20, [0, 1, 0]).entries(), lands }))
  expect shown.crossings == 0
  expect shown.moves().map(move => "{move.from} to {move.to}") == ["0 to 2", "2 to 1"]
}

test "among histories that tie, the one with the shortest voyages is shown" {
  shown = explained(parted(8, 4, [1, 2, 0]))
  expect shown.tied_at(1, 4) == [0, 1, 2] and shown.home_at(1, 4) == 1
}

test "a pin chooses among the histories that tie, and never a worse one" {
  study = parted(8, 4, [0, 0, 1])
  expect explained(study).tied_at(0, 8) == [0, 1]
  expect explained(study, pin: Pin { node: 0, land: 0 }).home_at(0, 8) == 0
  expect explained(study, pin: Pin { node: 0, land: 1 }).home_at(0, 8) == 1
  expect explained(study, pin: Pin { node: 1, land: 1 }).home_at(1, 4) == 0
}

test "the moves add up to the count, and lead each species to its home" (seeds: [u8; 6], pick: u8) {
  study = study_of(Entries { ..parted(2, 1, [0, 0, 0]).entries(), family: grown(seeds, 40, 3) })
  (nodes, eras) = (study.family.nodes, survey(study.lands, study.span))
  pinned = Int(pick) % nodes.size
  for land in explained(study).tied_at(pinned, nodes[pinned].age) {
    shown = explained(study, pin: Pin { node: pinned, land })
    expect shown.home_at(pinned, nodes[pinned].age) == land
    expect shown.moves().count(move => move.is_crossing) == shown.crossings
    for id in 1..nodes.size {
      var place = shown.home_at(nodes[id].parent, nodes[nodes[id].parent].age)
      for move in shown.moves().filter(move => move.node == id) {
        expect move.from == place and move.youngest <= move.age <= move.oldest
        for age in move.youngest..=move.oldest {
          expect study.lands[move.to].is_dry(age)
            and eras[age].touch(move.from, move.to) != move.is_crossing
        }

        place = move.to
      }

      expect place == shown.home_at(id, nodes[id].age) and place == (nodes[id].home else place)
    }
  }
}

// The shown history, but with this move made at another age. It's none if the lineage would then be
// on a land where it can't live, if another move is in the way, or if it would cost something else.
fn retimed(shown: Explanation, move: Move, age: Int) -> List<LandId>? {
  var homes = copy shown.homes
  for other in shown.moves() {
    if other != move
        and other.node == move.node
        and min(age, move.age) <= other.age <= max(age, move.age) {
      return none
    }
  }

  for i, stage in shown.course.stages {
    if stage.node != move.node or not (min(age, move.age) <= stage.age <= max(age, move.age)) {
      continue
    }

    homes[i] = if stage.age > age { move.from } else { move.to }
    if not stage.lands.has(homes[i]) { return none }
  }

  var count = 0
  for i, stage in shown.course.stages {
    if shown.course.eras[stage.age].is_crossing(homes[stage.previous], homes[i]) { count += 1 }
  }

  if count == shown.crossings { homes } else { none }
}

// Four lands that come and go over 12 steps. The first three are dry today.
fn random_lands(edit rng: random.Rng) -> List<Land> {
  List.filled_by(4, id => {
    track = [0, 5, 10].map(age => (Age(age), 100 + 90 * rng.below(6)))
    emerged: Age? = if id == 0 { none } else { 5 + rng.below(8) }
    Land { ..square("L{id}", id, track), emerged, sank: if id == 3 { rng.below(5) } else { none } }
  })
}

test "a species with no home needs as many crossings as it would with its best one" (seed: u32) {
  var rng = random.new(seed)
  var lands = random_lands(edit rng)

  // Only the land that sinks is there at first, so a lineage may have to leave it.
  lands[0].emerged = 5
  lands[3].emerged = none
  (family, eras) = (grown(rng.bytes(3), 12, 3), survey(lands, 12))
  species = family.species_of(0)[rng.below(family.species_count())]
  homes: List<LandId?> = [none, 0, 1, 2]
  counts = homes.map(home => {
    explain(
      family.rehomed((id, present) => if id == species { home } else { present }),
      eras,
    ).crossings
  })

  expect counts[0] == counts[1..].min()
}

test "a move's dates run as far each way as it could be made with no other change" (seed: u32) {
  var rng = random.new(seed)
  lands = random_lands(edit rng)
  family = grown(rng.bytes(3), 12, 3)
  shown = explain(family, survey(lands, 12))
  for move in shown.moves() {
    for age in move.youngest - 1..=move.oldest + 1 {
      could_move = spans(family.nodes, move.node, age) and retimed(shown, move, age) is not none
      expect could_move == (move.youngest <= age <= move.oldest)
    }
  }
}
