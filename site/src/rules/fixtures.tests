// Small made-up worlds, for the tests of the rules and of the page.
import ./ages { Age, Range }
import ./eras { Contact, Era }
import ./family { Family, Node }
import ./lands { Drift, Keyframe, Land, LandId, max_lands }
import ./study { Entries, Study }

// A square that's 100 wide, and moves east or west. `track` gives its middle's x at some ages.
pub fn square(name: Str, color: LandId, track: [(Age, Int)], y: Int = 400) -> Land {
  var drift = Drift(Keyframe { age: track[0].0, x: F64(track[0].1), y: F64(y) })
  for (age, x) in track { drift.set(Keyframe { age, x: F64(x), y: F64(y) }) }
  Land { name, color, coast: [(-50, -50), (50, -50), (50, 50), (-50, 50)], drift }
}

// The tree ((a, b), c), whose nodes are the root, the fork of a and b, and then a, b and c.
pub fn trio(root_age: Age, fork_age: Age, homes: [LandId]) -> Family {
  nodes: List<Node> = [
    Node { age: root_age },
    Node { age: fork_age },
    Node { name: "a", parent: 1, home: homes[0] },
    Node { name: "b", parent: 1, home: homes[1] },
    Node { name: "c", home: homes[2] },
  ]
  Family.of(nodes) else panic("the fork has to be younger than the root")
}

// Grows a tree of any shape from generated numbers, with its homes among the first `land_count`.
pub fn grown(seeds: [u8], span: Age, land_count: Int) -> Family {
  var family = trio(2, 1, [0, 0, 0]).redated(0, span - 1, span)
  for i, seed in seeds {
    family = family.with_relative(Int(seed) % family.nodes.size, "s{i}", span) else break
  }

  family.rehomed((id, _) => (Int(seeds.get(id % max(seeds.size, 1)) else 0) / 7 + id) % land_count)
}

pub type Few = Int where 0 <= it < 4

// One step of a generated world, which has up to four lands.
pub data Scene { sunk: List<Few> = [], touching: List<(Few, Few)> = [] }

// Generated lists are long, so most scenes would otherwise have no land, or no sea between them.
pub fn Scene.at_most(self, sunk: Size? = none, touching: Size? = none) -> Scene {
  var trimmed = copy self
  if sunk is some(most) { trimmed.sunk.truncate(most) }
  if touching is some(most) { trimmed.touching.truncate(most) }
  trimmed
}

pub fn Scene.era(self, land_count: Int) -> Era {
  var dry = [false; max_lands]
  for land in 0..land_count { dry[land] = not @sunk.has(land) }
  Era(dry, @touching.map(((first, second)) => Contact { first, second }))
}

// Every plausible dating, found by trying each date of each range.
pub fn every_dating(family: Family) -> List<Family> {
  var datings: List<List<Node>> = [family.nodes]
  for id, node in family.nodes {
    range = node.range else continue
    var more = List<List<Node>>()
    for dating in datings {
      for age in range.youngest..=range.oldest {
        var nodes = copy dating
        nodes[id].age = age
        more.push(nodes)
      }
    }

    datings = more
  }

  datings.filter_map(nodes => Family.of(nodes))
}

pub fn study_of(entries: Entries) -> Study {
  Study.of(entries) else panic("the entries break a rule")
}

// West and East touch until 20, and Isle rises far from both at 10. The tree is a trio.
pub fn parted(root_age: Age, fork_age: Age, homes: [LandId]) -> Study {
  lands: List<Land> = [
    square("West", 0, [(0, 200)]),
    square("East", 1, [(20, 300), (0, 500)]),
    Land { ..square("Isle", 2, [(0, 900)]), emerged: 10 },
  ]
  study_of(Entries {
    title: "Parted",
    scale: :continents,
    span: 40,
    lands,
    family: trio(root_age, fork_age, homes),
  })
}

// West and East touch from 100 to 55. The nodes are Root at 70, X at 50, a, b, Y at 45, c and d.
pub fn pair() -> Study {
  lands: List<Land> = [square("West", 0, [(0, 200)]), square("East", 1, [(55, 300), (0, 850)])]
  nodes: List<Node> = [
    Node { name: "Root", age: 70 },
    Node { name: "X", age: 50 },
    Node { name: "a", parent: 1, home: 0 },
    Node { name: "b", parent: 1, home: 1 },
    Node { name: "Y", age: 45 },
    Node { name: "c", parent: 4, home: 0 },
    Node { name: "d", parent: 4, home: 1 },
  ]
  family = Family.of(nodes) else panic("it's a tree")
  study_of(Entries { title: "Pair", scale: :continents, span: 100, lands, family })
}

// Gives each fork that's named the range from one date to another.
pub fn ranged(take study: Study, ranges: [(Str, Age, Age)]) -> Study {
  for (title, oldest, youngest) in ranges {
    fork = study.family.forks().first_where(id => study.family.title(id) == title)
      else panic("no fork is called {title}")
    study.set_range(fork, Range { oldest, youngest })
  }

  study
}

// A new study of islands, whose timeline starts at 10.0 Ma, with two lands that never touch.
pub fn canaries() -> Study {
  lands: List<Land> = [square("Africa", 0, [(0, 700)]), square("Tenerife", 1, [(0, 200)])]
  study_of(Entries { ..Study.blank(:islands).entries(), lands })
}
