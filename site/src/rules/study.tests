import ./eras { survey }
import ./fixtures { pair, parted, ranged, square, study_of }
import ./opening { Opened, from_file, from_storage }

const triangle: Coast = [(0, -20), (20, 20), (-20, 20)]

fn Study.slide_to(edit self, slider: Slider, age: Int) {
  @slide(slider, age - (@age_at(slider) else @span))
}

test "removing a land leaves its species homeless, and the others where they were" {
  var study = parted(30, 20, [0, 1, 2])
  study.remove_land(1)
  homes =
    study.family.nodes[2..].map(node => node.home.map(land => study.lands[land].name) else "none")
  expect homes == ["West", "none", "Isle"] and study.homeless_count() == 1
}

test "each new land has a name and a color of its own, until the map is full" {
  var study = parted(30, 20, [0, 1, 2])
  study.remove_land(1)
  for _ in 0..20 { study.add_land(triangle, Keyframe { age: 0, x: 10, y: 10 }) }
  expect study.lands.size == 12
  expect Set.of(study.lands.map(land => land.color)).size == 12
  expect Set.of(study.lands.map(land => land.name)).size == 12
}

test "a land can't sink before it has emerged" {
  var study = parted(30, 20, [0, 1, 2])
  study.slide_to(:date(:sinking(2)), 25)
  expect study.lands[2].sank == 9
  study.slide_to(:date(:emergence(2)), 3)
  expect study.lands[2].emerged == 10
}

test "a typed emergence lengthens the timeline, unless it's older than the longest" {
  var study = parted(30, 20, [0, 1, 2])
  study.enter_date(:emergence(2), 99)
  expect study.lands[2].emerged == 99 and study.span == 99
  study.enter_date(:emergence(2), 501)
  expect study.age_of(:emergence(2)) is none and study.span == 99
}

test "the timeline has to reach the oldest fork, keyframe and emergence" {
  expect parted(30, 20, [0, 1, 2]).shortest_span() == 30
  var study = parted(12, 5, [0, 1, 2])
  expect study.shortest_span() == 20
  study.enter_date(:emergence(2), 33)
  expect study.shortest_span() == 33
}

test "a land that emerges today has had no time to sink" {
  var study = parted(30, 20, [0, 1, 2])
  study.enter_date(:emergence(2), 0)
  study.slide_to(:date(:sinking(2)), each(0, 5))
  expect study.lands[2].emerged == 0 and study.lands[2].sank is none
}

test "a sinking at the very start doesn't get younger when it's slid further back" {
  var study = parted(30, 20, [0, 1, 2])
  study.enter_date(:sinking(0), 30)
  study.set_span(30)
  study.slide(:date(:sinking(0)), 1)
  expect study.lands[0].sank == 30
}

test "keyframes that are added leave a land just where it was, in its file too" (
  stops: List<(u8, u8, u8, i8)>,
  added: List<u8>,
) {
  var study = parted(30, 20, [0, 1, 2])
  for (age, x, y, turn) in stops {
    study.set_keyframe(1, Keyframe { age: age % 41, x: F64(x), y: F64(y), turn: F64(turn) })
  }

  before = copy study.lands[1].drift
  for age in added.map(pick => Int(pick) % 41) {
    if not study.lands[1].drift.has(age) { study.add_keyframe(1, age) }
  }

  opened = from_file(json.encode(study))?.study else panic("its file opens")
  for quarters in 0..=160 {
    time = F64(quarters) / 4.0
    expect opened.lands[1].drift.pose_at(time) == before.pose_at(time)
  }
}

// At 5 Ma the gap between these corners is within 1e-13 of the widest that touches. So even the
// last digit of a place matters, and splitting East's drift into two legs would change that.
test "a keyframe that's added doesn't decide whether lands touch, however close the call" {
  var west = square("West", 0, [(0, 450)], y: 200), east = square("East", 1, [(0, 553)], y: 300)
  west.drift.set(Keyframe { age: 396, x: 582, y: 217 })
  east.drift.set(Keyframe { age: 489, x: 716, y: 321 })
  var study =
    study_of(Entries { ..parted(30, 20, [0, 1, 0]).entries(), span: 500, lands: [west, east] })
  before = survey(study.lands, 10)
  study.add_keyframe(1, each(1..=10))
  expect survey(study.lands, 10) == before
}

test "a range lengthens the timeline, which then can't be shortened past it" {
  var study = ranged(pair(), [("Y", 120, 60)])
  expect study.span == 120 and study.shortest_span() == 120 and study.age_of(:fork(4)) == 45
  study.set_range(4, none)
  expect study.span == 120 and study.shortest_span() == 70 and study.family == pair().family
}

// There are few ages, so that dates often meet each other and the timeline's ends.
type CrowdedAge = Int where 0 <= it <= 12

// Each u8 picks a land, a node or a date, from those that there are by then.
type Edit =
  | enter_date(u8, CrowdedAge)
  | slide_to(u8, CrowdedAge)
  | slide(u8, i8)
  | set_keyframe(u8, CrowdedAge)
  | toggle_keyframe(u8, CrowdedAge)
  | set_range(u8, CrowdedAge, CrowdedAge)
  | clear_range(u8)
  | recalibrate(u8, CrowdedAge)
  | shorten
  | add_land
  | remove_land(u8)
  | set_home(u8, u8)
  | add_relative(u8)
  | remove_species(u8)

fn picked<T: Copy>(choices: [T], pick: u8) -> T { choices[Int(pick) % choices.size] }

fn dates_of(study: Study) -> List<Date> {
  var dates = study.family.forks().map(id => Date.fork(id))
  for id in 0..study.lands.size { dates.extend([:emergence(id), :sinking(id)]) }
  dates
}

fn sliders_of(study: Study) -> List<Slider> {
  var sliders = dates_of(study).map(date => Slider.date(date))
  for id, land in study.lands {
    for index in 0..land.drift.keyframes.size { sliders.push(:keyframe(id, index)) }
  }

  sliders
}

// Each species' home, by their names, which don't shift as positions do.
fn homes_of(study: Study) -> Map<Text, Text?> {
  species = study.family.nodes.filter(node => node.is_species())
  Map.of(species, node => (node.name, node.home.map(home => Text(study.lands[home].name))))
}

// The ranges, by the names of their forks.
fn ranges_of(study: Study) -> Map<Text, Range?> {
  Map.of(study.family.nodes.filter(node => node.range is not none), node => (node.name, node.range))
}

test "no run of edits panics, moves a species or a range by itself, or makes a file that won't open" (
  edits: List<Edit>,
) {
  var study = parted(10, 5, [0, 1, 2])
  study.remove_keyframe(1, 20)
  var homes = homes_of(study), ranges = ranges_of(study)
  for turn, step in edits {
    (nodes, lands) = (copy study.family.nodes, copy study.lands)
    land_ids = List.filled_by(lands.size, id => id)
    species = study.family.species_of(0)
    match step {
      :enter_date(pick, age) => {
        study.enter_date(picked(dates_of(study), pick), age) catch _ { continue }
      }
      :slide_to(pick, age) => study.slide_to(picked(sliders_of(study), pick), age)
      :slide(pick, steps) => study.slide(picked(sliders_of(study), pick), steps)
      :set_keyframe(pick, age) => if age <= study.span {
        study.set_keyframe(picked(land_ids, pick), Keyframe { age, x: 0, y: 0 })
      }
      :toggle_keyframe(pick, age) => {
        land = picked(land_ids, pick)
        if lands[land].drift.has(age) {
          study.remove_keyframe(land, age)
        } else if age <= study.span {
          study.add_keyframe(land, age)
        }
      }
      :set_range(pick, one_end, other_end) => {
        (fork, range) = (picked(study.family.forks(), pick), Range.between(one_end, other_end))
        expect study.rename_node(fork, "Fork {turn}")
        study.set_range(fork, range)
        ranges["Fork {turn}"] = range
        _ = ranges.swap_remove(nodes[fork].name)
      }
      :clear_range(pick) => {
        fork = picked(study.family.forks(), pick)
        study.set_range(fork, none)
        _ = ranges.swap_remove(nodes[fork].name)
      }
      :recalibrate(pick, age) => {
        factor = study.recalibrate(picked(study.family.forks(), pick), age).factor catch _ {
          continue
        }

        for _, edit range in ranges {
          range = range.map(
            it => Range.between(
              min(factor.times(it.oldest), 500),
              min(factor.times(it.youngest), 500),
            )
          )
        }
      }
      :shorten => study.set_span(study.shortest_span())
      :add_land => study.add_land(triangle, Keyframe { age: study.span, x: 0, y: 0 })
      :remove_land(pick) => if lands.size > 1 {
        land = picked(land_ids, pick)
        study.remove_land(land)
        for _, edit home in homes {
          if home == lands[land].name { home = none }
        }
      }
      :set_home(pick, home_pick) => {
        (id, land) = (picked(species, pick), picked(land_ids, home_pick))
        study.set_home(id, land)
        homes[nodes[id].name] = lands[land].name
      }
      :add_relative(pick) => if species.size < 40 {
        id = picked(study.family.ids(), pick)
        study.add_relative(id)
        homes[study.family.nodes[study.family.nodes.size - 1].name] =
          homes.get(nodes[id].name) else none
      }
      :remove_species(pick) => {
        id = picked(species, pick)
        is_fork_lost = study.family.children(nodes[id].parent).size == 2
        study.remove_species(id)
        if species.size > 2 {
          _ = homes.swap_remove(nodes[id].name)
          if is_fork_lost { _ = ranges.swap_remove(nodes[nodes[id].parent].name) }
        }
      }
    }

    expect homes_of(study) == homes and ranges_of(study) == ranges
    text = json.encode(study)
    expect from_file(text) == Opened { study } and from_storage(text) == Opened { study }
  }
}
