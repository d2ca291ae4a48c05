import ./fixtures { parted }

const triangle: Coast = [(0, -20), (20, 20), (-20, 20)]

test "removing a land leaves its species homeless, and the others where they were" {
  var study = parted(30, 20, [0, 1, 2])
  study.remove_land(1)
  homes =
    study.family.nodes[2..].map(node => node.home.map(land => study.lands[land].name) else "none")
  expect homes == ["West", "none", "Isle"] and study.homeless_count() == 1
}

test "each new land has a name and a color of its own, until the map is full" {
  var study = parted(30, 20, [0, 1, 2])
  study.remove_land(1)
  for _ in 0..20 { study.add_land(triangle, Keyframe { age: 0, x: 10, y: 10 }) }
  expect study.lands.size == 12
  expect Set.of(study.lands.map(land => land.color)).size == 12
  expect Set.of(study.lands.map(land => land.name)).size == 12
}

test "a land can't sink before it has emerged" {
  var study = parted(30, 20, [0, 1, 2])
  study.set_sinking(2, 25)
  expect study.lands[2].sank == 9
  study.set_emergence(2, 3)
  expect study.lands[2].emerged == 10
}

test "an emergence lengthens the timeline, unless it's older than the longest" {
  var study = parted(30, 20, [0, 1, 2])
  study.set_emergence(2, 99)
  expect study.lands[2].emerged == 99 and study.span == 99
  study.set_emergence(2, 501)
  expect study.age_of(:emergence(2)) is none and study.span == 99
}

test "the timeline has to reach the oldest fork, keyframe and emergence" {
  expect parted(30, 20, [0, 1, 2]).shortest_span() == 30
  var study = parted(12, 5, [0, 1, 2])
  expect study.shortest_span() == 20
  study.set_emergence(2, 33)
  expect study.shortest_span() == 33
}

test "a file is refused if a home or a date is out of range" {
  text = json.encode(parted(30, 20, [0, 1, 2]))
  expect Study.parse(text) == parted(30, 20, [0, 1, 2])
  expect Study.parse(text.replace(`"home":2`, `"home":3`)) is none
  expect Study.parse(text.replace(`"span":40`, `"span":29`)) is none
}

// The text of `parted`, after its lands have been edited by hand.
fn edited(change: fn(edit List<Land>)) -> Text {
  var entries = parted(12, 5, [0, 1, 2]).entries()
  change(edit entries.lands)
  json.encode(entries)
}

test "a file is refused if any date of a land is off the timeline" {
  age = each(40, 41)
  texts = [
    edited(lands => lands[0].emerged = age),
    edited(lands => lands[0].sank = age),
    edited(lands => lands[0].drift.set(Keyframe { age, x: 0, y: 0 })),
  ]
  for text in texts { expect (Study.parse(text) is none) == (age == 41) }
}

test "a file is refused if a land doesn't emerge before it sinks, or has another's name" {
  expect Study.parse(edited(lands => lands[2].sank = 9)) is not none
  expect Study.parse(edited(lands => lands[2].sank = each(10, 11))) is none
  expect Study.parse(edited(lands => lands[2].name = "West")) is none
}

test "a file from when a land could emerge and sink today still opens, without that sinking" {
  text = edited(lands => lands[2] = Land { ..lands[2], emerged: 0, sank: 0 })
  expect json.encode(Study.parse(text)) == edited(lands => lands[2].emerged = 0)
}

test "the browser's own study is mended, where a file would be refused" {
  text = edited(lands => {
    lands[0].name = "Land 1"
    lands[1].name = "Land 1"
    lands[2] = Land { ..lands[2], name: "Land 1", sank: 15 }
  })

  expect json.encode(Study.restore(text)) == edited(lands => {
    for id, edit land in lands { land.name = "Land {id + 1}" }
  })
}

test "a land that emerges today has had no time to sink" {
  var study = parted(30, 20, [0, 1, 2])
  study.set_date(:emergence(2), 0)
  study.set_date(:sinking(2), each(0, 5))
  expect study.lands[2].emerged == 0 and study.lands[2].sank is none
}

test "a sinking at the very start doesn't get younger when it's slid further back" {
  var study = parted(30, 20, [0, 1, 2])
  study.set_date(:sinking(0), 30)
  study.set_span(30)
  study.slide_date(:sinking(0), 1)
  expect study.lands[0].sank == 30
}
