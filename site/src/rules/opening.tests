import ./ages { Range }
import ./fixtures { pair, parted, ranged }
import ./lands { Keyframe, Land }

test "a file is refused if a home or a date is out of range" {
  text = json.encode(parted(30, 20, [0, 1, 2]))
  expect from_file(text) == Opened { study: parted(30, 20, [0, 1, 2]) }
  expect from_file(text.replace(`"home":2`, `"home":3`)) is none
  expect from_file(text.replace(`"span":40`, `"span":29`)) is none
}

test "a study from when keyframes were whole numbers opens as it was" {
  text = `{"title":"Parted","note":"","scale":"continents","span":40,"lands":[`
    + `{"name":"West","color":0,"coast":[[-50,-50],[50,-50],[50,50],[-50,50]],`
    + `"drift":{"keyframes":[{"age":0,"x":200,"y":400}]}},`
    + `{"name":"East","color":1,"coast":[[-50,-50],[50,-50],[50,50],[-50,50]],`
    + `"drift":{"keyframes":[{"age":0,"x":500,"y":400,"turn":0},`
    + `{"age":20,"x":300,"y":410,"turn":-35}]}},`
    + `{"name":"Isle","color":2,"coast":[[-50,-50],[50,-50],[50,50],[-50,50]],`
    + `"drift":{"keyframes":[{"age":0,"x":900,"y":400,"turn":0}]},"emerged":10}],`
    + `"family":{"nodes":[{"name":"","parent":0,"age":30},{"name":"","parent":0,"age":20},`
    + `{"name":"a","parent":1,"age":0,"home":0},{"name":"b","parent":1,"age":0,"home":1},`
    + `{"name":"c","parent":0,"age":0,"home":2}]}}`

  var study = parted(30, 20, [0, 1, 2])
  study.set_keyframe(1, Keyframe { age: 20, x: 300, y: 410, turn: -35 })
  expect from_file(text) == Opened { study } and from_storage(text) == Opened { study }
}

// The text of `parted`, after its lands have been edited by hand.
fn edited(change: fn(edit List<Land>)) -> Text {
  var entries = parted(12, 5, [0, 1, 2]).entries()
  change(edit entries.lands)
  json.encode(entries)
}

test "a file is refused if any date of a land is off the timeline" {
  age = each(40, 41)
  texts = [
    edited(lands => lands[0].emerged = age),
    edited(lands => lands[0].sank = age),
    edited(lands => lands[0].drift.set(Keyframe { age, x: 0, y: 0 })),
  ]
  for text in texts { expect (from_file(text) is none) == (age == 41) }
}

test "a file is refused if a land doesn't emerge before it sinks, or has another's name" {
  expect from_file(edited(lands => lands[2].sank = 9)) is not none
  expect from_file(edited(lands => lands[2].sank = each(10, 11))) is none
  expect from_file(edited(lands => lands[2].name = "West")) is none
}

test "a file from when a land could emerge and sink today still opens, without that sinking" {
  text = edited(lands => lands[2] = Land { ..lands[2], emerged: 0, sank: 0 })
  expect json.encode(from_file(text)?.study) == edited(lands => lands[2].emerged = 0)
}

test "the browser's own study is mended, where a file would be refused" {
  text = edited(lands => {
    lands[0].name = "Land 1"
    lands[1].name = "Land 1"
    lands[2] = Land { ..lands[2], name: "Land 1", sank: 15 }
  })

  expect json.encode(from_storage(text)?.study) == edited(lands => {
    for id, edit land in lands { land.name = "Land {id + 1}" }
  })

  expect from_storage(text)?.mends.join(" ")
    == "Another land called Land 1 is now Land 2. Another land called Land 1 is now Land 3. "
      + "Land 3 no longer sinks at 15 Ma, since it emerges at 10 Ma."
}

test "a file is refused if a range is backward, off the timeline or a species'" {
  text = json.encode(ranged(pair(), [("X", 100, 40)]))
  expect from_file(text)?.study.family.nodes[1].range == Range { oldest: 100, youngest: 40 }
  expect from_file(text.replace(`"oldest":100`, each(`"oldest":39`, `"oldest":101`))) is none
  expect from_file(text.replace(`"name":"a"`, `"name":"a","range":{"oldest":0,"youngest":0}`))
    is none
}
