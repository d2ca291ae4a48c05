import test_tabs { BrowserTab, css, open_tab, wait }
import ../helpers {
  date_of, drag_on_map, enter, keyframes_of, open_file, open_study, saved_study, verdict,
}
import ../rules/fixtures { pair, parted, square, study_of }
import ../rules/family { Family, Node }
import ../rules/study { Date, Entries, Study }

with test_tabs

test "sinking a species' home leaves no history, until it's cleared" {
  tab = open_study(parted(30, 10, [0, 1, 0]))
  tab.click("East")
  enter(tab, "Sinks (Ma)", "4")
  expect tab.is_visible("b lives on East, which is under the sea today.")
  expect date_of(tab, "East sinks") == "4 Ma" and tab.count(css(".is-under")) == 1
  enter(tab, "Sinks (Ma)", "")
  expect verdict(tab) == "1 sea crossing"
  enter(tab, "Emerges (Ma)", "15")
  expect saved_study(tab).lands[1].emerged == 15
}

test "a land can be renamed, but not to another's name, and deleting it can be undone" {
  tab = open_study(parted(30, 10, [0, 1, 2]))
  tab.click("East")
  enter(tab, "Land", "West")
  expect tab.value("Land") == "East"
  enter(tab, "Land", "Mu")
  tab.click("Delete land")
  expect tab.texts(css(".lane")) == ["West", "Isle"] and verdict(tab) == "1 sea crossing"
  tab.click("Undo")
  expect tab.texts(css(".lane")) == ["West", "Mu", "Isle"] and verdict(tab) == "2 sea crossings"
}

test "a keyframe can be added where the land is, and removed unless it's the last" {
  tab = open_study(parted(30, 10, [0, 1, 0]))
  tab.click("East")
  tab.type("Time", "5")
  tab.click("Add a keyframe here")
  expect keyframes_of(tab, 1)[1] == (5, 450, 400, 0)
  tab.click("Remove this keyframe")
  tab.type("Time", "0")
  tab.click("Remove this keyframe")
  tab.type("Time", "20")
  expect keyframes_of(tab, 1) == [(20, 300, 400, 0)] and tab.is_disabled("Remove this keyframe")
}

test "a coast that's redrawn keeps its land's keyframes" {
  tab = open_study(parted(30, 10, [0, 1, 0]))
  tab.click("East")
  tab.click("Redraw coast")
  drag_on_map(tab, [(240, 350), (550, 350), (550, 450), (240, 450)])
  tab.pointer_up()
  expect verdict(tab) == "No sea crossings" and saved_study(tab).lands.size == 3
  expect keyframes_of(tab, 1) == [(0, 500, 400, 0), (20, 300, 400, 0)]
}

fn press_at(tab: BrowserTab, land: Str, age: Int, button: Str) {
  tab.click(css(".lane button", text: land))
  tab.type("Time", "{age}")
  tab.click(button)
  tab.click("Done")
}

// The count, and then each row of the contacts and of the ancestors' homes.
fn findings(tab: BrowserTab) -> List<Text> {
  var found: List<Text> = [verdict(tab)]
  for name in ["Contacts", "Ancestors"] {
    tab.click(name)
    found.append(tab.texts(css("tbody tr")))
  }

  found
}

test "a keyframe that's added to South America changes no contact, count or tie" {
  tab = open_tab("/")
  before = findings(tab)
  expect before[0] == "3 sea crossings" and before.has("South America and Antarctica 140 to 25 Ma")
  press_at(tab, "South America", 30, "Add a keyframe here")
  expect findings(tab) == before
  tab.reload()
  expect findings(tab) == before

  tab.click("Download")
  file = tab.downloads()[0]
  other = open_tab("/", browser: "colleague")
  open_file(other, file.name, file.body)
  expect other.count(css(`[data-lane="South America"] .keyframe`)) == 6
  expect findings(other) == before

  press_at(tab, "South America", 30, "Remove this keyframe")
  expect findings(tab) == before
}

// At 54 Ma, the gap between the coasts is 3.4, which is just too wide.
fn just_parted() -> Study {
  nodes: List<Node> = [Node { age: 54 }, Node { name: "a", home: 0 }, Node { name: "b", home: 1 }]
  study_of(Entries {
    ..Study.blank(:continents).entries(),
    lands: [square("West", 0, [(0, 400)]), square("East", 1, [(60, 500), (0, 534)])],
    family: Family.of(nodes) else panic("two species make a family"),
  })
}

test "a keyframe that's added just after two lands have parted doesn't save a crossing" {
  tab = open_study(just_parted())
  before = findings(tab)
  expect before[..2] == ["1 sea crossing", "West and East 100 to 55 Ma"]
  press_at(tab, "East", 54, "Add a keyframe here")
  expect findings(tab) == before and tab.count(css(`[data-lane="East"] .keyframe`)) == 3
}

// Leaves a date half typed for a land, with the playhead at `age`.
fn type_at(tab: BrowserTab, land: Str, age: Int, field: Str, text: Str) {
  tab.click(css(".lane button", text: land))
  tab.type("Time", "{age}")
  tab.type(field, text)
}

test "a keyframe is added at the time that was showing, though an emergence is half typed" {
  tab = open_tab("/")
  type_at(tab, "New Zealand", 40, "Emerges (Ma)", "82")
  tab.click("Add a keyframe here")
  land = saved_study(tab).lands.first_where(it => it.name == "New Zealand") else panic("it's there")
  expect land.emerged == 82 and land.drift.keyframes.map(it => Int(it.age)) == [0, 40, 60, 82]
  found = findings(tab)
  expect found[0] == "3 sea crossings" and found.has("Australia and New Zealand 82 to 81 Ma")
}

test "a keyframe is removed at the time that was showing, though an emergence is half typed" {
  tab = open_study(pair())
  type_at(tab, "East", 55, "Emerges (Ma)", "80")
  tab.click("Remove this keyframe")
  expect saved_study(tab).lands[1].emerged == 80 and keyframes_of(tab, 1) == [(0, 850, 400, 0)]
}

test "a half-typed emergence and the keyframe that's then added are two steps to undo" {
  tab = open_study(pair())
  type_at(tab, "East", 30, "Emerges (Ma)", "120")
  tab.click("Add a keyframe here")
  expect date_of(tab, "East emerges") == "120 Ma" and tab.attribute("Time", "max") == "120"
  expect keyframes_of(tab, 1).map(keyframe => keyframe.0) == [0, 30, 55]
  expect tab.value("Time") == "120"
  tab.click("Undo")
  expect date_of(tab, "East emerges") == "120 Ma" and tab.attribute("Time", "max") == "120"
  expect keyframes_of(tab, 1).map(keyframe => keyframe.0) == [0, 55]
  tab.click("Undo")
  expect saved_study(tab) == pair() and tab.attribute("Time", "max") == "100"
  expect tab.is_disabled("Undo")
}

type Press = mouse | finger

test "whatever date is half typed, it's kept, and the button does what it said, when it said it" {
  set_time_limit(120s)
  (id, age, label) = each(
    (0, 40, "Add a keyframe here"),
    (1, 40, "Add a keyframe here"),
    (1, 55, "Remove this keyframe"),
  )
  (field, date) = each(("Emerges (Ma)", Date.emergence(id)), ("Sinks (Ma)", Date.sinking(id)))
  typed = each(0, 55, 120)
  var study = pair()
  tab = open_study(study)
  type_at(tab, study.lands[id].name, age, field, "{typed}")
  match each(Press.all) {
    :mouse => tab.click(label)
    :finger => tab.tap(label)
  }

  study.enter_date(date, typed)
  if label.starts_with("Add") {
    study.add_keyframe(id, age)
  } else {
    study.remove_keyframe(id, age)
  }

  expect saved_study(tab) == study and tab.value("Time") == "{typed}"
}

test "a double click doesn't reach the keyframe at the date that was half typed" {
  tab = open_study(pair())
  type_at(tab, "East", 40, "Emerges (Ma)", "55")
  tab.double_click("Add a keyframe here")
  expect keyframes_of(tab, 1).map(keyframe => keyframe.0) == [0, 40, 55]
}

test "the button acts at the time that it was pressed, though play would go on to a keyframe" {
  tab = open_study(pair())
  tab.click("East")
  tab.type("Time", "58")
  tab.click("Play")
  tab.hover("Add a keyframe here")
  tab.pointer_down()
  wait(500ms)
  tab.pointer_up()
  expect keyframes_of(tab, 1).map(keyframe => keyframe.0) == [0, 55, 58]
}

test "a press on the button while it's disabled adds nothing, though a half-typed date enables it" {
  tab = open_study(pair())
  type_at(tab, "West", 0, "Emerges (Ma)", "80")
  expect tab.is_disabled("Remove this keyframe")
  tab.point_at(css(".details .row"), 60.0, 15.0)
  tab.pointer_down()
  tab.pointer_up()
  expect saved_study(tab).lands[0].emerged == 80 and keyframes_of(tab, 0) == [(0, 200, 400, 0)]
}

test "each press, by a mouse, a finger or a key, acts at its own time" {
  tab = open_study(pair())
  tab.click("West")
  for age in [10, 20, 30, 40] {
    tab.type("Time", "{age}")
    match age {
      10 => tab.click("Add a keyframe here")
      20 | 30 => tab.tap("Add a keyframe here")
      else => tab.press_in("Add a keyframe here", "enter")
    }
  }

  expect keyframes_of(tab, 0).map(keyframe => keyframe.0) == [0, 10, 20, 30, 40]
}
