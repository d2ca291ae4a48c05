import test_tabs { BrowserTab, css, role, wait }
import ../helpers {
  choose_fork, date_of, drag_on_map, enter, keyframes_of, open_study, saved_study, verdict,
}
import ../rules/fixtures { pair, parted }
import ../rules/study { Study }

with test_tabs

test "a new home changes the count, and a species with none may end up anywhere" {
  tab = open_study(parted(30, 10, [0, 1, 0]))
  tab.click("c")
  tab.type("Present home", "Isle")
  expect verdict(tab) == "2 sea crossings"
  tab.type("Present home", "Not chosen")
  expect verdict(tab) == "1 sea crossing"
  expect tab.has_text(css(".verdict"), "1 species has no home yet, so it may end up on any land.")
}

test "a species with no home still has to leave land that sinks, and the headline allows for that" {
  var study = parted(30, 5, [2, 2, 2])
  for land in 0..2 { study.set_date(:sinking(land), 3) }
  study.set_home(4, none)
  tab = open_study(study)
  tab.click("Moves")
  expect verdict(tab) == "2 sea crossings"
  expect tab.texts(css("tbody tr")).has("By sea c East → Isle 10 to 3 Ma")
  expect tab.has_text(css(".verdict"), "1 species has no home yet, so it may end up on any land.")
}

test "a sister species can be added, named and deleted, down to the last two" {
  tab = open_study(parted(30, 10, [0, 1, 0]))
  tab.click("a")
  tab.click("Add a sister species")
  expect tab.is_focused("Species") and tab.value("Species") == "Species 1"
  enter(tab, "Species", "d")
  expect date_of(tab, "Date of a + d") == "5 Ma"
  enter(tab, "Species", " ")
  expect tab.value("Species") == "d" and tab.has_text(css(".toasts"), "A species needs a name.")
  for name in ["a", "c"] {
    tab.click(name)
    tab.click("Delete species")
  }

  tab.click("b")
  expect tab.texts(css(".species")) == ["d", "b"] and tab.is_disabled("Delete species")
}

test "a name that's half typed goes to its own species when another is chosen" {
  tab = open_study(parted(30, 10, [0, 1, 0]))
  tab.click("a")
  tab.type("Species", "alba")
  tab.click("b")
  expect tab.texts(css(".species")) == ["alba", "b", "c"] and tab.value("Species") == "b"
}

test "a typed date is kept within the rules, and nonsense is turned down" {
  tab = open_study(parted(30, 10, [0, 1, 0]))
  tab.press_in("Date of a + b", "enter")
  enter(tab, "Splits (Ma)", "900")
  expect tab.value("Splits (Ma)") == "10" and tab.has_text(css(".toasts"), "can't split before 499")
  enter(tab, "Splits (Ma)", "39")
  expect tab.value("Splits (Ma)") == "39" and date_of(tab, "Date of a + c") == "40 Ma"
  for nonsense in ["soon", "-3", "", "NaN"] {
    enter(tab, "Splits (Ma)", nonsense)
    expect tab.value("Splits (Ma)") == "39"
  }
}

test "each home that ties can be shown, and the count stays the same" {
  tab = open_study(parted(8, 4, [0, 0, 1]))
  tab.press_in("Date of a + c", "enter")
  expect tab.texts(css(".homes button")) == ["On West", "On East"]
  expect tab.count(css(`[aria-label="Date of a + c"] circle`)) == 2
  tab.click("On East")
  expect verdict(tab) == "1 sea crossing"
    and tab.is_visible(role(:img, "Sea crossing from East to West"))
  tab.click("On West")
  expect tab.is_visible(role(:img, "Sea crossing from West to East"))
  tab.press_in("Date of a + b", "enter")
  expect tab.is_visible("Every best history puts it on West.")
}

test "sinking a species' home leaves no history, until it's cleared" {
  tab = open_study(parted(30, 10, [0, 1, 0]))
  tab.click("East")
  enter(tab, "Sinks (Ma)", "4")
  expect tab.is_visible("b lives on East, which is under the sea today.")
  expect date_of(tab, "East sinks") == "4 Ma" and tab.count(css(".is-under")) == 1
  enter(tab, "Sinks (Ma)", "")
  expect verdict(tab) == "1 sea crossing"
  enter(tab, "Emerges (Ma)", "15")
  expect saved_study(tab).lands[1].emerged == 15
}

test "a land can be renamed, but not to another's name, and deleting it can be undone" {
  tab = open_study(parted(30, 10, [0, 1, 2]))
  tab.click("East")
  enter(tab, "Land", "West")
  expect tab.value("Land") == "East"
  enter(tab, "Land", "Mu")
  tab.click("Delete land")
  expect tab.texts(css(".lane")) == ["West", "Isle"] and verdict(tab) == "1 sea crossing"
  tab.click("Undo")
  expect tab.texts(css(".lane")) == ["West", "Mu", "Isle"] and verdict(tab) == "2 sea crossings"
}

test "a keyframe can be added where the land is, and removed unless it's the last" {
  tab = open_study(parted(30, 10, [0, 1, 0]))
  tab.click("East")
  tab.type("Time", "5")
  tab.click("Add a keyframe here")
  expect keyframes_of(tab, 1)[1] == (5, 450, 400, 0)
  tab.click("Remove this keyframe")
  tab.type("Time", "0")
  tab.click("Remove this keyframe")
  tab.type("Time", "20")
  expect keyframes_of(tab, 1) == [(20, 300, 400, 0)] and tab.is_disabled("Remove this keyframe")
}

test "a coast that's redrawn keeps its land's keyframes" {
  tab = open_study(parted(30, 10, [0, 1, 0]))
  tab.click("East")
  tab.click("Redraw coast")
  drag_on_map(tab, [(240, 350), (550, 350), (550, 450), (240, 450)])
  tab.pointer_up()
  expect verdict(tab) == "No sea crossings" and saved_study(tab).lands.size == 3
  expect keyframes_of(tab, 1) == [(0, 500, 400, 0), (20, 300, 400, 0)]
}

test "a date that's been typed is kept when a finger then taps a fork" {
  tab = open_study(parted(30, 10, [0, 1, 0]))
  tab.click("East")
  tab.type("Emerges (Ma)", "15")
  tab.finger_down("Date of a + b", 9.0, 9.0)
  tab.finger_up()
  expect tab.value("Splits (Ma)") == "10" and saved_study(tab).lands[1].emerged == 15
}

// Each field that's typed in, and what to choose to see it.
table Field | label: Str     | owner: Str {
  land      | "Land"         | "East"
  emergence | "Emerges (Ma)" | "East"
  sinking   | "Sinks (Ma)"   | "East"
  species   | "Species"      | "a"
  ancestor  | "Ancestor"     | "Date of a + b"
  split     | "Splits (Ma)"  | "Date of a + b"
}

fn Field.saved_in(self, study: Study) -> Text {
  match self {
    :land => study.lands[1].name
    :emergence => "{study.lands[1].emerged else -1}"
    :sinking => "{study.lands[1].sank else -1}"
    :species => study.family.nodes[2].name
    :ancestor => study.family.nodes[1].name
    :split => "{study.family.nodes[1].age}"
  }
}

// The ways to take a field off the page that don't move the focus by themselves.
type Exit = drag_land | drag_date | narrow_window

test "whatever takes a field away, what was typed in it is saved, and a drag still works" {
  set_time_limit(120s)
  field = each(Field.all)
  tab = open_study(parted(30, 10, [0, 1, 0]))
  tab.click(field.owner)
  tab.type(field.label, "15")
  match each(Exit.all) {
    :drag_land => {
      tab.finger_down(css("#map"), 230.0, 430.0)
      tab.finger_move(css("#map"), 230.0, 230.0)
      tab.finger_up()
      expect keyframes_of(tab, 0).any(keyframe => keyframe.2 == 200)
    }
    :drag_date => {
      tab.finger_down("Date of a + c", 9.0, 9.0)
      tab.finger_move(css("#axis"), 0.0, 5.0)
      tab.finger_up()
      expect saved_study(tab).family.root_age() == 40
    }
    :narrow_window => {
      tab.resize(600, 800)
      wait(1s)
      expect tab.count(css(".stacked")) == 1
    }
  }

  expect field.saved_in(saved_study(tab)) == "15"
}

// X's field, the dates of X and Root, the timeline's start and the count.
fn dating(tab: BrowserTab) -> List<Text> {
  start = tab.attribute("Time", "max") else ""
  [
    tab.value("Splits (Ma)"),
    date_of(tab, "Date of X"),
    date_of(tab, "Date of Root"),
    start,
    verdict(tab),
  ]
}

test "the keys take back a typed date, its pushes and the timeline's length, and put them back" {
  tab = open_study(pair())
  choose_fork(tab, "X")
  enter(tab, "Splits (Ma)", "120")
  tab.press("ctrl+z")
  expect dating(tab) == ["50", "50 Ma", "70 Ma", "100", "2 sea crossings"]
  tab.press("ctrl+shift+z")
  expect dating(tab) == ["120", "120 Ma", "121 Ma", "121", "1 sea crossing"]
  tab.press("ctrl+z")
  tab.click("Done")
  expect saved_study(tab) == pair() and tab.is_disabled("Undo")
}

test "while a date is half typed, the keys work on its text alone" {
  tab = open_study(pair())
  choose_fork(tab, "X")
  enter(tab, "Splits (Ma)", "60")
  tab.press("5")
  expect tab.value("Splits (Ma)") == "605"
  tab.press("ctrl+z")
  expect dating(tab) == ["60", "60 Ma", "70 Ma", "100", "1 sea crossing"]
  tab.press("ctrl+shift+z")
  expect dating(tab) == ["605", "60 Ma", "70 Ma", "100", "1 sea crossing"]
}

// The ways to be in a field with nothing half typed.
type Rest = entered | came_back | retyped | taken_back

fn come_to_rest(tab: BrowserTab, label: Str, rest: Rest) {
  match rest {
    :entered => {}
    :came_back => {
      tab.press("tab")
      tab.focus(label)
    }
    :retyped => for key in ["5", "backspace", "enter"] { tab.press(key) }
    :taken_back => for key in ["5", "ctrl+z"] { tab.press(key) }
  }
}

test "in any field that has nothing half typed, the keys go through just what the buttons do" {
  set_time_limit(120s)
  (owner, label, texts) = each(
    ("East", "Land", ["Orient", "Levant"]),
    ("East", "Emerges (Ma)", ["80", "120"]),
    ("East", "Sinks (Ma)", ["10", "120"]),
    ("a", "Species", ["alba", "rubra"]),
    ("Date of X", "Ancestor", ["Y", "Z"]),
    ("Date of X", "Splits (Ma)", ["80", "120"]),
    ("Date of X", "Range (Ma)", ["60 to 40", "120 to 40"]),
  )
  tab = open_study(pair())
  tab.press_in(owner, "enter")
  var steps: List<(Study, Text)> = [(pair(), tab.value(label))]
  for text in texts {
    enter(tab, label, text)
    steps.push((saved_study(tab), text))
  }

  come_to_rest(tab, label, each(Rest.all))

  // The third press of each has nothing left to do.
  for (key, step) in [
    ("z", 1), ("z", 0), ("z", 0), ("shift+z", 1), ("shift+z", 2), ("shift+z", 2),
  ] {
    tab.press("ctrl+{key}")
    expect (saved_study(tab), tab.value(label)) == steps[step] and tab.is_focused(label)
    expect tab.is_disabled("Undo") == (step == 0) and tab.is_disabled("Redo") == (step == 2)
  }

  // What was undone can be typed again.
  tab.press("ctrl+z")
  enter(tab, label, texts[1])
  expect saved_study(tab) == steps[2].0
}

test "the keys take back a new species from its own field, and bring it back" {
  tab = open_study(pair())
  tab.click("a")
  tab.click("Add a sister species")
  tab.press("ctrl+z")
  expect saved_study(tab) == pair()
  tab.press("ctrl+shift+z")
  expect saved_study(tab).family.species_count() == 5
}

test "a date that was refused isn't half typed" {
  tab = open_study(pair())
  choose_fork(tab, "X")
  enter(tab, "Splits (Ma)", "120")
  enter(tab, "Splits (Ma)", each("soon", "900"))
  tab.press("ctrl+z")
  expect dating(tab) == ["50", "50 Ma", "70 Ma", "100", "2 sea crossings"]
}

// The browser would take this typing for one run with the 52, since so little on the page changed.
test "taking back half-typed text stops at the date that was entered" {
  tab = open_study(pair())
  choose_fork(tab, "X")
  enter(tab, "Splits (Ma)", "52")
  for key in ["5", "ctrl+z"] { tab.press(key) }
  expect dating(tab) == ["52", "52 Ma", "70 Ma", "100", "2 sea crossings"]
}
