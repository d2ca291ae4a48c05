import test_tabs { BrowserTab, css, wait }
import ../helpers { choose_fork, date_of, enter, keyframes_of, open_study, saved_study, verdict }
import ../rules/fixtures { pair, parted }
import ../rules/study { Study }

with test_tabs

test "a name that's half typed goes to its own species when another is chosen" {
  tab = open_study(parted(30, 10, [0, 1, 0]))
  tab.click("a")
  tab.type("Species", "alba")
  tab.click("b")
  expect tab.texts(css(".species")) == ["alba", "b", "c"] and tab.value("Species") == "b"
}

test "a date that's been typed is kept when a finger then taps a fork" {
  tab = open_study(parted(30, 10, [0, 1, 0]))
  tab.click("East")
  tab.type("Emerges (Ma)", "15")
  tab.finger_down("Date of a + b", 9.0, 9.0)
  tab.finger_up()
  expect tab.value("Splits (Ma)") == "10" and saved_study(tab).lands[1].emerged == 15
}

// Each field that's typed in, and what to choose to see it.
table Field | label: Str     | owner: Str {
  land      | "Land"         | "East"
  emergence | "Emerges (Ma)" | "East"
  sinking   | "Sinks (Ma)"   | "East"
  species   | "Species"      | "a"
  ancestor  | "Ancestor"     | "Date of a + b"
  split     | "Splits (Ma)"  | "Date of a + b"
}

fn Field.saved_in(self, study: Study) -> Text {
  match self {
    :land => study.lands[1].name
    :emergence => "{study.lands[1].emerged else -1}"
    :sinking => "{study.lands[1].sank else -1}"
    :species => study.family.nodes[2].name
    :ancestor => study.family.nodes[1].name
    :split => "{study.family.nodes[1].age}"
  }
}

// The ways to take a field off the page that don't move the focus by themselves.
type Exit = drag_land | drag_date | narrow_window

test "whatever takes a field away, what was typed in it is saved, and a drag still works" {
  set_time_limit(120s)
  field = each(Field.all)
  tab = open_study(parted(30, 10, [0, 1, 0]))
  tab.click(field.owner)
  tab.type(field.label, "15")
  match each(Exit.all) {
    :drag_land => {
      tab.finger_down(css("#map"), 230.0, 430.0)
      tab.finger_move(css("#map"), 230.0, 230.0)
      tab.finger_up()
      expect keyframes_of(tab, 0).any(keyframe => keyframe.2 == 200)
    }
    :drag_date => {
      tab.finger_down("Date of a + c", 9.0, 9.0)
      tab.finger_move(css("#axis"), 0.0, 5.0)
      tab.finger_up()
      expect saved_study(tab).family.root_age() == 40
    }
    :narrow_window => {
      tab.resize(600, 800)
      wait(1s)
      expect tab.count(css(".stacked")) == 1
    }
  }

  expect field.saved_in(saved_study(tab)) == "15"
}

// X's field, the dates of X and Root, the timeline's start and the count.
fn dating(tab: BrowserTab) -> List<Text> {
  start = tab.attribute("Time", "max") else ""
  [
    tab.value("Splits (Ma)"),
    date_of(tab, "Date of X"),
    date_of(tab, "Date of Root"),
    start,
    verdict(tab),
  ]
}

test "the keys take back a typed date, its pushes and the timeline's length, and put them back" {
  tab = open_study(pair())
  choose_fork(tab, "X")
  enter(tab, "Splits (Ma)", "120")
  tab.press("ctrl+z")
  expect dating(tab) == ["50", "50 Ma", "70 Ma", "100", "2 sea crossings"]
  tab.press("ctrl+shift+z")
  expect dating(tab) == ["120", "120 Ma", "121 Ma", "121", "1 sea crossing"]
  tab.press("ctrl+z")
  tab.click("Done")
  expect saved_study(tab) == pair() and tab.is_disabled("Undo")
}

test "while a date is half typed, the keys work on its text alone" {
  tab = open_study(pair())
  choose_fork(tab, "X")
  enter(tab, "Splits (Ma)", "60")
  tab.press("5")
  expect tab.value("Splits (Ma)") == "605"
  tab.press("ctrl+z")
  expect dating(tab) == ["60", "60 Ma", "70 Ma", "100", "1 sea crossing"]
  tab.press("ctrl+shift+z")
  expect dating(tab) == ["605", "60 Ma", "70 Ma", "100", "1 sea crossing"]
}

// The ways to be in a field with nothing half typed.
type Rest = entered | came_back | retyped | taken_back

fn come_to_rest(tab: BrowserTab, label: Str, rest: Rest) {
  match rest {
    :entered => {}
    :came_back => {
      tab.press("tab")
      tab.focus(label)
    }
    :retyped => for key in ["5", "backspace", "enter"] { tab.press(key) }
    :taken_back => for key in ["5", "ctrl+z"] { tab.press(key) }
  }
}

test "in any field that has nothing half typed, the keys go through just what the buttons do" {
  set_time_limit(120s)
  (owner, label, texts) = each(
    ("East", "Land", ["Orient", "Levant"]),
    ("East", "Emerges (Ma)", ["80", "120"]),
    ("East", "Sinks (Ma)", ["10", "120"]),
    ("a", "Species", ["alba", "rubra"]),
    ("Date of X", "Ancestor", ["Y", "Z"]),
    ("Date of X", "Splits (Ma)", ["80", "120"]),
    ("Date of X", "Range (Ma)", ["60 to 40", "120 to 40"]),
  )
  tab = open_study(pair())
  tab.press_in(owner, "enter")
  var steps: List<(Study, Text)> = [(pair(), tab.value(label))]
  for text in texts {
    enter(tab, label, text)
    steps.push((saved_study(tab), text))
  }

  come_to_rest(tab, label, each(Rest.all))

  // The third press of each has nothing left to do.
  for (key, step) in [
    ("z", 1), ("z", 0), ("z", 0), ("shift+z", 1), ("shift+z", 2), ("shift+z", 2),
  ] {
    tab.press("ctrl+{key}")
    expect (saved_study(tab), tab.value(label)) == steps[step] and tab.is_focused(label)
    expect tab.is_disabled("Undo") == (step == 0) and tab.is_disabled("Redo") == (step == 2)
  }

  // What was undone can be typed again.
  tab.press("ctrl+z")
  enter(tab, label, texts[1])
  expect saved_study(tab) == steps[2].0
}

test "the keys take back a new species from its own field, and bring it back" {
  tab = open_study(pair())
  tab.click("a")
  tab.click("Add a sister species")
  tab.press("ctrl+z")
  expect saved_study(tab) == pair()
  tab.press("ctrl+shift+z")
  expect saved_study(tab).family.species_count() == 5
}

test "a date that was refused isn't half typed" {
  tab = open_study(pair())
  choose_fork(tab, "X")
  enter(tab, "Splits (Ma)", "120")
  enter(tab, "Splits (Ma)", each("soon", "900"))
  tab.press("ctrl+z")
  expect dating(tab) == ["50", "50 Ma", "70 Ma", "100", "2 sea crossings"]
}

// The browser would take this typing for one run with the 52, since so little on the page changed.
test "taking back half-typed text stops at the date that was entered" {
  tab = open_study(pair())
  choose_fork(tab, "X")
  enter(tab, "Splits (Ma)", "52")
  for key in ["5", "ctrl+z"] { tab.press(key) }
  expect dating(tab) == ["52", "52 Ma", "70 Ma", "100", "2 sea crossings"]
}
