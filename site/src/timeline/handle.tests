import test_tabs { becomes_true, css, open_tab, wait }
import ../helpers {
  date_of, enter, hold, open_study, point_at_age, saved_study, set_start, verdict,
}
import ../rules/ages { Age }
import ../rules/fixtures { canaries, pair, parted, square, study_of, trio }
import ../rules/lands { Land }
import ../rules/study { Entries }

with test_tabs

const fork = "Date of a + b"
const root = "Date of a + c"

test "the count changes as a date is dragged past the parting, and the map follows it" {
  tab = open_study(parted(30, 10, [0, 1, 0]))
  hold(tab, fork)
  point_at_age(tab, 19)
  expect verdict(tab) == "1 sea crossing" and tab.texts(css(".when")) == ["19 Ma"]
  point_at_age(tab, 20)
  expect verdict(tab) == "No sea crossings" and tab.count(css(".contact")) == 1
  tab.pointer_up()
  tab.reload()
  expect date_of(tab, fork) == "20 Ma" and verdict(tab) == "No sea crossings"
}

test "a drag pushes an ancestor, which springs back, and the whole drag is one step to undo" {
  tab = open_study(parted(30, 10, [0, 1, 0]))
  hold(tab, fork)
  point_at_age(tab, 35)
  expect date_of(tab, root) == "36 Ma"
  point_at_age(tab, 25)
  expect date_of(tab, root) == "30 Ma"
  tab.pointer_up()
  tab.click("Undo")
  expect date_of(tab, fork) == "10 Ma" and tab.is_disabled("Undo")
  tab.click("Redo")
  expect date_of(tab, fork) == "25 Ma"
}

test "Escape or Undo cancels a drag, and later moves do nothing" {
  key = each("escape", "ctrl+z")
  tab = open_study(parted(30, 10, [0, 1, 0]))
  hold(tab, fork)
  point_at_age(tab, 25)
  wait(1s)
  tab.press(key)
  point_at_age(tab, 28)
  tab.pointer_up()
  expect date_of(tab, fork) == "10 Ma" and tab.is_disabled("Undo")
}

test "a touch that's interrupted changes nothing" {
  tab = open_study(parted(30, 10, [0, 1, 0]))
  tab.finger_down(fork, 9.0, 9.0)
  tab.finger_move(css("#axis"), 0.0, 5.0)
  expect date_of(tab, fork) == "39 Ma"
  tab.cancel_touch()
  expect date_of(tab, fork) == "10 Ma" and saved_study(tab) == parted(30, 10, [0, 1, 0])
}

test "a click only selects a fork, and the arrow keys move it" {
  tab = open_study(parted(30, 10, [0, 1, 0]))
  tab.click(fork)
  expect tab.is_disabled("Undo") and tab.count(css(".sprout.is-selected")) == 2
  tab.press_in(fork, "shift+left")
  tab.press("right")
  expect date_of(tab, fork) == "19 Ma"
  for _ in 0..4 { tab.press_in(root, "shift+right") }
  expect date_of(tab, root) == "2 Ma" and date_of(tab, fork) == "1 Ma"
}

test "an emergence and a sinking stop a step apart, and neither lengthens the timeline" {
  tab = open_study(pair())
  tab.click("East")
  enter(tab, "Emerges (Ma)", "95")
  enter(tab, "Sinks (Ma)", "80")
  for (handle, key, date) in [
    ("East emerges", "shift+right", "85 Ma"),
    ("East emerges", "shift+right", "81 Ma"),
    ("East sinks", "shift+left", "80 Ma"),
    ("East emerges", "shift+left", "91 Ma"),
    ("East emerges", "shift+left", "Before the start"),
    ("East sinks", "shift+left", "90 Ma"),
    ("East sinks", "shift+left", "99 Ma"),
  ] {
    tab.press_in(handle, key)
    expect date_of(tab, handle) == date and tab.attribute("Time", "max") == "100"
  }
}

test "a keyframe stops at the timeline's start" {
  tab = open_study(pair())
  for age in [65, 75, 85, 95, 100] {
    tab.press_in("Keyframe 2 of East", "shift+left")
    expect date_of(tab, "Keyframe 2 of East") == "{age} Ma"
      and tab.attribute("Time", "max") == "100"
  }
}

test "Enter keeps an emergence that's at the very start of the timeline" {
  tab = open_study(canaries())
  tab.click("Tenerife")
  enter(tab, "Emerges (Ma)", "8")
  expect set_start(tab, "8")
  tab.press_in("Tenerife emerges", "enter")
  expect set_start(tab, "20")
  expect tab.value("Emerges (Ma)") == "8.0"
  tab.click("Done")
  tab.type("Time", "80")
  expect tab.count(css(`[data-land="Tenerife"]`)) == 1
  tab.type("Time", "81")
  expect tab.count(css(`[data-land="Tenerife"]`)) == 0
}

test "Enter keeps a sinking that's at the very start of the timeline" {
  tab = open_study(canaries())
  tab.click("Tenerife")
  enter(tab, "Sinks (Ma)", "8")
  expect set_start(tab, "8")
  tab.press_in("Tenerife sinks", "enter")
  expect tab.value("Sinks (Ma)") == "8.0"
}

test "choosing any handle changes nothing" {
  set_time_limit(120s)

  // Each date in turn is at the timeline's start, or a step from it.
  emerged: Age? = each(none, some(10), some(11))
  sank: Age? = each(none, some(9), some(10), some(11))
  if emerged is some(rose) and sank is some(fell) and rose <= fell { return }  // No study has this.
  (keyframe, root_age) = each((10, 10), (10, 11), (11, 10))
  isle = Land { ..square("Isle", 1, [(Age(keyframe), 200)]), emerged, sank }
  lands: List<Land> = [square("Main", 0, [(0, 700)]), isle]
  var study =
    study_of(Entries { ..canaries().entries(), lands, family: trio(root_age, 9, [0, 0, 0]) })
  study.set_span(study.shortest_span())
  tab = open_study(study)
  var handles: List<Text> = [root, fork, "Main emerges", "Isle emerges", "Keyframe 1 of Isle"]
  if sank is not none { handles.push("Isle sinks") }
  for handle in handles {
    tab.click(handle)
    tab.press_in(handle, "enter")
    expect saved_study(tab) == study and tab.is_disabled("Undo")
    tab.press("escape")  // Its tooltip would cover the next handle.
  }
}

test "a change in another tab ends a drag here, and can't be erased by Undo" {
  first = open_study(parted(30, 10, [0, 1, 0]))
  first.press_in(root, "left")
  second = open_tab("/")
  hold(first, fork)
  point_at_age(first, 25)
  second.press_in(root, "left")
  expect becomes_true(2s, () => date_of(first, root) == "32 Ma")
  first.pointer_up()
  expect date_of(first, fork) == "10 Ma" and first.is_disabled("Undo")
}

test "work goes on when the browser can't save it" {
  tab = open_study(parted(30, 10, [0, 1, 0]))
  tab.set_storage_full(true)
  tab.press_in(fork, "left")
  tab.press_in(fork, "left")
  expect date_of(tab, fork) == "12 Ma"
}
