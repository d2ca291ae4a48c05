import test_tabs { css, wait }
import ../helpers { drag_on_map, keyframes_of, open_study, verdict }
import ../rules/fixtures { parted }

with test_tabs

test "dragging a land sets a keyframe at the playhead, and the count follows at once" {
  tab = open_study(parted(30, 10, [0, 1, 0]))
  tab.type("Time", "10")
  drag_on_map(tab, [(430, 430), (380, 430), (330, 440)])
  expect verdict(tab) == "No sea crossings"
  tab.pointer_up()
  expect keyframes_of(tab, 1) == [(0, 500, 400, 0), (10, 300, 410, 0), (20, 300, 400, 0)]
  tab.click("Undo")
  expect verdict(tab) == "1 sea crossing" and tab.is_disabled("Undo")
}

test "a click selects a land without adding a keyframe, and Escape cancels a drag" {
  tab = open_study(parted(30, 10, [0, 1, 0]))
  tab.type("Time", "10")
  drag_on_map(tab, [(430, 430), (432, 430)])
  tab.pointer_up()
  expect tab.count(css(".knob")) == 1 and tab.is_disabled("Undo")
  drag_on_map(tab, [(430, 430), (600, 600)])
  tab.press("escape")
  tab.pointer_up()
  expect tab.is_disabled("Undo")
}

test "a land can be dragged by its plants, and stays on the map" {
  tab = open_study(parted(30, 10, [0, 1, 0]))
  drag_on_map(tab, [(500, 400), (500, 850)])
  tab.pointer_up()
  expect keyframes_of(tab, 1)[0] == (0, 500, 800, 0)
}

test "the knob turns a land, past half a circle" {
  tab = open_study(parted(30, 10, [0, 1, 0]))
  tab.click("East")
  drag_on_map(tab, [(500, 314), (600, 400), (500, 500), (400, 400)])
  tab.pointer_up()
  expect keyframes_of(tab, 1)[0] == (0, 500, 400, 270)
}

test "a land keeps up with the pointer on a map that's zoomed in" {
  tab = open_study(parted(30, 10, [0, 1, 0]))
  tab.click("Zoom in")
  wait(1s)
  drag_on_map(tab, [(530, 430), (580, 380)])
  tab.pointer_up()
  expect keyframes_of(tab, 1)[0] == (0, 550, 350, 0)
}

test "a finger moves a land, and doesn't scroll the page" {
  tab = open_study(parted(30, 10, [0, 1, 0]))
  tab.finger_down(css("#map"), 530.0, 430.0)
  tab.finger_move(css("#map"), 530.0, 230.0)
  tab.finger_up()
  expect keyframes_of(tab, 1)[0] == (0, 500, 200, 0)
}

test "the keyboard moves and turns a land" {
  tab = open_study(parted(30, 10, [0, 1, 0]))
  tab.press_in("Move West", "shift+down")
  tab.press("left")
  tab.press("]")
  expect keyframes_of(tab, 0) == [(0, 196, 420, 3)]
}
