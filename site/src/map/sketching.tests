import test_tabs { css }
import ../helpers { drag_on_map, keyframes_of, open_study, saved_study, verdict }
import ../rules/fixtures { parted }

with test_tabs

const bridge = [(230, 380), (470, 380), (470, 420), (230, 420)]

test "a land bridge that's sketched over other lands saves a crossing" {
  tab = open_study(parted(30, 10, [0, 1, 0]))
  tab.type("Time", "5")
  tab.click("Sketch a land")
  drag_on_map(tab, bridge)
  expect tab.count(css(".stroke")) == 1
  tab.pointer_up()
  expect verdict(tab) == "No sea crossings" and tab.is_visible("Sketch a land")
  expect keyframes_of(tab, 3) == [(5, 350, 400, 0)] and keyframes_of(tab, 0) == [(0, 200, 400, 0)]
  tab.click("Undo")
  expect tab.count(css(".landmass")) == 3 and tab.count(css(".knob")) == 0
}

test "a line makes no land, and the next stroke starts afresh" {
  tab = open_study(parted(30, 10, [0, 1, 0]))
  tab.press("s")
  drag_on_map(tab, [(100, 600), (300, 600)])
  tab.pointer_up()
  expect tab.has_text(css(".toasts"), "too thin") and tab.count(css(".landmass")) == 3
  drag_on_map(tab, bridge)
  tab.pointer_up()
  expect saved_study(tab).lands[3].coast.size == 4
}

test "Escape drops the stroke, and then leaves the pad" {
  tab = open_study(parted(30, 10, [0, 1, 0]))
  tab.click("Sketch a land")
  drag_on_map(tab, bridge)
  tab.press("escape")
  tab.pointer_up()
  expect tab.count(css(".pad")) == 1 and tab.count(css(".stroke")) == 0
  tab.press("escape")
  expect tab.count(css(".pad")) == 0 and tab.is_disabled("Undo")
}

test "plain islands can be added until the map is full" {
  tab = open_study(parted(30, 10, [0, 1, 0]))
  for _ in 0..9 {
    tab.press("s")
    tab.click("Use a plain island")
  }

  tab.press("s")
  expect tab.is_visible("The map holds 12 lands at most.") and tab.count(css(".landmass")) == 12
  tab.click("Undo")
  expect tab.count(css(".pad")) == 0 and tab.is_visible("Sketch a land")
}
