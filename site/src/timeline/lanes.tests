import test_tabs { css }
import ../helpers { attribute_of, date_of, hold, open_study, point_at_age, verdict }
import ../rules/fixtures { parted }

with test_tabs

test "a lane says when its land touches another, and when it's alone" {
  tab = open_study(parted(30, 10, [0, 1, 0]))
  expect attribute_of(tab, `[data-lane="East"] .is-joined`, "data-tip")
    == "Touches West, 40 to 20 Ma"
  expect attribute_of(tab, `[data-lane="East"] .spell:not(.is-joined)`, "data-tip")
    == "Alone, 19 Ma to today"
  expect attribute_of(tab, `[data-lane="Isle"] .spell`, "data-tip") == "Alone, 10 Ma to today"
  expect tab.count(css(`[data-lane="East"] .keyframe`)) == 2

  // It covers the steps from 10 to 0, on a timeline of 40.
  style = attribute_of(tab, `[data-lane="Isle"] .spell`, "style").replace(" ", "")
  expect style.contains("left:73.75%") and style.contains("width:26.25%")
}

test "dragging a keyframe delays the parting, which saves a crossing" {
  tab = open_study(parted(30, 10, [0, 1, 0]))
  hold(tab, "Keyframe 2 of East")
  point_at_age(tab, 10)
  expect verdict(tab) == "No sea crossings"
  point_at_age(tab, -5)
  tab.pointer_up()
  expect date_of(tab, "Keyframe 2 of East") == "1 Ma"
}

test "an island that emerges earlier can hold the ancestor" {
  tab = open_study(parted(30, 11, [2, 2, 0]))
  expect verdict(tab) == "2 sea crossings"
  tab.press_in("Isle emerges", "left")
  expect verdict(tab) == "1 sea crossing" and date_of(tab, "Isle emerges") == "11 Ma"
}

test "the handle of a land that emerges before the start says so, and shows no date" {
  tab = open_study(parted(30, 10, [0, 1, 0]))
  expect date_of(tab, "West emerges") == "Before the start"
  expect tab.attribute("West emerges", "data-tip") == "Emerges before the start"
  expect date_of(tab, "Isle emerges") == "10 Ma"
  expect tab.attribute("Isle emerges", "data-tip") == "Emerges, 10 Ma"
}

test "with no land for the first ancestor there's no history, and the page says why" {
  tab = open_study(parted(35, 11, [0, 1, 0]))
  tab.press_in("West emerges", "shift+right")
  tab.press_in("East emerges", "shift+right")
  expect verdict(tab) == "No possible history" and tab.count(css(".sprout")) == 0
  expect tab.is_visible("No land is above the sea at 35 Ma, so the family has nowhere to live.")
  tab.click("Move it forward to 30 Ma")
  expect verdict(tab) == "1 sea crossing"
}
