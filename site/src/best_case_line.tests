import test_tabs { BrowserTab, css, open_tab, wait }
import ./examples/examples { beeches }
import ./helpers {
  best_case_of, date_of, drag_on_map, give_range, hold, open_study, point_at_age, saved_study,
  verdict,
}
import ./rules/fixtures { pair, ranged }
import ./rules/study { Study }

with test_tabs

const use_dates = "Use these dates"
const already = "The tree is already at its best case."
const waiting = "The best case is worked out when you let go."

// The forks whose saved dates aren't what they were in this study.
fn moved(tab: BrowserTab, before: Study) -> List<Text> {
  after = saved_study(tab).family
  after.forks()
    .filter(id => after.nodes[id].age != before.family.nodes[id].age)
    .map(id => "{after.title(id)} {after.nodes[id].age}")
}

test "the best case comes with the first range, and its dates are one step to undo" {
  tab = open_study(pair())
  expect best_case_of(tab) == "" and not tab.is_visible(use_dates)
  give_range(tab, "X", "60 to 40")
  give_range(tab, "Y", "40-55")
  expect verdict(tab) == "2 sea crossings"
  expect best_case_of(tab) == "Best case: no sea crossings. It moves 2 forks."
  tab.click(use_dates)
  expect moved(tab, pair()) == ["X 55", "Y 55"] and verdict(tab) == "No sea crossings"
  expect best_case_of(tab) == "Best case: no sea crossings. {already}"
  expect not tab.is_visible(use_dates)
  tab.click("Undo")
  expect saved_study(tab) == ranged(pair(), [("X", 60, 40), ("Y", 55, 40)])

  give_range(tab, "Y", "54 to 40")
  expect best_case_of(tab) == "Best case: 1 sea crossing. It moves X to 55 Ma."
  tab.click(use_dates)
  expect moved(tab, pair()) == ["X 55"] and verdict(tab) == "1 sea crossing"
  for fork in ["X", "Y"] { give_range(tab, fork, "") }
  expect best_case_of(tab) == ""
}

test "the beeches save a crossing only if three forks can go back together" {
  tab = open_tab("/")
  give_range(tab, "N. cunninghamii + N. menziesii", "90 to 15")
  give_range(tab, "Lophozonia", "95 to 30")
  expect best_case_of(tab) == "Best case: 3 sea crossings. {already}"
  give_range(tab, "Nothofagus", "110 to 55")
  expect best_case_of(tab) == "Best case: 2 sea crossings. It moves 3 forks."
  tab.click(use_dates)
  expect moved(tab, beeches)
    == ["Nothofagus 83", "Lophozonia 82", "N. cunninghamii + N. menziesii 81"]
  expect verdict(tab) == "2 sea crossings"
}

test "the best case can be worse than the count, or have no plausible dating" {
  tab = open_tab("/")
  give_range(tab, "Fuscospora", "33 to 20")
  expect date_of(tab, "Date of Fuscospora") == "44 Ma" and tab.count(css(".outside")) == 1
  expect verdict(tab) == "3 sea crossings"
  expect best_case_of(tab) == "Best case: 4 sea crossings. It moves Fuscospora to 33 Ma."
  give_range(tab, "Fuscospora", "32 to 20")
  expect best_case_of(tab)
    == "No dating is plausible. N. gunnii + N. solandri (32 Ma) has no room, since its ancestor "
      + "Fuscospora (32 to 20 Ma) has to be at least a step older."
  expect not tab.is_visible(use_dates)
}

test "a fork whose range is just today has no room, and no ancestor is blamed" {
  tab = open_study(ranged(pair(), [("Y", 0, 0)]))
  expect best_case_of(tab)
    == "No dating is plausible. Y (today) has no room, since a fork has to be at least a step "
      + "older than its species."
}

test "a study with no history may have a best case, or no plausible dating that has one" {
  var study = ranged(pair(), [("X", 60, 40), ("Y", 55, 40), ("Root", 80, 58)])
  for land in 0..2 { study.enter_date(:emergence(land), 60) }
  tab = open_study(study)
  expect verdict(tab) == "No possible history"
  expect best_case_of(tab) == "Best case: no sea crossings. It moves 3 forks."
  tab.click(use_dates)
  expect moved(tab, study) == ["Root 60", "X 55", "Y 55"] and verdict(tab) == "No sea crossings"
  give_range(tab, "Root", "80 to 61")
  expect best_case_of(tab) == "No plausible dating has a history." and not tab.is_visible(use_dates)
}

test "a drag shows no best case until it's let go or canceled, and doesn't shift the tree" {
  tab = open_study(ranged(pair(), [("X", 60, 40)]))
  top = tab.bounding_box(css(".tree")).y
  hold(tab, "Date of Y")
  expect best_case_of(tab) == "Best case: 1 sea crossing. It moves X to 55 Ma."
  point_at_age(tab, 58, span: 100)
  expect best_case_of(tab) == waiting and not tab.is_visible(use_dates)
  expect tab.bounding_box(css(".tree")).y == top
  is_canceled = each(false, true)
  if is_canceled { tab.press("escape") }
  tab.pointer_up()
  count = if is_canceled { "1 sea crossing" } else { "no sea crossings" }
  expect best_case_of(tab) == "Best case: {count}. It moves X to 55 Ma."
}

test "the best case follows a land that's dragged" {
  tab = open_study(ranged(pair(), [("X", 60, 40)]))
  drag_on_map(tab, [(880, 430), (330, 430)])
  expect best_case_of(tab) == waiting
  tab.pointer_up()
  expect best_case_of(tab) == "Best case: no sea crossings. {already}"
}

test "the dates that are used take in another tab's change, and a range that's still being typed" {
  tab = open_study(ranged(pair(), [("X", 60, 40)]))
  give_range(open_tab("/"), "Y", "60 to 57")
  wait(2s)
  tab.press_in("Date of X", "enter")
  tab.type("Range (Ma)", "60 to 59")
  tab.click(use_dates)
  expect moved(tab, pair()) == ["X 59", "Y 57"]
}
