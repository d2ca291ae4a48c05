import test_tabs { css, role }
import ../helpers { date_of, enter, open_study, verdict }
import ../rules/fixtures { parted }

with test_tabs

test "a new home changes the count, and a species with none may end up anywhere" {
  tab = open_study(parted(30, 10, [0, 1, 0]))
  tab.click("c")
  tab.type("Present home", "Isle")
  expect verdict(tab) == "2 sea crossings"
  tab.type("Present home", "Not chosen")
  expect verdict(tab) == "1 sea crossing"
  expect tab.has_text(css(".verdict"), "1 species has no home yet, so it may end up on any land.")
}

test "a species with no home still has to leave land that sinks, and the headline allows for that" {
  var study = parted(30, 5, [2, 2, 2])
  for land in 0..2 { study.enter_date(:sinking(land), 3) }
  study.set_home(4, none)
  tab = open_study(study)
  tab.click("Moves")
  expect verdict(tab) == "2 sea crossings"
  expect tab.texts(css("tbody tr")).has("By sea c East → Isle 10 to 3 Ma")
  expect tab.has_text(css(".verdict"), "1 species has no home yet, so it may end up on any land.")
}

test "a sister species can be added, named and deleted, down to the last two" {
  tab = open_study(parted(30, 10, [0, 1, 0]))
  tab.click("a")
  tab.click("Add a sister species")
  expect tab.is_focused("Species") and tab.value("Species") == "Species 1"
  enter(tab, "Species", "d")
  expect date_of(tab, "Date of a + d") == "5 Ma"
  enter(tab, "Species", " ")
  expect tab.value("Species") == "d" and tab.has_text(css(".toasts"), "A species needs a name.")
  for name in ["a", "c"] {
    tab.click(name)
    tab.click("Delete species")
  }

  tab.click("b")
  expect tab.texts(css(".species")) == ["d", "b"] and tab.is_disabled("Delete species")
}

test "a typed date is kept within the rules, and nonsense is turned down" {
  tab = open_study(parted(30, 10, [0, 1, 0]))
  tab.press_in("Date of a + b", "enter")
  enter(tab, "Splits (Ma)", "900")
  expect tab.value("Splits (Ma)") == "10" and tab.has_text(css(".toasts"), "can't split before 499")
  enter(tab, "Splits (Ma)", "39")
  expect tab.value("Splits (Ma)") == "39" and date_of(tab, "Date of a + c") == "40 Ma"
  for nonsense in ["soon", "-3", "", "NaN"] {
    enter(tab, "Splits (Ma)", nonsense)
    expect tab.value("Splits (Ma)") == "39"
  }
}

test "each home that ties can be shown, and the count stays the same" {
  tab = open_study(parted(8, 4, [0, 0, 1]))
  tab.press_in("Date of a + c", "enter")
  expect tab.texts(css(".homes button")) == ["On West", "On East"]
  expect tab.count(css(`[aria-label="Date of a + c"] circle`)) == 2
  tab.click("On East")
  expect verdict(tab) == "1 sea crossing"
    and tab.is_visible(role(:img, "Sea crossing from East to West"))
  tab.click("On West")
  expect tab.is_visible(role(:img, "Sea crossing from West to East"))
  tab.press_in("Date of a + b", "enter")
  expect tab.is_visible("Every best history puts it on West.")
}
