import test_tabs { BrowserTab, css, open_tab }
import ../examples/examples
import ../helpers {
  best_case_of, choose_fork, date_of, enter, give_range, messages, open_study, range_of,
  recalibrate, saved_study, verdict,
}
import ../rules/fixtures { pair, ranged }

with test_tabs

const field = "New date (Ma)"

// The dates of all the forks on the timeline, oldest first.
fn fork_dates(tab: BrowserTab) -> List<Int> {
  tree = saved_study(tab).family
  tree.forks()
    .map(
      id => date_of(tab, "Date of {tree.title(id)}").cut(' ').0.to_int() else panic("it's whole")
    )
    .sorted()
    .reversed()
}

fn pair_dates(tab: BrowserTab) -> List<Text> {
  ["Root", "X", "Y"].map(title => date_of(tab, "Date of {title}"))
}

fn problem_of(tab: BrowserTab) -> Text { tab.texts(css("dialog [role=alert]")).join("") }

test "every date of the beeches grows by a quarter, and is there after a reload" {
  tab = open_tab("/")
  recalibrate(tab, "Nothofagus", "85")
  expect messages(tab) == ["The tree was recalibrated by a factor of 1.25."]
  expect tab.texts(css(".when")) == ["85 Ma"] and tab.count(css("dialog")) == 0
  for _ in 0..2 {
    expect fork_dates(tab) == [85, 73, 60, 55, 48, 40, 30, 28, 23, 15, 10]
    expect verdict(tab) == "3 sea crossings" and tab.attribute("Time", "max") == "140"
    tab.reload()
  }
}

test "any fork can set the factor, which comes from the step that's nearest to what's typed" {
  tab = open_study(pair())
  recalibrate(tab, "X", "60")
  expect pair_dates(tab) == ["84 Ma", "60 Ma", "54 Ma"] and verdict(tab) == "1 sea crossing"
  tab.click("Undo")
  recalibrate(tab, "Y", "55.4")
  expect messages(tab)[0] == "The tree was recalibrated by a factor of 1.22."
  expect pair_dates(tab) == ["86 Ma", "61 Ma", "55 Ma"] and verdict(tab) == "No sea crossings"
}

test "ranges grow too and lengthen the timeline, and one Undo takes it all back" {
  study = ranged(pair(), [("X", 60, 40), ("Root", 80, 58)])
  tab = open_study(study)
  recalibrate(tab, "Root", "105")
  expect messages(tab) == [
    "The timeline was lengthened to start at 120 Ma.",
    "The tree was recalibrated by a factor of 1.50.",
  ]
  expect tab.texts(css(".when")) == ["105 Ma"] and tab.attribute("Time", "max") == "120"
  expect pair_dates(tab) == ["105 Ma", "75 Ma", "68 Ma"] and verdict(tab) == "No sea crossings"
  expect ["Root", "X", "Y"].map(title => range_of(tab, title)) == ["120 to 87", "90 to 60", ""]
  tab.click("Undo")
  expect saved_study(tab) == study and tab.attribute("Time", "max") == "100"
  expect tab.is_disabled("Undo")
}

test "a root that passes the start lengthens the timeline, which the page says after the factor" {
  tab = open_study(pair())
  give_range(tab, "X", "60 to 40")
  recalibrate(tab, "X", "100")
  expect pair_dates(tab) == ["140 Ma", "100 Ma", "90 Ma"] and tab.value("Time") == "100"
  expect verdict(tab) == "No sea crossings"
  expect messages(tab).reversed() == [
    "The tree was recalibrated by a factor of 2.00.",
    "The timeline was lengthened to start at 140 Ma.",
  ]
}

test "a tree that shrinks keeps its timeline, and a fork that was outside its range still is" {
  tab = open_study(ranged(pair(), [("X", 60, 55)]))
  expect best_case_of(tab).starts_with("Best case: 1 sea crossing.")
  recalibrate(tab, "Root", "35")
  expect pair_dates(tab) == ["35 Ma", "25 Ma", "23 Ma"] and range_of(tab, "X") == "30 to 28"
  expect tab.texts(css(`[aria-label="Date of X"] .outside`)) == ["!"]
  expect tab.attribute("Time", "max") == "100" and verdict(tab) == "2 sea crossings"
  expect best_case_of(tab).starts_with("Best case: 2 sea crossings.")
}

test "neither a refusal nor the present date is a step to undo, and a range is cut at 500 Ma" {
  tab = open_study(pair())
  give_range(tab, "Root", "80 to 58")
  recalibrate(tab, "X", "358")
  expect problem_of(tab)
    == "The root would pass the longest timeline (500 Ma), so X can't be recalibrated to more than 357 Ma."
  for nonsense in ["soon", "-5", ""] {
    tab.type(field, nonsense)
    expect problem_of(tab) == ""
    tab.press("enter")
    expect problem_of(tab) == "Enter a number of millions of years, such as 25."
  }

  expect messages(tab).is_empty() and tab.texts(css(".when")) == ["50 Ma"]
  enter(tab, field, "50")
  expect messages(tab)
    == ["That's its present date, so the factor is 1.00 and nothing has changed."]
  expect saved_study(tab) == ranged(pair(), [("Root", 80, 58)])
  tab.click("Undo")
  expect saved_study(tab) == pair() and tab.is_disabled("Undo")
  tab.click("Redo")
  recalibrate(tab, "X", "357")
  expect messages(tab)[..2] == [
    "The timeline was lengthened to start at 500 Ma.",
    "The tree was recalibrated by a factor of 7.14. 1 range was cut at 500 Ma.",
  ]
  expect pair_dates(tab) == ["500 Ma", "357 Ma", "321 Ma"] and range_of(tab, "Root") == "500 to 414"
}

test "the silverswords are recalibrated in tenths, and their islands keep their dates" {
  tab = open_study(examples.silverswords)
  expect verdict(tab) == "7 sea crossings"
  recalibrate(tab, "Silversword alliance", "4,9")
  expect messages(tab) == ["The tree was recalibrated by a factor of 0.91."]
  expect date_of(tab, "Date of Argyroxiphium") == "1.1 Ma"
  expect date_of(tab, "Date of Railliardia") == "2.1 Ma" and verdict(tab) == "5 sea crossings"
  expect saved_study(tab).lands == examples.silverswords.lands
}

test "the page says when forks have to be kept apart, or can't be" {
  tab = open_study(pair())
  recalibrate(tab, "Root", "1")
  expect problem_of(tab) == "Root needs room for its descendants, so it can't split after 2 Ma."
  expect saved_study(tab) == pair()
  enter(tab, field, "2")
  expect pair_dates(tab) == ["2 Ma", "1 Ma", "1 Ma"]
  tab.click("Undo")
  recalibrate(tab, "X", "1")
  expect pair_dates(tab) == ["2 Ma", "1 Ma", "1 Ma"]
  expect messages(tab)[0]
    == "The tree was recalibrated by a factor of 0.02. "
      + "1 fork was moved, to keep each ancestor a step before its descendants."
}

test "leaving the dialog changes nothing, and keeps the fork chosen" {
  tab = open_study(pair())
  choose_fork(tab, "X")
  tab.click("Recalibrate")
  expect tab.is_focused(field)
  tab.type(field, "60")
  if each(true, false) { tab.click("Cancel") } else { tab.press("escape") }
  expect tab.count(css("dialog")) == 0 and tab.is_disabled("Undo")
  expect tab.value("Splits (Ma)") == "50" and tab.is_focused("Recalibrate")
}

test "the factor comes from the date that the fork has by then, though another tab has moved it" {
  tab = open_study(pair())
  choose_fork(tab, "X")
  tab.click("Recalibrate")
  other = open_tab("/")
  choose_fork(other, "X")
  enter(other, "Splits (Ma)", "30")
  enter(tab, field, "60")
  expect pair_dates(tab) == ["140 Ma", "60 Ma", "90 Ma"]
}
