import test_tabs { css, open_tab }
import ../helpers {
  date_of, enter, give_range, messages, open_file, open_study, range_of, saved_study, set_start,
  verdict,
}
import ../rules/fixtures { canaries, pair, ranged }

with test_tabs

const field = "Range (Ma)"

test "a range is typed in either order, changes no date or count, and goes if its field is emptied" {
  tab = open_study(pair())
  give_range(tab, "X", each("60 to 55", "55-60", "54.5 to 60.4"))
  expect tab.value(field) == "60 to 55" and messages(tab).is_empty()
  expect saved_study(tab) == ranged(pair(), [("X", 60, 55)]) and verdict(tab) == "2 sea crossings"
  enter(tab, field, "55 - 60")
  expect tab.value(field) == "60 to 55"
  enter(tab, field, " ")
  expect tab.value(field) == "" and saved_study(tab) == pair()
}

test "an island's range is in tenths" {
  tab = open_study(canaries())
  give_range(tab, "Species 1 + Species 2", "0-4,66")
  expect tab.value(field) == "4.7 to 0.0"
  enter(tab, field, "50.1 to 3")
  expect tab.value(field) == "4.7 to 0.0" and messages(tab)[0].contains("starts at 50.0 Ma")
}

test "a range lengthens the timeline in one step to undo, and one that's refused changes nothing" {
  tab = open_study(pair())
  give_range(tab, "Root", "120.4 to 60")
  expect tab.value(field) == "120 to 60" and tab.attribute("Time", "max") == "120"
  expect messages(tab) == ["The timeline was lengthened to start at 120 Ma."]
  expect not set_start(tab, "119")
  (text, reason) = each(
    ("501 to 60", "The longest timeline starts at 500 Ma, so a range can't go back beyond that."),
    ("60", "A range is two dates, such as 55 to 30."),
    ("old to young", "A range is two dates, such as 55 to 30."),
  )
  enter(tab, field, text)
  expect messages(tab)[0] == reason and tab.value(field) == "120 to 60"
  tab.click("Undo")
  expect tab.value(field) == "" and saved_study(tab) == pair() and tab.is_disabled("Undo")
}

test "a range that lengthens the timeline leaves the playhead where it was" {
  tab = open_study(pair())
  give_range(tab, "X", "120 to 40")
  expect messages(tab) == ["The timeline was lengthened to start at 120 Ma."]
  expect tab.value("Time") == "50"
}

test "a range doesn't restrict its fork's date" {
  tab = open_study(ranged(pair(), [("X", 50, 40)]))
  tab.press_in("Date of X", "left")
  expect date_of(tab, "Date of X") == "51 Ma"
  enter(tab, "Splits (Ma)", "12")
  expect date_of(tab, "Date of X") == "12 Ma" and tab.value(field) == "50 to 40"
}

test "a range stays with its own fork as species come and go" {
  tab = open_study(ranged(pair(), [("X", 60, 40), ("Y", 55, 40), ("Root", 80, 58)]))
  tab.click("a")
  tab.click("Delete species")
  expect tab.count(css(".fork")) == 2
  expect range_of(tab, "Y") == "55 to 40" and range_of(tab, "Root") == "80 to 58"
  tab.click("b")
  tab.click("Delete species")
  expect tab.count(css(".fork")) == 1
  expect date_of(tab, "Date of Y") == "45 Ma" and range_of(tab, "Y") == "55 to 40"
  tab.click("c")
  tab.click("Add a sister species")
  expect range_of(tab, "c + Species 1") == "" and range_of(tab, "Y") == "55 to 40"
}

test "ranges are still there after a reload, and after Download and Open" {
  ranges = [
    ("N. cunninghamii + N. menziesii", "90 to 15"),
    ("Lophozonia", "95 to 30"),
    ("Nothofagus", "110 to 55"),
  ]
  tab = open_tab("/")
  for (title, text) in ranges { give_range(tab, title, text) }
  tab.reload()
  tab.click("Download")
  other = open_tab("/", browser: "colleague")
  open_file(other, "beeches.json", tab.downloads()[0].body)
  for (title, text) in ranges {
    expect range_of(tab, title) == text and range_of(other, title) == text
  }
}
