import test_tabs { BrowserTab, css, open_tab }
import ../helpers { give_range, hold, open_study, point_at_age }
import ../rules/fixtures { pair, parted, ranged }

with test_tabs

fn rows(tab: BrowserTab) -> List<Text> { tab.texts(css("tbody tr")) }

test "the moves list crossings first, and a date shows that move on the map" {
  tab = open_study(parted(30, 26, [0, 1, 2]))
  tab.click("Moves")
  expect rows(tab) == ["By sea c East → Isle 10 Ma to today", "Over land a East → West 26 to 20 Ma"]
  tab.click("26 to 20 Ma")
  expect tab.texts(css(".when")) == ["20 Ma"]
}

test "the ancestors list every home that ties, and follow a fork as it's moved" {
  tab = open_study(parted(30, 10, [2, 2, 0]))
  tab.click("Ancestors")
  expect rows(tab) == ["a + c 30 Ma West or East", "a + b 10 Ma Isle"]
  tab.press_in("Date of a + b", "left")
  expect rows(tab) == ["a + c 30 Ma West or East", "a + b 11 Ma West or East"]
  tab.click("a")
  expect tab.value("Species") == "a"
}

test "once a fork has a range, the ancestors have their ranges and their best-case homes" {
  tab = open_tab("/")
  give_range(tab, "N. cunninghamii + N. menziesii", "90 to 15")
  give_range(tab, "Lophozonia", "95 to 30")
  give_range(tab, "Nothofagus", "110 to 55")
  tab.click("Ancestors")
  expect tab.texts(css("tbody tr:first-child td")) == [
    "Nothofagus",
    "68 Ma",
    "South America, Antarctica or Australia",
    "110 to 55 Ma",
    "South America, Africa, Antarctica, Australia or New Zealand",
  ]
  expect rows(tab).has("N. pumilio + N. dombeyi 18 Ma South America South America")
}

test "there are no best-case homes during a drag, or when no dating is plausible" {
  tab = open_study(ranged(pair(), [("X", 60, 56)]))
  tab.click("Ancestors")
  expect rows(tab)[1] == "X 50 Ma West or East 60 to 56 Ma West or East"
  hold(tab, "Date of Root")
  point_at_age(tab, 52, span: 100)
  expect rows(tab)[1] == "X 50 Ma West or East 60 to 56 Ma …"
  tab.pointer_up()
  expect rows(tab)[1] == "X 50 Ma West or East 60 to 56 Ma"
}

test "Gondwana breaks up in order, and no contact flickers" {
  tab = open_tab("/")
  tab.click("Contacts")
  expect rows(tab) == [
    "Antarctica and India 140 to 119 Ma",
    "Africa and Antarctica 140 to 118 Ma",
    "South America and Africa 140 to 103 Ma",
    "Australia and New Zealand 140 to 81 Ma",
    "India and Madagascar 140 to 76 Ma",
    "Antarctica and Australia 140 to 34 Ma",
    "South America and Antarctica 140 to 25 Ma",
    "Australia and New Guinea 10 to 1 Ma",
  ]
}

test "a family that stays put has no moves" {
  tab = open_study(parted(30, 10, [0, 0, 0]))
  tab.click("Moves")
  expect tab.is_visible("No lineage moves between lands.")
}
