import test_tabs { BrowserTab, css, open_tab }
import ../helpers { attribute_of, open_study }
import ../rules/fixtures { parted }

with test_tabs

fn living_on(tab: BrowserTab, land: Str) -> Int {
  tab.count(css(`[data-on="` + land + `"] .sprout:not(.is-ghost)`))
}

test "today each species stands on its home, and every crossing has its arrow" {
  tab = open_tab("/")
  homes = ["South America", "Australia", "New Zealand", "New Guinea", "New Caledonia", "Antarctica"]
  expect homes.map(home => living_on(tab, home)) == [4, 2, 3, 1, 2, 0]
  expect tab.count(css(".is-ghost")) == 0 and tab.count(css(".journey.is-crossing")) == 3
}

test "the first ancestor appears at its date, with a ghost on each other home that ties" {
  tab = open_tab("/")
  tab.type("Time", "69")
  expect tab.count(css(".sprout")) == 0
  tab.type("Time", "68")
  expect tab.count(css(".sprout")) == 3 and tab.count(css(".sprout.is-ghost")) == 2
  expect tab.count(css(`[data-on="New Zealand"] .sprout`)) == 0
  expect tab.count(css(".journey.is-crossing")) == 0
}

test "a lineage reaches an island when its crossing lands" {
  tab = open_tab("/")
  tab.type("Time", "21")
  expect living_on(tab, "New Zealand") == 0
  tab.type("Time", "20")
  expect living_on(tab, "New Zealand") == 1
}

test "a crossing's arrow runs from the middle of the old home to the middle of the new" {
  tab = open_study(parted(30, 16, [0, 1, 0]))
  numbers = attribute_of(tab, ".trail", "d").words().list().filter_map(word => word.to_float())
  expect numbers[0].is_near(200.0, 1.0) and numbers[4].is_near(500.0, 1.0)
}

test "partway along a branch, a lineage is on every land that ties at that time" {
  // The lands part at 20, and a and b split at 16, so either of them could be the one to cross.
  (age, counts) = each((25, [2, 2, 0]), (18, [2, 1, 0]), (8, [3, 2, 0]), (0, [2, 1, 0]))
  tab = open_study(parted(30, 16, [0, 1, 0]))
  tab.type("Time", "{age}")
  lands = ["West", "East", "Isle"]
  expect lands.map(land => tab.count(css(`[data-on="` + land + `"] .sprout`))) == counts
  expect lands.sum(land => living_on(tab, land)) == if age > 16 { 2 } else { 3 }
}
