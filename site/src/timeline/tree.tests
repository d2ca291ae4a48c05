import test_tabs { css, open_tab, role }
import ../helpers { attribute_of, verdict }

with test_tabs

test "the tree lists its species in order, and marks each crossing" {
  tab = open_tab("/")
  expect verdict(tab) == "3 sea crossings" and tab.count(css(".crossing")) == 3
  expect tab.count(role(:img, "Sea crossing from Australia to New Zealand")) == 2
  expect tab.texts(css(".species"))[..4]
    == ["N. obliqua", "N. cunninghamii", "N. menziesii", "N. alessandrii"]
}

test "a branch changes color where its lineage moves" {
  tab = open_tab("/")

  // It splits off in Australia at 22, and is drawn crossing at 11, on a timeline of 140.
  branch = `[data-to="N. menziesii"]`
  expect attribute_of(tab, "{branch} .stay.land-3", "x1") == "84.286%"
  expect attribute_of(tab, "{branch} .stay.land-3", "x2") == "92.143%"
  expect attribute_of(tab, "{branch} .stay.land-7", "x1") == "92.143%"
}
