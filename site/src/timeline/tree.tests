import test_tabs { css, open_tab, role }
import ../helpers { attribute_of, open_study, verdict }
import ../rules/fixtures { parted }
import ../rules/lands { LandId }

with test_tabs

test "the tree lists its species in order, and marks each crossing" {
  tab = open_tab("/")
  expect verdict(tab) == "3 sea crossings" and tab.count(css(".crossing")) == 3
  expect tab.count(role(:img, "Sea crossing from Australia to New Zealand")) == 2
  expect tab.texts(css(".species"))[..4]
    == ["N. obliqua", "N. cunninghamii", "N. menziesii", "N. alessandrii"]
}

test "a branch changes color where its lineage moves" {
  tab = open_tab("/")

  // It splits off in Australia at 22, and is drawn crossing at 11, on a timeline of 140.
  branch = `[data-to="N. menziesii"]`
  expect attribute_of(tab, "{branch} .stay.land-3", "x1") == "84.286%"
  expect attribute_of(tab, "{branch} .stay.land-3", "x2") == "92.143%"
  expect attribute_of(tab, "{branch} .stay.land-7", "x1") == "92.143%"
}

test "the headline counts the ancestors whose homes tie" {
  (homes, summary) = each(
    ([0, 1, 1], "No ancestor has a second possible home."),
    ([0, 0, 1], "1 ancestor has more than one possible home."),
    ([0, 1, 2], "2 ancestors have more than one possible home."),
  )
  tab = open_study(parted(8, 4, homes.map(home => LandId(home))))
  expect tab.texts(css(".verdict p")) == ["No history needs fewer. {summary}"]
}

test "a fork has a slice in the color of each home that ties" {
  tab = open_study(parted(8, 4, [1, 1, 2]))
  slices =
    [0, 1, 2].map(color => tab.count(css(`[aria-label="Date of a + c"] ` + "circle.land-{color}")))
  expect slices == [0, 1, 1]
}

test "a branch hangs from its fork, and its crossing is marked halfway along" {
  tab = open_study(parted(30, 16, [0, 1, 0]))

  // The rows of a and b are 11.5 and 34.5 down, and the crossing is at 8 on a timeline of 40.
  stem = `[data-to="b"] line:not(.stay)`
  expect ["x1", "y1", "y2"].map(name => attribute_of(tab, stem, name)) == ["60%", "23", "34.5"]
  style = attribute_of(tab, ".crossing", "style").replace(" ", "")
  expect style.contains("left:80%") and style.contains("top:34.5px")
}
