import page { Rect }
import test_tabs { BrowserTab, css, open_tab, role, wait }
import ../helpers { attribute_of, choose_fork, give_range, open_study, verdict }
import ../rules/fixtures { pair, parted, ranged, study_of }
import ../rules/formats/reader { read_tree }
import ../rules/lands { LandId }
import ../rules/study { Entries, Study }

with test_tabs

test "the tree lists its species in order, and marks each crossing" {
  tab = open_tab("/")
  expect verdict(tab) == "3 sea crossings" and tab.count(css(".crossing")) == 3
  expect tab.count(role(:img, "Sea crossing from Australia to New Zealand")) == 2
  expect tab.texts(css(".species"))[..4]
    == ["N. obliqua", "N. cunninghamii", "N. menziesii", "N. alessandrii"]
}

test "a branch changes color where its lineage moves" {
  tab = open_tab("/")

  // It splits off in Australia at 22, and is drawn crossing at 11, on a timeline of 140.
  branch = `[data-to="N. menziesii"]`
  expect attribute_of(tab, "{branch} .stay.land-3", "x1") == "84.286%"
  expect attribute_of(tab, "{branch} .stay.land-3", "x2") == "92.143%"
  expect attribute_of(tab, "{branch} .stay.land-7", "x1") == "92.143%"
}

test "the headline counts the ancestors whose homes tie" {
  (homes, summary) = each(
    ([0, 1, 1], "No ancestor has a second possible home."),
    ([0, 0, 1], "1 ancestor has more than one possible home."),
    ([0, 1, 2], "2 ancestors have more than one possible home."),
  )
  tab = open_study(parted(8, 4, homes.map(home => LandId(home))))
  expect tab.texts(css(".verdict p")) == ["No history needs fewer. {summary}"]
}

test "a fork has a slice in the color of each home that ties" {
  tab = open_study(parted(8, 4, [1, 1, 2]))
  slices =
    [0, 1, 2].map(color => tab.count(css(`[aria-label="Date of a + c"] ` + "circle.land-{color}")))
  expect slices == [0, 1, 1]
}

test "a branch hangs from its fork, and its crossing is marked halfway along" {
  tab = open_study(parted(30, 16, [0, 1, 0]))

  // The rows of a and b are 11.5 and 34.5 down, and the crossing is at 8 on a timeline of 40.
  stem = `[data-to="b"] line:not(.stay)`
  expect ["x1", "y1", "y2"].map(name => attribute_of(tab, stem, name)) == ["60%", "23", "34.5"]
  style = attribute_of(tab, ".crossing", "style").replace(" ", "")
  expect style.contains("left:80%") and style.contains("top:34.5px")
}

test "a range is a bar behind its fork, and is shaded on that fork's chart alone" {
  tab = open_study(ranged(pair(), [("X", 60, 40)]))
  expect tab.count(css(".range")) == 1 and tab.count(role(:img, "Range of X, 60 to 40 Ma")) == 1
  expect attribute_of(tab, ".range", "style").replace(" ", "").contains("top:23px")
  choose_fork(tab, "X")
  for selector in [".range", ".shade"] {
    style = attribute_of(tab, selector, "style").replace(" ", "")
    expect style.contains("left:39.5%") and style.contains("width:21%")
  }

  choose_fork(tab, "Y")
  expect tab.count(css(".shade")) == 0
}

test "a range and a stripe stop at the timeline's ends, but the chart's bar goes half a step past" {
  tab = open_study(pair())
  give_range(tab, "Root", "100 to 0")
  expect attribute_of(tab, ".bar", "aria-label")
    == "100 to 2 Ma: 2 sea crossings, from West or East"
  for (selector, left, width) in [
    (".range", "0", "100"),
    (".shade", "0", "100"),
    (`[data-lane="East"] .is-joined`, "0", "45.5"),
    (".bar", "-0.5", "99"),
  ] {
    style = attribute_of(tab, selector, "style").replace(" ", "")
    expect style.contains("left:{left}%") and style.contains("width:{width}%")
  }

  expect tab.count(css(".bar")) == 1
}

test "a fork is marked just while it's outside its range" {
  (key, oldest, youngest) = each(("left", 50, 40), ("right", 60, 50))
  tab = open_study(ranged(pair(), [("X", oldest, youngest)]))
  choose_fork(tab, "X")
  expect tab.count(css(".outside")) == 0 and not tab.is_visible("Its date is outside its range.")
  tab.press_in("Date of X", key)
  expect tab.texts(css(`[aria-label="Date of X"] .outside`)) == ["!"]
  expect tab.attribute("Date of X", "aria-description") == "Outside its range"
  expect tab.count(css(".outside")) == 1 and tab.is_visible("Its date is outside its range.")
}

// Every fork is a step from its parent, and the youngest are a step from today.
fn crowded() -> Study {
  lands = parted(2, 1, [0, 0, 0]).lands
  text = "(((a:1,b:1)P:1,(c:1,d:1)Q:1,(e:1,f:1)R:1)S:1,(g:2,(h:1,i:1)T:1)U:1)V;"
  tree = read_tree(text, lands, :continents).family catch _ { panic("it's a tree") }
  family = tree.rehomed((id, _) => id % 3)
  study_of(Entries { title: "Crowded", scale: :continents, span: 500, lands, family })
}

fn box_of(tab: BrowserTab, selector: Str) -> Rect {
  box = tab.bounding_box(css(selector))
  Rect { x: box.x, y: box.y, width: box.width, height: box.height }
}

test "forks a step apart can each be seen and chosen, and so can each crossing's mark" {
  set_time_limit(120s)
  study = crowded()
  tab = open_study(study)
  tab.resize(each(330, 1000, 1280, 1920), 900)
  titles = study.family.forks().map(id => study.family.title(id))
  marks = tab.count(css(".crossing"))
  expect verdict(tab) == "{marks} sea crossings" and marks > 3

  // The marks follow the tree's first child, which is its drawing.
  boxes = List.filled_by(marks, i => box_of(tab, ".mark:nth-child({i + 2}) .crossing"))
    + titles.map(title => box_of(tab, "[aria-label='Date of {title}']"))
  for i, box in boxes { expect not boxes[..i].any(other => other.overlaps(box)) }

  // Nor is a fork covered by a species, or by the tooltip of the one that's next to it.
  rows: List<Text> = ["P", "S", "Q", "R", "V", "U", "T"]
  for title in rows + rows.reversed() {
    tab.click("Date of {title}")
    expect tab.value("Ancestor") == title
    tab.hover("Play")
    tab.hover("Date of {title}")
    wait(400ms)
  }
}
