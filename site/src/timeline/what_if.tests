import test_tabs { css, open_tab }
import ../helpers {
  choose_fork, date_of, enter, hold, messages, open_study, paste_tree, point_at_age, saved_study,
  verdict,
}
import ../rules/eras { survey }
import ../rules/explanation { explain }
import ../rules/fixtures { canaries, grown, pair, parted, square, study_of }
import ../rules/lands { Land, LandId }
import ../rules/study { Entries, Study }

with test_tabs

test "the first screen says which date would save a crossing, and that date does" {
  tab = open_tab("/")
  expect tab.texts(css(".what-if h3")) == ["What if N. gunnii + N. solandri split at another date?"]
  expect tab.texts(css(".thresholds li"))[0]
    == "Move it back to 81 Ma for 2 sea crossings. At 81 Ma, Australia and New Zealand still touch."
  tab.click("Move it back to 81 Ma")
  expect verdict(tab) == "2 sea crossings"
    and date_of(tab, "Date of N. gunnii + N. solandri") == "81 Ma"
  expect tab.texts(css(".thresholds li")) == [
    "Move it forward to 80 Ma for 3 sea crossings. At 80 Ma, Australia and New Zealand have parted.",
  ]
}

test "each bar spans its dates, and pressing one takes the nearest of them" {
  tab = open_study(parted(30, 5, [2, 2, 0]))
  tab.click("Date of a + b")
  expect tab.texts(css(".count")) == ["1", "2"]
  expect [0, 1, 2].map(color => tab.count(css(".bar .land-{color}"))) == [1, 1, 1]
  older = "39 to 11 Ma: 2 sea crossings, from West or East"
  (bar, scale) = (tab.bounding_box(older), tab.bounding_box(css("#axis")))
  expect (bar.x + bar.width - scale.x).is_near(scale.width * 29.5 / 40.0, 1.0)
  expect bar.height > tab.bounding_box("10 to 1 Ma: 1 sea crossing, from Isle").height
  tab.click(older)
  expect date_of(tab, "Date of a + b") == "11 Ma" and verdict(tab) == "2 sea crossings"
}

test "the chart holds still during a drag, while the advice follows the date" {
  tab = open_study(parted(30, 25, [0, 1, 0]))
  hold(tab, "Date of a + c")
  point_at_age(tab, 10)
  expect tab.texts(css(".count")) == ["1", "0"]
  expect tab.texts(css(".thresholds li")) == [
    "Move it back to 21 Ma for no sea crossings. That puts another fork at 20 Ma, when West and East still touch.",
  ]
}

test "it says so when no date makes a difference" {
  tab = open_study(parted(30, 25, [0, 0, 0]))
  expect tab.is_visible("No date for this fork changes the count.")
}

test "a reason is given once, though two forks are pushed past the same change" {
  tab = open_study(parted(30, 10, [0, 1, 0]))
  paste_tree(tab, `((a:25,b:25):5,(c:25,d[&home="East"]:25):5);`)
  tab.press_in("Date of a + d", "enter")
  expect tab.texts(css(".thresholds li")) == [
    "Move it forward to 20 Ma for 2 sea crossings. That puts another fork at 19 Ma, when West and East have parted.",
  ]
}

test "with 40 species, the chart is in view while the highest or the lowest fork is dragged" {
  set_time_limit(120s)
  tree = grown(List.filled_by(37, i => u8(i * 37 % 251)), 40, 2)
  tab = open_study(study_of(Entries { ..parted(2, 1, [0, 0, 0]).entries(), family: tree }))
  (width, height) = each((1280, 720), (390, 800), (800, 400))
  tab.resize(width, height)
  species = tree.species_of(0)
  handle = "Date of {tree.title(tree.nodes[species[each(0, 39)]].parent)}"
  tab.focus(handle)
  hold(tab, handle)
  point_at_age(tab, 20)
  (chart, held) = (tab.bounding_box(css(".chart")), tab.bounding_box(handle))
  expect tab.texts(css(".when")) == ["20 Ma"]
  expect 0.0 < held.y and held.y + held.height < chart.y and chart.y + chart.height < F64(height)
}

test "the line and the bars give the date that they offered, whatever date is half typed" {
  tab = open_study(pair())
  choose_fork(tab, "X")
  typed = each("10", "60", "400")
  tab.type("Splits (Ma)", typed)
  tab.click(each("Move it back to 55 Ma", css(".bar[aria-label^='99 to']")))
  expect date_of(tab, "Date of X") == "55 Ma"
  tab.click("Undo")
  expect date_of(tab, "Date of X") == "{typed} Ma"
}

test "the line offers a date that's older than the timeline, and following it is one Undo step" {
  tab = open_study(canaries())
  paste_tree(tab, "(a[&home=Tenerife]:5,b[&home=Tenerife]:5)Root;")
  choose_fork(tab, "Root")
  expect tab.texts(css(".thresholds li")) == ["No date for this fork changes the count."]
  tab.click("Tenerife")
  enter(tab, "Emerges (Ma)", "11.6")
  choose_fork(tab, "Root")
  expect tab.texts(css(".thresholds li"))
    == ["Move it back to 11.7 Ma for 2 sea crossings. At 11.7 Ma, Tenerife hasn't emerged yet."]
  tab.click("Move it back to 11.7 Ma")
  expect date_of(tab, "Date of Root") == "11.7 Ma" and saved_study(tab).span == 117
  expect messages(tab)[0] == "The timeline was lengthened to start at 11.7 Ma."
  expect verdict(tab) == "2 sea crossings" and tab.value("Time") == "117"
  tab.click("Undo")
  expect date_of(tab, "Date of Root") == "5.0 Ma" and saved_study(tab).span == 116
  expect verdict(tab) == "No sea crossings"
}

test "the line offers a date that pushes the root off the timeline, and the chart doesn't" {
  var study = pair()
  study.slide(:keyframe(1, 1), 45)
  tab = open_study(study)
  choose_fork(tab, "X")
  expect tab.texts(css(".thresholds li"))
    == ["Move it back to 100 Ma for 1 sea crossing. At 100 Ma, West and East still touch."]
  expect tab.texts(css(".count")) == ["2"]
  expect tab.is_visible("99 to 1 Ma: 2 sea crossings, from West or East")
  tab.click("Move it back to 100 Ma")
  expect ["X", "Root"].map(fork => date_of(tab, "Date of {fork}")) == ["100 Ma", "101 Ma"]
  expect saved_study(tab).span == 101 and verdict(tab) == "1 sea crossing"
}

// Ages on a timeline that starts at 10, where most that happens is near the start.
table EventAge | age: Age {
  midway       | 4
  near         | 9
  start        | 10
}

// A land that touches West from the start to `parts`, if it ever does.
data Plan { emerges: EventAge?, sinks: EventAge?, parts: EventAge? }

fn Plan.land(self, name: Str, id: LandId, side: Int) -> Land {
  (far, near) = (500 + 400 * side, 500 + 100 * side)
  track: List<(Age, Int)> = [
    (0, far),
    (@parts?.age else 1, if @parts is none { far } else { near }),
  ]
  emerged = @emerges?.age
  sank = if (@sinks?.age else 0) < (emerged else 11) { @sinks?.age } else { none }
  Land { ..square(name, id, track), emerged, sank }
}

// What the line should say of typing this date. It's none if the date is refused.
fn on_typing(study: Study, fork: Size, date: Size) -> Text? {
  var typed = copy study
  typed.enter_date(:fork(fork), date) catch _ { return none }
  shown = explain(typed.family, survey(typed.lands, typed.span)) catch _ {
    return "and there's no possible history"
  }

  "for {words.crossings(shown.crossings).lower_ascii()}"
}

test "the line gives the nearest typed date each way that changes the count, or there's none" (
  west_emerges: EventAge?,
  plans: [Plan; 2],
  seeds: [u8; 2],
  pick: u8,
) {
  set_time_limit(120s)
  lands: List<Land> = [
    Land { ..square("West", 0, [(0, 500)]), emerged: west_emerges?.age },
    plans[0].land("East", 1, 1),
    plans[1].land("Isle", 2, -1),
  ]
  tree = grown(seeds, 10, 3)
  study = study_of(Entries { ..pair().entries(), span: 10, lands, family: tree })
  id = tree.forks()[Int(pick) % tree.forks().size]
  present = tree.nodes[id].age

  // Dates are tried to twice the timeline's length, long after everything has come to rest.
  outcomes = List.filled_by(21, date => on_typing(study, id, date))
  changes = List
    .filled_by(21, date => date)
    .filter(date => outcomes[date] is not none and outcomes[date] != outcomes[present])
  var expected = List<Text>()
  if changes.first_where(date => date > present) is some(date) {
    expected.push("Move it back to {date} Ma {outcomes[date] else ""}")
  }

  if changes.last_where(date => date < present) is some(date) {
    expected.push("Move it forward to {date} Ma {outcomes[date] else ""}")
  }

  if expected.is_empty() { expected.push("No date for this fork changes the count") }
  tab = open_study(study)
  choose_fork(tab, tree.title(id))
  expect tab.texts(css(".thresholds li")).map(line => Text(line.cut('.').0)) == expected
}
