import test_tabs { BrowserTab, css, open_tab, role, wait }
import ./helpers {
  best_case_of, date_of, enter, messages, open_phone, open_study, paste_tree, recalibrate,
  saved_study, verdict,
}
import ./rules/ages { Range }
import ./rules/fixtures { grown, pair, ranged, square, study_of }
import ./rules/study { Entries, Study }

with test_tabs

test "README.md's example runs as it's shown" {
  tab = open_tab("/")
  expect verdict(tab) == "3 sea crossings"
  paste_tree(
    tab,
    `((a[&home=Australia]:30,b[&home="New Zealand"]:30)Pair:60,c[&home=Australia]:90)Root;`,
  )
  expect verdict(tab) == "1 sea crossing" and date_of(tab, "Date of Pair") == "30 Ma"
  tab.click("Date of Pair")
  tab.click("Move it back to 81 Ma")
  expect verdict(tab) == "No sea crossings"
  tab.click("Undo")
  enter(tab, "Range (Ma)", "85 to 25")
  expect verdict(tab) == "1 sea crossing"
  expect best_case_of(tab) == "Best case: no sea crossings. It moves Pair to 81 Ma."
  tab.click("Use these dates")
  expect verdict(tab) == "No sea crossings" and date_of(tab, "Date of Pair") == "81 Ma"
}

test "scrubbing moves the lands, hides those that haven't emerged, and marks those that touch" {
  tab = open_tab("/")
  expect tab.texts(css(".when")) == ["today"] and tab.count(css(".landmass")) == 9
  expect tab.count(css(".contact")) == 0
  tab.type("Time", "61")
  expect tab.texts(css(".when")) == ["61 Ma"] and tab.count(css(".landmass")) == 7
  expect tab.count(css(".contact")) == 2

  // This is halfway between South America's keyframes at 32 and 90.
  expect tab.attribute(css(`[data-land="South America"]`), "transform")
    == "translate(308.0 340.5) rotate(-41.0)"
}

test "playing starts from the oldest age, can be paused, and stops at the present" {
  tab = open_tab("/")
  tab.set_frame_rate(10)
  tab.click("Play")
  expect tab.texts(css(".when")) == ["140 Ma"]
  wait(8s)
  tab.click("Pause")
  paused_at = tab.value("Time").to_int() else -1
  expect 69 <= paused_at <= 72
  wait(2s)
  expect tab.value("Time") == "{paused_at}"
  tab.click("Play")
  wait(9s)
  expect tab.texts(css(".when")) == ["today"] and tab.is_visible("Play")
}

test "the keys step through time, and the help lists them" {
  tab = open_tab("/")
  for key in [",", ",", ",", "."] { tab.press(key) }
  expect tab.texts(css(".when")) == ["2 Ma"]
  tab.click("How it works")
  expect tab.has_text(role(:dialog), "A step further back")
}

test "a tap on a fork doesn't press the buttons that it brings up" {
  tab = open_phone()
  tab.tap("Date of Fuscospora")
  expect tab.value("Ancestor") == "Fuscospora" and tab.is_disabled("Undo")
}

test "it fits a phone" {
  tab = open_phone(width: 360, height: 740)
  expect tab.count(css(".stacked")) == 1 and not tab.overflows_horizontally(css("html"))
  tab.tap("New Zealand")
  expect tab.value("Land") == "New Zealand" and not tab.overflows_horizontally(css("html"))
  wait(1s)
  expect tab.bounding_box("Delete land").y < 740.0
  tab.tap("Done")
  expect tab.count(css(".details")) == 0
}

fn largest() -> Study {
  world = List.filled_by(
    12,
    i => square(
      "L{i}",
      i,
      [(0, 100 + i % 4 * 260), (500 - i * 30, 300 + i % 4 * 100)],
      y: 250 + i / 4 * 100,
    ),
  )
  tree = grown(List.filled_by(37, i => u8(i * 37 % 251)), 500, 12)
  study_of(Entries { title: "Largest", scale: :continents, span: 500, lands: world, family: tree })
}

test "the largest study can be shown, and takes no more species" {
  set_time_limit(120s)
  tab = open_study(largest())
  expect tab.count(css(".sprout")) == 40
    and verdict(tab) == "{tab.count(css(".crossing"))} sea crossings"
  tab.click("L0")
  enter(tab, "Emerges (Ma)", "500")
  expect date_of(tab, "L0 emerges") == "500 Ma"
  tab.click("a")
  expect tab.is_disabled("40 species at most")
}

test "the largest study has a best case, with every fork free to be anywhere" {
  set_time_limit(120s)
  var study = largest()
  for fork in study.family.forks() { study.set_range(fork, Range.between(0, 500)) }
  tab = open_study(study)
  expect verdict(tab) == "18 sea crossings"
  promised = best_case_of(tab).cut('.').0
  tab.click("Use these dates")
  expect verdict(tab) != "18 sea crossings"
    and promised == "Best case: {verdict(tab).lower_ascii()}"
  expect best_case_of(tab) == "{promised}. The tree is already at its best case."
}

test "the largest study can be shrunk as far as its forks allow, and stretched again" {
  set_time_limit(120s)
  var study = largest()
  for fork in study.family.forks() { study.set_range(fork, Range.between(0, 500)) }
  (root, (youngest, _)) = (study.family.title(0), study.family.date_limits(0, 500))
  tab = open_study(study)
  recalibrate(tab, root, "{youngest}")
  expect date_of(tab, "Date of {root}") == "{youngest} Ma"
  recalibrate(tab, root, "500")
  expect date_of(tab, "Date of {root}") == "500 Ma"
    and tab.count(css(".range")) == study.family.forks().size
  expect verdict(tab) == "{tab.count(css(".crossing"))} sea crossings"
}

test "nothing that someone does at random makes it panic" {
  set_time_limit(120s)
  open_tab("/").run_random_steps(80)
}

test "nor does it with ranges" {
  set_time_limit(120s)
  open_study(ranged(pair(), [("X", 60, 40), ("Root", 80, 58)])).run_random_steps(80)
}
