import test_tabs { BrowserTab, css, open_tab }
import ../helpers {
  date_of, drag_on_map, enter, hold, messages, open_study, paste_tree, point_at_age, saved_study,
  set_start, verdict,
}
import ../rules/ages { Scale }
import ../rules/fixtures { canaries, study_of }
import ../rules/study { Entries }

with test_tabs

const emerges = "Emerges (Ma)"
const sinks = "Sinks (Ma)"
const splits = "Splits (Ma)"
const handle = "Tenerife emerges"
const tree = `((a[&home="Tenerife"]:14,b[&home="Tenerife"]:14):4,c[&home="Africa"]:18);`

// What the page says of the pasted tree, by whether Tenerife is there for its ancestors.
const for_neither: List<Text> = [
  "2 sea crossings",
  "Splits on Africa, 14.0 Ma",
  "Splits on Africa, 18.0 Ma",
]

const for_one: List<Text> = [
  "1 sea crossing",
  "Splits on Tenerife, 14.0 Ma",
  "Splits on Africa, 18.0 Ma",
]

const for_both: List<Text> = [
  "1 sea crossing",
  "Splits on Tenerife, 14.0 Ma",
  "Splits on Africa or Tenerife, 18.0 Ma",
]

fn with_emergence(typed: Str) -> BrowserTab {
  tab = open_study(canaries())
  tab.click("Tenerife")
  enter(tab, emerges, typed)
  tab
}

fn answer(tab: BrowserTab) -> List<Text> {
  tips = ["Date of a + b", "Date of a + c"].map(fork => tab.attribute(fork, "data-tip") else "")
  [verdict(tab), tips[0], tips[1]]
}

// The step at which the timeline starts.
fn start(tab: BrowserTab) -> Int? { (try tab.attribute("Time", "max")).to_int() }

test "an emergence that's older than the start is kept, and the timeline lengthens to it" {
  tab = with_emergence(each("11.6", "11.64", "11,56"))
  expect tab.value(emerges) == "11.6" and date_of(tab, handle) == "11.6 Ma" and start(tab) == 116
  expect messages(tab) == ["The timeline was lengthened to start at 11.6 Ma."]
  expect tab.value("Time") == "116"
  paste_tree(tab, tree)
  expect answer(tab) == for_neither
}

test "an emergence at the very start is kept" {
  tab = with_emergence("10")
  expect tab.value(emerges) == "10.0" and start(tab) == 100 and messages(tab).is_empty()
  tab.press_in(handle, "enter")
  tab.reload()
  tab.click("Tenerife")
  expect tab.value(emerges) == "10.0"
  paste_tree(tab, tree)
  expect answer(tab) == for_neither
}

test "an island can hold an ancestor that's just as old" {
  tab = with_emergence("14")
  paste_tree(tab, tree)
  expect answer(tab) == for_one
}

test "one Undo takes back the emergence and the lengthening" {
  tab = with_emergence("11.6")
  tab.click("Undo")
  expect tab.value(emerges) == "" and start(tab) == 100 and tab.is_disabled("Undo")
  expect date_of(tab, handle) == "Before the start"
  tab.click("Redo")
  expect tab.value(emerges) == "11.6" and start(tab) == 116
}

test "an emergence can be as old as the longest timeline" {
  tab = with_emergence(each("50", "50.04"))
  expect tab.value(emerges) == "50.0" and start(tab) == 500
}

test "one that's older still is before the start, and the page says why" {
  tab = with_emergence(each("", "8"))
  enter(tab, emerges, each("50.1", "60", "1e30"))
  expect tab.value(emerges) == "" and start(tab) == 100
  expect messages(tab)
    == ["That's older than the longest timeline (50.0 Ma), so the land emerges before the start."]
  paste_tree(tab, tree)
  expect answer(tab) == for_both
}

test "an emptied field is before the start" {
  tab = with_emergence("8")
  enter(tab, emerges, "")
  expect date_of(tab, handle) == "Before the start" and start(tab) == 100
}

test "a handle that's dragged to the start keeps that date, and off the end it has none" {
  tab = with_emergence("8")
  hold(tab, handle)

  // The handle stands 11 pixels to the left of its date.
  tab.point_at(css("#axis"), -11.0, 5.0)
  expect date_of(tab, handle) == "10.0 Ma"
  point_at_age(tab, 110, span: 100)
  tab.pointer_up()
  expect tab.value(emerges) == "" and start(tab) == 100
  paste_tree(tab, tree)
  expect answer(tab) == for_both
}

test "the arrow keys stop at the start before they leave it, and never lengthen the timeline" {
  tab = with_emergence("9.9")
  tab.press_in(handle, "left")
  expect tab.value(emerges) == "10.0"
  for _ in 0..2 {
    tab.press_in(handle, "left")
    expect tab.value(emerges) == "" and start(tab) == 100
  }
}

test "a study in steps of a million years lengthens too, as far as 500 Ma" {
  tab = open_tab("/")
  tab.click(css(".study"))
  tab.click("New, in steps of a million years")
  tab.click("Sketch a land")
  drag_on_map(tab, [(200, 300), (300, 300), (300, 400), (200, 400)])
  tab.pointer_up()
  enter(tab, emerges, "120")
  expect tab.value(emerges) == "120" and start(tab) == 120 and tab.value("Time") == "120"
  enter(tab, emerges, "501")
  expect tab.value(emerges) == "" and start(tab) == 120
  expect tab.has_text(css(".toasts"), "older than the longest timeline (500 Ma)")
}

test "a sinking that's older than the start is kept, and one Undo takes back the lengthening too" {
  tab = with_emergence("")
  enter(tab, sinks, "11.6")
  expect tab.value(sinks) == "11.6" and start(tab) == 117 and tab.value("Time") == "116"
  expect messages(tab) == ["The timeline was lengthened to start at 11.7 Ma."]
  tab.click("Undo")
  expect tab.value(sinks) == "" and tab.attribute(sinks, "placeholder") == "Never"
  expect start(tab) == 100 and tab.is_disabled("Undo")
  enter(tab, sinks, "20")
  enter(tab, emerges, "30")
  expect tab.value(sinks) == "20.0" and tab.value(emerges) == "30.0" and start(tab) == 300
}

test "a sinking is refused if the longest timeline has no step before it" {
  tab = with_emergence("")
  enter(tab, sinks, each("50", "49.96", "1e30"))
  expect tab.value(sinks) == "" and start(tab) == 100 and tab.is_disabled("Undo")
  expect messages(tab)
    == ["The longest timeline starts at 50.0 Ma, so Tenerife can't sink before 49.9 Ma."]
  enter(tab, sinks, "49.9")
  expect tab.value(sinks) == "49.9" and start(tab) == 500
}

test "an emergence that isn't before the sinking is refused, and adds no step to Undo" {
  tab = with_emergence("")
  enter(tab, sinks, "8")
  enter(tab, emerges, each("5", "8"))
  expect tab.value(emerges) == "" and tab.attribute(emerges, "placeholder") == "Before the start"
  expect messages(tab) == ["Tenerife sinks at 8.0 Ma, and has to emerge before that."]
  expect tab.value("Time") == "80"
  tab.click("Undo")
  expect saved_study(tab) == canaries() and tab.is_disabled("Undo")
}

test "a sinking that isn't after the emergence is refused" {
  tab = with_emergence("3")
  enter(tab, sinks, each("3", "60"))
  expect tab.value(sinks) == ""
  expect messages(tab) == ["Tenerife emerges at 3.0 Ma, and can only sink after that."]
  enter(tab, sinks, "2.9")
  expect tab.value(sinks) == "2.9"
}

test "a fork is refused if there's no room below or above it, and otherwise lengthens the timeline" {
  tab = open_tab("/")
  forks = ["Fuscospora", "N. alessandrii + N. codonandra", "Nothofagus"].map(it => "Date of {it}")
  tab.press_in(forks[0], "enter")
  for typed in ["499", "2"] {
    enter(tab, splits, typed)
    expect tab.value(splits) == "44" and start(tab) == 140 and tab.is_disabled("Undo")
  }

  expect messages(tab) == [
    "Fuscospora needs room for its descendants, so it can't split after 3 Ma.",
    "The longest timeline starts at 500 Ma, so Fuscospora can't split before 498 Ma.",
  ]

  enter(tab, splits, "150")
  expect forks.map(fork => date_of(tab, fork)) == ["150 Ma", "151 Ma", "152 Ma"]
  expect start(tab) == 152 and verdict(tab) == "3 sea crossings"
  expect messages(tab)[0] == "The timeline was lengthened to start at 152 Ma."
  tab.click("Undo")
  expect forks.map(fork => date_of(tab, fork)) == ["44 Ma", "58 Ma", "68 Ma"]
  expect start(tab) == 140 and tab.is_disabled("Undo")
}

test "the page says so when the root can't be as old as was typed, on the longest timeline too" {
  tab = with_emergence("50")
  tab.press_in("Date of Species 1 + Species 2", "enter")
  enter(tab, splits, "65")
  expect tab.value(splits) == "5.0"
  expect messages(tab).has(
    "The longest timeline starts at 50.0 Ma, so Species 1 + Species 2 can't split before 50.0 Ma."
  )
}

test "any typed date is kept, or else there's a message and no other date takes its place" {
  set_time_limit(120s)
  var study = canaries()
  study.set_span(each(100, 500))
  tab = open_study(study)
  field = each(emerges, sinks, splits)
  tab.click(if field == splits { "Date of Species 1 + Species 2" } else { "Tenerife" })
  (before, typed) = (tab.value(field), Scale.islands.number(each(TypedAge.all).age))
  enter(tab, field, typed)
  lengthenings = messages(tab).count(text => text.starts_with("The timeline was lengthened"))
  objections = messages(tab).size - lengthenings
  expect lengthenings == if start(tab) == study.span { 0 } else { 1 }
  if tab.value(field) == typed {
    expect objections == 0
  } else {
    expect objections == 1 and tab.value(field) == before
    expect saved_study(tab) == study and tab.is_disabled("Undo")
  }
}

test "an emergence stays a step older than a sinking, even one at the very start" {
  tab = with_emergence("")
  enter(tab, sinks, "8")
  expect set_start(tab, "8")
  tab.press_in(handle, "right")
  expect tab.value(emerges) == "" and start(tab) == 80
  enter(tab, emerges, "5")
  expect tab.value(emerges) == "" and start(tab) == 80
  enter(tab, emerges, "8.1")
  expect tab.value(emerges) == "8.1" and tab.value(sinks) == "8.0" and start(tab) == 81
}

test "a land that emerges today can't be sunk, and the page says so" {
  tab = with_emergence("0")
  enter(tab, sinks, each("0", "3"))
  expect tab.value(emerges) == "0.0" and tab.value(sinks) == ""
  expect messages(tab) == ["A land that emerges today can't have sunk."]
}

// There are few ages, so that dates often meet each other and the timeline's start.
table TypedAge | age: Int {
  today        | 0
  young        | 80
  first_start  | 100
  older        | 116
  longest      | 500
  too_old      | 501
}

type Step =
  | emerge(TypedAge)
  | empty
  | sink(TypedAge)
  | start_at(TypedAge)
  | paste(TypedAge)
  | choose
  | reload

type Steps = List<Step> where it.size <= 8

test "in whatever order things are entered, a land keeps its dates, and nothing lives there earlier" (
  scale: Scale,
  steps: Steps,
) {
  set_time_limit(120s)
  tab = open_study(study_of(Entries { ..canaries().entries(), scale }))
  var emerged: Int? = none, sank: Int? = none, span = 100
  for step in steps {
    tab.click("Tenerife")
    match step {
      :emerge(given) => {
        enter(tab, emerges, scale.number(given.age))
        if given.age > (sank else -1) {
          emerged = if given == :too_old { none } else { given.age }
        }

        span = max(span, emerged else 0)
      }
      :empty => {
        enter(tab, emerges, "")
        emerged = none
      }
      :sink(given) => {
        // A field that's given what it already has doesn't change.
        enter(tab, sinks, "")
        enter(tab, sinks, scale.number(given.age))
        sank = if given.age < (emerged else 500) { given.age } else { none }
        span = max(span, (sank else 0) + 1)
      }
      :start_at(given) => if set_start(tab, scale.number(given.age)) { span = given.age }
      :paste(given) => {
        root_age = given.age.clamp(1, 500)
        length = scale.number(root_age)
        paste_tree(tab, `(a[&home="Tenerife"]:` + length + `,c[&home="Africa"]:` + length + ");")
        span = max(span, root_age)
      }
      :choose => tab.press_in(handle, "enter")
      :reload => tab.reload()
    }

    land = saved_study(tab).lands[1]
    expect land.emerged == emerged and land.sank == sank and start(tab) == span
    if emerged is some(age) and age < span {
      tab.type("Time", "{age + 1}")
      expect tab.count(css(`[data-on="Tenerife"] .sprout`)) == 0
    }
  }
}
