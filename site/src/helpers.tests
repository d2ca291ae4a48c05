// Steps and questions that the page's tests share.
import json
import test_tabs { BrowserTab, css, open_blank_tab }
import ./rules/opening
import ./rules/study { Study }

pub fn open_study(study: Study) -> BrowserTab { open_stored(json.encode(study)) }

// Opens the page in a browser that has this text for its study.
pub fn open_stored(text: Str) -> BrowserTab {
  tab = open_blank_tab()
  tab.store(:local, "study", text)
  tab.visit("/")
  tab
}

// Opens the page on a touch screen. With no study, it's a first visit.
pub fn open_phone(width: Int = 390, height: Int = 800, study: Study? = none) -> BrowserTab {
  tab = open_blank_tab()
  tab.add_touch_screen()
  tab.resize(width, height)
  if study is some(saved) { tab.store(:local, "study", json.encode(saved)) }
  tab.visit("/")
  tab
}

pub fn open_file(tab: BrowserTab, name: Str, body: [u8]) {
  tab.add_file(name, "application/json", body)
  tab.type(css("input[type=file]"), name)
}

pub fn saved_study(tab: BrowserTab) -> Study {
  opening.from_file(tab.stored(:local, "study") else "")?.study
    else panic("no readable study is saved")
}

pub fn enter(tab: BrowserTab, field: Str, text: Str) {
  tab.type(field, text)
  tab.press("enter")
}

pub fn choose_fork(tab: BrowserTab, title: Str) { tab.press_in("Date of {title}", "enter") }

pub fn give_range(tab: BrowserTab, title: Str, text: Str) {
  choose_fork(tab, title)
  enter(tab, "Range (Ma)", text)
}

pub fn recalibrate(tab: BrowserTab, title: Str, text: Str) {
  choose_fork(tab, title)
  tab.click("Recalibrate")
  enter(tab, "New date (Ma)", text)
}

// What's in the field for this fork's range.
pub fn range_of(tab: BrowserTab, title: Str) -> Text {
  choose_fork(tab, title)
  tab.value("Range (Ma)")
}

// Opens the dialog for pasting a tree, and returns the text that it starts with.
pub fn open_tree_text(tab: BrowserTab) -> ignorable Text {
  tab.click("Paste a tree")
  tab.value("Newick")
}

// Types a tree in that dialog, which stays open, and returns what the dialog says of it.
pub fn try_tree(tab: BrowserTab, text: Str) -> ignorable Text {
  open_tree_text(tab)
  tab.type("Newick", text)
  tab.texts(css(".remarks")).join("\n")
}

// Uses a tree, and returns what the dialog said of it.
pub fn paste_tree(tab: BrowserTab, text: Str) -> ignorable Text {
  remarks = try_tree(tab, text)
  tab.click("Use this tree")
  remarks
}

// Uses the dialog's own text untouched, and returns it.
pub fn paste_own_tree(tab: BrowserTab) -> ignorable Text {
  text = open_tree_text(tab)
  tab.click("Use this tree")
  text
}

// Asks for another start in the study's settings. Returns false if they refuse it.
pub fn set_start(tab: BrowserTab, millions: Str) -> Bool {
  tab.click(css(".study"))
  tab.click("Study settings…")
  tab.type("Timeline starts (Ma)", millions)
  is_allowed = not tab.is_disabled("Save")
  tab.click(if is_allowed { "Save" } else { "Cancel" })
  is_allowed
}

// The date that a handle on the timeline shows, such as "20 Ma".
pub fn date_of(tab: BrowserTab, label: Str) -> Text {
  tab.attribute(label, "aria-valuetext") else panic("{label} has no date")
}

pub fn hold(tab: BrowserTab, label: Str) {
  tab.hover(label)
  tab.pointer_down()
}

// Moves the pointer to an age, on a timeline that starts at `span`.
pub fn point_at_age(tab: BrowserTab, age: Int, span: Int = 40) {
  width = tab.bounding_box(css("#axis")).width
  tab.point_at(css("#axis"), width * F64(span - age) / F64(span), 5.0)
}

pub fn verdict(tab: BrowserTab) -> Text { tab.texts(css(".verdict h2")).join("") }

// What the page says of the best case, which is empty if it says nothing.
pub fn best_case_of(tab: BrowserTab) -> Text { tab.texts(css("#best-case p")).join("") }

// The newest comes first.
pub fn messages(tab: BrowserTab) -> List<Text> {
  tab.texts(css(".toasts [data-kind]")).map(text => text.replace(" ×", ""))
}

pub fn attribute_of(tab: BrowserTab, selector: Str, name: Str) -> Text {
  tab.attribute(css(selector), name) else panic("{selector} has no {name}")
}

// Presses on the map at the first point, and drags through the rest, without letting go.
pub fn drag_on_map(tab: BrowserTab, points: [(Int, Int)]) {
  for i, (x, y) in points {
    tab.point_at(css("#map"), F64(x), F64(y))
    if i == 0 { tab.pointer_down() }
  }
}

// A land's saved keyframes, each as its age, x, y and turn.
pub fn keyframes_of(tab: BrowserTab, land: Int) -> List<(Int, F64, F64, F64)> {
  saved_study(tab).lands[land].drift.keyframes.map(it => (Int(it.age), it.x, it.y, it.turn))
}
