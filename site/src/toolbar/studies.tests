import json
import test_tabs { BrowserTab, css, open_tab, wait }
import ../helpers { date_of, drag_on_map, open_file, open_stored, open_study, saved_study, verdict }
import ../rules/fixtures { parted }

with test_tabs

fn choose(tab: BrowserTab, item: Str) {
  tab.click(css(".study"))
  tab.click(item)
}

test "each example opens at the present, with its own count" {
  tab = open_tab("/")
  tab.type("Time", "120")
  choose(tab, "Example: Hawaiian silverswords")

  // One branch hops down four islands. The other takes three, since Nihoa sinks before Maui rises.
  expect tab.texts(css(".when")) == ["today"] and verdict(tab) == "7 sea crossings"
  expect date_of(tab, "Date of Silversword alliance") == "5.4 Ma"
  choose(tab, "Example: Baobabs")
  expect verdict(tab) == "2 sea crossings"
}

test "it asks before replacing work that's in no file, and Undo brings that back" {
  tab = open_study(parted(30, 10, [0, 1, 0]))
  choose(tab, "Example: Baobabs")
  tab.click("Cancel")
  expect saved_study(tab).title == "Parted"
  choose(tab, "Example: Baobabs")
  tab.click("Replace")
  expect saved_study(tab).title == "Baobabs"
  tab.click("Undo")
  expect saved_study(tab) == parted(30, 10, [0, 1, 0])
}

test "a study is built from nothing" {
  tab = open_tab("/")
  choose(tab, "New, in steps of a million years")
  expect tab.is_visible("There's no land yet. Sketch some on the map.")
  expect verdict(tab) == "Sketch some land"
  for x in [200, 600] {
    tab.click("Sketch a land")
    drag_on_map(tab, [(x, 300), (x + 100, 300), (x + 100, 400), (x, 400)])
    tab.pointer_up()
  }

  for number in [1, 2] {
    tab.click("Species {number}")
    tab.type("Present home", "Land {number}")
  }

  expect verdict(tab) == "1 sea crossing"
  tab.type("Time", "50")
  drag_on_map(tab, [(680, 380), (380, 380)])
  tab.pointer_up()
  expect verdict(tab) == "No sea crossings"
}

test "a download opens in another browser, and a file that isn't a study changes nothing" {
  tab = open_study(parted(30, 10, [0, 1, 0]))
  tab.click("Download")
  file = tab.downloads()[0]
  expect file.name == "Parted.json"
  choose(tab, "Example: Baobabs")
  expect saved_study(tab).title == "Baobabs"

  other = open_tab("/", browser: "colleague")
  open_file(other, "bad.json", file.text().replace(`"age":30`, `"age":9`).bytes)
  expect other.has_text(css(".toasts"), "bad.json isn't a study") and other.is_disabled("Undo")
  open_file(other, file.name, file.body)
  expect saved_study(other) == parted(30, 10, [0, 1, 0])
}

test "saved text that can't be read gives the first example" {
  tab = open_stored("\{")
  expect tab.is_visible("Study: Southern beeches")
}

test "the timeline can be shortened to its oldest date, and Cancel keeps nothing" {
  tab = open_study(parted(30, 10, [0, 1, 0]))
  tab.type("Time", "40")
  choose(tab, "Study settings…")
  tab.type("Title", "Never mind")
  tab.click("Cancel")
  choose(tab, "Study settings…")
  expect tab.value("Title") == "Parted"
  tab.type("Timeline starts (Ma)", "29")
  expect tab.is_disabled("Save")
  tab.type("Timeline starts (Ma)", "30")
  tab.type("Title", "Shorter")
  tab.click("Save")
  expect tab.is_visible("Study: Shorter") and tab.texts(css(".when")) == ["30 Ma"]
}

test "a file with two lands of one name is refused, but such a study that's already here is kept" {
  text = json.encode(parted(30, 10, [0, 1, 0])).replace("East", "West")
  tab = open_stored(text)
  expect tab.texts(css(".lane")) == ["West", "Land 1", "Isle"] and verdict(tab) == "1 sea crossing"
  open_file(tab, "twins.json", text.bytes)
  expect tab.has_text(css(".toasts"), "twins.json isn't a study")
}

test "saving a title doesn't erase the question that another tab has saved meanwhile" {
  first = open_study(parted(30, 10, [0, 1, 0]))
  choose(first, "Study settings…")
  second = open_tab("/")
  choose(second, "Study settings…")
  second.type("The question it asks", "Did b ride?")
  second.click("Save")
  wait(2s)
  first.type("Title", "Riders")
  first.click("Save")
  expect saved_study(first).title == "Riders" and saved_study(first).note == "Did b ride?"
}

test "whichever settings two tabs change at once, both changes are kept" {
  changes = [("Title", "Riders"), ("The question it asks", "Why?"), ("Timeline starts (Ma)", "60")]
  picks = [each(0..3), each(0..3)]
  tabs = [open_study(parted(30, 10, [0, 1, 0])), open_tab("/")]
  for tab in tabs { choose(tab, "Study settings…") }
  for i, tab in tabs {
    tab.type(changes[picks[i]].0, changes[picks[i]].1)
    tab.click("Save")
    wait(2s)
  }

  study = saved_study(tabs[0])
  expect study.title == if picks.has(0) { "Riders" } else { "Parted" }
  expect study.note == if picks.has(1) { "Why?" } else { "" }
  expect study.span == if picks.has(2) { 60 } else { 40 }
}
