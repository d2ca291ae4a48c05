import json
import test_tabs { BrowserTab, css, open_tab, wait }
import ../helpers { messages, open_file, open_stored, open_study, saved_study }
import ../rules/fixtures { pair, parted, square }
import ../rules/lands { Land }
import ../rules/study { Entries }

with test_tabs

const unread = "The study that's saved in this browser couldn't be read, so the example "
  + "Southern beeches is shown in its place. Your first change will replace the saved one."

test "the page says when it mends the browser's study, and names the land" {
  var entries = parted(30, 10, [0, 1, 0]).entries()
  entries.lands[2] = Land { ..square("Bank", 2, [(0, 900)]), emerged: 5, sank: 9 }
  tab = open_stored(json.encode(entries))
  tab.click("Bank")
  expect tab.value("Emerges (Ma)") == "5" and tab.value("Sinks (Ma)") == ""
  wait(1m)
  expect messages(tab) == [
    "The study that's saved in this browser was mended. "
      + "Bank no longer sinks at 9 Ma, since it emerges at 5 Ma.",
  ]
}

test "a land that's mended twice gets a name that no later land has, and as a file it's refused" {
  var entries = pair().entries()
  entries.lands.push(Land { ..square("East", 2, [(0, 500)]), emerged: 20, sank: 30 })
  entries.lands.push(square("Land 1", 3, [(0, 650)]))
  text = json.encode(entries)
  tab = open_stored(text)
  expect messages(tab) == [
    "The study that's saved in this browser was mended. Another land called East is now Land 2. "
      + "Land 2 no longer sinks at 30 Ma, since it emerges at 20 Ma.",
  ]
  expect tab.texts(css(".lane")) == ["West", "East", "Land 2", "Land 1"] and tab.is_disabled("Undo")
  open_file(tab, "s.json", text)
  expect messages(tab)[0] == "s.json isn't a study from this page."
  expect tab.texts(css(".lane")) == ["West", "East", "Land 2", "Land 1"] and tab.is_disabled("Undo")
  expect tab.stored(:local, "study") == text
}

test "a file whose land emerges and sinks today opens without that sinking, and the page says so" {
  var entries = pair().entries()
  entries.lands.push(Land { ..square("Isle", 2, [(0, 500)]), emerged: 0, sank: 0 })
  tab = open_tab("/")
  open_file(tab, "s.json", json.encode(entries))
  expect messages(tab) == ["s.json was mended. Isle no longer sinks today, since it emerges today."]
  entries.lands[2].sank = none
  expect saved_study(tab).entries() == entries
}

test "the page says when it can't read the browser's study, and leaves that stored" {
  tab = open_stored("\{")
  for _ in 0..2 {
    tab.click("New Zealand")
    tab.type("Time", "30")
    wait(1m)
    expect tab.is_visible("Study: Southern beeches") and messages(tab) == [unread]
    expect tab.stored(:local, "study") == "\{"
    tab.reload()
  }
}

test "there's no such message on a first visit, or with a sound study" {
  tab = if each(true, false) { open_tab("/") } else { open_study(parted(30, 10, [0, 1, 0])) }
  wait(1s)
  expect messages(tab).is_empty()
}

type Flaw = sound | sinks_early | never_dry | namesake | namesake_that_sinks_early
type Arrival = at_opening | from_another_tab | in_a_file

fn Land.with_flaw(self, flaw: Flaw) -> Land {
  match flaw {
    :sound => Land { ..self, emerged: 9, sank: 8 }
    :sinks_early => Land { ..self, emerged: 9, sank: 9 }
    :never_dry => Land { ..self, emerged: 0, sank: 0 }
    :namesake => Land { ..self, name: "West" }
    :namesake_that_sinks_early => Land { ..self, name: "West", emerged: 5, sank: 9 }
  }
}

fn arrive(text: Str, arrival: Arrival) -> BrowserTab {
  tab = if arrival == :at_opening { open_stored(text) } else { open_tab("/") }
  if arrival == :from_another_tab { tab.store(:local, "study", text) }
  if arrival == :in_a_file { open_file(tab, "old.json", text.bytes) }

  wait(1s)
  tab
}

test "however a study arrives, the page names just those lands that it shows differently" {
  set_time_limit(120s)
  var written = parted(30, 10, [0, 0, 0]).entries()
  for id in 1..3 {
    written.lands[id] = written.lands[id].with_flaw(each(Flaw.all))
  }

  arrival = each(Arrival.all)
  tab = arrive(json.encode(written), arrival)
  said = messages(tab).join(" ")
  if arrival == :in_a_file and said == "old.json isn't a study from this page." { return }

  tab.click("Download")
  shown = json.decode<Entries>(tab.downloads()[0].body)
  expect said.is_empty() == (shown == written)
  for id in 1..3 {
    expect said.contains(shown.lands[id].name) == (shown.lands[id] != written.lands[id])
  }

  if arrival != :in_a_file { expect tab.stored(:local, "study") == json.encode(written) }
}

test "whatever makes the browser's study unreadable, the page says so, and doesn't erase it" {
  sound = json.encode(parted(30, 10, [0, 1, 2]))
  text = each(
    "",
    "null",
    sound.first_bytes(sound.size - 1),
    sound.replace(`"home":2`, `"home":3`),
    sound.replace(`"span":40`, `"span":29`).replace("East", "West"),
    sound.replace(`"stet_version":2`, `"stet_version":3`),
  )

  tab = arrive(text, each(Arrival.at_opening, Arrival.from_another_tab))
  expect tab.is_visible("Study: Southern beeches") and messages(tab) == [unread]
  expect tab.stored(:local, "study") == text
}
