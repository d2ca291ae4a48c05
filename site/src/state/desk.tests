import json
import test_tabs { css, open_tab, wait }
import ../helpers { messages, open_stored, open_study, verdict }
import ../rules/fixtures { parted, square }
import ../rules/lands { Land }

with test_tabs

const unread = "The study that's saved in this browser couldn't be read, so the example "
  + "Southern beeches is shown in its place. Your first change will replace the saved one."

test "the page says when it mends the browser's study, and names the land" {
  var entries = parted(30, 10, [0, 1, 0]).entries()
  entries.lands[2] = Land { ..square("Bank", 2, [(0, 900)]), emerged: 5, sank: 9 }
  tab = open_stored(json.encode(entries))
  tab.click("Bank")
  expect tab.value("Emerges (Ma)") == "5" and tab.value("Sinks (Ma)") == ""
  wait(1m)
  expect messages(tab) == [
    "The study that's saved in this browser was mended. "
      + "Bank no longer sinks at 9 Ma, since it emerges at 5 Ma.",
  ]
}

test "the page says when it can't read the browser's study, and leaves that stored" {
  tab = open_stored("\{")
  for _ in 0..2 {
    tab.click("New Zealand")
    tab.type("Time", "30")
    wait(1m)
    expect tab.is_visible("Study: Southern beeches") and messages(tab) == [unread]
    expect tab.stored(:local, "study") == "\{"
    tab.reload()
  }
}

test "there's no such message on a first visit, or with a sound study" {
  tab = if each(true, false) { open_tab("/") } else { open_study(parted(30, 10, [0, 1, 0])) }
  wait(1s)
  expect messages(tab).is_empty()
}
