// Opening the text of a saved study, and mending what earlier versions of the page let through.
import json { Json }
import ./study { Entries, Study, unused_name }

// `mends` has a sentence for each change that had to be made to the text's study.
pub data Opened { study: Study, mends: List<Text> = [] }

// The browser's storage asks for this line. All that's ever saved is what `to_text` writes.
pub Opened is Json

pub fn to_text(opened: Opened) -> Text { json.encode(opened.study) }

// A file is refused if it breaks a rule. But the page used to let a land that emerged today sink
// today too, so that's mended.
pub fn from_file(text: Str) -> Opened? { open(text, :file) }

// The browser's own study may have come from a file that was edited by hand, before files were
// checked for early sinkings and repeated names. It's better mended than lost.
pub fn from_storage(text: Str) -> Opened? { open(text, :storage) }

type Source = file | storage

fn open(text: Str, source: Source) -> Opened? {
  var entries = try json.try_decode<Entries>(text), mends = List<Text>()
  for id in 0..entries.lands.size {
    if source == :storage and rename_namesake(edit entries, id) is some(mend) { mends.push(mend) }
    may_drop_sinking = source == :storage or entries.lands[id].sank == 0
    if may_drop_sinking and drop_early_sinking(edit entries, id) is some(mend) { mends.push(mend) }
  }

  Opened { study: try Study.of(entries), mends }
}

// Renames a land that has an earlier one's name, and says so. It's none if there was no need.
fn rename_namesake(edit entries: Entries, id: Size) -> Text? {
  names = entries.lands.map(land => land.name)
  if not names[..id].has(names[id]) { return none }
  entries.lands[id].name = unused_name("Land", names)
  "Another land called {names[id]} is now {entries.lands[id].name}."
}

// Drops a sinking that isn't after its land's emergence, and says so. It's none if there was no
// need.
fn drop_early_sinking(edit entries: Entries, id: Size) -> Text? {
  edit land = entries.lands[id]
  (emerged, sank) = (try land.emerged, try land.sank)
  if emerged > sank { return none }
  land.sank = none
  (sinks, emerges) = (entries.scale.when(sank), entries.scale.when(emerged))
  "{land.name} no longer sinks {sinks}, since it emerges {emerges}."
}
