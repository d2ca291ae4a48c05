// Puts into words how a study that's been opened differs from its text.
import json
import ./study { Entries, Study }

// A sentence for each change to a land. `study` has to be what `text` was opened as.
pub fn mends(text: Str, study: Study) -> List<Text> {
  written = json.try_decode<Entries>(text) else panic("the study was read from this text")
  var found = List<Text>()
  for id, land in study.lands {
    was = written.lands[id]
    if land.name != was.name {
      found.push("Another land called {was.name} is now {land.name}.")
    }

    if land.sank is none and was.sank is some(sank) and was.emerged is some(emerged) {
      (sinks, emerges) = (study.scale.when(sank), study.scale.when(emerged))
      found.push("{land.name} no longer sinks {sinks}, since it emerges {emerges}.")
    }
  }

  found
}
