// Phrases that several parts of the page share.
import ./rules/lands { Land, LandId }

pub fn either(names: [Text]) -> Text { listed(names, "or") }
pub fn both(names: [Text]) -> Text { listed(names, "and") }

fn listed(names: [Text], joint: Str) -> Text {
  last = names.last() else return ""
  if names.size == 1 { last } else { "{names[..names.size - 1].join(", ")} {joint} {last}" }
}

// Homes that tie, as in "West or East".
pub fn homes(tied: [LandId], lands: [Land]) -> Text { either(tied.map(id => lands[id].name)) }

pub fn crossings(count: Int) -> Text {
  if count == 0 { "No sea crossings" } else { count.with_noun("sea crossing", "sea crossings") }
}

expect either(["A"]) == "A" and either(["A", "B", "C"]) == "A, B or C"
