// Turns a pasted tree into a family, by dating its forks and finding its species' lands.
import scan
import ../ages { Age, Range, Scale, max_age }
import ../family { Family, Node, max_species }
import ../lands { Land, LandId }
import ./clade { BadTree, Clade }
import ./newick
import ./nexus

// `nudged` counts the forks that were made older, because they rounded to a descendant's date.
// `stretched` counts the ranges that had to grow to hold such a date, and `cut` those that passed
// the longest timeline.
pub data Reading {
  family: Family,
  nudged: Int,
  stretched: Int,
  cut: Int,
  unknown_homes: List<Text>,
}

// A species, and how many millions of years it is from the root.
data Tip { name: Text, depth: F64 }

// This is far more than rounding adds to a sum of lengths, and less than a day.
const rounding = 1e-9

// The text is a tree by itself, or a NEXUS file that has one.
pub fn read_tree(text: Str, lands: [Land], scale: Scale) -> Reading {
  is_nexus = nexus.is_nexus(text)
  root = (if is_nexus { nexus.parse(text) } else { newick.parse(text) }) catch problem {
    format = if is_nexus { "NEXUS" } else { "Newick" }
    match problem {
      scan.ParseError(error) => fail BadTree { reason: "That isn't a {format} tree: {error}." }
      TooDeep(_) => fail BadTree { reason: "That tree has too many brackets inside each other." }
      BadTree(bad) => fail bad
    }
  }

  // The present is as far from the root as the furthest species.
  tips = tips_of(root, 0.0)
  present = tips.max_by(tip => tip.depth)?.depth else panic("a clade has a species")
  var builder = Builder { scale }
  builder.add(root, 0, present, lands)
  shortest = tips.min_by(tip => tip.depth) else panic("a clade has a species")
  shortfall = present - shortest.depth
  if shortfall > 0.5 / F64(scale.steps_per_million) + rounding {
    fail BadTree {
      reason: "Every species has to reach the present, but {shortest.name} is "
        + "{to_the_year(shortfall)} million years short.",
    }
  }

  family = Family.of(builder.nodes)
    else fail BadTree { reason: "A tree needs from 2 to {max_species} species." }
  Builder { nudged, stretched, cut, unknown_homes, .. } = take builder
  Reading { family, nudged, stretched, cut, unknown_homes }
}

// The clade's species, given that it's this far from the root.
fn tips_of(clade: Clade, depth: F64) -> List<Tip> {
  if clade.children.is_empty() { return [Tip { name: clade.name, depth }] }
  clade.children.flat_map(child => tips_of(child, depth + branch_of(child)))
}

fn branch_of(clade: Clade) -> F64 {
  clade.length else fail BadTree { reason: "Every branch needs a length, as in (a:5,b:5)." }
}

fn to_the_year(millions: F64) -> Text { "{(millions * 1e6).round() / 1e6}" }

type Builder {
  scale: Scale,
  nodes: List<Node> = [],
  nudged: Int = 0,
  stretched: Int = 0,
  cut: Int = 0,
  unknown_homes: List<Text> = [],
}

// Adds the nodes of a clade that splits this many millions of years ago.
fn Builder.add(edit self, clade: Clade, parent: Size, millions: F64, lands: [Land]) {
  id = @nodes.size
  @nodes.push(Node { name: clade.name, parent })
  if clade.children.is_empty() {
    if clade.notes.home is some(home) { @nodes[id].home = @find_home(home, lands) }
    return
  }

  var least_age = 0
  for child in clade.children {
    child_id = @nodes.size
    @add(child, id, millions - branch_of(child), lands)
    least_age = max(least_age, @nodes[child_id].age + 1)
  }

  rounded = @scale.age_of(millions + rounding) else max_age + 1
  if rounded < least_age { @nudged += 1 }
  @nodes[id].age = Age.of(max(rounded, least_age)) else fail BadTree {
    reason: "This study's timeline can't go back beyond {@scale.label(max_age)}.",
  }

  (one_end, other_end) = clade.notes.range else return
  var range = @range_of(one_end, other_end)
  age = @nodes[id].age
  if age > rounded and not range.has(age) {
    range = Range.between(max(range.oldest, age), min(range.youngest, age))
    @stretched += 1
  }

  @nodes[id].range = range
}

fn Builder.range_of(edit self, one_end: F64, other_end: F64) -> Range {
  (one, other) = (@scale.age_of(one_end), @scale.age_of(other_end))
  if one is none or other is none { @cut += 1 }
  Range.between(one else max_age, other else max_age)
}

fn Builder.find_home(edit self, name: Str, lands: [Land]) -> LandId? {
  found = lands.find_where(land => land.name == name)
  if found is none and not @unknown_homes.has(name) { @unknown_homes.push(name) }
  LandId.of(try found)
}
