// Reads and writes trees in Newick format, which is what dating programs produce. Branch lengths
// are in millions of years, and a species can name its home, as in `fusca[&home="New Zealand"]:6`.
// A fork's range is noted as BEAST does it, as in `(a:5,b:5)[&height_95%_HPD={3.1,8.4}]`.
import scan { Scanner }
import ./ages { Age, Range, Scale, max_age }
import ./family { Family, Node, max_species }
import ./lands { Land, LandId }
import ./nexus

pub data BadTree { reason: Text }

// `nudged` counts the forks that were made older, because they rounded to a descendant's date.
// `stretched` counts the ranges that had to grow to hold such a date, and `cut` those that passed
// the longest timeline.
pub data Reading {
  family: Family,
  nudged: Int,
  stretched: Int,
  cut: Int,
  unknown_homes: List<Text>,
}

// What the comments say of a clade. A range's ends are in millions of years, in either order.
pub data Notes { home: Text? = none, range: (F64, F64)? = none }

pub data Clade { name: Text, notes: Notes, length: F64?, children: List<Clade> }

// A species, and how many millions of years it is from the root.
data Tip { name: Text, depth: F64 }

// This is far more than rounding adds to a sum of lengths, and less than a day.
const rounding = 1e-9

const delimiters = ascii_set("()[],:; \t\r\n")

// A comment can hold several notes, as in `[&rate=1,home=Africa]` or `[&&NHX:B=90:home=Africa]`.
const note_ends = ascii_set(",]")
const key_ends = ascii_set("=,]")
const nhx_note_ends = ascii_set(":,]")
const nhx_key_ends = ascii_set("=:,]")

const range_key = "height_95%_HPD"

// The text is a tree by itself, or a NEXUS file that has one.
pub fn read(text: Str, lands: [Land], scale: Scale) -> Reading {
  is_nexus = nexus.is_nexus(text)
  root = (if is_nexus { nexus.parse(text) } else { parse(text) }) catch problem {
    format = if is_nexus { "NEXUS" } else { "Newick" }
    match problem {
      scan.ParseError(error) => fail BadTree { reason: "That isn't a {format} tree: {error}." }
      TooDeep(_) => fail BadTree { reason: "That tree has too many brackets inside each other." }
      BadTree(bad) => fail bad
    }
  }

  // The present is as far from the root as the furthest species.
  tips = root.tips(0.0)
  present = tips.max_by(tip => tip.depth)?.depth else panic("a clade has a species")
  var builder = Builder { scale }
  builder.add(root, 0, present, lands)
  shortest = tips.min_by(tip => tip.depth) else panic("a clade has a species")
  shortfall = present - shortest.depth
  if shortfall > 0.5 / F64(scale.steps_per_million) + rounding {
    fail BadTree {
      reason: "Every species has to reach the present, but {shortest.name} is "
        + "{to_the_year(shortfall)} million years short.",
    }
  }

  family = Family.of(builder.nodes)
    else fail BadTree { reason: "A tree needs from 2 to {max_species} species." }
  Builder { nudged, stretched, cut, unknown_homes, .. } = take builder
  Reading { family, nudged, stretched, cut, unknown_homes }
}

// The clade's species, given that it's this far from the root.
fn Clade.tips(self, depth: F64) -> List<Tip> {
  if @children.is_empty() { return [Tip { name: @name, depth }] }
  @children.flat_map(child => child.tips(depth + child.branch()))
}

fn Clade.branch(self) -> F64 {
  @length else fail BadTree { reason: "Every branch needs a length, as in (a:5,b:5)." }
}

fn to_the_year(millions: F64) -> Text { "{(millions * 1e6).round() / 1e6}" }

fn parse(text: Str) -> Clade {
  var input = scan.new(text)
  _ = read_comments(edit input, Notes {}, is_fork: false)
  root = parse_clade(edit input)
  _ = input.eat_token(";")
  input.expect_end()
  root
}

pub fn parse_clade(edit input: Scanner) -> Clade {
  max_depth 100

  var children = List<Clade>()
  if input.eat_token("(") {
    children.push(parse_clade(edit input))
    while input.eat_token(",") { children.push(parse_clade(edit input)) }
    input.expect_token(")")
  }

  is_quoted = input.skip_to_token() == '\''
  name = read_name(edit input)
  if children.is_empty() and name.is_blank() { fail input.error("expected the name of a species") }
  is_fork = children.size > 1
  var notes = read_comments(edit input, Notes {}, is_fork), length: F64? = none
  if input.eat_token(":") {
    notes = read_comments(edit input, notes, is_fork)
    length = read_length(edit input)
    notes = read_comments(edit input, notes, is_fork)
  }

  // A fork with one branch is no fork.
  if children is [only] {
    return Clade {
      ..only,
      notes: Notes { ..only.notes, home: only.notes.home else notes.home },
      length: only.length.map(it => it + (length else 0.0)),
    }
  }

  // A bare number in place of a fork's name is only a support value.
  is_support = not children.is_empty() and not is_quoted and name.to_float() is not none
  Clade { name: if is_support { "" } else { name }, notes, length, children }
}

pub fn read_name(edit input: Scanner) -> Text {
  if input.eat_token("'") { return read_quoted_name(edit input) }
  input.eat_until_one_of(delimiters).replace("_", " ").trim()
}

// Reads what follows the opening quote.
fn read_quoted_name(edit input: Scanner) -> Text {
  var name = ""
  loop {
    name.add(input.eat_until('\''))
    input.expect_token("'")
    if not input.eat("'") { return name.trim() }
    name.add("'")
  }
}

fn read_length(edit input: Scanner) -> F64 {
  length = input.eat_until_one_of(delimiters).to_float() else -1.0
  if not length.is_finite() or length < 0.0 { fail input.error("expected a length of 0 or more") }
  length
}

// Skips any comments in square brackets, and adds to `notes` the home or the fork's range in them.
fn read_comments(edit input: Scanner, take notes: Notes, is_fork: Bool) -> Notes {
  while input.eat_token("[") {
    notes = read_notes(edit input, notes, is_fork)
    input.expect_token("]")
  }

  notes
}

// Reads the inside of a comment, as far as a closing bracket.
pub fn read_notes(edit input: Scanner, take notes: Notes, is_fork: Bool) -> Notes {
  is_nhx = input.eat_token("&&NHX")
  ends = if is_nhx { nhx_note_ends } else { note_ends }
  _ = input.eat_token("&")
  loop {
    is_nhx_tag = is_nhx and input.eat(":")
    key = input.eat_until_one_of(if is_nhx { nhx_key_ends } else { key_ends }).trim()
    has_value = input.eat("=")
    if key == "home" and has_value {
      notes.home = read_home(edit input, ends)
    } else if key == range_key and is_fork and not is_nhx_tag {
      notes.range = read_range(edit input)
    } else if read_single_quoted(edit input, ends) is none {
      skip_quoted(edit input)
    }

    _ = input.eat_until_one_of(ends)
    if not input.eat(",") and input.peek_byte() != ':' { return notes }
  }
}

// A comma between quotes doesn't begin another note.
fn skip_quoted(edit input: Scanner) {
  if not input.eat_token("\"") { return }
  (comment, _) = input.rest.cut(']')
  if comment.has('"') { _ = input.eat_until('"') }
}

// A name can begin with an apostrophe, as 'Eua does. So this reads nothing, and is none, unless
// there's a closing quote at the end of this same note.
fn read_single_quoted(edit input: Scanner, ends: AsciiSet) -> Text? {
  var ahead = copy input
  if not ahead.eat_token("'") { return none }
  value = read_quoted_name(edit ahead) catch _ { return none }
  leaves_comment = value.cut('[').0.has(']')
  if leaves_comment or not ends.has(try ahead.skip_to_token()) { return none }
  input = ahead
  value
}

fn read_range(edit input: Scanner) -> (F64, F64) {
  start = input.offset()
  if two_dates(edit input) is some(ends) { return ends }
  at = scan.position(input.text, start)
  fail BadTree {
    reason: "A fork's {range_key} has to be two dates, as in \{30,55}. "
      + "The one at line {at.line}, column {at.column} isn't.",
  }
}

fn two_dates(edit input: Scanner) -> (F64, F64)? {
  if not input.eat_token("\{") { return none }
  (first, second) = input.eat_until('}').cut(',')
  if not input.eat("}") or not input.eat_until_one_of(note_ends).is_blank() { return none }
  (try as_date(first), try as_date(try second))
}

fn as_date(text: Str) -> F64? {
  millions = try text.trim().to_float()
  if millions.is_finite() and millions >= 0.0 { millions } else { none }
}

fn read_home(edit input: Scanner, ends: AsciiSet) -> Text {
  if input.eat_token("\"") { return unescaped(input.eat_until('"')) }
  if read_single_quoted(edit input, ends) is some(home) { return home }
  input.eat_until_one_of(ends).trim()
}

fn escaped(home: Str) -> Text { home.replace("%", "%25").replace("\"", "%22") }
fn unescaped(home: Str) -> Text { home.replace("%22", "\"").replace("%25", "%") }

type Builder {
  scale: Scale,
  nodes: List<Node> = [],
  nudged: Int = 0,
  stretched: Int = 0,
  cut: Int = 0,
  unknown_homes: List<Text> = [],
}

// Adds the nodes of a clade that splits this many millions of years ago.
fn Builder.add(edit self, clade: Clade, parent: Size, millions: F64, lands: [Land]) {
  id = @nodes.size
  @nodes.push(Node { name: clade.name, parent })
  if clade.children.is_empty() {
    if clade.notes.home is some(home) { @nodes[id].home = @find_home(home, lands) }
    return
  }

  var least_age = 0
  for child in clade.children {
    child_id = @nodes.size
    @add(child, id, millions - child.branch(), lands)
    least_age = max(least_age, @nodes[child_id].age + 1)
  }

  rounded = @scale.age_of(millions + rounding) else max_age + 1
  if rounded < least_age { @nudged += 1 }
  @nodes[id].age = Age.of(max(rounded, least_age)) else fail BadTree {
    reason: "This study's timeline can't go back beyond {@scale.label(max_age)}.",
  }

  (one_end, other_end) = clade.notes.range else return
  var range = @range_of(one_end, other_end)
  age = @nodes[id].age
  if age > rounded and not range.has(age) {
    range = Range.between(max(range.oldest, age), min(range.youngest, age))
    @stretched += 1
  }

  @nodes[id].range = range
}

fn Builder.range_of(edit self, one_end: F64, other_end: F64) -> Range {
  (one, other) = (@scale.age_of(one_end), @scale.age_of(other_end))
  if one is none or other is none { @cut += 1 }
  Range.between(one else max_age, other else max_age)
}

fn Builder.find_home(edit self, name: Str, lands: [Land]) -> LandId? {
  found = lands.find_where(land => land.name == name)
  if found is none and not @unknown_homes.has(name) { @unknown_homes.push(name) }
  LandId.of(try found)
}

pub fn write(family: Family, lands: [Land], scale: Scale) -> Text {
  "{write_clade(family, 0, lands, scale)};"
}

fn write_clade(family: Family, id: Size, lands: [Land], scale: Scale) -> Text {
  node = family.nodes[id]
  children = family.children(id).map(child => write_clade(family, child, lands, scale))
  var text = if node.is_species() { "" } else { "({children.join(",")})" }
  text.add(write_name(node.name))
  if node.home is some(home) { text.add("[&home=\"{escaped(lands[home].name)}\"]") }
  if node.range is some(range) {
    text.add("[&{range_key}=\{{scale.number(range.youngest)},{scale.number(range.oldest)}}]")
  }

  if id > 0 {
    text.add(":{scale.number(family.nodes[node.parent].age - node.age)}")
  }

  text
}

fn write_name(name: Str) -> Text {
  bare = name.replace(" ", "_")
  needs_quotes = name.has('_')
    or name.has('\'')
    or bare.bytes.find_in(delimiters) is not none
    or name.to_float() is not none
  if needs_quotes { "'{name.replace("'", "''")}'" } else { bare }
}
