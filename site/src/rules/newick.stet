// Reads and writes trees in Newick format, which is what dating programs produce. Branch lengths
// are in millions of years, and a species can name its home, as in `fusca[&home="New Zealand"]:6`.
import scan { Scanner }
import ./ages { Age, Scale, max_age }
import ./family { Family, Node, max_species }
import ./lands { Land, LandId }

pub data BadTree { reason: Text }

// `nudged` counts the forks that were made older, because they rounded to a descendant's date.
pub data Reading { family: Family, nudged: Int, unknown_homes: List<Text> }

data Clade { name: Text, home: Text?, length: F64?, children: List<Clade> }

// A species, and how many millions of years it is from the root.
data Tip { name: Text, depth: F64 }

// This is far more than rounding adds to a sum of lengths, and less than a day.
const rounding = 1e-9

const delimiters = ascii_set("()[],:; \t\r\n")

// A comment can hold several notes, as in `[&rate=1,home=Africa]`.
const note_ends = ascii_set(",]")

pub fn read(text: Str, lands: [Land], scale: Scale) -> Reading {
  root = parse(text) catch problem {
    match problem {
      scan.ParseError(error) => fail BadTree { reason: "That isn't a Newick tree: {error}." }
      TooDeep(_) => fail BadTree { reason: "That tree has too many brackets inside each other." }
    }
  }

  // The present is as far from the root as the furthest species.
  tips = root.tips(0.0)
  present = tips.max_by(tip => tip.depth)?.depth else panic("a clade has a species")
  var builder = Builder { scale }
  builder.add(root, 0, present, lands)
  shortest = tips.min_by(tip => tip.depth) else panic("a clade has a species")
  shortfall = present - shortest.depth
  if shortfall > 0.5 / F64(scale.steps_per_million) + rounding {
    fail BadTree {
      reason: "Every species has to reach the present, but {shortest.name} is "
        + "{to_the_year(shortfall)} million years short.",
    }
  }

  family = Family.of(builder.nodes)
    else fail BadTree { reason: "A tree needs from 2 to {max_species} species." }
  Reading { family, nudged: builder.nudged, unknown_homes: builder.unknown_homes }
}

// The clade's species, given that it's this far from the root.
fn Clade.tips(self, depth: F64) -> List<Tip> {
  if @children.is_empty() { return [Tip { name: @name, depth }] }
  @children.flat_map(child => child.tips(depth + child.branch()))
}

fn Clade.branch(self) -> F64 {
  @length else fail BadTree { reason: "Every branch needs a length, as in (a:5,b:5)." }
}

fn to_the_year(millions: F64) -> Text { "{(millions * 1e6).round() / 1e6}" }

fn parse(text: Str) -> Clade {
  var input = scan.new(text)
  _ = read_comments(edit input)
  root = parse_clade(edit input)
  _ = input.eat_token(";")
  input.expect_end()
  root
}

fn parse_clade(edit input: Scanner) -> Clade {
  max_depth 100

  var children = List<Clade>()
  if input.eat_token("(") {
    children.push(parse_clade(edit input))
    while input.eat_token(",") { children.push(parse_clade(edit input)) }
    input.expect_token(")")
  }

  is_quoted = input.eat_token("'")
  name = if is_quoted { read_quoted_name(edit input) } else { read_bare_name(edit input) }
  if children.is_empty() and name.is_blank() { fail input.error("expected the name of a species") }
  var home = read_comments(edit input), length: F64? = none
  if input.eat_token(":") {
    home = read_comments(edit input) else home
    length = read_length(edit input)
    home = read_comments(edit input) else home
  }

  // A fork with one branch is no fork.
  if children is [only] {
    return Clade {
      ..only,
      home: only.home else home,
      length: only.length.map(it => it + (length else 0.0)),
    }
  }

  // A bare number in place of a fork's name is only a support value.
  is_support = not children.is_empty() and not is_quoted and name.to_float() is not none
  Clade { name: if is_support { "" } else { name }, home, length, children }
}

fn read_bare_name(edit input: Scanner) -> Text {
  input.eat_until_one_of(delimiters).replace("_", " ").trim()
}

// Reads what follows the opening quote.
fn read_quoted_name(edit input: Scanner) -> Text {
  var name = ""
  loop {
    name.add(input.eat_until('\''))
    input.expect_token("'")
    if not input.eat("'") { return name.trim() }
    name.add("'")
  }
}

fn read_length(edit input: Scanner) -> F64 {
  length = input.eat_until_one_of(delimiters).to_float() else -1.0
  if not length.is_finite() or length < 0.0 { fail input.error("expected a length of 0 or more") }
  length
}

// Skips any comments in square brackets, and returns the home that one of them names.
fn read_comments(edit input: Scanner) -> Text? {
  var home: Text? = none
  while input.eat_token("[") {
    _ = input.eat_token("&")
    loop {
      if input.eat_token("home") and input.eat_token("=") { home = read_home(edit input) }
      _ = input.eat_until_one_of(note_ends)
      if not input.eat(",") { break }
    }

    input.expect_token("]")
  }

  home
}

fn read_home(edit input: Scanner) -> Text {
  if input.eat_token("\"") { return unescaped(input.eat_until('"')) }
  input.eat_until_one_of(note_ends).trim()
}

fn escaped(home: Str) -> Text { home.replace("%", "%25").replace("\"", "%22") }
fn unescaped(home: Str) -> Text { home.replace("%22", "\"").replace("%25", "%") }

type Builder {
  scale: Scale,
  nodes: List<Node> = [],
  nudged: Int = 0,
  unknown_homes: List<Text> = [],
}

// Adds the nodes of a clade that splits this many millions of years ago.
fn Builder.add(edit self, clade: Clade, parent: Size, millions: F64, lands: [Land]) {
  id = @nodes.size
  @nodes.push(Node { name: clade.name, parent })
  if clade.children.is_empty() {
    if clade.home is some(home) { @nodes[id].home = @find_home(home, lands) }
    return
  }

  var least_age = 0
  for child in clade.children {
    child_id = @nodes.size
    @add(child, id, millions - child.branch(), lands)
    least_age = max(least_age, @nodes[child_id].age + 1)
  }

  rounded = @scale.age_of(millions + rounding) else max_age + 1
  if rounded < least_age { @nudged += 1 }
  @nodes[id].age = Age.of(max(rounded, least_age)) else fail BadTree {
    reason: "This study's timeline can't go back beyond {@scale.label(max_age)}.",
  }
}

fn Builder.find_home(edit self, name: Str, lands: [Land]) -> LandId? {
  found = lands.find_where(land => land.name == name)
  if found is none and not @unknown_homes.has(name) { @unknown_homes.push(name) }
  LandId.of(try found)
}

pub fn write(family: Family, lands: [Land], scale: Scale) -> Text {
  "{write_clade(family, 0, lands, scale)};"
}

fn write_clade(family: Family, id: Size, lands: [Land], scale: Scale) -> Text {
  node = family.nodes[id]
  children = family.children(id).map(child => write_clade(family, child, lands, scale))
  var text = if node.is_species() { "" } else { "({children.join(",")})" }
  text.add(write_name(node.name))
  if node.home is some(home) { text.add("[&home=\"{escaped(lands[home].name)}\"]") }
  if id > 0 {
    text.add(":{scale.number(family.nodes[node.parent].age - node.age)}")
  }

  text
}

fn write_name(name: Str) -> Text {
  bare = name.replace(" ", "_")
  needs_quotes = name.has('_')
    or name.has('\'')
    or bare.bytes.find_in(delimiters) is not none
    or name.to_float() is not none
  if needs_quotes { "'{name.replace("'", "''")}'" } else { bare }
}
