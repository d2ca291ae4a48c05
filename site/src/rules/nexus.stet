// Finds the one tree in a NEXUS file, such as a summary tree from BEAST. The file is a run of
// commands, each of which ends at a semicolon, and the tree itself is in Newick format.
import scan { Scanner }
import ./newick { BadTree, Clade, parse_clade, read_name }

const header = "#nexus"
const word_ends = ascii_set("[],;= \t\r\n")
const brackets = ascii_set("[]")

pub fn is_nexus(text: Str) -> Bool {
  text.trim_start().first_bytes(header.size).lower_ascii() == header
}

pub fn parse(text: Str) -> Clade {
  var input = scan.new(text)
  _ = next_word(edit input)
  var taxa = List<Text>(), translations: Map<Text, Text>? = none, tree: Clade? = none
  while has_more(edit input) {
    match next_word(edit input).lower_ascii()[..] {
      "taxlabels" => taxa = read_taxa(edit input)
      "translate" => translations = read_translations(edit input)
      "tree" | "utree" => {
        if tree is not none {
          fail BadTree {
            reason: "That NEXUS has several trees. Paste just one, such as the summary tree.",
          }
        }

        var root = read_tree(edit input)
        name_species(edit root, translations, taxa)
        tree = root
      }
      else => while not ends_command(edit input) { skip_token(edit input) }
    }
  }

  tree else fail BadTree { reason: "That NEXUS has no tree." }
}

// Skips spaces and comments, which may be inside each other, and says if anything follows them.
fn has_more(edit input: Scanner) -> Bool {
  while input.eat_token("[") {
    var depth = 1
    while depth > 0 {
      _ = input.eat_until_one_of(brackets)
      if input.eat("[") {
        depth += 1
      } else {
        input.expect_token("]")
        depth -= 1
      }
    }
  }

  input.skip_to_token() is not none
}

fn ends_command(edit input: Scanner) -> Bool { not has_more(edit input) or input.eat(";") }

fn next_word(edit input: Scanner) -> Text {
  _ = has_more(edit input)
  input.eat_until_one_of(word_ends)
}

// Skips a word, a mark, or all that's between two quotes.
fn skip_token(edit input: Scanner) {
  if input.eat("\"") {
    _ = input.eat_until('"')
    input.expect_token("\"")
  } else if input.peek_byte() == '\'' {
    _ = read_name(edit input)
  } else if input.eat_until_one_of(word_ends).is_empty() {
    _ = input.next()
  }
}

fn next_name(edit input: Scanner) -> Text {
  _ = has_more(edit input)
  name = read_name(edit input)
  if name.is_empty() { fail input.error("expected the name of a species") }
  name
}

fn read_taxa(edit input: Scanner) -> List<Text> {
  var taxa = List<Text>()
  while not ends_command(edit input) { taxa.push(next_name(edit input)) }
  taxa
}

fn read_translations(edit input: Scanner) -> Map<Text, Text> {
  var names = Map<Text, Text>()
  while not ends_command(edit input) {
    number = next_name(edit input)
    if names.has(number) {
      fail BadTree { reason: "The Translate table has species {number} twice." }
    }

    names[number] = next_name(edit input)
    if ends_command(edit input) { break }
    input.expect_token(",")
  }

  names
}

// Reads what follows the word "tree", as in `TREE1 = [&R] (1:5,2:5);`.
fn read_tree(edit input: Scanner) -> Clade {
  while has_more(edit input) and input.peek_byte() is not some('=' | ';') { skip_token(edit input) }
  input.expect_token("=")
  _ = has_more(edit input)
  root = parse_clade(edit input)
  if not ends_command(edit input) { fail input.error("expected the end of the tree") }
  root
}

// Gives each species the name that its number stands for.
fn name_species(edit clade: Clade, translations: Map<Text, Text>?, taxa: [Text]) {
  if clade.children.is_empty() { clade.name = name_for(clade.name, translations, taxa) }
  for edit child in clade.children { name_species(edit child, translations, taxa) }
}

// With no Translate table, a number is a position among the taxa, if those are listed.
fn name_for(label: Str, translations: Map<Text, Text>?, taxa: [Text]) -> Text {
  if translations is some(names) {
    if names.get(label) is some(name) { return name }
    if label.to_int() is none { return label }
    fail BadTree { reason: "The Translate table has no species {label}." }
  }

  number = label.to_int() else return label
  if taxa.is_empty() or taxa.has(label) { return label }
  if not (1 <= number <= taxa.size) { fail BadTree { reason: "Taxlabels has no species {label}." } }
  taxa[number - 1]
}
