// Finds the one tree in a NEXUS file, such as a summary tree from BEAST. The file is a run of
// commands, each of which ends at a semicolon, and the tree itself is in Newick format.
import scan { Scanner }
import ./clade { BadTree, Clade, Notes }
import ./comments { read_nexus_comments, skip_nexus_comments }
import ./labels { read_name }
import ./newick { parse_clade }

const header = "#nexus"
const word_ends = ascii_set("[],;= \t\r\n")

// A species as Taxlabels or a Translate table lists it. `number` is what the tree may call it.
data Taxon { number: Text, name: Text, home: Text? }

// The taxa of one list, by their names.
type Namesakes = Map<Text, List<Taxon>>

pub fn is_nexus(text: Str) -> Bool {
  text.trim_start().first_bytes(header.size).lower_ascii() == header
}

pub fn parse(text: Str) -> Clade {
  var input = scan.new(text)
  _ = next_word(edit input)
  var taxa = List<Text>(), translations: Map<Text, Text>? = none, tree: Clade? = none
  var lists = List<Namesakes>()
  while has_more(edit input) {
    match next_word(edit input).lower_ascii()[..] {
      "taxlabels" => {
        listed = read_taxa(edit input)
        taxa = listed.map(taxon => taxon.name)
        lists.push(by_name(listed))
      }
      "translate" => {
        listed = read_translations(edit input)
        translations = Map.of(listed, taxon => (taxon.number, taxon.name))
        lists.push(by_name(listed))
      }
      "tree" | "utree" => {
        if tree is not none {
          fail BadTree {
            reason: "That NEXUS has several trees. Paste just one, such as the summary tree.",
          }
        }

        var root = read_tree_command(edit input)
        name_species(edit root, translations, taxa, lists)
        tree = root
        lists.clear()
      }
      else => while not ends_command(edit input) { skip_token(edit input) }
    }
  }

  var root = tree else fail BadTree { reason: "That NEXUS has no tree." }
  rehome(edit root, lists)
  root
}

// Skips spaces and comments, and says if anything follows them.
fn has_more(edit input: Scanner) -> Bool {
  skip_nexus_comments(edit input)
  input.skip_to_token() is not none
}

fn ends_command(edit input: Scanner) -> Bool { not has_more(edit input) or input.eat(";") }

fn next_word(edit input: Scanner) -> Text {
  _ = has_more(edit input)
  input.eat_until_one_of(word_ends)
}

// Skips a word, a mark, or all that's between two quotes.
fn skip_token(edit input: Scanner) {
  if input.eat("\"") {
    _ = input.eat_until('"')
    input.expect_token("\"")
  } else if input.peek_byte() == '\'' {
    _ = read_name(edit input)
  } else if input.eat_until_one_of(word_ends).is_empty() {
    _ = input.next()
  }
}

fn next_name(edit input: Scanner) -> Text {
  _ = has_more(edit input)
  name = read_name(edit input)
  if name.is_empty() { fail input.error("expected the name of a species") }
  name
}

fn read_taxa(edit input: Scanner) -> List<Taxon> {
  var taxa = List<Taxon>()
  while not ends_command(edit input) {
    name = next_name(edit input)
    taxa.push(Taxon {
      number: "{taxa.size + 1}",
      name,
      home: read_nexus_comments(edit input, Notes {}).home,
    })
  }

  taxa
}

fn read_translations(edit input: Scanner) -> List<Taxon> {
  var taxa = Map<Text, Taxon>()
  while not ends_command(edit input) {
    number = next_name(edit input)
    if taxa.has(number) {
      fail BadTree { reason: "The Translate table has species {number} twice." }
    }

    notes = read_nexus_comments(edit input, Notes {})
    name = next_name(edit input)
    taxa[number] = Taxon { number, name, home: read_nexus_comments(edit input, notes).home }
    if ends_command(edit input) { break }
    input.expect_token(",")
  }

  taxa.values()
}

fn by_name(taxa: [Taxon]) -> Namesakes {
  var found = Map<Text, List<Taxon>>()
  for taxon in taxa { found.get_or_insert(taxon.name, []).push(taxon) }
  found
}

// The last home that these lists give a species. Its label in the tree tells it from its namesakes.
fn listed_home(lists: [Namesakes], label: Str, name: Str) -> Text? {
  lists
    .filter_map(list => {
      namesakes = try list.get(name)
      if namesakes.first_where(taxon => taxon.number == label) is some(own) { return own.home }
      namesakes.filter_map(taxon => taxon.home).last()
    })
    .last()
}

// Reads what follows the word "tree", as in `TREE1 = [&R] (1:5,2:5);`.
fn read_tree_command(edit input: Scanner) -> Clade {
  while has_more(edit input) and input.peek_byte() is not some('=' | ';') { skip_token(edit input) }
  input.expect_token("=")
  _ = has_more(edit input)
  root = parse_clade(edit input)
  if not ends_command(edit input) { fail input.error("expected the end of the tree") }
  root
}

// Gives each species the name that its number stands for, and its listed home if the tree has none.
fn name_species(
  edit clade: Clade,
  translations: Map<Text, Text>?,
  taxa: [Text],
  lists: [Namesakes],
) {
  if clade.children.is_empty() {
    name = name_for(clade.name, translations, taxa)
    if clade.notes.home is none { clade.notes.home = listed_home(lists, clade.name, name) }
    clade.name = name
  }

  for edit child in clade.children { name_species(edit child, translations, taxa, lists) }
}

// A home in a list that comes after the tree is written later, and so it wins.
fn rehome(edit clade: Clade, lists: [Namesakes]) {
  if clade.children.is_empty() and listed_home(lists, clade.name, clade.name) is some(home) {
    clade.notes.home = home
  }

  for edit child in clade.children { rehome(edit child, lists) }
}

// With no Translate table, a number is a position among the taxa, if those are listed.
fn name_for(label: Str, translations: Map<Text, Text>?, taxa: [Text]) -> Text {
  if translations is some(names) {
    if names.get(label) is some(name) { return name }
    if label.to_int() is none { return label }
    fail BadTree { reason: "The Translate table has no species {label}." }
  }

  number = label.to_int() else return label
  if taxa.is_empty() or taxa.has(label) { return label }
  if not (1 <= number <= taxa.size) { fail BadTree { reason: "Taxlabels has no species {label}." } }
  taxa[number - 1]
}
