// Finds the one tree in a NEXUS file, such as a summary tree from BEAST. The file is a run of
// commands, each of which ends at a semicolon, and the tree itself is in Newick format.
import scan { Scanner }
import ./clade { BadTree, Clade, Notes }
import ./comments { read_nexus_comments, skip_nexus_comments }
import ./labels { read_name }
import ./newick { parse_clade }

const header = "#nexus"
const word_ends = ascii_set("[],;= \t\r\n")

// A species as Taxlabels or a Translate table lists it. `number` is what the tree may call it.
data Taxon { number: Text, name: Text, home: Text? }

type Kind = taxlabels | translate

// What one of those commands lists. Several species can have one name.
data Listing { kind: Kind, by_number: Map<Text, Taxon>, by_name: Map<Text, List<Taxon>> }

fn Listing.new(kind: Kind, take by_number: Map<Text, Taxon>) -> Listing {
  var by_name = Map<Text, List<Taxon>>()
  for _, taxon in by_number { by_name.get_or_insert(taxon.name, []).push(taxon) }
  Listing { kind, by_number, by_name }
}

pub fn is_nexus(text: Str) -> Bool {
  text.trim_start().first_bytes(header.size).lower_ascii() == header
}

pub fn parse(text: Str) -> Clade {
  var input = scan.new(text)
  _ = next_word(edit input)
  (earlier, has_tree) = read_up_to_tree(edit input)
  if not has_tree { fail BadTree { reason: "That NEXUS has no tree." } }
  var root = read_tree_command(edit input)
  later = read_after_tree(edit input) catch problem {
    // A species that the tree gets wrong is the earlier mistake, and so it's the one to give.
    identify_species(edit root, earlier, [])
    fail problem
  }

  identify_species(edit root, earlier, later)
  root
}

// The listings that come before the next tree or the end, and whether it stopped at a tree.
fn read_up_to_tree(edit input: Scanner) -> (List<Listing>, Bool) {
  var listings = List<Listing>()
  while has_more(edit input) {
    match next_word(edit input).lower_ascii()[..] {
      "taxlabels" => listings.push(read_taxlabels(edit input))
      "translate" => listings.push(read_translate(edit input))
      "tree" | "utree" => return (listings, true)
      else => while not ends_command(edit input) { skip_token(edit input) }
    }
  }

  (listings, false)
}

fn read_after_tree(edit input: Scanner) -> List<Listing> {
  (listings, has_another_tree) = read_up_to_tree(edit input)
  if has_another_tree {
    fail BadTree {
      reason: "That NEXUS has several trees. Paste just one, such as the summary tree.",
    }
  }

  listings
}

// Skips spaces and comments, and says if anything follows them.
fn has_more(edit input: Scanner) -> Bool {
  skip_nexus_comments(edit input)
  input.skip_to_token() is not none
}

fn ends_command(edit input: Scanner) -> Bool { not has_more(edit input) or input.eat(";") }

fn next_word(edit input: Scanner) -> Text {
  _ = has_more(edit input)
  input.eat_until_one_of(word_ends)
}

// Skips a word, a mark, or all that's between two quotes.
fn skip_token(edit input: Scanner) {
  if input.eat("\"") {
    _ = input.eat_until('"')
    input.expect_token("\"")
  } else if input.peek_byte() == '\'' {
    _ = read_name(edit input)
  } else if input.eat_until_one_of(word_ends).is_empty() {
    _ = input.next()
  }
}

fn next_name(edit input: Scanner) -> Text {
  _ = has_more(edit input)
  name = read_name(edit input)
  if name.is_empty() { fail input.error("expected the name of a species") }
  name
}

// A species' number is its position.
fn read_taxlabels(edit input: Scanner) -> Listing {
  var taxa = Map<Text, Taxon>()
  while not ends_command(edit input) {
    (number, name) = ("{taxa.size + 1}", next_name(edit input))
    taxa[number] = Taxon { number, name, home: read_nexus_comments(edit input, Notes {}).home }
  }

  Listing(:taxlabels, taxa)
}

fn read_translate(edit input: Scanner) -> Listing {
  var taxa = Map<Text, Taxon>()
  while not ends_command(edit input) {
    number = next_name(edit input)
    if taxa.has(number) {
      fail BadTree { reason: "The Translate table has species {number} twice." }
    }

    notes = read_nexus_comments(edit input, Notes {})
    name = next_name(edit input)
    taxa[number] = Taxon { number, name, home: read_nexus_comments(edit input, notes).home }
    if ends_command(edit input) { break }
    input.expect_token(",")
  }

  Listing(:translate, taxa)
}

// Reads what follows the word "tree", as in `TREE1 = [&R] (1:5,2:5);`.
fn read_tree_command(edit input: Scanner) -> Clade {
  while has_more(edit input) and input.peek_byte() is not some('=' | ';') { skip_token(edit input) }
  input.expect_token("=")
  _ = has_more(edit input)
  root = parse_clade(edit input)
  if not ends_command(edit input) { fail input.error("expected the end of the tree") }
  root
}

// Gives each species the name that its label stands for, and the last home that's written for it.
// `earlier` has the listings that come before the tree, and only those can number its species.
fn identify_species(edit clade: Clade, earlier: [Listing], later: [Listing]) {
  if clade.children.is_empty() {
    label = copy clade.name
    name = name_for(label, earlier)
    clade.notes.home =
      listed_home(later, name, name) else clade.notes.home else listed_home(earlier, label, name)
    clade.name = name
  }

  for edit child in clade.children { identify_species(edit child, earlier, later) }
}

// With no Translate table, a number is a position in Taxlabels, unless it's a name there.
fn name_for(label: Str, listings: [Listing]) -> Text {
  if listings.last_where(listing => listing.kind == :translate) is some(table) {
    if table.by_number.get(label) is some(taxon) { return taxon.name }
    if label.to_int() is none { return label }
    fail BadTree { reason: "The Translate table has no species {label}." }
  }

  number = label.to_int() else return label
  taxa = listings.last_where(listing => listing.kind == :taxlabels) else return label
  if taxa.by_name.is_empty() or taxa.by_name.has(label) { return label }
  taxa.by_number.get("{number}")?.name
    else fail BadTree { reason: "Taxlabels has no species {label}." }
}

// The last home that these listings give a species. Its label tells it from its namesakes.
fn listed_home(listings: [Listing], label: Str, name: Str) -> Text? {
  listings
    .filter_map(listing => {
      namesakes = try listing.by_name.get(name)
      if namesakes.first_where(taxon => taxon.number == label) is some(own) { return own.home }
      namesakes.filter_map(taxon => taxon.home).last()
    })
    .last()
}
