// Parses a tree in Newick format, which is what dating programs produce, as in
// `((a:5,b:5):2,c:7);`. Branch lengths are in millions of years.
import scan { Scanner }
import ./clade { Clade, Notes }
import ./comments { read_newick_comments }
import ./labels { delimiters, read_name }

pub fn parse(text: Str) -> Clade {
  var input = scan.new(text)
  _ = read_newick_comments(edit input, Notes {}, is_fork: false)
  root = parse_clade(edit input)
  _ = input.eat_token(";")
  input.expect_end()
  root
}

pub fn parse_clade(edit input: Scanner) -> Clade {
  max_depth 100

  var children = List<Clade>()
  if input.eat_token("(") {
    children.push(parse_clade(edit input))
    while input.eat_token(",") { children.push(parse_clade(edit input)) }
    input.expect_token(")")
  }

  is_quoted = input.skip_to_token() == '\''
  name = read_name(edit input)
  if children.is_empty() and name.is_blank() { fail input.error("expected the name of a species") }
  is_fork = children.size > 1
  var notes = read_newick_comments(edit input, Notes {}, is_fork), length: F64? = none
  if input.eat_token(":") {
    notes = read_newick_comments(edit input, notes, is_fork)
    length = read_length(edit input)
    notes = read_newick_comments(edit input, notes, is_fork)
  }

  // A fork with one branch is no fork.
  if children is [only] {
    return Clade {
      ..only,
      notes: Notes { ..only.notes, home: only.notes.home else notes.home },
      length: only.length.map(it => it + (length else 0.0)),
    }
  }

  // A bare number in place of a fork's name is only a support value.
  is_support = not children.is_empty() and not is_quoted and name.to_float() is not none
  Clade { name: if is_support { "" } else { name }, notes, length, children }
}

fn read_length(edit input: Scanner) -> F64 {
  length = input.eat_until_one_of(delimiters).to_float() else -1.0
  if not length.is_finite() or length < 0.0 { fail input.error("expected a length of 0 or more") }
  length
}
