// The comments in square brackets. A species can note its home there, as in
// `fusca[&home="New Zealand"]:6`, and a fork its range, as BEAST does in
// `(a:5,b:5)[&height_95%_HPD={3.1,8.4}]`.
import scan { Scanner }
import ../ages { Range, Scale }
import ./clade { BadTree, Notes }
import ./labels { read_quoted_name }

const brackets = ascii_set("[]")

// A comment can hold several notes, as in `[&rate=1,home=Africa]` or `[&&NHX:B=90:home=Africa]`.
const note_ends = ascii_set(",]")
const key_ends = ascii_set("=,]")
const nhx_note_ends = ascii_set(":,]")
const nhx_key_ends = ascii_set("=:,]")

const range_key = "height_95%_HPD"

// Skips the comments that come next in a tree, and adds to `notes` the home or the fork's range in
// them. In Newick, an opening bracket within a comment is only text, as in `[1 [ 2]`. So comments
// can't be inside each other there, even if the tree is in a NEXUS file.
pub fn read_newick_comments(edit input: Scanner, take notes: Notes, is_fork: Bool) -> Notes {
  while input.eat_token("[") {
    notes = read_notes(edit input, notes, is_fork)
    input.expect_token("]")
  }

  notes
}

// The same for a list of species, which can only have homes. NEXUS lets comments be inside each
// other, as in `[see [1]]`, so this finds a comment's end by its brackets, and then reads the notes
// up to there.
pub fn read_nexus_comments(edit input: Scanner, take notes: Notes) -> Notes {
  while input.eat_token("[") {
    var inside = copy input
    finish_nexus_comment(edit input)
    while inside.offset() < input.offset() {
      notes = read_notes(edit inside, notes, is_fork: false)
      inside.expect_token("]")
    }
  }

  notes
}

pub fn skip_nexus_comments(edit input: Scanner) {
  while input.eat_token("[") { finish_nexus_comment(edit input) }
}

// Skips what follows an opening bracket, up to the one that closes it.
fn finish_nexus_comment(edit input: Scanner) {
  var depth = 1
  while depth > 0 {
    _ = input.eat_until_one_of(brackets)
    if input.eat("[") {
      depth += 1
    } else {
      input.expect_token("]")
      depth -= 1
    }
  }
}

// Reads the inside of a comment, as far as a closing bracket.
fn read_notes(edit input: Scanner, take notes: Notes, is_fork: Bool) -> Notes {
  is_nhx = input.eat_token("&&NHX")
  ends = if is_nhx { nhx_note_ends } else { note_ends }
  _ = input.eat_token("&")
  loop {
    is_nhx_tag = is_nhx and input.eat(":")
    key = input.eat_until_one_of(if is_nhx { nhx_key_ends } else { key_ends }).trim()
    has_value = input.eat("=")
    if key == "home" and has_value {
      notes.home = read_home(edit input, ends)
    } else if key == range_key and is_fork and not is_nhx_tag {
      notes.range = read_range(edit input)
    } else if read_single_quoted(edit input, ends) is none {
      skip_quoted(edit input)
    }

    _ = input.eat_until_one_of(ends)
    if not input.eat(",") and input.peek_byte() != ':' { return notes }
  }
}

// A comma between quotes doesn't begin another note.
fn skip_quoted(edit input: Scanner) {
  if not input.eat_token("\"") { return }
  (comment, _) = input.rest.cut(']')
  if comment.has('"') { _ = input.eat_until('"') }
}

// A name can begin with an apostrophe, as 'Eua does. So this reads nothing, and is none, unless
// there's a closing quote at the end of this same note.
fn read_single_quoted(edit input: Scanner, ends: AsciiSet) -> Text? {
  var ahead = copy input
  if not ahead.eat_token("'") { return none }
  value = read_quoted_name(edit ahead) catch _ { return none }
  leaves_comment = value.cut('[').0.has(']')
  if leaves_comment or not ends.has(try ahead.skip_to_token()) { return none }
  input = ahead
  value
}

fn read_range(edit input: Scanner) -> (F64, F64) {
  start = input.offset()
  if two_dates(edit input) is some(ends) { return ends }
  at = scan.position(input.text, start)
  fail BadTree {
    reason: "A fork's {range_key} has to be two dates, as in \{30,55}. "
      + "The one at line {at.line}, column {at.column} isn't.",
  }
}

fn two_dates(edit input: Scanner) -> (F64, F64)? {
  if not input.eat_token("\{") { return none }
  (first, second) = input.eat_until('}').cut(',')
  if not input.eat("}") or not input.eat_until_one_of(note_ends).is_blank() { return none }
  (try as_date(first), try as_date(try second))
}

fn as_date(text: Str) -> F64? {
  millions = try text.trim().to_float()
  if millions.is_finite() and millions >= 0.0 { millions } else { none }
}

fn read_home(edit input: Scanner, ends: AsciiSet) -> Text {
  if input.eat_token("\"") { return unescaped(input.eat_until('"')) }
  if read_single_quoted(edit input, ends) is some(home) { return home }
  input.eat_until_one_of(ends).trim()
}

fn escaped(home: Str) -> Text { home.replace("%", "%25").replace("\"", "%22") }
fn unescaped(home: Str) -> Text { home.replace("%22", "\"").replace("%25", "%") }

pub fn write_home(name: Str) -> Text { "[&home=\"{escaped(name)}\"]" }

pub fn write_range(range: Range, scale: Scale) -> Text {
  "[&{range_key}=\{{scale.number(range.youngest)},{scale.number(range.oldest)}}]"
}
