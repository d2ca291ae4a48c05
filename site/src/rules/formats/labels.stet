// The names in a tree's text. Outside quotes, an underscore stands for a space.
import scan { Scanner }

pub const delimiters = ascii_set("()[],:; \t\r\n")

pub fn read_name(edit input: Scanner) -> Text {
  if input.eat_token("'") { return read_quoted_name(edit input) }
  input.eat_until_one_of(delimiters).replace("_", " ").trim()
}

// Reads what follows the opening quote.
pub fn read_quoted_name(edit input: Scanner) -> Text {
  var name = ""
  loop {
    name.add(input.eat_until('\''))
    input.expect_token("'")
    if not input.eat("'") { return name.trim() }
    name.add("'")
  }
}

pub fn write_name(name: Str) -> Text {
  bare = name.replace(" ", "_")
  needs_quotes = name.has('_')
    or name.has('\'')
    or bare.bytes.find_in(delimiters) is not none
    or name.to_float() is not none
  if needs_quotes { "'{name.replace("'", "''")}'" } else { bare }
}
