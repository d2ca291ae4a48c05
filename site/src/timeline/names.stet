// How a species' name is fitted beside the tree, so that its second word can be read.

// The name with its genus as an initial. It's none if that would make it no shorter.
pub fn abbreviated(name: Str) -> Text? {
  [genus, _, ..] = name.words().list() else return none
  if genus.char_count() <= 2 { return none }
  for initial in genus.chars { return "{initial}.{name.trim()[genus.size..]}" }
  none
}

// About how many ems it takes to show a name as far as the end of its second word. It's a generous
// guess, since measuring would make every test of the page need a real browser.
pub fn room_for(name: Str) -> F64 {
  words = (abbreviated(name) else name).words().list()
  if words.size < 2 { return 0.0 }
  var ems = if words.size > 2 { width_of('…') } else { 0.0 }
  for letter in "{words[0]} {words[1]}".chars { ems += width_of(letter) }
  ems
}

fn width_of(letter: Char) -> F64 {
  match letter {
    '…' => 1.0
    'A'..='Z' | 'm' | 'w' => 0.85
    'f' | 'i' | 'j' | 'l' | 't' | '.' | ' ' => 0.32
    else => 0.53
  }
}

expect abbreviated("Argyroxiphium kauense") == "A. kauense"
expect abbreviated(" Ōhelo kau laau") == "Ō. kau laau"
expect abbreviated(each("Nothofagus", "N. fusca", "× Cuprocyparis leylandii")) is none
expect room_for("Nothofagus fusca") == room_for("N. fusca") and room_for("Nothofagus") == 0.0
expect room_for("Nothofagus fusca var. colensoi") > room_for("N. fusca") + 0.9
