// Time runs in whole steps, which are counted back from today.
import json { Json }

pub const max_age = 500

pub type Age = Int where 0 <= it <= max_age

// Either end may be the older.
pub spec fn is_between(age: Int, one_end: Int, other_end: Int) -> Bool {
  one_end <= age <= other_end or one_end >= age >= other_end
}

// The dates that a fork may plausibly have. It includes both ends.
pub data Range is Json { oldest: Age, youngest: Age } where youngest <= oldest

pub fn Range.between(one_end: Age, other_end: Age) -> Range {
  claim every age: Int { result.has(age) == is_between(age, one_end, other_end) }

  Range { oldest: max(one_end, other_end), youngest: min(one_end, other_end) }
}

pub fn Range.has(self, age: Int) -> Bool { @youngest <= age <= @oldest }

// How long a step is. Continents drift for far longer than volcanic islands last.
pub table Scale | steps_per_million: Int | places: Int {
  continents    | 1                      | 0
  islands       | 10                     | 1
}

pub Scale is Json

// An age in millions of years, without its unit.
pub fn Scale.number(self, age: Int) -> Text {
  (F64(age) / F64(@steps_per_million)).to_fixed(@places)
}

pub fn Scale.label(self, age: Int) -> Text {
  if age == 0 { "today" } else { "{@number(age)} Ma" }
}

pub fn Scale.when(self, age: Int) -> Text {
  if age == 0 { "today" } else { "at {@label(age)}" }
}

pub fn Scale.range_label(self, oldest: Int, youngest: Int) -> Text {
  if oldest == youngest { return @label(oldest) }
  if youngest == 0 {
    "{@label(oldest)} to today"
  } else {
    "{@number(oldest)} to {@label(youngest)}"
  }
}

// The step that's nearest to a number of millions of years, if there's one within `max_age`.
pub fn Scale.age_of(self, millions: F64) -> Age? {
  if millions < 0.0 { return none }
  Age.of(try (millions * F64(@steps_per_million)).round().to_int())
}

// The step that's nearest to a date in text. It's `max_age + 1` for any that's older than the
// longest timeline.
pub fn Scale.read_date(self, text: Str) -> Size? {
  millions = try text.trim().replace(",", ".").to_float()
  if not (millions >= 0.0) { return none }
  @age_of(millions) else (max_age + 1)
}

// Reads the two dates of "55 to 30" or "30-55". A range that's copied from a paper has a long dash.
pub fn Scale.read_ends(self, text: Str) -> (Size, Size)? {
  words = text.lower_ascii()
  joint = try ["to", "–", "-"].first_where(it => words.contains(it))
  (first, second) = words.cut_text(joint)
  (try @read_date(first), try @read_date(try second))
}

expect Scale.continents.label(80) == "80 Ma" and Scale.islands.label(47) == "4.7 Ma"
expect Scale.islands.when(47) == "at 4.7 Ma" and Scale.islands.when(0) == "today"
expect Scale.islands.range_label(12, 0) == "1.2 Ma to today"
expect Scale.continents.range_label(80, 35) == "80 to 35 Ma"
expect Scale.islands.age_of(4.66) == 47 and Scale.continents.age_of(4.4) == 4
expect Scale.islands.age_of(50.1) is none and Scale.continents.age_of(-0.2) is none
expect Scale.islands.read_ends(each("5.5 to 3", " 5,46-3.04 ", "5.5–3", "5.5 TO 3")) == (55, 30)
expect Scale.continents.read_ends("500.4 - 500.5") == (500, 501)
expect Scale.continents.read_ends(each("60", "60 to", "-5", "-5 to 3", "5--3", "1-2-3")) is none
