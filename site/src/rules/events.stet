// Puts changes in the geography into words.
import ./eras { Era }
import ./lands { Land }

pub type Direction = older | younger

table Event | older: Str           | younger: Str {
  risen     | "hasn't sunk yet"    | "has emerged"
  sunk      | "hasn't emerged yet" | "has sunk"
  joined    | "still touch"        | "have met"
  parted    | "haven't met yet"    | "have parted"
}

fn Event.words(self, direction: Direction) -> Str {
  if direction == :older { @older } else { @younger }
}

// What someone would notice on stepping from one era to its neighbor, in that direction.
pub fn changes(from: Era, to: Era, direction: Direction, lands: [Land]) -> List<Text> {
  var found = List<Text>()
  for id, land in lands {
    if from.is_dry(id) == to.is_dry(id) { continue }
    event: Event = if to.is_dry(id) { :risen } else { :sunk }
    found.push("{land.name} {event.words(direction)}")
  }

  for contact in to.contacts + from.contacts {
    (first, second) = (contact.first, contact.second)
    is_new = not from.touch(first, second)
    stays_dry = [first, second].all(land => from.is_dry(land) and to.is_dry(land))
    if stays_dry and from.touch(first, second) != to.touch(first, second) {
      event: Event = if is_new { :joined } else { :parted }
      found.push("{lands[first].name} and {lands[second].name} {event.words(direction)}")
    }
  }

  found
}
