// The geography of one step in time: which lands are dry, and which of them touch.
import ./ages { Age, max_age }
import ./geometry { Point, Polygon }
import ./lands { Land, LandId, coast_width, is_at_rest, max_lands, stays_at_rest }

pub data Contact { first: LandId, second: LandId }

pub type Era {
  dry: [Bool; max_lands],
  pub readonly contacts: List<Contact>,
  // Lands that are joined, directly or through others, share a region.
  regions: [LandId; max_lands],
}
  // Moving between lands that touch is free.
  claim every contact in @contacts { @regions[contact.first] == @regions[contact.second] }
  // No other move is, unless it's a chain of those: wherever the lands can be sorted into two
  // shores that nowhere touch, no region is on both.
  claim every shore: [Bool; max_lands] {
    if is_strait(@contacts, shore) { is_on_one_shore(@regions, shore) }
  }
  // Land that's under the sea is no bridge.
  claim every contact in @contacts { @dry[contact.first] and @dry[contact.second] }

spec fn is_strait(contacts: [Contact], shore: [Bool; max_lands]) -> Bool {
  every contact in contacts { shore[contact.first] == shore[contact.second] }
}

spec fn is_on_one_shore(regions: [LandId; max_lands], shore: [Bool; max_lands]) -> Bool {
  every a in 0..max_lands {
    every b in 0..max_lands {
      if regions[a] == regions[b] { shore[a] == shore[b] }
    }
  }
}

// `touching` may include lands that are under the sea, and those contacts are dropped.
pub fn Era.new(dry: [Bool; max_lands], touching: [Contact]) -> Era {
  claim every land in 0..max_lands { result.is_dry(land) == dry[land] }
  claim result.contacts == touching.filter(contact => dry[contact.first] and dry[contact.second])

  contacts = touching.filter(contact => dry[contact.first] and dry[contact.second])
  var regions = [LandId(0); max_lands]
  for land in 0..max_lands { regions[land] = land }
  for contact in contacts { regions = merged(regions, contact) }
  Era { dry, contacts, regions }
}

fn merged(regions: [LandId; max_lands], contact: Contact) -> [LandId; max_lands] {
  claim every land in 0..max_lands {
    result[land]
      == if regions[land] == regions[contact.second] {
        regions[contact.first]
      } else {
        regions[land]
      }
  }

  var joined = regions
  for land in 0..max_lands {
    if regions[land] == regions[contact.second] { joined[land] = regions[contact.first] }
  }

  joined
}

pub fn Era.is_dry(self, land: LandId) -> Bool { @dry[land] }

// Whether there's no way over land from one to the other.
pub fn Era.is_crossing(self, from: LandId, to: LandId) -> Bool {
  claim if from == to or @touch(from, to) { not result }
  claim every shore: [Bool; max_lands] {
    if is_strait(@contacts, shore) and shore[from] != shore[to] { result }
  }

  @regions[from] != @regions[to]
}

pub fn Era.touch(self, a: LandId, b: LandId) -> Bool {
  @contacts.has(Contact { first: min(a, b), second: max(a, b) })
}

// Both lands are dry at this age, and their coasts meet where they've drifted to by then.
pub spec fn is_contact(lands: [Land], age: Int, first: LandId, second: LandId) -> Bool {
  first < second < lands.size
    and lands[first].is_dry(age)
    and lands[second].is_dry(age)
    and lands[first].outline_at(F64(age)).meeting(lands[second].outline_at(F64(age)), coast_width)
      is not none
}

// The era has the dry lands and the contacts of this age, and no others.
pub spec fn is_era_of(era: Era, lands: [Land], age: Int) -> Bool {
  (every id in 0..max_lands {
    era.is_dry(id) == (id < lands.size and lands[id].is_dry(age))
  })
    and every contact: Contact {
      era.contacts.has(contact) == is_contact(lands, age, contact.first, contact.second)
    }
}

// Lands whose coasts meet are free to move between, either way, and so are those joined to them.
pub proof fn contacts_are_free(era: Era, lands: [Land], age: Int, a: LandId, b: LandId, c: LandId) {
  require is_era_of(era, lands, age) and is_contact(lands, age, a, b)
  claim not era.is_crossing(a, b) and not era.is_crossing(b, a)
  claim era.is_crossing(a, c) == era.is_crossing(b, c)
}

// The lands alone settle which moves are free, however long the timeline is.
pub proof fn same_lands_same_moves(
  one: Era,
  other: Era,
  lands: [Land],
  age: Int,
  a: LandId,
  b: LandId,
) {
  require is_era_of(one, lands, age) and is_era_of(other, lands, age)
  claim one.is_crossing(a, b) == other.is_crossing(a, b)

  prove is_strait(other.contacts, shore_of(one, a))
  prove is_strait(one.contacts, shore_of(other, a))
}

spec fn shore_of(era: Era, home: LandId) -> [Bool; max_lands] {
  claim every land in 0..max_lands { result[land] == (era.regions[land] == era.regions[home]) }

  var shore = [false; max_lands]
  for land in 0..max_lands { shore[land] = era.regions[land] == era.regions[home] }
  shore
}

// It has just the contacts of this age that come before the pair of `first` and `second`.
spec fn lists_contacts(
  found: [(Contact, Point)],
  lands: [Land],
  age: Int,
  first: Int,
  second: Int,
) -> Bool {
  every contact: Contact {
    found.any(it => it.0 == contact)
      == (is_contact(lands, age, contact.first, contact.second)
        and (contact.first < first or (contact.first == first and contact.second < second)))
  }
}

// Each pair of lands that touch at this age, with a point where they do.
pub fn meetings(lands: [Land], age: Int) -> List<(Contact, Point)> {
  require lands.size <= max_lands
  claim lists_contacts(result, lands, age, lands.size, 0)

  outlines = lands.map(land => land.outline_at(F64(age)))
  var found = List<(Contact, Point)>()
  for first in 0..lands.size {
    for second in first + 1..lands.size {
      invariant lists_contacts(found, lands, age, first, second)

      if not lands[first].is_dry(age) or not lands[second].is_dry(age) { continue }
      point = outlines[first].meeting(outlines[second], coast_width) else continue
      found.push((Contact { first, second }, point))
    }
  }

  found
}

fn era_at(lands: [Land], age: Int) -> Era {
  require lands.size <= max_lands
  claim is_era_of(result, lands, age)

  var dry = [false; max_lands]
  for id, land in lands { dry[id] = land.is_dry(age) }
  Era(dry, meetings(lands, age).map(((contact, _)) => contact))
}

// The geography of every step from today back to `span`, by age.
pub fn survey(lands: [Land], span: Age) -> List<Era> {
  require lands.size <= max_lands
  claim result.size == span + 1
  claim every age, era in result { is_era_of(era, lands, age) }

  var eras = List<Era>()
  for age in 0..span + 1 { eras.push(era_at(lands, age)) }
  eras
}

pub spec fn is_survey_of(eras: [Era], lands: [Land]) -> Bool {
  every age, era in eras { is_era_of(era, lands, age) }
}

// Carries a study's survey back to the start of the longest timeline. No land has a date that's
// older than its study's timeline, so one more step stands for all the rest.
pub fn prolonged(eras: [Era], lands: [Land]) -> List<Era> {
  require lands.size <= max_lands and eras.size <= max_age + 1
  claim result.size == max_age + 1
  claim if is_survey_of(eras, lands) and (every land in lands { is_at_rest(land, eras.size) }) {
    is_survey_of(result, lands)
  }

  last = era_at(lands, eras.size)
  prove every age in eras.size..max_age + 1 {
    if (every land in lands { is_at_rest(land, eras.size) }) { is_era_of(last, lands, age) }
  } by {
    prove every id in 0..lands.size {
      if is_at_rest(lands[id], eras.size) {
        identical(lands[id].outline_at(F64(age)), lands[id].outline_at(F64(eras.size)))
      }
    } by {
      stays_at_rest(lands[id], eras.size, age)
    }
  }

  eras + List.filled(max_age + 1 - eras.size, last)
}
