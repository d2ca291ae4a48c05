// All that a researcher has entered. It's one value, so that it can be saved, undone and shared.
import json { Json }
import ./ages { Age, Range, Scale, is_between, max_age }
import ./eras { Contact, is_contact }
import ./family { Family, Node, has_the_same_forks, is_redated }
import ./lands {
  Coast, Drift, Keyframe, Land, LandId, Name, all_land_ids, is_retimed, max_lands, moves_alike,
}
import ./recalibration {
  Factor, Report, has_scaled_dates, has_scaled_ranges, keeps_order, oldest_calibration,
  recalibrated, report_on,
}

part study/date_edits, study/land_edits, study/tree_edits, study/specs

pub const min_span = 10

// `span` is the age at which the timeline starts. Only this file and its parts can change what the
// rules are about.
pub type Study {
  pub title: Name,
  pub note: Text = "",
  pub readonly scale: Scale,
  pub readonly span: Age,
  pub readonly lands: List<Land>,
  pub readonly family: Family,
}
  claim @lands.size <= max_lands and min_span <= @span
  // Each home is a land that exists.
  claim every node in @family.nodes { (node.home else -1) < @lands.size }
  // Every date fits the timeline.
  claim @family.root_age() <= @span
  claim every node in @family.nodes { (node.range?.oldest else 0) <= @span }
  claim every land in @lands {
    (land.emerged else 0) <= @span and (land.sank else 0) <= @span
  }
  claim every land in @lands { land.drift.keyframes.all(keyframe => keyframe.age <= @span) }
  // A land emerges at least a step before it sinks.
  claim every land in @lands { (land.emerged else max_age + 1) > (land.sank else -1) }
  // No two lands have one name.
  // allow(slow-guard): there are at most 12 lands.
  claim every later in 0..@lands.size {
    every earlier in 0..later { @lands[earlier].name != @lands[later].name }
  }

pub Study is Json { is_saved = true }

// The type's claims spell these two out for themselves, so that a slip here would be caught.
fn fits_in(land: Land, span: Age) -> Bool {
  (land.emerged else 0) <= span
    and (land.sank else 0) <= span
    and land.drift.keyframes.all(keyframe => keyframe.age <= span)
}

fn emerges_first(land: Land) -> Bool {
  if land.emerged is some(emerged) and land.sank is some(sank) { emerged > sank } else { true }
}

// What a study holds, before it's been checked against the rules. A saved study is read as this.
pub data Entries {
  title: Name,
  note: Text = "",
  scale: Scale,
  span: Age,
  lands: List<Land>,
  family: Family,
}

pub Entries is Json { is_saved = true }

pub fn Study.entries(self) -> Entries {
  Entries { title: @title, note: @note, scale: @scale, span: @span, lands: @lands, family: @family }
}

// It's none if the entries break a rule, and only then.
pub fn Study.of(take entries: Entries) -> Study? {
  claim if result is some(study) { study.entries() == old entries }
  claim every study: Study {
    if study.entries() == old entries { result is not none }
  }

  Entries { title, note, scale, span, lands, family } = take entries
  if lands.size > max_lands or span < max(min_span, family.reach()) { return none }
  if family.nodes.any(node => (node.home else -1) >= lands.size) { return none }
  for id, land in lands {
    if not fits_in(land, span) or not emerges_first(land) { return none }
    if lands[..id].any(earlier => earlier.name == land.name) { return none }
  }

  Study { title, note, scale, span, lands, family }
}

// An empty sea, and two species that have no homes yet.
pub fn Study.blank(scale: Scale) -> Study {
  nodes: List<Node> = [Node { age: 50 }, Node { name: "Species 1" }, Node { name: "Species 2" }]
  family = Family.of(nodes) else panic("two species make a family")
  Study { title: "Untitled study", scale, span: 100, lands: [], family }
}

// The timeline can't be cut shorter than this without losing a date.
pub fn Study.shortest_span(self) -> Age {
  claim every span: Age {
    (span >= result)
      == (span >= max(min_span, @family.reach()) and every land in @lands { fits_in(land, span) })
  }

  max(max(min_span, @family.reach()), @lands.map(oldest_date).max() else 0)
}

fn oldest_date(land: Land) -> Age {
  claim every span: Age { (span >= result) == fits_in(land, span) }

  oldest_keyframe = land.drift.keyframes.map(keyframe => keyframe.age).max() else 0
  max(oldest_keyframe, max(land.emerged else 0, land.sank else 0))
}

pub fn Study.set_span(edit self, span: Age) {
  require span >= @shortest_span()
  claim @entries() == Entries { ..old @entries(), span }

  @span = span
}

pub fn Study.homeless_count(self) -> Size {
  @family.nodes.count(node => node.is_species() and node.home is none)
}

internal fn unused_name(stem: Str, taken: [Text]) -> Text {
  var number = 1
  while taken.has("{stem} {number}") { number += 1 }
  "{stem} {number}"
}
