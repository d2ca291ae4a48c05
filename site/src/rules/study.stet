// All that a researcher has entered. It's one value, so that it can be saved, undone and shared.
import json { Json }
import ./ages { Age, Range, Scale, is_between, max_age }
import ./dating {
  changes_only, changes_only_land, changes_only_tree, is_entered, is_impossible, is_set,
  keeps_other_keyframes,
}
import ./eras { Contact, is_contact }
import ./family { Family, Node, has_the_same_forks }
import ./lands { Coast, Drift, Keyframe, Land, LandId, Name, all_land_ids, max_lands, moves_alike }
import ./recalibration {
  Factor, Report, has_scaled_dates, has_scaled_ranges, keeps_order, oldest_calibration,
  recalibrated, report_on,
}

pub const min_span = 10

// `span` is the age at which the timeline starts. Only this file can change what the rules are
// about.
pub type Study {
  pub title: Name,
  pub note: Text = "",
  pub readonly scale: Scale,
  pub readonly span: Age,
  pub readonly lands: List<Land>,
  pub readonly family: Family,
}
  claim @lands.size <= max_lands and min_span <= @span
  // Each home is a land that exists.
  claim every node in @family.nodes { (node.home else -1) < @lands.size }
  // Every date fits the timeline.
  claim @family.root_age() <= @span
  claim every node in @family.nodes { (node.range?.oldest else 0) <= @span }
  claim every land in @lands {
    (land.emerged else 0) <= @span and (land.sank else 0) <= @span
  }
  claim every land in @lands { land.drift.keyframes.all(keyframe => keyframe.age <= @span) }
  // A land emerges at least a step before it sinks.
  claim every land in @lands { (land.emerged else max_age + 1) > (land.sank else -1) }
  // No two lands have one name.
  // allow(slow-guard): there are at most 12 lands.
  claim every later in 0..@lands.size {
    every earlier in 0..later { @lands[earlier].name != @lands[later].name }
  }

pub Study is Json { is_saved = true }

// The type's claims spell these two out for themselves, so that a slip here would be caught.
fn fits_in(land: Land, span: Age) -> Bool {
  (land.emerged else 0) <= span
    and (land.sank else 0) <= span
    and land.drift.keyframes.all(keyframe => keyframe.age <= span)
}

fn emerges_first(land: Land) -> Bool {
  if land.emerged is some(emerged) and land.sank is some(sank) { emerged > sank } else { true }
}

// What a study holds, before it's been checked against the rules. A saved study is read as this.
pub data Entries {
  title: Name,
  note: Text = "",
  scale: Scale,
  span: Age,
  lands: List<Land>,
  family: Family,
}

pub Entries is Json { is_saved = true }

pub fn Study.entries(self) -> Entries {
  Entries { title: @title, note: @note, scale: @scale, span: @span, lands: @lands, family: @family }
}

// It's none if the entries break a rule, and only then.
pub fn Study.of(take entries: Entries) -> Study? {
  claim if result is some(study) { study.entries() == old entries }
  claim every study: Study {
    if study.entries() == old entries { result is not none }
  }

  Entries { title, note, scale, span, lands, family } = take entries
  if lands.size > max_lands or span < max(min_span, family.reach()) { return none }
  if family.nodes.any(node => (node.home else -1) >= lands.size) { return none }
  for id, land in lands {
    if not fits_in(land, span) or not emerges_first(land) { return none }
    if lands[..id].any(earlier => earlier.name == land.name) { return none }
  }

  Study { title, note, scale, span, lands, family }
}

// An empty sea, and two species that have no homes yet.
pub fn Study.blank(scale: Scale) -> Study {
  nodes: List<Node> = [Node { age: 50 }, Node { name: "Species 1" }, Node { name: "Species 2" }]
  family = Family.of(nodes) else panic("two species make a family")
  Study { title: "Untitled study", scale, span: 100, lands: [], family }
}

// The timeline can't be cut shorter than this without losing a date.
pub fn Study.shortest_span(self) -> Age {
  claim every span: Age {
    (span >= result)
      == (span >= max(min_span, @family.reach()) and every land in @lands { fits_in(land, span) })
  }

  max(max(min_span, @family.reach()), @lands.map(oldest_date).max() else 0)
}

fn oldest_date(land: Land) -> Age {
  claim every span: Age { (span >= result) == fits_in(land, span) }

  oldest_keyframe = land.drift.keyframes.map(keyframe => keyframe.age).max() else 0
  max(oldest_keyframe, max(land.emerged else 0, land.sank else 0))
}

pub fn Study.set_span(edit self, span: Age) {
  require span >= @shortest_span()
  claim @entries() == Entries { ..old @entries(), span }

  @span = span
}

pub fn Study.homeless_count(self) -> Size {
  @family.nodes.count(node => node.is_species() and node.home is none)
}

// Something that has a date. A keyframe is known by its land, and its position in that land's list.
pub type Date = fork(Size) | emergence(LandId) | sinking(LandId) | keyframe(LandId, Size)

// It's none if the study has no such thing, as when a land emerges before the start.
pub fn Study.age_of(self, date: Date) -> Age? {
  // A land is never said to emerge at a date if it's dry before then.
  claim if date is :emergence(land) and result is some(emerged) {
    land < @lands.size and every age: Int {
      if age > emerged { not @lands[land].is_dry(age) }
    }
  }

  match date {
    :fork(node) => @family.nodes.get(node)?.age
    :emergence(land) => (try @lands.get(land)).emerged
    :sinking(land) => (try @lands.get(land)).sank
    :keyframe(land, index) => (try @lands.get(land)).drift.keyframes.get(index)?.age
  }
}

// What's in the way of a typed date. A limit is the nearest date that would have done.
pub type Refusal =
  | sinks_at(Age)
  | emerges_at(Age)
  | descendants(limit: Int)
  | longest_timeline(limit: Int)
  | root_too_old(limit: Int)

// Takes a date that's been typed. It's kept, and the timeline lengthens if it has to, or else it's
// refused. But an emergence that's older than the longest timeline is before the start.
pub fn Study.enter_date(edit self, date: Date, wanted: Size) {
  claim if fails {
    identical(self, old self) and is_impossible(old self, date, wanted)
  } else {
    is_entered(old self, self, date, wanted)
  }

  // The harm to avoid: a date that's swapped for another, and so plants on land that had sunk, or
  // hadn't yet risen.
  claim fails or @age_of(date) == wanted or (date is :emergence(_) and wanted > max_age)
  claim if succeeds {
    every age: Age {
      (if date is :emergence(id) and age > wanted { not @lands[id].is_dry(age) })
        and (if date is :sinking(id) and age <= wanted { not @lands[id].is_dry(age) })
    }
  }

  match date {
    :fork(node) => {
      (youngest, oldest) = @family.date_limits(node, max_age)
      if wanted < youngest { fail Refusal.descendants(youngest) }
      if wanted > oldest { fail Refusal.longest_timeline(oldest) }
      @family = @family.redated(node, wanted, max_age)
      @span = max(@span, @family.root_age())
    }
    :emergence(id) => {
      if @lands[id].sank is some(sank) and wanted <= sank { fail Refusal.sinks_at(sank) }
      @set_emergence(id, wanted)
    }
    :sinking(id) => {
      if @lands[id].emerged is some(rose) and wanted >= rose { fail Refusal.emerges_at(rose) }
      if wanted >= max_age { fail Refusal.longest_timeline(max_age - 1) }
      @lands[id].sank = wanted
      @span = max(@span, wanted + 1)
    }
    :keyframe(_, _) => panic("a keyframe has no field for its date")
  }
}

// Gives a fork a date that's been typed, and scales the rest of the tree to match. The timeline
// lengthens if it has to.
pub fn Study.recalibrate(edit self, fork: Size, wanted: Size) -> Report {
  require fork < @family.nodes.size and not @family.nodes[fork].is_species()

  spec before = old @family.nodes
  spec ratio = Factor { wanted, present: before[fork].age }
  claim if fails {
    identical(self, old self)
      and (ratio.times(before[0].age) > max_age or is_impossible(old self, :fork(fork), wanted))
  } else {
    ratio.times(before[0].age) <= max_age
      and result.factor == ratio
      and @entries() == Entries { ..old @entries(), family: @family, span: @span }
      and @span == max(old @span, @family.reach())
      and has_scaled_ranges(before, @family.nodes, ratio)
      and has_scaled_dates(before, @family.nodes, ratio)
  }

  claim if succeeds and keeps_order(before, ratio) {
    every id, node in before { @family.nodes[id].age == ratio.times(node.age) }
  }

  claim if wanted == before[fork].age { succeeds and identical(self, old self) }

  // The harm to avoid: a fossil's date that's swapped for another, or a fork that's rounded away
  // to today and so becomes a species.
  claim fails or @age_of(:fork(fork)) == wanted
  claim every id, node in before { @family.nodes[id].is_species() == node.is_species() }

  (youngest, _) = @family.date_limits(fork, max_age)
  oldest = oldest_calibration(@family, fork)
  if wanted < youngest { fail Refusal.descendants(youngest) }
  if wanted > oldest { fail Refusal.root_too_old(oldest) }
  factor = Factor { wanted, present: @family.nodes[fork].age }
  scaled = recalibrated(@family, fork, factor)
  report = report_on(@family, scaled, factor)
  @span = max(@span, scaled.reach())
  @family = scaled
  report
}

// Moves a date as near to `wanted` as the rules allow, for a handle.
pub fn Study.set_date(edit self, date: Date, wanted: Int) {
  claim changes_only(old self, self, date) and is_set(old self, self, date, wanted)

  // The harm to avoid: land that's dry before the emergence that it was given, however far back we
  // look, or after the sinking.
  claim if date is :emergence(id) and wanted > (old @lands[id].sank else -1) {
    every age: Age {
      if age > wanted { not @lands[id].is_dry(age) }
    }
  }

  claim if date is :sinking(id) and wanted < (old @lands[id].emerged else @span) {
    every age: Age {
      if age <= wanted { not @lands[id].is_dry(age) }
    }
  }

  match date {
    :fork(node) => @family = @family.redated(node, wanted, @span)
    :emergence(land) => @set_emergence(land, wanted)
    :sinking(land) => @set_sinking(land, wanted)
    :keyframe(land, index) => @lands[land].drift.retime(index, wanted.clamp(0, @span))
  }
}

// Moves a date's handle some steps further back along the timeline, or forward if they're negative.
// An emergence that's slid off the old end is before the start.
pub fn Study.slide_date(edit self, date: Date, steps: Int) {
  claim if steps == 0 { identical(self, old self) }
  claim @span == old @span
  claim if steps != 0 { changes_only(old self, self, date) }

  // It's as if the date had been set, unless that would lengthen the timeline.
  spec target = ((old self).age_of(date) else old @span) + steps
  claim if steps != 0 {
    if date is :emergence(id) and (target > @span or @lands[id].sank == @span) {
      @lands[id].emerged is none
    } else {
      is_set(old self, self, date, target)
    }
  }

  // The harm to avoid: a date that moves the wrong way, or further than its handle did.
  claim if (old self).age_of(date) is some(from) and @age_of(date) is some(to) {
    is_between(to, from, from + steps)
  }

  if steps == 0 { return }
  wanted = (@age_of(date) else @span) + steps
  if date is :emergence(land) and @nearest_emergence(land, wanted) > @span {
    @lands[land].emerged = none
  } else {
    @set_date(date, wanted)
  }
}

// Gives a fork a range, or none. The timeline lengthens if it has to.
pub fn Study.set_range(edit self, fork: Size, range: Range?) {
  require fork < @family.nodes.size and not @family.nodes[fork].is_species()
  claim @entries() == Entries { ..old @entries(), family: @family, span: @span }
  claim @span == max(old @span, range?.oldest else 0)
  claim @family.nodes.size == old @family.nodes.size
  claim every id, node in old @family.nodes {
    @family.nodes[id] == if id == fork { Node { ..node, range } } else { node }
  }

  @family = @family.with_range(fork, range)
  @span = max(@span, range?.oldest else 0)
}

// The land is then there from before the start.
pub fn Study.clear_emergence(edit self, id: LandId) {
  claim changes_only(old self, self, :emergence(id))
  claim @lands[id].emerged is none and @span == old @span

  @lands[id].emerged = none
}

pub fn Study.clear_sinking(edit self, id: LandId) {
  claim changes_only(old self, self, :sinking(id)) and @lands[id].sank is none

  @lands[id].sank = none
}

pub fn Study.set_keyframe(edit self, id: LandId, keyframe: Keyframe) {
  require keyframe.age <= @span
  claim changes_only(old self, self, :keyframe(id, 0)) and @lands[id].drift.keyframes.has(keyframe)
  claim keeps_other_keyframes(old @lands[id].drift, @lands[id].drift, keyframe.age)

  @lands[id].drift.set(keyframe)
}

// Gives a land a keyframe where it already is at this age.
pub fn Study.add_keyframe(edit self, id: LandId, age: Age) {
  require age <= @span and not @lands[id].drift.has(age)
  claim changes_only(old self, self, :keyframe(id, 0)) and @lands[id].drift.has(age)
  claim keeps_other_keyframes(old @lands[id].drift, @lands[id].drift, age)
  claim moves_alike(old @lands[id].drift, @lands[id].drift)

  // The harm to avoid: a contact that comes or goes at any step, and so changes a count or a tie.
  claim every step: Age {
    every pair: Contact {
      is_contact(@lands, step, pair.first, pair.second)
        == is_contact(old @lands, step, pair.first, pair.second)
    }
  }

  @lands[id].drift.add(age)
}

pub fn Study.remove_keyframe(edit self, id: LandId, age: Age) {
  claim changes_only(old self, self, :keyframe(id, 0))
  claim keeps_other_keyframes(old @lands[id].drift, @lands[id].drift, age)
  claim if old @lands[id].drift.keyframes.size > 1 { not @lands[id].drift.has(age) }

  @lands[id].drift.remove(age)
}

pub fn Study.set_home(edit self, species: Size, home: LandId?) {
  require (home else -1) < @lands.size
  claim changes_only_tree(old self, self) and @family.nodes.size == old @family.nodes.size
  claim every id, node in old @family.nodes {
    @family.nodes[id]
      == if id == species and node.is_species() { Node { ..node, home } } else { node }
  }

  @family = @family.rehomed((id, present) => if id == species { home } else { present })
}

// A species that comes with no home gets the one that its name has in the old tree.
pub fn Study.replace_family(edit self, next: Family) {
  require next.nodes.all(node => (node.home else -1) < @lands.size)
  claim @entries() == Entries { ..old @entries(), family: @family, span: @span }
  claim @span == max(old @span, next.reach()) and @family.nodes.size == next.nodes.size
  claim every id, node in next.nodes {
    @family.nodes[id] == Node { ..node, home: @family.nodes[id].home }
      and (node.home is none or @family.nodes[id].home == node.home)
  }

  // The harm to avoid: a species that's put on a land where it didn't live, or that loses a home
  // which was never in doubt.
  claim every id, node in next.nodes {
    if node.home is none and node.is_species() {
      every land: LandId {
        (@family.nodes[id].home == land) == (old @family).lives_only_on(node.name, land)
      }
    }
  }

  // The best case's dates are used this way, so the same tree has to come out just as it went in.
  claim if (old @family).is_same_tree(next) { @family.nodes == next.nodes }

  housed = next.rehomed((id, home) => {
    if home is not none { home } else { @family.home_of(next.nodes[id].name) }
  })

  prove every id in 0..next.nodes.size {
    if @family.is_same_tree(next) { housed.nodes[id] == next.nodes[id] }
  } by {
    if @family.is_same_tree(next) { has_the_same_forks(@family, next, id) }
    if next.nodes[id].home is none and housed.nodes[id].home is some(land) {
      prove not @family.lives_only_on(next.nodes[id].name, land)
    }
  }

  @span = max(@span, next.reach())
  @family = housed
}

// Does nothing if the family is full.
pub fn Study.add_relative(edit self, node: Size) {
  claim changes_only_tree(old self, self)

  name = unused_name("Species", @family.nodes.map(other => other.name))
  @family = @family.with_relative(node, name, @span) else return
}

// Does nothing to the last two species.
pub fn Study.remove_species(edit self, id: Size) {
  claim changes_only_tree(old self, self)

  @family = @family.without_species(id) else return
}

// Returns false for a blank name, which only a fork may have.
pub fn Study.rename_node(edit self, id: Size, name: Str) -> Bool {
  claim changes_only_tree(old self, self) and @family.nodes.size == old @family.nodes.size
  claim every other, node in old @family.nodes {
    @family.nodes[other]
      == if other == id { Node { ..node, name: @family.nodes[id].name } } else { node }
  }

  @family = @family.renamed(id, name) else return false
  true
}

// Returns false if another land has that name.
pub fn Study.rename_land(edit self, id: LandId, name: Name) -> Bool {
  require id < @lands.size
  claim if result {
    changes_only_land(old self, self, id) and @lands[id] == Land { ..old @lands[id], name }
  } else {
    identical(self, old self)
  }

  if @lands.find_where(land => land.name == name) is some(other) { return other == id }
  @lands[id].name = name
  true
}

pub fn Study.redraw_land(edit self, id: LandId, coast: Coast) {
  claim changes_only_land(old self, self, id) and @lands[id] == Land { ..old @lands[id], coast }

  @lands[id].coast = coast
}

// Does nothing if the map is full.
pub fn Study.add_land(edit self, coast: Coast, place: Keyframe) {
  require place.age <= @span
  claim @entries() == Entries { ..old @entries(), lands: @lands }

  // The harm to avoid: a species that's quietly moved, since its home is a position in this list.
  claim every id, land in old @lands { @lands.get(id) == land }

  if @lands.size == max_lands { return }
  color = all_land_ids.first_where(color => @lands.all(land => land.color != color))
    else panic("there's a color for each land")
  name = unused_name("Land", @lands.map(land => land.name))
  @lands.push(Land { name, color, coast, drift: Drift(place) })
}

// The species that lived there are left with no home.
pub fn Study.remove_land(edit self, removed: LandId) {
  claim @lands == (old @lands)[..removed] + (old @lands)[removed + 1..]
  claim @entries() == Entries { ..old @entries(), lands: @lands, family: @family }
  claim @family.nodes.size == old @family.nodes.size
  claim every id, node in old @family.nodes {
    @family.nodes[id] == Node { ..node, home: @family.nodes[id].home }
  }

  // The harm to avoid: a species that's quietly moved, as the later lands change their positions.
  claim every id, node in old @family.nodes {
    if node.home is some(home) and home != removed {
      @family.nodes[id].home is some(now) and @lands[now] == (old @lands)[home]
    } else {
      @family.nodes[id].home is none
    }
  }

  @family = @family.rehomed((_, home) => {
    land = try home
    if land == removed { none } else if land > removed { land - 1 } else { land }
  })

  _ = @lands.remove(removed)
}

// A land emerges at least a step before it sinks, and this is the nearest date that lets it.
fn Study.nearest_emergence(self, id: LandId, wanted: Int) -> Int {
  max(wanted, (@lands[id].sank else -1) + 1)
}

// The timeline lengthens to reach the date. If none could, the land emerges before the start.
fn Study.set_emergence(edit self, id: LandId, wanted: Int) {
  emerged = Age.of(@nearest_emergence(id, wanted))
  @lands[id].emerged = emerged
  @span = max(@span, emerged else 0)
}

// A land sinks at least a step after it emerges, so one that emerges today can't. One that emerges
// before the start has a step on the timeline too, unless that's been shortened to its sinking.
fn Study.set_sinking(edit self, id: LandId, wanted: Int) {
  land = @lands[id]
  oldest = if land.emerged is some(emerged) {
    emerged - 1
  } else {
    max(@span - 1, land.sank else 0)
  }

  if oldest >= 0 { @lands[id].sank = wanted.clamp(0, oldest) }
}

internal fn unused_name(stem: Str, taken: [Text]) -> Text {
  var number = 1
  while taken.has("{stem} {number}") { number += 1 }
  "{stem} {number}"
}
