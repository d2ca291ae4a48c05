// Changing when a fork splits, when a land emerges or sinks, and when it reaches a keyframe.
part of study

// Something that has a date. A keyframe is known by its land, and its position in that land's list.
pub type Date = fork(Size) | emergence(LandId) | sinking(LandId) | keyframe(LandId, Size)

// It's none if the study has no such thing, as when a land emerges before the start.
pub fn Study.age_of(self, date: Date) -> Age? {
  // A land is never said to emerge at a date if it's dry before then.
  claim if date is :emergence(land) and result is some(emerged) {
    land < @lands.size and every age: Int {
      if age > emerged { not @lands[land].is_dry(age) }
    }
  }

  match date {
    :fork(node) => @family.nodes.get(node)?.age
    :emergence(land) => (try @lands.get(land)).emerged
    :sinking(land) => (try @lands.get(land)).sank
    :keyframe(land, index) => (try @lands.get(land)).drift.keyframes.get(index)?.age
  }
}

// What's in the way of a typed date. A limit is the nearest date that would have done.
pub type Refusal =
  | sinks_at(Age)
  | emerges_at(Age)
  | descendants(limit: Int)
  | longest_timeline(limit: Int)
  | root_too_old(limit: Int)

// Takes a date that's been typed. It's kept, and the timeline lengthens if it has to, or else it's
// refused. But an emergence that's older than the longest timeline is before the start.
pub fn Study.enter_date(edit self, date: Date, wanted: Size) {
  claim if fails {
    identical(self, old self) and is_impossible(old self, date, wanted)
  } else {
    is_entered(old self, self, date, wanted)
  }

  // The harm to avoid: a date that's swapped for another, and so plants on land that had sunk, or
  // hadn't yet risen.
  claim fails or @age_of(date) == wanted or (date is :emergence(_) and wanted > max_age)
  claim if succeeds {
    every age: Age {
      (if date is :emergence(id) and age > wanted { not @lands[id].is_dry(age) })
        and (if date is :sinking(id) and age <= wanted { not @lands[id].is_dry(age) })
    }
  }

  match date {
    :fork(node) => {
      (youngest, oldest) = @family.date_limits(node, max_age)
      if wanted < youngest { fail Refusal.descendants(youngest) }
      if wanted > oldest { fail Refusal.longest_timeline(oldest) }
      @family = @family.redated(node, wanted, max_age)
      @span = max(@span, @family.root_age())
    }
    :emergence(id) => {
      if @lands[id].sank is some(sank) and wanted <= sank { fail Refusal.sinks_at(sank) }
      @set_emergence(id, wanted)
    }
    :sinking(id) => {
      if @lands[id].emerged is some(rose) and wanted >= rose { fail Refusal.emerges_at(rose) }
      if wanted >= max_age { fail Refusal.longest_timeline(max_age - 1) }
      @lands[id].sank = wanted
      @span = max(@span, wanted + 1)
    }
    :keyframe(_, _) => panic("a keyframe has no field for its date")
  }
}

// Gives a fork a date that's been typed, and scales the rest of the tree to match. The timeline
// lengthens if it has to.
pub fn Study.recalibrate(edit self, fork: Size, wanted: Size) -> Report {
  require fork < @family.nodes.size and not @family.nodes[fork].is_species()

  spec before = old @family.nodes
  spec ratio = Factor { wanted, present: before[fork].age }
  claim if fails {
    identical(self, old self)
      and (ratio.times(before[0].age) > max_age or is_impossible(old self, :fork(fork), wanted))
  } else {
    ratio.times(before[0].age) <= max_age
      and result.factor == ratio
      and @entries() == Entries { ..old @entries(), family: @family, span: @span }
      and @span == max(old @span, @family.reach())
      and has_scaled_ranges(before, @family.nodes, ratio)
      and has_scaled_dates(before, @family.nodes, ratio)
  }

  claim if succeeds and keeps_order(before, ratio) {
    every id, node in before { @family.nodes[id].age == ratio.times(node.age) }
  }

  claim if wanted == before[fork].age { succeeds and identical(self, old self) }

  // The harm to avoid: a fossil's date that's swapped for another, or a fork that's rounded away
  // to today and so becomes a species.
  claim fails or @age_of(:fork(fork)) == wanted
  claim every id, node in before { @family.nodes[id].is_species() == node.is_species() }

  (youngest, _) = @family.date_limits(fork, max_age)
  oldest = oldest_calibration(@family, fork)
  if wanted < youngest { fail Refusal.descendants(youngest) }
  if wanted > oldest { fail Refusal.root_too_old(oldest) }
  factor = Factor { wanted, present: @family.nodes[fork].age }
  scaled = recalibrated(@family, fork, factor)
  report = report_on(@family, scaled, factor)
  @span = max(@span, scaled.reach())
  @family = scaled
  report
}

// Moves a date as near to `wanted` as the rules allow, for a handle.
pub fn Study.set_date(edit self, date: Date, wanted: Int) {
  claim changes_only(old self, self, date) and is_set(old self, self, date, wanted)

  // The harm to avoid: land that's dry before the emergence that it was given, however far back we
  // look, or after the sinking.
  claim if date is :emergence(id) and wanted > (old @lands[id].sank else -1) {
    every age: Age {
      if age > wanted { not @lands[id].is_dry(age) }
    }
  }

  claim if date is :sinking(id) and wanted < (old @lands[id].emerged else @span) {
    every age: Age {
      if age <= wanted { not @lands[id].is_dry(age) }
    }
  }

  match date {
    :fork(node) => @family = @family.redated(node, wanted, @span)
    :emergence(land) => @set_emergence(land, wanted)
    :sinking(land) => @set_sinking(land, wanted)
    :keyframe(land, index) => @lands[land].drift.retime(index, wanted.clamp(0, @span))
  }
}

// Moves a date's handle some steps further back along the timeline, or forward if they're negative.
// An emergence that's slid off the old end is before the start.
pub fn Study.slide_date(edit self, date: Date, steps: Int) {
  claim if steps == 0 { identical(self, old self) }
  claim @span == old @span
  claim if steps != 0 { changes_only(old self, self, date) }

  // It's as if the date had been set, unless that would lengthen the timeline.
  spec target = ((old self).age_of(date) else old @span) + steps
  claim if steps != 0 {
    if date is :emergence(id) and (target > @span or @lands[id].sank == @span) {
      @lands[id].emerged is none
    } else {
      is_set(old self, self, date, target)
    }
  }

  // The harm to avoid: a date that moves the wrong way, or further than its handle did.
  claim if (old self).age_of(date) is some(from) and @age_of(date) is some(to) {
    is_between(to, from, from + steps)
  }

  if steps == 0 { return }
  wanted = (@age_of(date) else @span) + steps
  if date is :emergence(land) and @nearest_emergence(land, wanted) > @span {
    @lands[land].emerged = none
  } else {
    @set_date(date, wanted)
  }
}

// The land is then there from before the start.
pub fn Study.clear_emergence(edit self, id: LandId) {
  claim changes_only(old self, self, :emergence(id))
  claim @lands[id].emerged is none and @span == old @span

  @lands[id].emerged = none
}

pub fn Study.clear_sinking(edit self, id: LandId) {
  claim changes_only(old self, self, :sinking(id)) and @lands[id].sank is none

  @lands[id].sank = none
}

// A land emerges at least a step before it sinks, and this is the nearest date that lets it.
fn Study.nearest_emergence(self, id: LandId, wanted: Int) -> Int {
  max(wanted, (@lands[id].sank else -1) + 1)
}

// The timeline lengthens to reach the date. If none could, the land emerges before the start.
fn Study.set_emergence(edit self, id: LandId, wanted: Int) {
  emerged = Age.of(@nearest_emergence(id, wanted))
  @lands[id].emerged = emerged
  @span = max(@span, emerged else 0)
}

// A land sinks at least a step after it emerges, so one that emerges today can't. One that emerges
// before the start has a step on the timeline too, unless that's been shortened to its sinking.
fn Study.set_sinking(edit self, id: LandId, wanted: Int) {
  land = @lands[id]
  oldest = if land.emerged is some(emerged) {
    emerged - 1
  } else {
    max(@span - 1, land.sank else 0)
  }

  if oldest >= 0 { @lands[id].sank = wanted.clamp(0, oldest) }
}
