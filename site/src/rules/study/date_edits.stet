// The two ways to change a date. One that's typed is kept exactly or refused, and may lengthen the
// timeline. One that's slid gets the nearest that fits, and never does.
part of study

// Something whose date can be typed.
pub type Date = fork(Size) | emergence(LandId) | sinking(LandId)

// Something that a handle slides. A keyframe is known by its land, and its position in that land's
// list.
pub type Slider = date(Date) | keyframe(LandId, Size)

// It's none if the study has no such thing, as when a land emerges before the start.
pub fn Study.age_of(self, date: Date) -> Age? {
  // A land is never said to emerge at a date if it's dry before then.
  claim if date is :emergence(land) and result is some(emerged) {
    land < @lands.size and every age: Int {
      if age > emerged { not @lands[land].is_dry(age) }
    }
  }

  match date {
    :fork(node) => @family.nodes.get(node)?.age
    :emergence(land) => (try @lands.get(land)).emerged
    :sinking(land) => (try @lands.get(land)).sank
  }
}

pub fn Study.age_at(self, slider: Slider) -> Age? {
  match slider {
    :date(date) => @age_of(date)
    :keyframe(land, index) => (try @lands.get(land)).drift.keyframes.get(index)?.age
  }
}

// What's in the way of a typed date. A limit is the nearest date that would have done.
pub type Refusal =
  | sinks_at(Age)
  | emerges_at(Age)
  | descendants(limit: Int)
  | split_too_old(limit: Int)
  | sinking_too_old(limit: Int)
  | root_too_old(limit: Int)

// Takes a date that's been typed. It's kept, and the timeline lengthens if it has to, or else it's
// refused. But an emergence that's older than the longest timeline is before the start.
pub fn Study.enter_date(edit self, date: Date, wanted: Size) {
  claim if fails {
    identical(self, old self) and is_impossible(old self, date, wanted)
  } else {
    is_entered(old self, self, date, wanted)
  }

  // The harm to avoid: a date that's swapped for another, and so plants on land that had sunk, or
  // hadn't yet risen.
  claim fails or @age_of(date) == wanted or (date is :emergence(_) and wanted > max_age)
  claim if succeeds {
    every age: Age {
      (if date is :emergence(id) and age > wanted { not @lands[id].is_dry(age) })
        and (if date is :sinking(id) and age <= wanted { not @lands[id].is_dry(age) })
    }
  }

  match date {
    :fork(node) => {
      (youngest, oldest) = @family.date_limits(node, max_age)
      if wanted < youngest { fail Refusal.descendants(youngest) }
      if wanted > oldest { fail Refusal.split_too_old(oldest) }
      @family = @family.redated(node, wanted, max_age)
      @span = max(@span, @family.root_age())
    }
    :emergence(id) => {
      if @lands[id].sank is some(sank) and wanted <= sank { fail Refusal.sinks_at(sank) }
      @lands[id].emerged = Age.of(wanted)
      @span = max(@span, @lands[id].emerged else 0)
    }
    :sinking(id) => {
      if @lands[id].emerged is some(rose) and wanted >= rose { fail Refusal.emerges_at(rose) }
      if wanted >= max_age { fail Refusal.sinking_too_old(max_age - 1) }
      @lands[id].sank = wanted
      @span = max(@span, wanted + 1)
    }
  }
}

// The land is then there from before the start.
pub fn Study.clear_emergence(edit self, id: LandId) {
  claim changes_only(old self, self, :emergence(id))
  claim @lands[id].emerged is none and @span == old @span

  @lands[id].emerged = none
}

pub fn Study.clear_sinking(edit self, id: LandId) {
  claim changes_only(old self, self, :sinking(id))
  claim @lands[id].sank is none and @span == old @span

  @lands[id].sank = none
}

// Gives a fork a date that's been typed, and scales the rest of the tree to match. The timeline
// lengthens if it has to.
pub fn Study.recalibrate(edit self, fork: Size, wanted: Size) -> Report {
  require fork < @family.nodes.size and not @family.nodes[fork].is_species()

  spec before = old @family.nodes
  spec ratio = Factor { wanted, present: before[fork].age }
  claim if fails {
    identical(self, old self)
      and (ratio.times(before[0].age) > max_age or is_impossible(old self, :fork(fork), wanted))
  } else {
    ratio.times(before[0].age) <= max_age
      and result.factor == ratio
      and @entries() == Entries { ..old @entries(), family: @family, span: @span }
      and @span == max(old @span, @family.reach())
      and has_scaled_ranges(before, @family.nodes, ratio)
      and has_scaled_dates(before, @family.nodes, ratio)
  }

  claim if succeeds and keeps_order(before, ratio) {
    every id, node in before { @family.nodes[id].age == ratio.times(node.age) }
  }

  claim if wanted == before[fork].age { succeeds and identical(self, old self) }

  // The harm to avoid: a fossil's date that's swapped for another, or a fork that's rounded away
  // to today and so becomes a species.
  claim fails or @age_of(:fork(fork)) == wanted
  claim every id, node in before { @family.nodes[id].is_species() == node.is_species() }

  (youngest, _) = @family.date_limits(fork, max_age)
  oldest = oldest_calibration(@family, fork)
  if wanted < youngest { fail Refusal.descendants(youngest) }
  if wanted > oldest { fail Refusal.root_too_old(oldest) }
  factor = Factor { wanted, present: @family.nodes[fork].age }
  scaled = recalibrated(@family, fork, factor)
  report = report_on(@family, scaled, factor)
  @span = max(@span, scaled.reach())
  @family = scaled
  report
}

// Moves a handle some steps further back along the timeline, or forward if they're negative.
pub fn Study.slide(edit self, slider: Slider, steps: Int) {
  spec target = ((old self).age_at(slider) else old @span) + steps
  claim if steps == 0 { identical(self, old self) } else { is_slid(old self, self, slider, target) }
  claim @span == old @span

  // The harm to avoid: a date that moves the wrong way, or further than its handle did.
  claim if (old self).age_at(slider) is some(from) and @age_at(slider) is some(to) {
    is_between(to, from, from + steps)
  }

  // Or land that's dry before the emergence that it was given, however far back we look, or after
  // the sinking.
  claim if steps != 0
      and slider is :date(:emergence(id))
      and (old @lands[id].sank else -1) < target <= @span {
    every age: Age {
      if age > target { not @lands[id].is_dry(age) }
    }
  }

  claim if steps != 0
      and slider is :date(:sinking(id))
      and target < (old @lands[id].emerged else @span) {
    every age: Age {
      if age <= target { not @lands[id].is_dry(age) }
    }
  }

  if steps == 0 { return }
  wanted = (@age_at(slider) else @span) + steps
  match slider {
    :date(:fork(node)) => @family = @family.redated(node, wanted, @span)
    :date(:emergence(id)) => @slide_emergence(id, wanted)
    :date(:sinking(id)) => @slide_sinking(id, wanted)
    :keyframe(id, index) => @lands[id].drift.retime(index, wanted.clamp(0, @span))
  }
}

// A land emerges at least a step before it sinks. Off the timeline's old end, it emerges before the
// start.
fn Study.slide_emergence(edit self, id: LandId, wanted: Int) {
  nearest = max(wanted, (@lands[id].sank else -1) + 1)
  @lands[id].emerged = if nearest <= @span { nearest } else { none }
}

// A land sinks at least a step after it emerges, so one that emerges today can't. One that emerges
// before the start has a step on the timeline too, unless that's been shortened to its sinking.
fn Study.slide_sinking(edit self, id: LandId, wanted: Int) {
  land = @lands[id]
  oldest = if land.emerged is some(emerged) {
    emerged - 1
  } else {
    max(@span - 1, land.sank else 0)
  }

  if oldest >= 0 { @lands[id].sank = wanted.clamp(0, oldest) }
}
