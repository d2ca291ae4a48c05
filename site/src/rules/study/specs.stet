// What it means to change one part of a study. These are the words that the edits' claims use.
part of study

// The date is just the one that was typed. The timeline is no longer than that needs, and nothing
// else has changed but the forks that a fork pushes.
pub spec fn is_entered(before: Study, after: Study, date: Date, wanted: Size) -> Bool {
  changes_only(before, after, date) and match date {
    :fork(node) => is_redated(before.family, after.family, node, wanted, max_age)
      and after.family.nodes[node].age == wanted
      and after.span == max(before.span, after.family.root_age())
    :emergence(id) => if wanted <= max_age {
      after.lands[id].emerged == wanted and after.span == max(before.span, wanted)
    } else {
      after.lands[id].emerged is none and after.span == before.span
    }
    :sinking(id) => after.lands[id].sank == wanted and after.span == max(before.span, wanted + 1)
  }
}

// Even on the longest timeline, the land would have no step to be dry, or no dating of the tree
// would have the fork there.
spec fn is_impossible(study: Study, date: Date, wanted: Size) -> Bool {
  match date {
    :fork(node) => node < study.family.nodes.size and every other: Family {
      if study.family.is_same_tree(other) { other.nodes[node].age != wanted }
    }
    :emergence(id) => id < study.lands.size and wanted <= (study.lands[id].sank else -1)
    :sinking(id) => id < study.lands.size and wanted >= (study.lands[id].emerged else max_age)
  }
}

// What the handle holds is as near to `wanted` as the rules allow, and nothing else has changed but
// the forks that a fork pushes.
spec fn is_slid(before: Study, after: Study, slider: Slider, wanted: Int) -> Bool {
  match slider {
    :date(date) => changes_only(before, after, date) and is_nearest(before, after, date, wanted)
    :keyframe(id, index) => changes_only_drift(before, after, id)
      and is_retimed(
        before.lands[id].drift,
        after.lands[id].drift,
        index,
        min(max(wanted, 0), before.span),
      )
  }
}

spec fn is_nearest(before: Study, after: Study, date: Date, wanted: Int) -> Bool {
  require changes_only(before, after, date)

  match date {
    :fork(node) => is_redated(before.family, after.family, node, wanted, before.span)
    :emergence(id) => if wanted > before.span or before.lands[id].sank == before.span {
      after.lands[id].emerged is none
    } else if before.lands[id].sank is some(sank) and wanted <= sank {
      after.lands[id].emerged == sank + 1
    } else {
      after.lands[id].emerged == max(wanted, 0)
    }
    :sinking(id) => match after.lands[id].sank {
      some(sank) => may_sink(before, id, sank) and every other: Age {
        if may_sink(before, id, other) { is_between(sank, wanted, other) }
      }
      none => before.lands[id].emerged == 0
    }
  }
}

// A sinking leaves its land a step or more to be dry, or else it stays where it was.
spec fn may_sink(study: Study, id: LandId, age: Age) -> Bool {
  require id < study.lands.size

  age < (study.lands[id].emerged else study.span) or study.lands[id].sank == age
}

// The two studies differ in this date alone, apart from the forks that a fork pushes, and the
// timeline's length, which each edit has its own claim about.
spec fn changes_only(before: Study, after: Study, date: Date) -> Bool {
  (was, now) = (before.entries(), after.entries())
  match date {
    :fork(_) => now == Entries { ..was, family: now.family, span: now.span }
      and was.family.is_same_tree(now.family)
    :emergence(id) => now == Entries { ..was, lands: now.lands, span: now.span }
      and keeps_other_lands(before, after, id)
      and now.lands[id] == Land { ..was.lands[id], emerged: now.lands[id].emerged }
    :sinking(id) => now == Entries { ..was, lands: now.lands, span: now.span }
      and keeps_other_lands(before, after, id)
      and now.lands[id] == Land { ..was.lands[id], sank: now.lands[id].sank }
  }
}

spec fn changes_only_drift(before: Study, after: Study, id: LandId) -> Bool {
  changes_only_land(before, after, id)
    and after.lands[id] == Land { ..before.lands[id], drift: after.lands[id].drift }
}

spec fn changes_only_tree(before: Study, after: Study) -> Bool {
  after.entries() == Entries { ..before.entries(), family: after.family }
}

spec fn changes_only_land(before: Study, after: Study, id: LandId) -> Bool {
  after.entries() == Entries { ..before.entries(), lands: after.lands }
    and keeps_other_lands(before, after, id)
}

spec fn keeps_other_keyframes(before: Drift, after: Drift, age: Age) -> Bool {
  every other: Keyframe {
    other.age == age or after.keyframes.has(other) == before.keyframes.has(other)
  }
}

spec fn keeps_other_lands(before: Study, after: Study, id: LandId) -> Bool {
  id < before.lands.size
    and after.lands.size == before.lands.size
    and every other, land in before.lands { other == id or after.lands[other] == land }
}
