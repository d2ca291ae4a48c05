// Adding, changing and deleting lands and their keyframes.
part of study

pub fn Study.set_keyframe(edit self, id: LandId, keyframe: Keyframe) {
  require keyframe.age <= @span
  claim changes_only_drift(old self, self, id) and @lands[id].drift.keyframes.has(keyframe)
  claim keeps_other_keyframes(old @lands[id].drift, @lands[id].drift, keyframe.age)

  @lands[id].drift.set(keyframe)
}

// Gives a land a keyframe where it already is at this age.
pub fn Study.add_keyframe(edit self, id: LandId, age: Age) {
  require age <= @span and not @lands[id].drift.has(age)
  claim changes_only_drift(old self, self, id) and @lands[id].drift.has(age)
  claim keeps_other_keyframes(old @lands[id].drift, @lands[id].drift, age)
  claim moves_alike(old @lands[id].drift, @lands[id].drift)

  // The harm to avoid: a contact that comes or goes at any step, and so changes a count or a tie.
  claim every step: Age {
    every pair: Contact {
      is_contact(@lands, step, pair.first, pair.second)
        == is_contact(old @lands, step, pair.first, pair.second)
    }
  }

  @lands[id].drift.add(age)
}

pub fn Study.remove_keyframe(edit self, id: LandId, age: Age) {
  claim changes_only_drift(old self, self, id)
  claim keeps_other_keyframes(old @lands[id].drift, @lands[id].drift, age)
  claim if old @lands[id].drift.keyframes.size > 1 { not @lands[id].drift.has(age) }

  @lands[id].drift.remove(age)
}

// Returns false if another land has that name.
pub fn Study.rename_land(edit self, id: LandId, name: Name) -> Bool {
  require id < @lands.size
  claim if result {
    changes_only_land(old self, self, id) and @lands[id] == Land { ..old @lands[id], name }
  } else {
    identical(self, old self)
  }

  if @lands.find_where(land => land.name == name) is some(other) { return other == id }
  @lands[id].name = name
  true
}

pub fn Study.redraw_land(edit self, id: LandId, coast: Coast) {
  claim changes_only_land(old self, self, id) and @lands[id] == Land { ..old @lands[id], coast }

  @lands[id].coast = coast
}

// Does nothing if the map is full.
pub fn Study.add_land(edit self, coast: Coast, place: Keyframe) {
  require place.age <= @span
  claim @entries() == Entries { ..old @entries(), lands: @lands }

  // The harm to avoid: a species that's quietly moved, since its home is a position in this list.
  claim every id, land in old @lands { @lands.get(id) == land }

  if @lands.size == max_lands { return }
  color = all_land_ids.first_where(color => @lands.all(land => land.color != color))
    else panic("there's a color for each land")
  name = unused_name("Land", @lands.map(land => land.name))
  @lands.push(Land { name, color, coast, drift: Drift(place) })
}

// The species that lived there are left with no home.
pub fn Study.remove_land(edit self, removed: LandId) {
  claim @lands == (old @lands)[..removed] + (old @lands)[removed + 1..]
  claim @entries() == Entries { ..old @entries(), lands: @lands, family: @family }
  claim @family.nodes.size == old @family.nodes.size
  claim every id, node in old @family.nodes {
    @family.nodes[id] == Node { ..node, home: @family.nodes[id].home }
  }

  // The harm to avoid: a species that's quietly moved, as the later lands change their positions.
  claim every id, node in old @family.nodes {
    if node.home is some(home) and home != removed {
      @family.nodes[id].home is some(now) and @lands[now] == (old @lands)[home]
    } else {
      @family.nodes[id].home is none
    }
  }

  @family = @family.rehomed((_, home) => {
    land = try home
    if land == removed { none } else if land > removed { land - 1 } else { land }
  })

  _ = @lands.remove(removed)
}
