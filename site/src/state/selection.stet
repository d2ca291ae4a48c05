// The land or the node that's being looked at.
import ../rules/lands { LandId }
import ./desk

pub type Item = land(LandId) | node(Size)

// Items are known by their positions, which shift as others come and go. So a choice holds only
// while the study has as many of them as it had then.
data Choice { item: Item, land_count: Size, node_count: Size }

var choice: Choice? = none

pub live item: Item? = if @choice is some(made) and made == choice_of(made.item) {
  made.item
} else {
  none
}

pub live land: LandId? = if @item is some(:land(id)) { id } else { none }
pub live node: Size? = if @item is some(:node(id)) { id } else { none }

fn choice_of(chosen: Item) -> Choice {
  Choice { item: chosen, land_count: desk.lands.size, node_count: desk.family.nodes.size }
}

pub fn select(chosen: Item) { @choice = choice_of(chosen) }
pub fn clear() { @choice = none }
