// The land or the node that's being looked at.
import ../rules/lands { LandId }
import ./desk

pub type Item = land(LandId) | node(Size)

// Items are known by their positions, which shift as others come and go. So a choice holds only
// while the study has as many of them as it had then.
pub type Choice { item: Item, land_count: Size, node_count: Size }

pub var choice: Choice? = none
var latest_node_choice: Choice? = none

pub live item = item_of(@choice)
pub live land: LandId? = if @item is some(:land(id)) { id } else { none }
pub live node: Size? = if @item is some(:node(id)) { id } else { none }

// The node that was chosen last, even if a land has been chosen since.
pub live latest_node: Size? = if item_of(@latest_node_choice) is some(:node(id)) {
  id
} else {
  none
}

fn choice_of(chosen: Item) -> Choice {
  Choice { item: chosen, land_count: desk.lands.size, node_count: desk.family.nodes.size }
}

fn item_of(made: Choice?) -> Item? {
  chosen = (try made).item
  if made == choice_of(chosen) { chosen } else { none }
}

pub fn select(chosen: Item) {
  @choice = choice_of(chosen)
  if chosen is :node(_) { @latest_node_choice = @choice }
}

pub fn put_back(earlier: Choice?) { @choice = earlier }

pub fn clear() {
  @choice = none
  @latest_node_choice = none
}
