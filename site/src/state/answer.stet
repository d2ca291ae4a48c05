// The history that the page shows, which is worked out afresh whenever the study changes.
import ../rules/course { Stranded }
import ../rules/explanation { Explanation, Move, Pin, explain }
import ../rules/lands { LandId }
import ../words
import ./desk

pub type Outcome = explained(Explanation) | stranded(Stranded)

var pin: Pin? = none

pub live outcome = work_out()
pub live moves: List<Move> = if @outcome is :explained(shown) { shown.moves() } else { [] }

fn work_out() -> Outcome {
  places = desk.lands.map(land => land.drift.pose_at(0.0).center)
  :explained(explain(desk.family, desk.eras, pin: @pin, places: places) catch lineage {
    return :stranded(lineage)
  })
}

// Shows one of the best histories that has this node on this land.
pub fn prefer(node: Size, land: LandId) { @pin = Pin { node, land } }

pub fn forget_preference() { @pin = none }

// Where the shown history has a branch at some age. It's none if there's no history.
pub fn home_at(node: Size, age: Int) -> LandId? {
  if @outcome is :explained(shown) { shown.home_at(node, age) } else { none }
}

// Everywhere that the best histories have a node. It's empty if there's no history.
pub fn homes_of(node: Size) -> List<LandId> {
  :explained(shown) = @outcome else return []
  shown.tied_at(node, desk.family.nodes[node].age)
}

pub fn home_names(node: Size) -> Text { words.homes(homes_of(node), desk.lands) }
