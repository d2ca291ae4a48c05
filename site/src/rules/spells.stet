// Sums up a land's past, as runs of time in which it had the same neighbors.
import ./eras { Era }
import ./lands { LandId, all_land_ids }

pub data Spell { oldest: Int, youngest: Int, neighbors: List<LandId> }

// The spells go from the youngest to the oldest, and leave out the time that it's under the sea.
pub fn spells_of(land: LandId, eras: [Era]) -> List<Spell> {
  var spells = List<Spell>()
  for age, era in eras {
    if not era.is_dry(land) { continue }
    neighbors = all_land_ids.filter(other => era.touch(land, other))
    if spells.last() is some(last) and last.oldest == age - 1 and last.neighbors == neighbors {
      spells[spells.size - 1].oldest = age
    } else {
      spells.push(Spell { oldest: age, youngest: age, neighbors })
    }
  }

  spells
}
