// Everywhere that each node is in any history that has the best case's count, however it's dated.
// It follows every move that adds no crossing, forward from the root.
import ./eras { Era }
import ./lands { LandId, all_land_ids, max_lands }
import ./outlook { Outlook, Scores, crossings_in, least_from, lesser_of, score_of_move }
import ./parsimony { LandSet }

const nowhere: LandSet = [false; max_lands]

// The lands are by node.
pub fn best_homes(outlook: Outlook, fewest: Int) -> List<List<LandId>> {
  // Where each node may be, at each date that it may have.
  var places: List<List<LandSet>> = [
    outlook.ending[0].map(scores => lands_where(land => count_of(scores[land]) == fewest)),
  ]
  for id in 1..outlook.family.nodes.size {
    places.push(places_of(outlook, id, places[outlook.family.nodes[id].parent]))
  }

  places.map(by_age => all_land_ids.filter(land => by_age.any(lands => lands[land])))
}

// Where a branch may end at each age, given where its fork may be.
fn places_of(outlook: Outlook, id: Size, fork: [LandSet]) -> List<LandSet> {
  var places = List.filled(outlook.eras.size, nowhere), under_way = nowhere
  for age, era in reverse outlook.eras {
    (ending, going_on) = (outlook.ending[id][age], outlook.going_on[id][age])
    after = lesser_of(ending, going_on)
    arrived = arrivals(era, under_way, after)
    started = arrivals(era, fork[age], going_on)
    places[age] = lands_where(land => arrived[land] and is_tie(ending[land], after[land]))
    under_way =
      lands_where(land => started[land] or (arrived[land] and is_tie(going_on[land], after[land])))
  }

  places
}

// The lands that a best move reaches from any of these.
fn arrivals(era: Era, origins: LandSet, after: Scores) -> LandSet {
  var reached = nowhere
  for from in 0..max_lands {
    if not origins[from] { continue }
    least = least_from(era, from, after)
    for to in 0..max_lands {
      if is_tie(score_of_move(era, from, to, after), least) { reached[to] = true }
    }
  }

  reached
}

// How far the forks are moved makes no difference here.
fn is_tie(score: Int?, least: Int?) -> Bool { count_of(score) == count_of(least) }

fn count_of(score: Int?) -> Int? { crossings_in(try score) }

fn lands_where(is_in: fn(LandId) -> Bool) -> LandSet {
  var lands = nowhere
  for land in 0..max_lands { lands[land] = is_in(land) }
  lands
}
