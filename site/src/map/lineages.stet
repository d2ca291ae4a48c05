// The plants on the map: where each lineage lives at the playhead's time, and how it got there.
import ../rules/explanation { Move }
import ../rules/geometry { Point }
import ../rules/lands { LandId }
import ../state/answer
import ../state/desk
import ../state/playhead
import ../state/selection
import ./moving { Movable }
import ./placing { moved_to, posed }

// A move takes this share of the timeline to fly, and a walk's trail as long again to fade.
const flight_share = 0.035

// A lineage on a land. It's a ghost if only some other history, which ties, has it there.
data Resident { key node: Size, is_ghost: Bool }

fn residents(land: LandId) -> List<Resident> {
  :explained(shown) = answer.outcome else return []
  age = playhead.age
  desk.family.lineages_at(age)
    .filter(node => shown.tied_at(node, age).has(land))
    .map(node => Resident { node, is_ghost: shown.home_at(node, age) != land })
    .sorted_by(resident => resident.is_ghost)
}

pub view Lineages() {
  for land in 0..desk.lands.size { <Flora land={land}/> }
}

view Flora(land: LandId) {
  live living = residents(land)
  live pose = placing.poses[land]

  <Movable land={land} data-on={desk.lands[land].name} transform={posed(@pose)}>
    for rank, resident in @living {
      site = placing.site(land, rank)
      <g class="site" style.translate="{site.x.round()}px {site.y.round()}px">
        <g transform="rotate({(-@pose.turn).to_fixed(1)})"><Sprout resident={resident}/></g>
      </g>
    }
  </Movable>
}

view Sprout(resident: Resident) {
  live title = desk.family.title(resident.node)

  <g
    class="sprout"
    class.is-ghost={resident.is_ghost}
    class.is-selected={
      selection.node is some(chosen) and desk.family.is_within(resident.node, chosen)
    }
    data-tip={if resident.is_ghost { "{@title}, in a history that ties" } else { @title }}
  >
    <circle r="14"/>
    <path d="M -1.2 9 V 3 C -7 3 -9 -1 -9 -5 C -4 -5 -1 -3 0 0 C 1 -6 4 -8 9 -8 C 9 -2 6 2 1.2 3 V 9 Z"/>
  </g>
}

pub view Journeys() {
  for i, move in answer.moves key i {
    if is_shown(move) {
      // Moves between the same two lands bow out further and further, so that each can be seen.
      earlier = answer.moves[..i].count(other => other.from == move.from and other.to == move.to)
      <Journey move={move} bow={0.1 + 0.11 * F64(earlier % 4)}/>
    }
  }
}

// It's 0 as the move sets out, 1 as it arrives, and goes on rising.
fn progress(move: Move) -> F64 {
  arrival = F64(move.age) + 0.5
  departure = min(arrival + flight_share * F64(desk.span), F64(move.oldest) + 0.5)
  if playhead.time < arrival {
    1.0 + (arrival - playhead.time) / (flight_share * F64(desk.span))
  } else if playhead.time < departure {
    (departure - playhead.time) / (departure - arrival)
  } else {
    0.0
  }
}

fn is_shown(move: Move) -> Bool {
  progress(move) > 0.0
    and (move.is_crossing or progress(move) < 2.0)
    and desk.lands[move.from].is_dry(playhead.age)
    and desk.lands[move.to].is_dry(playhead.age)
}

view Journey(move: Move, bow: F64) {
  live from = placing.heart(move.from)
  live to = placing.heart(move.to)
  live middle = between(@from, @to, 0.5)

  // A walk passes through the place where the lands touch, and a crossing bows out over the sea.
  live bridge = if move.is_crossing { none } else { placing.bridge(move.from, move.to) }
  live top = @bridge else (@middle + (@to - @from).turned(90.0) * bow)
  live bend = between(@middle, @top, 2.0)
  live flown = min(progress(move), 1.0)

  <g
    class="journey"
    class.is-crossing={move.is_crossing}
    opacity={if move.is_crossing { 1.0 } else { min(2.0 - progress(move), 1.0) }}
  >
    // The part of a quadratic curve up to some point is another, with its bend that far along.
    (early_bend, late_bend) = (between(@from, @bend, @flown), between(@bend, @to, @flown))
    tip = between(early_bend, late_bend, @flown)
    <path class="trail" d="M {@from.x} {@from.y} Q {early_bend.x} {early_bend.y} {tip.x} {tip.y}"/>

    // Once it has landed, the arrowhead rests at the top of the curve.
    head = if @flown < 1.0 { tip } else { @top }
    heading = if @flown < 1.0 { late_bend - early_bend } else { @to - @from }
    <path
      class="head"
      d="M 13 0 L -9 10 L -4 0 L -9 -10 Z"
      transform="{moved_to(head)} rotate({heading.degrees()})"
    />
  </g>
}

fn between(from: Point, to: Point, share: F64) -> Point { from + (to - from) * share }
