// The family tree. Each branch has the color of the land that it's on, in the history that's shown.
import icons { Icon }
import ../rules/ages { Range }
import ../rules/explanation { Move }
import ../rules/geometry { Point }
import ../rules/lands { LandId }
import ../state/answer
import ../state/desk
import ../state/selection
import ./axis { band_of, left_of }
import ./handle { Handle }
import ./layout { Mark, levels_of, row_height }
import ./names { abbreviated }

// The marks are laid out for an axis of each of these widths, and tree.css picks one that fits.
// Measuring the axis would make every test of the page need a real browser.
const widths = [200.0, 300.0, 440.0, 700.0]

live levels = levels_of(desk.family)
live crossings = answer.moves.filter(move => move.is_crossing)
live shifts = widths.map(width => shifts_at(width))

// How far each crossing's mark is moved aside, in percent.
fn shifts_at(width: F64) -> List<F64> {
  (nodes, per_percent) = (desk.family.nodes, width / 100.0)
  places =
    desk.family.ids().map(id => Point { x: left_of(nodes[id].age) * per_percent, y: @levels[id] })
  marks = @crossings.map(move => Mark {
    at: Point { x: left_of(move.age) * per_percent, y: @levels[move.node] },
    start: places[nodes[move.node].parent].x,
    end: places[move.node].x,
  })

  forks = desk.family.forks().map(id => places[id])
  layout.shifts(marks, forks, width).map(pixels => (pixels / per_percent).round_to(3))
}

pub view Tree() {
  <div class="tree" style.height="{F64(desk.family.species_count()) * row_height}px">
    for id, node in desk.family.nodes key id {
      if node.range is some(range) { <RangeBar id={id} range={range}/> }
    }
    <svg aria-hidden="true">
      for id in 1..desk.family.nodes.size { <Branch id={id}/> }
    </svg>
    for i, move in @crossings key i {
      <CrossingMark move={move} shifts={@shifts.map(by_mark => by_mark[i])}/>
    }
    for id, node in desk.family.nodes key id {
      if node.is_species() { <Species id={id}/> } else { <Fork id={id}/> }
    }
  </div>
}

// A part of a branch that's spent on one land.
data Stay { land: LandId?, oldest: Int, youngest: Int }

fn stays(id: Size) -> List<Stay> {
  node = desk.family.nodes[id]
  start = desk.family.nodes[node.parent].age
  var found: List<Stay> = [
    Stay { land: answer.home_at(node.parent, start), oldest: start, youngest: node.age },
  ]
  for move in answer.moves {
    if move.node != id { continue }
    found[found.size - 1].youngest = move.age
    found.push(Stay { land: move.to, oldest: move.age, youngest: node.age })
  }

  found
}

fn color_of(land: LandId?) -> Int { land.map(id => Int(desk.lands[id].color)) else -1 }

view Branch(id: Size) {
  live parts = stays(id)
  live parent = desk.family.nodes[id].parent
  live start = "{left_of(@parts[0].oldest)}%"

  <g class="branch" data-to={desk.family.title(id)}>
    <line
      class="land-{color_of(@parts[0].land)}"
      x1={@start}
      x2={@start}
      y1={@levels[@parent]}
      y2={@levels[id]}
    />
    for i, stay in @parts key i {
      <line
        class="stay land-{color_of(stay.land)}"
        x1="{left_of(stay.oldest)}%"
        x2="{left_of(stay.youngest)}%"
        y1={@levels[id]}
        y2={@levels[id]}
      />
    }
  </g>
}

view RangeBar(id: Size, range: Range) {
  live band = band_of(range.oldest, range.youngest)
  live dates = desk.scale.range_label(range.oldest, range.youngest)

  <span
    class="range"
    class.is-selected={selection.node == id}
    role="img"
    aria-label="Range of {desk.family.title(id)}, {@dates}"
    style.left="{@band.0}%"
    style.width="{@band.1}%"
    style.top="{@levels[id]}px"
  ></span>
}

// If it has to stand aside, a line leads back to its date.
view CrossingMark(move: Move, shifts: [F64]) {
  live route = "{desk.lands[move.from].name} to {desk.lands[move.to].name}"

  <div
    class="mark"
    style.--shift-200="{shifts[0]}%"
    style.--shift-300="{shifts[1]}%"
    style.--shift-440="{shifts[2]}%"
    style.--shift-700="{shifts[3]}%"
  >
    <span
      class="leader"
      style.left="{left_of(move.age)}%"
      style.top="{@levels[move.node]}px"
    ></span>
    <span
      class="crossing"
      role="img"
      aria-label="Sea crossing from {@route}"
      data-tip="{@route}, {desk.scale.range_label(move.oldest, move.youngest)}"
      data-tip-side="left"
      style.left="{left_of(move.age)}%"
      style.top="{@levels[move.node]}px"
    >
      <Icon name={icons.waves}/>
    </span>
  </div>
}

view Species(id: Size) {
  live node = desk.family.nodes[id]

  <button
    class="species plain land-{color_of(@node.home)}"
    aria-pressed={selection.node == id}
    on.click={selection.select(:node(id))}
    class.is-homeless={@node.home is none}
    style.top="{@levels[id]}px"
  >
    <span class="name">
      if abbreviated(@node.name) is some(short) {
        <span class="short" aria-hidden="true">{short}</span>
      }
      <span class="full">{@node.name}</span>
    </span>
  </button>
}

// Its tooltip keeps to its own row, so that it doesn't cover the next fork.
view Fork(id: Size) {
  live homes = answer.homes_of(id)
  live is_outside = desk.family.nodes[id].is_outside_range()
  live splits = if @is_outside { "Splits outside its range" } else { "Splits" }

  <Handle
    class="fork"
    class.is-selected={selection.node == id}
    slider={:date(:fork(id))}
    label="Date of {desk.family.title(id)}"
    data-tip-side="left"
    aria-description={if @is_outside { "Outside its range" } else { none }}
    tip={if @homes.is_empty() { @splits } else { "{@splits} on {answer.home_names(id)}" }}
    style.top="{@levels[id]}px"
  >
    <Pie homes={@homes}/>
    if @is_outside { <b class="outside">"!"</b> }
  </Handle>
}

// A slice for each possible home. Each is a dash of a circle that's stroked as thick as it's wide.
view Pie(homes: [LandId]) {
  <svg class="pie" viewBox="-10 -10 20 20" aria-hidden="true">
    for i, land in homes key i {
      <circle
        class="land-{color_of(land)}"
        r="5"
        pathLength={homes.size}
        stroke-dasharray="1 {homes.size - 1}"
        stroke-dashoffset={-i}
      />
    }
  </svg>
}
