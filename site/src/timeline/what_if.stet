// A chart of the crossings that each date for one fork would need, and where the count next
// changes.
import ../rules/ages { Age }
import ../rules/eras { prolonged }
import ../rules/events { Direction, changes }
import ../rules/sweep { Stretch, sweep }
import ../rules/thresholds { Threshold, cut_at, nearest_change }
import ../state/answer
import ../state/dates
import ../state/desk
import ../state/selection
import ../state/typing
import ../words
import ./axis { across, band_of, left_of, whole_band_of }
import ./grid { Grid }

// A drag pushes dates from where they were when it began, so the chart holds still during one.
live family = desk.settled.family
live fork = charted_fork()

// The line looks through every date that could be typed. The chart has those that fit the timeline.
live longest_survey = prolonged(desk.eras, desk.lands)
live typable = sweep(@family, @fork, @longest_survey)
live stretches = cut_at(@typable, @family.date_limits(@fork, desk.span).1)

live age = desk.family.nodes[@fork].age

live most = max(@stretches.map(stretch => stretch.finding.crossings else 0).max() else 0, 1)

// Until a node is chosen, it's the fork that the oldest crossing sets out from.
fn charted_fork() -> Size {
  if selection.latest_node is some(id) and not @family.nodes[id].is_species() { return id }
  node =
    selection.latest_node else (answer.moves.first_where(move => move.is_crossing)?.node else 0)
  @family.nodes[node].parent
}

// A date that a bar or the line offers for a fork.
data Offer { fork: Size, date: Age }

// It's as if the date had been typed, though a bar's dates never need a longer timeline.
fn redate(offer: Offer) {
  dates.enter(:fork(offer.fork), offer.date)
  selection.select(:node(offer.fork))
}

pub view WhatIf() {
  <section class="what-if">
    <h3>"What if " <i>{@family.title(@fork)}</i> " split at another date?"</h3>
    <div class="chart">
      <Grid/>
      for i, stretch in @stretches key i {
        <Bar stretch={stretch}/>
        if i == 0 or @stretches[i - 1].finding.crossings != stretch.finding.crossings {
          <Count first={i}/>
        }
      }
      if @family.nodes[@fork].range is some(range) {
        (left, width) = band_of(range.oldest, range.youngest)
        <div class="shade" style.left="{left}%" style.width="{width}%"></div>
      }
      <div class="marker" style.left="{left_of(@age)}%"></div>
      <p class="key">"Crossings, colored by the fork's possible homes"</p>
    </div>
    <Thresholds/>
  </section>
}

fn height_of(stretch: Stretch) -> F64 {
  8.0 + 34.0 * F64(stretch.finding.crossings else 0) / F64(@most)
}

fn describe(stretch: Stretch) -> Text {
  when = desk.scale.range_label(stretch.oldest, stretch.youngest)
  count = stretch.finding.crossings else return "{when}: no possible history"
  homes = words.homes(stretch.finding.homes, desk.lands)
  "{when}: {words.crossings(count).lower_ascii()}, from {homes}"
}

// A bar is there to be pressed, so one at the timeline's start keeps its whole width.
view Bar(stretch: Stretch) {
  live band = whole_band_of(stretch.oldest, stretch.youngest)

  <typing.Button
    class="bar plain"
    aria-label={describe(stretch)}
    data-tip={describe(stretch)}
    style.left="{@band.0}%"
    style.width="{@band.1}%"
    style.height="{height_of(stretch)}px"
    offer={Offer { fork: @fork, date: @age.clamp(stretch.youngest, stretch.oldest) }}
    on.accept={redate(value)}
  >
    for land in stretch.finding.homes { <span class="land-{desk.lands[land].color}"></span> }
  </typing.Button>
}

// The number over a run of stretches that all need as many crossings.
view Count(first: Size) {
  live start = @stretches[first]
  live after =
    @stretches[first..].first_where(it => it.finding.crossings != @start.finding.crossings)
  live end = @after?.youngest else @stretches[@stretches.size - 1].oldest + 1

  <b
    class="count"
    style.left="{across(F64(@start.youngest + @end - 1) / 2.0)}%"
    style.bottom="{height_of(@start)}px"
  >
    if @start.finding.crossings is some(count) { "{count}" } else { "×" }
  </b>
}

view Thresholds() {
  live older = nearest_change(@typable, @age, :older)
  live younger = nearest_change(@typable, @age, :younger)

  <ul class="thresholds">
    if @older is some(threshold) { <Advice direction={:older} threshold={threshold}/> }
    if @younger is some(threshold) { <Advice direction={:younger} threshold={threshold}/> }
    if @older is none and @younger is none { <li>"No date for this fork changes the count."</li> }
  </ul>
}

// The nearest date in one direction that changes the count, and what's different there.
view Advice(direction: Direction, threshold: Threshold) {
  <li>
    <typing.Button
      class="link"
      offer={Offer { fork: @fork, date: threshold.date }}
      on.accept={redate(value)}
    >
      if direction == :older { "Move it back to " } else { "Move it forward to " }
      {desk.scale.label(threshold.date)}
    </typing.Button>
    if threshold.crossings is some(count) {
      " for " <b>{words.crossings(count).lower_ascii()}</b> "."
    } else {
      " and there's " <b>"no possible history"</b> "."
    }
    for point in threshold.turning_points { " {reason(point, direction, threshold.date)}" }
  </li>
}

// What's different just past a turning point, which this fork at `date` may only reach by a push.
fn reason(turning_point: Int, direction: Direction, date: Int) -> Text {
  (from, to) = if direction == :older {
    (turning_point - 1, turning_point)
  } else {
    (turning_point, turning_point - 1)
  }

  found = changes(@longest_survey[from], @longest_survey[to], direction, desk.lands).join(", and ")
  when = desk.scale.label(to)
  if to == date { "At {when}, {found}." } else { "That puts another fork at {when}, when {found}." }
}
