// The lines that run down the timeline: one for each round age, and one for the playhead.
import ../state/desk
import ../state/playhead
import ./axis { across, left_of }

pub view Grid() {
  <div class="grid">
    for age in axis.ticks(desk.span) { <div class="rule" style.left="{left_of(age)}%"></div> }
    <div class="playhead" style.left="{across(playhead.time)}%"></div>
  </div>
}
