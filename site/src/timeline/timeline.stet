// Everything that's laid out along the axis of time.
import icons { Icon }
import ../state/desk
import ../state/playhead
import ./axis { left_of }
import ./grid { Grid }
import ./lanes { Lanes }
import ./names { room_for }
import ./tree { Tree }
import ./what_if { WhatIf }

pub view Timeline() {
  live species = desk.family.nodes.filter(node => node.is_species())
  live name_ems = @species.map(node => room_for(node.name)).max() else 0.0

  <section class="timeline" aria-label="Timeline" style.--name-ems="{@name_ems.round_to(2)}">
    <Ruler/>
    <div class="tracks">
      <Grid/>
      <Tree/>
      if desk.lands.size > 0 {
        <WhatIf/>
        <Lanes/>
      }
    </div>
  </section>
}

view Ruler() {
  <div class="ruler">
    <div id="axis">
      for age in axis.ticks(desk.span) {
        <span class="tick" style.left="{left_of(age)}%">{desk.scale.number(age)}</span>
      }
      <input
        type="range"
        dir="rtl"
        aria-label="Time"
        aria-valuetext={desk.scale.label(playhead.age)}
        min="0"
        max={desk.span}
        value={Int(playhead.age)}
        on.input={playhead.go_to(value)}
      />
    </div>
    <button class="primary" on.click={playhead.toggle()}>
      if playhead.is_playing {
        <Icon name={icons.pause}/>"Pause"
      } else {
        <Icon name={icons.play}/>"Play"
      }
    </button>
  </div>
}
