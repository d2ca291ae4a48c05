// What the study is about and how to read the pictures, for when nothing is selected.
import icons { Icon }
import ../state/best
import ../state/desk

pub view Guide() {
  <div class="guide">
    if desk.study.note != "" { <p class="note">{desk.study.note}</p> }
    if desk.lands.is_empty() {
      <p>
        <b>"Sketch some lands"</b>
        " on the map. Then choose each species in the tree, to name it and give it a home."
      </p>
    } else {
      <p>
        <b>"Press Play"</b> " to watch the lands drift, or " <b>"drag a fork"</b>
        " of the tree to try another date. Choose any land or species to change it. Ma is millions of years ago."
      </p>
    }
    <ul class="legend">
      <li><span class="swatch pie"></span>"A fork, with every home that ties"</li>
      <li><span class="swatch waves"><Icon name={icons.waves}/></span>"A sea crossing"</li>
      <li>
        <span class="swatch lineage"><Icon name={icons.sprout}/></span>
        "A lineage, in the history that's shown"
      </li>
      <li>
        <span class="swatch lineage ghost"><Icon name={icons.sprout}/></span>
        "A lineage, in a history that ties"
      </li>
      <li><span class="swatch joined"></span>"A land, thick while it touches another"</li>
      <li><span class="swatch keyframe"></span>"A keyframe of a land's drift"</li>
      <li><span class="swatch touch"></span>"A place where two lands touch"</li>
      <li><span class="swatch ramp"></span>"When a land emerges or sinks"</li>
      if best.is_wanted {
        <li><span class="swatch bar"></span>"A fork's range of dates"</li>
        <li><span class="swatch alarm">"!"</span>"A fork that's outside its range"</li>
      }
    </ul>
  </div>
}
