// The headline: how many crossings the study needs, or why it has no history at all.
import ./best_case_line { BestCaseLine }
import ./rules/course { Stranded }
import ./state/answer
import ./state/best
import ./state/desk
import ./words

pub view Verdict() {
  <div class="headline">
    <Count/>
    if best.is_wanted { <BestCaseLine/> }
  </div>
}

view Count() {
  <div class="verdict" role="status">
    match answer.outcome {
      :explained(shown) => {
        <h2 class.is-free={shown.crossings == 0}>{words.crossings(shown.crossings)}</h2>
        <p>{summary()}</p>
      }
      :stranded(_) if desk.lands.is_empty() => {
        <h2 class="is-inviting">"Sketch some land"</h2>
        <p>"There's no land yet. Sketch some on the map."</p>
      }
      :stranded(lineage) => {
        <h2>"No possible history"</h2>
        <p>{why_stranded(lineage)}</p>
      }
    }
  </div>
}

fn summary() -> Text {
  uncertain = desk.family.forks().count(id => answer.homes_of(id).size > 1)
  var text = "No history needs fewer. "
  text.add(match uncertain {
    0 => "No ancestor has a second possible home."
    1 => "1 ancestor has more than one possible home."
    else => "{uncertain} ancestors have more than one possible home."
  })

  match desk.study.homeless_count() {
    0 => text
    1 => "{text} 1 species has no home yet, so it may end up on any land."
    count => "{text} {count} species have no home yet, so they may end up on any land."
  }
}

fn why_stranded(lineage: Stranded) -> Text {
  node = desk.family.nodes[lineage.node]
  if lineage.age == 0 and node.home is some(home) {
    return "{node.name} lives on {desk.lands[home].name}, which is under the sea today."
  }

  "No land is above the sea {desk.scale.when(lineage.age)}, so the family has nowhere to live."
}
