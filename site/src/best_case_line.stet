// The best case, which is shown with the count once any fork has a range.
import ./rules/best_case { BestCase }
import ./rules/plausible { Squeeze }
import ./state/best
import ./state/desk
import ./words

pub view BestCaseLine() {
  <div id="best-case" role="status" tabindex="-1">
    match best.prospect {
      some(:found(found)) => <Found found={found}/>
      some(:no_dating(squeeze)) => <p><b>"No dating is plausible."</b> " {why(squeeze)}"</p>
      some(:no_history) => <p><b>"No plausible dating has a history."</b></p>
      none => <p class="muted">"The best case is worked out when you let go."</p>
    }
  </div>
}

view Found(found: BestCase) {
  live moved =
    desk.family.forks().filter(id => found.dated.nodes[id].age != desk.family.nodes[id].age)

  <p>
    <b>"Best case: {words.crossings(found.crossings).lower_ascii()}."</b>
    match @moved[..] {
      [] => " The tree is already at its best case."
      [id] => " It moves {desk.family.title(id)} to {desk.scale.label(found.dated.nodes[id].age)}."
      else => " It moves {@moved.size} forks."
    }
  </p>
  if @moved.size > 0 {
    <button
      class="small primary"
      on.click={
        best.use_dates()
        Window.focus("best-case")  // This button is about to go.
      }
    >
      "Use these dates"
    </button>
  }
}

fn why(squeeze: Squeeze) -> Text {
  fork = with_dates(squeeze.fork)
  ancestor = squeeze.ancestor
    else return "{fork} has no room, since a fork has to be at least a step older than its species."
  steps = if ancestor.generations == 1 { "a step" } else { "{ancestor.generations} steps" }
  "{fork} has no room, since its ancestor {with_dates(ancestor.fork)} has to be at least {steps} older."
}

fn with_dates(fork: Size) -> Text {
  dates = desk.family.nodes[fork].plausible_dates()
  "{desk.family.title(fork)} ({desk.scale.range_label(dates.oldest, dates.youngest)})"
}
