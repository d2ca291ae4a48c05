// A dialog that shows the tree as Newick text, and takes another in its place.
import widgets/dialog
import ../rules/newick { Reading }
import ../state/answer
import ../state/desk
import ../state/selection
import ../words

type Attempt = usable(Reading) | refused(Text)

fn attempt(text: Str) -> Attempt {
  :usable(newick.read(text, desk.lands, desk.scale) catch bad { return :refused(bad.reason) })
}

// What the person should know before they use the tree.
fn remarks(reading: Reading) -> Text {
  root = reading.family.root_age()
  var text = "{reading.family.species_count()} species, from {desk.scale.label(root)}."
  if root > desk.span { text.add(" The timeline will be lengthened to fit.") }
  if reading.nudged > 0 {
    text.add(
      " {reading.nudged.with_noun("fork is", "forks are")} made older, to stay a step before a descendant."
    )
  }

  if reading.unknown_homes.size > 0 {
    text.add(" No land is called {words.either(reading.unknown_homes)}.")
  }

  homeless = reading.family.nodes.filter(node => node.is_species() and node.home is none)
  for name in Set.of(homeless.map(node => node.name)) {
    if desk.family.is_scattered(name) {
      text.add(" Species called {name} differ in their homes, so write each one's.")
    }
  }

  text
}

pub view TreeDialog(on.close) {
  var text = newick.write(desk.family, desk.lands, desk.scale)
  live tried = attempt(@text)

  fn use_tree() {
    :usable(reading) = @tried else return
    selection.clear()
    answer.forget_preference()
    desk.change(study => study.replace_family(reading.family))
    on.close()
  }

  <dialog.Dialog class="roomy" aria-label="Tree as text" on.close={on.close()}>
    <h2>"Tree as text"</h2>
    <form on.submit={use_tree()}>
      <p>
        "Paste a dated tree in Newick format, with branch lengths in millions of years. A species "
        "keeps its home if its name is in the present tree, or you can write one, as in "
        <code>`fusca[&home="New Zealand"]:8`</code> "."
      </p>
      <textarea aria-label="Newick" spellcheck="false" value={edit @text}></textarea>
      <p class="remarks" class.danger={@tried is :refused(_)} role="status">
        match @tried {
          :usable(reading) => "{remarks(reading)}"
          :refused(reason) => "{reason}"
        }
      </p>
      <footer>
        <button type="button" on.click={on.close()}>"Cancel"</button>
        <button class="primary" disabled={@tried is :refused(_)}>"Use this tree"</button>
      </footer>
    </form>
  </dialog.Dialog>
}
