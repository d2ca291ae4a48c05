// A dialog that shows the tree as Newick text, and takes another in its place.
import widgets/dialog
import ../rules/ages { max_age }
import ../rules/family { Family }
import ../rules/formats/reader { Reading, read_tree }
import ../rules/formats/writer { write_tree }
import ../state/answer
import ../state/desk
import ../state/selection
import ../words

type Attempt = usable(Reading) | refused(Text)

fn attempt(text: Str) -> Attempt {
  :usable(read_tree(text, desk.lands, desk.scale) catch bad { return :refused(bad.reason) })
}

// What the person should know before they use the tree.
fn remarks(reading: Reading) -> Text {
  root = reading.family.root_age()
  var text = "{reading.family.species_count()} species, from {desk.scale.label(root)}."
  if reading.family.reach() > desk.span { text.add(" The timeline will be lengthened to fit.") }
  if reading.nudged > 0 {
    text.add(
      " {reading.nudged.with_noun("fork is", "forks are")} made older, to stay a step before a descendant."
    )
  }

  ranges = reading.family.nodes.count(node => node.range is not none)
  if ranges > 0 {
    text.add(" {ranges.with_noun("range was", "ranges were")} read.")
  }

  if reading.stretched > 0 {
    text.add(
      " {reading.stretched.with_noun("was", "were")} stretched to hold a fork that's made older."
    )
  }

  if reading.cut > 0 {
    text.add(" {reading.cut.with_noun("was", "were")} cut at {desk.scale.label(max_age)}.")
  }

  if reading.unknown_homes.size > 0 {
    text.add(" No land is called {words.either(reading.unknown_homes)}.")
  }

  homeless = reading.family.nodes.filter(node => node.is_species() and node.home is none)
  for name in Set.of(homeless.map(node => node.name)) {
    if desk.family.is_scattered(name) {
      text.add(" Species called {name} differ in their homes, so write each one's.")
    }
  }

  text
}

fn as_text(family: Family) -> Text { write_tree(family, desk.lands, desk.scale) }

pub view TreeDialog(on.close) {
  var text = as_text(desk.family)
  live tried = attempt(@text)

  fn use_tree() {
    :usable(reading) = @tried else return

    // The same tree may list its nodes in another order, which shouldn't count as a change.
    if as_text(reading.family) == as_text(desk.family) { return on.close() }
    selection.clear()
    answer.forget_preference()
    desk.change(study => study.replace_family(reading.family))
    on.close()
  }

  <dialog.Dialog class="roomy" aria-label="Tree as text" on.close={on.close()}>
    <h2>"Tree as text"</h2>
    <form on.submit={use_tree()}>
      <p>
        "Paste a dated tree in Newick format, or a BEAST summary tree in NEXUS, with branch lengths "
        "in millions of years. A species keeps its home if its name is in the present tree, or you "
        "can write one, as in "
        <code>`fusca[&home="New Zealand"]:8`</code> ". A fork's "
        <code>"height_95%_HPD"</code> " is its range."
      </p>
      <textarea aria-label="Newick" spellcheck="false" value={edit @text}></textarea>
      <p class="remarks" class.danger={@tried is :refused(_)} role="status">
        match @tried {
          :usable(reading) => "{remarks(reading)}"
          :refused(reason) => "{reason}"
        }
      </p>
      <footer>
        <button type="button" on.click={on.close()}>"Cancel"</button>
        <button class="primary" disabled={@tried is :refused(_)}>"Use this tree"</button>
      </footer>
    </form>
  </dialog.Dialog>
}
