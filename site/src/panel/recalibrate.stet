// A button and a dialog that give one fork a new date, and scale the rest of the tree to match.
import icons { Icon }
import widgets/dialog
import ../state/dates
import ../state/desk

pub view RecalibrateButton(fork: Size) {
  var is_asking = false

  <button on.click={@is_asking = true}><Icon name={icons.move_horizontal}/>"Recalibrate"</button>
  if @is_asking {
    <RecalibrateDialog fork={fork} on.close={@is_asking = false}/>
  }
}

view RecalibrateDialog(fork: Size, on.close) {
  var typed = ""
  var problem: Text? = none

  fn recalibrate() {
    @problem = dates.recalibrate(fork, @typed)
    if @problem is none { on.close() }
  }

  <dialog.Dialog aria-label="Recalibrate from this fork" on.close={on.close()}>
    <h2>"Recalibrate from this fork"</h2>
    <form on.submit={recalibrate()}>
      <p>
        "{desk.family.title(fork)} splits {desk.scale.when(desk.family.nodes[fork].age)}. Give it a "
        "new date, and every fork and range in the tree is scaled to match. The lands keep their dates."
      </p>
      <label>
        "New date (Ma)"
        <input
          inputmode="decimal"
          autocomplete="off"
          value={edit @typed}
          aria-invalid={@problem is not none}
          on.input={@problem = none}
        />
      </label>
      if @problem is some(problem) { <p class="danger" role="alert">{problem}</p> }
      <footer>
        <button type="button" on.click={on.close()}>"Cancel"</button>
        <button class="primary">"Recalibrate the tree"</button>
      </footer>
    </form>
  </dialog.Dialog>
}
