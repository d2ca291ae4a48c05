// A button and a dialog that give one fork a new date, and scale the rest of the tree to match.
import icons { Icon }
import widgets/dialog
import widgets/toasts
import ../rules/ages { max_age }
import ../rules/recalibration { Report }
import ../state/desk
import ../state/playhead
import ./date_field { not_a_date, reason, report_lengthening }

pub view RecalibrateButton(fork: Size) {
  var is_asking = false

  <button on.click={@is_asking = true}><Icon name={icons.move_horizontal}/>"Recalibrate"</button>
  if @is_asking {
    <RecalibrateDialog fork={fork} on.close={@is_asking = false}/>
  }
}

view RecalibrateDialog(fork: Size, on.close) {
  var typed = ""
  var problem: Text? = none

  fn recalibrate() {
    wanted = desk.scale.read_date(@typed) else {
      @problem = not_a_date()
      return
    }

    old_span = desk.span
    desk.change(
      study => toasts.show(summary(study.recalibrate(fork, wanted)), duration: 10s)
    ) catch refusal {
      @problem = reason(:fork(fork), refusal)
      return
    }

    playhead.go_to(wanted)
    report_lengthening(old_span)
    on.close()
  }

  <dialog.Dialog aria-label="Recalibrate from this fork" on.close={on.close()}>
    <h2>"Recalibrate from this fork"</h2>
    <form on.submit={recalibrate()}>
      <p>
        "{desk.family.title(fork)} splits {desk.scale.when(desk.family.nodes[fork].age)}. Give it a "
        "new date, and every fork and range in the tree is scaled to match. The lands keep their dates."
      </p>
      <label>
        "New date (Ma)"
        <input
          inputmode="decimal"
          autocomplete="off"
          value={edit @typed}
          aria-invalid={@problem is not none}
          on.input={@problem = none}
        />
      </label>
      if @problem is some(problem) { <p class="danger" role="alert">{problem}</p> }
      <footer>
        <button type="button" on.click={on.close()}>"Cancel"</button>
        <button class="primary">"Recalibrate the tree"</button>
      </footer>
    </form>
  </dialog.Dialog>
}

fn summary(report: Report) -> Text {
  Report { factor, cut, moved } = report
  if factor.wanted == factor.present {
    return "That's its present date, so the factor is {factor.label()} and nothing has changed."
  }

  var text = "The tree was recalibrated by a factor of {factor.label()}."
  if cut > 0 {
    text.add(" {cut.with_noun("range was", "ranges were")} cut at {desk.scale.label(max_age)}.")
  }

  if moved > 0 {
    text.add(
      " {moved.with_noun("fork was", "forks were")} moved, to keep each ancestor a step before its descendants."
    )
  }

  text
}
