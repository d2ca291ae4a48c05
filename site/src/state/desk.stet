// The study that's open. Every change comes through here, to be saved and to be a step for Undo.
import storage
import extra/undo
import widgets/toasts
import ../examples/examples
import ../rules/eras { survey }
import ../rules/opening { Opened }
import ../rules/study { Study }
import ./typing

const storage_key = "study"
const saved_name = "The study that's saved in this browser"

live saved = storage.slot(
  storage_key,
  Opened { study: examples.beeches },
  from_text: opening.from_storage,
  to_text: opening.to_text,
  on.outside_change: start_afresh(),
)

var history = undo.History<Study>.new(max_steps: 200)

// A drag shows its effect in a draft, which is only saved once the pointer is let go.
var draft: Study? = none
var held_pointer: Int? = none

pub live settled = @saved.value.study
pub live study = @draft else @settled
pub live lands = @study.lands
pub live family = @study.family
pub live span = @study.span
pub live scale = @study.scale
pub live eras = survey(@lands, @span)

pub live can_undo = @history.can_undo()
pub live can_redo = @history.can_redo()
pub live is_dragging = @held_pointer is not none
pub live is_previewing = @draft is not none

// A change that fails leaves the study and Undo as they were.
pub fn change<E>(make_change: fn(edit Study) fails E) fails E {
  var changed = copy @settled
  make_change(edit changed)
  settle(changed)
}

fn settle(changed: Study) {
  abandon_drag()
  if changed == @settled { return }
  @history.record(@settled)
  @saved.set(Opened { study: changed })
}

pub fn step_back() {
  if @is_dragging { return abandon_drag() }
  var earlier = copy @settled
  if @history.undo(edit earlier) { @saved.set(Opened { study: earlier }) }
}

pub fn step_forward() {
  abandon_drag()
  var later = copy @settled
  if @history.redo(edit later) { @saved.set(Opened { study: later }) }
}

// Another tab has changed the study, and going back from here would erase its work.
fn start_afresh() {
  abandon_drag()
  @history.clear()
  report_mends(saved_name, @saved.value)
}

// Opening the page saves nothing, so what's stored stays as it is until the next change.
task report_unreadable {
  run while @saved.is_unreadable

  warn(
    "{saved_name} couldn't be read, so the example {examples.beeches.title} is shown in its place. "
      + "Your first change will replace the saved one."
  )
}

task report_at_opening { report_mends(saved_name, @saved.value) }

// Says what had to be changed to open a study, if anything did.
pub fn report_mends(subject: Str, opened: Opened) {
  if not opened.mends.is_empty() { warn("{subject} was mended. {opened.mends.join(" ")}") }
}

// It stays until it's dismissed, since nobody is expecting it.
fn warn(text: Str) { toasts.show(text, kind: :warning, duration: 0s) }

// It's false for any button but the main one, and while another finger is dragging.
pub fn can_drag(event: PointerEvent) -> Bool {
  event.button == 0 and not (@is_dragging and event.touch)
}

// A finger doesn't take the focus from a field as a mouse does, so that's done here.
pub fn begin_drag(event: PointerEvent) {
  await typing.finish()
  abandon_drag()
  @held_pointer = event.id
}

pub fn is_held_by(event: PointerEvent) -> Bool { @held_pointer == event.id }

// Each preview starts again from the settled study, so dates that were pushed aside spring back.
pub fn preview(make_change: fn(edit Study)) {
  var changed = copy @settled
  make_change(edit changed)
  @draft = changed
}

pub fn finish_drag() { settle(@study) }

pub fn abandon_drag() {
  @draft = none
  @held_pointer = none
}
