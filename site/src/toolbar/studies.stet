// Putting another study in this one's place, and keeping one in a file.
import browser
import json
import widgets/dialog
import widgets/toasts
import ../examples/examples
import ../map/sketching
import ../rules/ages { Scale }
import ../rules/opening
import ../rules/study { Study }
import ../state/answer
import ../state/desk
import ../state/playhead
import ../state/selection

// The largest study that can be made is well under this.
const max_file_bytes = 2_000_000

// The study as it was when it was last opened from a file, or saved to one.
var filed: Study? = none

live has_unfiled_work = @filed != desk.study
  and not examples.all.has(desk.study)
  and not Scale.all.any(scale => Study.blank(scale) == desk.study)

// Returns false if the person would rather keep the one that they have.
fn replace_study(next: Study) -> Bool {
  if @has_unfiled_work {
    detail = "This browser keeps one study. To keep this one too, download it first."
    if not await dialog.confirm("Replace {desk.study.title}?", detail: detail, accept: "Replace") {
      return false
    }
  }

  sketching.stop()
  selection.clear()
  answer.forget_preference()
  desk.change(study => study = next)
  playhead.go_to(0)
  true
}

pub action open(next: Study) {
  skip if running

  _ = await replace_study(next)
}

pub action open_file(file: File) {
  queue if running

  text = if Files.size(file) > max_file_bytes { "" } else { await Files.read_text(file) else "" }
  opened = opening.from_file(text)
    else return toasts.show("{Files.name(file)} isn't a study from this page.", kind: :error)
  if not await replace_study(opened.study) { return }
  @filed = opened.study
  desk.report_mends(Files.name(file), opened)
}

pub fn download() {
  Files.download(File([json.encode(desk.study)], "{desk.study.title}.json"))
  @filed = desk.study
}
