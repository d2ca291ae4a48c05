// A dialog for the study's title, its question and the length of its timeline.
import widgets/dialog
import ../rules/ages { max_age }
import ../rules/lands { Name }
import ../state/desk

pub view SettingsDialog(on.close) {
  var title = Text(desk.study.title)
  var note = desk.study.note
  var start: F64? = F64(desk.span) / F64(desk.scale.steps_per_million)

  live name = Name.of(@title.trim())
  live shortest = desk.study.shortest_span()
  live span = if @start is some(millions)
      and desk.scale.age_of(millions) is some(age)
      and age >= @shortest {
    age
  } else {
    none
  }

  fn save() {
    (some(new_title), some(new_span)) = (@name, @span) else return
    new_note = @note.trim()
    desk.change(study => {
      study.title = new_title
      study.note = new_note
      study.set_span(new_span)
    })

    on.close()
  }

  <dialog.Dialog aria-label="Study settings" on.close={on.close()}>
    <h2>"Study settings"</h2>
    <form on.submit={save()}>
      <label>
        "Title" <input value={edit @title} maxlength="50" aria-invalid={@name is none}/>
      </label>
      <label>"The question it asks" <textarea value={edit @note} maxlength="400"></textarea></label>
      <label>
        "Timeline starts (Ma)"
        <input
          aria-label="Timeline starts (Ma)"
          inputmode="decimal"
          value={edit @start}
          aria-invalid={@span is none}
        />
        <small>
          "From {desk.scale.number(@shortest)}, which leaves room for every date, to {desk.scale.number(max_age)}."
        </small>
      </label>
      <footer>
        <button type="button" on.click={on.close()}>"Cancel"</button>
        <button class="primary" disabled={@name is none or @span is none}>"Save"</button>
      </footer>
    </form>
  </dialog.Dialog>
}
