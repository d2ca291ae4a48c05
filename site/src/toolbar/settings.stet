// A dialog for the study's title, its question and the length of its timeline.
import widgets/dialog
import ../rules/ages { max_age }
import ../rules/lands { Name }
import ../state/desk

data Settings { title: Text, note: Text, start: F64? }

fn present_settings() -> Settings {
  start = F64(desk.span) / F64(desk.scale.steps_per_million)
  Settings { title: desk.study.title, note: desk.study.note, start }
}

pub view SettingsDialog(on.close) {
  var opened = present_settings()
  var typed = present_settings()

  live name = Name.of(@typed.title.trim())
  live shortest = desk.study.shortest_span()
  live span = if @typed.start is some(millions)
      and desk.scale.age_of(millions) is some(age)
      and age >= @shortest {
    age
  } else {
    none
  }

  // Only what's been changed here is saved, since another tab may have changed the rest.
  fn save() {
    (some(new_title), some(new_span)) = (@name, @span) else return
    desk.change(study => {
      if @typed.title != @opened.title { study.title = new_title }
      if @typed.note != @opened.note { study.note = @typed.note.trim() }
      if @typed.start != @opened.start { study.set_span(new_span) }
    })

    on.close()
  }

  <dialog.Dialog aria-label="Study settings" on.close={on.close()}>
    <h2>"Study settings"</h2>
    <form on.submit={save()}>
      <label>
        "Title" <input value={edit @typed.title} maxlength="50" aria-invalid={@name is none}/>
      </label>
      <label>
        "The question it asks" <textarea value={edit @typed.note} maxlength="400"></textarea>
      </label>
      <label>
        "Timeline starts (Ma)"
        <input
          aria-label="Timeline starts (Ma)"
          inputmode="decimal"
          value={edit @typed.start}
          aria-invalid={@span is none}
        />
        <small>
          "From {desk.scale.number(@shortest)}, which leaves room for every date, to {desk.scale.number(max_age)}."
        </small>
      </label>
      <footer>
        <button type="button" on.click={on.close()}>"Cancel"</button>
        <button class="primary" disabled={@name is none or @span is none}>"Save"</button>
      </footer>
    </form>
  </dialog.Dialog>
}
