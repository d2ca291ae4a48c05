// A field for a date, in millions of years.
import widgets/toasts
import ../rules/ages { Age, max_age }
import ../rules/study { Date }
import ../state/desk
import ../state/playhead

// With `blank`, the field may be left empty, and that's what it then says. A date that's older
// than the longest timeline is sent as `max_age + 1`.
pub view DateField(label: Str, age: Age?, blank: Str? = none, on.enter: Size?) {
  fn enter(text: Str) {
    if text.is_blank() and blank is not none { return on.enter(none) }
    millions = text.trim().replace(",", ".").to_float() else -1.0
    if not (millions >= 0.0) {
      return toasts.show(
        "Enter a number of millions of years, such as {desk.scale.number(25)}.",
        kind: :warning,
      )
    }

    on.enter(desk.scale.age_of(millions) else (max_age + 1))
  }

  <label>
    {label}
    <input
      inputmode="decimal"
      autocomplete="off"
      placeholder={blank}
      value={age.map(it => desk.scale.number(it)) else ""}
      on.change={enter(value)}
    />
  </label>
}

// Moves a date and the playhead, and says so if the rules stopped it short or made room for it.
pub fn enter_date(date: Date, wanted: Size) {
  old_span = desk.span
  desk.change(it => it.enter_date(date, wanted))
  kept = desk.study.age_of(date) else {
    if date is :sinking(_) {
      return toasts.show("A land that emerges today can't have sunk.")
    }

    playhead.go_to(desk.span)
    longest = desk.scale.label(max_age)
    return toasts.show(
      "That's older than the longest timeline ({longest}), so the land emerges before the start."
    )
  }

  playhead.go_to(kept)
  if kept != wanted {
    toasts.show("The nearest date that fits is {desk.scale.label(kept)}.")
  }

  if desk.span > old_span {
    toasts.show("The timeline was lengthened to start at {desk.scale.label(desk.span)}.")
  }
}
