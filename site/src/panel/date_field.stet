// The fields for a date and for a fork's range, in millions of years.
import widgets/toasts
import ../rules/ages { Age }
import ../state/dates
import ../state/desk

// With `blank`, the field may be left empty, and that's what it then says. A date that's older
// than the longest timeline is sent as `max_age + 1`.
pub view DateField(label: Str, age: Age?, blank: Str? = none, on.enter: Size?) {
  fn enter(text: Str) {
    if text.is_blank() and blank is not none { return on.enter(none) }
    wanted = desk.scale.read_date(text) else return toasts.show(dates.not_a_date(), kind: :warning)
    on.enter(wanted)
  }

  <label>
    {label}
    <input
      inputmode="decimal"
      autocomplete="off"
      placeholder={blank}
      value={age.map(it => desk.scale.number(it)) else ""}
      on.change={enter(value)}
    />
  </label>
}

pub view RangeField(fork: Size) {
  <label>
    "Range (Ma)"
    <input
      autocomplete="off"
      placeholder="None"
      value={desk.family.nodes[fork].range.map(range => dates.as_typed(range)) else ""}
      on.change={dates.enter_range(fork, value)}
    />
  </label>
}
