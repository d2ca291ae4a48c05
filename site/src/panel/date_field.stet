// The fields for a date and for a fork's range, in millions of years.
import widgets/toasts
import ../rules/ages { Age, Range, max_age }
import ../rules/study { Date, Refusal }
import ../state/desk
import ../state/playhead

// With `blank`, the field may be left empty, and that's what it then says. A date that's older
// than the longest timeline is sent as `max_age + 1`.
pub view DateField(label: Str, age: Age?, blank: Str? = none, on.enter: Size?) {
  fn enter(text: Str) {
    if text.is_blank() and blank is not none { return on.enter(none) }
    wanted = desk.scale.read_date(text) else return toasts.show(not_a_date(), kind: :warning)
    on.enter(wanted)
  }

  <label>
    {label}
    <input
      inputmode="decimal"
      autocomplete="off"
      placeholder={blank}
      value={age.map(it => desk.scale.number(it)) else ""}
      on.change={enter(value)}
    />
  </label>
}

pub fn not_a_date() -> Text {
  "Enter a number of millions of years, such as {desk.scale.number(25)}."
}

// Sets a date and moves the playhead there, or says why not. It also says if it had to make room.
pub fn enter_date(date: Date, wanted: Size) {
  old_span = desk.span
  desk.change(it => it.enter_date(date, wanted)) catch refusal {
    return toasts.show(reason(date, refusal), kind: :warning)
  }

  playhead.go_to(wanted)
  if wanted > max_age {
    longest = desk.scale.label(max_age)
    toasts.show(
      "That's older than the longest timeline ({longest}), so the land emerges before the start."
    )
  }

  report_lengthening(old_span)
}

pub fn report_lengthening(old_span: Age) {
  if desk.span > old_span {
    toasts.show("The timeline was lengthened to start at {desk.scale.label(desk.span)}.")
  }
}

pub fn reason(date: Date, refusal: Refusal) -> Text {
  name: Text = match date {
    :fork(node) => desk.family.title(node)
    :emergence(land) | :sinking(land) => desk.lands[land].name
  }

  scale = desk.scale
  longest = "The longest timeline starts at {scale.label(max_age)}"
  match refusal {
    :sinks_at(age) => "{name} sinks {scale.when(age)}, and has to emerge before that."
    :emerges_at(0) => "A land that emerges today can't have sunk."
    :emerges_at(age) => "{name} emerges {scale.when(age)}, and can only sink after that."
    :descendants(limit) => {
      "{name} needs room for its descendants, so it can't split after {scale.label(limit)}."
    }
    :split_too_old(limit) => "{longest}, so {name} can't split before {scale.label(limit)}."
    :sinking_too_old(limit) => "{longest}, so {name} can't sink before {scale.label(limit)}."
    :root_too_old(limit) => "The root would pass the longest timeline ({scale.label(max_age)}), "
      + "so {name} can't be recalibrated to more than {scale.label(limit)}."
  }
}

pub view RangeField(fork: Size) {
  <label>
    "Range (Ma)"
    <input
      autocomplete="off"
      placeholder="None"
      value={desk.family.nodes[fork].range.map(range => as_typed(range)) else ""}
      on.change={enter_range(fork, value)}
    />
  </label>
}

fn as_typed(range: Range) -> Text {
  "{desk.scale.number(range.oldest)} to {desk.scale.number(range.youngest)}"
}

fn enter_range(fork: Size, text: Str) {
  if text.is_blank() { return desk.change(study => study.set_range(fork, none)) }
  (one_end, other_end) = desk.scale.read_ends(text) else {
    example = as_typed(Range { oldest: 55, youngest: 30 })
    return toasts.show("A range is two dates, such as {example}.", kind: :warning)
  }

  if max(one_end, other_end) > max_age {
    return toasts.show(
      "The longest timeline starts at {desk.scale.label(max_age)}, so a range can't go back beyond that.",
      kind: :warning,
    )
  }

  old_span = desk.span
  desk.change(study => study.set_range(fork, Range.between(one_end, other_end)))
  report_lengthening(old_span)
}
