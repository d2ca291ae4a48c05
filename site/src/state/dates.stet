// Dates and ranges that are typed or offered: putting them in the study, and saying what came of
// it.
import widgets/toasts
import ../rules/ages { Range, max_age }
import ../rules/recalibration { Report }
import ../rules/study { Date, Refusal, Study }
import ./desk
import ./playhead

// Makes a change that may need a longer timeline, and says so if it did.
fn change_and_report<E>(make_change: fn(edit Study) fails E) fails E {
  old_span = desk.span
  desk.change(make_change)
  if desk.span > old_span {
    toasts.show("The timeline was lengthened to start at {desk.scale.label(desk.span)}.")
  }
}

// Sets a date and moves the playhead there, or says why not.
pub fn enter(date: Date, wanted: Size) {
  change_and_report(study => study.enter_date(date, wanted)) catch refusal {
    return toasts.show(reason(date, refusal), kind: :warning)
  }

  playhead.go_to(wanted)
  if wanted > max_age {
    longest = desk.scale.label(max_age)
    toasts.show(
      "That's older than the longest timeline ({longest}), so the land emerges before the start."
    )
  }
}

// Sets a fork's range or says why not, and removes it if the text is blank.
pub fn enter_range(fork: Size, text: Str) {
  if text.is_blank() { return desk.change(study => study.set_range(fork, none)) }
  (one_end, other_end) = desk.scale.read_ends(text) else {
    example = as_typed(Range { oldest: 55, youngest: 30 })
    return toasts.show("A range is two dates, such as {example}.", kind: :warning)
  }

  if max(one_end, other_end) > max_age {
    return toasts.show(
      "The longest timeline starts at {desk.scale.label(max_age)}, so a range can't go back beyond that.",
      kind: :warning,
    )
  }

  change_and_report(study => study.set_range(fork, Range.between(one_end, other_end)))
}

pub fn as_typed(range: Range) -> Text {
  "{desk.scale.number(range.oldest)} to {desk.scale.number(range.youngest)}"
}

// Scales the tree to give a fork this date, and moves the playhead there. If it can't, it returns
// the reason, for the dialog to show.
pub fn recalibrate(fork: Size, text: Str) -> Text? {
  wanted = desk.scale.read_date(text) else return not_a_date()
  change_and_report(
    study => toasts.show(summary(study.recalibrate(fork, wanted)), duration: 10s)
  ) catch refusal {
    return reason(:fork(fork), refusal)
  }

  playhead.go_to(wanted)
  none
}

fn summary(report: Report) -> Text {
  Report { factor, cut, moved } = report
  if factor.wanted == factor.present {
    return "That's its present date, so the factor is {factor.label()} and nothing has changed."
  }

  var text = "The tree was recalibrated by a factor of {factor.label()}."
  if cut > 0 {
    text.add(" {cut.with_noun("range was", "ranges were")} cut at {desk.scale.label(max_age)}.")
  }

  if moved > 0 {
    text.add(
      " {moved.with_noun("fork was", "forks were")} moved, to keep each ancestor a step before its descendants."
    )
  }

  text
}

pub fn not_a_date() -> Text {
  "Enter a number of millions of years, such as {desk.scale.number(25)}."
}

fn reason(date: Date, refusal: Refusal) -> Text {
  name: Text = match date {
    :fork(node) => desk.family.title(node)
    :emergence(land) | :sinking(land) => desk.lands[land].name
  }

  scale = desk.scale
  longest = "The longest timeline starts at {scale.label(max_age)}"
  match refusal {
    :sinks_at(age) => "{name} sinks {scale.when(age)}, and has to emerge before that."
    :emerges_at(0) => "A land that emerges today can't have sunk."
    :emerges_at(age) => "{name} emerges {scale.when(age)}, and can only sink after that."
    :descendants(limit) => {
      "{name} needs room for its descendants, so it can't split after {scale.label(limit)}."
    }
    :split_too_old(limit) => "{longest}, so {name} can't split before {scale.label(limit)}."
    :sinking_too_old(limit) => "{longest}, so {name} can't sink before {scale.label(limit)}."
    :root_too_old(limit) => "The root would pass the longest timeline ({scale.label(max_age)}), "
      + "so {name} can't be recalibrated to more than {scale.label(limit)}."
  }
}
