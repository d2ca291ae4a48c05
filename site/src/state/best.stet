// The best case of the study that's open.
import ../rules/best_case { Prospect, best_case }
import ../words
import ./desk

pub live is_wanted = desk.family.nodes.any(node => node.range is not none)

// It waits for a drag to end, and is none meanwhile, since the last answer would be stale.
pub live prospect: Prospect? = if @is_wanted and not desk.is_previewing {
  best_case(desk.family, desk.eras)
} else {
  none
}

// A fork's best-case homes. It's empty if there's no best case.
pub fn home_names(fork: Size) -> Text {
  some(:found(found)) = @prospect else return ""
  words.homes(found.homes[fork], desk.lands)
}

pub fn use_dates() {
  some(:found(found)) = @prospect else return
  desk.change(study => study.replace_family(found.dated))
}
