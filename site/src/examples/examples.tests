import json
import ../rules/eras { survey }
import ../rules/explanation { explain }
import ../rules/opening

fn crossings_of(study: Study) -> List<Text> {
  moves = explain(study.family, survey(study.lands, study.span)).moves()
  moves.filter(move => move.is_crossing).map(move => study.lands[move.to].name).sorted()
}

test "every example can be saved, and has a home for each species" {
  for study in all {
    expect opening.from_file(json.encode(study))?.study == study and study.homeless_count() == 0
  }
}

test "the beeches cross twice to New Zealand, and once to New Caledonia" {
  expect crossings_of(beeches) == ["New Caledonia", "New Zealand", "New Zealand"]
}

test "the baobabs' three homes take two crossings" { expect crossings_of(baobabs).size == 2 }

test "the silverswords begin on the only island that's old enough" {
  shown = explain(silverswords.family, survey(silverswords.lands, silverswords.span))
  expect shown.tied_at(0, 54).map(land => silverswords.lands[land].name) == ["Nihoa"]
}
