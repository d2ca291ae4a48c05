import ./eras { survey }
import ./explanation { explain }
import ./fixtures { Few, Scene, grown, parted }

fn described(stretches: [Stretch]) -> List<Text> {
  stretches.map(
    it => "{it.youngest}-{it.oldest}: {it.finding.crossings else -1} from {it.finding.homes.map(home => "{home}").join("/")}"
  )
}

test "a crossing goes at the parting, and another comes once the ancestor is older than the isle" {
  eras = survey(parted(2, 1, [0, 0, 0]).lands, 40)
  riders = sweep(parted(30, 5, [0, 1, 0]).family, 1, eras)
  expect described(riders) == ["1-19: 1 from 0/1", "20-39: 0 from 0/1"]
  expect riders[1].turning_points == [20]
  islanders = sweep(parted(30, 5, [2, 2, 0]).family, 1, eras)
  expect described(islanders) == ["1-10: 1 from 2", "11-39: 2 from 0/1"]
}

test "a change can come from a fork that's pushed along" {
  study = parted(30, 25, [0, 1, 0])
  stretches = sweep(study.family, 0, survey(study.lands, 40))
  expect described(stretches) == ["2-19: 1 from 0", "20-20: 1 from 0/1", "21-40: 0 from 0/1"]
  expect stretches[2].turning_points == [20]
}

test "every date gives what solving it step by step does" (
  scenes: [(Scene, Few); 6],
  seeds: [u8; 3],
  pick: u8,
) {
  set_time_limit(120s)

  // Each scene lasts for one step, or for several.
  var eras = List.filled(4, Scene {}.era(4))
  for (scene, extra_steps) in scenes {
    eras.grow_by(extra_steps + 1, scene.at_most(touching: 2).era(4))
  }

  span = eras.size - 1
  family = grown(seeds, span, 4)
  fork = family.forks()[Int(pick) % family.forks().size]
  first = family.date_limits(fork, span).0
  var next = first
  for stretch in sweep(family, fork, eras) {
    expect stretch.youngest == next
    next = stretch.oldest + 1

    // Each change is put down to a node that has just crossed a change in the geography.
    expect stretch.turning_points.is_empty() == (stretch.youngest == first)
    var reasons = Set<Age>()
    for point in stretch.turning_points {
      expect not reasons.has(point)
      reasons.add(point)
      expect eras[point] != eras[point - 1]
      older = family.redated(fork, stretch.youngest, span).nodes
      younger = family.redated(fork, stretch.youngest - 1, span).nodes
      expect family.ids().any(id => older[id].age == point and younger[id].age == point - 1)
    }

    for age in stretch.youngest..=stretch.oldest {
      shown = explain(family.redated(fork, age, span), eras) catch _ {
        expect stretch.finding.crossings is none
        continue
      }

      expect stretch.finding
        == Finding { crossings: shown.crossings, homes: shown.tied_at(fork, age) }
    }
  }

  expect next == family.date_limits(fork, span).1 + 1
}
