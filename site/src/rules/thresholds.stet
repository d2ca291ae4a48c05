// What the chart and the line under it each take from a sweep of every date that could be typed.
import ./ages { Age }
import ./events { Direction }
import ./sweep { Stretch }

// A date at which the count is no longer what it was, and the changes in geography that are why.
pub data Threshold { date: Age, crossings: Int?, turning_points: List<Age> }

// The nearest date in one direction from `age` that has another count.
pub fn nearest_change(stretches: [Stretch], age: Age, direction: Direction) -> Threshold? {
  current = stretches.find_where(it => age <= it.oldest) else panic("the sweep has every date")
  count = stretches[current].finding.crossings
  if direction == :older {
    found = try stretches[current..].first_where(it => it.finding.crossings != count)
    return Threshold {
      date: found.youngest,
      crossings: found.finding.crossings,
      turning_points: found.turning_points,
    }
  }

  index = try stretches[..current].find_last_where(it => it.finding.crossings != count)
  Threshold {
    date: stretches[index].oldest,
    crossings: stretches[index].finding.crossings,
    turning_points: stretches[index + 1].turning_points,
  }
}

// The stretches without their dates that are older than `oldest`.
pub fn cut_at(stretches: [Stretch], oldest: Age) -> List<Stretch> {
  var kept = List<Stretch>()
  for stretch in stretches {
    if stretch.youngest > oldest { break }
    kept.push(Stretch { ..stretch, oldest: min(stretch.oldest, oldest) })
  }

  kept
}
