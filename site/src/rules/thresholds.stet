// What the chart and the line under it each take from a sweep of every date that could be typed.
import ./ages { Age, is_between, max_age }
import ./eras { Era }
import ./events { Direction }
import ./family { is_redated }
import ./lands { is_at_rest }
import ./study { Study, is_entered }
import ./sweep { Finding, Stretch, is_covered, is_found, is_unbroken, sweep }

// A date at which the count is no longer what it was, and the changes in geography that are why.
pub data Threshold { date: Age, crossings: Int?, turning_points: List<Age> }

// The sweep has this count for this date.
spec fn has_count(stretches: [Stretch], date: Int, count: Int?) -> Bool {
  any stretch in stretches {
    stretch.youngest <= date <= stretch.oldest and stretch.finding.crossings == count
  }
}

spec fn is_past(date: Int, age: Int, direction: Direction) -> Bool {
  if direction == :older { date > age } else { date < age }
}

// It has another count than `count`, and no nearer date that way does. It's none only if none does.
spec fn is_nearest(
  found: Threshold?,
  stretches: [Stretch],
  age: Int,
  count: Int?,
  direction: Direction,
) -> Bool {
  (if found is some(it) {
    is_past(it.date, age, direction)
      and it.crossings != count
      and has_count(stretches, it.date, it.crossings)
  })
    and every stretch in stretches {
      every date in stretch.youngest..stretch.oldest + 1 {
        if is_past(date, age, direction) and stretch.finding.crossings != count {
          found is some(it) and is_between(it.date, age, date)
        }
      }
    }
}

// The nearest date in one direction from `age` that has another count.
pub fn nearest_change(stretches: [Stretch], age: Age, direction: Direction) -> Threshold? {
  claim if is_unbroken(stretches) {
    every count: Int? {
      if has_count(stretches, age, count) { is_nearest(result, stretches, age, count, direction) }
    }
  }

  proof stretches_are_in_order(stretches)
  current = stretches.find_where(it => age <= it.oldest) else panic("the sweep has every date")
  count = stretches[current].finding.crossings
  if direction == :older {
    found = try stretches[current..].first_where(it => it.finding.crossings != count)
    return Threshold {
      date: found.youngest,
      crossings: found.finding.crossings,
      turning_points: found.turning_points,
    }
  }

  index = try stretches[..current].find_last_where(it => it.finding.crossings != count)
  Threshold {
    date: stretches[index].oldest,
    crossings: stretches[index].finding.crossings,
    turning_points: stretches[index + 1].turning_points,
  }
}

// The stretches without their dates that are older than `oldest`.
pub fn cut_at(stretches: [Stretch], oldest: Age) -> List<Stretch> {
  claim if is_unbroken(stretches)
      and stretches[0].youngest <= oldest <= stretches[stretches.size - 1].oldest {
    is_covered(result, stretches[0].youngest, oldest)
  }

  claim result.size <= stretches.size and every i, stretch in result {
    stretch == Stretch { ..stretches[i], oldest: min(stretches[i].oldest, oldest) }
  }

  var kept = List<Stretch>()
  for stretch in stretches {
    if stretch.youngest > oldest { break }
    kept.push(Stretch { ..stretch, oldest: min(stretch.oldest, oldest) })
  }

  kept
}

// So `prolonged` gives any study its true geography, as far back as a date could be typed.
pub proof fn lands_rest_before_the_start(study: Study) {
  claim every land in study.lands { is_at_rest(land, study.span + 1) }
}

// The harm to avoid: being told that no date changes the count, and then typing one that does.
pub proof fn no_typed_date_is_missed(
  before: Study,
  after: Study,
  fork: Size,
  date: Size,
  eras: [Era],
  stretches: [Stretch],
) {
  require is_entered(before, after, :fork(fork), date) and eras.size == max_age + 1
  require identical(sweep(before.family, fork, eras), stretches)

  spec age = before.family.nodes[fork].age

  require nearest_change(stretches, age, :older) is none
  require nearest_change(stretches, age, :younger) is none

  claim any was: Finding {
    is_found(was, before.family.nodes, eras, fork) and any now: Finding {
      is_found(now, after.family.nodes, eras, fork) and now.crossings == was.crossings
    }
  }

  (present, typed) = (stretches[place_of(stretches, age)], stretches[place_of(stretches, date)])
  prove is_redated(before.family, before.family, fork, age, max_age)
  stretches_are_in_order(stretches)
  prove has_count(stretches, age, present.finding.crossings)
  prove typed.finding.crossings == present.finding.crossings
}

// The position of the stretch that has this date.
spec fn place_of(stretches: [Stretch], date: Int) -> Int {
  require is_unbroken(stretches)
  require stretches[0].youngest <= date <= stretches[stretches.size - 1].oldest
  claim 0 <= result < stretches.size
  claim stretches[result].youngest <= date <= stretches[result].oldest

  last = stretches.size - 1
  if stretches[last].youngest <= date { last } else { place_of(stretches[..last], date) }
}

proof fn stretches_are_in_order(stretches: [Stretch]) {
  claim if is_unbroken(stretches) {
    every later in 0..stretches.size {
      every earlier in 0..later { stretches[earlier].oldest < stretches[later].youngest }
    }
  }

  if stretches.size > 1 { stretches_are_in_order(stretches[..stretches.size - 1]) }
}
