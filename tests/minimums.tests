// The checks don't report their windows' records, so these tests look for a record's influence.

import discontinuity { Cutoff, Options, Record, Rule, Side, Trait }
import discontinuity { check_bunching, check_false_cutoffs, check_traits }
import ./answers { jump_of }
import ./studies { one_if, sharp, whole_numbers, zero }

// Coarse scores and a sharp bend, which ask for the narrowest window.
fn bent() -> List<Record> { sharp(whole_numbers(-40, 40).repeat(50), x => x * x) }

fn raised_at(score: F64) -> List<Record> {
  bent().map(record => Record { ..record, outcome: record.outcome + one_if(record.score == score) })
}

test "the last score of the minimum counts toward the density on its side" {
  minimum = each(8, 12, 30)
  cutoff = Cutoff { score: each(0.0, 0.1, 0.5), rule: each(Rule.at_or_above, Rule.above) }
  side = each(Side.all)
  last = whole_numbers(-40, 40)
    .filter(score => cutoff.side_of(score) == side)
    .sorted_by(score => score.abs())[minimum - 1]

  // With 100,000 records the check would choose a width of about 6.
  records = bent().repeat(25)
  options = Options { min_distinct_scores: minimum }
  plain = check_bunching(records, cutoff, options)
  heaped = check_bunching(records + sharp([last].repeat(100), x => x), cutoff, options)
  expect match side {
    :ineligible => not heaped.ineligible_density.is_near(plain.ineligible_density, 0.01)
    :eligible => not heaped.eligible_density.is_near(plain.eligible_density, 0.01)
  }
}

test "a narrow window at a false cutoff is widened to the minimum, and no further" {
  minimum = each(4, 5, 12)
  direction = each(-1.0, 1.0)
  options = Options { min_distinct_scores: minimum, width: 0.1, false_cutoffs: [20.5] }
  jumps = [0.0, F64(minimum) - 0.5, F64(minimum) + 0.5].map(distance => {
    records = raised_at(20.5 + direction * distance)
    jump_of(check_false_cutoffs(records, zero, options)[0].finding)
  })

  expect jumps[1].value != jumps[0].value and jumps[2] == jumps[0]
}

test "a narrow window for a trait is widened to the minimum of scores where it's known" {
  minimum = each(4, 5, 12)
  direction = each(-1.0, 1.0)
  options = Options { min_distinct_scores: minimum, width: 0.1 }

  // The trait is known at the odd scores.
  jumps = [0, 2 * minimum - 1, 2 * minimum + 1].map(distance => {
    values = raised_at(direction * F64(distance))
      .map(record => if record.score.abs() % 2.0 == 1.0 { record.outcome } else { none })
    checks = check_traits(bent(), [Trait { name: "patchy", values }], zero, options)
    jump_of(checks[0].finding)
  })

  expect jumps[1].value != jumps[0].value and jumps[2] == jumps[0]
}
