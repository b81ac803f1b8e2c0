import discontinuity
import discontinuity { Cutoff, Options, Record, Rule, Trait, analyze }
import ./studies { sharp, step, whole_numbers, zero }

test "a report says what was found, what was withheld and what couldn't be tested" {
  records = whole_numbers(-6, 13).map(score => {
    Record { score, outcome: 2.5 * step(score), is_treated: false }
  })

  traits = [Trait { name: "age", values: records.map(record => 3.0 * step(record.score)) }]
  expect "{analyze(records, zero, traits)}" == """
    Effect of treatment: withheld, since treatment barely changes at the cutoff
    Jump in outcome: 2.5 (2.5 to 2.5)
    Jump in treated share: 0 (0 to 0)
    Ineligible window: width 7, 6 records, 6 distinct scores
    Eligible window: width 13.93, 14 records, 14 distinct scores
    Checks: suspicious
      Bunching: passed, density 1 ineligible and 1 eligible, p = 1.000
      False cutoff at -3.5: untested, since the ineligible side has 3 distinct scores, and min_distinct_scores is 5
      False cutoff at 6.5: passed, jump 0 (0 to 0), p = 1.000
      Trait age: suspicious, jump 3 (3 to 3), p < 0.001
    """
}

test "the checks pass only if all of them could be run" {
  expect analyze(sharp(whole_numbers(-10, 9), step), zero).verdict() == :passed
  expect analyze(sharp(whole_numbers(-9, 9), step), zero).verdict() == :incomplete
}

// The ordinary records make it likely that there are enough scores to get past the first refusal.
test "any numbers at all are refused or give a finite answer" (
  wild: List<Record>,
  score_unit: F64,
  outcome_unit: F64,
  rule: Rule,
  width: discontinuity.Width?,
  confidence: discontinuity.Confidence,
) {
  ordinary = whole_numbers(-12, 12).map(x => {
    Record { score: x * score_unit, outcome: x.sin() * outcome_unit, is_treated: x >= 0.0 }
  })

  options = Options { width, confidence }
  report = analyze(ordinary + wild, Cutoff { score: 0.0, rule }, [], options) catch _ { return }
  found = report.estimate
  var numbers: List<F64> = [report.bunching.p_value, report.bunching.width]
  for line in [found.ineligible_line, found.eligible_line] {
    numbers.extend([line.level, line.slope, line.width])
  }

  for jump in [found.outcome_jump, found.treatment_jump] {
    numbers.extend([
      jump.value,
      jump.low,
      jump.high,
      jump.corrected,
      jump.standard_error,
      jump.p_value,
    ])
  }

  if found.effect is :estimated(size) { numbers.extend([size.value, size.low, size.high]) }
  numbers.extend(report.false_cutoffs.map(check => check.score))
  expect numbers.all(number => number.is_finite())
  expect not "{report}".contains("NaN")
}
