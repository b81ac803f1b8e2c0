// Numbers at the ends of what a float can hold.

import discontinuity
import discontinuity { Cutoff, Jump, Options, Record, Report, Rule, Trait, analyze }
import ./answers { findings_in, jumps_in }
import ./studies { unclustered, whole_numbers }

fn expect_sound_jump(jump: Jump) {
  expect [jump.value, jump.low, jump.high, jump.corrected, jump.standard_error].all(
    number => number.is_finite()
  )
  expect jump.low <= jump.value <= jump.high and jump.low <= jump.corrected <= jump.high
  expect jump.standard_error >= 0.0
  expect jump.degrees_of_freedom.is_finite() and jump.degrees_of_freedom >= 1.0
  expect 0.0 <= jump.p_value <= 1.0
}

// Looks at every number in a report.
fn expect_sound(report: Report) {
  found = report.estimate
  for line in [found.ineligible_line, found.eligible_line] {
    expect line.level.is_finite() and line.slope.is_finite() and line.width.is_finite()
  }

  for jump in jumps_in(report).filter_map(each => each) { expect_sound_jump(jump) }
  if found.effect is :estimated(size) {
    expect size.value.is_finite() and size.low.is_finite() and size.high.is_finite()
  }

  bunching = report.bunching
  expect bunching.ineligible_density.is_finite() and bunching.eligible_density.is_finite()
  expect bunching.width.is_finite() and 0.0 <= bunching.p_value <= 1.0
  expect report.false_cutoffs.all(check => check.score.is_finite())
  expect not "{report}".contains("NaN")
}

fn ordinary(score_unit: F64, outcome_unit: F64) -> List<Record> {
  whole_numbers(-12, 12).map(x => {
    Record { score: x * score_unit, outcome: x.sin() * outcome_unit, is_treated: x >= 0.0 }
  })
}

// The ordinary records make it likely that there are enough scores to get past the first refusal.
test "any numbers at all are refused or give a finite answer" (
  wild: List<Record>,
  score_unit: F64,
  outcome_unit: F64,
  rule: Rule,
  width: discontinuity.Width?,
  confidence: discontinuity.Confidence,
  cluster_count: u8?,
  reach: discontinuity.Distance,
) {
  // A study in which only some records name a cluster would be refused before its numbers are used.
  var records = ordinary(score_unit, outcome_unit) + unclustered(wild)
  if cluster_count is some(count) {
    for i in 0..records.size { records[i].cluster = i % (Int(count) + 4) }
  }

  echo = Trait { name: "echo", values: records.reversed().map(record => record.outcome) }
  options = Options { width, confidence, leave_out_within: each(none, some(reach)) }
  expect_sound(analyze(records, Cutoff { score: 0.0, rule }, [echo], options) catch _ { return })
}

// Here the study itself is usable, so it's always the checks that meet the wild numbers.
test "any finite trait or false cutoff is untested or gives a finite answer" (
  unit: F64,
  wild: List<(u8, F64?)>,
  false_cutoffs: List<F64>,
  rule: Rule,
  width: discontinuity.Width?,
) {
  records = ordinary(1.0, 1.0)
  var column = Trait { name: "wild", values: records.map(record => record.outcome * unit) }
  for (index, value) in wild { column.values[Int(index) % records.size] = value }
  cutoff = Cutoff { score: 0.0, rule }
  options = Options { width, false_cutoffs }
  if not false_cutoffs.all(score => score.is_finite()) {
    expect analyze(records, cutoff, [column], options) fails :cutoff_not_finite
  } else if column.values.any(value => value is some(number) and not number.is_finite()) {
    expect analyze(records, cutoff, [column], options) fails :trait_not_finite("wild")
  } else {
    expect_sound(analyze(records, cutoff, [column], options))
  }
}

test "units from tiny to vast give a finite answer, with every check run" {
  unit = each(1e-300, 1e-150, 1.0, 1e150, 1e300)
  records = each(ordinary(unit, 1.0), ordinary(1.0, unit), ordinary(unit, unit))
  column = Trait { name: "wave", values: records.map(record => record.outcome.abs()) }
  report = analyze(records, Cutoff { score: 0.0, rule: each(Rule.all) }, [column])
  expect_sound(report)
  expect not findings_in(report).any(finding => finding is :untested(_))
}

test "a slope or a density too large for a float is refused" {
  cutoff = Cutoff { score: 0.0, rule: :at_or_above }
  expect discontinuity.estimate(ordinary(1e-200, 1e200), cutoff) fails :out_of_range
  expect discontinuity.check_bunching(ordinary(1e-310, 1.0), cutoff) fails :out_of_range
}

test "a trait whose jump is too large for a float is untested, and the verdict says so" {
  records = ordinary(1.0, 1.0)
  vast = Trait { name: "vast", values: records.map(record => 1e308.copysign(record.score)) }
  report = analyze(records, Cutoff { score: 0.0, rule: :at_or_above }, [vast])
  expect report.traits[0].finding == :untested(:out_of_range)
  expect report.verdict() == :incomplete
}
