// Ways to read and check the package's answers, for the other tests.

import discontinuity { Estimate, Finding, IntervalWarning, Jump, Report, Side }

// Compares numbers as a report's four digits would.
pub fn expect_digits(found: [F64], wanted: [F64]) {
  for i, number in wanted { expect found[i].is_near(number, 5e-4 * number.abs() + 1e-9) }
}

pub fn expect_effect(found: Estimate, wanted: [F64]) {
  :estimated(size) = found.effect else panic("the effect was withheld")
  expect_digits([size.value, size.low, size.high], wanted)
}

// Expects no effect, and a reason that fits the treated share's jump under the default options.
pub fn expect_withheld(found: Estimate) {
  jump = found.treatment_jump
  expect found.effect is :withheld(reason) and match reason {
    :small_treatment_jump => jump.value.abs() < 0.05
    :uncertain_treatment_jump => jump.low <= 0.0 <= jump.high
    :smooth_treatment_change => jump.value.abs() >= 0.05 and not (jump.low <= 0.0 <= jump.high)
  }
}

pub fn few_outcomes(side: Side) -> IntervalWarning { IntervalWarning { kind: :few_outcomes, side } }

pub fn few_scores(side: Side) -> IntervalWarning { IntervalWarning { kind: :few_scores, side } }

pub fn few_clusters(side: Side) -> IntervalWarning { IntervalWarning { kind: :few_clusters, side } }

// The false cutoffs' findings, and then the traits'.
pub fn findings_in(report: Report) -> List<Finding> {
  report.false_cutoffs.map(check => check.finding) + report.traits.map(check => check.finding)
}

// The jumps in the outcome and the treated share, and then each finding's, or none if it's
// untested.
pub fn jumps_in(report: Report) -> List<Jump?> {
  var jumps: List<Jump?> = [report.estimate.outcome_jump, report.estimate.treatment_jump]
  for finding in findings_in(report) {
    jumps.push(if finding is :passed(jump) | :suspicious(jump) { jump } else { none })
  }

  jumps
}

// The finding has to have been tested.
pub fn jump_of(finding: Finding) -> Jump {
  match finding {
    :passed(jump) | :suspicious(jump) => jump
    :untested(problem) => panic("untested, since {problem}")
  }
}

// The finding has to have passed, with this jump and interval.
pub fn expect_passed(finding: Finding, wanted: [F64]) {
  :passed(jump) = finding else panic("it didn't pass")
  expect_digits([jump.value, jump.low, jump.high], wanted)
}
