// Which problem is reported when a study has several, and which calls answer in spite of one.

import discontinuity { Cutoff, Options, Problem, Record, Shortage, Side, Trait }
import discontinuity { analyze, check_false_cutoffs, check_traits, estimate }
import ./answers { expect_passed }
import ./studies { fifty, marks, numbered, sharp, step, whole_numbers, zero }

fn too_few_scores(side: Side, found: Int) -> Problem {
  :too_few_scores(Shortage { side, found, needed: 5 })
}

test "a study with many faults is refused for each in turn, as they're mended" {
  sound = numbered(marks(47, 69, 1)).map(record => Record { ..record, outcome: 0.0 })
  var records = copy sound
  records[9].score = F64.nan()
  records[5].outcome = F64.infinity()
  records[2].cluster = none
  traits = [Trait { name: "age", values: [18.0] }]
  options = Options { false_cutoffs: [F64.nan()] }

  nowhere = Cutoff { ..fifty, score: F64.nan() }
  expect analyze(records, nowhere, traits, options) fails :cutoff_not_finite
  expect analyze(records, fifty, traits, options) fails :score_not_finite(9)
  records[9] = sound[9]
  expect analyze(records, fifty, traits, options) fails :outcome_not_finite(5)
  records[5] = sound[5]
  expect analyze(records, fifty, traits, options) fails :cluster_missing(2)
  records[2] = sound[2]
  expect analyze(records, fifty, traits, options) fails too_few_scores(:ineligible, 3)

  moved = Cutoff { ..fifty, score: 55.0 }
  expect analyze(records, moved, traits, options) fails :cutoff_not_finite
  expect analyze(records, moved, traits) fails :trait_size_differs("age")
}

test "a side that's too short is refused only by a check that needs it" {
  records = marks(47, 80, 11)
  expect check_false_cutoffs(records, fifty) fails too_few_scores(:ineligible, 3)
  expect check_traits(records, [], fifty).is_empty()

  checks = check_false_cutoffs(records, fifty, Options { width: 10.0, false_cutoffs: [48.5, 65.5] })
  expect checks[0].finding == :untested(too_few_scores(:ineligible, 2))
  expect_passed(checks[1].finding, [0.0, -0.5979, 0.5979])
}

// The ineligible side's curve would hang on its one far record.
fn unfit_below(last: Int) -> List<Record> { sharp([-1e9] + whole_numbers(-4, last), step) }

test "too few eligible scores is reported before an unfit ineligible side only with clusters" {
  expect estimate(unfit_below(2), zero) fails :scores_too_clustered(:ineligible)
  expect estimate(numbered(unfit_below(2)), zero) fails too_few_scores(:eligible, 3)
}

test "an unfit ineligible side is reported before too few eligible clusters" {
  records = numbered(unfit_below(20)).map(record => {
    if record.is_treated { Record { ..record, cluster: -1 } } else { record }
  })

  expect estimate(records, zero) fails :scores_too_clustered(:ineligible)
}
