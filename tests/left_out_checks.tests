// Leaving the records nearest the cutoff out of the checks, and out of a whole report.

import discontinuity { Cutoff, Estimate, Options, Record, Rule, Shortage, Trait, Width }
import discontinuity { analyze, check_bunching, check_false_cutoffs, check_traits, estimate }
import random
import ./answers { expect_passed }
import ./studies { drawn_schools, dropped_by_hand, fifty, nudged, one_if, unclustered }
import ./studies { wayward_schools, wobble }

fn flairs() -> Trait {
  Trait { name: "flair", values: List.filled_by(1100, i => wobble(i, 5.0)) }
}

test "a trait that jumps for the nudged records passes without them" {
  whole = analyze(nudged(), fifty, [flairs()], Options { width: 20.0 })
  expect whole.traits[0].finding is :suspicious(_)

  report = analyze(nudged(), fifty, [flairs()], Options { width: 20.0, leave_out_within: 2.0 })
  expect_passed(report.traits[0].finding, [0.0, -3.854, 3.854])
  expect report.false_cutoffs.map(check => check.score) == [23.5, 75.5]
  expect report.bunching == whole.bunching

  var further = analyze(nudged(), fifty, [flairs()], Options { width: 20.0, leave_out_within: 2.5 })
  further.estimate.left_out_within = 2.0
  expect further == report
}

test "a report says how many records were left out, after the windows" {
  report = analyze(nudged(), fifty, [], Options { width: 20.0, leave_out_within: 2.0 })
  expect "{report}".lines()[3..7] == [
    "Ineligible window: width 20, 187 records, 17 distinct scores",
    "Eligible window: width 20, 187 records, 17 distinct scores",
    "Left out: 55 records within 2 of the cutoff",
    "Checks: suspicious",
  ]
}

test "a report says that no record was left out before any warning, and is otherwise the same" {
  records = List.filled_by(1100, i => {
    Record { score: F64(i / 11) + 0.5, outcome: 0.5 * one_if(i / 11 == 50), is_treated: i >= 550 }
  })

  plain = "{analyze(records, fifty, [], Options { width: 20.0 })}"
  expect plain.lines()[5].starts_with("Warning:")
  report = "{analyze(records, fifty, [], Options { width: 20.0, leave_out_within: 0.0 })}"
  var lines = report.lines()
  expect lines.remove(5) == "Left out: 0 records within 0 of the cutoff"
  expect lines == plain.lines()
}

test "a false cutoff goes without the left-out records, and nothing more is left out around it" {
  options = Options { width: 20.0, false_cutoffs: [49.0, 40.0], leave_out_within: 2.0 }
  checks = check_false_cutoffs(nudged(), fifty, options)
  expect checks[0].finding
    == :untested(:too_few_scores(Shortage { side: :eligible, found: 0, needed: 5 }))
  expect_passed(checks[1].finding, [0.0, -2.365, 2.365])
}

test "an honest study of schools passes its checks with the nearest records left out" {
  options = Options { width: 15.0, leave_out_within: 1.0 }
  expect analyze(wayward_schools(), fifty, [], options).verdict() == :passed
}

test "each call refuses a bad record even if it's left out, and its index counts every record" {
  index = each(555, 1000)
  var records = nudged()
  records[index].outcome = F64.nan()
  options = Options { leave_out_within: 2.0 }
  expect estimate(records, fifty, options) fails :outcome_not_finite(index)
  expect check_bunching(records, fifty, options) fails :outcome_not_finite(index)
  expect check_false_cutoffs(records, fifty, options) fails :outcome_not_finite(index)
  expect check_traits(records, [flairs()], fifty, options) fails :outcome_not_finite(index)
  expect analyze(records, fifty, [flairs()], options) fails :outcome_not_finite(index)
}

test "a left-out record has to name its cluster" {
  var records = wayward_schools()
  records[60].cluster = none  // Its score is 50.
  options = Options { leave_out_within: 1.0 }
  expect estimate(records, fifty, options) fails :cluster_missing(60)
  expect check_false_cutoffs(records, fifty, options) fails :cluster_missing(60)
  expect check_traits(records, [], fifty, options) fails :cluster_missing(60)
}

test "a trait has a finite value for each record, even one that's left out" {
  options = Options { leave_out_within: 2.0 }
  var bad = flairs(), short = flairs()
  bad.values[555] = F64.infinity()
  short.values.truncate(1100 - 55)
  expect check_traits(nudged(), [bad], fifty, options) fails :trait_not_finite("flair")
  expect check_traits(nudged(), [short], fifty, options) fails :trait_size_differs("flair")
}

// The outcome, and so the trait, is yes/no or not, apart from one record at the cutoff.
fn drawn_study(seed: Int, has_clusters: Bool, is_yes_no: Bool) -> List<Record> {
  var rng = random.new(seed)
  var records = drawn_schools(edit rng).map(record => {
    outcome = if is_yes_no { one_if(record.outcome > 1.0) } else { record.outcome }
    Record { ..record, outcome }
  })

  records.insert(7, Record { score: 50.0, outcome: 0.5, is_treated: true, cluster: 0 })
  if has_clusters { records } else { unclustered(records) }
}

// It's unknown for some records.
fn echo(records: [Record]) -> Trait {
  values = records.map(record => {
    if record.score.floor() % 7.0 == 0.0 { none } else { some(1.0 - record.outcome) }
  })

  Trait { name: "echo", values }
}

type Reach = u8 where it <= 12

test "the estimate, false cutoffs and traits are what dropping the records by hand gives" (
  seed: Int,
  has_clusters: Bool,
  is_yes_no: Bool,
  reach: Reach,
  rule: Rule,
  width: Width?,
) {
  records = drawn_study(seed, has_clusters, is_yes_no)
  kept = dropped_by_hand(records, F64(reach))
  cutoff = Cutoff { score: 50.0, rule }
  options = Options { width, leave_out_within: F64(reach) }
  var wanted = analyze(kept, cutoff, [echo(kept)], Options { width })
  found = analyze(records, cutoff, [echo(records)], options)

  // The left-out records can show a climb, but then the study has no effect with them either.
  if wanted.estimate.effect is :estimated(_)
      and found.estimate.effect is :withheld(_)
      and estimate(dropped_by_hand(records, 0.0), cutoff, Options { width }).effect
        is :withheld(_) {
    wanted.estimate.effect = :withheld(:smooth_treatment_change)
  }

  expect found.estimate.left_out_count == records.size - kept.size
  expect Estimate { ..found.estimate, left_out_count: 0, left_out_within: none } == wanted.estimate
  expect (found.false_cutoffs, found.traits) == (wanted.false_cutoffs, wanted.traits)
}

type Finite = F64 where it.is_finite()

test "a left-out record's outcome and trait change nothing" (
  seed: Int,
  has_clusters: Bool,
  is_yes_no: Bool,
  reach: Reach,
  outcome: Finite,
) {
  records = drawn_study(seed, has_clusters, is_yes_no)
  changed = records.map(record => {
    if (record.score - 50.0).abs() <= F64(reach) { Record { ..record, outcome } } else { record }
  })

  options = Options { leave_out_within: F64(reach) }
  wanted = analyze(records, fifty, [echo(records)], options)
  expect analyze(changed, fifty, [echo(changed)], options) == wanted
}
