// The same study, with its scores in another unit.

import discontinuity { Cutoff, IntervalWarning, Options, Record, Side, estimate }
import ./studies { coarse_curve, expect_effect, one_if, wobble }

fn divided(records: [Record], divisor: F64) -> List<Record> {
  records.map(record => Record { ..record, score: record.score / divisor })
}

test "scores in tenths get the counts and the warning that whole ones do" {
  divisor = each(1.0, 10.0)
  cutoff = Cutoff { score: 50.0 / divisor, rule: :at_or_above }
  found = estimate(divided(coarse_curve(), divisor), cutoff)
  line = found.ineligible_line
  expect line.width.is_near(6.0 / divisor, 1e-12)
  expect (line.record_count, line.distinct_scores) == (550, 5)
  expect_effect(found, [2.898, 0.7775, 2.898])
  expect found.warnings == [IntervalWarning { kind: :few_scores, side: :ineligible }]
}

test "a cluster that's only on the window's edge isn't counted, in tenths either" {
  var records = List<Record>()
  for school in 0..10 {
    for mark in 30..70 {
      if school == 9 and (mark - 50).abs() < 8 { continue }
      (score, is_treated) = (F64(mark), mark >= 50)
      outcome = 0.3 * score + wobble(mark + 3 * school * school) + 4.0 * one_if(is_treated)
      records.push(Record { score, outcome, is_treated, cluster: school })
    }
  }

  divisor = each(1.0, 10.0)
  cutoff = Cutoff { score: 50.0 / divisor, rule: :at_or_above }
  found = estimate(divided(records, divisor), cutoff, Options { width: 8.0 / divisor })
  expect_effect(found, [3.731, 2.494, 4.571])
  expect (found.ineligible_line.record_count, found.eligible_line.record_count) == (63, 72)
  expect (found.ineligible_line.cluster_count, found.eligible_line.cluster_count) == (9, 9)
  expect found.warnings == Side.all.map(side => IntervalWarning { kind: :few_clusters, side })
}
