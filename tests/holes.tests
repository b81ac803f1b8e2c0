// Windows beside a hole in the scores, whether records were left out or the data has none there.

import discontinuity { IntervalWarning, Options, Record, Side, estimate }
import ./studies { coarse_curve, dropped_by_hand, expect_effect, fifty, wobble }

fn few_scores(side: Side) -> IntervalWarning { IntervalWarning { kind: :few_scores, side } }

test "a width that holds five scores past the left-out ones stands, and is warned of" {
  found = estimate(coarse_curve(), fifty, Options { width: 8.0, leave_out_within: 2.0 })
  for line in [found.ineligible_line, found.eligible_line] {
    expect (line.width, line.record_count, line.distinct_scores) == (8.0, 550, 5)
  }

  expect_effect(found, [6.31, 2.716, 6.31])
  expect found.warnings == [few_scores(:ineligible), few_scores(:eligible)]
}

test "a chosen window that the minimum keeps wide is warned of beside a hole" {
  reach = each(1.0, 2.0)
  found = each(
    estimate(coarse_curve(), fifty, Options { leave_out_within: reach }),
    estimate(dropped_by_hand(coarse_curve(), reach), fifty),
  )

  expect found.ineligible_line.distinct_scores == 5 and found.warnings.has(few_scores(:ineligible))
}

test "a width that holds many fine scores stands, however little of it is past the hole" {
  records = List.filled_by(10_000, i => {
    Record { score: F64(i) / 100.0, outcome: wobble(i), is_treated: i >= 5000 }
  })

  found = estimate(records, fifty, Options { width: 11.5, leave_out_within: 10.0 })
  for line in [found.ineligible_line, found.eligible_line] {
    expect (line.width, line.record_count) == (11.5, 149)
  }
}
