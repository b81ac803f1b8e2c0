// Leaving the records nearest the cutoff out of the estimate.

import discontinuity { Cutoff, Distance, Options, Record, Rule, Shortage }
import discontinuity { check_bunching, estimate }
import ./answers { expect_digits, expect_effect }
import ./studies { dropped_by_hand, fifty, nudged, one_if, sharp, step, wayward_schools }
import ./studies { whole_numbers, wobble, zero }

test "leaving out the nudged records takes their bias out of the effect" {
  (reach, count, effect) = each<(Distance?, Int, [F64; 3])>(
    (none, 0, [5.45, 4.977, 8.631]),
    (0.0, 21, [4.963, 3.844, 8.276]),
    (1.5, 38, [4.544, 2.397, 8.371]),
    (2.0, 55, [4.0, 0.1458, 7.854]),
    (2.5, 55, [4.0, 0.1458, 7.854]),
  )

  found = estimate(nudged(), fifty, Options { width: 20.0, leave_out_within: reach })
  expect (found.left_out_count, found.left_out_within) == (count, reach)
  expect_effect(found, effect)
}

test "a given width is measured from the cutoff, though the nearest records are left out" {
  found = estimate(nudged(), fifty, Options { width: 20.0, leave_out_within: 2.0 })
  for line in [found.ineligible_line, found.eligible_line] {
    expect (line.width, line.record_count, line.distinct_scores) == (20.0, 187, 17)
  }
}

test "a width is chosen from the records that are kept" {
  found = estimate(nudged(), fifty, Options { leave_out_within: 2.0 })
  expect_digits([found.ineligible_line.width, found.eligible_line.width], [16.97, 16.47])
  expect (found.ineligible_line.record_count, found.eligible_line.record_count) == (154, 154)
  expect_effect(found, [4.0, -0.8446, 8.845])
}

test "a distance that leaves a side too few scores is refused" {
  expect estimate(nudged(), fifty, Options { leave_out_within: 45.0 }) fails :too_few_scores(
    Shortage { side: :eligible, found: 4, needed: 5 }
  )

  vast = Options { leave_out_within: F64.max_value() }
  expect estimate(nudged(), fifty, vast) fails :too_few_scores(Shortage {
    side: :ineligible,
    found: 0,
    needed: 5,
  })
}

test "a distance to leave out isn't negative, a NaN or an infinity" {
  expect Distance.of(each(-1.0, -1e-300, F64.nan(), F64.infinity(), -F64.infinity())) is none
  expect Distance.of(0.0) is not none
}

test "a record that's past the distance only by rounding is left out" {
  records = List.filled_by(71 * 11, i => {
    score = F64(i / 11) / 10.0
    Record {
      score,
      outcome: score + wobble(i, 5.0) + 4.0 * one_if(score < 3.5),
      is_treated: score < 3.5,
    }
  })

  options = Options { width: 1.95, leave_out_within: 0.1 }
  found = estimate(records, Cutoff { score: 3.5, rule: :below }, options)
  expect found.left_out_count == 33
  expect (found.ineligible_line.record_count, found.eligible_line.record_count) == (198, 198)
  expect_effect(found, [4.0, 0.9822, 7.018])
}

type Steps = u8 where it <= 20

test "as many tenths are left out on each side, wherever the scores' origin is put" (
  origin: i16,
  steps: Steps,
  is_centered: Bool,
  rule: Rule,
) {
  middle = F64(origin) / 10.0
  shift = if is_centered { middle } else { 0.0 }
  records = sharp(whole_numbers(-30, 30).map(k => (F64(origin) + k) * 0.1 - shift), x => x.sin())
  options = Options { leave_out_within: F64(steps) / 10.0 }
  found = estimate(records, Cutoff { score: middle - shift, rule }, options)
  expect found.left_out_count == 2 * Int(steps) + 1
}

test "a record just past the distance is kept, however vast the other side's scores are" {
  records = sharp(whole_numbers(-10, -1).map(k => 1e12 * k) + whole_numbers(1, 10), step)
  expect estimate(records, zero, Options { leave_out_within: 1.0 }).left_out_count == 1
  expect estimate(records, zero, Options { leave_out_within: 0.99999999 }).left_out_count == 0
}

test "a score whose distance is too large for a float is refused, and not left out" {
  records = sharp(whole_numbers(-10, 10).map(k => -1e308 + 1e300 * k) + [1e308], step)
  cutoff = Cutoff { score: -1e308, rule: :above }
  expect estimate(records, cutoff, Options { leave_out_within: 0.0 }) fails :out_of_range
}

test "records are left out of clusters, and of the treated share" {
  found = estimate(wayward_schools(), fifty, Options { width: 15.0, leave_out_within: 1.0 })
  expect found.left_out_count == 36
  share = found.treatment_jump
  expect_digits([share.value, share.low, share.high], [0.6667, 0.3432, 0.9901])
  expect_effect(found, [3.112, -13.17, 8.654])
  for line in [found.ineligible_line, found.eligible_line] {
    expect (line.record_count, line.cluster_count) == (156, 12)
  }
}

test "whether the outcome is yes/no is decided without the left-out records" {
  records = sharp(List.filled_by(1100, i => F64(i / 11 - 50)), x => 0.5 * one_if(x == 0.0))
  found = estimate(records, zero, Options { width: 20.0, leave_out_within: 0.0 })
  expect_effect(found, [0.0, -0.09396, 0.09396])
  expect found.warnings.is_empty()
}

test "the check for bunching sees every record, whatever is left out" (reach: Distance?) {
  found = check_bunching(nudged(), fifty, Options { leave_out_within: reach })
  expect found == check_bunching(nudged(), fifty)
}

test "leaving records out keeps the verdict on bunching right, and dropping them by hand doesn't" {
  gamed = check_bunching(nudged(), fifty, Options { leave_out_within: each(0.0, 2.0, 45.0) })
  expect gamed.is_suspicious and gamed.p_value.to_fixed(3) == "0.017"
  expect_digits([gamed.ineligible_density, gamed.eligible_density], [8.228, 14.02])
  expect not check_bunching(dropped_by_hand(nudged(), 0.0), fifty).is_suspicious

  honest = wayward_schools()
  expect not check_bunching(honest, fifty, Options { leave_out_within: 1.0 }).is_suspicious
  expect check_bunching(dropped_by_hand(honest, 1.0), fifty).is_suspicious
}
