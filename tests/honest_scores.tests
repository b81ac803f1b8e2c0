// Smooth scores that aren't a plain bell, with and without gaming.

import discontinuity { Bunching, Cutoff, check_bunching }
import random
import ./answers { expect_digits }
import ./studies { fifty, numbered, percent_of, sharp, step, whole_numbers }

fn looks_bunched(scores: [F64], cutoff: F64) -> Bool {
  check_bunching(sharp(scores, step), Cutoff { score: cutoff, rule: :at_or_above }).is_suspicious
}

// The scores at the quantiles (k + 0.5) / count of a normal distribution.
fn bell(count: Size, mean: F64, deviation: F64) -> List<F64> {
  // This is Newton's method, from the last quantile.
  var z = 0.0
  lower = List.filled_by(count / 2, k => {
    wanted = (F64(count / 2 - k) - 0.5) / F64(count)
    for _ in 0..5 {
      z -= (0.5 * (-z / 2.0.sqrt()).erfc() - wanted) * 2.5066282746 * (z * z / 2.0).exp()
    }

    z
  })

  (lower + List.filled(count % 2, 0.0) + lower.map(each => -each))
    .map(each => mean + deviation * each)
    .sorted()
}

expect bell(20, 0.0, 1.0)[19].is_near(1.959964, 1e-6)

fn long_tailed_marks() -> List<F64> {
  whole_numbers(0, 100).flat_map(mark => {
    e = (-(mark - 50.0).abs() / 5.0).exp()
    List.filled((4000.0 * e / (1.0 + e).powi(2)).round().to_int_clamped(0, 1000), mark)
  })
}

fn narrow_and_wide() -> List<F64> { (bell(600, 50.0, 1.0) + bell(1400, 50.0, 20.0)).sorted() }

fn expect_numbers(found: Bunching, width: F64, densities: [F64; 2], p_value: Str) {
  expect_digits([found.width], [width])
  expect_digits([found.ineligible_density, found.eligible_density], densities)
  expect found.p_value.to_fixed(3) == p_value
}

test "a bell of whole marks with longish tails narrows the check to the minimum" {
  found = check_bunching(sharp(long_tailed_marks(), step), Cutoff { ..fifty, score: 55.0 })
  expect_numbers(found, 5.5, [819.4, 824.3], "0.936")
}

test "a narrow peak narrows the check, and just as far if each record is a cluster of copies" {
  records = sharp(narrow_and_wide(), step)
  cutoff = Cutoff { ..fifty, score: 51.0 }
  expect_numbers(check_bunching(records, cutoff), 1.067, [179.4, 168.5], "0.782")

  copies = numbered(records).repeat(3)
  expect_numbers(check_bunching(copies, cutoff), 1.067, [538.2, 505.4], "0.782")
}

test "a bell of whole marks with longish tails passes, until some of them are nudged" {
  var marks = long_tailed_marks()
  expect not looks_bunched(marks, 55.0)

  first = marks.partition_point(mark => mark < 54.0)
  for i in first..first + 86 { marks[i] = 55.0 }
  expect looks_bunched(marks, 55.0)
}

test "fine scores from a narrow group and a wide one pass, until some of them are nudged" {
  var scores = narrow_and_wide()
  expect not looks_bunched(scores, 51.0)

  end = scores.partition_point(score => score < 51.0)
  for i in end - 40..end { scores[i] = 102.0 - scores[i] }
  expect looks_bunched(scores, 51.0)
}

test "a cutoff between two humps passes" {
  expect not looks_bunched(bell(10_000, 30.0, 5.0) + bell(10_000, 70.0, 5.0), 45.0)
}

test "whole scores pass, though their bends cancel out at twice the usual width" {
  scores = each(
    bell(2000, 0.0, 22.0) + bell(2600, -12.25, 4.0) + bell(1000, 0.0, 29.0),
    bell(2000, 0.0, 20.0) + bell(2900, 7.0, 4.0) + bell(4900, -1.0, 32.0),
  )

  expect not looks_bunched(scores.map(score => score.round()), 0.0)
}

type Deviation = u8 where 4 <= it <= 40
type Hundreds = u8 where 10 <= it <= 50

// Its mean is within 32 of the cutoff.
data Group { hundreds: Hundreds, quarters_off: i8, deviation: Deviation }

// No group is narrow enough for README.md's limit. One is always at the cutoff, to give it records.
test "no mix of bells looks bunched without noise, whether its scores are whole or fine" (
  groups: [Group; 2],
  deviation: Deviation,
  is_whole: Bool,
) {
  scores = bell(2000, 0.0, F64(deviation)) + groups.flat_map(group => {
    bell(100 * Int(group.hundreds), F64(group.quarters_off) / 4.0, F64(group.deviation))
  })

  expect not looks_bunched(if is_whole { scores.map(score => score.round()) } else { scores }, 0.0)
}

// Returns how many in 100 drawn studies look bunched.
fn percent_flagged(count: Size, cutoff: F64, draw: fn(edit random.Rng) -> F64) -> F64 {
  percent_of(400, rng => looks_bunched(List.filled_by(count, _ => draw(edit rng)), cutoff))
}

table Shape    | count: Size | cutoff: F64 {
  long_tails   | 20_000      | 55.0
  two_groups   | 2000        | 51.0
  two_humps    | 20_000      | 45.0
  a_wide_tenth | 5000        | 55.0
}

test "honest scores with long tails, a peak or a valley raise about 5 false alarms in 100" {
  set_time_limit(120s)
  shape = each(Shape.all)
  alarms = percent_flagged(shape.count, shape.cutoff, rng => match shape {
    :long_tails => (50.0 + 5.0 * (1.0 / rng.float() - 1.0).ln()).round().clamp(0.0, 100.0)
    :two_groups => 50.0 + (if rng.chance(0.3) { 1.0 } else { 20.0 }) * rng.normal()
    :two_humps => (if rng.chance(0.5) { 30.0 } else { 70.0 }) + 5.0 * rng.normal()
    :a_wide_tenth => (50.0 + (if rng.chance(0.1) { 40.0 } else { 10.0 }) * rng.normal()).round()
  })

  expect 2.0 <= alarms <= 10.0
}

test "a fifth of the near misses being nudged is still found, in whole scores and in fine" {
  set_time_limit(120s)
  whole = percent_flagged(5000, 70.0, rng => {
    score = (65.0 + 12.0 * rng.normal()).round()
    if 68.0 <= score < 70.0 and rng.chance(0.2) { 70.0 } else { score }
  })

  fine = percent_flagged(5000, 70.0, rng => {
    score = 65.0 + 12.0 * rng.normal()
    if 68.0 <= score < 70.0 and rng.chance(0.2) { 70.0 + 2.0 * rng.float() } else { score }
  })

  expect whole >= 98.0 and fine >= 93.0
}

test "so is gaming that lands past the first whole score, which a quadratic would miss" {
  found = percent_flagged(4000, 70.0, rng => {
    score = (65.0 + 12.0 * rng.normal()).round()
    if 67.0 <= score < 70.0 and rng.chance(0.3) { 140.0 - score } else { score }
  })

  expect found >= 93.0
}
