// Smooth scores that aren't a plain bell, with and without gaming.

import discontinuity { Cutoff, check_bunching }
import ./studies { sharp, step, whole_numbers }

fn looks_bunched(scores: [F64], cutoff: F64) -> Bool {
  check_bunching(sharp(scores, step), Cutoff { score: cutoff, rule: :at_or_above }).is_suspicious
}

// The scores at the quantiles (k + 0.5) / count of a normal distribution.
fn bell(count: Size, mean: F64, deviation: F64) -> List<F64> {
  // This is Newton's method, from the last quantile.
  var z = 0.0
  lower = List.filled_by(count / 2, k => {
    wanted = (F64(count / 2 - k) - 0.5) / F64(count)
    for _ in 0..5 {
      z -= (0.5 * (-z / 2.0.sqrt()).erfc() - wanted) * 2.5066282746 * (z * z / 2.0).exp()
    }

    z
  })

  (lower + List.filled(count % 2, 0.0) + lower.map(each => -each))
    .map(each => mean + deviation * each)
    .sorted()
}

expect bell(20, 0.0, 1.0)[19].is_near(1.959964, 1e-6)

test "a bell of whole marks with longish tails passes, until some of them are nudged" {
  var marks = whole_numbers(0, 100).flat_map(mark => {
    e = (-(mark - 50.0).abs() / 5.0).exp()
    List.filled((4000.0 * e / (1.0 + e).powi(2)).round().to_int_clamped(0, 1000), mark)
  })

  expect not looks_bunched(marks, 55.0)

  first = marks.partition_point(mark => mark < 54.0)
  for i in first..first + 86 { marks[i] = 55.0 }
  expect looks_bunched(marks, 55.0)
}

test "fine scores from a narrow group and a wide one pass, until some of them are nudged" {
  var scores = (bell(600, 50.0, 1.0) + bell(1400, 50.0, 20.0)).sorted()
  expect not looks_bunched(scores, 51.0)

  end = scores.partition_point(score => score < 51.0)
  for i in end - 40..end { scores[i] = 102.0 - scores[i] }
  expect looks_bunched(scores, 51.0)
}

test "a cutoff between two humps passes" {
  expect not looks_bunched(bell(10_000, 30.0, 5.0) + bell(10_000, 70.0, 5.0), 45.0)
}
