import ./design { records_on }

const zero = Cutoff { score: 0.0, rule: :at_or_above }

fn records_at(scores: [F64]) -> List<Record> {
  scores.map(score => Record { score, outcome: 0.0, is_treated: false })
}

test "a window holds the minimum of distinct scores, or the side doesn't have that many" (
  scores: List<i8>,
  threshold: i8,
  rule: design.Rule,
  side: Side,
  width: F64,
) {
  cutoff = Cutoff { score: F64(threshold), rule }
  available = Set.of(scores.filter(score => cutoff.side_of(F64(score)) == side)).size
  records = records_at(scores.map(score => F64(score)))
  if available < 4 {
    expect Sample.new(side, records_on(side, records, cutoff), cutoff, 4) fails :too_few_scores(
      Shortage { side, found: available, needed: 4 }
    )

    return
  }

  window = Sample.new(side, records_on(side, records, cutoff), cutoff, 4).window(width)
  expect window.distinct_scores >= 4
  expect window.distinct_scores == Set.of(window.records.map(record => record.score.bits())).size
  expect window.records.all(record => cutoff.side_of(record.score) == side)
  expect window.positions.all(position => 0.0 <= position < 1.0)
}

test "many records with one score count as one" {
  records = records_at(List.filled(500, 0.0) + [-0.0, 1.0, 2.0, 4.0, 6.0])
  window = Sample.new(:eligible, records, zero, 4).window(0.5)
  expect (window.width, window.distinct_scores, window.records.size) == (5.0, 4, 504)
}

test "a record on the edge is outside the window" {
  sample = Sample.new(:ineligible, records_at([-6.0, -1.0, -4.0, -2.0, -3.0, -5.5]), zero, 4)
  expect sample.window(6.0).records.map(record => record.score) == [-1.0, -4.0, -2.0, -3.0, -5.5]
}

test "distances that a float can't hold a window around are refused" {
  records = records_at(List.filled_by(10, i => F64(i) * (F64.max_value() / 10.0)))
  expect Sample.new(:eligible, records, zero, 10) fails :out_of_range
}

test "even the smallest floats leave room for the window's edge" {
  records = records_at(List.filled_by(10, i => F64.from_bits(u64(i))))
  minimum = each(4..=10)
  expect Sample.new(:eligible, records, zero, minimum).window(0.0).distinct_scores == minimum
}

// A distance is rounded, and scores that it can't tell apart are no use to a fit.
test "scores at the same distance from the cutoff aren't distinct" {
  far = Cutoff { score: -1e30, rule: :above }
  expect Sample.new(:eligible, records_at([1.0, 2.0, 3.0, 4.0]), far, 4) fails :too_few_scores(_)
}
