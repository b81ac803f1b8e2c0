import discontinuity { Cutoff, Options, Record, Rule, Shortage, estimate }
import ../src/significance
import ./studies { noisy_study, sharp, step, whole_numbers, zero }

test "two exact lines are recovered, and the jump is the eligible side less the other" {
  records = sharp(whole_numbers(-20, 20), x => if x >= 0.0 { 8.0 - x } else { 5.0 + 2.0 * x })
  found = estimate(records, zero, Options { width: 15.0 })
  expect found.ineligible_line.level.is_near(5.0, 1e-12)
  expect found.ineligible_line.slope.is_near(2.0, 1e-12)
  expect found.eligible_line.level.is_near(8.0, 1e-12)
  expect found.eligible_line.slope.is_near(-1.0, 1e-12)
  expect (found.ineligible_line.record_count, found.eligible_line.record_count) == (14, 15)
  expect found.outcome_jump.low.is_near(3.0, 1e-7) and found.outcome_jump.high.is_near(3.0, 1e-7)

  mirrored = estimate(records, Cutoff { score: 0.0, rule: :below }, Options { width: 15.0 })
  expect mirrored.eligible_line == found.ineligible_line
  expect mirrored.outcome_jump.value == -found.outcome_jump.value
}

test "a record at the cutoff moves only the line that the rule gives it to" {
  rule = each(Rule.all)
  cutoff = Cutoff { score: 0.0, rule }
  records = sharp(whole_numbers(-20, 20), x => if x == 0.0 { 100.0 } else { 0.0 })
  found = estimate(records, cutoff, Options { width: 15.0 })
  is_eligible = rule is :at_or_above | :at_or_below
  expect (found.eligible_line.level != 0.0) == is_eligible
  expect (found.ineligible_line.level != 0.0) == not is_eligible
}

test "the interval corrects for a curve, and still reaches the lines' jump" {
  records = sharp(whole_numbers(-20, 20), x => step(x) * (3.0 + x * x))
  jump = estimate(records, zero, Options { width: 15.0 }).outcome_jump
  expect jump.corrected.is_near(3.0, 1e-9) and jump.high.is_near(3.0, 1e-6)
  expect jump.value < 0.0 and jump.low == jump.value
}

test "rounding isn't taken for a jump" {
  records = sharp(whole_numbers(-50, 50), x => 0.1 * x + 0.7)
  expect estimate(records, zero, Options { width: 30.0 }).outcome_jump.p_value > 0.99
}

test "a side with too few scores is refused" {
  expect estimate([], zero) fails :too_few_scores(Shortage {
    side: :ineligible,
    found: 0,
    needed: 5,
  })

  records = sharp(whole_numbers(-20, 8), step)
  expect estimate(records, zero, Options { min_distinct_scores: 10 }) fails :too_few_scores(
    Shortage { side: :eligible, found: 9, needed: 10 }
  )
}

test "scores that differ only by rounding are refused" {
  scores = whole_numbers(-20, -1) + List.filled_by(10, i => 1.0 + F64(i) * F64.epsilon())
  expect estimate(sharp(scores, step), zero, Options { width: 5.0 }) fails :too_few_scores(
    Shortage { side: :eligible, found: 1, needed: 5 }
  )
}

test "a side whose curve would hang on a single record is refused" {
  scores = whole_numbers(-20, 3) + [1e9]
  expect estimate(sharp(scores, step), zero) fails :scores_too_clustered(:eligible)
}

test "a jump too large for a float is refused" {
  records = sharp(whole_numbers(-20, 20), x => F64.max_value().copysign(x))
  expect estimate(records, zero, Options { width: 15.0 }) fails :out_of_range
}

// The plain model. It solves the normal equations for a polynomial in the score itself, and returns
// the coefficients.
fn textbook_fit(records: [Record], width: F64, degree: Size) -> List<F64> {
  var rows = List.filled_by(degree + 1, row => {
    List.filled_by(degree + 2, column => records.sum(record => {
      factor = if column > degree { record.outcome } else { record.score.powi(column) }
      max(1.0 - record.score.abs() / width, 0.0) * record.score.powi(row) * factor
    }))
  })

  for pivot in 0..=degree {
    scaled = rows[pivot].map(cell => cell / rows[pivot][pivot])
    rows = rows.map(row => List.filled_by(row.size, i => row[i] - row[pivot] * scaled[i]))
    rows[pivot] = scaled
  }

  rows.map(row => row[degree + 1])
}

// The jackknife: it refits the quadratic without each record in turn.
fn textbook_variance(records: [Record], width: F64) -> F64 {
  level = textbook_fit(records, width, 2)[0]
  List
    .filled_by(records.size, i => {
      (textbook_fit(records[..i] + records[i + 1..], width, 2)[0] - level).powi(2)
    })
    .sum()
}

// A record's weight in the quadratic's level is the level when only its own outcome is 1.
fn textbook_freedom(sides: [List<Record>], width: F64) -> F64 {
  weights = sides.flat_map(records => List.filled_by(records.size, i => {
    var impulse = records.map(record => Record { ..record, outcome: 0.0 })
    impulse[i].outcome = 1.0
    textbook_fit(impulse, width, 2)[0]
  }))

  weights.sum(weight => weight.powi(2)).powi(2) / weights.sum(weight => weight.powi(4))
}

test "the jump and its interval match the textbook formulas" {
  records = noisy_study(each(0..5), 100)
  found = estimate(records, zero, Options { width: 0.7, confidence: 0.9 })
  below = records.filter(record => record.score < 0.0)
  above = records.filter(record => record.score >= 0.0)
  left = textbook_fit(below, 0.7, 1)
  right = textbook_fit(above, 0.7, 1)
  expect found.ineligible_line.slope.is_near(left[1], 1e-9)
  expect found.eligible_line.slope.is_near(right[1], 1e-9)

  value = right[0] - left[0]
  middle = textbook_fit(above, 0.7, 2)[0] - textbook_fit(below, 0.7, 2)[0]
  freedom = textbook_freedom([below, above], 0.7)
  reach = significance.critical_value(0.9, freedom)
    * (textbook_variance(below, 0.7) + textbook_variance(above, 0.7)).sqrt()
  expect found.outcome_jump.value.is_near(value, 1e-9)
  expect found.outcome_jump.low.is_near(min(middle - reach, value), 1e-9)
  expect found.outcome_jump.high.is_near(max(middle + reach, value), 1e-9)
}
