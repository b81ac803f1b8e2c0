import discontinuity { Cutoff, Options, Record, Rule, Shortage, estimate }
import ./studies { sharp, step, whole_numbers, zero }

test "two exact lines are recovered, and the jump is the eligible side less the other" {
  records = sharp(whole_numbers(-20, 20), x => if x >= 0.0 { 8.0 - x } else { 5.0 + 2.0 * x })
  found = estimate(records, zero, Options { width: 15.0 })
  expect found.ineligible_line.level.is_near(5.0, 1e-12)
  expect found.ineligible_line.slope.is_near(2.0, 1e-12)
  expect found.eligible_line.level.is_near(8.0, 1e-12)
  expect found.eligible_line.slope.is_near(-1.0, 1e-12)
  expect (found.ineligible_line.record_count, found.eligible_line.record_count) == (14, 15)
  expect found.outcome_jump.low.is_near(3.0, 1e-7) and found.outcome_jump.high.is_near(3.0, 1e-7)

  mirrored = estimate(records, Cutoff { score: 0.0, rule: :below }, Options { width: 15.0 })
  expect mirrored.eligible_line == found.ineligible_line
  expect mirrored.outcome_jump.value == -found.outcome_jump.value
}

test "a record at the cutoff moves only the line that the rule gives it to" {
  rule = each(Rule.all)
  cutoff = Cutoff { score: 0.0, rule }
  records = sharp(whole_numbers(-20, 20), x => if x == 0.0 { 100.0 } else { 0.0 })
  found = estimate(records, cutoff, Options { width: 15.0 })
  is_eligible = rule is :at_or_above | :at_or_below
  expect (found.eligible_line.level != 0.0) == is_eligible
  expect (found.ineligible_line.level != 0.0) == not is_eligible
}

test "the interval corrects for a curve, and still reaches the lines' jump" {
  records = sharp(whole_numbers(-20, 20), x => step(x) * (3.0 + x * x))
  jump = estimate(records, zero, Options { width: 15.0 }).outcome_jump
  expect jump.corrected.is_near(3.0, 1e-9) and jump.high.is_near(3.0, 1e-6)
  expect jump.value < 0.0 and jump.low == jump.value
}

test "rounding isn't taken for a jump" {
  records = sharp(whole_numbers(-50, 50), x => 0.1 * x + 0.7)
  expect estimate(records, zero, Options { width: 30.0 }).outcome_jump.p_value > 0.99
}

test "a side with too few scores is refused" {
  expect estimate([], zero) fails :too_few_scores(Shortage {
    side: :ineligible,
    found: 0,
    needed: 5,
  })

  records = sharp(whole_numbers(-20, 8), step)
  expect estimate(records, zero, Options { min_distinct_scores: 10 }) fails :too_few_scores(
    Shortage { side: :eligible, found: 9, needed: 10 }
  )
}

test "scores that differ only by rounding are refused" {
  scores = whole_numbers(-20, -1) + List.filled_by(10, i => 1.0 + F64(i) * F64.epsilon())
  expect estimate(sharp(scores, step), zero, Options { width: 5.0 }) fails :too_few_scores(
    Shortage { side: :eligible, found: 1, needed: 5 }
  )
}

test "a side whose curve would hang on a single record is refused" {
  scores = whole_numbers(-20, 3) + [1e9]
  expect estimate(sharp(scores, step), zero) fails :scores_too_clustered(:eligible)
}

test "a jump too large for a float is refused" {
  records = sharp(whole_numbers(-20, 20), x => F64.max_value().copysign(x))
  expect estimate(records, zero, Options { width: 15.0 }) fails :out_of_range
}
