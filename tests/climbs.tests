import discontinuity
import discontinuity { Cutoff, Options, Record, Rule, analyze, estimate }
import random
import ./answers { expect_withheld }
import ./studies { dropped_by_hand, fifty, one_if, percent_of, whole_numbers, wobble }

fn logistic(x: F64) -> F64 { 1.0 / (1.0 + (-x).exp()) }

// Scores 47 to 52 have 22, 32, 44, 56, 68 and 78 treated, of 100 each.
fn committee() -> List<Record> {
  whole_numbers(0, 99).flat_map(score => List.filled_by(100, i => Record {
    score,
    outcome: 0.3 * score + wobble(i, 5.0),
    is_treated: F64(i) < (100.0 * logistic((score - 49.5) / 2.0)).round(),
  }))
}

test "the effect is withheld when treatment climbs smoothly through the cutoff" {
  found = estimate(committee(), fifty)
  expect found.treatment_jump.value.is_near(0.43, 0.005)
  expect found.effect == :withheld(:smooth_treatment_change)
}

test "asking for more distinct scores doesn't make a jump of a smooth climb" {
  expect estimate(committee(), fifty, Options { min_distinct_scores: each(10, 20, 30, 50) }).effect
    is :withheld(_)
}

test "the report's reason for withholding fits the numbers beside it" {
  expect "{analyze(committee(), fifty)}".lines().filter(line => line.contains("treat")) == [
    "Effect of treatment: withheld, since the jump in treated share could be a steep but smooth change",
    "Jump in treated share: 0.4273 (0.06289 to 0.4273)",
  ]
}

// Returns how many in 100 drawn studies are given an effect. `chance_at` is the chance of
// treatment, by how far a score is above the cutoff.
fn percent_given(count: Size, chance_at: fn(F64) -> F64, options: Options = Options {}) -> F64 {
  percent_of(500, rng => {
    records = List.filled_by(count, _ => {
      score = 100.0 * rng.float()
      is_treated = rng.chance(chance_at(score - 50.0))
      Record { score, outcome: 0.3 * score + one_if(is_treated) + 5.0 * rng.normal(), is_treated }
    })

    estimate(records, fifty, options).effect is :estimated(_)
  })
}

test "a guideline with no firm rule seldom gives an effect, with few records or many" {
  set_time_limit(120s)
  expect percent_given(each(200, 1000, 5000), x => logistic(x / 2.0)) <= 8.0
}

test "a guideline with no firm rule seldom gives an effect with 20,000 records" {
  set_time_limit(120s)
  expect percent_given(20_000, x => logistic(x / 2.0)) <= 8.0
}

// Ways for the chance of treatment to change without a jump.
type Curve = steep | falling | partial | off_center | ramp | one_sided

fn Curve.chance_at(self, x: F64) -> F64 {
  match self {
    :steep => logistic(2.0 * x)
    :falling => logistic(-x)
    :partial => 0.2 + 0.6 * logistic(x / 1.5)
    :off_center => logistic(x - 1.0)
    :ramp => (0.4 + 0.1 * x).clamp(0.1, 0.7)
    :one_sided => (0.3 * x).clamp(0.0, 0.9)
  }
}

test "a smooth change of any shape seldom gives an effect" {
  set_time_limit(120s)
  curve = each(Curve.all)
  expect percent_given(4000, x => curve.chance_at(x)) <= 8.0
}

test "a wide window for the outcome doesn't make a jump of a climb" {
  set_time_limit(120s)
  expect percent_given(each(300, 2000), x => logistic(x / 2.0), Options { width: 50.0 }) <= 8.0
}

type Minimum = u8 where 4 <= it <= 40

// Each score has 200 records, of which exactly the expected share is treated.
test "a smooth change without noise gives no effect, whatever the rule and the window" (
  curve: Curve,
  rule: Rule,
  width: discontinuity.Width?,
  minimum: Minimum,
) {
  records = whole_numbers(-40, 40).flat_map(index => List.filled_by(200, i => {
    score = index / 4.0
    Record { score, outcome: F64(i % 7), is_treated: F64(i) + 0.5 < 200.0 * curve.chance_at(score) }
  }))

  options = Options { width, min_distinct_scores: Int(minimum) }
  expect_withheld(estimate(records, Cutoff { score: 0.0, rule }, options))
}

test "a climb over a few whole scores gives no effect, though each has many records" {
  middle = each(49.0, 49.5, 50.0, 51.0)
  records = whole_numbers(35, 64).flat_map(score => List.filled_by(5000, i => {
    Record { score, outcome: F64(i % 7), is_treated: F64(i) < 5000.0 * logistic(score - middle) }
  }))

  expect estimate(records, fifty).effect is :withheld(_)
}

test "a real jump in treatment still gives its effect" {
  set_time_limit(120s)
  expect percent_given(5000, x => if x >= 0.0 { 0.6 } else { 0.2 }) >= 97.0
}

test "a real jump gives its effect when the treated share also slopes or curves" {
  set_time_limit(120s)
  expect percent_given(5000, x => 0.3 + 0.006 * x + 0.4 * one_if(x >= 0.0)) >= 97.0
  expect percent_given(5000, x => 0.3 * logistic(x / 2.0) + 0.7 * one_if(x >= 0.0)) >= 97.0
}

test "a real jump beside a climb gives its effect, whatever the minimum" (minimum: Minimum) {
  records = whole_numbers(0, 99).flat_map(score => List.filled_by(100, i => {
    chance = 0.3 * logistic((score - 49.5) / 2.0) + 0.7 * one_if(score >= 50.0)
    Record { score, outcome: F64(i % 7), is_treated: F64(i) + 0.5 < 100.0 * chance }
  }))

  options = Options { min_distinct_scores: Int(minimum) }
  expect estimate(records, fifty, options).effect is :estimated(_)
}

test "a large jump gives its effect in a small study" {
  expect percent_given(500, x => if x >= 0.0 { 0.95 } else { 0.05 }) >= 95.0
}

test "a real jump gives its effect if the scores are whole, and those at the cutoff are split" {
  rule = each(Rule.at_or_above, Rule.below)
  records = committee().map(record => Record { ..record, is_treated: record.score >= 50.0 })
  split = List.filled_by(100, _ => Record { score: 50.0, outcome: 15.0, is_treated: false })
  expect estimate(records + split, Cutoff { score: 50.0, rule }).effect is :estimated(_)
}

test "a share that falls at the cutoff is judged just as one that rises" {
  var rng = random.new(each(0..20))
  jump = each(0.0, 0.3)
  records = List.filled_by(1000, _ => {
    score = 100.0 * rng.float()
    chance = (1.0 - jump) * logistic((score - 50.0) / 3.0) + jump * one_if(score >= 50.0)
    Record { score, outcome: rng.normal(), is_treated: rng.chance(chance) }
  })

  rising = estimate(records, fifty).effect
  falling = estimate(
    records.map(record => Record { ..record, is_treated: not record.is_treated }),
    fifty,
  ).effect
  match rising {
    :estimated(size) =>
      expect falling is :estimated(other) and other.value.is_near(-size.value, 1e-9)
    :withheld(_) => expect falling == rising
  }
}

test "one record that breaks the rule, wherever it is, doesn't cost a real jump its effect" {
  count = each(500, 5000, 50_000)
  breaker = count / 2 + each(-100, -3, -1, 0, 1, 10)
  records = List.filled_by(count, i => {
    is_treated = (i >= count / 2) != (i == breaker)
    Record { score: 100.0 * F64(i) / F64(count), outcome: F64(i % 7), is_treated }
  })

  expect estimate(records, fifty).effect is :estimated(_)
}

test "leaving out the records that a climb is among doesn't make a jump of it" {
  reach = each(5.0, 12.0)
  by_hand = estimate(dropped_by_hand(committee(), reach), fifty, Options { width: 30.0 })
  expect by_hand.effect is :estimated(_)

  found = estimate(committee(), fifty, Options { width: 30.0, leave_out_within: reach })
  expect found.effect == :withheld(:smooth_treatment_change)
  expect (found.outcome_jump, found.treatment_jump)
    == (by_hand.outcome_jump, by_hand.treatment_jump)
}

test "a smooth change of any shape seldom gives an effect when its middle is left out" {
  set_time_limit(120s)
  curve = each(Curve.all)
  options = Options { leave_out_within: each(2.0, 5.0) }
  expect percent_given(2000, x => curve.chance_at(x), options) <= 8.0
}

test "a real jump still gives its effect when the nearest records are left out" {
  set_time_limit(120s)
  options = Options { width: 30.0, leave_out_within: 2.0 }
  expect percent_given(2000, x => if x >= 0.0 { 0.9 } else { 0.1 }, options) >= 97.0
}

test "those who are left out at the cutoff itself can't cost a firm rule its effect" (
  are_treated: [Bool; 11],
  rule: Rule,
) {
  records = whole_numbers(30, 70).flat_map(score => List.filled_by(11, i => {
    is_treated = if score == 50.0 { are_treated[i] } else { score > 50.0 }
    Record { score, outcome: F64(i % 7), is_treated }
  }))

  options = Options { leave_out_within: each(0.0, 2.0) }
  expect estimate(records, Cutoff { score: 50.0, rule }, options).effect is :estimated(_)
}
