import discontinuity
import discontinuity { Cutoff, EffectSize, Estimate, Options, Record, Rule, estimate }
import random
import ./studies { noisy_study, uniform_scores, whole_numbers, zero }

// The treatment adds 2. Keen people are likelier to take it, and do better anyway.
fn fuzzy_study(seed: Int, count: Size, share_below: F64, share_above: F64) -> List<Record> {
  var rng = random.new(seed)
  scores = uniform_scores(edit rng, count)
  scores.map(score => {
    keenness = rng.float()
    is_treated = 1.0 - keenness < (if score >= 0.0 { share_above } else { share_below })
    gain = if is_treated { 2.0 } else { 0.0 }
    Record { score, outcome: score + 3.0 * keenness + gain + 0.3 * rng.normal(), is_treated }
  })
}

// At each score, exactly this many of 100 records are treated.
fn exact_shares(percent_at: fn(F64) -> F64) -> List<Record> {
  whole_numbers(-10, 9).flat_map(score => List.filled_by(1000, i => {
    is_treated = F64(i % 100) < percent_at(score)
    Record { score, outcome: if is_treated { 2.0 } else { 0.0 }, is_treated }
  }))
}

fn size_of(found: Estimate) -> EffectSize {
  :estimated(size) = found.effect else panic("the effect was withheld")
  size
}

test "when everyone follows the rule, the effect is the outcome's jump" {
  found = estimate(noisy_study(1, 500), zero)
  expect (found.treatment_jump.low, found.treatment_jump.high) == (1.0, 1.0)
  expect size_of(found).value == found.outcome_jump.value
  expect size_of(found).low.is_near(found.outcome_jump.low, 1e-12)
  expect size_of(found).high.is_near(found.outcome_jump.high, 1e-12)
}

// The proof of this only covers the calls that answer, so here no refusal is accepted.
test "when everyone follows the rule, a study with enough scores gets its effect" (
  added: List<(i8, i16)>,
  rule: Rule,
  width: discontinuity.Width?,
  min_treatment_jump: discontinuity.MinTreatmentJump,
) {
  cutoff = Cutoff { score: 0.0, rule }
  points = whole_numbers(-5, 5).map(score => (score, score.sin()))
    + added.map(((score, outcome)) => (F64(score), F64(outcome)))
  records = points.map(((score, outcome)) => {
    Record { score, outcome, is_treated: cutoff.side_of(score) == :eligible }
  })

  found = estimate(records, cutoff, Options { width, min_treatment_jump })
  expect size_of(found).value == found.outcome_jump.value
}

test "when half follow the rule, the effect is twice the jump" {
  found = estimate(exact_shares(x => if x >= 0.0 { 70.0 } else { 20.0 }), zero)
  expect found.treatment_jump.value.is_near(0.5, 1e-9)
  expect found.outcome_jump.value.is_near(1.0, 1e-9)
  expect size_of(found).low.is_near(2.0, 1e-9) and size_of(found).high.is_near(2.0, 1e-9)
}

test "the effect is withheld when everyone or nobody is treated, but the jump is still given" {
  is_treated = each(false, true)
  found = estimate(noisy_study(1, 500).map(record => Record { ..record, is_treated }), zero)
  expect found.effect == :withheld(:small_treatment_jump)
  expect found.outcome_jump.low < 2.0 < found.outcome_jump.high
}

test "a small change in treatment is withheld however certain it is, unless the caller allows it" {
  records = exact_shares(x => if x >= 0.0 { 4.0 } else { 0.0 })
  found = estimate(records, zero)
  expect found.treatment_jump.low > 0.0
  expect found.effect == :withheld(:small_treatment_jump)
  expect size_of(estimate(records, zero, Options { min_treatment_jump: 0.03 })).value
    .is_near(2.0, 1e-9)
}

test "a change in treatment that could be chance is withheld" {
  records = whole_numbers(-10, 9).map(score => {
    Record { score, outcome: 1.0, is_treated: [-9.0, -4.0, -2.0, 0.0, 2.0, 3.0, 7.0].has(score) }
  })

  found = estimate(records, zero)
  expect found.treatment_jump.value > 0.2
  expect found.effect == :withheld(:uncertain_treatment_jump)
}

test "a smooth curve in the treated share isn't taken for a jump" {
  records = exact_shares(x => if x >= 0.0 { x * x } else { 0.0 })
  found = estimate(records, zero, Options { width: 10.0 })
  expect found.treatment_jump.value.abs() > 0.05
  expect found.effect is :withheld(_)
}

test "the effect is the same if the rule is declared the other way round" {
  records = fuzzy_study(4, 3000, 0.1, 0.8)
  plain = size_of(estimate(records, zero))
  mirrored = size_of(estimate(records, Cutoff { score: 0.0, rule: :below }))
  expect mirrored.value == plain.value
  expect mirrored.low.is_near(plain.low, 1e-12) and mirrored.high.is_near(plain.high, 1e-12)
}

test "taking away either end of the effect's interval leaves a jump that's just significant" {
  records = fuzzy_study(each(0..3), 2000, 0.2, 0.7)
  options = Options { width: 0.8 }
  size = size_of(estimate(records, zero, options))
  effect = each(size.low, size.high)
  remainders = records.map(record => {
    Record { ..record, outcome: record.outcome - (if record.is_treated { effect } else { 0.0 }) }
  })

  expect estimate(remainders, zero, options).outcome_jump.p_value.is_near(0.05, 1e-9)
}

test "about 95 of 100 intervals hold the true effect" {
  set_time_limit(120s)
  var hits = 0
  for seed in 0..300 {
    found = estimate(fuzzy_study(seed, 2000, 0.05, 0.9), zero)
    if found.effect is :estimated(size) and size.low <= 2.0 <= size.high { hits += 1 }
  }

  expect 273 <= hits <= 295
}

test "when the rule changes nobody's treatment, an effect is seldom given" {
  given = List
    .filled_by(300, seed => estimate(fuzzy_study(seed, 500, 0.4, 0.4), zero))
    .count(found => found.effect is :estimated(_))

  expect given <= 27
}
