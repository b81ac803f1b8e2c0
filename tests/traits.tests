import discontinuity
import discontinuity { Cutoff, Options, Record, Rule, Trait, check_traits, estimate }
import random
import ./studies { noisy_study, sharp, step, whole_numbers, zero }

fn trait_of(name: Str, records: [Record], value_at: fn(F64) -> F64?) -> Trait {
  Trait { name, values: records.map(record => value_at(record.score)) }
}

test "a trait that jumps is suspicious, and one that only slopes isn't" {
  var rng = random.new(1)
  records = noisy_study(1, 2000)
  age = trait_of("age", records, x => 18.0 + 4.0 * x + rng.normal())
  income = trait_of("income", records, x => 50.0 + 10.0 * step(x) + 5.0 * rng.normal())
  checks = check_traits(records, [age, income], zero)
  expect checks.map(check => check.name) == ["age", "income"]
  expect checks[0].finding is :passed(_)
  expect checks[1].finding is :suspicious(jump) and jump.low < 10.0 < jump.high
}

test "a trait with no noise passes" {
  records = noisy_study(each(0..20), 200)
  traits = [trait_of("constant", records, _ => 0.1), trait_of("line", records, x => 7.0 - 0.3 * x)]
  expect check_traits(records, traits, zero).all(check => check.finding is :passed(_))
}

test "a trait's unknown values are left out, and the rest stay with their records" {
  records = noisy_study(1, 400)
  var patchy = trait_of("patchy", records, x => 5.0 * step(x))
  for i in 0..400 by 3 { patchy.values[i] = none }
  expect check_traits(records, [patchy], zero)[0].finding is :suspicious(jump) and jump.value == 5.0
}

test "a trait that's known on only one side is reported as untested" {
  records = noisy_study(1, 400)
  one_sided = trait_of("one-sided", records, x => if x < 0.0 { x } else { none })
  expect check_traits(records, [one_sided], zero)[0].finding is :untested(:too_few_scores(shortage))
    and shortage.side == :eligible
}

test "a trait's jump is the one that its known values would have as the outcome" (
  rule: Rule,
  width: discontinuity.Width?,
  confidence: discontinuity.Confidence,
  is_yes_no: Bool,
) {
  cutoff = Cutoff { score: 0.0, rule }
  options = Options { width, confidence }
  records = sharp(whole_numbers(-40, 40), x => x.cos())
  known = sharp(whole_numbers(-20, 20).map(x => 2.0 * x), x => {
    if is_yes_no { step(x.sin() - 0.9) } else { x.sin() }
  })

  column = trait_of("patchy", records, x => known.first_where(record => record.score == x)?.outcome)
  finding = check_traits(records, [column], cutoff, options)[0].finding
  found = estimate(known, cutoff, options) catch problem {
    // Only a yes/no interval that's too short for a float is refused.
    expect problem == :out_of_range and is_yes_no and confidence < 1e-12
    expect finding == :untested(problem)
    return
  }

  expect finding is :passed(jump) | :suspicious(jump) and jump == found.outcome_jump
}

test "a malformed trait is refused by name" {
  records = noisy_study(1, 100)
  short = trait_of("age", records[1..], x => x)
  expect check_traits(records, [short], zero) fails :trait_size_differs("age")

  broken = trait_of("age", records, _ => F64.nan())
  expect check_traits(records, [broken], zero) fails :trait_not_finite("age")
}

test "about 5 of 100 honest studies raise a false alarm, though each has eight traits" {
  set_time_limit(120s)
  var rng = random.new(9999), alarms = 0
  for seed in 0..200 {
    records = noisy_study(seed, 800)
    traits = List.filled_by(8, i => trait_of("trait {i}", records, x => x + rng.normal()))
    if check_traits(records, traits, zero).any(check => check.finding is :suspicious(_)) {
      alarms += 1
    }
  }

  expect 3 <= alarms <= 22
}
