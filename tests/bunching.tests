import discontinuity { Bunching, Cutoff, Options, Rule, check_bunching }
import random
import ./studies { sharp, step, uniform_scores, whole_numbers, zero }

fn check(scores: [F64], cutoff: Cutoff = zero) -> Bunching {
  check_bunching(sharp(scores, step), cutoff)
}

test "evenly spread whole numbers aren't bunched, whatever the rule and wherever the cutoff falls" {
  cutoff = Cutoff { score: each(0.0, 0.1, 0.5), rule: each(Rule.all) }
  found = check(whole_numbers(-40, 40).repeat(200), cutoff)
  expect found.p_value.is_near(1.0, 1e-9)
  expect found.eligible_density.is_near(200.0, 1e-9)
    and found.ineligible_density.is_near(200.0, 1e-9)
}

test "a density that slopes through the cutoff isn't bunched" {
  found = check(whole_numbers(-20, 20).flat_map(score => {
    List.filled(1000 + 45 * (score.to_int() else panic("it's a whole number")), score)
  }))

  expect found.p_value.is_near(1.0, 1e-9)
}

test "a step in the density is measured" {
  found = check(whole_numbers(-50, -1).repeat(100) + whole_numbers(0, 49).repeat(300))
  expect found.ineligible_density.is_near(100.0, 1e-9)
    and found.eligible_density.is_near(300.0, 1e-9)
  expect found.is_suspicious
}

test "near misses that were nudged over the cutoff are found, with fine or coarse scores" {
  steps_per_unit = each(1e9, 50.0)
  var rng = random.new(each(0..5))
  scores = uniform_scores(edit rng, 4000)
    .map(x => (x * steps_per_unit).round() / steps_per_unit)
    .map(x => if -0.05 < x < 0.0 and rng.chance(0.5) { -x } else { x })

  found = check(scores)
  expect found.is_suspicious and found.eligible_density > found.ineligible_density
}

test "a heap exactly at the cutoff counts for the side that the rule names" {
  var rng = random.new(1)
  rule = each(Rule.all)
  found = check(uniform_scores(edit rng, 2000) + List.filled(60, 0.0), Cutoff { score: 0.0, rule })
  expect found.is_suspicious
  expect (found.eligible_density > found.ineligible_density)
    == (rule is :at_or_above | :at_or_below)
}

test "a hole next to the cutoff is found, though its records went nowhere else" {
  var rng = random.new(1)
  expect check(uniform_scores(edit rng, 2000).filter(x => not (-0.08 < x < 0.0))).is_suspicious
  expect check(whole_numbers(-30, 30).filter(x => x != -1.0).repeat(50)).is_suspicious
}

test "the check's window holds the minimum of distinct scores too" {
  records = sharp(whole_numbers(-40, 40).repeat(100), step)
  expect check_bunching(records, zero, Options { min_distinct_scores: 30 }).width > 29.5
  expect check_bunching(records, zero, Options { min_distinct_scores: 41 }) fails :too_few_scores(_)
}

type Shape = bell | bell_tail | whole_bell | coarse_bell | skewed

test "about 5 of 100 honest studies raise a false alarm" {
  set_time_limit(120s)
  shape = each(Shape.all)
  var rng = random.new(5), alarms = 0
  for _ in 0..400 {
    scores = List.filled_by(2000, _ => match shape {
      :bell => rng.normal()
      :bell_tail => rng.normal() - 1.5
      :whole_bell => (15.0 * rng.normal() - 10.0).round()
      :coarse_bell => (2.5 * rng.normal() - 1.0).round()
      :skewed => rng.normal().exp() - 0.5
    })

    if check(scores).is_suspicious { alarms += 1 }
  }

  expect 8 <= alarms <= 34
}

test "scores on a grid aren't bunched just because arithmetic left them slightly uneven" {
  // The same average of three marks comes out differently in its last digits.
  marks = whole_numbers(0, 40)
  scores = marks.flat_map(a => marks.flat_map(b => marks.map(c => 0.1 * a + 0.1 * b + 0.1 * c)))
  cutoff = Cutoff { score: 4.99, rule: :at_or_above }
  expect check(scores, cutoff).p_value
    .is_near(check(scores.map(x => x.round_to(1)), cutoff).p_value, 1e-6)
}
