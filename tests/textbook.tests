// Compares the package's numbers with slow, plain formulas.

import discontinuity { Options, Record, estimate }
import random
import ../src/significance
import ./studies { drawn_schools, noisy_study, one_if, uniform_scores, zero }

// The plain model. It solves the normal equations for a polynomial in the score itself, and returns
// the coefficients.
fn textbook_fit(records: [Record], width: F64, degree: Size) -> List<F64> {
  var rows = List.filled_by(degree + 1, row => {
    List.filled_by(degree + 2, column => records.sum(record => {
      factor = if column > degree { record.outcome } else { record.score.powi(column) }
      max(1.0 - record.score.abs() / width, 0.0) * record.score.powi(row) * factor
    }))
  })

  for pivot in 0..=degree {
    scaled = rows[pivot].map(cell => cell / rows[pivot][pivot])
    rows = rows.map(row => List.filled_by(row.size, i => row[i] - row[pivot] * scaled[i]))
    rows[pivot] = scaled
  }

  rows.map(row => row[degree + 1])
}

// The jackknife: it refits the quadratic without each record in turn.
fn textbook_variance(records: [Record], width: F64) -> F64 {
  level = textbook_fit(records, width, 2)[0]
  List
    .filled_by(records.size, i => {
      (textbook_fit(records[..i] + records[i + 1..], width, 2)[0] - level).powi(2)
    })
    .sum()
}

// A record's weight in the quadratic's level is the level when only its own outcome is 1.
fn textbook_weights(records: [Record], width: F64) -> List<F64> {
  List.filled_by(records.size, i => {
    var impulse = records.map(record => Record { ..record, outcome: 0.0 })
    impulse[i].outcome = 1.0
    textbook_fit(impulse, width, 2)[0]
  })
}

fn textbook_freedom(sides: [List<Record>], width: F64) -> F64 {
  weights = sides.flat_map(records => textbook_weights(records, width))
  weights.sum(weight => weight.powi(2)).powi(2) / weights.sum(weight => weight.powi(4))
}

test "the jump and its interval match the textbook formulas" {
  records = noisy_study(each(0..5), 100)
  width = each(0.7, 1e160)
  found = estimate(records, zero, Options { width, confidence: 0.9 })
  below = records.filter(record => record.score < 0.0)
  above = records.filter(record => record.score >= 0.0)
  left = textbook_fit(below, width, 1)
  right = textbook_fit(above, width, 1)
  expect found.ineligible_line.slope.is_near(left[1], 1e-9)
  expect found.eligible_line.slope.is_near(right[1], 1e-9)

  value = right[0] - left[0]
  middle = textbook_fit(above, width, 2)[0] - textbook_fit(below, width, 2)[0]
  freedom = textbook_freedom([below, above], width)
  reach = significance.critical_value(0.9, freedom)
    * (textbook_variance(below, width) + textbook_variance(above, width)).sqrt()
  expect found.outcome_jump.value.is_near(value, 1e-9)
  expect found.outcome_jump.low.is_near(min(middle - reach, value), 1e-9)
  expect found.outcome_jump.high.is_near(max(middle + reach, value), 1e-9)
}

fn sides_of(records: [Record]) -> List<List<Record>> {
  [records.filter(record => record.score < 0.0), records.filter(record => record.score >= 0.0)]
}

fn weight_of(records: [Record], width: F64) -> F64 {
  records.sum(record => max(1.0 - record.score.abs() / width, 0.0))
}

// What a side's level would vary by if each record had the event at this rate, counting two more
// records with the event and two more without.
fn padded_variance(records: [Record], width: F64, rate: F64) -> F64 {
  count = weight_of(records, width)
  padded = (rate * count + 2.0) / (count + 4.0)
  padded * (1.0 - padded) * textbook_weights(records, width).sum(weight => weight * weight)
}

test "a yes/no jump's variance is the greatest that each side's residuals, rate and level imply" {
  var rng = random.new(each(0..4))
  (rate, decay) = each((0.0, 0.0), (0.05, 0.0), (0.5, 0.0), (0.97, 0.0), (0.5, 6.0))
  scores = uniform_scores(edit rng, 100)
  records = scores.map(score => {
    has_event = rng.chance(rate * (-decay * score.abs()).exp())
    Record { score, outcome: one_if(has_event), is_treated: score >= 0.0 }
  })

  variance = sides_of(records).sum(side => {
    rates = [textbook_fit(side, 0.8, 0)[0], textbook_fit(side, 0.8, 1)[0].clamp(0.0, 1.0)]
    max(
      textbook_variance(side, 0.8),
      max(padded_variance(side, 0.8, rates[0]), padded_variance(side, 0.8, rates[1])),
    )
  })

  found = estimate(records, zero, Options { width: 0.8 })
  expect found.outcome_jump.standard_error.is_near(variance.sqrt(), 1e-8)

  // Everyone follows the rule, so the effect is just as uncertain.
  expect found.effect is :estimated(size)
    and (size.high - size.low).is_near(found.outcome_jump.high - found.outcome_jump.low, 1e-8)
}

// Three in four follow the rule below the cutoff, and nine in ten from it up.
fn loosely_followed() -> List<Record> {
  List.filled_by(300, i => {
    is_treated = if i < 150 { i % 4 == 0 } else { i % 10 != 5 }
    Record { score: F64(i - 150) / 150.0, outcome: one_if(is_treated), is_treated }
  })
}

test "the treated share's interval is the textbook one, at the confidence that's asked for" {
  confidence = each(0.8, 0.99)
  sides = sides_of(loosely_followed())
  jump = estimate(loosely_followed(), zero, Options { width: 0.9, confidence }).treatment_jump
  middle = textbook_fit(sides[1], 0.9, 2)[0] - textbook_fit(sides[0], 0.9, 2)[0]
  reach = significance.critical_value(confidence, textbook_freedom(sides, 0.9))
    * sides.sum(side => textbook_variance(side, 0.9)).sqrt()
  expect jump.low.is_near(middle - reach, 1e-8) and jump.high.is_near(middle + reach, 1e-8)
}

test "a yes/no effect is uncertain on both sides, even if the treatment settles the outcome" {
  sides = sides_of(loosely_followed())
  found = estimate(loosely_followed(), zero, Options { width: 0.9 })
  variance = sides.sum(side => padded_variance(side, 0.9, 0.0))
  critical = significance.critical_value(0.95, textbook_freedom(sides, 0.9))

  // Fieller's interval for an effect of 1, when its noise is independent of the treatment's.
  treatment = found.treatment_jump
  reach = critical
    * (
      variance / (treatment.corrected.powi(2) - (critical * treatment.standard_error).powi(2))
    ).sqrt()
  expect found.effect is :estimated(size)
    and size.low.is_near(1.0 - reach, 1e-8)
    and size.high.is_near(1.0 + reach, 1e-8)
}

fn quadratic_jump(records: [Record], width: F64) -> F64 {
  sides = sides_of(records)
  textbook_fit(sides[1], width, 2)[0] - textbook_fit(sides[0], width, 2)[0]
}

// The jackknife again: it refits both sides without each cluster in turn.
fn cluster_variance(records: [Record], width: F64) -> F64 {
  jump = quadratic_jump(records, width)
  Set.of(records.map(record => record.cluster)).keys().sum(cluster => {
    (quadratic_jump(records.filter(record => record.cluster != cluster), width) - jump).powi(2)
  })
}

fn cluster_freedom(records: [Record], width: F64) -> F64 {
  var shares = Map<Int?, F64>()
  for side in sides_of(records) {
    for i, weight in textbook_weights(side, width) {
      shares.get_or_insert(side[i].cluster, 0.0) += weight * weight
    }
  }

  shares.values().sum().powi(2) / shares.values().sum(share => share * share)
}

fn centered_schools(seed: Int) -> List<Record> {
  var rng = random.new(seed)
  drawn_schools(edit rng).map(record => Record { ..record, score: record.score / 50.0 - 1.0 })
}

test "with clusters, the jump's interval is that of leaving each one out in turn" {
  records = centered_schools(each(0..4))
  jump = estimate(records, zero, Options { width: 0.9 }).outcome_jump
  expect jump.corrected.is_near(quadratic_jump(records, 0.9), 1e-9)
  expect jump.standard_error.is_near(cluster_variance(records, 0.9).sqrt(), 1e-8)
  expect jump.degrees_of_freedom.is_near(cluster_freedom(records, 0.9), 1e-8)
}

test "with clusters, an effect at either end of its interval leaves a jump that's just significant" {
  records = centered_schools(each(0..4))
  :estimated(size) =
    estimate(records, zero, Options { width: 0.9 }).effect else panic("most follow the rule")
  critical = significance.critical_value(0.95, cluster_freedom(records, 0.9))
  effect = each(size.low, size.high)
  net = records.map(record => {
    Record { ..record, outcome: record.outcome - effect * one_if(record.is_treated) }
  })

  expect quadratic_jump(net, 0.9).abs().is_near(critical * cluster_variance(net, 0.9).sqrt(), 1e-7)
}

test "a yes/no outcome keeps its least noise, though all that its clusters show cancels" {
  // Each of 12 clusters has one outcome at every score, and a third of them have the event.
  records = List.filled_by(480, i => {
    (cluster, score) = (i / 40, (F64(i % 40) - 19.5) / 20.0)
    Record { score, outcome: one_if(cluster < 4), is_treated: score >= 0.0, cluster }
  })

  found = estimate(records, zero, Options { width: 0.8 })
  variance = sides_of(records).sum(side => padded_variance(side, 0.8, 1.0 / 3.0))
  expect found.outcome_jump.standard_error.is_near(variance.sqrt(), 1e-8)
  expect found.effect is :estimated(size)
    and (size.high - size.low).is_near(found.outcome_jump.high - found.outcome_jump.low, 1e-8)
}

test "clusters never take a yes/no outcome under the least noise of independent records" (
  seed: u16,
  threshold: i8,
) {
  records = centered_schools(seed).map(record => {
    Record { ..record, outcome: one_if(record.outcome > F64(threshold) / 16.0) }
  })

  variance =
    sides_of(records).sum(side => padded_variance(side, 0.9, textbook_fit(side, 0.9, 0)[0]))
  expect estimate(records, zero, Options { width: 0.9 }).outcome_jump.standard_error
    >= variance.sqrt() - 1e-9
}
