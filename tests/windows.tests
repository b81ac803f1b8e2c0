import discontinuity
import discontinuity { Cutoff, MinDistinctScores, Options, Record, Rule, Side, estimate }
import random
import ./studies { fifty, noisy_study, sharp, step, uniform_scores, whole_numbers, wobble, zero }

// The mean width above the cutoff, over studies of a parabola.
fn mean_width(count: Size, bend: F64, noise: F64) -> F64 {
  var rng = random.new(7), total = 0.0
  for _ in 0..10 {
    scores = uniform_scores(edit rng, count)
    records = sharp(scores, x => bend * x * x + noise * rng.normal())
    total += estimate(records, zero).eligible_line.width
  }

  total / 10.0
}

test "the width is near the one that theory gives for a known curve" {
  (count, bend, noise) = each((2000, 20.0, 0.1), (2000, 20.0, 0.02), (8000, 10.0, 0.1))

  // A line of width h has bias bend * h^2 / 10, and variance 4.8 * noise^2 / (density * h).
  density = F64(count) / 2.0
  best = (120.0 * noise * noise / (density * bend * bend)).pow(0.2)
  expect (mean_width(count, bend, noise) / best).is_near(1.0, 0.05)
}

test "a side that bends gets a narrower window than one that's straight" {
  var rng = random.new(3)
  scores = uniform_scores(edit rng, 2000)
  found = estimate(sharp(scores, x => step(x) * 20.0 * x * x + 0.1 * rng.normal()), zero)
  expect found.ineligible_line.width > 2.0 * found.eligible_line.width
}

test "nothing on one side moves the other side's line or window" (
  seed: u16,
  rule: Rule,
  side: Side,
  added: List<(i8, i16)>,
) {
  cutoff = Cutoff { score: 0.0, rule }
  at_cutoff = Record { score: 0.0, outcome: 9.0, is_treated: true }
  records = noisy_study(seed, 80) + [at_cutoff]
  strangers = noisy_study(Int(seed) + 1, 120) + added.map(((score, outcome)) => {
    Record { score: F64(score) / 64.0, outcome: F64(outcome), is_treated: false }
  })

  changed = strangers.filter(record => cutoff.side_of(record.score) != side)
    + records.filter(record => cutoff.side_of(record.score) == side)

  before = estimate(records, cutoff)
  after = estimate(changed, cutoff)
  match side {
    :ineligible => expect after.ineligible_line == before.ineligible_line
    :eligible => expect after.eligible_line == before.eligible_line
  }
}

test "a sharp bend in coarse scores narrows the window only as far as the minimum" {
  minimum = each(4, 5, 12, 30)
  records = sharp(whole_numbers(-30, 29).repeat(3), x => x * x)
  found = estimate(records, zero, Options { min_distinct_scores: minimum })
  expect found.ineligible_line.distinct_scores == minimum
  expect found.eligible_line.distinct_scores == minimum
}

test "a chosen window holds ten records" {
  found = estimate(sharp(whole_numbers(-30, 29), x => x * x), zero)
  expect (found.ineligible_line.record_count, found.eligible_line.record_count) == (10, 10)
}

test "the pilot window holds ten records, though only five are near the cutoff" {
  distances = whole_numbers(1, 5) + List.filled_by(1000, i => 30.0 + F64(i) / 50.0)
  var records = List<Record>()
  for k, distance in distances {
    for score in [50.0 - distance, 50.0 + distance] {
      records.push(Record { score, outcome: wobble(k, 5.0), is_treated: score >= 50.0 })
    }
  }

  found = estimate(records, fifty)
  for line in [found.ineligible_line, found.eligible_line] {
    expect line.width.is_near(33.088, 0.0005) and line.record_count == 160
  }
}

test "the smallest study that's allowed has an answer" {
  records = sharp(whole_numbers(-4, 3), x => x + 2.0 * step(x))
  found = estimate(records, zero, Options { min_distinct_scores: 4 })
  expect found.outcome_jump.value.is_near(2.0, 1e-12)
}

test "a constant outcome has no jump, and its window is the whole side" {
  found = estimate(sharp(whole_numbers(-30, 29), _ => 0.3), zero)
  expect (found.outcome_jump.low, found.outcome_jump.high) == (0.0, 0.0)
  expect (found.outcome_jump.p_value, found.eligible_line.record_count) == (1.0, 30)
}

test "a chosen window stops at three spreads past the upper quartile, unless it needs more" {
  // Among 40 distances the quartiles are 10 and 30, so the limit is 90.
  records = sharp(whole_numbers(-30, 37) + [89.0, 91.0], _ => 0.3)
  line = estimate(records, zero).eligible_line
  expect (line.width, line.record_count) == (90.0, 39)

  sparse = sharp(whole_numbers(-30, 8) + [60.0], _ => 0.3)
  expect estimate(sparse, zero).eligible_line.record_count == 10
}

test "the defaults and the least minimum are the README's" {
  options = Options {}
  expect (options.confidence, options.min_distinct_scores, options.min_treatment_jump)
    == (0.95, 5, 0.05)
  expect MinDistinctScores.of(3) is none and MinDistinctScores.of(4) is not none
}

test "one wild score hardly moves the answer" {
  records = noisy_study(5, 1000)
  wild = Record { score: 1e12, outcome: 1e6, is_treated: true }
  plain = estimate(records, zero).outcome_jump.value
  expect estimate(records + [wild], zero).outcome_jump.value.is_near(plain, 0.01)
}

test "the units, the origin and the order of the records don't matter" {
  score_unit = each(1e-200, 1.0, 1e200)
  outcome_unit = each(1e-100, 1.0, 1e100)
  records = noisy_study(11, 300)
  converted = records.reversed().map(record => Record {
    ..record,
    score: (record.score + 50.0) * score_unit,
    outcome: (record.outcome - 1000.0) * outcome_unit,
  })

  plain = estimate(records, zero)
  found = estimate(converted, Cutoff { ..zero, score: 50.0 * score_unit })
  expect (found.eligible_line.width / score_unit).is_near(plain.eligible_line.width, 1e-8)
  expect (found.outcome_jump.value / outcome_unit).is_near(plain.outcome_jump.value, 1e-8)
  expect (found.outcome_jump.low / outcome_unit).is_near(plain.outcome_jump.low, 1e-8)
}

test "about 95 of 100 intervals hold the true jump, with fine or coarse scores" {
  set_time_limit(120s)
  steps_per_unit = each(1e9, 25.0)
  var rng = random.new(2027), hits = 0
  for _ in 0..500 {
    scores = uniform_scores(edit rng, 400).map(x => (x * steps_per_unit).round() / steps_per_unit)
    records = sharp(scores, x => {
      (3.0 * x).sin() + step(x) * (2.0 - 3.0 * x * x) + (0.2 + 0.3 * x.abs()) * rng.normal()
    })

    jump = estimate(records, zero).outcome_jump
    if jump.low <= 2.0 <= jump.high { hits += 1 }
  }

  expect 455 <= hits <= 490
}

test "scores that differ only by rounding count as one toward the minimum" {
  scores = whole_numbers(-30, 29)
    .flat_map(x => [x + 0.5, (x + 0.5).nextafter(99.0), (x + 0.5).nextafter(-99.0)])
  found = estimate(sharp(scores, x => x * x), zero)
  expect (found.eligible_line.distinct_scores, found.eligible_line.record_count) == (5, 15)
}

// At 1e160 the positions' squares once lost most of their digits, and the answer was wrong.
test "however vast a width is, its records weigh the same" {
  width = each(1e30, 1e155, 1e160, 1e300, F64.max_value())
  records = noisy_study(1, 200)
  plain = estimate(records, zero, Options { width: 1e15 })
  found = estimate(records, zero, Options { width })
  expect found.eligible_line.width == width
  expect found.eligible_line.slope.is_near(plain.eligible_line.slope, 1e-12)
  expect found.outcome_jump.value.is_near(plain.outcome_jump.value, 1e-12)
  expect found.outcome_jump.low.is_near(plain.outcome_jump.low, 1e-12)
}

test "scores that differ only by rounding count as one when they're centered on the cutoff" {
  marks = whole_numbers(0, 10)
  totals = marks.flat_map(a => marks.flat_map(b => marks.map(c => 0.1 * a + 0.1 * b + 0.1 * c)))
  records = sharp(totals.map(total => total - 1.4), x => x * x)
  line = estimate(records, zero, Options { width: 0.01 }).eligible_line

  // The fifth score is 0.4, and the edge is one average gap further.
  expect line.distinct_scores == 5 and line.width.is_near(0.48, 1e-9)
}

type Ulps = u8 where it <= 4

// Each of the 20 scores on a side is recorded four times, with errors in its last bits.
test "rounding adds no distinct scores, wherever the scores' origin is put" (
  threshold: u16,
  errors: [Ulps; 3],
  is_centered: Bool,
  width: discontinuity.Width?,
) {
  origin = if is_centered { F64(threshold) / 10.0 } else { 0.0 }
  records = whole_numbers(-20, 19).flat_map(place => {
    exact = (F64(threshold) + place) / 10.0
    ([0.0] + errors.map(ulps => F64(ulps))).map(ulps => Record {
      score: exact + ulps * F64.epsilon() * exact.abs() - origin,
      outcome: place * place,
      is_treated: place >= 0.0,
    })
  })

  cutoff = Cutoff { ..zero, score: F64(threshold) / 10.0 - origin }
  found = estimate(records, cutoff, Options { width })
  for line in [found.ineligible_line, found.eligible_line] {
    expect line.distinct_scores == line.record_count.ceil_div(4) and line.distinct_scores >= 5
  }
}
