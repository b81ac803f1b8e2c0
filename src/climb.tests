import random
import ./design { Rule }

const zero = Cutoff { score: 0.0, rule: :at_or_above }

fn width_for(records: [Record], cutoff: Cutoff, direction: F64) -> F64? {
  close_width(records, cutoff, Tolerances.of(records, cutoff), direction)
}

// The scores are -99.5 to 99.5. Each has 100 records, of which this many are treated.
fn study(treated_at: fn(F64) -> Int) -> List<Record> {
  List.filled_by(20_000, i => {
    score = F64(i / 100) - 99.5
    Record { score, outcome: 0.0, is_treated: i % 100 < treated_at(score) }
  })
}

// The share is 20% below the cutoff and 80% above it, but these at the nearest scores.
fn with_nearest(below: Int, above: Int) -> List<Record> {
  study(x => if x == -0.5 { below } else if x == 0.5 { above } else if x < 0.0 { 20 } else { 80 })
}

test "a share that's level on each side needs no closer look" {
  expect width_for(with_nearest(20, 80), zero, 1.0) is none
}

test "a change in the treated share on just one side is seen, whichever way it goes" {
  (below, above) = each((38, 80), (5, 80), (20, 62), (20, 95))
  expect width_for(with_nearest(below, above), zero, 1.0) is some(width) and width < 1.0
}

test "small changes in both sides' shares add up if they draw them together, and not otherwise" {
  is_rising = each(true, false)
  cutoff = Cutoff { score: 0.0, rule: if is_rising { Rule.at_or_above } else { Rule.below } }
  direction = if is_rising { 1.0 } else { -1.0 }

  // Each side is about 2.3 standard errors out, which come to 3.3.
  expect width_for(with_nearest(30, 70), cutoff, direction) is not none
  expect width_for(with_nearest(11, 89), cutoff, direction) is none
  expect width_for(with_nearest(30, 80), cutoff, direction) is none
}

test "a narrow climb inside a wider one narrows the width again" {
  records = study(x => {
    away = if x.abs() < 1.0 { 50 } else if x.abs() < 30.0 { 25 } else { 0 }
    if x < 0.0 { away } else { 100 - away }
  })

  expect width_for(records, zero, 1.0) is some(width) and width.is_near(0.75, 1e-12)
}

test "two records that break a firm rule beside the cutoff show a climb, and one doesn't" {
  breakers = each(1, 2)
  records = study(x => if x == -0.5 { breakers } else if x < 0.0 { 0 } else { 100 })
  expect (width_for(records, zero, 1.0) is not none) == (breakers == 2)
}

test "many records that break a firm rule beside the cutoff show no climb if they're one cluster" {
  clusters = each(1, 2)
  var records = study(x => if x == -0.5 { 40 } else if x < 0.0 { 0 } else { 100 })
  for i in 0..records.size {
    is_breaker = records[i].is_treated and records[i].score < 0.0
    records[i].cluster = if is_breaker { -1 - i % clusters } else { i }
  }

  expect (width_for(records, zero, 1.0) is not none) == (clusters == 2)
}

test "clusters of copies need the closer look that one record for each would" (
  seed: u16,
  is_climb: Bool,
) {
  var rng = random.new(seed)
  single = List.filled_by(300, cluster => {
    score = rng.normal()
    chance = if is_climb {
      (0.5 + 2.0 * score).clamp(0.0, 1.0)
    } else if score < 0.0 {
      0.1
    } else {
      0.8
    }

    Record { score, outcome: 0.0, is_treated: rng.chance(chance), cluster }
  })

  plain = single.map(record => Record { ..record, cluster: none })
  expect width_for(single.repeat(10), zero, 1.0) == width_for(plain, zero, 1.0)
}

test "a climb is seen within a few clusters that each span it" {
  var records = with_nearest(38, 80)
  for i in 0..records.size { records[i].cluster = i % 4 }
  expect width_for(records, zero, 1.0) is some(width) and width < 1.0
}

type Reach = u8 where 8 <= it <= 40

test "the closer look is as close in tenths as in whole numbers" (
  origin: i16,
  reach: Reach,
  bend_at: Reach,
) {
  widths = [1.0, 10.0].map(divisor => {
    records = List.filled_by(40 * Int(reach), i => {
      place = i / 20 - Int(reach)
      is_treated = if 4 * place.abs() <= bend_at { i % 2 == 0 } else { place > 0 }
      Record { score: F64(Int(origin) + place) / divisor, outcome: 0.0, is_treated }
    })

    cutoff = Cutoff { ..zero, score: F64(origin) / divisor }
    width_for(records, cutoff, 1.0).map(width => (width * divisor).round_to(6))
  })

  expect widths[1] == widths[0]
}
