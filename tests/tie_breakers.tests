// Whole marks with a tiny number added to each, as when a lottery breaks ties.

import discontinuity { Record, analyze, estimate }
import random
import ./studies { coarse_curve, fifty, one_if, whole_numbers, wobble }

// Each mark has 110 records in a row, and record i of those gains i millionths.
fn with_lottery(records: [Record]) -> List<Record> {
  List.filled_by(records.size, i => {
    Record { ..records[i], score: records[i].score + F64(i % 110) / 1e6 }
  })
}

fn even_marks() -> List<Record> {
  whole_numbers(0, 99).flat_map(score => List.filled_by(110, i => {
    is_treated = score >= 50.0
    outcome = 10.0 * (score / 5.0).sin() + wobble(i) + 4.0 * one_if(is_treated)
    Record { score, outcome, is_treated }
  }))
}

test "lottery numbers in millionths leave the intervals short, and the checks passed" {
  report = analyze(with_lottery(even_marks()), fifty)
  expect report.estimate.effect is :estimated(size)
    and size.low <= 4.0 <= size.high
    and size.high - size.low < 2.0

  expect report.verdict() == :passed
  for check in report.false_cutoffs {
    expect check.finding is :passed(jump) and jump.high - jump.low < 2.0
  }
}

test "marks that are too few for their curve are still warned of" {
  found = estimate(with_lottery(coarse_curve()), fifty)
  expect found.outcome_jump.high - found.outcome_jump.low < 10.0
  expect found.warnings == estimate(coarse_curve(), fifty).warnings
  expect not found.warnings.is_empty()
}

test "drawn marks with up to a thousandth added get short intervals that hold the truth" {
  var rng = random.new(2027), short = 0, holding = 0
  for _ in 0..400 {
    records = List.filled_by(2000, _ => {
      score = F64(40 + rng.below(20)) + 0.001 * rng.float()
      is_treated = score >= 50.0
      Record { score, outcome: 0.3 * score + one_if(is_treated) + rng.normal(), is_treated }
    })

    :estimated(size) = estimate(records, fifty).effect else panic("everyone follows the rule")
    if size.high - size.low < 2.0 { short += 1 }
    if size.low <= 1.0 <= size.high { holding += 1 }
  }

  expect short >= 380 and holding >= 360
}
