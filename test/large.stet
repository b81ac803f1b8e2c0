// Analyzes a study of a million records, and again without the nearest.

import discontinuity { Cutoff, Options, Record, Report, Trait }
import random

fn main() -> u8 {
  var rng = random.new(1)
  records = List.filled_by(1_000_000, _ => {
    score = rng.normal()
    is_treated = rng.chance(if score >= 0.5 { 0.8 } else { 0.1 })
    Record {
      score,
      outcome: score.sin() + (if is_treated { 2.0 } else { 0.0 }) + rng.normal(),
      is_treated,
    }
  })

  age = Trait { name: "age", values: records.map(record => 40.0 + record.score + rng.normal()) }
  cutoff = Cutoff { score: 0.5, rule: :at_or_above }
  whole = discontinuity.analyze(records, cutoff, [age])
  without = discontinuity.analyze(records, cutoff, [age], Options { leave_out_within: 0.01 })
  Console.print("{whole}\n{without}")

  nearest = records.count(record => (record.score - 0.5).abs() <= 0.01)
  if is_right(whole) and is_right(without) and without.estimate.left_out_count == nearest {
    0
  } else {
    1
  }
}

fn is_right(report: Report) -> Bool {
  :estimated(effect) = report.estimate.effect else return false
  effect.low < 2.0 < effect.high and effect.high - effect.low < 0.2 and report.verdict() == :passed
}
