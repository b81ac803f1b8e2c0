// Analyzes a study of a million records.

import discontinuity { Cutoff, Record, Trait }
import random

fn main() -> u8 {
  var rng = random.new(1)
  records = List.filled_by(1_000_000, _ => {
    score = rng.normal()
    is_treated = rng.chance(if score >= 0.5 { 0.8 } else { 0.1 })
    Record {
      score,
      outcome: score.sin() + (if is_treated { 2.0 } else { 0.0 }) + rng.normal(),
      is_treated,
    }
  })

  age = Trait { name: "age", values: records.map(record => 40.0 + record.score + rng.normal()) }
  report = discontinuity.analyze(records, Cutoff { score: 0.5, rule: :at_or_above }, [age])
  Console.print("{report}")

  :estimated(effect) = report.estimate.effect else return 1
  is_right = effect.low < 2.0 < effect.high and effect.high - effect.low < 0.2
  if is_right and report.verdict() == :passed { 0 } else { 1 }
}
