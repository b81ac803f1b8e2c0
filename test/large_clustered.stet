// Analyzes a million records in 30,000 clusters, and again with each in its own.

import discontinuity { Cutoff, Record, Trait }
import random

const count = 1_000_000

fn is_right_and_quick(cluster_count: Size) -> Bool {
  var rng = random.new(1)
  shocks = List.filled_by(cluster_count, _ => 0.5 * rng.normal())
  records = List.filled_by(count, i => {
    cluster = i % cluster_count
    score = rng.normal()

    // The treated share climbs beside its jump, so that the closer look is taken too.
    is_treated = rng.chance(0.1 + 0.1 * (5.0 * score).tanh() + if score >= 0.0 { 0.7 } else { 0.0 })
    outcome = score.sin() + (if is_treated { 2.0 } else { 0.0 }) + shocks[cluster] + rng.normal()
    Record { score, outcome, is_treated, cluster }
  })

  age = Trait { name: "age", values: records.map(record => 40.0 + record.score + rng.normal()) }
  start = Clock.monotonic()
  report = discontinuity.analyze(records, Cutoff { score: 0.0, rule: :at_or_above }, [age])
  taken = Clock.monotonic() - start
  Console.print("{cluster_count} clusters took {taken}\n{report}")

  :estimated(effect) = report.estimate.effect else return false
  is_right = effect.low < 2.0 < effect.high and effect.high - effect.low < 0.2
  is_right and report.verdict() == :passed and taken < 10s
}

fn main() -> u8 {
  if is_right_and_quick(30_000) and is_right_and_quick(count) { 0 } else { 1 }
}
