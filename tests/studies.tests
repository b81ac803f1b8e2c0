// Made-up studies for the other tests.

import discontinuity { Cutoff, Record }
import random

pub const zero = Cutoff { score: 0.0, rule: :at_or_above }

pub fn uniform_scores(edit rng: random.Rng, count: Size) -> List<F64> {
  List.filled_by(count, _ => 2.0 * rng.float() - 1.0)
}

// Everyone at or above zero is treated, and nobody else.
pub fn sharp(scores: [F64], outcome_at: fn(F64) -> F64) -> List<Record> {
  scores.map(score => Record { score, outcome: outcome_at(score), is_treated: score >= 0.0 })
}

pub fn step(score: F64) -> F64 {
  if score >= 0.0 { 1.0 } else { 0.0 }
}

// A curve with a jump of 2, and noise.
pub fn noisy_study(seed: Int, count: Size) -> List<Record> {
  var rng = random.new(seed)
  scores = uniform_scores(edit rng, count)
  sharp(scores, x => (3.0 * x).sin() + 2.0 * step(x) + 0.3 * rng.normal())
}

// Draws this many studies, and returns how many in 100 of them count.
pub fn percent_of(studies: Size, counts: fn(edit random.Rng) -> Bool, seed: Int = 2027) -> F64 {
  var rng = random.new(seed), total = 0
  for _ in 0..studies {
    if counts(edit rng) { total += 1 }
  }

  100.0 * F64(total) / F64(studies)
}

pub fn whole_numbers(from: Int, to: Int) -> List<F64> {
  List.filled_by(to - from + 1, i => F64(from + i))
}

// The rest are scored out of 100.
pub const fifty = Cutoff { score: 50.0, rule: :at_or_above }

pub fn one_if(has_event: Bool) -> F64 {
  if has_event { 1.0 } else { 0.0 }
}

// Noise that runs evenly from -size to size in each 11 records.
pub fn wobble(i: Int, size: F64 = 1.0) -> F64 { F64(7 * i % 11 - 5) * size / 5.0 }

// Each whole score has `count` records, and those from `start` up are treated. `outcome_of` is
// given a record's score, and its number among those with that score.
pub fn whole_scored(
  from: Int,
  to: Int,
  count: Size,
  outcome_of: fn(F64, Int) -> F64,
  start: F64 = 50.0,
) -> List<Record> {
  whole_numbers(from, to).flat_map(score => List.filled_by(count, i => {
    Record { score, outcome: outcome_of(score, i), is_treated: score >= start }
  }))
}

// Record i of 200 has the score i / 2, and everyone follows the rule.
pub fn evenly_scored(outcome_of: fn(Int) -> F64) -> List<Record> {
  List.filled_by(200, i => {
    Record { score: F64(i) / 2.0, outcome: outcome_of(i), is_treated: i >= 100 }
  })
}

pub fn unclustered(records: [Record]) -> List<Record> {
  records.map(record => Record { ..record, cluster: none })
}

fn pupil(school: Int, score: F64, noise: F64) -> Record {
  outcome = 0.3 * score + noise + 4.0 * one_if(score >= 50.0)
  Record { score, outcome, is_treated: score >= 50.0, cluster: school }
}

// School g of 200 has the score g / 2, and this many identical records.
pub fn graded_schools(size: Size) -> List<Record> {
  List.filled_by(200 * size, i => {
    school = i / size
    pupil(school, F64(school) / 2.0, wobble(school, 5.0))
  })
}

// School g of 12 has a record at each whole score from 30 to 69, and adds g times `shock` to each.
pub fn shared_schools(shock: F64) -> List<Record> {
  List.filled_by(12 * 40, i => {
    (school, score) = (i / 40, 30 + i % 40)
    noise = wobble(score + 2 * school * school, 5.0)
    pupil(school, F64(score), noise + shock * F64(school))
  })
}

// Each whole score from 0 to 99 has 11 records, and there's no jump.
pub fn banded(cluster_of: fn(Int) -> Int) -> List<Record> {
  List.filled_by(1100, i => {
    score = F64(i / 11)
    outcome = 0.3 * score + wobble(i, 5.0)
    Record { score, outcome, is_treated: score >= 50.0, cluster: cluster_of(i / 11) }
  })
}

// Schools of mixed sizes, whose pupils share a score, have scores near each other's, or have any.
// Not everyone follows the rule.
pub fn drawn_schools(edit rng: random.Rng) -> List<Record> {
  var records = List<Record>()
  for school in 0..40 {
    (middle, shock) = (100.0 * rng.float(), rng.normal())
    spread = [0.0, 3.0, 40.0][rng.below(3)]
    for _ in 0..1 + rng.below(12) {
      score = middle + spread * rng.normal()
      is_treated = rng.chance(if score >= 50.0 { 0.95 } else { 0.05 })
      outcome = (score / 20.0).sin() + shock + rng.normal() + 2.0 * one_if(is_treated)
      records.push(Record { score, outcome, is_treated, cluster: school })
    }
  }

  rng.shuffle(edit records)
  records
}

// Gives each record a cluster of its own.
pub fn numbered(records: [Record]) -> List<Record> {
  List.filled_by(records.size, i => Record { ..records[i], cluster: i })
}

// Each whole mark from 0 to 99 has 11 records, whose flair adds to their outcome. Those with a mark
// of 48 or 49 and a flair over 0 were nudged to 50.
pub fn nudged() -> List<Record> {
  List.filled_by(1100, i => {
    (mark, flair) = (F64(i / 11), wobble(i, 5.0))
    score = if 48.0 <= mark <= 49.0 and flair > 0.0 { 50.0 } else { mark }
    outcome = 0.3 * mark + flair + 4.0 * one_if(score >= 50.0)
    Record { score, outcome, is_treated: score >= 50.0 }
  })
}

// Schools 0 and 1 of these treat everyone, and 10 and 11 treat nobody.
pub fn wayward_schools() -> List<Record> {
  List.filled_by(12 * 40, i => {
    (school, score) = (i / 40, 30 + i % 40)
    is_treated = school < 2 or (school < 10 and score >= 50)
    noise = wobble(score + 2 * school * school, 5.0)
    outcome = 0.3 * F64(score) + noise + 4.0 * one_if(is_treated)
    Record { score: F64(score), outcome, is_treated, cluster: school }
  })
}

pub fn dropped_by_hand(records: [Record], reach: F64) -> List<Record> {
  records.filter(record => (record.score - 50.0).abs() > reach)
}

// It climbs ever faster up to 50, and is level from there, with no jump.
pub fn strong_curve(score: F64) -> F64 { 10.0 * (0.5 * min(score - 50.0, 0.0)).exp() }

pub fn coarse_curve() -> List<Record> {
  whole_scored(40, 59, 110, (score, i) => strong_curve(score) + wobble(i))
}

// Each whole mark has `count` records, and the treatment adds 4 from the mark `start` up.
pub fn marks(from: Int, to: Int, count: Size, start: F64 = 50.0, noise: F64 = 1.0) -> List<Record> {
  whole_scored(
    from,
    to,
    count,
    (mark, i) => 0.3 * mark + wobble(i, noise) + 4.0 * one_if(mark >= start),
    start,
  )
}
