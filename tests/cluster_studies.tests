// Drawn studies of schools. Each adds its own shock to its pupils' outcomes.

import discontinuity { Record, Trait, analyze }
import random
import ./studies { one_if, step, zero }

const study_count = 500

// What became of 100 studies.
type Rates {
  jump_holds: F64,
  median_length: F64,
  // The most that any one of the three checks raises.
  false_alarms: F64,
  effect_given: F64,
  // Of 100 effects that are given, how many have 1 in their interval.
  effect_holds: F64,
}

// `draw_school` is given a school's shock, and returns its records.
fn rates(
  schools: Size,
  true_jump: F64,
  draw_school: fn(edit random.Rng, F64) -> List<Record>,
) -> Rates {
  var rng = random.new(2027), lengths = List<F64>(), alarms = [0; 3]
  var holds = 0, given = 0, effect_holds = 0
  for _ in 0..study_count {
    var records = List<Record>(), values = List<F64?>()
    for cluster in 0..schools {
      (shock, shared_trait) = (0.5 * rng.normal(), rng.normal())
      for record in draw_school(edit rng, shock) {
        records.push(Record { ..record, cluster })
        values.push(shared_trait)
      }
    }

    report = analyze(records, zero, [Trait { name: "shared", values }])
    jump = report.estimate.outcome_jump
    lengths.push(jump.high - jump.low)
    if jump.low <= true_jump <= jump.high { holds += 1 }
    if report.bunching.is_suspicious { alarms[0] += 1 }
    if report.false_cutoffs.any(check => check.finding is :suspicious(_)) { alarms[1] += 1 }
    if report.traits[0].finding is :suspicious(_) { alarms[2] += 1 }
    if report.estimate.effect is :estimated(size) {
      given += 1
      if size.low <= 1.0 <= size.high { effect_holds += 1 }
    }
  }

  Rates {
    jump_holds: percent(holds, study_count),
    median_length: lengths.sorted()[study_count / 2],
    false_alarms: percent(max(alarms[0], max(alarms[1], alarms[2])), study_count),
    effect_given: percent(given, study_count),
    effect_holds: percent(effect_holds, given),
  }
}

fn percent(count: Int, total: Int) -> F64 { 100.0 * F64(count) / F64(total) }

fn expect_honest(found: Rates) {
  expect found.jump_holds >= 92.0
  expect found.false_alarms <= 9.0
}

fn pupil(
  edit rng: random.Rng,
  score: F64,
  shock: F64,
  is_treated: Bool,
  gain: F64 = 1.0,
) -> Record {
  Record { score, outcome: score + shock + rng.normal() + gain * one_if(is_treated), is_treated }
}

// Its pupils share a score, and the school is treated whole, with a chance that goes by its score.
fn whole_school(
  edit rng: random.Rng,
  size: Size,
  shock: F64,
  chance_at: fn(F64) -> F64,
) -> List<Record> {
  score = rng.normal()
  is_treated = rng.chance(chance_at(score))
  List.filled_by(size, _ => pupil(edit rng, score, shock, is_treated))
}

test "schools that each have one score get honest intervals, about as short as their means'" {
  set_time_limit(300s)
  found = rates(150, 1.0, (rng, shock) => whole_school(edit rng, 30, shock, step))
  expect_honest(found)
  expect found.median_length <= 2.3
}

test "schools of very different sizes get honest intervals" {
  set_time_limit(300s)
  expect_honest(rates(150, 1.0, (rng, shock) => {
    size = [5, 5, 20, 20, 100][rng.below(5)]
    whole_school(edit rng, size, shock, step)
  }))
}

test "a yes/no outcome in schools gets honest intervals" {
  set_time_limit(300s)
  expect_honest(rates(150, 0.0, (rng, shock) => {
    whole_school(edit rng, 30, shock, step)
      .map(record => Record { ..record, outcome: one_if(shock + rng.normal() > 0.0) })
  }))
}

// Each of its 500 pupils has a score, and the school has its own gain from the treatment.
fn large_school(edit rng: random.Rng, shock: F64) -> List<Record> {
  gain = 1.0 + rng.normal()
  List.filled_by(500, _ => {
    score = rng.normal()
    pupil(edit rng, score, shock, score >= 0.0, gain)
  })
}

test "twenty schools that span the cutoff get honest intervals, from which their shocks cancel" {
  set_time_limit(300s)
  found = rates(20, 1.0, large_school)
  expect_honest(found)
  expect found.median_length <= 1.3
}

test "five schools that span the cutoff get honest intervals" {
  set_time_limit(300s)
  expect_honest(rates(5, 1.0, large_school))
}

test "schools that are treated whole get their effect when the rule changes their chance" {
  set_time_limit(300s)
  found = rates(1000, 0.7, (rng, shock) => {
    whole_school(edit rng, 10, shock, score => 0.1 + 0.7 * step(score))
  })

  expect_honest(found)
  expect found.effect_given >= 95.0 and found.effect_holds >= 92.0
}

test "schools that are treated whole seldom get an effect when the rule changes nothing" {
  set_time_limit(300s)
  found = rates(1000, 0.0, (rng, shock) => whole_school(edit rng, 10, shock, _ => 0.4))
  expect_honest(found)
  expect found.effect_given <= 8.0
}

test "schools that are treated whole seldom get an effect when their chance climbs smoothly" {
  set_time_limit(300s)
  found = rates(300, 0.0, (rng, shock) => {
    whole_school(edit rng, 10, shock, score => 1.0 / (1.0 + (-12.0 * score).exp()))
  })

  expect found.effect_given <= 8.0
}
