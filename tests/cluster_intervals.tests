// The intervals of a study that has clusters.

import discontinuity { Cutoff, Jump, Line, Options, Record, Report, Rule, Trait, analyze, estimate }
import random
import ./answers { jumps_in }
import ./studies { drawn_schools, fifty, graded_schools, numbered, one_if, shared_schools, sharp }
import ./studies { step, unclustered, whole_numbers, zero }

test "schools of identical records get the intervals of one record for each school" {
  options = Options { width: 20.0 }
  plain = "{analyze(unclustered(graded_schools(30)), fifty, [], options)}"
  expect plain.contains("Effect of treatment: 5.18 (5.18 to 7.207)\n")
  expect plain.contains("False cutoff at 74.75: suspicious")

  records = each(graded_schools(30), unclustered(graded_schools(1)))
  report = analyze(records, fifty, [], options)
  expect "{report}".contains("Effect of treatment: 5.18 (0.7921 to 12.1)\n")
  expect "{report}".contains("False cutoff at 74.75: passed, jump -0.8642 (-7.43 to 3.779)")
  expect report.verdict() == :passed and report.estimate.warnings.is_empty()

  narrow = analyze(records, fifty, [], Options { width: 5.0 })
  expect "{narrow}".contains("Effect of treatment: 8.9 (-15.1 to 36.39)\n")
}

test "the order of the records and the numbers of their clusters don't matter" {
  options = each(Options { width: 20.0 }, Options {})
  var rng = random.new(1), shuffled = graded_schools(30)
  rng.shuffle(edit shuffled)
  changed = each(
    shuffled,
    renumbered(graded_schools(30), school => -1_000_003 * school),
    renumbered(graded_schools(30), school => if school % 2 == 0 {
      Int.min_value() + school
    } else {
      Int.max_value() - school
    }),
  )

  expect "{analyze(changed, fifty, [], options)}"
    == "{analyze(graded_schools(30), fifty, [], options)}"
}

fn renumbered(records: [Record], number_of: fn(Int) -> Int) -> List<Record> {
  records.map(record => Record {
    ..record,
    cluster: record.cluster.map(school => number_of(school)),
  })
}

fn expect_same(a: Jump, b: Jump) {
  tolerance = 1e-6 * (a.high - a.low) + 1e-9
  expect a.value.is_near(b.value, tolerance)
  expect a.low.is_near(b.low, tolerance) and a.high.is_near(b.high, tolerance)
  expect a.p_value.is_near(b.p_value, 1e-6)
}

test "what a cluster has in common on both sides cancels from the jump" {
  options = Options { width: 15.0 }
  jump = estimate(shared_schools(0.0), fifty, options).outcome_jump
  expect jump.value.is_near(4.793, 0.0005)
  expect_same(jump, estimate(shared_schools(100.0), fifty, options).outcome_jump)

  (shock, interval) = each((0.0, "(3.079 to 7.528)"), (100.0, "(-248.9 to 259.5)"))
  expect "{analyze(unclustered(shared_schools(shock)), fifty, [], options)}".contains(
    "Jump in outcome: 4.793 {interval}"
  )
}

fn expect_same_jumps(a: Report, b: Report) {
  others = jumps_in(b)
  for i, each_jump in jumps_in(a) {
    expect (each_jump is none) == (others[i] is none)
    if each_jump is some(jump) and others[i] is some(other) { expect_same(jump, other) }
  }
}

fn analyze_with_trait(records: [Record], options: Options) -> Report {
  wave = Trait {
    name: "wave",
    values: records.map(record => (9.0 * record.outcome + record.score).sin()),
  }

  analyze(records, fifty, [wave], options)
}

type Copies = u8 where 2 <= it <= 7

test "copies add no certainty" (seed: u16, copies: Copies, width: u8) {
  var rng = random.new(seed)
  records = drawn_schools(edit rng)
  options = Options { width: 0.5 + F64(width) / 4.0 }
  expect_same_jumps(
    analyze_with_trait(records, options),
    analyze_with_trait(records.repeat(copies), options),
  )
}

// Smooth, jumping and yes/no studies, with fine or whole scores.
fn varied_study(edit rng: random.Rng) -> List<Record> {
  is_whole = rng.chance(0.5)
  is_yes_no = rng.chance(0.3)
  steepness = [0.1, 0.5, 1000.0][rng.below(3)]
  List.filled_by(40 + rng.below(400), _ => {
    exact = 50.0 + 10.0 * rng.normal()
    score = if is_whole { exact.round() } else { exact }
    is_treated = rng.chance(0.05 + 0.9 / (1.0 + (steepness * (49.9 - score)).exp()))
    outcome = (score / 5.0).sin() + one_if(is_treated) + rng.normal()
    Record { score, outcome: if is_yes_no { one_if(outcome > 2.0) } else { outcome }, is_treated }
  })
}

test "if each record has a cluster of its own, every number is as it is without clusters" (
  seed: u16,
  rule: Rule,
  width: u8?,
) {
  var rng = random.new(seed)
  records = varied_study(edit rng)
  cutoff = Cutoff { ..fifty, rule }
  options = Options { width: width.map(each => 0.5 + F64(each) / 8.0) }
  traits = [
    Trait {
      name: "patchy",
      values: records.map(_ => if rng.chance(0.7) { rng.normal() } else { none }),
    },
  ]
  plain = analyze(records, cutoff, traits, options)
  found = analyze(numbered(records), cutoff, traits, options)
  expect_same_jumps(plain, found)
  expect found.bunching == plain.bunching and found.verdict() == plain.verdict()
  for (line, other) in [
    (plain.estimate.ineligible_line, found.estimate.ineligible_line),
    (plain.estimate.eligible_line, found.estimate.eligible_line),
  ] {
    expect other == Line { ..line, cluster_count: line.record_count }
  }

  match plain.estimate.effect {
    :withheld(_) => expect found.estimate.effect == plain.estimate.effect
    :estimated(size) => {
      tolerance = 1e-6 * (size.high - size.low)
      expect found.estimate.effect is :estimated(other)
        and other.value == size.value
        and other.low.is_near(size.low, tolerance)
        and other.high.is_near(size.high, tolerance)
    }
  }
}

test "a cluster that the curve can't do without gets an interval that allows for its shock" {
  // The eligible side's other clusters have just its one or two highest scores.
  lowest = each(68.0, 69.0)
  records = shared_schools(0.0)
    .filter(record => record.score < 50.0 or record.score >= lowest or record.cluster == 0)
    .map(record => {
      is_shocked = record.cluster == 0 and record.score >= 50.0
      Record { ..record, outcome: record.outcome + 1000.0 * one_if(is_shocked) }
    })

  options = Options { width: 30.0 }
  jump = estimate(records, fifty, options).outcome_jump
  expect jump.low < 4.0 < jump.high
  expect_same(jump, estimate(records.repeat(3), fifty, options).outcome_jump)
}

test "a side whose curve would hang on a single score's cluster is refused, as for a record" {
  records = numbered(sharp(whole_numbers(-20, 3) + [1e9], step)).repeat(each(1, 3))
  expect estimate(records, zero) fails :scores_too_clustered(:eligible)
}

test "a cluster that dwarfs the rest gets an interval" {
  records = shared_schools(0.0).filter(record => record.cluster is some(0..=3))
  giant = records.filter(record => record.cluster == 0).repeat(10_000)
  expect estimate(records + giant, fifty, Options { width: 15.0 }).outcome_jump.degrees_of_freedom
    < 1.1
}

test "a rare event that whole schools have is as uncertain as with one record for each" {
  events: List<Int> = each([], [70, 130], [99, 100, 101])
  single = graded_schools(1).map(record => {
    Record { ..record, outcome: one_if(record.cluster is some(school) and events.has(school)) }
  })

  plain = estimate(unclustered(single), fifty, Options { width: 20.0 })
  found = estimate(single.repeat(30), fifty, Options { width: 20.0 })
  expect_same(found.outcome_jump, plain.outcome_jump)
  expect (found.effect, plain.effect) is (:estimated(a), :estimated(b))
    and a.low.is_near(b.low, 1e-9)
    and a.high.is_near(b.high, 1e-9)
}
