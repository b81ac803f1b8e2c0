// The same study, with its scores in another unit.

import discontinuity { Cutoff, Finding, Options, Record, Report, Rule, Trait, analyze, estimate }
import random
import ./answers { expect_effect, few_clusters, few_scores, findings_in }
import ./studies { coarse_curve, one_if, wobble }

fn divided(records: [Record], divisor: F64) -> List<Record> {
  records.map(record => Record { ..record, score: record.score / divisor })
}

test "scores in tenths get the counts and the warning that whole ones do" {
  divisor = each(1.0, 10.0)
  cutoff = Cutoff { score: 50.0 / divisor, rule: :at_or_above }
  found = estimate(divided(coarse_curve(), divisor), cutoff)
  line = found.ineligible_line
  expect line.width.is_near(6.0 / divisor, 1e-12)
  expect (line.record_count, line.distinct_scores) == (550, 5)
  expect_effect(found, [2.898, 0.7775, 2.898])
  expect found.warnings == [few_scores(:ineligible)]
}

test "a cluster that's only on the window's edge isn't counted, in tenths either" {
  var records = List<Record>()
  for school in 0..10 {
    for mark in 30..70 {
      if school == 9 and (mark - 50).abs() < 8 { continue }
      (score, is_treated) = (F64(mark), mark >= 50)
      outcome = 0.3 * score + wobble(mark + 3 * school * school) + 4.0 * one_if(is_treated)
      records.push(Record { score, outcome, is_treated, cluster: school })
    }
  }

  divisor = each(1.0, 10.0)
  cutoff = Cutoff { score: 50.0 / divisor, rule: :at_or_above }
  found = estimate(divided(records, divisor), cutoff, Options { width: 8.0 / divisor })
  expect_effect(found, [3.731, 2.494, 4.571])
  expect (found.ineligible_line.record_count, found.eligible_line.record_count) == (63, 72)
  expect (found.ineligible_line.cluster_count, found.eligible_line.cluster_count) == (9, 9)
  expect found.warnings == [few_clusters(:ineligible), few_clusters(:eligible)]
}

// Whole scores around `origin`, with some missing. The treated share may be level or climb, and the
// records may be in clusters that span the scores or are bands of them.
fn drawn_patchy_marks(edit rng: random.Rng, origin: F64) -> List<Record> {
  (reach, most) = (8 + rng.below(25), [1, 3, 12, 40][rng.below(4)])
  (step, missing) = (1 + rng.below(2), [0.0, 0.0, 0.3][rng.below(3)])
  (bend, spread, clustering) = (rng.float().powi(3), [0.01, 1.0, 4.0][rng.below(3)], rng.below(4))
  var records = List<Record>()
  for place in -reach..=reach {
    if rng.chance(missing) { continue }
    x = F64(place * step)
    chance = 0.05 + 0.45 * one_if(x >= 0.0) + 0.45 / (1.0 + (-x / spread).exp())
    for _ in 0..1 + rng.below(most) {
      is_treated = rng.chance(chance)
      cluster = [none, none, some(rng.below(11)), some((place + reach) / 2)][clustering]
      outcome = bend * x * x + one_if(is_treated) + rng.normal()
      records.push(Record { score: origin + x, outcome, is_treated, cluster })
    }
  }

  records
}

fn kind_of(finding: Finding) -> Text {
  match finding {
    :passed(jump) => "passed, p = {jump.p_value.to_fixed(3)}"
    :suspicious(jump) => "suspicious, p = {jump.p_value.to_fixed(3)}"
    :untested(problem) => "{problem}"
  }
}

// A report's counts, warnings and verdicts, and the p-values behind them.
fn unitless_parts(report: Report) -> List<Text> {
  found = report.estimate
  var parts = [found.ineligible_line, found.eligible_line].map(line => {
    "{line.record_count} {line.distinct_scores} {line.cluster_count else 0}"
  })

  parts.push("{found.left_out_count} {found.warnings}")
  parts.push(if found.effect is :withheld(reason) { "{reason}" } else { "estimated" })
  parts.push("{report.verdict()} {report.bunching.p_value.to_fixed(3)}")
  parts + findings_in(report).map(finding => kind_of(finding))
}

type Marks = u8 where it <= 12
type Minimum = u8 where 4 <= it <= 7

test "the scores' unit changes no count, no warning and no verdict" (
  seed: Int,
  origin: i16,
  rule: Rule,
  minimum: Minimum,
  width: Marks?,
  reach: Marks?,
) {
  var rng = random.new(seed)
  records = drawn_patchy_marks(edit rng, F64(origin))
  score = F64(origin) - [0.0, 0.0, 0.5][rng.below(3)]
  age = Trait { name: "age", values: records.map(_ => rng.normal()) }
  answers = [1.0, 10.0, [100.0, 3.0, 0.7, 2.54][rng.below(4)]].map(divisor => {
    options = Options {
      min_distinct_scores: Int(minimum),
      width: width.map(marks => (F64(marks) + 1.0) / divisor),
      leave_out_within: reach.map(marks => F64(marks / 3) / divisor),
    }

    cutoff = Cutoff { score: score / divisor, rule }
    report = analyze(divided(records, divisor), cutoff, [age], options) catch problem {
      return ["{problem}"]
    }

    unitless_parts(report)
  })

  expect answers[1] == answers[0] and answers[2] == answers[0]
}
