// Looks for jumps where there should be none.

import ./clusters { are_clustered }
import ./design { Cutoff, Problem, Record, check_records, records_on }
import ./distinct { longest_list }
import ./fitting { jump_if_any, jump_in_outcome }
import ./left_out { LeftOut }
import ./jump { Jump }
import ./kept { differ_only_within, is_left_out, kept_of, same_blur }
import ./options { Options }
import ./sample { Sample, map_samples }
import ./significance { Confidence }
import ./study { Study }
import ./yes_no { OutcomeKind, outcome_kind }

pub type Finding =
  // No jump was found. Its interval says how large a one could have been missed.
  | passed(Jump)
  | suspicious(Jump)
  | untested(Problem)

pub spec fn measured(finding: Finding) -> Jump? {
  match finding {
    :passed(jump) | :suspicious(jump) => jump
    :untested(_) => none
  }
}

pub spec fn is_sound(finding: Finding) -> Bool {
  if measured(finding) is some(jump) { jump.is_sound() } else { true }
}

// Says that each finding goes by its p-value, and that those which were tested share the chance of
// a false alarm equally.
spec fn are_fairly_judged(findings: [Finding], confidence: F64) -> Bool {
  test_count = findings.count(finding => finding is not :untested(_))
  every finding in findings {
    if measured(finding) is some(jump) {
      (finding is :suspicious(_)) == (jump.p_value * F64(test_count) < 1.0 - confidence)
    }
  }
}

pub data FalseCutoff { score: F64, finding: Finding }

pub fn check_false_cutoffs(records: [Record], cutoff: Cutoff, options: Options) -> List<FalseCutoff>
    fails Problem {
  claim if succeeds {
    are_fairly_judged(result.map(check => check.finding), options.confidence)
  }

  claim if succeeds {
    used = kept_of(records, cutoff, options.leave_out_within)
    every check in result {
      own = records_on(cutoff.side_of(check.score), used, cutoff)
      there = Cutoff { ..cutoff, score: check.score }
      identical(measured(check.finding), jump_if_any(own, outcome_kind(used), there, options))
    }
  }

  study = Study.new(records, cutoff, options)
  kept = study.kept()
  scores = options.false_cutoffs else middle_scores(kept, cutoff, options)
  if not scores.all(score => score.is_finite()) { fail :cutoff_not_finite }
  attempts = scores.map(score => attempt_false_cutoff(score, kept, cutoff, options))
  findings = judge(attempts, options.confidence)
  List.filled_by(scores.size, i => FalseCutoff { score: scores[i], finding: findings[i] })
}

// Uses the records on just one side of the real cutoff, so that the real jump can't show up here.
fn attempt_false_cutoff(
  score: F64,
  records: [Record],
  cutoff: Cutoff,
  options: Options,
) -> Attempt {
  claim if score == cutoff.score { result is :refused(_) }

  one_side = records_on(cutoff.side_of(score), records, cutoff)
  attempt(one_side, outcome_kind(records), Cutoff { ..cutoff, score }, options)
}

// Returns the default false cutoffs, in order.
fn middle_scores(records: [Record], cutoff: Cutoff, options: Options) -> List<F64> fails Problem {
  (ineligible, eligible) =
    map_samples(records, cutoff, options.min_distinct_scores, sample => middle_score(sample))
  [ineligible, eligible].sorted()
}

// Returns the middle of a side's distinct scores, where a false cutoff has the most on both sides.
fn middle_score(sample: Sample) -> F64 {
  half = sample.distances.size / 2
  sample.score_at((sample.distances[half - 1] + sample.distances[half]) / 2.0)
}

// Something that was settled before the treatment, such as age. It has a value for each record, in
// the records' order, or none where that's unknown.
pub data Trait { name: Text, values: List<F64?> }

// Says that a trait has a value for each record, and that those which are known are finite.
pub spec fn fits(column: Trait, records: [Record]) -> Bool {
  column.values.size == records.size and every value in column.values {
    if value is some(number) { number.is_finite() }
  }
}

pub data TraitCheck { name: Text, finding: Finding }

pub fn check_traits(
  records: [Record],
  traits: [Trait],
  cutoff: Cutoff,
  options: Options,
) -> List<TraitCheck> fails Problem {
  claim if succeeds { result.size == traits.size }
  claim if succeeds {
    every check in result { is_sound(check.finding) }
  }

  claim if succeeds {
    every column in traits { fits(column, records) }
  }

  claim if succeeds {
    are_fairly_judged(result.map(check => check.finding), options.confidence)
  }

  claim if succeeds {
    every i, check in result {
      if LeftOut.of(records, cutoff, options) returns nearest
          and with_trait_as_outcome(records, traits[i], nearest) returns known
          and jump_if_any(known, outcome_kind(known), cutoff, options) returns jump {
        identical(measured(check.finding), jump)
      }
    }
  }

  check_records(records, cutoff)
  left_out = LeftOut.of(records, cutoff, options)
  attempts = traits.map(each => {
    known = with_trait_as_outcome(records, each, left_out)
    attempt(known, outcome_kind(known), cutoff, options)
  })

  findings = judge(attempts, options.confidence)
  List.filled_by(traits.size, i => TraitCheck { name: traits[i].name, finding: findings[i] })
}

// Returns the records that are kept and have a known value. The rest have their values checked too.
fn with_trait_as_outcome(records: [Record], column: Trait, left_out: LeftOut?) -> List<Record>
    fails Problem {
  claim succeeds == fits(column, records)
  claim if succeeds and left_out is some(nearest) {
    identical(result, nearest.outside(known_among(records, column.values, records.size)))
  }

  claim if succeeds and are_clustered(records) { are_clustered(result) }

  if column.values.size != records.size { fail :trait_size_differs(column.name) }
  var known = List<Record>()
  for i, value in column.values {
    outcome = value else continue
    if not outcome.is_finite() { fail :trait_not_finite(column.name) }
    known.push(Record { ..records[i], outcome })
  }

  if left_out is some(nearest) { nearest.outside(known) } else { known }
}

// Those of the first `count` records whose value is known, with that as their outcome.
spec fn known_among(records: [Record], values: [F64?], count: Int) -> [Record] {
  claim result.size <= max(count, 0)

  if count <= 0 or count > records.size or count > values.size { return [] }
  before = known_among(records, values, count - 1)
  outcome = values[count - 1] else return before
  before + [Record { ..records[count - 1], outcome }]
}

// Says that two traits are the same, but for the values of records that are left out.
pub spec fn agree_outside(
  reach: F64,
  x: Trait,
  y: Trait,
  records: [Record],
  cutoff: Cutoff,
) -> Bool {
  x.name == y.name
    and x.values.size == y.values.size == records.size
    and every i in 0..records.size {
      identical(x.values[i], y.values[i]) or is_left_out(records[i].score, records, cutoff, reach)
    }
}

pub proof fn left_out_values_are_unused(
  reach: F64,
  a: [Record],
  b: [Record],
  x: Trait,
  y: Trait,
  cutoff: Cutoff,
  options: Options,
) {
  require options.leave_out_within is some(given) and identical(given, reach)
  require differ_only_within(reach, a, b, cutoff), agree_outside(reach, x, y, a, cutoff)

  claim if LeftOut.of(a, cutoff, options) returns p
      and LeftOut.of(b, cutoff, options) returns q
      and with_trait_as_outcome(a, x, p) returns first
      and with_trait_as_outcome(b, y, q) returns second {
    identical(first, second)
  }

  same_blur(:ineligible, a, b, cutoff)
  same_blur(:eligible, a, b, cutoff)
  if LeftOut.of(a, cutoff, options) returns p
      and LeftOut.of(b, cutoff, options) returns q
      and p is some(left_out) {
    prove identical(p, q)
    known_are_the_same(left_out, a, b, x.values, y.values, a.size)
  }
}

proof fn known_are_the_same(
  left_out: LeftOut,
  a: [Record],
  b: [Record],
  x: [F64?],
  y: [F64?],
  count: Int,
) {
  require a.size == b.size == x.size == y.size, 0 <= count <= a.size <= longest_list
  require every i in 0..a.size {
    identical(b[i], Record { ..a[i], outcome: b[i].outcome })
      and (identical(x[i], y[i]) or not left_out.keeps(a[i]))
  }

  claim identical(
    left_out.outside(known_among(a, x, count)),
    left_out.outside(known_among(b, y, count)),
  )

  if count > 0 { known_are_the_same(left_out, a, b, x, y, count - 1) }
}

type Attempt = measured(Jump) | refused(Problem)

fn attempt(records: [Record], kind: OutcomeKind, cutoff: Cutoff, options: Options) -> Attempt {
  claim if result is :measured(jump) { jump.is_sound() }

  jump = jump_in_outcome(records, kind, cutoff, options) catch problem { return :refused(problem) }
  :measured(jump)
}

fn judge(attempts: [Attempt], confidence: Confidence) -> List<Finding> {
  claim are_fairly_judged(result, confidence)

  test_count = attempts.count(each => each is :measured(_))
  attempts.map(each => match each {
    :measured(jump) if significance.is_significant(jump.p_value, test_count, confidence) =>
      :suspicious(jump)
    :measured(jump) => :passed(jump)
    :refused(problem) => :untested(problem)
  })
}
