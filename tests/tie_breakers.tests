// Whole marks with a tiny number added to each, as when a lottery breaks ties.

import discontinuity { Cutoff, Options, Record, Report, Rule, Shortage }
import discontinuity { analyze, check_bunching, estimate }
import random
import ./answers { expect_digits, expect_effect, few_scores }
import ./studies { coarse_curve, fifty, one_if, sharp, step, whole_numbers, whole_scored, wobble }
import ./studies { zero }

// Each mark has 110 records in a row, and record i of those gains i millionths.
fn with_lottery(records: [Record]) -> List<Record> {
  List.filled_by(records.size, i => {
    Record { ..records[i], score: records[i].score + F64(i % 110) / 1e6 }
  })
}

fn even_marks() -> List<Record> {
  whole_scored(0, 99, 110, (score, i) => {
    10.0 * (score / 5.0).sin() + wobble(i) + 4.0 * one_if(score >= 50.0)
  })
}

test "lottery numbers in millionths leave the intervals short, and the checks passed" {
  report = analyze(with_lottery(even_marks()), fifty)
  expect report.estimate.effect is :estimated(size)
    and size.low <= 4.0 <= size.high
    and size.high - size.low < 2.0

  expect report.verdict() == :passed
  for check in report.false_cutoffs {
    expect check.finding is :passed(jump) and jump.high - jump.low < 2.0
  }
}

test "marks that are too few for their curve are warned of, in spite of a tie-breaker" {
  found = estimate(with_lottery(coarse_curve()), fifty)
  expect found.outcome_jump.high - found.outcome_jump.low < 10.0
  expect found.warnings == estimate(coarse_curve(), fifty).warnings
  expect not found.warnings.is_empty()
}

test "drawn marks with up to a thousandth added get short intervals that hold the truth" {
  var rng = random.new(2027), short = 0, holding = 0
  for _ in 0..400 {
    records = List.filled_by(2000, _ => {
      score = F64(40 + rng.below(20)) + 0.001 * rng.float()
      is_treated = score >= 50.0
      Record { score, outcome: 0.3 * score + one_if(is_treated) + rng.normal(), is_treated }
    })

    :estimated(size) = estimate(records, fifty).effect else panic("everyone follows the rule")
    if size.high - size.low < 2.0 { short += 1 }
    if size.low <= 1.0 <= size.high { holding += 1 }
  }

  expect short >= 380 and holding >= 360
}

type Marks = u8 where it <= 12
type Digits = u8 where 3 <= it <= 12

// There are 2 to 26 marks on a side, each with enough records to show a tie-breaker. The treated
// share climbs beside its jump, or is level.
fn drawn_crowded_marks(edit rng: random.Rng) -> List<Record> {
  (reach, least) = (2.0 + F64(rng.below(25)), 8 + rng.below(60))
  (bend, climb, has_clusters) = (rng.float().powi(3), 0.3 * F64(rng.below(2)), rng.chance(0.3))
  List
    .filled_by(2 * reach.to_int_clamped(0, 30), i => F64(i) - reach)
    .flat_map(score => List.filled_by(least + rng.below(10), _ => {
      is_treated = rng.chance(0.6 * step(score) + climb / (1.0 + (-score).exp()))
      Record {
        score,
        outcome: bend * score * score + one_if(is_treated) + rng.normal(),
        is_treated,
        cluster: if has_clusters { rng.below(12) } else { none },
      }
    }))
}

fn counts_in(report: Report) -> List<Int> {
  found = report.estimate
  [found.ineligible_line, found.eligible_line].flat_map(line => {
    [line.record_count, line.distinct_scores, line.cluster_count else 0]
  }) + [found.left_out_count]
}

fn with_draws(records: [Record], digits: Int, edit rng: random.Rng) -> List<Record> {
  records.map(record => Record { ..record, score: record.score + 0.1.powi(digits) * rng.float() })
}

fn has_same_estimate(a: Report, b: Report) -> Bool {
  (first, second) = (a.estimate.outcome_jump, b.estimate.outcome_jump)
  slack = 0.05 * (first.high - first.low)
  counts_in(a) == counts_in(b)
    and a.estimate.warnings == b.estimate.warnings
    and first.low.is_near(second.low, slack)
    and first.high.is_near(second.high, slack)
}

test "with a given width, a tie-breaker changes no count, no warning and no refusal" (
  seed: Int,
  digits: Digits,
  is_below: Bool,
  width: Marks,
  reach: Marks?,
) {
  var rng = random.new(seed)
  marks = drawn_crowded_marks(edit rng)
  broken = with_draws(marks, digits, edit rng)
  cutoff = Cutoff { score: 0.0, rule: if is_below { Rule.below } else { Rule.at_or_above } }
  options = Options {
    width: F64(width) + 1.0,
    leave_out_within: reach.map(count => F64(count / 6)),
  }

  plain = analyze(marks, cutoff, [], options) catch problem {
    expect analyze(broken, cutoff, [], options) fails problem
    return
  }

  found = analyze(broken, cutoff, [], options)
  expect counts_in(found) == counts_in(plain)
  expect found.estimate.warnings == plain.estimate.warnings
}

// A chosen width or a test can fall so near a threshold that the least change takes it across.
test "with chosen widths, a tie-breaker leaves nearly every report about as it is" {
  digits = each(3, 6, 9)
  var rng = random.new(2027), studies = 0, alike = 0
  while studies < 300 {
    marks = drawn_crowded_marks(edit rng)
    plain = analyze(marks, zero) catch :too_few_scores(_) { continue }
    found = analyze(with_draws(marks, digits, edit rng), zero)
    studies += 1
    if has_same_estimate(plain, found)
        and (found.estimate.effect is :withheld(_)) == (plain.estimate.effect is :withheld(_))
        and found.bunching.p_value.is_near(plain.bunching.p_value, 0.02)
        and found.verdict() == plain.verdict() {
      alike += 1
    }
  }

  expect alike >= 288
}

test "the exact score decides the side, and marks that a lottery splits don't look bunched" {
  losers = each(1, 30, 55, 80, 109)
  cutoff = Cutoff { score: 50.0 + (F64(losers) - 0.5) / 1e6, rule: each(Rule.all) }
  records = with_lottery(even_marks())
  report = analyze(records, cutoff, [], Options { width: 10.0 })
  counts =
    [report.estimate.ineligible_line, report.estimate.eligible_line].map(line => line.record_count)

  below_first = if cutoff.side_of(0.0) == :ineligible { counts } else { counts.reversed() }
  expect below_first == [9 * 110 + losers, 10 * 110 - losers]
  expect report.bunching.p_value > 0.95
}

test "a split mark that has a record exactly at the cutoff follows the rule, as it would whole" {
  marks = even_marks() + even_marks().filter(record => record.score == 50.0)
  cutoff = Cutoff { score: 50.0, rule: each(Rule.all) }
  found = check_bunching(with_lottery(marks), cutoff)
  (heaped, even) = match cutoff.side_of(50.0) {
    :eligible => (found.eligible_density, found.ineligible_density)
    :ineligible => (found.ineligible_density, found.eligible_density)
  }

  expect heaped > 220.0 and even.is_near(110.0, 0.1)
}

const splitting = Cutoff { score: 50.0000025, rule: :at_or_above }

// Each mark up to 60 has 11 records, of which three at 50 lose the lottery.
fn split_marks(from: Int) -> List<Record> {
  whole_numbers(from, 60).flat_map(mark => List.filled_by(11, i => {
    score = mark + F64(i) / 1e6
    is_treated = score >= splitting.score
    Record { score, outcome: 0.3 * mark + wobble(i) + 4.0 * one_if(is_treated), is_treated }
  }))
}

test "part of a split mark counts toward a line's minimum of scores" {
  found = estimate(split_marks(46), splitting, Options { width: 8.0 })
  expect_effect(found, [4.172, 3.41, 5.261])
  expect (found.ineligible_line.record_count, found.ineligible_line.distinct_scores) == (47, 5)
  expect found.warnings == [few_scores(:ineligible)]
}

test "the check for bunching needs a side's minimum of scores without the split mark" {
  shortage = Shortage { side: :ineligible, found: 4, needed: 5 }
  expect check_bunching(split_marks(46), splitting) fails :too_few_scores(shortage)
  expect analyze(split_marks(46), splitting) fails :too_few_scores(shortage)

  found = check_bunching(split_marks(45), splitting)
  expect not found.is_suspicious
  expect_digits([found.ineligible_density, found.eligible_density], [11.0, 11.0])
}

test "marks that really are nudged look bunched, with a tie-breaker too" {
  (from, to, cutoff) = each(
    (50.0, 49.0, Cutoff { score: 50.0, rule: :below }),
    (49.0, 50.0, fifty),
    (49.0, 50.0, Cutoff { ..fifty, score: 50.00003 }),
  )

  var records = even_marks()
  for i in 0..records.size by 2 {
    if records[i].score == from { records[i].score = to }
  }

  expect check_bunching(with_lottery(records), cutoff).is_suspicious
}

test "a lottery at just the cutoff's mark counts as that one mark" {
  records = coarse_curve()
  broken = List.filled_by(records.size, i => {
    Record { ..records[i], score: records[i].score + one_if(i / 110 == 10) * F64(i % 110) / 1e6 }
  })

  expect counts_in(analyze(broken, fifty)) == counts_in(analyze(records, fifty))
}

test "sums in 32-bit floats get the windows and the interval of exact sums" {
  var rng = random.new(1), exact = List<Record>(), rough = List<Record>()
  for _ in 0..5000 {
    tenths = List.filled_by(10, _ => rng.below(11))
    var total: F32 = 0.0
    for each in tenths { total += F32(each) / 10.0 }
    score = F64(tenths.sum()) / 10.0
    outcome = 3.0 * (2.0 * score).sin() + one_if(score > 5.55) + rng.normal()
    exact.push(Record { score, outcome, is_treated: score > 5.55 })
    rough.push(Record { score: F64(total), outcome, is_treated: score > 5.55 })
  }

  cutoff = Cutoff { score: 5.55, rule: :above }
  (wanted, found) = (analyze(exact, cutoff), analyze(rough, cutoff))
  expect counts_in(found) == counts_in(wanted) and found.verdict() == wanted.verdict()
  expect found.estimate.outcome_jump.low.is_near(wanted.estimate.outcome_jump.low, 1e-3)
}

type Spread = u8 where it <= 30

test "fine scores all stay distinct, with a long tail, a few wild ones and a far heap" (
  seed: Int,
  count: u8,
  spread: Spread,
  wild: [u32; 3],
) {
  var rng = random.new(seed)
  near = List.filled_by(20 + Int(count), _ => {
    rng.float() * (F64(spread) / 10.0 * rng.normal()).exp()
  })

  missing = List.filled(near.size / 2, 999_999.0)
  scores = whole_numbers(-9, -1) + near + wild.map(each => F64(each) + rng.float()) + missing
  line = estimate(sharp(scores, step), zero, Options { width: near.max() else 1.0 }).eligible_line
  expect line.distinct_scores == line.record_count
}

test "a clump counts as one score only if it's under a hundredth as wide as the gaps" {
  (spread, distinct) = each((0.0098, 6), (0.0101, 18))
  scores = whole_numbers(-20, 19).flat_map(mark => [mark, mark + spread / 2.0, mark + spread])
  found = estimate(sharp(scores, step), zero, Options { width: 5.5 })
  expect found.eligible_line.distinct_scores == distinct
}

test "one mark or a few are too few, however many lottery numbers they have" {
  found = each(1..=4)
  records = with_lottery(even_marks()).filter(record => record.score >= F64(50 - found))
  shortage = Shortage { side: :ineligible, found, needed: 5 }
  expect estimate(records, fifty) fails :too_few_scores(shortage)
}
