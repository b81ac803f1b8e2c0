import discontinuity {
  Cutoff, Line, Options, Record, Rule, Side, Trait, IntervalWarning, analyze, estimate,
}
import random
import ./answers { few_clusters, few_outcomes, few_scores }
import ./studies { banded, coarse_curve, evenly_scored, fifty, graded_schools, numbered, one_if }
import ./studies { strong_curve, whole_numbers, whole_scored, wobble }

fn five_costs(cost: F64) -> List<Record> {
  evenly_scored(i => cost * one_if([5, 20, 40, 160, 190].has(i)))
}

test "a cost that five of 200 people have is warned of on both sides, and its checks still pass" {
  text = "{analyze(five_costs(1200.0), fifty)}"
  lines = text.lines()
  expect lines[0] == "Effect of treatment: 0 (0 to 0)"
  expect lines[5..8] == [
    "Warning: intervals may be too narrow, since few outcomes in the ineligible window differ from the rest",
    "Warning: intervals may be too narrow, since few outcomes in the eligible window differ from the rest",
    "Checks: passed",
  ]
}

test "a rare yes/no outcome gets no warning" {
  expect estimate(five_costs(1.0), fifty).warnings.is_empty()
}

test "one outcome that isn't 0 or 1 brings the warning of few outcomes to both sides" {
  var records = five_costs(1.0)
  records[199].outcome = 2.0
  expect estimate(records, fifty).warnings == [few_outcomes(:ineligible), few_outcomes(:eligible)]
}

test "nine outcomes that differ from the rest are few, and ten aren't" {
  records = evenly_scored(i => 1200.0 * one_if(i % 5 == 2 and i != 147))
  found = estimate(records, fifty, Options { width: 25.0 })
  expect (found.ineligible_line.record_count, found.eligible_line.record_count) == (49, 50)
  expect found.warnings == [few_outcomes(:eligible)]
}

test "nine outcomes that differ from the rest are few, even if they're the first nine" {
  records = evenly_scored(i => if i < 109 { F64(i) } else { 0.0 })
  expect estimate(records, fifty, Options { width: 25.0 }).warnings == [few_outcomes(:eligible)]
}

test "the same outcome in just half of a window isn't enough for a warning" {
  found = estimate(evenly_scored(i => F64(i % 2 * i)), fifty, Options { width: 4.25 })
  expect (found.ineligible_line.record_count, found.eligible_line.record_count) == (8, 9)
  expect found.warnings == [few_outcomes(:eligible)]
}

// Each whole score from 0 to 99 has 11 noisy records, and there's no jump.
fn straight_line() -> List<Record> {
  whole_scored(0, 99, 11, (score, i) => 0.3 * score + wobble(i, 5.0))
}

test "coarse scores on a strong curve are warned of, on the side that has only the minimum" {
  text = "{analyze(coarse_curve(), fifty)}"
  lines = text.lines()
  expect lines[0] == "Effect of treatment: 2.898 (0.7775 to 2.898)"
  expect lines[3].ends_with(" 5 distinct scores") and lines[4].ends_with(" 6 distinct scores")
  expect lines[5..7] == [
    "Warning: intervals may miss, since the ineligible window holds only the minimum of distinct scores",
    "Checks: passed",
  ]
}

test "a window that's given is warned of if it holds just the minimum, whatever that is" {
  records = straight_line()
  roomy = estimate(records, fifty, Options { width: 6.5 })
  expect (roomy.ineligible_line.distinct_scores, roomy.eligible_line.distinct_scores) == (6, 7)
  expect roomy.warnings.is_empty()

  options = each(Options { width: 6.5, min_distinct_scores: 7 }, Options { width: 2.0 })
  expect estimate(records, fifty, options).warnings
    == [few_scores(:ineligible), few_scores(:eligible)]
}

test "warnings are given even if the effect is withheld" {
  records = straight_line().map(record => Record { ..record, is_treated: false })
  found = estimate(records, fifty, Options { width: 2.0 })
  expect found.effect is :withheld(_)
  expect found.warnings == [few_scores(:ineligible), few_scores(:eligible)]
}

test "the ineligible side's warnings come first, and within a side few outcomes does" {
  report = analyze(whole_scored(0, 99, 11, (_, _) => 0.3), fifty, [], Options { width: 2.0 })
  expect report.estimate.warnings == [
    few_outcomes(:ineligible),
    few_scores(:ineligible),
    few_outcomes(:eligible),
    few_scores(:eligible),
  ]

  expect "{report}".lines()[5..10] == [
    "Warning: intervals may be too narrow, since few outcomes in the ineligible window differ from the rest",
    "Warning: intervals may miss, since the ineligible window holds only the minimum of distinct scores",
    "Warning: intervals may be too narrow, since few outcomes in the eligible window differ from the rest",
    "Warning: intervals may miss, since the eligible window holds only the minimum of distinct scores",
    "Checks: passed",
  ]
}

test "false cutoffs and traits get no warnings" {
  // The outcome is constant at the false cutoff, and the trait is known at five scores on a side.
  records = whole_scored(0, 99, 11, (score, i) => if score < 40.0 { 0.3 } else { wobble(i, 5.0) })
  values = records.map(record => if 45.0 <= record.score < 55.0 { 0.3 } else { none })
  options = Options { width: 8.0, false_cutoffs: [20.0] }
  report = analyze(records, fifty, [Trait { name: "patchy", values }], options)
  expect report.verdict() == :passed and not "{report}".contains("Warning")
}

test "nine clusters in a window are few, and ten aren't" {
  report = analyze(graded_schools(30), fifty, [], Options { width: 5.0 })
  expect report.estimate.warnings == [few_clusters(:ineligible)]
  expect "{report}".lines()[5]
    == "Warning: intervals may miss, since the ineligible window holds fewer than 10 clusters"
}

test "a window that's widened to four clusters is warned of few clusters" {
  expect estimate(banded(score => score / 10), fifty, Options { width: 6.5 }).warnings
    == [few_clusters(:ineligible), few_clusters(:eligible)]
}

test "the warning of few outcomes counts the clusters that differ, even for a yes/no outcome" {
  cost = each(1200.0, 1.0)
  single = numbered(evenly_scored(i => cost * one_if(i % 5 == 2 and i != 147)))
  options = Options { width: 25.0 }
  expect estimate(single.flat_map(record => [record].repeat(3)), fifty, options).warnings
    == [few_outcomes(:eligible)]
  expect estimate(single, fifty, options).warnings.is_empty() == (cost == 1.0)
}

test "many outcomes that differ are few if their clusters are, even if they come first" {
  records = graded_schools(30).map(record => {
    Record { ..record, outcome: if record.score < 54.5 { record.score } else { 0.0 } }
  })

  expect estimate(records, fifty, Options { width: 25.0 }).warnings == [few_outcomes(:eligible)]
}

// The rules in the plainest way. `line` only says how far the side's window reaches. A record
// that's on its edge but for rounding is outside.
fn due_warnings(
  side: Side,
  line: Line,
  records: [Record],
  cutoff: Cutoff,
  minimum: Int,
) -> List<IntervalWarning> {
  window = records.filter(record => {
    cutoff.side_of(record.score) == side and (record.score - cutoff.score).abs() < line.width - 1e-9
  })

  is_yes_no = records.all(record => record.outcome == 0.0 or record.outcome == 1.0)
  has_few_outcomes = window.any(usual => {
    same = window.count(record => record.outcome == usual.outcome)
    others = window.filter(record => record.outcome != usual.outcome)
    F64(same) > F64(window.size) / 2.0 and (clusters_in(others) else others.size) < 10
  })

  is_any_shared =
    window.any(a => a.cluster is not none and window.count(b => b.cluster == a.cluster) > 1)

  var due = List<IntervalWarning>()
  if has_few_outcomes and (is_any_shared or not is_yes_no) { due.push(few_outcomes(side)) }
  if Set.of(window.map(record => record.score.bits())).size == minimum {
    due.push(few_scores(side))
  }

  if clusters_in(window) is some(count) and count < 10 { due.push(few_clusters(side)) }
  due
}

fn clusters_in(records: [Record]) -> Int? {
  if records.any(record => record.cluster is none) { return none }
  Set.of(records.map(record => record.cluster)).size
}

type Minimum = u8 where 4 <= it <= 8

test "a side is warned just when its window meets the rules" (
  seed: u16,
  rule: Rule,
  minimum: Minimum,
  has_clusters: Bool,
) {
  var rng = random.new(seed)
  cutoff = Cutoff { score: 0.0, rule }
  for _ in 0..20 {
    // Small studies with few values often land on the rules' edges, and some are yes/no.
    values = [0.0, -0.0, 1.0, 0.3, 0.1 + 0.2].first_items(3 + rng.below(3))
    usual = values[rng.below(values.size)]
    odd_share = rng.float()
    var scores = whole_numbers(-15, 15).flat_map(score => List.filled(1 + rng.below(3), score))
    rng.shuffle(edit scores)
    cluster_count = [12, 30, 1000][rng.below(3)]
    records = scores.map(score => Record {
      score,
      cluster: if has_clusters { rng.below(cluster_count) } else { none },
      outcome: if rng.chance(odd_share) { values[rng.below(values.size)] } else { usual },
      is_treated: rng.chance(if cutoff.side_of(score) == :eligible { 0.9 } else { 0.1 }),
    })

    var options = Options { min_distinct_scores: Int(minimum) }
    if rng.chance(0.5) { options.width = F64(1 + rng.below(16)) }
    found = estimate(records, cutoff, options)
    expect found.warnings
      == due_warnings(:ineligible, found.ineligible_line, records, cutoff, minimum)
        + due_warnings(:eligible, found.eligible_line, records, cutoff, minimum)
  }
}

// How many of 100 studies get a warning, and how many miss the truth without one.
type Rates { warned: F64, silent_misses: F64 }

fn rates(count: Size, true_jump: F64, draw: fn(edit random.Rng) -> (F64, F64)) -> Rates {
  var rng = random.new(2027), warned = 0, silent_misses = 0
  for _ in 0..500 {
    records = List.filled_by(count, _ => {
      (score, outcome) = draw(edit rng)
      Record { score, outcome, is_treated: score >= 50.0 }
    })

    found = estimate(records, fifty)
    jump = found.outcome_jump
    if not found.warnings.is_empty() {
      warned += 1
    } else if not (jump.low <= true_jump <= jump.high) {
      silent_misses += 1
    }
  }

  Rates { warned: F64(warned) / 5.0, silent_misses: F64(silent_misses) / 5.0 }
}

// Returns a score and a cost. The cost averages 1,000, so its true jump is -25.
fn rare_cost(edit rng: random.Rng) -> (F64, F64) {
  score = 100.0 * rng.float()
  has_cost = rng.chance(if score < 50.0 { 0.03 } else { 0.005 })
  (score, if has_cost { 1000.0 * (0.5 * rng.normal() - 0.125).exp() } else { 0.0 })
}

test "a rare cost's interval seldom misses without a warning" {
  set_time_limit(120s)
  expect rates(each(300, 3000), -25.0, rare_cost).silent_misses <= 8.0
}

test "a rare cost is seldom warned of in a study that's large enough for it" {
  set_time_limit(120s)
  found = rates(30_000, -25.0, rare_cost)
  expect found.silent_misses <= 8.0 and found.warned <= 5.0
}

test "an interval for coarse scores on a strong curve seldom misses without a warning" {
  set_time_limit(120s)
  found = rates(3000, 0.0, rng => {
    score = F64(40 + rng.below(20))
    (score, strong_curve(score) + rng.normal())
  })

  expect found.silent_misses <= 8.0
}

test "an ordinary study with whole scores is seldom warned" {
  set_time_limit(120s)
  found = rates(3000, 0.0, rng => {
    score = (45.0 + 12.0 * rng.normal()).round()
    (score, 0.5 * score + 8.0 * rng.normal())
  })

  expect found.silent_misses <= 8.0 and found.warned <= 5.0
}
