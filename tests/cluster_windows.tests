// The windows of a study that has clusters.

import discontinuity
import discontinuity { Cutoff, Options, Record, Rule, Shortage, Side, Trait }
import discontinuity { analyze, check_bunching, check_false_cutoffs, check_traits, estimate }
import random
import ./studies { banded, fifty, graded_schools, noisy_study, numbered, sharp, unclustered }
import ./studies { whole_numbers, zero }

fn shortage(side: Side, found: Int) -> Shortage { Shortage { side, found, needed: 4 } }

test "a window is widened to hold four clusters, even if its width was given" {
  report = analyze(banded(score => score / 10), fifty, [], Options { width: 6.5 })
  (below, above) = (report.estimate.ineligible_line, report.estimate.eligible_line)

  // They take in the scores 19 and 80.
  expect (below.cluster_count, below.distinct_scores, below.record_count) == (4, 31, 341)
  expect (above.cluster_count, above.distinct_scores, above.record_count) == (4, 31, 341)
  expect report.false_cutoffs.map(check => (check.score, check.finding)) == [
    (24.5, :untested(:too_few_clusters(shortage(:ineligible, 3)))),
    (74.5, :untested(:too_few_clusters(shortage(:ineligible, 3)))),
  ]

  expect report.verdict() == :incomplete
}

test "a width that just holds four clusters stays as it's given" {
  found = estimate(banded(score => score / 10), fifty, Options { width: 30.5 })
  expect (found.ineligible_line.width, found.eligible_line.width) == (32.0, 30.5)
}

test "the check for bunching holds four clusters" {
  // Three clusters share the scores from 20 to 79, and the fourth has the rest.
  var records = banded(_ => 3)
  for i in 220..880 { records[i].cluster = i % 3 }
  expect check_bunching(unclustered(records), fifty).width < 20.0

  // It measures from 49.5, where the sides meet.
  found = check_bunching(records, fifty)
  expect found.width == 31.5
  expect found.ineligible_density.is_near(11.0, 0.01) and found.eligible_density.is_near(11.0, 0.01)
}

test "a side with three clusters is refused" {
  records = banded(score => score / 17)
  expect estimate(records, fifty) fails :too_few_clusters(shortage(:ineligible, 3))
  expect check_bunching(records, fifty) fails :too_few_clusters(shortage(:ineligible, 3))
  expect check_false_cutoffs(records, fifty) fails :too_few_clusters(shortage(:ineligible, 3))
  expect estimate(banded(score => min(score, 50)), fifty) fails :too_few_clusters(
    shortage(:eligible, 1)
  )
}

test "too few scores is reported before too few clusters, whichever side has them" {
  records = banded(_ => 0)
  (score, side) = each((3.0, Side.ineligible), (97.0, Side.eligible))
  cutoff = Cutoff { ..fifty, score }
  scarce = Shortage { side, found: 3, needed: 5 }
  expect estimate(records, cutoff) fails :too_few_scores(scarce)
  expect check_bunching(records, cutoff) fails :too_few_scores(scarce)
  expect check_false_cutoffs(records, cutoff) fails :too_few_scores(scarce)

  age = Trait { name: "age", values: records.map(_ => 18.0) }
  expect check_traits(records, [age], cutoff)[0].finding == :untested(:too_few_scores(scarce))
}

test "a trait that's known in three clusters on a side is untested" {
  records = banded(score => score / 10)
  age = Trait {
    name: "age",
    values: records.map(record => if record.score < 80.0 { 18.0 } else { none }),
  }

  expect check_traits(records, [age], fifty)[0].finding
    == :untested(:too_few_clusters(shortage(:eligible, 3)))
}

// Each whole score from 30 to 69 has two records, whose clusters are drawn from those near it.
fn drawn(edit rng: random.Rng) -> List<Record> {
  span = 1 + rng.below(4)
  List.filled_by(80, i => {
    score = F64(30 + i / 2)
    cluster = (i / 2 + rng.below(3)) / span
    Record { score, outcome: score.sin() + rng.normal(), is_treated: score >= 50.0, cluster }
  })
}

test "nothing on one side moves the other's line or window, even through a shared cluster" (
  seed: u16,
  rule: Rule,
  side: Side,
  width: discontinuity.Width?,
) {
  var rng = random.new(seed)
  cutoff = Cutoff { ..fifty, rule }
  records = drawn(edit rng)
  own = records.filter(record => cutoff.side_of(record.score) == side)
  strangers = drawn(edit rng)
    .filter(record => cutoff.side_of(record.score) != side)
    .map(record => Record { ..record, cluster: own[rng.below(own.size)].cluster })

  before = estimate(records, cutoff, Options { width })
  after = estimate(strangers + own, cutoff, Options { width })
  line = if side == :eligible { after.eligible_line } else { after.ineligible_line }
  expect line == if side == :eligible { before.eligible_line } else { before.ineligible_line }

  // A record that's on the edge but for rounding is outside.
  window = own.filter(record => (record.score - 50.0).abs() < line.width - 1e-9)
  count = Set.of(window.filter_map(record => record.cluster)).size
  expect line.cluster_count == count and count >= 4
}

test "clusters of copies get the widths of one record for each" {
  single = numbered(noisy_study(each(0..4), each(24, 300)))
  plain = estimate(unclustered(single), zero)
  found = estimate(single.repeat(30), zero)
  expect found.ineligible_line.width.is_near(plain.ineligible_line.width, 1e-9)
  expect found.eligible_line.width.is_near(plain.eligible_line.width, 1e-9)
}

test "copies add nothing to a side that's too small to choose its width" {
  single = graded_schools(1).filter(record => 47.0 < record.score < 52.5)
  expect estimate(single.repeat(30), fifty).eligible_line.width
    == estimate(unclustered(single), fifty).eligible_line.width
}

test "toward a chosen window's ten records, those that share a cluster and a score count as one" {
  // The bend asks for the narrowest window.
  single = numbered(sharp(whole_numbers(-30, 29), x => x * x))
  blurred = single.map(record => Record { ..record, score: record.score * (1.0 + 1e-14) })
  expect estimate(single.repeat(3) + blurred, zero).eligible_line.distinct_scores == 10

  // Records that share just one of the two all count.
  expect estimate(numbered(single.repeat(2)), zero).eligible_line.distinct_scores == 5
  paired = List.filled_by(60, i => Record { ..single[i], cluster: i / 2 })
  expect estimate(paired, zero).eligible_line.record_count == 10
}

// Each of 20 schools has a pupil at each score, and adds its own shock to a curve.
fn panel(shock: F64) -> List<Record> {
  var rng = random.new(5)
  List.filled_by(4000, i => {
    (school, score) = (i / 200, F64(i % 200) / 100.0 - 1.0)
    outcome = 10.0 * score * score + shock * F64(school) + rng.normal()
    Record { score, outcome, is_treated: score >= 0.0, cluster: school }
  })
}

test "a shock that's the same at every score doesn't widen a chosen window" {
  width = estimate(panel(0.0), zero).eligible_line.width
  expect (estimate(panel(100.0), zero).eligible_line.width / width).is_near(1.0, 0.1)
  expect estimate(unclustered(panel(100.0)), zero).eligible_line.width > 1.5 * width
}
