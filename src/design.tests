test "the rule decides the side of a score below, at and above the cutoff" {
  (rule, expected) = each(
    (Rule.above, [false, false, true]),
    (Rule.at_or_above, [false, true, true]),
    (Rule.below, [true, false, false]),
    (Rule.at_or_below, [true, true, false]),
  )

  cutoff = Cutoff { score: 50.0, rule }
  scores = [50.0.nextafter(0.0), 50.0, 50.0.nextafter(100.0)]
  expect scores.map(score => cutoff.side_of(score) == :eligible) == expected
}

test "a negative zero is exactly at a cutoff of zero" {
  expect Cutoff { score: 0.0, rule: :at_or_above }.side_of(-0.0) == :eligible
  expect Cutoff { score: -0.0, rule: :above }.side_of(0.0) == :ineligible
}

test "each record is on exactly one side" (scores: List<i8>, threshold: i8, rule: Rule) {
  records = scores.map(score => Record { score: F64(score), outcome: 0.0, is_treated: false })
  cutoff = Cutoff { score: F64(threshold), rule }
  eligible = records_on(:eligible, records, cutoff)
  ineligible = records_on(:ineligible, records, cutoff)
  expect eligible.size + ineligible.size == records.size
  expect not eligible.any(record => ineligible.has(record))
}

test "a number that isn't finite is refused, and its record is named" {
  bad = each(F64.nan(), F64.infinity(), -F64.infinity())
  cutoff = Cutoff { score: 0.0, rule: :above }
  good = Record { score: 1.0, outcome: 2.0, is_treated: true }
  check_finite([good, good], cutoff)
  expect check_finite([good], Cutoff { ..cutoff, score: bad }) fails :cutoff_not_finite
  expect check_finite([good, Record { ..good, score: bad }], cutoff) fails :score_not_finite(1)
  expect check_finite([good, Record { ..good, outcome: bad }], cutoff) fails :outcome_not_finite(1)
}

expect "{Problem.too_few_scores(Shortage { side: :eligible, found: 1, needed: 10 })}"
  == "the eligible side has 1 distinct score, and min_distinct_scores is 10"

expect "{Problem.too_few_clusters(Shortage { side: :ineligible, found: 3, needed: 4 })}"
  == "the ineligible side has 3 clusters, and a window needs 4"
