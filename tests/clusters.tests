// Giving clusters, and what's reported of them.

import discontinuity { Line, Options, Trait }
import discontinuity { analyze, check_bunching, check_false_cutoffs, check_traits, estimate }
import ./studies { fifty, graded_schools, shared_schools, unclustered }

test "a line says how many clusters its window holds, and is otherwise as it is without them" {
  options = Options { width: 20.0 }
  found = estimate(graded_schools(30), fifty, options)
  expect (found.ineligible_line.record_count, found.ineligible_line.cluster_count) == (1170, 39)
  expect (found.eligible_line.record_count, found.eligible_line.cluster_count) == (1200, 40)

  plain = estimate(unclustered(graded_schools(30)), fifty, options)
  expect plain.ineligible_line == Line { ..found.ineligible_line, cluster_count: none }
  expect plain.eligible_line == Line { ..found.eligible_line, cluster_count: none }
}

test "a cluster on both sides counts in each window" {
  found = estimate(shared_schools(0.0), fifty, Options { width: 15.0 })
  expect (found.ineligible_line.cluster_count, found.eligible_line.cluster_count) == (12, 12)
}

test "a report ends each window's line with its count of clusters" {
  expect "{analyze(graded_schools(30), fifty, [], Options { width: 5.0 })}".lines()[3..5] == [
    "Ineligible window: width 5, 270 records, 9 distinct scores, 9 clusters",
    "Eligible window: width 5, 300 records, 10 distinct scores, 10 clusters",
  ]
}

test "every call is refused if only some records name a cluster, with the first that doesn't" {
  first = each(0, 7)
  var records = graded_schools(30)
  records[first].cluster = none
  records[90].cluster = none

  // The trait leaves out both of those records.
  age = Trait { name: "age", values: records.map(record => record.cluster.map(_ => 18.0)) }
  options = Options { width: 5.0 }
  expect estimate(records, fifty, options) fails :cluster_missing(first)
  expect check_bunching(records, fifty, options) fails :cluster_missing(first)
  expect check_false_cutoffs(records, fifty, options) fails :cluster_missing(first)
  expect check_traits(records, [age], fifty, options) fails :cluster_missing(first)
  expect analyze(records, fifty, [age], options) fails :cluster_missing(first)
}

test "one record that names a cluster is enough to have the rest refused" {
  var records = unclustered(graded_schools(1))
  records[199].cluster = 0
  expect estimate(records, fifty) fails :cluster_missing(0)
}
