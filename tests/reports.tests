import discontinuity { Options, Record, Trait, analyze }
import ./studies { sharp, step, whole_numbers, zero }

test "a report says what was found, what was withheld and what couldn't be tested" {
  records = whole_numbers(-6, 13).map(score => {
    Record { score, outcome: 2.5 * step(score), is_treated: false }
  })

  traits = [Trait { name: "age", values: records.map(record => 3.0 * step(record.score)) }]
  expect "{analyze(records, zero, traits)}" == """
    Effect of treatment: withheld, since treatment barely changes at the cutoff
    Jump in outcome: 2.5 (2.5 to 2.5)
    Jump in treated share: 0 (0 to 0)
    Ineligible window: width 7, 6 records, 6 distinct scores
    Eligible window: width 13.93, 14 records, 14 distinct scores
    Checks: suspicious
      Bunching: passed, density 1 ineligible and 1 eligible, p = 1.000
      False cutoff at -3.5: untested, since the ineligible side has 3 distinct scores, and min_distinct_scores is 5
      False cutoff at 6.5: passed, jump 0 (0 to 0), p = 1.000
      Trait age: suspicious, jump 3 (3 to 3), p < 0.001
    """
}

test "the checks pass only if all of them could be run" {
  expect analyze(sharp(whole_numbers(-10, 9), step), zero).verdict() == :passed
  expect analyze(sharp(whole_numbers(-9, 9), step), zero).verdict() == :incomplete
}

test "the verdict covers only the checks that were asked for, and the report shows no others" {
  report = analyze(sharp(whole_numbers(-9, 9), step), zero, [], Options { false_cutoffs: [] })
  expect report.verdict() == :passed
  expect report.false_cutoffs.is_empty() and not "{report}".contains("False cutoff")
}

test "one suspicious check decides the verdict, even if others couldn't be run" {
  records = sharp(whole_numbers(-9, 9), step)
  unknown = Trait { name: "unknown", values: records.map(_ => none) }
  expect analyze(records, zero, [unknown], Options { false_cutoffs: [] }).verdict() == :incomplete

  heaped = records + sharp(List.filled(200, 0.0), step)
  expect analyze(heaped, zero).verdict() == :suspicious
}
