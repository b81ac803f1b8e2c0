import discontinuity { Cutoff, Options, Record, Rule, check_false_cutoffs }
import ./studies { noisy_study, sharp, step, whole_numbers, zero }

test "the false cutoffs are in the middle of each side" {
  cutoff = Cutoff { score: 0.0, rule: each(Rule.at_or_above, Rule.below) }
  checks = check_false_cutoffs(sharp(whole_numbers(-10, 29), step), cutoff)
  expect checks.map(check => check.score) == [-5.5, 14.5]
  expect checks.all(check => check.finding is :passed(_))
}

test "the real jump doesn't show at a false cutoff, even one whose window would reach it" {
  rule = each(Rule.all)
  cutoff = Cutoff { score: 0.0, rule }
  records =
    sharp(whole_numbers(-30, 30), x => if cutoff.side_of(x) == :eligible { 100.0 } else { 0.0 })
  checks = check_false_cutoffs(records, cutoff, Options { width: 50.0, false_cutoffs: [-6.0, 6.0] })
  expect checks.size == 2
  expect checks.all(check => check.finding is :passed(jump) and jump.value == 0.0)
}

test "a false cutoff takes the real one's rule" {
  rule = each(Rule.all)
  records = sharp(whole_numbers(-30, 30), x => if x > 15.0 { 7.0 } else { 0.0 })
  options = Options { width: 10.0, false_cutoffs: [15.0] }
  [check] = check_false_cutoffs(records, Cutoff { score: 0.0, rule }, options)
    else panic("one was asked for")

  // The jump is exact only if the record at 15 goes with the lower scores.
  expect check.finding is :passed(jump) | :suspicious(jump) and match rule {
    :above => jump.value == 7.0
    :at_or_below => jump.value == -7.0
    :at_or_above => 0.0 < jump.value < 6.0
    :below => -6.0 < jump.value < 0.0
  }
}

test "a false cutoff finds a second jump" {
  records = noisy_study(1, 4000).map(record => {
    Record { ..record, outcome: record.outcome + step(record.score - 0.4) }
  })

  checks = check_false_cutoffs(records, zero, Options { false_cutoffs: [0.4, -0.4] })
  expect checks[0].finding is :suspicious(jump) and jump.low < 1.0 < jump.high
  expect checks[1].finding is :passed(_)
}

test "a false cutoff without enough scores around it is reported as untested" {
  options = Options { false_cutoffs: [each(0.0, 2.0, 29.0, -500.0), 15.0] }
  checks = check_false_cutoffs(sharp(whole_numbers(-30, 30), step), zero, options)
  expect checks[0].finding is :untested(:too_few_scores(_))
  expect checks[1].finding is :passed(_)
}

test "a false cutoff that isn't a number is refused" {
  options = Options { false_cutoffs: [F64.nan()] }
  expect check_false_cutoffs(noisy_study(1, 100), zero, options) fails :cutoff_not_finite
}

test "about 5 of 100 honest studies raise a false alarm, though each tries six cutoffs" {
  set_time_limit(120s)
  options = Options { false_cutoffs: [-0.75, -0.5, -0.25, 0.25, 0.5, 0.75] }
  var alarms = 0
  for seed in 0..200 {
    checks = check_false_cutoffs(noisy_study(seed, 1500), zero, options)
    if checks.any(check => check.finding is :suspicious(_)) { alarms += 1 }
  }

  expect 3 <= alarms <= 22
}
