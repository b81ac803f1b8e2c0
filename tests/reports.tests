import discontinuity { Bunching, EffectSize, Estimate, FalseCutoff, Jump, Line, Options, Problem }
import discontinuity { Distance, Record, Report, Trait, TraitCheck, Weakness, analyze }
import ./studies { sharp, step, whole_numbers, zero }

test "a report says what was found, what was withheld and what couldn't be tested" {
  records = whole_numbers(-6, 13).map(score => {
    Record { score, outcome: 2.5 * step(score), is_treated: false }
  })

  traits = [Trait { name: "age", values: records.map(record => 3.0 * step(record.score)) }]
  expect "{analyze(records, zero, traits)}" == """
    Effect of treatment: withheld, since treatment barely changes at the cutoff
    Jump in outcome: 2.5 (2.5 to 2.5)
    Jump in treated share: 0 (0 to 0)
    Ineligible window: width 7, 6 records, 6 distinct scores
    Eligible window: width 13.93, 14 records, 14 distinct scores
    Warning: intervals may be too narrow, since few outcomes in the ineligible window differ from the rest
    Warning: intervals may be too narrow, since few outcomes in the eligible window differ from the rest
    Checks: suspicious
      Bunching: passed, density 1 ineligible and 1 eligible, p = 1.000
      False cutoff at -3.5: untested, since the ineligible side has 3 distinct scores, and min_distinct_scores is 5
      False cutoff at 6.5: passed, jump 0 (0 to 0), p = 1.000
      Trait age: suspicious, jump 3 (3 to 3), p < 0.001
    """
}

test "the checks pass only if all of them could be run" {
  expect analyze(sharp(whole_numbers(-10, 9), step), zero).verdict() == :passed
  expect analyze(sharp(whole_numbers(-9, 9), step), zero).verdict() == :incomplete
}

test "the verdict covers only the checks that were asked for, and the report shows no others" {
  report = analyze(sharp(whole_numbers(-9, 9), step), zero, [], Options { false_cutoffs: [] })
  expect report.verdict() == :passed
  expect report.false_cutoffs.is_empty() and not "{report}".contains("False cutoff")
}

test "one suspicious check decides the verdict, even if others couldn't be run" {
  records = sharp(whole_numbers(-9, 9), step)
  unknown = Trait { name: "unknown", values: records.map(_ => none) }
  expect analyze(records, zero, [unknown], Options { false_cutoffs: [] }).verdict() == :incomplete

  heaped = records + sharp(List.filled(200, 0.0), step)
  expect analyze(heaped, zero).verdict() == :suspicious
}

fn jump_from(low: F64, p_value: F64) -> Jump {
  Jump {
    value: low + 1.0,
    low,
    high: low + 3.0,
    corrected: low + 1.5,
    standard_error: 0.75,
    degrees_of_freedom: 99.0,
    p_value,
  }
}

// No two of its numbers are alike, so that none can stand in for another.
fn made_up_report() -> Report {
  Report {
    estimate: Estimate {
      ineligible_line: Line {
        level: 0.1,
        slope: 0.2,
        width: 51.0,
        record_count: 53,
        distinct_scores: 52,
      },
      eligible_line: Line {
        level: 0.3,
        slope: 0.4,
        width: 61.0,
        record_count: 63,
        distinct_scores: 62,
      },
      outcome_jump: jump_from(10.0, 0.5),
      treatment_jump: jump_from(20.0, 0.6),
      effect: :estimated(EffectSize { value: 6.0, low: 5.0, high: 8.0 }),
      warnings: [],
    },
    bunching: Bunching {
      ineligible_density: 71.0,
      eligible_density: 72.0,
      width: 73.0,
      p_value: 0.012,
      is_suspicious: true,
    },
    false_cutoffs: [FalseCutoff { score: 81.0, finding: :suspicious(jump_from(30.0, 0.002)) }],
    traits: [TraitCheck { name: "age", finding: :passed(jump_from(-2.0, 0.7)) }],
  }
}

test "a report prints each number and finding in its own place" {
  expect "{made_up_report()}" == """
    Effect of treatment: 6 (5 to 8)
    Jump in outcome: 11 (10 to 13)
    Jump in treated share: 21 (20 to 23)
    Ineligible window: width 51, 53 records, 52 distinct scores
    Eligible window: width 61, 63 records, 62 distinct scores
    Checks: suspicious
      Bunching: suspicious, density 71 ineligible and 72 eligible, p = 0.012
      False cutoff at 81: suspicious, jump 31 (30 to 33), p = 0.002
      Trait age: passed, jump -1 (-2 to 1), p = 0.700
    """
}

test "a report gives the reason for which the effect was withheld" {
  (reason, words) = each(
    (Weakness.small_treatment_jump, "barely changes"),
    (Weakness.uncertain_treatment_jump, "could be chance"),
    (Weakness.smooth_treatment_change, "smooth change"),
  )

  var report = made_up_report()
  report.estimate.effect = :withheld(reason)
  expect "{report}".lines()[0].contains(words)
}

fn left_out_line(count: Int, reach: Distance) -> Text {
  var report = made_up_report()
  report.estimate.left_out_count = count
  report.estimate.left_out_within = reach
  "{report}".lines()[5]
}

test left_out_line {
  55, 2.0         => "Left out: 55 records within 2 of the cutoff"
  1, 0.1 + 0.2    => "Left out: 1 record within 0.3 of the cutoff"
  12_345, 1.23456 => "Left out: 12345 records within 1.235 of the cutoff"
  0, -0.0         => "Left out: 0 records within 0 of the cutoff"
}

fn message(problem: Problem) -> Text { "{problem}" }

test message {
  :cutoff_not_finite         => "a cutoff isn't a finite number"
  :score_not_finite(3)       => "the score at index 3 isn't a finite number"
  :outcome_not_finite(4)     => "the outcome at index 4 isn't a finite number"
  :trait_not_finite("age")   => "a value of the trait age isn't a finite number"
  :trait_size_differs("age") => "the trait age doesn't have one value for each record"
  :cluster_missing(7)        => "the record at index 7 names no cluster, though others do"
  :out_of_range              => "the numbers are too large or too small to work with, so rescale them"
}

test "a precise interval isn't printed as a single number" {
  var report = made_up_report()
  report.estimate.effect = :estimated(EffectSize { value: 2000.25, low: 2000.11, high: 2000.42 })
  expect "{report}".lines()[0] == "Effect of treatment: 2000.25 (2000.11 to 2000.42)"
}

// Returns the numbers among a line's words.
fn numbers_in(line: Str) -> List<F64> {
  line.words().filter_map(word => word.trim_chars(ascii_set("(),:")).to_float())
}

type Power = i8 where -12 <= it <= 12

test "a report's numbers read back to a tenth of their interval, or of the window for a score" (
  digits: i32,
  size_power: Power,
  length_power: Power,
  is_effect: Bool,
) {
  low = F64(digits) / 7e6 * 10.0.powi(Int(size_power))
  length = 10.0.powi(Int(length_power)) / 3.0
  jump = Jump { ..jump_from(0.0, 0.5), value: low + length / 3.0, low, high: low + length }
  var report = made_up_report()
  report.estimate.effect = :estimated(EffectSize { value: jump.value, low, high: jump.high })
  report.estimate.eligible_line.width = length
  report.false_cutoffs = [FalseCutoff { score: low, finding: :passed(jump) }]

  text = "{report}"
  printed = numbers_in(text.lines()[if is_effect { 0 } else { 7 }])
  wanted: List<F64> = if is_effect {
    [jump.value, low, jump.high]
  } else {
    [low, jump.value, low, jump.high]
  }

  for i, number in wanted { expect printed[i].is_near(number, length / 10.0) }
}
