// Holds the estimate and all of the checks, and words them for a reader.

import ./bunching { Bunching }
import ./effect { Effect }
import ./estimate { Estimate }
import ./jump { Jump, Line }
import ./placebo { FalseCutoff, Finding, TraitCheck }
import ./warning { IntervalWarning, enough_clusters }

pub data Report {
  estimate: Estimate,
  bunching: Bunching,
  false_cutoffs: List<FalseCutoff>,
  traits: List<TraitCheck>,
}

// What the checks come to. It's `incomplete` if none was suspicious, but some couldn't be run.
pub type Verdict = passed | suspicious | incomplete

export fn Report.verdict(self) -> Verdict {
  claim (result == :passed)
    == (not @bunching.is_suspicious
      and @false_cutoffs.all(check => check.finding is :passed(_))
      and @traits.all(check => check.finding is :passed(_)))

  claim (result == :suspicious)
    == (@bunching.is_suspicious
      or @false_cutoffs.any(check => check.finding is :suspicious(_))
      or @traits.any(check => check.finding is :suspicious(_)))

  if @bunching.is_suspicious or @has_finding(finding => finding is :suspicious(_)) {
    return :suspicious
  }

  if @has_finding(finding => finding is :untested(_)) { :incomplete } else { :passed }
}

fn Report.has_finding(self, matches: fn(Finding) -> Bool) -> Bool {
  @false_cutoffs.any(check => matches(check.finding))
    or @traits.any(check => matches(check.finding))
}

Report is Shown {
  fn text(self) -> Text {
    var lines: List<Text> = [
      "Effect of treatment: {effect_text(@estimate.effect)}",
      "Jump in outcome: {jump_text(@estimate.outcome_jump)}",
      "Jump in treated share: {jump_text(@estimate.treatment_jump)}",
      "Ineligible window: {window_text(@estimate.ineligible_line)}",
      "Eligible window: {window_text(@estimate.eligible_line)}",
    ]

    if @estimate.left_out_within is some(reach) {
      lines.push("Left out: {left_out_text(@estimate.left_out_count, reach)}")
    }

    for warning in @estimate.warnings { lines.push("Warning: {warning_text(warning)}") }
    lines.push("Checks: {@verdict().name}")
    lines.push("  Bunching: {bunching_text(@bunching)}")

    width = min(@estimate.ineligible_line.width, @estimate.eligible_line.width)
    for check in @false_cutoffs {
      score = rounded(check.score, 6, span: width)
      lines.push("  False cutoff at {score}: {finding_text(check.finding)}")
    }

    for check in @traits {
      lines.push("  Trait {check.name}: {finding_text(check.finding)}")
    }

    lines.join("\n")
  }
}

fn effect_text(effect: Effect) -> Text {
  match effect {
    :estimated(size) => interval_text(size.value, size.low, size.high)
    :withheld(:small_treatment_jump) => "withheld, since treatment barely changes at the cutoff"
    :withheld(:uncertain_treatment_jump) =>
      "withheld, since the change in treatment could be chance"
    :withheld(:smooth_treatment_change) =>
      "withheld, since the jump in treated share could be a steep but smooth change"
  }
}

fn window_text(line: Line) -> Text {
  "width {rounded(line.width)}, {line.record_count} records, {line.distinct_scores} distinct scores"
    + if line.cluster_count is some(count) { ", {count} clusters" } else { "" }
}

fn left_out_text(count: Int, reach: F64) -> Text {
  // A distance can be a negative zero.
  "{count} {if count == 1 { "record" } else { "records" }} within {rounded(reach.abs())} of the cutoff"
}

fn warning_text(warning: IntervalWarning) -> Text {
  window = "the {warning.side.name} window"
  match warning.kind {
    :few_outcomes =>
      "intervals may be too narrow, since few outcomes in {window} differ from the rest"
    :few_scores => "intervals may miss, since {window} holds only the minimum of distinct scores"
    :few_clusters =>
      "intervals may miss, since {window} holds fewer than {enough_clusters} clusters"
  }
}

fn bunching_text(bunching: Bunching) -> Text {
  verdict = if bunching.is_suspicious { "suspicious" } else { "passed" }
  "{verdict}, density {rounded(bunching.ineligible_density)} ineligible and "
    + "{rounded(bunching.eligible_density)} eligible, {p_text(bunching.p_value)}"
}

fn finding_text(finding: Finding) -> Text {
  match finding {
    :passed(jump) => "passed, jump {jump_text(jump)}, {p_text(jump.p_value)}"
    :suspicious(jump) => "suspicious, jump {jump_text(jump)}, {p_text(jump.p_value)}"
    :untested(problem) => "untested, since {problem}"
  }
}

fn jump_text(jump: Jump) -> Text { interval_text(jump.value, jump.low, jump.high) }

fn interval_text(value: F64, low: F64, high: F64) -> Text {
  span = high - low
  "{rounded(value, span: span)} ({rounded(low, span: span)} to {rounded(high, span: span)})"
}

fn p_text(p_value: F64) -> Text {
  if p_value < 0.001 { "p < 0.001" } else { "p = {p_value.to_fixed(3)}" }
}

// Rounds to significant digits, since the numbers may be in any unit. Whole digits are all kept,
// and so are enough places to show two digits of `span`, the range that the number is read against.
fn rounded(x: F64, digits: Int = 4, span: F64 = F64.infinity()) -> F64 {
  if span == 0.0 { return x }
  magnitude = magnitude_of(x) else return x
  places = max(max(digits - 1 - magnitude, 1 - (magnitude_of(span) else 1)), 0)
  if magnitude + places >= 15 { return x }  // A float has no more digits to drop.
  significand = (x * 10.0.powi(places)).round().to_int() else return x
  F64.from_decimal(significand, -places)
}

// Returns the power of ten of the first digit, or none for zero or an infinity.
fn magnitude_of(x: F64) -> Int? { x.abs().log10().floor().to_int() }

expect [0.0, 1.23456, -0.000123456, 123456.7, 1.23456e-30, 1e300].map(x => "{rounded(x)}")
  == ["0", "1.235", "-0.0001235", "123457", "1.235e-30", "{1e300}"]
