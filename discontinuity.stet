// Estimates the jump in an outcome where a threshold rule begins to apply. This is known as a
// regression discontinuity design.

pub module

import ./src/bunching
import ./src/design
import ./src/effect
import ./src/estimate as estimation
import ./src/jump
import ./src/options as settings
import ./src/placebo
import ./src/report
import ./src/sample
import ./src/significance
import ./src/warning
import ./src/withholding

pub type Record = design.Record
pub type Rule = design.Rule
pub type Cutoff = design.Cutoff
pub type Side = design.Side

pub type Options = settings.Options
pub type Confidence = significance.Confidence
pub type MinDistinctScores = sample.MinDistinctScores
pub type MinTreatmentJump = settings.MinTreatmentJump
pub type Width = settings.Width
pub type Distance = settings.Distance

pub type Problem = design.Problem
pub type Shortage = design.Shortage

pub type Estimate = estimation.Estimate
pub type Line = jump.Line
pub type Jump = jump.Jump
pub type Effect = effect.Effect
pub type EffectSize = effect.EffectSize
pub type Weakness = withholding.Weakness
pub type IntervalWarning = warning.IntervalWarning
pub type WarningKind = warning.WarningKind

pub type Bunching = bunching.Bunching
pub type Finding = placebo.Finding
pub type FalseCutoff = placebo.FalseCutoff
pub type Trait = placebo.Trait
pub type TraitCheck = placebo.TraitCheck
pub type Report = report.Report
pub type Verdict = report.Verdict

// Makes the estimate and runs all three checks. The functions below each do one of those jobs.
export fn analyze(
  records: [Record],
  cutoff: Cutoff,
  traits: [Trait] = [],
  options: Options = Options {},
) -> Report fails Problem {
  Report {
    estimate: estimate(records, cutoff, options),
    bunching: check_bunching(records, cutoff, options),
    false_cutoffs: check_false_cutoffs(records, cutoff, options),
    traits: check_traits(records, traits, cutoff, options),
  }
}

// Fits a line on each side of the cutoff, and returns the jump between them and the treatment's
// effect, with any warnings that their intervals can't be trusted.
export fn estimate(records: [Record], cutoff: Cutoff, options: Options = Options {}) -> Estimate
    fails Problem {
  estimation.estimate(records, cutoff, options)
}

// Tests whether scores are denser on one side of the cutoff, which suggests that they were gamed.
export fn check_bunching(
  records: [Record],
  cutoff: Cutoff,
  options: Options = Options {},
) -> Bunching fails Problem {
  bunching.check_bunching(records, cutoff, options)
}

// Looks for jumps in the outcome at scores where no rule applies. One would suggest that the
// outcome isn't smooth enough for the real jump to mean much.
export fn check_false_cutoffs(
  records: [Record],
  cutoff: Cutoff,
  options: Options = Options {},
) -> List<FalseCutoff> fails Problem {
  placebo.check_false_cutoffs(records, cutoff, options)
}

// Looks for jumps in traits that the treatment can't have changed. One would suggest that those on
// the two sides weren't alike to begin with.
export fn check_traits(
  records: [Record],
  traits: [Trait],
  cutoff: Cutoff,
  options: Options = Options {},
) -> List<TraitCheck> fails Problem {
  placebo.check_traits(records, traits, cutoff, options)
}
