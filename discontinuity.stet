// Estimates the jump in an outcome where a threshold rule begins to apply. This is known as a
// regression discontinuity design.

pub module

import ./src/bunching
import ./src/design
import ./src/effect
import ./src/estimate as estimation
import ./src/jump
import ./src/normal
import ./src/options as settings
import ./src/placebo
import ./src/sample

pub type Record = design.Record
pub type Rule = design.Rule
pub type Cutoff = design.Cutoff
pub type Side = design.Side

pub type Options = settings.Options
pub type Confidence = normal.Confidence
pub type MinDistinctScores = sample.MinDistinctScores
pub type MinTreatmentJump = settings.MinTreatmentJump
pub type Width = settings.Width

pub type Problem = design.Problem
pub type Shortage = design.Shortage

pub type Estimate = estimation.Estimate
pub type Line = jump.Line
pub type Jump = jump.Jump
pub type Effect = effect.Effect
pub type EffectSize = effect.EffectSize
pub type Weakness = effect.Weakness

pub type Bunching = bunching.Bunching
pub type Finding = placebo.Finding
pub type FalseCutoff = placebo.FalseCutoff

// Fits a line on each side of the cutoff, and returns the jump between them and the treatment's
// effect.
export fn estimate(records: [Record], cutoff: Cutoff, options: Options = Options {}) -> Estimate
    fails Problem {
  estimation.estimate(records, cutoff, options)
}

// Tests whether scores are denser on one side of the cutoff, which suggests that they were gamed.
export fn check_bunching(
  records: [Record],
  cutoff: Cutoff,
  options: Options = Options {},
) -> Bunching fails Problem {
  bunching.check_bunching(records, cutoff, options)
}

// Looks for jumps in the outcome at scores where no rule applies. One would suggest that the
// outcome isn't smooth enough for the real jump to mean much.
export fn check_false_cutoffs(
  records: [Record],
  cutoff: Cutoff,
  options: Options = Options {},
) -> List<FalseCutoff> fails Problem {
  placebo.check_false_cutoffs(records, cutoff, options)
}
