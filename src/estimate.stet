// Estimates the jump at a cutoff.

import ./bandwidth { choose_width }
import ./design { Cutoff, Problem, Record, Side, check_finite, records_on }
import ./effect { Effect, effect_size, weakness }
import ./jump { Fit, Jump, Line }
import ./options { Options }
import ./sample { Sample }
import ./yes_no { OutcomeKind, outcome_kind }

pub data Estimate {
  ineligible_line: Line,
  eligible_line: Line,
  // What being eligible does to the outcome.
  outcome_jump: Jump,
  // What being eligible does to the share that really gets the treatment.
  treatment_jump: Jump,
  effect: Effect,
}

pub fn estimate(records: [Record], cutoff: Cutoff, options: Options) -> Estimate fails Problem {
  check_finite(records, cutoff)
  kind = outcome_kind(records)
  ineligible =
    fit_side(:ineligible, records_on(:ineligible, records, cutoff), kind, cutoff, options)
  eligible = fit_side(:eligible, records_on(:eligible, records, cutoff), kind, cutoff, options)
  outcome_jump = jump.between(ineligible.outcome, eligible.outcome, kind, options.confidence)
  treatment_jump =
    jump.between(ineligible.treatment, eligible.treatment, :other, options.confidence)
  Estimate {
    ineligible_line: ineligible.line,
    eligible_line: eligible.line,
    outcome_jump,
    treatment_jump,
    effect: match weakness(treatment_jump, options) {
      some(reason) => :withheld(reason)
      none => :estimated(effect_size(outcome_jump, treatment_jump, ineligible, eligible, options))
    },
  }
}

// Estimates just the outcome's jump, from records that are known to be finite.
pub fn jump_in_outcome(
  records: [Record],
  kind: OutcomeKind,
  cutoff: Cutoff,
  options: Options,
) -> Jump fails Problem {
  ineligible =
    fit_side(:ineligible, records_on(:ineligible, records, cutoff), kind, cutoff, options)
  eligible = fit_side(:eligible, records_on(:eligible, records, cutoff), kind, cutoff, options)
  jump.between(ineligible.outcome, eligible.outcome, kind, options.confidence)
}

fn fit_side(
  side: Side,
  take records: List<Record>,
  kind: OutcomeKind,
  cutoff: Cutoff,
  options: Options,
) -> Fit fails Problem {
  sample = Sample.new(side, records, cutoff, options.min_distinct_scores)
  Fit.new(sample.window(options.width else choose_width(sample)), kind)
}
