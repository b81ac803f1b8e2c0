// Estimates the jump at a cutoff.

import ./design { Cutoff, Problem, Record, all_follow_rule, records_on }
import ./effect { Effect, effect_size }
import ./fitting { fit_side, fit_sides }
import ./jump { Jump, Line }
import ./kept { kept_of }
import ./options { Distance, Options }
import ./study { Study }
import ./warning { IntervalWarning, warnings_on }
import ./withholding { reason_to_withhold }
import ./yes_no { outcome_kind }

pub data Estimate {
  ineligible_line: Line,
  eligible_line: Line,
  // What being eligible does to the outcome.
  outcome_jump: Jump,
  // What being eligible does to the share that really gets the treatment.
  treatment_jump: Jump,
  effect: Effect,
  // Reasons to doubt the intervals, with the ineligible side's first, and each side's in their
  // kinds' order.
  warnings: List<IntervalWarning>,
  // How many records were left out, and the option that asked for it.
  left_out_count: Int = 0,
  left_out_within: Distance? = none,
}

pub fn estimate(records: [Record], cutoff: Cutoff, options: Options) -> Estimate fails Problem {
  // Both sides are fitted to just the records that are kept, and all else comes from those fits.
  spec used = kept_of(records, cutoff, options.leave_out_within)

  claim if succeeds {
    its_kind = outcome_kind(used)
    fit_side(
      :ineligible,
      records_on(:ineligible, used, cutoff),
      its_kind,
      cutoff,
      options,
    ) returns a
      and fit_side(
        :eligible,
        records_on(:eligible, used, cutoff),
        its_kind,
        cutoff,
        options,
      ) returns b
      and identical(result.ineligible_line, a.line)
      and identical(result.eligible_line, b.line)
      and identical(
        result.outcome_jump,
        jump.between(a.outcome, b.outcome, its_kind, options.confidence),
      )
      and identical(
        result.treatment_jump,
        jump.between(a.treatment, b.treatment, :other, options.confidence),
      )
      and identical(
        result.warnings,
        warnings_on(:ineligible, a, its_kind, options)
          + warnings_on(:eligible, b, its_kind, options),
      )
  }

  claim if succeeds and all_follow_rule(records, cutoff) { result.treatment_jump.is_exactly(1.0) }
  claim if succeeds and outcome_kind(used) == :yes_no {
    result.outcome_jump.admits_doubt(options.confidence)
  }

  claim if succeeds {
    Study.new(records, cutoff, options) returns checked
      and match reason_to_withhold(result.treatment_jump, checked, options) {
        some(reason) => result.effect == :withheld(reason)
        none => result.effect is :estimated(_)
      }
  }

  study = Study.new(records, cutoff, options)
  kept = study.kept()
  kind = outcome_kind(kept)
  (ineligible, eligible) = fit_sides(kept, kind, cutoff, options)
  outcome_jump = jump.between(ineligible.outcome, eligible.outcome, kind, options.confidence)

  // The treated share isn't widened as a yes/no outcome is, so that it can jump by exactly 1.
  treatment_jump =
    jump.between(ineligible.treatment, eligible.treatment, :other, options.confidence)
  Estimate {
    ineligible_line: ineligible.line,
    eligible_line: eligible.line,
    outcome_jump,
    treatment_jump,
    effect: match reason_to_withhold(treatment_jump, study, options) {
      some(reason) => :withheld(reason)
      none =>
        :estimated(effect_size(outcome_jump, treatment_jump, ineligible, eligible, kind, options))
    },
    warnings: warnings_on(:ineligible, ineligible, kind, options)
      + warnings_on(:eligible, eligible, kind, options),
    left_out_count: records.size - kept.size,
    left_out_within: options.leave_out_within,
  }
}
