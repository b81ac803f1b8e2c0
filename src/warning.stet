// Signs that an estimate's intervals may miss the truth more often than they say. The data can't
// show how wide those intervals should be, so a warning changes no number.

import ./design { Side }
import ./jump { Fit }
import ./options { Options }
import ./yes_no { OutcomeKind }

// In Python, the plain name would hide the built-in `Warning`.
pub data IntervalWarning { kind: WarningKind, side: Side }

pub type WarningKind =
  // Most of the window's outcomes are the same, and too few differ to show how noisy they are.
  | few_outcomes
  // The window holds just the minimum of distinct scores, so it may be wider than the curve allows.
  | few_scores

// It takes this many outcomes that differ from the rest to measure the noise.
const enough_others = 10

pub fn warnings_on(
  side: Side,
  fit: Fit,
  kind: OutcomeKind,
  options: Options,
) -> List<IntervalWarning> {
  claim every warning in result { warning.side == side }
  claim result.has(IntervalWarning { kind: :few_outcomes, side })
    == (kind != :yes_no and is_mostly_one_value(fit.outcomes))
  claim result.has(IntervalWarning { kind: :few_scores, side })
    == (fit.line.distinct_scores == options.min_distinct_scores)

  var warnings = List<IntervalWarning>()

  // A yes/no outcome's intervals already allow for rare events.
  if kind != :yes_no and has_few_outcomes(fit.outcomes) {
    warnings.push(IntervalWarning { kind: :few_outcomes, side })
  }

  if fit.line.distinct_scores == options.min_distinct_scores {
    warnings.push(IntervalWarning { kind: :few_scores, side })
  }

  warnings
}

// Says that more than half of the outcomes are exactly the same, and fewer than 10 are any other.
pub spec fn is_mostly_one_value(outcomes: [F64]) -> Bool {
  opaque
  any usual in outcomes {
    2 * outcomes.count(outcome => outcome == usual) > outcomes.size
      and outcomes.count(outcome => outcome != usual) < 10
  }
}

fn has_few_outcomes(outcomes: [F64]) -> Bool {
  claim result == is_mostly_one_value(outcomes)

  // If too few differ from the usual outcome, they can't fill the first places by themselves.
  outcomes.first_items(enough_others).any(usual => {
    others = outcomes.count(outcome => outcome != usual)
    others < enough_others and 2 * others < outcomes.size
  })
}
