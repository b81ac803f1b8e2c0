// Estimates the jump at a cutoff.

import ./bandwidth { choose_width }
import ./design { Cutoff, Problem, Record, Side, check_finite }
import ./jump { Fit, Jump, Line }
import ./options { Options }
import ./sample { Sample }

pub data Estimate {
  ineligible_line: Line,
  eligible_line: Line,
  // What being eligible does to the outcome.
  outcome_jump: Jump,
}

pub fn estimate(records: [Record], cutoff: Cutoff, options: Options) -> Estimate fails Problem {
  check_finite(records, cutoff)
  ineligible = fit_side(:ineligible, records, cutoff, options)
  eligible = fit_side(:eligible, records, cutoff, options)
  Estimate {
    ineligible_line: ineligible.line,
    eligible_line: eligible.line,
    outcome_jump: jump.between(ineligible.outcome, eligible.outcome, options.confidence),
  }
}

fn fit_side(side: Side, records: [Record], cutoff: Cutoff, options: Options) -> Fit fails Problem {
  sample = Sample.new(side, records, cutoff, options.min_distinct_scores)
  Fit.new(sample.window(options.width else choose_width(sample)))
}
