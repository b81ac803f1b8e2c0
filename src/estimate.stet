// Estimates the jump at a cutoff.

import ./bandwidth { choose_width }
import ./climb { close_width }
import ./clusters { are_clustered }
import ./design { Cutoff, Problem, Record, Side, all_follow_rule, records_on }
import ./distinct { clusters_among, has_distinct, how_far, limit_of, within }
import ./effect { Effect, effect_size, weakness }
import ./left_out { LeftOut }
import ./jump { Fit, Jump, Line, has_same_difference }
import ./kept { kept_of }
import ./nearest { NearestScores }
import ./options { Distance, Options, default_minimum }
import ./sample { Sample, map_samples }
import ./study { Study }
import ./tolerance { Tolerances }
import ./unchanged { is_treatment_unchanged }
import ./warning { IntervalWarning, warnings_on }
import ./yes_no { OutcomeKind, outcome_kind }

pub data Estimate {
  ineligible_line: Line,
  eligible_line: Line,
  // What being eligible does to the outcome.
  outcome_jump: Jump,
  // What being eligible does to the share that really gets the treatment.
  treatment_jump: Jump,
  effect: Effect,
  // Reasons to doubt the intervals, with the ineligible side's first, and each side's in their
  // kinds' order.
  warnings: List<IntervalWarning>,
  // How many records were left out, and the option that asked for it.
  left_out_count: Int = 0,
  left_out_within: Distance? = none,
}

pub fn estimate(records: [Record], cutoff: Cutoff, options: Options) -> Estimate fails Problem {
  // Both sides are fitted to just the records that are kept, and all else comes from those fits.
  spec used = kept_of(records, cutoff, options.leave_out_within)

  claim if succeeds {
    its_kind = outcome_kind(used)
    fit_side(
      :ineligible,
      records_on(:ineligible, used, cutoff),
      its_kind,
      cutoff,
      options,
    ) returns a
      and fit_side(
        :eligible,
        records_on(:eligible, used, cutoff),
        its_kind,
        cutoff,
        options,
      ) returns b
      and identical(result.ineligible_line, a.line)
      and identical(result.eligible_line, b.line)
      and identical(
        result.outcome_jump,
        jump.between(a.outcome, b.outcome, its_kind, options.confidence),
      )
      and identical(
        result.treatment_jump,
        jump.between(a.treatment, b.treatment, :other, options.confidence),
      )
      and identical(
        result.warnings,
        warnings_on(:ineligible, a, its_kind, options)
          + warnings_on(:eligible, b, its_kind, options),
      )
  }

  claim if succeeds and outcome_kind(used) == :yes_no {
    result.outcome_jump.admits_doubt(options.confidence)
  }

  claim if succeeds {
    share = result.treatment_jump
    off_cutoff = kept_of(records, cutoff, 0.0).map(record => Record { ..record, outcome: 0.0 })
    (result.effect is :estimated(_))
      == (weakness(share, could_be_smooth(share, used, cutoff, options), options) is none
        and (options.leave_out_within is none
          or not could_be_smooth(share, off_cutoff, cutoff, options)))
  }

  study = Study.new(records, cutoff, options)
  kept = study.kept()
  kind = outcome_kind(kept)
  (ineligible, eligible) = fit_sides(kept, kind, cutoff, options)
  outcome_jump = jump.between(ineligible.outcome, eligible.outcome, kind, options.confidence)

  // The treated share isn't widened as a yes/no outcome is, so that it can jump by exactly 1.
  treatment_jump =
    jump.between(ineligible.treatment, eligible.treatment, :other, options.confidence)
  is_doubtful = could_be_smooth(treatment_jump, kept, cutoff, options)
  Estimate {
    ineligible_line: ineligible.line,
    eligible_line: eligible.line,
    outcome_jump,
    treatment_jump,
    effect: match weakness(treatment_jump, is_doubtful, options) {
      some(reason) => :withheld(reason)
      none if hides_climb(study.left_out, treatment_jump, records, cutoff, options) =>
        :withheld(:smooth_treatment_change)
      none =>
        :estimated(effect_size(outcome_jump, treatment_jump, ineligible, eligible, kind, options))
    },
    warnings: warnings_on(:ineligible, ineligible, kind, options)
      + warnings_on(:eligible, eligible, kind, options),
    left_out_count: records.size - kept.size,
    left_out_within: options.leave_out_within,
  }
}

// A climb among the left-out records looks like a jump without them. The cutoff's own records stay
// out, since one score hides no climb, and ties there are often settled some other way.
fn hides_climb(
  left_out: LeftOut?,
  treatment: Jump,
  records: [Record],
  cutoff: Cutoff,
  options: Options,
) -> Bool {
  claim if all_follow_rule(records, cutoff) { not result }

  center = left_out?.center() else return false

  // The outcomes are erased, since a left-out record's must have no say.
  off_cutoff = center.outside(records).map(record => Record { ..record, outcome: 0.0 })
  could_be_smooth(treatment, off_cutoff, cutoff, options)
}

// Treatment has to change between the nearest scores. And where the treated share isn't level, its
// jump has to show again in a window of its own.
pub fn could_be_smooth(
  treatment: Jump,
  records: [Record],
  cutoff: Cutoff,
  options: Options,
) -> Bool {
  claim if all_follow_rule(records, cutoff) { not result }
  claim if is_treatment_unchanged(records, cutoff) { result }

  tolerances = Tolerances.of(records, cutoff)
  nearest = NearestScores.of(records, cutoff, tolerances)
  if nearest.show_no_change() { return true }
  direction = 1.0.copysign(treatment.value)
  width = close_width(records, cutoff, tolerances, direction) else return false
  if lacks_jump(width, direction, nearest, records, cutoff, options) { return true }

  // A raised minimum can stretch that window over the whole climb, so it can't have the last word.
  if options.min_distinct_scores <= default_minimum { return false }
  usual = Options { ..options, min_distinct_scores: default_minimum }
  lacks_jump(width, direction, nearest, records, cutoff, usual)
}

// The jump has to be the same way up, large enough and beyond chance. A window that can't be fitted
// shows nothing.
fn lacks_jump(
  width: F64,
  direction: F64,
  nearest: NearestScores,
  records: [Record],
  cutoff: Cutoff,
  options: Options,
) -> Bool {
  close = treatment_jump_within(width, records, cutoff, options) else return true

  // Coarse scores can force even this window around a bend. If the correction then takes away most
  // of the lines' jump, what's left is no surer than the correction.
  size = direction * close.corrected
  is_large = size >= options.min_treatment_jump and size >= close.value.abs() / 2.0
  close.low <= 0.0 <= close.high or not is_large or nearest.belie(close.corrected)
}

// Returns the treated share's jump in a window of this width, or none if that can't be fitted.
pub fn treatment_jump_within(
  width: F64,
  records: [Record],
  cutoff: Cutoff,
  options: Options,
) -> Jump? {
  treated = records.map(record => {
    Record { ..record, outcome: if record.is_treated { 1.0 } else { 0.0 } }
  })

  prove if are_clustered(records) { are_clustered(treated) }
  jump_if_any(treated, :yes_no, cutoff, Options { ..options, width })
}

// Estimates just the outcome's jump, from records that are known to be finite.
pub fn jump_in_outcome(
  records: [Record],
  kind: OutcomeKind,
  cutoff: Cutoff,
  options: Options,
) -> Jump fails Problem {
  claim if succeeds {
    records.any(record => cutoff.side_of(record.score) == :ineligible)
      and records.any(record => cutoff.side_of(record.score) == :eligible)
  }

  (ineligible, eligible) = fit_sides(records, kind, cutoff, options)
  jump.between(ineligible.outcome, eligible.outcome, kind, options.confidence)
}

// The same, or none if there's a problem. Claims can use this form.
pub fn jump_if_any(
  records: [Record],
  kind: OutcomeKind,
  cutoff: Cutoff,
  options: Options,
) -> Jump? {
  jump_in_outcome(records, kind, cutoff, options) catch _ { return none }
}

// Returns the ineligible side's fit, and then the eligible side's.
pub fn fit_sides(
  records: [Record],
  kind: OutcomeKind,
  cutoff: Cutoff,
  options: Options,
) -> (Fit, Fit) fails Problem {
  claim if succeeds {
    fit_side(:ineligible, records_on(:ineligible, records, cutoff), kind, cutoff, options) returns a
      and fit_side(
        :eligible,
        records_on(:eligible, records, cutoff),
        kind,
        cutoff,
        options,
      ) returns b
      and identical(result.0, a)
      and identical(result.1, b)
  }

  map_samples(
    records,
    cutoff,
    options.min_distinct_scores,
    sample => fit_sample(sample, kind, options),
  )
}

fn fit_sample(sample: Sample, kind: OutcomeKind, options: Options) -> Fit fails Problem {
  Fit.new(sample.window(options.width else choose_width(sample)), kind)
}

// One side's fit, given nothing but its own records. Claims use this form.
pub fn fit_side(
  side: Side,
  take records: List<Record>,
  kind: OutcomeKind,
  cutoff: Cutoff,
  options: Options,
) -> Fit fails Problem {
  claim if succeeds {
    has_distinct(old records, cutoff, result.line.width, result.line.distinct_scores)
  }

  claim if succeeds { result.line.distinct_scores >= options.min_distinct_scores }
  claim if succeeds and are_clustered(old records) {
    result.line.cluster_count is some(count)
      and count == clusters_among(result.records)
      and count >= 4
  }

  claim if succeeds and (old records).all(record => record.cluster is none) {
    result.line.cluster_count is none
  }

  claim if succeeds {
    result.line.record_count == (old records).count(
      record => how_far(record, cutoff) < limit_of(old records, cutoff, result.line.width)
    )
  }

  claim if succeeds {
    identical(result.records, within(old records, cutoff, result.line.width))
  }

  claim if succeeds { result.line.record_count == result.records.size }

  claim if succeeds {
    result.line.slope.is_finite()
      and result.line.width.is_finite()
      and identical(result.line.level, result.outcome.level)
  }

  claim if succeeds and (old records).all(record => record.is_treated) {
    result.treatment.is_exactly(1.0)
  }

  claim if succeeds and (old records).all(record => not record.is_treated) {
    result.treatment.is_exactly(0.0)
  }

  fit_sample(Sample.new(side, records, cutoff, options.min_distinct_scores), kind, options)
}

// Whether the outcome is yes/no is decided from both sides, so it mustn't move a line.
pub proof fn kind_moves_no_difference(
  records: [Record],
  a: OutcomeKind,
  b: OutcomeKind,
  cutoff: Cutoff,
  options: Options,
) {
  claim if jump_if_any(records, a, cutoff, options) is some(p)
      and jump_if_any(records, b, cutoff, options) is some(q) {
    has_same_difference(p, q)
  }

  kind_moves_no_line(:ineligible, records_on(:ineligible, records, cutoff), a, b, cutoff, options)
  kind_moves_no_line(:eligible, records_on(:eligible, records, cutoff), a, b, cutoff, options)
}

pub proof fn kind_moves_no_line(
  side: Side,
  records: List<Record>,
  a: OutcomeKind,
  b: OutcomeKind,
  cutoff: Cutoff,
  options: Options,
) {
  claim if fit_side(side, records, a, cutoff, options) returns p
      and fit_side(side, records, b, cutoff, options) returns q {
    identical(p.line, q.line)
      and identical(p.outcome.level, q.outcome.level)
      and identical(p.outcome.corrected, q.outcome.corrected)
  }
}
