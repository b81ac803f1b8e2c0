// Fits both sides of a cutoff, each in its own window.

import ./bandwidth { choose_width }
import ./clusters { are_clustered }
import ./design { Cutoff, Problem, Record, Side, all_follow_rule, records_on }
import ./distinct { clusters_among, has_distinct, how_far, limit_of, within }
import ./jump { Fit, Jump, has_same_difference }
import ./options { Options }
import ./sample { Sample, map_samples }
import ./yes_no { OutcomeKind }

// Returns the ineligible side's fit, and then the eligible side's.
pub fn fit_sides(
  records: [Record],
  kind: OutcomeKind,
  cutoff: Cutoff,
  options: Options,
) -> (Fit, Fit) fails Problem {
  claim if succeeds {
    fit_side(:ineligible, records_on(:ineligible, records, cutoff), kind, cutoff, options) returns a
      and fit_side(
        :eligible,
        records_on(:eligible, records, cutoff),
        kind,
        cutoff,
        options,
      ) returns b
      and identical(result.0, a)
      and identical(result.1, b)
  }

  claim if succeeds and all_follow_rule(records, cutoff) {
    result.0.treatment.is_exactly(0.0) and result.1.treatment.is_exactly(1.0)
  }

  prove if all_follow_rule(records, cutoff) {
    records_on(:ineligible, records, cutoff).all(record => not record.is_treated)
      and records_on(:eligible, records, cutoff).all(record => record.is_treated)
  }

  map_samples(
    records,
    cutoff,
    options.min_distinct_scores,
    sample => fit_sample(sample, kind, options),
  )
}

fn fit_sample(sample: Sample, kind: OutcomeKind, options: Options) -> Fit fails Problem {
  Fit.new(sample.window(options.width else choose_width(sample)), kind)
}

// One side's fit, given nothing but its own records. Claims use this form.
pub fn fit_side(
  side: Side,
  take records: List<Record>,
  kind: OutcomeKind,
  cutoff: Cutoff,
  options: Options,
) -> Fit fails Problem {
  claim if succeeds {
    has_distinct(old records, cutoff, result.line.width, result.line.distinct_scores)
  }

  claim if succeeds { result.line.distinct_scores >= options.min_distinct_scores }
  claim if succeeds and are_clustered(old records) {
    result.line.cluster_count is some(count)
      and count == clusters_among(result.records)
      and count >= 4
  }

  claim if succeeds and (old records).all(record => record.cluster is none) {
    result.line.cluster_count is none
  }

  claim if succeeds {
    result.line.record_count == (old records).count(
      record => how_far(record, cutoff) < limit_of(old records, cutoff, result.line.width)
    )
  }

  claim if succeeds {
    identical(result.records, within(old records, cutoff, result.line.width))
  }

  claim if succeeds { result.line.record_count == result.records.size }

  claim if succeeds {
    result.line.slope.is_finite()
      and result.line.width.is_finite()
      and identical(result.line.level, result.outcome.level)
  }

  claim if succeeds and (old records).all(record => record.is_treated) {
    result.treatment.is_exactly(1.0)
  }

  claim if succeeds and (old records).all(record => not record.is_treated) {
    result.treatment.is_exactly(0.0)
  }

  fit_sample(Sample.new(side, records, cutoff, options.min_distinct_scores), kind, options)
}

// Estimates just the outcome's jump, from records that are known to be finite.
pub fn jump_in_outcome(
  records: [Record],
  kind: OutcomeKind,
  cutoff: Cutoff,
  options: Options,
) -> Jump fails Problem {
  claim if succeeds {
    records.any(record => cutoff.side_of(record.score) == :ineligible)
      and records.any(record => cutoff.side_of(record.score) == :eligible)
  }

  (ineligible, eligible) = fit_sides(records, kind, cutoff, options)
  jump.between(ineligible.outcome, eligible.outcome, kind, options.confidence)
}

// The same, or none if there's a problem. Claims can use this form.
pub fn jump_if_any(
  records: [Record],
  kind: OutcomeKind,
  cutoff: Cutoff,
  options: Options,
) -> Jump? {
  jump_in_outcome(records, kind, cutoff, options) catch _ { return none }
}

// Whether the outcome is yes/no is decided from both sides, so it mustn't move a line.
pub proof fn kind_moves_no_difference(
  records: [Record],
  a: OutcomeKind,
  b: OutcomeKind,
  cutoff: Cutoff,
  options: Options,
) {
  claim if jump_if_any(records, a, cutoff, options) is some(p)
      and jump_if_any(records, b, cutoff, options) is some(q) {
    has_same_difference(p, q)
  }

  kind_moves_no_line(:ineligible, records_on(:ineligible, records, cutoff), a, b, cutoff, options)
  kind_moves_no_line(:eligible, records_on(:eligible, records, cutoff), a, b, cutoff, options)
}

pub proof fn kind_moves_no_line(
  side: Side,
  records: List<Record>,
  a: OutcomeKind,
  b: OutcomeKind,
  cutoff: Cutoff,
  options: Options,
) {
  claim if fit_side(side, records, a, cutoff, options) returns p
      and fit_side(side, records, b, cutoff, options) returns q {
    identical(p.line, q.line)
      and identical(p.outcome.level, q.outcome.level)
      and identical(p.outcome.corrected, q.outcome.corrected)
  }
}
