// Signs that an estimate's intervals may miss the truth more often than they say. The data can't
// show how wide those intervals should be, so a warning changes no number.

import ./clusters { Clusters }
import ./design { Record, Side }
import ./distinct { clusters_among }
import ./jump { Fit }
import ./options { Options }
import ./yes_no { OutcomeKind }

// In Python, the plain name would hide the built-in `Warning`.
pub data IntervalWarning { kind: WarningKind, side: Side }

pub type WarningKind =
  // Most of the window's outcomes are the same, and too few differ to show how noisy they are.
  | few_outcomes
  // The window holds just the minimum of distinct scores, so it may be wider than the curve allows.
  | few_scores
  // The window holds too few clusters to show how much they differ.
  | few_clusters

// It takes this many outcomes that differ from the rest to measure the noise.
const enough_others = 10
pub const enough_clusters = 10

pub fn warnings_on(
  side: Side,
  fit: Fit,
  kind: OutcomeKind,
  options: Options,
) -> List<IntervalWarning> {
  claim every warning in result { warning.side == side }
  claim result.has(IntervalWarning { kind: :few_outcomes, side })
    == (is_mostly_one_value(fit.records)
      and (kind != :yes_no
        or (fit.line.cluster_count is some(count) and count < fit.line.record_count)))
  claim result.has(IntervalWarning { kind: :few_scores, side })
    == (fit.line.distinct_scores == options.min_distinct_scores)
  claim result.has(IntervalWarning { kind: :few_clusters, side })
    == (fit.line.cluster_count is some(count) and count < 10)

  var warnings = List<IntervalWarning>()

  // A yes/no outcome's intervals already allow for rare events, so long as those are independent.
  is_any_shared = fit.line.cluster_count is some(count) and count < fit.line.record_count
  if (kind != :yes_no or is_any_shared) and has_few_outcomes(fit.records) {
    warnings.push(IntervalWarning { kind: :few_outcomes, side })
  }

  if fit.line.distinct_scores == options.min_distinct_scores {
    warnings.push(IntervalWarning { kind: :few_scores, side })
  }

  if fit.line.cluster_count is some(count) and count < enough_clusters {
    warnings.push(IntervalWarning { kind: :few_clusters, side })
  }

  warnings
}

// Says that more than half of the records have exactly the same outcome, and fewer than 10 have any
// other. Where they name clusters, it's those that are counted toward the 10.
pub spec fn is_mostly_one_value(records: [Record]) -> Bool {
  opaque
  any usual in records { is_usual(usual.outcome, records) }
}

spec fn is_usual(outcome: F64, records: [Record]) -> Bool {
  others = records.filter(record => record.outcome != outcome)
  2 * records.count(record => record.outcome == outcome) > records.size
    and others.count(record => record.cluster is none) + clusters_among(others) < 10
}

// Zero equals its negative, so equal outcomes needn't be identical.
proof fn equals_are_as_usual(a: F64, b: F64, records: [Record]) {
  claim if a == b { is_usual(a, records) == is_usual(b, records) }

  prove if a == b {
    identical(
      records.filter(record => record.outcome != a),
      records.filter(record => record.outcome != b),
    )
  }
}

fn has_few_outcomes(records: [Record]) -> Bool {
  claim result == is_mostly_one_value(records)

  usual = likeliest_outcome(records)
  prove every record in records {
    if record.outcome == usual {
      is_usual(record.outcome, records) == is_usual(usual, records)
    }
  } by {
    equals_are_as_usual(record.outcome, usual, records)
  }

  is_nearly_all(usual, records)
}

fn is_nearly_all(usual: F64, records: [Record]) -> Bool {
  claim result == is_usual(usual, records)

  if 2 * records.count(record => record.outcome == usual) <= records.size { return false }
  others = records.filter(record => record.outcome != usual)
  clusters = Clusters.named(others.filter_map(record => record.cluster))
  others.count(record => record.cluster is none) + clusters.names.size < enough_others
}

// Returns the outcome that more than half of the records have, if there's one (Boyer and Moore).
fn likeliest_outcome(records: [Record]) -> F64 {
  claim every other in records {
    if 2 * records.count(record => record.outcome == other.outcome) > records.size {
      other.outcome == result
    }
  }

  var leader = 0.0, lead = 0
  for at, record in records {
    invariant lead >= 0 and every other in records {
      2 * records[..at].count(each => each.outcome == other.outcome)
        <= at + if other.outcome == leader { lead } else { -lead }
    }

    if lead == 0 { leader = record.outcome }
    lead += if lead == 0 or record.outcome == leader { 1 } else { -1 }
  }

  leader
}
