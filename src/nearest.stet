// Compares the treatment at the two scores that are nearest the cutoff, one on each side.
//
// With coarse scores, even the closest window spans several. If treatment really starts a score or
// two away, a curve through that step overshoots, and makes a jump where nothing changes. The
// nearest scores need no curve, so they can show that, though only if they have enough records.

import ./clusters { Clusters }
import ./design { Cutoff, Record, Side, all_follow_rule, distance, distances_on, records_on }
import ./distinct { blur }
import ./tolerance { Tolerance, Tolerances }
import ./unchanged { are_plenty_and_all, at_nearest_score, is_treatment_unchanged }

// With fewer records, a small but real jump would often leave both scores all of one kind.
const plenty_of_records = 30

// One cluster may be treated whole, and then its records show no more than one of them does.
const plenty_of_clusters = 2

// It takes this many independent records to measure a score's treated share.
const fewest_witnesses = 10

pub data NearestScores { ineligible: List<Record>, eligible: List<Record> }

pub fn NearestScores.of(
  records: [Record],
  cutoff: Cutoff,
  tolerances: Tolerances,
) -> NearestScores {
  claim if all_follow_rule(records, cutoff) { not result.show_no_change() }
  claim if tolerances.are_for(records, cutoff) {
    result.show_no_change() == is_treatment_unchanged(records, cutoff)
  }

  NearestScores {
    ineligible: nearest_on(:ineligible, records, cutoff, tolerances.ineligible),
    eligible: nearest_on(:eligible, records, cutoff, tolerances.eligible),
  }
}

fn nearest_on(side: Side, records: [Record], cutoff: Cutoff, tolerance: Tolerance) -> List<Record> {
  claim if identical(tolerance.size, blur(records_on(side, records, cutoff), cutoff)) {
    identical(result, at_nearest_score(side, records, cutoff))
  }

  claim if all_follow_rule(records, cutoff) {
    result.all(record => record.is_treated == (side == :eligible))
  }

  first = distances_on(side, records, cutoff).min() else return []
  records.filter(record => {
    not tolerance.is_further(distance(record, cutoff), first)
      and cutoff.side_of(record.score) == side
  })
}

// Says that both have plenty of records, and that they're all treated or none is.
pub fn NearestScores.show_no_change(self) -> Bool {
  are_all(true, @ineligible) and are_all(true, @eligible)
    or are_all(false, @ineligible) and are_all(false, @eligible)
}

fn are_all(is_treated: Bool, records: [Record]) -> Bool {
  claim result == are_plenty_and_all(is_treated, records)

  records.size >= plenty_of_records
    and records.all(record => record.is_treated == is_treated)
    and witnesses(records) >= plenty_of_clusters
}

// Says that the difference between their treated shares is under half of this jump, and is short of
// it by two standard errors.
pub fn NearestScores.belie(self, jump: F64) -> Bool {
  if min(witnesses(@ineligible), witnesses(@eligible)) < fewest_witnesses { return false }
  difference = 1.0.copysign(jump) * (share_of(@eligible) - share_of(@ineligible))
  standard_error = (variance_of(@eligible) + variance_of(@ineligible)).sqrt()
  difference < jump.abs() / 2.0 and difference + 2.0 * standard_error < jump.abs()
}

// A cluster's records are taken to move as one.
fn witnesses(records: [Record]) -> Int { Clusters.of(records)?.names.size else records.size }

fn share_of(records: [Record]) -> F64 {
  F64(records.count(record => record.is_treated)) / F64(records.size)
}

// The share's variance, counting two more who are treated and two who aren't, so that it's never 0.
fn variance_of(records: [Record]) -> F64 {
  count = F64(witnesses(records))
  padded = (share_of(records) * count + 2.0) / (count + 4.0)
  padded * (1.0 - padded) / count
}
