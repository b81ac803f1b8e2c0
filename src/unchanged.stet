// What it means for treatment not to change at the cutoff. It's only used by claims, and it calls
// none of nearest.stet, so that a slip there can't change both.

import ./design { Cutoff, Record, Side }
import ./distinct { blur, clusters_among, how_far, is_clearly_past }

// Says that the nearest score on each side has plenty of records, and that they're all treated, or
// none is.
pub spec fn is_treatment_unchanged(records: [Record], cutoff: Cutoff) -> Bool {
  opaque
  first = at_nearest_score(:ineligible, records, cutoff)
  second = at_nearest_score(:eligible, records, cutoff)
  (are_plenty_and_all(true, first) and are_plenty_and_all(true, second))
    or (are_plenty_and_all(false, first) and are_plenty_and_all(false, second))
}

// The records that have a side's nearest score, but for rounding.
pub spec fn at_nearest_score(side: Side, records: [Record], cutoff: Cutoff) -> [Record] {
  opaque
  own = records.filter(record => cutoff.side_of(record.score) == side)
  least = own.map(record => how_far(record, cutoff)).min() else return []
  records.filter(record => {
    cutoff.side_of(record.score) == side
      and not is_clearly_past(how_far(record, cutoff), least, blur(own, cutoff))
  })
}

pub spec fn are_plenty_and_all(is_treated: Bool, records: [Record]) -> Bool {
  records.size >= 30
    and (records.any(record => record.cluster is none) or clusters_among(records) >= 2)
    and records.all(record => record.is_treated == is_treated)
}
