// Which records a study keeps when the nearest are left out. It's only used by claims, and it calls
// none of left_out.stet, so that a slip there can't change both.

import ./design { Cutoff, Record, Side, all_follow_rule }
import ./distinct { blur, how_far, is_clearly_past }

// The records that remain when those within `reach`, if there's one, are left out.
pub spec fn kept_of(records: [Record], cutoff: Cutoff, reach: F64?) -> [Record] {
  opaque

  claim result.size <= records.size
  claim if reach is none { identical(result, records) }
  claim if records.all(record => record.cluster is none) {
    result.all(record => record.cluster is none)
  }

  claim if records.all(record => record.cluster is not none) {
    result.all(record => record.cluster is not none)
  }

  claim if all_follow_rule(records, cutoff) { all_follow_rule(result, cutoff) }

  distance = reach else return records
  records.filter(record => not is_left_out(record.score, records, cutoff, distance))
}

// The records that a jump in treatment has to be borne out by as well, if any are left out. They're
// all but the cutoff's own.
pub spec fn put_back_of(records: [Record], cutoff: Cutoff) -> [Record] {
  kept_of(records, cutoff, 0.0).map(record => without_outcome(record))
}

// A left-out record's outcome must have no say.
spec fn without_outcome(record: Record) -> Record { Record { ..record, outcome: 0.0 } }

// Says that a score is at most `reach` from the cutoff, or is further only by the rounding in its
// own side's scores.
pub spec fn is_left_out(score: F64, records: [Record], cutoff: Cutoff, reach: F64) -> Bool {
  opaque
  own = records.filter(record => cutoff.side_of(record.score) == cutoff.side_of(score))
  not is_past(score, cutoff, reach, blur(own, cutoff))
}

spec fn is_past(score: F64, cutoff: Cutoff, reach: F64, tolerance: F64) -> Bool {
  distance = (score - cutoff.score).abs()
  is_clearly_past(distance, reach, tolerance) or not distance.is_finite()
}

pub proof fn same_side_keeps_the_same(
  side: Side,
  a: [Record],
  b: [Record],
  cutoff: Cutoff,
  reach: F64?,
) {
  require identical(
    a.filter(record => cutoff.side_of(record.score) == side),
    b.filter(record => cutoff.side_of(record.score) == side),
  )

  claim identical(
    kept_of(a, cutoff, reach).filter(record => cutoff.side_of(record.score) == side),
    kept_of(b, cutoff, reach).filter(record => cutoff.side_of(record.score) == side),
  )

  if reach is some(distance) {
    side_is_kept_alone(side, a, cutoff, distance)
    side_is_kept_alone(side, b, cutoff, distance)
  }
}

// What a side keeps, given just its own records.
spec fn kept_alone(own: [Record], cutoff: Cutoff, reach: F64) -> [Record] {
  opaque
  own.filter(record => is_past(record.score, cutoff, reach, blur(own, cutoff)))
}

proof fn side_is_kept_alone(side: Side, records: [Record], cutoff: Cutoff, reach: F64) {
  spec own = records.filter(record => cutoff.side_of(record.score) == side)

  claim identical(
    kept_of(records, cutoff, reach).filter(record => cutoff.side_of(record.score) == side),
    kept_alone(own, cutoff, reach),
  )

  unfold kept_of(records, cutoff, reach)
  prove every record in records {
    if cutoff.side_of(record.score) == side {
      is_left_out(record.score, records, cutoff, reach)
        != is_past(record.score, cutoff, reach, blur(own, cutoff))
    }
  } by {
    unfold is_left_out(record.score, records, cutoff, reach)
  }

  filters_swap(
    records,
    record => cutoff.side_of(record.score) == side,
    record => not is_left_out(record.score, records, cutoff, reach),
    record => is_past(record.score, cutoff, reach, blur(own, cutoff)),
  )
}

proof fn filters_swap(
  records: [Record],
  is_own: fn(Record) -> Bool,
  f: fn(Record) -> Bool,
  g: fn(Record) -> Bool,
) {
  require every record in records {
    if is_own(record) { f(record) == g(record) }
  }

  claim identical(records.filter(f).filter(is_own), records.filter(is_own).filter(g))
}

// Says that two studies are the same, but for the outcomes of records that are left out.
pub spec fn differ_only_within(reach: F64, a: [Record], b: [Record], cutoff: Cutoff) -> Bool {
  a.size == b.size and every i in 0..a.size {
    identical(b[i], Record { ..a[i], outcome: b[i].outcome })
      and (identical(a[i].outcome, b[i].outcome) or is_left_out(a[i].score, a, cutoff, reach))
  }
}

pub proof fn the_same_are_kept(reach: F64, a: [Record], b: [Record], cutoff: Cutoff) {
  require differ_only_within(reach, a, b, cutoff)

  claim identical(kept_of(a, cutoff, reach), kept_of(b, cutoff, reach))
  claim identical(put_back_of(a, cutoff), put_back_of(b, cutoff))

  scores_decide(reach, a, b, cutoff)
  scores_decide(0.0, a, b, cutoff)
  in_step(
    a,
    b,
    record => not is_left_out(record.score, a, cutoff, reach),
    record => not is_left_out(record.score, b, cutoff, reach),
    record => record,
  )
  in_step(
    a,
    b,
    record => not is_left_out(record.score, a, cutoff, 0.0),
    record => not is_left_out(record.score, b, cutoff, 0.0),
    record => without_outcome(record),
  )
  unfold kept_of(a, cutoff, 0.0)
  unfold kept_of(b, cutoff, 0.0)
}

// Which records are left out depends on nothing but the scores.
proof fn scores_decide(reach: F64, a: [Record], b: [Record], cutoff: Cutoff) {
  require a.size == b.size and every i in 0..a.size { identical(a[i].score, b[i].score) }

  claim every score: F64 {
    is_left_out(score, a, cutoff, reach) == is_left_out(score, b, cutoff, reach)
  } by {
    same_blur(cutoff.side_of(score), a, b, cutoff)
  }
}

pub proof fn same_blur(side: Side, a: [Record], b: [Record], cutoff: Cutoff) {
  require a.size == b.size and every i in 0..a.size { identical(a[i].score, b[i].score) }

  claim identical(
    blur(a.filter(record => cutoff.side_of(record.score) == side), cutoff),
    blur(b.filter(record => cutoff.side_of(record.score) == side), cutoff),
  )

  in_step(
    a,
    b,
    record => cutoff.side_of(record.score) == side,
    record => cutoff.side_of(record.score) == side,
    record => how_far(record, cutoff),
  )
}

proof fn in_step<T: Exact>(
  a: [Record],
  b: [Record],
  in_a: fn(Record) -> Bool,
  in_b: fn(Record) -> Bool,
  f: fn(Record) -> T,
) {
  require a.size == b.size and every i in 0..a.size {
    in_a(a[i]) == in_b(b[i]) and (not in_a(a[i]) or identical(f(a[i]), f(b[i])))
  }

  claim identical(a.filter(in_a).map(f), b.filter(in_b).map(f))

  if a.size > 0 { in_step(a[..a.size - 1], b[..b.size - 1], in_a, in_b, f) }
}
