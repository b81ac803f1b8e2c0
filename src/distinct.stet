// What it means for records to have some number of distinct scores, or of clusters. It's only used
// by claims, and it calls none of the code that counts them, so that a slip there can't change
// both. The one exception is `tie_tolerance`, which is only tested.

import ./design { Cutoff, Record }
import ./ties { tie_tolerance }

// No list in a running program has more items than this, but a list in a proof can have any number.
// So a proof that hands a list to ordinary code, or keeps it in a `List`, needs this bound. It
// rules out no study.
pub const longest_list = 1 << 48

// Says that one side's records have exactly `count` distinct scores in the window of this width.
pub spec fn has_distinct(records: [Record], cutoff: Cutoff, width: F64, count: Int) -> Bool {
  any marks: List<F64> {
    marks.size == count and are_marks(marks, records, cutoff, limit_of(records, cutoff, width))
  }
}

// One side's records are in the window of this width if they're nearer than this. So one that's on
// the edge but for rounding is outside.
pub spec fn limit_of(records: [Record], cutoff: Cutoff, width: F64) -> F64 {
  (1.0 - 1e-10) * width - blur(records, cutoff)
}

// Says that there's one mark for each distinct score within the width. Each is some record's
// distance, each is clearly past the last, and every record is on a mark but for rounding.
pub spec fn are_marks(marks: [F64], records: [Record], cutoff: Cutoff, width: F64) -> Bool {
  (every mark in marks {
    mark < width and any record in records { identical(how_far(record, cutoff), mark) }
  })
    and (every i in 1..marks.size {
      is_clearly_past(marks[i], marks[i - 1], blur(records, cutoff))
    })
    and (every record in records {
      if how_far(record, cutoff) < width {
        is_on_a_mark(how_far(record, cutoff), marks, blur(records, cutoff))
      }
    })
}

pub spec fn is_on_a_mark(distance: F64, marks: [F64], tolerance: F64) -> Bool {
  any mark in marks {
    mark <= distance and not is_clearly_past(distance, mark, tolerance)
  }
}

// Two distances differ only by rounding if they agree to 10 digits, or to within `tolerance`.
pub spec fn is_clearly_past(far: F64, near: F64, tolerance: F64) -> Bool {
  far > near and far - near > 1e-10 * far + tolerance
}

// The rounding in a side's scores: the cutoff's last bits, and the tenth digit of the upper
// quartile of the side's different distances. Any tie-breaker counts as rounding too.
pub spec fn blur(records: [Record], cutoff: Cutoff) -> F64 {
  sorted = records.map(record => how_far(record, cutoff)).sorted()
  distances = sorted.deduped()
  upper_quartile = if distances.is_empty() { 0.0 } else { distances[distances.size * 3 / 4] }
  rounding = 8.0 * F64.epsilon() * cutoff.score.abs() + 1e-10 * upper_quartile
  rounding + ties_among(sorted, upper_quartile, rounding)
}

spec fn ties_among(sorted: [F64], upper_quartile: F64, rounding: F64) -> F64 {
  opaque
  if sorted.size <= longest_list and tie_tolerance(sorted, upper_quartile, rounding) is some(size) {
    size
  } else {
    0.0
  }
}

pub spec fn how_far(record: Record, cutoff: Cutoff) -> F64 { (record.score - cutoff.score).abs() }

pub spec fn within(records: [Record], cutoff: Cutoff, width: F64) -> [Record] {
  opaque
  records.filter(record => how_far(record, cutoff) < limit_of(records, cutoff, width))
}

// How many different clusters the records name.
pub spec fn clusters_among(records: [Record]) -> Int {
  opaque
  SpecSet.of(records.filter_map(record => record.cluster)).size()
}

// Says that records which are at most `reach` from the cutoff come from four different clusters.
pub spec fn has_four_clusters(records: [Record], cutoff: Cutoff, reach: F64) -> Bool {
  any four: List<Int?> {
    four.size == 4 and four.all_distinct(each => each) and every each in four {
      any record in records { record.cluster == each and how_far(record, cutoff) <= reach }
    }
  }
}

// A window that goes past that reach has four clusters.
pub proof fn four_within(records: [Record], cutoff: Cutoff, reach: F64, width: F64) {
  require has_four_clusters(records, cutoff, reach), reach < width
  require every record in records { record.cluster is not none }

  spec window = records.filter(record => how_far(record, cutoff) < width)

  claim clusters_among(window) >= 4

  spec named = window.filter_map(record => record.cluster)
  prove every four: List<Int?> {
    if four.all_distinct(each => each)
        and (every each in four {
          any record in records { record.cluster == each and how_far(record, cutoff) <= reach }
        }) {
      four.size <= clusters_among(window)
    }
  } by {
    pigeonhole(four, each => each else 0, SpecSet.of(named).keys())
  }
}

// A window's marks are the first few of its side's.
pub proof fn nearest_marks(marks: [F64], records: [Record], cutoff: Cutoff, width: F64) {
  require are_marks(marks, records, cutoff, F64.infinity()), marks.size <= longest_list

  spec limit = limit_of(records, cutoff, width)
  spec count = marks.count(mark => mark < limit)

  claim every i in 0..marks.size { (marks[i] < limit) == (i < count) }
  claim has_distinct(records, cutoff, width, count)

  rising_count(marks, limit)
  prove are_marks(marks[..count], records, cutoff, limit)
}

proof fn rising_count(marks: [F64], width: F64) {
  require every i in 1..marks.size { marks[i - 1] < marks[i] }

  claim every i in 0..marks.size {
    (marks[i] < width) == (i < marks.count(mark => mark < width))
  }

  if marks.size > 0 { rising_count(marks[..marks.size - 1], width) }
}
