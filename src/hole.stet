// The scores nearest the cutoff, which the user may leave out in case they were nudged.

import ./design { Cutoff, Record, records_on }
import ./distinct { blur }
import ./kept { is_left_out, kept_of }
import ./options { Distance, Options }
import ./sample { distance, is_further, least_gap_on }

pub type Hole {
  cutoff: Cutoff,
  reach: Distance,
  // Each side has its own allowance for rounding, so that it has no say in the other's line.
  ineligible_gap: F64,
  eligible_gap: F64,
}

// It has to be given all of the study's records, so that each job leaves out the same ones.
pub fn hole_if_any(records: [Record], cutoff: Cutoff, options: Options) -> Hole? {
  claim (result is none) == (options.leave_out_within is none)
  claim if result is some(hole) {
    identical(hole.outside(records), kept_of(records, cutoff, options.leave_out_within))
      and identical(hole.center().outside(records), kept_of(records, cutoff, 0.0))
  }

  claim if result is some(hole) and options.leave_out_within is some(reach) {
    every record in records {
      hole.keeps(record) != is_left_out(record.score, records, cutoff, reach)
    }
  }

  hole = Hole {
    cutoff,
    reach: try options.leave_out_within,
    ineligible_gap: least_gap_on(:ineligible, records, cutoff),
    eligible_gap: least_gap_on(:eligible, records, cutoff),
  }

  proof keeps_the_rest(hole, records)
  proof keeps_the_rest(hole.center(), records)
  hole
}

// Returns the part of the hole that's at the cutoff itself.
pub fn Hole.center(self) -> Hole { Hole { ..self, reach: 0.0 } }

// Returns the records that aren't left out.
pub fn Hole.outside(self, records: [Record]) -> List<Record> {
  records.filter(record => @keeps(record))
}

pub fn Hole.keeps(self, record: Record) -> Bool {
  own = distance(record, @cutoff)
  gap = if @cutoff.side_of(record.score) == :eligible { @eligible_gap } else { @ineligible_gap }

  // A distance that has overflowed would otherwise pass for rounding, and not be refused.
  is_further(own, @reach, gap) or not own.is_finite()
}

proof fn keeps_the_rest(hole: Hole, records: [Record]) {
  spec cutoff = hole.cutoff

  require identical(hole.ineligible_gap, blur(records_on(:ineligible, records, cutoff), cutoff))
  require identical(hole.eligible_gap, blur(records_on(:eligible, records, cutoff), cutoff))

  claim every record in records {
    hole.keeps(record) != is_left_out(record.score, records, cutoff, hole.reach)
  } by {
    unfold is_left_out(record.score, records, cutoff, hole.reach)
    cases cutoff.side_of(record.score)
  }

  claim identical(hole.outside(records), kept_of(records, cutoff, hole.reach))
}
