// The scores nearest the cutoff, which the user may leave out in case they were nudged.

import ./design { Cutoff, Record, distance }
import ./kept { is_left_out, kept_of }
import ./options { Distance, Options }
import ./tolerance { Tolerances }

pub type LeftOut { cutoff: Cutoff, reach: Distance, tolerances: Tolerances }

// It has to be given all of the study's records, so that each job leaves out the same ones.
pub fn LeftOut.of(records: [Record], cutoff: Cutoff, options: Options) -> LeftOut? {
  claim (result is none) == (options.leave_out_within is none)
  claim if result is some(left_out) {
    identical(left_out.outside(records), kept_of(records, cutoff, options.leave_out_within))
      and identical(left_out.center().outside(records), kept_of(records, cutoff, 0.0))
  }

  claim if result is some(left_out) and options.leave_out_within is some(reach) {
    every record in records {
      left_out.keeps(record) != is_left_out(record.score, records, cutoff, reach)
    }
  }

  left_out = LeftOut {
    cutoff,
    reach: try options.leave_out_within,
    tolerances: Tolerances.of(records, cutoff),
  }

  proof keeps_the_rest(left_out, records)
  proof keeps_the_rest(left_out.center(), records)
  left_out
}

// Returns the part of it that's at the cutoff itself.
pub fn LeftOut.center(self) -> LeftOut { LeftOut { ..self, reach: 0.0 } }

// Returns the records that aren't left out.
pub fn LeftOut.outside(self, records: [Record]) -> List<Record> {
  records.filter(record => @keeps(record))
}

pub fn LeftOut.keeps(self, record: Record) -> Bool {
  own = distance(record, @cutoff)
  tolerance = @tolerances.on(@cutoff.side_of(record.score))

  // A distance that has overflowed would otherwise pass for rounding, and not be refused.
  tolerance.is_further(own, @reach) or not own.is_finite()
}

proof fn keeps_the_rest(left_out: LeftOut, records: [Record]) {
  spec cutoff = left_out.cutoff

  require left_out.tolerances.are_for(records, cutoff)

  claim every record in records {
    left_out.keeps(record) != is_left_out(record.score, records, cutoff, left_out.reach)
  } by {
    unfold is_left_out(record.score, records, cutoff, left_out.reach)
    cases cutoff.side_of(record.score)
  }

  claim identical(left_out.outside(records), kept_of(records, cutoff, left_out.reach))
}
