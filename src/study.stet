// A study's records once they've been checked, and which of them are kept.

import ./design { Cutoff, Problem, Record, check_records }
import ./kept { kept_of, put_back_of }
import ./left_out { LeftOut }
import ./options { Options }

pub type Study {
  all: [Record],
  pub readonly cutoff: Cutoff,
  left_out: LeftOut?,
  // The records that are kept. They aren't copied unless some are to be left out.
  outside: List<Record>?,
}

pub fn Study.new(records: [Record], cutoff: Cutoff, options: Options) -> Study fails Problem {
  claim if succeeds {
    identical(result.kept(), kept_of(records, cutoff, options.leave_out_within))
  }

  claim if succeeds {
    (result.put_back() is none) == (options.leave_out_within is none)
  }

  claim if succeeds and result.put_back() is some(again) {
    identical(again, put_back_of(records, cutoff))
  }

  check_records(records, cutoff)
  left_out = LeftOut.of(records, cutoff, options)
  Study { all: records, cutoff, left_out, outside: left_out?.outside(records) }
}

pub fn Study.kept(self) -> [Record] {
  if @outside is some(rest) { rest } else { @all }
}

// Returns the records with the left-out ones put back, or none if the study leaves none out. The
// cutoff's own stay out, since one score hides no climb, and ties there are often settled some
// other way. Every outcome is erased, since a left-out record's must have no say.
pub fn Study.put_back(self) -> List<Record>? {
  center = try @left_out?.center()
  center.outside(@all).map(record => Record { ..record, outcome: 0.0 })
}
