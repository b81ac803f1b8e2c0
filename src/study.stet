// A study's records once they've been checked, and which of them are kept.

import ./design { Cutoff, Problem, Record, check_records }
import ./kept { kept_of }
import ./left_out { LeftOut }
import ./options { Options }

pub type Study {
  pub readonly all: [Record],
  pub readonly cutoff: Cutoff,
  pub readonly left_out: LeftOut?,
  // The records that are kept. They aren't copied unless some are to be left out.
  outside: List<Record>?,
}

pub fn Study.new(records: [Record], cutoff: Cutoff, options: Options) -> Study fails Problem {
  claim if succeeds {
    identical(result.kept(), kept_of(records, cutoff, options.leave_out_within))
  }

  check_records(records, cutoff)
  left_out = LeftOut.of(records, cutoff, options)
  Study { all: records, cutoff, left_out, outside: left_out?.outside(records) }
}

pub fn Study.kept(self) -> [Record] {
  if @outside is some(rest) { rest } else { @all }
}
