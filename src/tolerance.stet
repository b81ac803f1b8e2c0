// How far apart two of a side's scores can be, and still count as one. Such scores differ only by
// rounding, as 0.1 + 0.2 and 0.3 do, or by a tie-breaker.

import ./design { Cutoff, Record, Side, distances_on, records_on }
import ./distinct { blur }
import ./ties { tie_tolerance }

// A distance is trusted to ten digits, so this share of it may be rounding.
const relative_error = 1e-10

// One side's tolerance. Each comparison also allows for the rounding in the distance at hand.
pub type Tolerance { pub readonly size: F64 }

// Takes the distances of one side's records from the cutoff, in order.
pub fn Tolerance.of(sorted: [F64], cutoff: Cutoff) -> Tolerance {
  var different = copy sorted
  different.dedup()

  // Scores that were centered on the cutoff keep the errors that they had before, so beside it only
  // the side's other distances can say how large those are.
  upper_quartile = if different.is_empty() { 0.0 } else { different[different.size * 3 / 4] }
  rounding = 8.0 * F64.epsilon() * cutoff.score.abs() + relative_error * upper_quartile
  Tolerance { size: rounding + (tie_tolerance(sorted, upper_quartile, rounding) else 0.0) }
}

fn Tolerance.on(side: Side, records: [Record], cutoff: Cutoff) -> Tolerance {
  claim identical(result.size, blur(records_on(side, records, cutoff), cutoff))

  Tolerance.of(distances_on(side, records, cutoff).sorted(), cutoff)
}

// Returns the tolerance for comparing something that both sides have a part in.
pub fn Tolerance.shared_with(self, other: Tolerance) -> Tolerance {
  Tolerance { size: max(@size, other.size) }
}

// Says whether one distance is past another by more than rounding.
pub fn Tolerance.is_further(self, far: F64, near: F64) -> Bool {
  far > near and far - near > relative_error * far + @size
}

// Says whether a distance is inside a window. One that's on the edge has no weight, so it's
// outside, and it mustn't be let in by rounding, or a count would depend on the scores' unit.
pub fn Tolerance.is_inside(self, own: F64, width: F64) -> Bool {
  own < (1.0 - relative_error) * width - @size
}

// Each side has its own, so that it has no say in the other's line.
pub data Tolerances { ineligible: Tolerance, eligible: Tolerance }

// This sorts each side, so callers share the result.
pub fn Tolerances.of(records: [Record], cutoff: Cutoff) -> Tolerances {
  claim result.are_for(records, cutoff)

  Tolerances {
    ineligible: Tolerance.on(:ineligible, records, cutoff),
    eligible: Tolerance.on(:eligible, records, cutoff),
  }
}

// Says that each is what claims take the rounding in its side's scores to be.
pub spec fn Tolerances.are_for(self, records: [Record], cutoff: Cutoff) -> Bool {
  identical(@ineligible.size, blur(records_on(:ineligible, records, cutoff), cutoff))
    and identical(@eligible.size, blur(records_on(:eligible, records, cutoff), cutoff))
}

pub fn Tolerances.on(self, side: Side) -> Tolerance {
  if side == :eligible { @eligible } else { @ineligible }
}
