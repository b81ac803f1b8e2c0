import ./sample { MinDistinctScores }
import ./significance { Confidence }

pub type Width = F64 where 0.0 < it <= F64.max_value()
pub type Distance = F64 where 0.0 <= it <= F64.max_value()
pub type MinTreatmentJump = F64 where 0.0 < it <= 1.0

pub const default_minimum = 5

pub data Options {
  confidence: Confidence = 0.95,
  // The window behind each reported number holds at least this many distinct scores on each side.
  // If scores are coarse, a higher minimum forces a wide window, and with it a bias that the
  // interval can't allow for.
  min_distinct_scores: MinDistinctScores = default_minimum,
  // The effect is withheld if the treated share changes by less than this at the cutoff.
  min_treatment_jump: MinTreatmentJump = 0.05,
  // How far the lines' window reaches on each side, or none to have each side choose from its data.
  // It's widened on a side where it would hold too few scores or clusters.
  width: Width? = none,
  // The scores at which to try false cutoffs, or none for the middle of each side.
  false_cutoffs: List<F64>? = none,
  // The estimate, the false cutoffs and the traits go without the records that are at most this far
  // from the cutoff. The check for bunching still sees them.
  leave_out_within: Distance? = none,
}
