// A tie-breaker or rounding can split one score between the sides. Its unequal parts would look
// like a step in the density, so the check for bunching counts all of it on one side.

import ./design { Cutoff, Problem, Record }
import ./sample { MinDistinctScores, Sample, map_samples }

// Returns the ineligible side's sample and the eligible side's, with no score split between them.
pub fn unsplit_samples(
  records: [Record],
  cutoff: Cutoff,
  minimum: MinDistinctScores,
) -> (Sample, Sample) fails Problem {
  (ineligible, eligible) = map_samples(records, cutoff, minimum, sample => sample)
  moved = past_split_score(ineligible, eligible) else return (ineligible, eligible)

  // It takes the samples' tolerances to see a split, and moving the cutoff changes every distance.
  // Here any problem with the ineligible side comes first, even with clusters.
  (Sample.on(:ineligible, records, moved, minimum), Sample.on(:eligible, records, moved, minimum))
}

// Returns a cutoff that puts all of the split score on one side, or none if no score is split. A
// record that's exactly at the cutoff has to follow the rule, and otherwise it's the side that has
// most of them.
fn past_split_score(ineligible: Sample, eligible: Sample) -> Cutoff? {
  between = ineligible.distances[0] + eligible.distances[0]
  if between > ineligible.tolerance.shared_with(eligible.tolerance).size { return none }
  goes_to_eligible = eligible.distances[0] == 0.0
    or (ineligible.distances[0] > 0.0
      and eligible.records_per_score()[0] >= ineligible.records_per_score()[0])
  giver = if goes_to_eligible { ineligible } else { eligible }
  Cutoff { ..giver.cutoff, score: giver.score_at((giver.distances[0] + giver.distances[1]) / 2.0) }
}
