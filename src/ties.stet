// Finds scores that are apart only by a tie-breaker, such as a lottery number added to whole marks.
//
// Scores can't show whether a tiny difference is real. But if they all lie in tight clumps, the
// differences within those can't fix a curve between them, so each clump is taken for one score.

// The gaps between clumps are more than this many times as wide as any clump.
const gap_per_clump = 100.0

// Fewer scores than this could each be so near the last by chance.
const fewest_ties = 5

// Takes the distances of one side's records in order, the upper quartile of the different ones, and
// the tolerance for rounding alone. Returns how far apart tied scores can be, or none if they don't
// lie in clumps.
pub fn tie_tolerance(distances: [F64], upper_quartile: F64, rounding: F64) -> F64? {
  // Far scores are passed over, or a wild one would make one clump of all the rest. But half of the
  // records can't be wild, though a lottery at the nearest mark can have most of the scores.
  reach = max(upper_quartile, try distances.get(distances.size / 2))
  var gaps = List<F64>()
  for i in 1..distances.partition_point(each => each <= reach) {
    if distances[i] > distances[i - 1] { gaps.push(distances[i] - distances[i - 1]) }
  }

  // A lone clump has only its gap from the cutoff to go by.
  var widest = try gaps.max()
  if widest < distances[0] and are_ties_under(distances[0], gaps, rounding) {
    return distances[0] / gap_per_clump
  }

  // Of gaps that are within a factor of 100, only the narrowest can be the least between clumps.
  while widest > gap_per_clump * rounding {
    least = try gaps.filter(gap => gap > widest / gap_per_clump).min()
    if are_ties_under(least, gaps, rounding) { return least / gap_per_clump }
    widest = try gaps.filter(gap => gap < least).max()
  }

  none
}

// Says whether the gaps that are under `least` make tight clumps, which rounding can't explain.
fn are_ties_under(least: F64, gaps: [F64], rounding: F64) -> Bool {
  var clump = 0.0, widest_clump = 0.0
  for gap in gaps {
    clump = if gap < least { clump + gap } else { 0.0 }
    if clump >= least / gap_per_clump - rounding { return false }
    widest_clump = max(widest_clump, clump)
  }

  widest_clump > rounding and gaps.count(gap => gap < least) >= fewest_ties
}
