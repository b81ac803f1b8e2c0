// The records on one side of a cutoff, and the windows that they allow.

import ./clusters { Clusters, are_clustered }
import ./design { Cutoff, Problem, Record, Shortage, Side, records_on }
import ./distinct { are_marks, blur, has_distinct, how_far, is_clearly_past, is_on_a_mark }
import ./distinct { clusters_among, four_within, has_four_clusters, limit_of, nearest_marks }
import ./ties { tie_gap }

// The interval comes from a quadratic, which takes three scores to fix and a fourth to show noise.
pub type MinDistinctScores = Int where it >= 4

// If each cluster has one score, it takes as many clusters.
const fewest_clusters = 4

pub type Sample {
  pub readonly side: Side,
  pub readonly cutoff: Cutoff,
  pub readonly records: List<Record>,
  // The distinct distances from the cutoff, nearest first.
  pub readonly distances: List<F64>,
  // The gap that rounding or a tie-breaker could leave between any two distances.
  pub readonly least_gap: F64,
  pub readonly minimum: MinDistinctScores,
  // What a width is widened to if it holds too few distinct scores.
  pub readonly min_width: F64,
  // A window has to reach past this distance to hold the fewest clusters. It's 0 if there are none.
  cluster_reach: F64,
}
  claim are_marks(@distances, @records, @cutoff, F64.infinity())
  claim identical(@least_gap, blur(@records, @cutoff))
  claim @minimum <= @distances.size and is_inside(@distances[@minimum - 1], @min_width, @least_gap)
  claim 0.0 <= @cluster_reach < F64.max_value()
  claim if are_clustered(@records) { has_four_clusters(@records, @cutoff, @cluster_reach) }

// It's given only its own side's records, so nothing that's made from it can depend on the others.
pub fn Sample.new(
  side: Side,
  take records: List<Record>,
  cutoff: Cutoff,
  minimum: MinDistinctScores,
) -> Sample fails Problem {
  claim if succeeds {
    identical(result.records, old records)
      and identical(result.cutoff, cutoff)
      and result.minimum == minimum
  }

  // A window reaches past its farthest score, so there has to be room beyond that.
  if not records.all(record => distance(record, cutoff) < F64.max_value() / 2.0) {
    fail :out_of_range
  }

  (distances, least_gap) = distinct_distances(records, cutoff)
  if distances.size < minimum {
    fail :too_few_scores(Shortage { side, found: distances.size, needed: minimum })
  }

  min_width = width_to_hold(distances[minimum - 1], minimum, distances, least_gap)
  cluster_reach = if are_clustered(records) {
    reach_of_clusters(side, records, cutoff)
  } else {
    0.0
  }

  Sample { side, cutoff, records, distances, least_gap, minimum, min_width, cluster_reach }
}

// Returns the distance at which the records first come from `fewest_clusters` clusters.
fn reach_of_clusters(side: Side, records: [Record], cutoff: Cutoff) -> F64 fails Problem {
  proved require every record in records { how_far(record, cutoff) < F64.max_value() / 2.0 }

  claim if succeeds {
    0.0 <= result < F64.max_value() and has_four_clusters(records, cutoff, result)
  }

  var seen = List<Int?>(), reach = 0.0
  for found in 0..fewest_clusters {
    invariant seen.size == found
      and seen.all_distinct(each => each)
      and 0.0 <= reach < F64.max_value()
    invariant every each in seen {
      any record in records { record.cluster == each and how_far(record, cutoff) <= reach }
    }

    rest = records.filter(record => not seen.has(record.cluster))
    nearest = rest.min_by(record => distance(record, cutoff))
      else fail :too_few_clusters(Shortage { side, found, needed: fewest_clusters })
    seen.push(nearest.cluster)
    reach = max(reach, distance(nearest, cutoff))
  }

  reach
}

// Too few scores on either side is reported before too few clusters, but a sample sees just its
// own.
pub fn check_scores_first(records: [Record], cutoff: Cutoff, minimum: MinDistinctScores)
    fails Problem {
  if not are_clustered(records) { return }
  for side in Side.all {
    _ = Sample.new(
      side,
      records_on(side, records, cutoff),
      cutoff,
      minimum,
    ) catch :too_few_clusters(_) {
      continue
    }
  }
}

// Scores that differ only by rounding, as 0.1 + 0.2 and 0.3 do, count as one. They'd fill a
// window's minimum without helping to fix its line, and would hide a grid from the check for
// bunching. Returns the distances, and the least gap that they were told apart by.
fn distinct_distances(records: [Record], cutoff: Cutoff) -> (List<F64>, F64) {
  proved require every record in records { how_far(record, cutoff) < F64.infinity() }

  claim are_marks(result.0, records, cutoff, F64.infinity())
  claim identical(result.1, blur(records, cutoff))

  sorted = records.map(record => distance(record, cutoff)).sorted()
  least_gap = least_gap_among(sorted, cutoff)
  prove identical(least_gap, blur(records, cutoff))
  var distinct = List<F64>()
  for at, each in sorted {
    invariant every i in 1..distinct.size {
      is_clearly_past(distinct[i], distinct[i - 1], least_gap)
    }

    invariant every mark in distinct {
      any i in 0..at { identical(sorted[i], mark) }
    }

    invariant every i in 0..at { is_on_a_mark(sorted[i], distinct, least_gap) }

    if distinct.last() is some(last) and not is_further(each, last, least_gap) { continue }
    distinct.push(each)
  }

  (distinct, least_gap)
}

// Each side's gap within which scores count as one. Finding them takes a sort, so they're shared.
pub data LeastGaps { ineligible: F64, eligible: F64 }

pub fn LeastGaps.of(records: [Record], cutoff: Cutoff) -> LeastGaps {
  LeastGaps {
    ineligible: least_gap_on(:ineligible, records, cutoff),
    eligible: least_gap_on(:eligible, records, cutoff),
  }
}

pub fn least_gap_on(side: Side, records: [Record], cutoff: Cutoff) -> F64 {
  claim identical(result, blur(records_on(side, records, cutoff), cutoff))

  least_gap_among(distances_on(side, records, cutoff).sorted(), cutoff)
}

pub fn distances_on(side: Side, records: [Record], cutoff: Cutoff) -> List<F64> {
  claim identical(result, records_on(side, records, cutoff).map(record => how_far(record, cutoff)))

  records.filter_map(record => {
    if cutoff.side_of(record.score) == side { distance(record, cutoff) } else { none }
  })
}

// Takes one side's distances, in order, and returns the gap that rounding or a tie-breaker could
// leave between any two of them.
fn least_gap_among(sorted: [F64], cutoff: Cutoff) -> F64 {
  var different = copy sorted
  different.dedup()

  // Scores that were centered on the cutoff keep the errors that they had before, so beside it only
  // the side's other distances can say how small a gap is.
  upper_quartile = if different.is_empty() { 0.0 } else { different[different.size * 3 / 4] }
  rounding = 8.0 * F64.epsilon() * cutoff.score.abs() + 1e-10 * upper_quartile
  rounding + (tie_gap(sorted, upper_quartile, rounding) else 0.0)
}

// Says whether one distance is past another by more than rounding.
pub fn is_further(far: F64, near: F64, least_gap: F64) -> Bool {
  far > near and far - near > 1e-10 * far + least_gap
}

// Says whether a distance is inside a window. One that's on the edge has no weight, so it's
// outside, and it mustn't be let in by rounding, or a count would depend on the scores' unit.
pub fn is_inside(own: F64, width: F64, least_gap: F64) -> Bool {
  own < (1.0 - 1e-10) * width - least_gap
}

// Returns the records' distances, with just one for those that share both a cluster and a score.
pub fn Sample.separate_distances(self) -> List<F64> {
  if not are_clustered(@records) { return @records.map(record => distance(record, @cutoff)) }
  var points = @records.map(record => (distance(record, @cutoff), record.cluster))

  // The bits of floats that aren't negative are in their order, and are quicker to sort.
  points.sort_by_int(point => Int(point.0.bits()))
  var separate = List<F64>(), seen = Set<Int?>(), place = 0
  for (own, cluster) in points {
    if @distances.get(place + 1) is some(next) and next <= own {
      place += 1
      seen = Set()
    }

    if seen.add(cluster) { separate.push(own) }
  }

  separate
}

pub fn distance(record: Record, cutoff: Cutoff) -> F64 { (record.score - cutoff.score).abs() }

// Returns a width for `count` scores or records, the last of which is at distance `farthest`. The
// edge goes one average gap further out, and a hole beside the cutoff is no part of that average.
pub fn Sample.width_to_hold(self, farthest: F64, count: Int) -> F64 {
  width_to_hold(farthest, count, @distances, @least_gap)
}

fn width_to_hold(farthest: F64, count: Int, distances: [F64], least_gap: F64) -> F64 {
  claim is_inside(farthest, result, least_gap)

  // The hole is whatever the nearest score has before it, beyond one gap between scores.
  gaps = max(distances.partition_point(each => each <= farthest) - 1, 1)
  hole = max(distances[0] - (distances[gaps] - distances[0]) / F64(gaps), 0.0)
  var margin = max((farthest - hole) / F64(count), farthest.nextafter(F64.infinity()) - farthest)

  // Scores can be so close that such a margin would be lost in rounding.
  while not is_inside(farthest, farthest + margin, least_gap) { margin *= 2.0 }
  farthest + margin
}

// The records that are clearly nearer to the cutoff than some width.
pub type Window {
  pub readonly side: Side,
  pub readonly is_above_cutoff: Bool,
  pub readonly width: F64,
  pub readonly records: List<Record>,
  // The width, unless that's so vast that a narrower one gives every record the same full weight.
  pub readonly scale: F64,
  // Each record's distance from the cutoff, as a share of the scale.
  pub readonly positions: List<F64>,
  pub readonly distinct_scores: Int,
  pub readonly clusters: Clusters?,
}

// Returns this width, or a wider one if its window would hold too few scores or clusters.
pub fn Sample.allowed_width(self, wanted: F64) -> F64 {
  claim is_inside(@distances[@minimum - 1], result, @least_gap)
  claim is_inside(@cluster_reach, result, @least_gap)

  width = if is_inside(@distances[@minimum - 1], wanted, @least_gap) { wanted } else { @min_width }
  if is_inside(@cluster_reach, width, @least_gap) { return width }
  @width_to_hold(@cluster_reach, @distances.count(each => each <= @cluster_reach))
}

// Returns the window of this width, widened if need be.
pub fn Sample.window(self, wanted_width: F64) -> Window {
  claim result.distinct_scores >= @minimum
  claim if are_clustered(@records) {
    result.clusters is some(found)
      and found.names.size == clusters_among(result.records)
      and found.names.size >= 4
  }

  claim if @records.all(record => record.cluster is none) { result.clusters is none }
  claim has_distinct(@records, @cutoff, result.width, result.distinct_scores)
  claim identical(
    result.records,
    @records.filter(record => how_far(record, @cutoff) < limit_of(@records, @cutoff, result.width)),
  )

  width = @allowed_width(wanted_width)
  records = @records.filter(record => is_inside(distance(record, @cutoff), width, @least_gap))
  distinct_scores = @distances.count(each => is_inside(each, width, @least_gap))
  proof nearest_marks(@distances, @records, @cutoff, width)
  prove if are_clustered(@records) { clusters_among(records) >= 4 } by {
    four_within(@records, @cutoff, @cluster_reach, limit_of(@records, @cutoff, width))
  }

  // As shares of a vast width, positions would be so small that their squares lost their digits.
  scale = min(width, 1e20 * @distances[distinct_scores - 1])
  Window {
    side: @side,
    is_above_cutoff: @cutoff.side_above() == @side,
    width,
    records,
    scale,
    positions: records.map(record => distance(record, @cutoff) / scale),
    distinct_scores,
    clusters: Clusters.of(records),
  }
}
