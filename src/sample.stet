// The records on one side of a cutoff, and the windows that they allow.

import ./clusters { Clusters, are_clustered }
import ./design { Cutoff, Problem, Record, Shortage, Side, distance, records_on }
import ./distinct { are_marks, blur, has_distinct, how_far, is_clearly_past, is_on_a_mark }
import ./distinct { clusters_among, four_within, has_four_clusters, limit_of, nearest_marks }
import ./tolerance { Tolerance }

// The interval comes from a quadratic, which takes three scores to fix and a fourth to show noise.
pub type MinDistinctScores = Int where it >= 4

// If each cluster has one score, it takes as many clusters.
const fewest_clusters = 4

pub type Sample {
  pub readonly side: Side,
  pub readonly cutoff: Cutoff,
  pub readonly records: List<Record>,
  // The distinct distances from the cutoff, nearest first.
  pub readonly distances: List<F64>,
  pub readonly tolerance: Tolerance,
  pub readonly minimum: MinDistinctScores,
  // What a width is widened to if it holds too few distinct scores.
  pub readonly min_width: F64,
  // A window has to reach past this distance to hold the fewest clusters. It's 0 if there are none.
  cluster_reach: F64,
}
  claim are_marks(@distances, @records, @cutoff, F64.infinity())
  claim identical(@tolerance.size, blur(@records, @cutoff))
  claim @minimum <= @distances.size and @tolerance.is_inside(@distances[@minimum - 1], @min_width)
  claim 0.0 <= @cluster_reach < F64.max_value()
  claim if are_clustered(@records) { has_four_clusters(@records, @cutoff, @cluster_reach) }

// It's given only its own side's records, so nothing that's made from it can depend on the others.
pub fn Sample.new(
  side: Side,
  take records: List<Record>,
  cutoff: Cutoff,
  minimum: MinDistinctScores,
) -> Sample fails Problem {
  claim if succeeds {
    identical(result.records, old records)
      and identical(result.cutoff, cutoff)
      and result.minimum == minimum
  }

  // A window reaches past its farthest score, so there has to be room beyond that.
  if not records.all(record => distance(record, cutoff) < F64.max_value() / 2.0) {
    fail :out_of_range
  }

  (distances, tolerance) = distinct_distances(records, cutoff)
  if distances.size < minimum {
    fail :too_few_scores(Shortage { side, found: distances.size, needed: minimum })
  }

  min_width = width_to_hold(distances[minimum - 1], minimum, distances, tolerance)
  cluster_reach = if are_clustered(records) {
    reach_of_clusters(side, records, cutoff)
  } else {
    0.0
  }

  Sample { side, cutoff, records, distances, tolerance, minimum, min_width, cluster_reach }
}

// Returns the distance at which the records first come from `fewest_clusters` clusters.
fn reach_of_clusters(side: Side, records: [Record], cutoff: Cutoff) -> F64 fails Problem {
  proved require every record in records { how_far(record, cutoff) < F64.max_value() / 2.0 }

  claim if succeeds {
    0.0 <= result < F64.max_value() and has_four_clusters(records, cutoff, result)
  }

  var seen = List<Int?>(), reach = 0.0
  for found in 0..fewest_clusters {
    invariant seen.size == found
      and seen.all_distinct(each => each)
      and 0.0 <= reach < F64.max_value()
    invariant every each in seen {
      any record in records { record.cluster == each and how_far(record, cutoff) <= reach }
    }

    rest = records.filter(record => not seen.has(record.cluster))
    nearest = rest.min_by(record => distance(record, cutoff))
      else fail :too_few_clusters(Shortage { side, found, needed: fewest_clusters })
    seen.push(nearest.cluster)
    reach = max(reach, distance(nearest, cutoff))
  }

  reach
}

// Makes each side's sample and gives it to `job`, and returns the ineligible side's result first.
//
// This decides which of several problems is reported. The ineligible side's come first, except that
// with clusters both sides' scores are counted before anything else is refused.
pub fn map_samples<T: Owned>(
  records: [Record],
  cutoff: Cutoff,
  minimum: MinDistinctScores,
  job: fn(take Sample) -> T fails Problem,
) -> (T, T) fails Problem {
  ineligible = Counted.on(:ineligible, records, cutoff, minimum)
  if are_clustered(records) {
    eligible = Counted.on(:eligible, records, cutoff, minimum)
    return (job(ineligible.sample()), job(eligible.sample()))
  }

  (job(ineligible.sample()), job(Sample.on(:eligible, records, cutoff, minimum)))
}

// Takes the records of both sides.
pub fn Sample.on(
  side: Side,
  records: [Record],
  cutoff: Cutoff,
  minimum: MinDistinctScores,
) -> Sample fails Problem {
  Sample.new(side, records_on(side, records, cutoff), cutoff, minimum)
}

// A side that has enough scores. If it has too few clusters, that refusal waits for its turn.
type Counted = ready(Sample) | short_of_clusters(Shortage)

fn Counted.on(side: Side, records: [Record], cutoff: Cutoff, minimum: MinDistinctScores) -> Counted
    fails Problem {
  sample = Sample.on(side, records, cutoff, minimum) catch :too_few_clusters(shortage) {
    return :short_of_clusters(shortage)
  }

  :ready(sample)
}

fn Counted.sample(take self) -> Sample fails Problem {
  match take self {
    :ready(sample) => sample
    :short_of_clusters(shortage) => fail :too_few_clusters(shortage)
  }
}

// Scores that differ only by rounding count as one. They'd fill a window's minimum without helping
// to fix its line, and would hide a grid from the check for bunching. Returns the distances, and
// the tolerance that they were told apart by.
fn distinct_distances(records: [Record], cutoff: Cutoff) -> (List<F64>, Tolerance) {
  proved require every record in records { how_far(record, cutoff) < F64.infinity() }

  claim are_marks(result.0, records, cutoff, F64.infinity())
  claim identical(result.1.size, blur(records, cutoff))

  sorted = records.map(record => distance(record, cutoff)).sorted()
  tolerance = Tolerance.of(sorted, cutoff)
  prove identical(tolerance.size, blur(records, cutoff))
  var distinct = List<F64>()
  for at, each in sorted {
    invariant every i in 1..distinct.size {
      is_clearly_past(distinct[i], distinct[i - 1], tolerance.size)
    }

    invariant every mark in distinct {
      any i in 0..at { identical(sorted[i], mark) }
    }

    invariant every i in 0..at { is_on_a_mark(sorted[i], distinct, tolerance.size) }

    if distinct.last() is some(last) and not tolerance.is_further(each, last) { continue }
    distinct.push(each)
  }

  (distinct, tolerance)
}

// Returns the score on this side that's so far from the cutoff.
pub fn Sample.score_at(self, away: F64) -> F64 {
  if @side == @cutoff.side_above() { @cutoff.score + away } else { @cutoff.score - away }
}

// Returns the distance of the farthest score.
pub fn Sample.farthest(self) -> F64 { @distances[@distances.size - 1] }

// Returns how many records there are at each of the distances.
pub fn Sample.records_per_score(self) -> List<Int> {
  var counts = List.filled(@distances.size, 0), place = 0
  for own in @records.map(record => distance(record, @cutoff)).sorted() {
    if @distances.get(place + 1) is some(next) and next <= own { place += 1 }
    counts[place] += 1
  }

  counts
}

// Returns the records' distances, with just one for those that share both a cluster and a score.
pub fn Sample.separate_distances(self) -> List<F64> {
  if not are_clustered(@records) { return @records.map(record => distance(record, @cutoff)) }
  var points = @records.map(record => (distance(record, @cutoff), record.cluster))

  // The bits of floats that aren't negative are in their order, and are quicker to sort.
  points.sort_by_int(point => Int(point.0.bits()))
  var separate = List<F64>(), seen = Set<Int?>(), place = 0
  for (own, cluster) in points {
    if @distances.get(place + 1) is some(next) and next <= own {
      place += 1
      seen = Set()
    }

    if seen.add(cluster) { separate.push(own) }
  }

  separate
}

// Returns a width for `count` scores or records, the last of which is at distance `farthest`. The
// edge goes one average gap further out, and a hole beside the cutoff is no part of that average.
pub fn Sample.width_to_hold(self, farthest: F64, count: Int) -> F64 {
  width_to_hold(farthest, count, @distances, @tolerance)
}

fn width_to_hold(farthest: F64, count: Int, distances: [F64], tolerance: Tolerance) -> F64 {
  claim tolerance.is_inside(farthest, result)

  // The hole is whatever the nearest score has before it, beyond one gap between scores.
  gaps = max(distances.partition_point(each => each <= farthest) - 1, 1)
  hole = max(distances[0] - (distances[gaps] - distances[0]) / F64(gaps), 0.0)
  var margin = max((farthest - hole) / F64(count), farthest.nextafter(F64.infinity()) - farthest)

  // Scores can be so close that such a margin would be lost in rounding.
  while not tolerance.is_inside(farthest, farthest + margin) { margin *= 2.0 }
  farthest + margin
}

// The records that are clearly nearer to the cutoff than some width.
pub type Window {
  pub readonly side: Side,
  pub readonly is_above_cutoff: Bool,
  pub readonly width: F64,
  pub readonly records: List<Record>,
  // The width, unless that's so vast that a narrower one gives every record the same full weight.
  pub readonly scale: F64,
  // Each record's distance from the cutoff, as a share of the scale.
  pub readonly positions: List<F64>,
  pub readonly distinct_scores: Int,
  pub readonly clusters: Clusters?,
}

// Returns this width, or a wider one if its window would hold too few scores or clusters.
pub fn Sample.allowed_width(self, wanted: F64) -> F64 {
  claim @tolerance.is_inside(@distances[@minimum - 1], result)
  claim @tolerance.is_inside(@cluster_reach, result)

  width = if @tolerance.is_inside(@distances[@minimum - 1], wanted) { wanted } else { @min_width }
  if @tolerance.is_inside(@cluster_reach, width) { return width }
  @width_to_hold(@cluster_reach, @distances.count(each => each <= @cluster_reach))
}

// Returns the window of this width, widened if need be.
pub fn Sample.window(self, wanted_width: F64) -> Window {
  claim result.distinct_scores >= @minimum
  claim if are_clustered(@records) {
    result.clusters is some(found)
      and found.names.size == clusters_among(result.records)
      and found.names.size >= 4
  }

  claim if @records.all(record => record.cluster is none) { result.clusters is none }
  claim has_distinct(@records, @cutoff, result.width, result.distinct_scores)
  claim identical(
    result.records,
    @records.filter(record => how_far(record, @cutoff) < limit_of(@records, @cutoff, result.width)),
  )

  width = @allowed_width(wanted_width)
  records = @records.filter(record => @tolerance.is_inside(distance(record, @cutoff), width))
  distinct_scores = @distances.count(each => @tolerance.is_inside(each, width))
  proof nearest_marks(@distances, @records, @cutoff, width)
  prove if are_clustered(@records) { clusters_among(records) >= 4 } by {
    four_within(@records, @cutoff, @cluster_reach, limit_of(@records, @cutoff, width))
  }

  // As shares of a vast width, positions would be so small that their squares lost their digits.
  scale = min(width, 1e20 * @distances[distinct_scores - 1])
  Window {
    side: @side,
    is_above_cutoff: @cutoff.side_above() == @side,
    width,
    records,
    scale,
    positions: records.map(record => distance(record, @cutoff) / scale),
    distinct_scores,
    clusters: Clusters.of(records),
  }
}
