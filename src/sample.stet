// The records on one side of a cutoff, and the windows that they allow.

import ./design { Cutoff, Problem, Record, Shortage, Side, records_on }

// The interval comes from a quadratic, which takes three scores to fix and a fourth to show noise.
pub type MinDistinctScores = Int where it >= 4

pub type Sample {
  pub readonly side: Side,
  pub readonly cutoff: Cutoff,
  pub readonly records: List<Record>,
  // The distinct distances from the cutoff, nearest first.
  pub readonly distances: List<F64>,
  // The width of the narrowest window that holds the minimum number of distinct scores.
  pub readonly min_width: F64,
}

pub fn Sample.new(
  side: Side,
  all_records: [Record],
  cutoff: Cutoff,
  minimum: MinDistinctScores,
) -> Sample fails Problem {
  records = records_on(side, all_records, cutoff)
  var distances = records.map(record => distance(record, cutoff))
  distances.sort()
  distances.dedup()
  if distances.size < minimum {
    fail :too_few_scores(Shortage { side, found: distances.size, needed: minimum })
  }

  // A window reaches past its farthest score, so there has to be room beyond that.
  if not (2.0 * distances[distances.size - 1]).is_finite() { fail :out_of_range }

  min_width = width_to_hold(distances[minimum - 1], minimum)
  Sample { side, cutoff, records, distances, min_width }
}

pub fn distance(record: Record, cutoff: Cutoff) -> F64 { (record.score - cutoff.score).abs() }

// Returns a width for `count` scores, the last of which is at distance `farthest`. A record on a
// window's edge has no weight, so the edge goes one average gap further out.
pub fn width_to_hold(farthest: F64, count: Int) -> F64 { farthest + farthest / F64(count) }

// The records that are nearer to the cutoff than some width.
pub type Window {
  pub readonly side: Side,
  pub readonly is_above_cutoff: Bool,
  pub readonly width: F64,
  pub readonly records: List<Record>,
  // Each record's distance from the cutoff, as a share of the width.
  pub readonly positions: List<F64>,
  pub readonly distinct_scores: Int,
}

// Returns the window of this width, or the narrowest allowed if that would hold too few scores.
pub fn Sample.window(self, wanted_width: F64) -> Window {
  width = if wanted_width > @min_width { wanted_width } else { @min_width }
  records = @records.filter(record => distance(record, @cutoff) < width)
  Window {
    side: @side,
    is_above_cutoff: @cutoff.side_above() == @side,
    width,
    records,
    positions: records.map(record => distance(record, @cutoff) / width),
    distinct_scores: @distances.count(each => each < width),
  }
}
