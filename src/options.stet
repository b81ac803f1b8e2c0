import ./normal { Confidence }
import ./sample { MinDistinctScores }

pub type Width = F64 where 0.0 < it <= F64.max_value()

pub data Options {
  confidence: Confidence = 0.95,
  // Every window holds at least this many distinct scores on each side.
  min_distinct_scores: MinDistinctScores = 10,
  // How far the lines' window reaches on each side. It's widened if it holds too few scores.
  width: Width,
}
