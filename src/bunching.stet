// Checks for scores that are bunched on one side of the cutoff, as they are when people can nudge
// theirs across it.
//
// This is McCrary's (2008) test without its bins: a local line is fitted to the density of scores
// on each side. Both sides have the same width, so that a smooth density biases them equally,
// unless one is so sparse that it needs a much wider window.

import math
import ./density { Densities }
import ./design { Cutoff, Problem, Record, check_records }
import ./grid { Grid }
import ./narrowing { straight_width }
import ./numbers { norm }
import ./options { Options }
import ./significance
import ./split_score { unsplit_samples }

pub data Bunching {
  // Records for each unit of score, at the cutoff. Each is a line's height, so it can be below zero
  // on a side that has a hole next to the cutoff.
  ineligible_density: F64,
  eligible_density: F64,
  // How far the test looked. If a sparse side needed this much, it looked less far on the other.
  width: F64,
  // The chance of a difference this large between the densities, if there's really none.
  p_value: F64,
  is_suspicious: Bool,
}

pub fn check_bunching(records: [Record], cutoff: Cutoff, options: Options) -> Bunching
    fails Problem {
  claim if succeeds {
    result.is_suspicious == (result.p_value < 1.0 - options.confidence)
  }

  check_records(records, cutoff)
  (ineligible, eligible) = unsplit_samples(records, cutoff, options.min_distinct_scores)
  grid = Grid.new(ineligible, eligible)
  densities = Densities.measure(grid, straight_width(grid))
  width = densities.width
  ineligible_density = math.sum(densities.ineligible) / width
  eligible_density = math.sum(densities.eligible) / width

  // A record that arrives independently adds its weight squared to the variance.
  p_value = significance.normal_p_value(
    math.sum(densities.eligible) - math.sum(densities.ineligible),
    norm(densities.eligible).hypot(norm(densities.ineligible)) * densities.design_effect.sqrt(),
  )

  if not [ineligible_density, eligible_density, width, p_value].all(number => number.is_finite()) {
    fail :out_of_range
  }

  is_suspicious = significance.is_significant(p_value, 1, options.confidence)
  Bunching { ineligible_density, eligible_density, width, p_value, is_suspicious }
}
