// Measures the density of scores at the cutoff from each side, for the check for bunching.

import ./clusters { Clusters }
import ./design { distance }
import ./grid { Grid, Layout }
import ./kernel { Kernel }

pub data Densities {
  width: F64,
  // What each record in a side's window adds to its density, times `width`.
  ineligible: List<F64>,
  eligible: List<F64>,
  // How many times as much their difference varies, for the records' being in clusters.
  design_effect: F64,
}

// Uses the preferred width, unless the grid needs more.
pub fn Densities.measure(grid: Grid, preferred: F64) -> Densities {
  width = max(preferred, grid.needed_width())

  // Coarse scores can force a window so wide that the density's own curve would look like a step.
  degree: Size = if grid.is_wider(width, preferred) { 2 } else { 1 }
  first = Arrivals.on(grid.ineligible, preferred, width, degree)
  second = Arrivals.on(grid.eligible, preferred, width, degree)
  design_effect = design_effect_between(first, second)
  Densities { width, ineligible: first.weights, eligible: second.weights, design_effect }
}

// What each record in a window adds to its side's density, times the width, and its cluster if they
// name any.
type Arrivals { weights: List<F64>, clusters: List<Int> }

fn Arrivals.on(layout: Layout, preferred: F64, width: F64, degree: Size) -> Arrivals {
  // A sparse side's width could take this one past its last score, or around all of its curve.
  own_width = min(width, max(preferred, layout.needed_width) + layout.gap)

  kernel = Kernel.new(layout.gap / own_width, degree)
  records = layout.sample.window(layout.start + own_width).records
  Arrivals {
    weights: records.map(record => {
      position = (distance(record, layout.sample.cutoff) - layout.start) / own_width
      kernel.weight_at(position) * (width / own_width)
    }),
    clusters: records.filter_map(record => record.cluster),
  }
}

// A cluster arrives as one, so it adds the square of its whole part in the difference to the
// variance. That's never taken to be less than independent records would add. Or clusters that all
// have the same scores would agree on the slightest difference, and make it look certain.
fn design_effect_between(ineligible: Arrivals, eligible: Arrivals) -> F64 {
  if eligible.clusters.is_empty() { return 1.0 }
  signs = List.filled(ineligible.weights.size, -1.0) + List.filled(eligible.weights.size, 1.0)
  clusters = Clusters.named(ineligible.clusters + eligible.clusters)
  max(clusters.design_effect(ineligible.weights + eligible.weights, signs), 1.0)
}
