// Chooses the width for the check for bunching.

import math
import ./bandwidth { pilot_width }
import ./clusters { are_clustered }
import ./density { Densities }
import ./design { distance }
import ./grid { Grid, Layout }
import ./kernel { Kernel }
import ./numbers { norm }

// How many standard errors it takes to believe that a density bends. A false alarm only narrows the
// window, but that makes gaming harder to find.
const bend_evidence = 5.0

// Narrows the usual width until the density is straight for four times as far on each side. Lines
// that span a peak or a valley miss each other, as they would at a step. Such a bend may barely
// show in the window itself, and two can cancel out in any one wider window, so several are tried.
pub fn straight_width(grid: Grid) -> F64 {
  design_effect = usual_design_effect(grid)
  needed = grid.needed_width()
  var width = usual_width(grid, design_effect)
  while grid.is_wider(width, needed)
      and [1.0, 2.0, 4.0].any(times => bends_within(times * width, grid, design_effect)) {
    width *= 0.75

    // Any less than is needed brings quadratics, which miss more gaming, so that takes a near bend.
    if width < needed and not bends_within(2.0 * needed, grid, design_effect) { return needed }
  }

  width
}

// Clusters make the records worth fewer independent ones, which calls for a wider window. How many
// fewer is measured in the window that independent records would get.
fn usual_design_effect(grid: Grid) -> F64 {
  if not are_clustered(grid.eligible.sample.records) { return 1.0 }
  Densities.measure(grid, usual_width(grid, 1.0)).design_effect
}

fn usual_width(grid: Grid, design_effect: F64) -> F64 {
  min(usual_width_on(grid.ineligible, design_effect), usual_width_on(grid.eligible, design_effect))
}

// Stops at the side's last score, since the empty space past it would look like a fall in density.
fn usual_width_on(layout: Layout, design_effect: F64) -> F64 {
  sample = layout.sample
  min(pilot_width(sample, F64(sample.records.size) / design_effect), sample.farthest())
}

fn bends_within(reach: F64, grid: Grid, design_effect: F64) -> Bool {
  side_bends_within(reach, grid.ineligible, design_effect)
    or side_bends_within(reach, grid.eligible, design_effect)
}

// Says whether a quadratic through the side's density clearly differs from a line. A hole next
// to the cutoff is what the check looks for, so it isn't taken for a bend.
fn side_bends_within(reach: F64, layout: Layout, design_effect: F64) -> Bool {
  sample = layout.sample
  width = min(reach, sample.farthest() - layout.past_hole)
  (line, quadratic) = (Kernel.new(layout.gap / width, 1), Kernel.new(layout.gap / width, 2))
  pulls = sample.records.filter_map(record => {
    position = (distance(record, sample.cutoff) - layout.past_hole) / width
    if not (-1e-6 < position < 1.0) { return none }
    quadratic.weight_at(position) - line.weight_at(position)
  })

  math.sum(pulls).abs() > bend_evidence * norm(pulls) * design_effect.sqrt()
}
