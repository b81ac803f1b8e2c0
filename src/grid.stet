// Reads how the scores lie on both sides of the cutoff, for the check for bunching. They may be on
// an even grid, such as whole numbers, and fine scores are taken for a very fine grid.

import ./design { Cutoff }
import ./sample { Sample }

pub data Grid { ineligible: Layout, eligible: Layout }

pub fn Grid.new(take ineligible: Sample, take eligible: Sample) -> Grid {
  ineligible_nearest = nearest_on_grid(ineligible)
  eligible_nearest = nearest_on_grid(eligible)
  gap = median(gaps_in(ineligible_nearest) + gaps_in(eligible_nearest))
  shift = boundary_shift(ineligible_nearest[0], eligible_nearest[0], gap, eligible.cutoff)
  Grid {
    ineligible: Layout.new(ineligible, ineligible_nearest, -shift, gap),
    eligible: Layout.new(eligible, eligible_nearest, shift, gap),
  }
}

// Returns the narrowest window that both sides allow.
pub fn Grid.needed_width(self) -> F64 { max(@ineligible.needed_width, @eligible.needed_width) }

// Says whether one width is past another by more than either side's rounding.
pub fn Grid.is_wider(self, wide: F64, narrow: F64) -> Bool {
  @ineligible.sample.tolerance.shared_with(@eligible.sample.tolerance).is_further(wide, narrow)
}

// One side's records, and how their scores lie.
pub data Layout {
  sample: Sample,
  // The distance from the cutoff at which the side really begins.
  start: F64,
  // The distance at which its scores begin, which is further if it has a hole next to the cutoff.
  past_hole: F64,
  // The gap between scores on the grid. For fine scores it's too small to matter.
  gap: F64,
  // The narrowest window that the scores allow, measured from `start`.
  needed_width: F64,
}

fn Layout.new(take sample: Sample, nearest: [F64], shift: F64, shared_gap: F64) -> Layout {
  // A side whose scores are finer than the two sides' together goes by its own gap.
  gap = min(shared_gap, median(gaps_in(nearest)))
  start = shift.clamp(-gap / 2.0, gap / 2.0)

  // Strays can fill the minimum of scores, but the kernel needs four steps of the grid itself.
  needed_width = max(sample.allowed_width(0.0) - start, 4.0 * gap)
  Layout { sample, start, past_hole: nearest[0] - gap / 2.0, gap, needed_width }
}

// Returns two or more of the nearest distances, passing over strays, such as one 49.5 among
// thousands of whole scores. Strays still count toward the density, but they can't move the grid.
fn nearest_on_grid(sample: Sample) -> List<F64> {
  counts = sample.records_per_score()
  usual = usual_count(counts)
  var grid = List<F64>(), strays = 0
  for i, count in counts {
    strays = if 4 * count >= usual { 0 } else { strays + count }

    // Rare scores that add up to a common one aren't strays, but a finer grid or a thin tail.
    if 4 * strays >= usual or grid.size == sample.minimum { break }
    if strays == 0 { grid.push(sample.distances[i]) }
  }

  if grid.size >= 2 { grid } else { copy sample.distances[..sample.minimum] }
}

// Returns how many records have the same score as a typical one among the nearest fifth.
fn usual_count(counts: [Int]) -> Int {
  total = counts.sum()
  var by_record = List<Int>()
  for count in counts {
    if 5 * by_record.size >= total { break }
    by_record.grow_by(count, count)
  }

  by_record.sorted()[by_record.size / 2]
}

// Returns how far into the eligible side the two sides really meet, given each one's nearest
// distance. With whole-number scores and a rule of "50 or more", they meet at 49.5, and measuring
// from 50 would make the 50s look like a heap. They meet there even if nobody scores 50, or the
// sides would share that hole and it wouldn't show.
fn boundary_shift(ineligible: F64, eligible: F64, gap: F64, cutoff: Cutoff) -> F64 {
  // The grid goes on evenly between the two. Half a step counts as one, however it was rounded, and
  // a float can't count more steps than this.
  steps = ((ineligible + eligible) / gap + 1e-6).round().clamp(1.0, 1e15)
  step = (ineligible + eligible) / steps

  // A place on it that's at the cutoff, but for rounding, goes to the side that the rule names.
  tie = if cutoff.side_of(cutoff.score) == :eligible { 1e-6 } else { -1e-6 }
  first_eligible = eligible - step * (eligible / step + tie).floor().clamp(0.0, steps - 1.0)
  first_ineligible = ineligible - step * (ineligible / step - tie).floor().clamp(0.0, steps - 1.0)
  (first_eligible - first_ineligible) / 2.0
}

fn median(xs: [F64]) -> F64 { xs.sorted()[xs.size / 2] }

fn gaps_in(distances: [F64]) -> List<F64> {
  List.filled_by(distances.size - 1, i => distances[i + 1] - distances[i])
}
