// Checks for scores that are bunched on one side of the cutoff, as they are when people can nudge
// theirs across it.
//
// This is McCrary's (2008) test without its bins: a local line is fitted to the density of scores
// on each side. Both sides have the same width, so that a smooth density biases them equally,
// unless one is so sparse that it needs a much wider window.

import math
import ./bandwidth { pilot_width }
import ./clusters { Clusters, are_clustered }
import ./design { Cutoff, Problem, Record, check_records, distance }
import ./numbers { norm }
import ./options { Options }
import ./polynomial { Basis }
import ./sample { MinDistinctScores, Sample, map_samples }
import ./significance
import ./tolerance { Tolerance }

// How many standard errors it takes to believe that a density bends. A false alarm only narrows the
// window, but that makes gaming harder to find.
const bend_evidence = 5.0

pub data Bunching {
  // Records for each unit of score, at the cutoff. Each is a line's height, so it can be below zero
  // on a side that has a hole next to the cutoff.
  ineligible_density: F64,
  eligible_density: F64,
  // How far the test looked. If a sparse side needed this much, it looked less far on the other.
  width: F64,
  // The chance of a difference this large between the densities, if there's really none.
  p_value: F64,
  is_suspicious: Bool,
}

pub fn check_bunching(records: [Record], cutoff: Cutoff, options: Options) -> Bunching
    fails Problem {
  claim if succeeds {
    result.is_suspicious == (result.p_value < 1.0 - options.confidence)
  }

  check_records(records, cutoff)
  var (ineligible, eligible) =
    map_samples(records, cutoff, options.min_distinct_scores, sample => sample)
  if past_split_score(ineligible, eligible) is some(moved) {
    (ineligible, eligible) = samples_at(moved, records, options.min_distinct_scores)
  }

  // Clusters make the records worth fewer independent ones, which calls for a wider window.
  layouts = Layouts.new(ineligible, eligible)
  per_independent = if are_clustered(records) {
    first_width = usual_width(ineligible, eligible, 1.0)
    Densities.measure(ineligible, eligible, layouts, first_width).design_effect
  } else {
    1.0
  }

  preferred = straight_width(ineligible, eligible, layouts, per_independent)
  densities = Densities.measure(ineligible, eligible, layouts, preferred)
  width = densities.width
  ineligible_density = math.sum(densities.ineligible) / width
  eligible_density = math.sum(densities.eligible) / width

  // A record that arrives independently adds its weight squared to the variance.
  p_value = significance.normal_p_value(
    math.sum(densities.eligible) - math.sum(densities.ineligible),
    norm(densities.eligible).hypot(norm(densities.ineligible)) * densities.design_effect.sqrt(),
  )

  if not [ineligible_density, eligible_density, width, p_value].all(number => number.is_finite()) {
    fail :out_of_range
  }

  is_suspicious = significance.is_significant(p_value, 1, options.confidence)
  Bunching { ineligible_density, eligible_density, width, p_value, is_suspicious }
}

fn samples_at(cutoff: Cutoff, records: [Record], minimum: MinDistinctScores) -> (Sample, Sample)
    fails Problem {
  (Sample.on(:ineligible, records, cutoff, minimum), Sample.on(:eligible, records, cutoff, minimum))
}

// A tie-breaker can split one score between the sides, and unequal parts would look like a step.
// Returns a cutoff that puts all of it on one side, or none if no score is split. A record that's
// exactly at the cutoff has to follow the rule, and otherwise it's the side that has most of them.
fn past_split_score(ineligible: Sample, eligible: Sample) -> Cutoff? {
  between = ineligible.distances[0] + eligible.distances[0]
  if between > ineligible.tolerance.shared_with(eligible.tolerance).size { return none }
  goes_to_eligible = eligible.distances[0] == 0.0
    or (ineligible.distances[0] > 0.0
      and records_per_score(eligible)[0] >= records_per_score(ineligible)[0])
  giver = if goes_to_eligible { ineligible } else { eligible }
  Cutoff { ..giver.cutoff, score: giver.score_at((giver.distances[0] + giver.distances[1]) / 2.0) }
}

type Densities {
  width: F64,
  // What each record in a side's window adds to its density, times `width`.
  ineligible: List<F64>,
  eligible: List<F64>,
  // How many times as much their difference varies, for the records' being in clusters.
  design_effect: F64,
}

fn Densities.measure(
  ineligible: Sample,
  eligible: Sample,
  layouts: Layouts,
  preferred: F64,
) -> Densities {
  width = max(preferred, layouts.needed_width())

  // Coarse scores can force a window so wide that the density's own curve would look like a step.
  degree: Size = if layouts.tolerance.is_further(width, preferred) { 2 } else { 1 }
  first = layouts.ineligible.arrivals(ineligible, preferred, width, degree)
  second = layouts.eligible.arrivals(eligible, preferred, width, degree)
  design_effect = design_effect_between(first, second)
  Densities { width, ineligible: first.weights, eligible: second.weights, design_effect }
}

// What each record in a window adds to its side's density, and its cluster if they name any.
type Arrivals { weights: List<F64>, clusters: List<Int> }

// A cluster arrives as one, so it adds the square of its whole part in the difference to the
// variance. That's never taken to be less than independent records would add. Or clusters that all
// have the same scores would agree on the slightest difference, and make it look certain.
fn design_effect_between(ineligible: Arrivals, eligible: Arrivals) -> F64 {
  if eligible.clusters.is_empty() { return 1.0 }
  signs = List.filled(ineligible.weights.size, -1.0) + List.filled(eligible.weights.size, 1.0)
  clusters = Clusters.named(ineligible.clusters + eligible.clusters)
  max(clusters.design_effect(ineligible.weights + eligible.weights, signs), 1.0)
}

// The width suits records of which it takes `per_independent` to be worth an independent one.
fn usual_width(ineligible: Sample, eligible: Sample, per_independent: F64) -> F64 {
  min(usual_width_on(ineligible, per_independent), usual_width_on(eligible, per_independent))
}

// Stops at the side's last score, since the empty space past it would look like a fall in density.
fn usual_width_on(sample: Sample, per_independent: F64) -> F64 {
  count = F64(sample.records.size) / per_independent
  min(pilot_width(sample, count), sample.distances[sample.distances.size - 1])
}

// Narrows the usual width until the density is straight for four times as far on each side. Lines
// that span a peak or a valley miss each other, as they would at a step. Such a bend may barely
// show in the window itself, and two can cancel out in any one wider window, so several are tried.
fn straight_width(
  ineligible: Sample,
  eligible: Sample,
  layouts: Layouts,
  per_independent: F64,
) -> F64 {
  needed = layouts.needed_width()
  var width = usual_width(ineligible, eligible, per_independent)
  while layouts.tolerance.is_further(width, needed)
      and [1.0, 2.0, 4.0].any(
        times => layouts.bend_within(times * width, ineligible, eligible, per_independent)
      ) {
    width *= 0.75

    // Any less than is needed brings quadratics, which miss more gaming, so that takes a near bend.
    if width < needed
        and not layouts.bend_within(2.0 * needed, ineligible, eligible, per_independent) {
      return needed
    }
  }

  width
}

// Returns how far into the eligible side the two sides really meet, given each one's nearest
// distance. With whole-number scores and a rule of "50 or more", they meet at 49.5, and measuring
// from 50 would make the 50s look like a heap. They meet there even if nobody scores 50, or the
// sides would share that hole and it wouldn't show.
fn boundary_shift(ineligible: F64, eligible: F64, gap: F64, cutoff: Cutoff) -> F64 {
  // The grid goes on evenly between the two. Half a step counts as one, however it was rounded, and
  // a float can't count more steps than this.
  steps = ((ineligible + eligible) / gap + 1e-6).round().clamp(1.0, 1e15)
  step = (ineligible + eligible) / steps

  // A place on it that's at the cutoff, but for rounding, goes to the side that the rule names.
  tie = if cutoff.side_of(cutoff.score) == :eligible { 1e-6 } else { -1e-6 }
  first_eligible = eligible - step * (eligible / step + tie).floor().clamp(0.0, steps - 1.0)
  first_ineligible = ineligible - step * (ineligible / step - tie).floor().clamp(0.0, steps - 1.0)
  (first_eligible - first_ineligible) / 2.0
}

fn median(xs: [F64]) -> F64 { xs.sorted()[xs.size / 2] }

fn gaps_in(distances: [F64]) -> List<F64> {
  List.filled_by(distances.size - 1, i => distances[i + 1] - distances[i])
}

// Returns two or more of the nearest distances, passing over strays, such as one 49.5 among
// thousands of whole scores. Strays still count toward the density, but they can't move the grid.
fn nearest_on_grid(sample: Sample) -> List<F64> {
  counts = records_per_score(sample)
  usual = usual_count(counts)
  var grid = List<F64>(), strays = 0
  for i, count in counts {
    strays = if 4 * count >= usual { 0 } else { strays + count }

    // Rare scores that add up to a common one aren't strays, but a finer grid or a thin tail.
    if 4 * strays >= usual or grid.size == sample.minimum { break }
    if strays == 0 { grid.push(sample.distances[i]) }
  }

  if grid.size >= 2 { grid } else { copy sample.distances[..sample.minimum] }
}

// Returns how many records there are at each of the sample's distances.
fn records_per_score(sample: Sample) -> List<Int> {
  var counts = List.filled(sample.distances.size, 0), place = 0
  for own in sample.records.map(record => distance(record, sample.cutoff)).sorted() {
    if sample.distances.get(place + 1) is some(next) and next <= own { place += 1 }
    counts[place] += 1
  }

  counts
}

// Returns how many records have the same score as a typical one among the nearest fifth.
fn usual_count(counts: [Int]) -> Int {
  total = counts.sum()
  var by_record = List<Int>()
  for count in counts {
    if 5 * by_record.size >= total { break }
    by_record.grow_by(count, count)
  }

  by_record.sorted()[by_record.size / 2]
}

type Layouts { ineligible: Layout, eligible: Layout, tolerance: Tolerance }

fn Layouts.new(ineligible: Sample, eligible: Sample) -> Layouts {
  ineligible_grid = nearest_on_grid(ineligible)
  eligible_grid = nearest_on_grid(eligible)
  gap = median(gaps_in(ineligible_grid) + gaps_in(eligible_grid))
  shift = boundary_shift(ineligible_grid[0], eligible_grid[0], gap, eligible.cutoff)
  Layouts {
    ineligible: Layout.new(ineligible, ineligible_grid, -shift, gap),
    eligible: Layout.new(eligible, eligible_grid, shift, gap),
    tolerance: ineligible.tolerance.shared_with(eligible.tolerance),
  }
}

fn Layouts.needed_width(self) -> F64 { max(@ineligible.needed_width, @eligible.needed_width) }

fn Layouts.bend_within(
  self,
  reach: F64,
  ineligible: Sample,
  eligible: Sample,
  per_independent: F64,
) -> Bool {
  @ineligible.bends_within(reach, ineligible, per_independent)
    or @eligible.bends_within(reach, eligible, per_independent)
}

// How one side's scores lie.
type Layout {
  // The distance from the cutoff at which the side really begins.
  start: F64,
  // The distance at which its scores begin, which is further if it has a hole next to the cutoff.
  past_hole: F64,
  // The step of a grid, such as whole numbers. For other scores it's too small to matter.
  gap: F64,
  // The narrowest window that the scores allow, measured from `start`.
  needed_width: F64,
}

fn Layout.new(sample: Sample, grid: [F64], shift: F64, shared_gap: F64) -> Layout {
  // A side whose scores are finer than the two sides' together goes by its own gap.
  gap = min(shared_gap, median(gaps_in(grid)))
  start = shift.clamp(-gap / 2.0, gap / 2.0)

  // Strays can fill the minimum of scores, but the kernel needs four steps of the grid itself.
  needed_width = max(sample.allowed_width(0.0) - start, 4.0 * gap)
  Layout { start, past_hole: grid[0] - gap / 2.0, gap, needed_width }
}

// Says whether a quadratic through the side's density clearly differs from a line. A hole next
// to the cutoff is what the check looks for, so it isn't taken for a bend.
fn Layout.bends_within(self, reach: F64, sample: Sample, per_independent: F64) -> Bool {
  width = min(reach, sample.distances[sample.distances.size - 1] - @past_hole)
  (line, quadratic) = (Kernel.new(@gap / width, 1), Kernel.new(@gap / width, 2))
  pulls = sample.records.filter_map(record => {
    position = (distance(record, sample.cutoff) - @past_hole) / width
    if not (-1e-6 < position < 1.0) { return none }
    quadratic.weight_at(position) - line.weight_at(position)
  })

  math.sum(pulls).abs() > bend_evidence * norm(pulls) * per_independent.sqrt()
}

// Returns what each record adds to the side's density, times `width`.
fn Layout.arrivals(self, sample: Sample, preferred: F64, width: F64, degree: Size) -> Arrivals {
  // A sparse side's width could take this one past its last score, or around all of its curve.
  own_width = min(width, max(preferred, @needed_width) + @gap)

  kernel = Kernel.new(@gap / own_width, degree)
  records = sample.window(@start + own_width).records
  Arrivals {
    weights: records.map(record => {
      kernel.weight_at((distance(record, sample.cutoff) - @start) / own_width) * (width / own_width)
    }),
    clusters: records.filter_map(record => record.cluster),
  }
}

// A record at position u in the window adds (1 - u) times this polynomial to the density.
type Kernel { coefficients: List<F64> }

// Makes the kernel that's exact for any density of this degree, on a grid whose first point is half
// a step in. A kernel for continuous scores would make a steep density on a coarse grid look
// bunched.
fn Kernel.new(typical_step: F64, degree: Size) -> Kernel {
  // A finer grid makes no difference, and every window spans four steps.
  step = typical_step.clamp(0.001, 0.25)
  count = (1.0 / step).round().to_int(4, 1000) else panic("the step was clamped")
  basis = Basis.new(List.filled_by(count, i => (F64(i) + 0.5) * step), degree)
    else panic("four evenly spaced points fix a quadratic")

  Kernel { coefficients: basis.intercept_polynomial().map(coefficient => coefficient / step) }
}

fn Kernel.weight_at(self, position: F64) -> F64 {
  var total = 0.0
  for _, coefficient in reverse @coefficients { total = total * position + coefficient }
  total * (1.0 - position)
}
