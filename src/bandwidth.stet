// Chooses one side's window, from that side's records alone.
//
// A wider window has less noise, but more bias, since the true curve bends away from a line. The
// best width depends on that bend, which has to be estimated in a window of its own, and so on. So
// the choice is made in stages, as by Calonico, Cattaneo and Titiunik (2014): a quartic sets the
// window for a cubic, which sets one for a quadratic, which sets the line's.

import ./numbers { norm }
import ./polynomial { Basis }
import ./sample { Sample, Window, is_further }

// In a window with fewer records than this, the interval is often too wide to be of any use.
const fewest_records = 10

// Each stage finds the best width for the coefficient of `power` in a fit of this degree.
table Stage        | degree: Size | power: Size | caution: F64 {
  third_derivative | 3            | 3           | 0.0
  curvature        | 2            | 2           | 3.0
  level            | 1            | 0           | 3.0
}

// Returns the width that's estimated to give the line's level the least mean squared error.
pub fn choose_width(sample: Sample) -> F64 {
  // The floor holds for the pilot window and each stage's too, or a few records could decide the
  // width. These don't say `>=`, since the prover can't tell that `pow` gives no NaN.
  claim not (result < narrowest_width(sample))
  claim before Sample.window(_, wanted) { not (wanted < narrowest_width(sample)) }

  narrowest = narrowest_width(sample)
  widest = max(widest_width(sample), narrowest)
  pilot = sample.window(max(pilot_width(sample, F64(sample.separate_distances().size)), narrowest))
  var width = widest
  for stage in Stage.all {
    // Where the data can't show a better width, the one that the stage began with stands.
    if balanced_width(stage, pilot, sample.window(width)) is some(balanced) {
      width = max(min(balanced, widest), narrowest)
    }
  }

  // A hole beside the cutoff gives the stages more room past the last score, but not the line.
  count = sample.distances.size
  max(min(width, sample.width_to_hold(sample.distances[count - 1], count)), narrowest)
}

// A rule of thumb, for a window in which to measure how the scores are laid out near the cutoff.
// `count` is how many independent records the sample is worth.
pub fn pilot_width(sample: Sample, count: F64) -> F64 {
  median = sample.distances[sample.distances.size / 2]
  2.6 * count.pow(-0.2) * median
}

// Takes in the minimum of scores and `fewest_records`, or the whole side if it doesn't have that
// many. Copies count once.
fn narrowest_width(sample: Sample) -> F64 {
  // Only the nearest records need sorting, and there's at least one for each distinct distance.
  last = sample.distances[min(fewest_records, sample.distances.size) - 1]
  nearest = sample.separate_distances()
    .filter(each => not is_further(each, last, sample.least_gap))
    .sorted()

  count = min(fewest_records, nearest.size)
  max(sample.width_to_hold(nearest[count - 1], count), sample.min_width)
}

// Takes in the whole side, apart from scores beyond Tukey's outer fence. One of those would decide
// the first stage's polynomial by itself.
fn widest_width(sample: Sample) -> F64 {
  count = sample.distances.size
  lower_quartile = sample.distances[count / 4]
  upper_quartile = sample.distances[count * 3 / 4]
  fence = upper_quartile + 3.0 * (upper_quartile - lower_quartile)
  last = sample.distances[count - 1]
  min(last + last / F64(count), fence)
}

// The first term that the stage's polynomial leaves out is what biases it, and that term is
// estimated in `wide`. Returns none if a window has too few scores for its polynomial, or if the
// outcome doesn't vary there.
fn balanced_width(stage: Stage, pilot: Window, wide: Window) -> F64? {
  omitted_power = stage.degree + 1
  outcomes = wide.records.map(record => record.outcome)
  wide_basis = try Basis.new(wide.positions, omitted_power)
  noise = try wide_basis.noise(outcomes, wide.clusters)
  if not (noise > 0.0) { return none }

  // The term is measured in units of the noise. It's padded by its own standard error, so that an
  // estimate that's near zero by chance doesn't ask for a vast window.
  omitted_term = (wide_basis.coefficient(omitted_power, outcomes) / noise).hypot(
    stage.caution.sqrt() * norm(wide_basis.influences(omitted_power))
  )

  // These are what the fit's bias and standard error would be in the pilot window.
  basis = try Basis.new(pilot.positions, stage.degree)
  omitted_shape = pilot.positions.map(position => position.powi(omitted_power))
  bias = omitted_term * (pilot.scale / wide.scale).powi(omitted_power)
    * basis.coefficient(stage.power, omitted_shape).abs()
  standard_error = norm(basis.influences(stage.power))

  // At t times that width, the variance falls as t^a and the squared bias grows as t^b. Their sum
  // is least where t^(a + b) = (a * variance) / (b * squared bias).
  a = F64(2 * stage.power + 1)
  b = F64(2 * (omitted_power - stage.power))
  width = pilot.scale * ((a / b).sqrt() * standard_error / bias).pow(2.0 / (a + b))
  if width.is_nan() { none } else { width }
}
