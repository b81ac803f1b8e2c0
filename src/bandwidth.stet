// Chooses one side's window, from that side's records alone.
//
// A wider window has less noise, but more bias, since the true curve bends away from a line. The
// best width depends on that bend, which has to be estimated in a window of its own, and so on. So
// the choice is made in stages, as by Calonico, Cattaneo and Titiunik (2014): a quartic sets the
// window for a cubic, which sets one for a quadratic, which sets the line's.

import ./numbers { norm }
import ./polynomial { Basis }
import ./sample { Sample, Window }

// In a window with fewer records than this, the interval is often too wide to be of any use.
const fewest_records = 10

// Each stage finds the best width for the coefficient of `power` in a fit of this degree.
table Stage        | degree: Size | power: Size | caution: F64 {
  third_derivative | 3            | 3           | 0.0
  curvature        | 2            | 2           | 3.0
  level            | 1            | 0           | 3.0
}

// Returns the width that's estimated to give the line's level the least mean squared error.
pub fn choose_width(sample: Sample) -> F64 {
  // The floor holds for the pilot window and each stage's too, or a few records could decide the
  // width. These don't say `>=`, since the prover can't tell that `pow` gives no NaN.
  claim not (result < narrowest_width(sample))
  claim before Sample.window(_, wanted) { not (wanted < narrowest_width(sample)) }

  narrowest = narrowest_width(sample)
  widest = max(widest_width(sample), narrowest)

  // Beside a hole, the narrowest window can be a sliver of scores, and this one has some room.
  roomy = max(min(1.25 * sample.distances[0], widest), narrowest)
  pilot = sample.window(max(pilot_width(sample, F64(sample.separate_distances().size)), roomy))
  var width = widest
  for stage in Stage.all {
    // Where the data can't show a better width, the one that the stage began with stands.
    bend = Bend.measure(stage, sample.window(width)) else continue
    balanced = bend.balanced_width(pilot) else continue
    width = max(min(balanced, widest), narrowest)

    // That balance takes the scores to reach the cutoff, so it can't see how noisy a sliver is.
    if sample.allowed_width(width) < roomy
        and bend.error_in(sample.window(roomy)) < bend.error_in(sample.window(width)) {
      width = roomy
    }
  }

  // A hole beside the cutoff gives the stages more room past the last score, but not the line.
  max(min(width, sample.width_to_hold(sample.farthest(), sample.distances.size)), narrowest)
}

// A rule of thumb, for a window in which to measure how the scores are laid out near the cutoff.
// `count` is how many independent records the sample is worth.
pub fn pilot_width(sample: Sample, count: F64) -> F64 {
  median = sample.distances[sample.distances.size / 2]
  2.6 * count.pow(-0.2) * median
}

// Takes in the minimum of scores and `fewest_records`, or the whole side if it doesn't have that
// many. Copies count once.
fn narrowest_width(sample: Sample) -> F64 {
  // Only the nearest records need sorting, and there's at least one for each distinct distance.
  last = sample.distances[min(fewest_records, sample.distances.size) - 1]
  nearest =
    sample.separate_distances().filter(each => not sample.tolerance.is_further(each, last)).sorted()

  count = min(fewest_records, nearest.size)
  max(sample.width_to_hold(nearest[count - 1], count), sample.min_width)
}

// Takes in the whole side, apart from scores beyond Tukey's outer fence. One of those would decide
// the first stage's polynomial by itself.
fn widest_width(sample: Sample) -> F64 {
  count = sample.distances.size
  lower_quartile = sample.distances[count / 4]
  upper_quartile = sample.distances[count * 3 / 4]
  fence = upper_quartile + 3.0 * (upper_quartile - lower_quartile)
  last = sample.farthest()
  min(last + last / F64(count), fence)
}

// The first term that a stage's polynomial leaves out, which is what biases it. Its size is in
// units of the noise, for positions that are shares of `scale`.
type Bend { stage: Stage, size: F64, scale: F64 }

// Returns none if the window has too few scores for that term, or if the outcome doesn't vary
// there.
fn Bend.measure(stage: Stage, wide: Window) -> Bend? {
  omitted_power = stage.degree + 1
  outcomes = wide.records.map(record => record.outcome)
  basis = try Basis.new(wide.positions, omitted_power)
  noise = try basis.noise(outcomes, wide.clusters)
  if not (noise > 0.0) { return none }

  // It's padded by its own standard error, so that an estimate that's near zero by chance doesn't
  // ask for a vast window.
  size = (basis.coefficient(omitted_power, outcomes) / noise).hypot(
    stage.caution.sqrt() * norm(basis.influences(omitted_power))
  )

  Bend { stage, size, scale: wide.scale }
}

// Returns what the stage's bias and standard error would be in a window, or none if it has too few
// scores.
fn Bend.errors_in(self, window: Window) -> (F64, F64)? {
  omitted_power = @stage.degree + 1
  basis = try Basis.new(window.positions, @stage.degree)
  omitted_shape = window.positions.map(position => position.powi(omitted_power))
  bias = @size * (window.scale / @scale).powi(omitted_power)
    * basis.coefficient(@stage.power, omitted_shape).abs()
  (bias, norm(basis.influences(@stage.power)))
}

// Returns the two together, in a unit that's the same for any window.
fn Bend.error_in(self, window: Window) -> F64 {
  (bias, standard_error) = @errors_in(window) else return F64.infinity()
  bias.hypot(standard_error) * (@scale / window.scale).powi(@stage.power)
}

fn Bend.balanced_width(self, pilot: Window) -> F64? {
  (bias, standard_error) = try @errors_in(pilot)

  // At t times that width, the variance falls as t^a and the squared bias grows as t^b. Their sum
  // is least where t^(a + b) = (a * variance) / (b * squared bias).
  a = F64(2 * @stage.power + 1)
  b = F64(2 * (@stage.degree + 1 - @stage.power))
  width = pilot.scale * ((a / b).sqrt() * standard_error / bias).pow(2.0 / (a + b))
  if width.is_nan() { none } else { width }
}
