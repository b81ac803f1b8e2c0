// Fits a line in a window, and compares the two sides' lines at the cutoff.

import ./clusters { Clusters }
import ./design { Problem, Record, Side }
import ./numbers { are_nil, is_nil, nil_hypot, norm }
import ./polynomial { Basis, is_constant }
import ./sample { Window }
import ./significance { Confidence }
import ./yes_no { OutcomeKind }

// A line through one side's outcomes.
pub data Line {
  // The line's height at the cutoff.
  level: F64,
  // The change in the outcome for each unit that the score rises.
  slope: F64,
  // The line is fitted to the side's records that are less than this far from the cutoff, by more
  // than rounding.
  width: F64,
  record_count: Int,
  distinct_scores: Int,
  // How many clusters those records are in, or none if they name none.
  cluster_count: Int? = none,
}

// Where one side's values are heading as its scores approach the cutoff.
pub data Limit {
  level: F64,
  // The level of a quadratic, which is the line's level less the bias that curvature gives it.
  corrected: F64,
  // The numbers of the window's clusters, if its records name any.
  cluster_names: List<Int>?,
  // The independent errors in `corrected`: one for each cluster or else record, and one for
  // rounding.
  errors: List<F64>,
  // The share of a record's variance that passes into `corrected`, through each cluster or record.
  variance_shares: List<F64>,
  // The least standard error that a yes/no outcome can be taken to have.
  least_error: F64 = 0.0,
}

// Says that the limit is `level`, with no correction and no error.
pub spec fn Limit.is_exactly(self, level: F64) -> Bool {
  @level == level and @corrected == level and are_nil(@errors) and @least_error == 0.0
}

fn Limit.standard_error(self) -> F64 {
  claim if are_nil(@errors) and @least_error == 0.0 { is_nil(result) }

  norm(@errors).hypot(shortfall(@errors, @least_error))
}

// Returns one more independent error, for the noise that it takes to bring these up to `least`.
fn shortfall(errors: [F64], least: F64) -> F64 {
  if least == 0.0 { 0.0 } else { max(least.powi(2) - norm(errors).powi(2), 0.0).sqrt() }
}

// Returns what the standard error would be if each record had this variance.
fn Limit.error_at(self, variance: F64) -> F64 { (variance * @variance_shares.sum()).sqrt() }

// One side's fit. The treatment shares the outcome's window, so that their jumps can be divided.
pub data Fit {
  line: Line,
  // The records that the line is fitted to.
  records: List<Record>,
  outcome: Limit,
  treatment: Limit,
  // The least standard error of the outcome's limit, once any effect of the treatment is taken out.
  least_net_error: F64,
}

pub fn Fit.new(window: Window, kind: OutcomeKind) -> Fit fails Problem {
  claim if succeeds {
    result.line.slope.is_finite()
      and result.line.width.is_finite()
      and identical(result.line.level, result.outcome.level)
  }

  claim if succeeds and window.records.all(record => record.is_treated) {
    result.treatment.is_exactly(1.0)
  }

  claim if succeeds and window.records.all(record => not record.is_treated) {
    result.treatment.is_exactly(0.0)
  }

  linear = Basis.new(window.positions, 1) else fail :scores_too_clustered(window.side)
  quadratic = Basis.new(window.positions, 2) else fail :scores_too_clustered(window.side)
  outcomes = window.records.map(record => record.outcome)
  var outcome =
    limit(linear, quadratic, outcomes, window.clusters) else fail :scores_too_clustered(window.side)
  treated = window.records.map(record => if record.is_treated { 1.0 } else { 0.0 })
  treatment =
    limit(linear, quadratic, treated, window.clusters) else fail :scores_too_clustered(window.side)
  rise = linear.coefficient(1, outcomes) / window.scale
  if not (rise.is_finite() and window.width.is_finite()) { fail :out_of_range }
  line = Line {
    level: outcome.level,
    slope: if window.is_above_cutoff { rise } else { -rise },
    width: window.width,
    record_count: window.records.size,
    distinct_scores: window.distinct_scores,
    cluster_count: window.clusters?.names.size,
  }

  var least_net_error = 0.0
  if kind == :yes_no {
    outcome.least_error = outcome.error_at(yes_no.least_variance(window, quadratic, outcome.level))
    least_net_error = outcome.error_at(yes_no.least_variance_given_treatment(window, quadratic))
  }

  Fit { line, records: window.records, outcome, treatment, least_net_error }
}

fn limit(linear: Basis, quadratic: Basis, values: [F64], clusters: Clusters?) -> Limit? {
  claim if result is some(found) and is_constant(values) {
    values.size > 0 and found.is_exactly(values[0])
  }

  shares = quadratic.influences(0).map(influence => influence * influence)
  Limit {
    level: linear.coefficient(0, values),
    corrected: quadratic.coefficient(0, values),
    cluster_names: clusters?.names,
    errors: try match clusters {
      some(groups) => quadratic.cluster_errors(values, groups)
      none => quadratic.intercept_errors(values)
    },
    variance_shares: if clusters is some(groups) { groups.totals(shares) } else { shares },
  }
}

// The noise in the difference between two limits.
pub data Noise {
  // The independent errors that the residuals show, and one more for what they don't.
  errors: List<F64>,
  unseen_error: F64,
  standard_error: F64,
  degrees_of_freedom: F64,
}

pub fn Noise.between(ineligible: Limit, eligible: Limit) -> Noise {
  var unseen_error = shortfall(ineligible.errors, ineligible.least_error)
    .hypot(shortfall(eligible.errors, eligible.least_error))
  shares = ineligible.variance_shares + eligible.variance_shares
  (some(first), some(second)) = (ineligible.cluster_names, eligible.cluster_names)
    else return Noise {
      errors: ineligible.errors + eligible.errors,
      unseen_error,
      standard_error: ineligible.standard_error().hypot(eligible.standard_error()),
      degrees_of_freedom: effective_count(shares),
    }

  // A cluster on both sides has one error, from which what its records have in common cancels.
  clusters = Clusters.named(first + second)
  var errors = clusters.totals(
    ineligible.errors[..first.size].map(error => -error) + eligible.errors[..second.size]
  )

  errors.extend([ineligible.errors[first.size], eligible.errors[second.size]])

  // What cancels can't take a yes/no outcome under its least noise.
  unseen_error =
    max(unseen_error, shortfall(errors, ineligible.least_error.hypot(eligible.least_error)))
  standard_error = norm(errors).hypot(unseen_error)
  Noise {
    errors,
    unseen_error,
    standard_error,
    degrees_of_freedom: effective_count(clusters.totals(shares)),
  }
}

// The eligible side less the ineligible side, at the cutoff.
pub data Jump {
  // The difference between the two lines.
  value: F64,
  // The interval. It allows for the lines' bias, so `value` is in it but seldom at its middle.
  low: F64,
  high: F64,
  // The difference once the lines' bias is taken out, and the standard error of that.
  corrected: F64,
  standard_error: F64,
  // Those of the Student's distribution that gives the interval and the p-value.
  degrees_of_freedom: F64,
  // The chance of a corrected difference this large if there's really no jump.
  p_value: F64,
}

// Says that all of its numbers are finite, and that its interval holds its value.
pub spec fn Jump.is_sound(self) -> Bool {
  @low <= @value <= @high
    and @value.is_finite()
    and @low.is_finite()
    and @high.is_finite()
    and @corrected.is_finite()
    and @standard_error.is_finite()
    and @degrees_of_freedom.is_finite()
    and @p_value.is_finite()
}

// Says that its interval has some length, and that it isn't significant if that includes zero.
pub spec fn Jump.admits_doubt(self, confidence: F64) -> Bool {
  @low < @high and if @low <= 0.0 <= @high { @p_value >= 1.0 - confidence } else { true }
}

pub spec fn Jump.is_exactly(self, size: F64) -> Bool {
  @value == size and @corrected == size and @low == size and @high == size
}

pub spec fn has_same_difference(a: Jump, b: Jump) -> Bool {
  identical(a.value, b.value) and identical(a.corrected, b.corrected)
}

pub fn between(
  ineligible: Limit,
  eligible: Limit,
  kind: OutcomeKind,
  confidence: Confidence,
) -> Jump fails Problem {
  claim if succeeds { result.is_sound() }
  claim if succeeds and kind == :yes_no { result.admits_doubt(confidence) }
  claim if succeeds { ineligible.level.is_finite() and eligible.level.is_finite() }
  claim if succeeds and ineligible.is_exactly(0.0) and eligible.is_exactly(1.0) {
    result.is_exactly(1.0)
  }

  value = eligible.level - ineligible.level
  corrected = eligible.corrected - ineligible.corrected
  Noise { standard_error, degrees_of_freedom, .. } = Noise.between(ineligible, eligible)
  margin = significance.critical_value(confidence, degrees_of_freedom) * standard_error
  proof nil_hypot(ineligible.standard_error(), eligible.standard_error())
  prove if ineligible.is_exactly(0.0) and eligible.is_exactly(1.0) { is_nil(standard_error) }
  prove if is_nil(standard_error) { is_nil(margin) }
  (low, high) = interval_holding(value, corrected - margin, corrected + margin, kind)
  var p_value = significance.student_p_value(corrected, standard_error, degrees_of_freedom)

  // The interval may have been stretched across zero, and a yes/no outcome's p-value goes with it.
  if kind == :yes_no and low <= 0.0 <= high { p_value = max(p_value, 1.0 - confidence) }

  // A p-value that's a NaN is never significant, so its check would seem to have passed.
  if not (p_value.is_finite() and degrees_of_freedom.is_finite()) { fail :out_of_range }
  Jump { value, low, high, corrected, standard_error, degrees_of_freedom, p_value }
}

// Satterthwaite's degrees of freedom. The few records nearest the cutoff supply most of the
// standard error, so it's far less certain than the size of the window suggests.
fn effective_count(shares: [F64]) -> F64 { (shares.sum() / norm(shares)).powi(2) }

// Stretches an interval to reach its estimate, which a large correction can leave outside.
pub fn interval_holding(value: F64, low: F64, high: F64, kind: OutcomeKind) -> (F64, F64)
    fails Problem {
  if not (value.is_finite() and low.is_finite() and high.is_finite()) { fail :out_of_range }

  // A yes/no outcome is never free of noise, so here the margin has been lost in rounding.
  if kind == :yes_no and not (low < high) { fail :out_of_range }
  (min(low, value), max(high, value))
}
