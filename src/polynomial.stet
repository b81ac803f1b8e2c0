// Fits a polynomial by weighted least squares, with weights that fall in a straight line from 1 at
// the cutoff to 0 at the window's edge (the triangular kernel).
//
// A record's position is its distance from the cutoff as a share of the window's width. The fit is
// made in a basis that's orthogonal on those positions, since the normal equations would lose half
// of the digits when the scores are clustered.

import math
import ./clusters { Clusters }
import ./numbers { add_scaled, are_nil, invert, is_nil, largest_magnitude, norm }

// A quantity that has canceled down to this share of its size is mostly rounding error.
const rounding_level = 1e-10

// One polynomial of the basis: its coefficients from the constant up, and its value at each record.
type Term { coefficients: List<F64>, values: List<F64> }

// The part of a fit that depends only on the positions, and so serves any column of values.
pub type Basis { weights: List<F64>, terms: List<Term> }

// Returns none if the positions are too few or too close together to fix such a polynomial.
pub fn Basis.new(positions: [F64], degree: Size) -> Basis? {
  var basis = Basis { weights: positions.map(position => 1.0 - position), terms: [] }
  var next = Term {
    coefficients: [1.0] + List.filled(degree, 0.0),
    values: List.filled(positions.size, 1.0),
  }

  for _ in 0..=degree {
    term = try basis.orthonormalize(next)
    next = term.times_position(positions)
    basis.terms.push(term)
  }

  basis
}

fn Term.times_position(self, positions: [F64]) -> Term {
  Term {
    coefficients: [0.0] + @coefficients[..@coefficients.size - 1],
    values: List.filled_by(positions.size, i => positions[i] * @values[i]),
  }
}

fn Basis.orthonormalize(self, take term: Term) -> Term? {
  original_length = @inner_product(term.values, term.values).sqrt()

  // The second pass removes what rounding left of the earlier terms in the first.
  for _ in 0..2 {
    for earlier in @terms {
      overlap = @inner_product(earlier.values, term.values)
      add_scaled(edit term.values, -overlap, earlier.values)
      add_scaled(edit term.coefficients, -overlap, earlier.coefficients)
    }
  }

  length = @inner_product(term.values, term.values).sqrt()
  if not (length > rounding_level * original_length) { return none }
  Term {
    coefficients: term.coefficients.map(coefficient => coefficient / length),
    values: term.values.map(value => value / length),
  }
}

fn Basis.inner_product(self, a: [F64], b: [F64]) -> F64 {
  claim if are_nil(b) { is_nil(result) }

  var total = 0.0
  for i, weight in @weights { total += weight * a[i] * b[i] }
  total
}

// Returns how much each record's value counts toward the coefficient of a power.
pub fn Basis.influences(self, power: Size) -> List<F64> {
  var influences = List.filled(@weights.size, 0.0)
  for term in @terms {
    add_scaled(edit influences, term.coefficients[power], term.values)
  }

  for i, weight in @weights { influences[i] *= weight }
  influences
}

// Returns the polynomial, from its constant up, that gives a record's influence on the fit at the
// cutoff when it's multiplied by the record's weight.
pub fn Basis.intercept_polynomial(self) -> List<F64> {
  var coefficients = List.filled(@terms.size, 0.0)
  for term in @terms {
    add_scaled(edit coefficients, term.coefficients[0], term.coefficients)
  }

  coefficients
}

// Returns the coefficient of a power in the polynomial that best fits the values.
pub fn Basis.coefficient(self, power: Size, values: [F64]) -> F64 {
  claim if power == 0 and is_constant(values) { result == values[0] }

  baseline = if power == 0 { values[0] } else { 0.0 }
  if values.all(value => value == values[0]) { return baseline }
  baseline + math.dot(@influences(power), less_first(values))
}

pub spec fn is_constant(values: [F64]) -> Bool {
  every value in values { value == values[0] }
}

// Fits are made to these differences, so that a constant column is fitted exactly.
fn less_first(values: [F64]) -> List<F64> { values.map(value => value - values[0]) }

fn Basis.residuals(self, values: [F64]) -> List<F64> {
  claim result.size == values.size
  claim if is_constant(values) { are_nil(result) }

  var residuals = less_first(values)
  for term in @terms {
    add_scaled(edit residuals, -@inner_product(term.values, residuals), term.values)
  }

  residuals
}

// Returns how much each record's own value counts toward its fitted value, from 0 to 1.
fn Basis.leverages(self) -> List<F64> {
  List.filled_by(
    @weights.size,
    i => @weights[i] * @terms.sum(term => term.values[i] * term.values[i]),
  )
}

// Returns how many times as much the values' noise counts for being in clusters. It's measured on
// the highest term, since what a cluster has in common throughout the window cancels from that, and
// no choice of width would change it.
pub fn Basis.design_effect(self, values: [F64], clusters: Clusters?) -> F64 {
  groups = clusters else return 1.0
  highest = @terms[@terms.size - 1].values
  groups.design_effect(
    List.filled_by(@weights.size, i => @weights[i] * highest[i]),
    @residuals(values),
  )
}

// Returns the standard deviation of the values around the fit, taking it to be the same throughout.
// With clusters, it's what independent records would need for the fit to be as noisy. Returns none
// if the fit passes through every record, or every cluster.
pub fn Basis.noise(self, values: [F64], clusters: Clusters? = none) -> F64? {
  if values.size <= @terms.size { return none }
  design_effect = @design_effect(values, clusters)
  freedom = math.sum_of_pairs(
    @weights,
    @leverages(),
    (weight, leverage) => weight * (1.0 - design_effect * leverage),
  )

  if design_effect > 1.0 and not (freedom > rounding_level * math.sum(@weights)) { return none }
  var residuals = @residuals(values)
  for i, weight in @weights { residuals[i] *= weight.sqrt() }
  (design_effect.sqrt() * norm(residuals) / freedom.sqrt()).hypot(rounding_error(values))
}

// Returns independent errors whose norm is the standard error of the fit at the cutoff (HC3). There
// is one for each record, which is how far leaving it out would move the fit, and one for rounding.
// Returns none if the fit can't be made without some record.
pub fn Basis.intercept_errors(self, values: [F64]) -> List<F64>? {
  require values.size == @weights.size

  claim if is_constant(values) and result is some(errors) { are_nil(errors) }

  leverages = @leverages()
  if leverages.any(leverage => not (leverage < 1.0 - rounding_level)) { return none }

  var errors = @influences(0)
  for i, residual in @residuals(values) {
    invariant if is_constant(values) {
      every done in 0..i { is_nil(errors[done]) }
    }

    errors[i] *= residual / (1.0 - leverages[i])
  }

  errors.push(rounding_error(values))
  errors
}

// The same with one error for each cluster, which is how far leaving all of it out would move the
// fit (CR3). Returns none if the fit can't be made without some cluster that has just one position.
pub fn Basis.cluster_errors(self, values: [F64], clusters: Clusters) -> List<F64>? {
  require values.size == @weights.size

  claim if is_constant(values) and result is some(errors) { are_nil(errors) }

  residuals = @residuals(values)
  pulls = @terms.map(term => @cluster_products(term.values, residuals, clusters))
  overlaps = @terms.flat_map(a => @terms.map(b => @cluster_products(a.values, b.values, clusters)))
  size = @terms.size
  var errors = List<F64>(), rest = List.filled(size * size, 0.0)
  for cluster in 0..clusters.names.size {
    invariant if is_constant(values) { are_nil(errors) }

    // The terms are orthonormal, so these are their inner products over the other clusters.
    for cell, overlap in overlaps { rest[cell] = -overlap[cluster] }
    for k in 0..size { rest[k * size + k] += 1.0 }
    if not invert(edit rest, size, rounding_level) {
      errors.push(try @move_without(cluster, values, clusters))
      continue
    }

    var error = 0.0
    for j, pull in pulls {
      invariant if is_constant(values) { is_nil(error) }

      var influence = 0.0
      for k, term in @terms { influence += term.coefficients[0] * rest[k * size + j] }
      error += influence * pull[cluster]
    }

    errors.push(error)
  }

  errors.push(rounding_error(values))
  errors
}

// Returns each cluster's part in an inner product.
fn Basis.cluster_products(self, a: [F64], b: [F64], clusters: Clusters) -> List<F64> {
  claim if are_nil(b) { are_nil(result) }

  clusters.totals(List.filled_by(@weights.size, i => @weights[i] * a[i] * b[i]))
}

// A cluster can hold so many of the positions that the others can't fix the polynomial. Its error
// is then measured from a fit of the highest degree that they can.
fn Basis.move_without(self, cluster: Int, values: [F64], clusters: Clusters) -> F64? {
  claim if is_constant(values) and result is some(error) { is_nil(error) }

  var rest = Basis { weights: @weights, terms: [] }, own = List<F64>()
  for i, place in clusters.places {
    if place != cluster { continue }
    rest.weights[i] = 0.0
    own.push(@terms[1].values[i])
  }

  // That's the case of a lone record, for which `intercept_errors` has no answer either.
  if own.all(value => value == own[0]) { return none }
  for term in @terms {
    next = rest.orthonormalize(term) else break
    rest.terms.push(next)
  }

  @coefficient(0, values) - rest.coefficient(0, values)
}

// Without this, rounding alone could look like a significant jump in values that have no noise.
fn rounding_error(values: [F64]) -> F64 { rounding_level * largest_magnitude(less_first(values)) }
