// Small numerical helpers.

import math

// Says that x is zero or a NaN, as zero times any float is. A NaN is refused later on, so a proof
// that something is exactly zero needn't show that nothing has overflowed.
pub spec fn is_nil(x: F64) -> Bool { x == 0.0 or x != x }

pub spec fn are_nil(xs: [F64]) -> Bool {
  every x in xs { is_nil(x) }
}

pub proof fn nil_hypot(x: F64, y: F64) {
  claim if is_nil(x) and is_nil(y) { is_nil(x.hypot(y)) }
}

pub fn largest_magnitude(xs: [F64]) -> F64 {
  claim if are_nil(xs) { is_nil(result) }

  var largest = 0.0
  for x in xs { largest = max(largest, x.abs()) }
  largest
}

// Returns the square root of the sum of squares. The numbers are scaled first, since a square that
// underflowed would turn a small standard error into none at all.
pub fn norm(xs: [F64]) -> F64 {
  claim if are_nil(xs) { is_nil(result) }

  scale = largest_magnitude(xs)
  if scale == 0.0 { return 0.0 }
  scale * math.sum_of(xs, x => (x / scale) * (x / scale)).sqrt()
}

// Adds `factor` times each of `xs` to the matching item of `totals`.
pub fn add_scaled(edit totals: [F64], factor: F64, xs: [F64]) {
  require totals.size == xs.size

  claim if are_nil(old totals) and is_nil(factor) { are_nil(totals) }

  for i, x in xs { totals[i] += factor * x }
}

// Inverts a symmetric matrix that's stored by rows. Returns false unless it's positive definite,
// with no eigenvalue that's much under `least`.
pub fn invert(edit cells: [F64], size: Size, least: F64) -> Bool {
  for k in 0..size {
    pivot = cells[k * size + k]
    if not (pivot > 0.0) { return false }
    cells[k * size + k] = 1.0
    for column in 0..size { cells[k * size + column] /= pivot }
    for row in 0..size {
      if row == k { continue }
      factor = replace(edit cells[row * size + k], 0.0)
      for column in 0..size {
        cells[row * size + column] -= factor * cells[k * size + column]
      }
    }
  }

  for k in 0..size {
    if not (cells[k * size + k] < 1.0 / least) { return false }
  }

  true
}

expect norm([3.0, -4.0]).is_near(5.0, 1e-15)
expect norm([3e-200, 4e-200]).is_near(5e-200, 1e-214)
expect norm([3e200, 4e200]).is_near(5e200, 1e186)
expect norm([0.0, 0.0]) == 0.0
