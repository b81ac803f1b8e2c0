import random

fn basis_of(positions: [F64], degree: Size) -> Basis {
  Basis.new(positions, degree) else panic("the test's positions are well spread")
}

test "a polynomial's coefficients are recovered from its values" {
  degree = each(0..=4)
  coefficients: List<F64> = [2.0, -3.0, 0.5, 7.0, -1.25]
  positions = List.filled_by(20, i => F64(i) / 20.0)
  values = positions.map(position => {
    List.filled_by(degree + 1, power => coefficients[power] * position.powi(power)).sum()
  })

  basis = basis_of(positions, degree)
  for power in 0..=degree {
    expect basis.coefficient(power, values).is_near(coefficients[power], 1e-10)
  }
}

test "nearer records weigh more" {
  // The weights are 1 and 1/4.
  expect basis_of([0.0, 0.75], 0).coefficient(0, [10.0, 20.0]).is_near(12.0, 1e-14)
}

test "a constant is fitted exactly, with no error" {
  basis = basis_of([0.1, 0.3, 0.35, 0.7, 0.9], 2)
  expect basis.coefficient(0, [0.1; 5]) == 0.1
  expect basis.intercept_errors([0.1; 5]).map(errors => norm(errors)) == 0.0
}

test "a line through a tight cluster far from the cutoff keeps its digits" {
  positions = List.filled_by(10, i => 0.5 + F64(i) * 1e-6)
  values = positions.map(position => 1.0 + 2.0 * position)
  expect basis_of(positions, 2).coefficient(0, values).is_near(1.0, 1e-4)
}

test "a record's error is how far leaving it out moves the fit" (seed: u16) {
  var rng = random.new(seed)
  positions = List.filled_by(8, i => (F64(i) + rng.float()) / 8.0)
  values = List.filled_by(8, _ => rng.normal())
  basis = basis_of(positions, 2)
  errors = basis.intercept_errors(values) else panic("no record is indispensable")
  for i in 0..8 {
    others = basis_of(positions[..i] + positions[i + 1..], 2)
    moved = basis.coefficient(0, values) - others.coefficient(0, values[..i] + values[i + 1..])
    expect errors[i].is_near(moved, 1e-9)
  }
}

test "too few distinct positions fix no polynomial" {
  expect Basis.new([], 0) is none
  expect Basis.new([0.0, 0.0], 1) is none
  expect Basis.new([0.1, 0.1, 0.7, 0.7], 2) is none
}

test "there's no standard error when the fit has to pass through a record" {
  expect basis_of([0.1, 0.1, 0.4, 0.4, 0.7], 2).intercept_errors([1.0, 2.0, 3.0, 4.0, 5.0]) is none
}

test "the noise is measured around the curve" {
  var rng = random.new(1)
  positions = List.filled_by(5000, _ => rng.float())
  values = positions.map(position => 50.0 * position * position + 2.0 * rng.normal())
  expect basis_of(positions, 2).noise(values) is some(noise) and noise.is_near(2.0, 0.06)
  expect basis_of([0.5, 0.5], 0).noise([1.0, 3.0]) is some(spread)
    and spread.is_near(2.0.sqrt(), 1e-12)
  expect basis_of([0.1, 0.5], 1).noise([1.0, 2.0]) is none
}

test "a cluster's error is measured from a line, if the others can fix no more" {
  positions: List<F64> = [0.1, 0.2, 0.3, 0.5, 0.5, 0.75]
  values: List<F64> = [9.0, 7.0, 8.0, 1.0, 3.0, 1.0]
  basis = basis_of(positions, 2)

  // The line through the others' means, 2 at 0.5 and 1 at 0.75, is 4 at the cutoff.
  expect basis.cluster_errors(values, Clusters.named([0, 0, 0, 1, 2, 3])) is some(errors)
    and errors[0].is_near(basis.coefficient(0, values) - 4.0, 1e-12)
}
