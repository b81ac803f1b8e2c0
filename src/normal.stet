// The standard normal distribution.

// The share of repeated studies in which an interval should hold the true value, such as 0.95.
pub type Confidence = F64 where 0.0 < it < 1.0

// Returns the chance of an estimate at least this far from zero, if the true value is zero.
pub fn p_value(estimate: F64, standard_error: F64) -> F64 {
  if estimate == 0.0 { return 1.0 }  // This covers data with no noise, where the ratio is 0 / 0.
  ((estimate / standard_error).abs() / 2.0.sqrt()).erfc()
}

// Judges one of `test_count` tests. They share the chance of a false alarm (Bonferroni's rule), so
// that running more of them doesn't make honest data look worse.
pub fn is_significant(p_value: F64, test_count: Int, confidence: Confidence) -> Bool {
  p_value * F64(test_count) < 1.0 - confidence
}

// Returns how many standard errors an interval reaches on each side.
pub fn critical_value(confidence: Confidence) -> F64 {
  // The largest float below 1 needs about 8.3.
  var low = 0.0, high = 10.0
  for _ in 0..64 {
    middle = (low + high) / 2.0
    if p_value(middle, 1.0) > 1.0 - confidence { low = middle } else { high = middle }
  }

  high
}

expect critical_value(0.95).is_near(1.959963984540054, 1e-12)
expect critical_value(0.99).is_near(2.575829303548901, 1e-12)
expect p_value(-2.0, 2.0).is_near(0.3173105078629141, 1e-14)
expect p_value(0.0, 0.0) == 1.0
expect p_value(1.0, 0.0) == 0.0
expect is_significant(0.03, 1, 0.95) and not is_significant(0.03, 2, 0.95)
