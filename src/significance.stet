// Turns an estimate and its standard error into a p-value or an interval.

// The share of repeated studies in which an interval should hold the true value, such as 0.95.
pub type Confidence = F64 where 0.0 < it < 1.0

// Returns the chance of an estimate at least this far from zero if the true value is zero, by the
// normal distribution.
pub fn normal_p_value(estimate: F64, standard_error: F64) -> F64 {
  (t_statistic(estimate, standard_error) / 2.0.sqrt()).erfc()
}

// The same by Student's distribution, which allows for a standard error that's itself uncertain.
pub fn student_p_value(estimate: F64, standard_error: F64, freedom: F64) -> F64 {
  ratio = t_statistic(estimate, standard_error).powi(2) / freedom
  (x, rest) = (1.0 / (1.0 + ratio), 1.0 / (1.0 + 1.0 / ratio))
  (a, b) = (freedom / 2.0, 0.5)
  if x < (a + 1.0) / (a + b + 2.0) {
    incomplete_beta(x, rest, a, b)
  } else {
    1.0 - incomplete_beta(rest, x, b, a)
  }
}

fn t_statistic(estimate: F64, standard_error: F64) -> F64 {
  // Data with no noise and no jump would otherwise give 0 / 0.
  if estimate == 0.0 { 0.0 } else { (estimate / standard_error).abs() }
}

// The regularized incomplete beta function, by its continued fraction (DLMF 8.17.22). `rest` is
// 1 - x. For b = 1/2 or a = 1/2, and x below (a + 1) / (a + b + 2), it converges in under 100
// terms.
fn incomplete_beta(x: F64, rest: F64, a: F64, b: F64) -> F64 {
  var fraction = 1.0
  for term in reverse 0..100 {
    m = F64(term)
    odd = -(a + m) * (a + b + m) * x / ((a + 2.0 * m) * (a + 2.0 * m + 1.0))
    even = (m + 1.0) * (b - m - 1.0) * x / ((a + 2.0 * m + 1.0) * (a + 2.0 * m + 2.0))
    fraction = 1.0 + odd / (1.0 + even / fraction)
  }

  ln_beta = a.ln_gamma() + b.ln_gamma() - (a + b).ln_gamma()
  (a * x.ln() + b * rest.ln() - ln_beta).exp() / (a * fraction)
}

// Returns how many standard errors an interval reaches on each side. `freedom` is at least 1.
pub fn critical_value(confidence: Confidence, freedom: F64) -> F64 {
  // The search is over the logarithm, since one degree of freedom can need as much as 1e16.
  var low = -40.0, high = 40.0
  for _ in 0..56 {
    middle = (low + high) / 2.0
    is_short = student_p_value(middle.exp(), 1.0, freedom) > 1.0 - confidence
    if is_short { low = middle } else { high = middle }
  }

  high.exp()
}

// Judges one of `test_count` tests. They share the chance of a false alarm (Bonferroni's rule), so
// that running more of them doesn't make honest data look worse.
pub fn is_significant(p_value: F64, test_count: Int, confidence: Confidence) -> Bool {
  claim if test_count == 1 { result == (p_value < 1.0 - confidence) }

  p_value * F64(test_count) < 1.0 - confidence
}
