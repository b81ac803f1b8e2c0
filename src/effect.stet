// The effect of really getting the treatment: the outcome's jump over the treated share's jump.

import math
import ./design { Problem }
import ./jump { Fit, Jump, Noise, interval_holding }
import ./numbers { add_scaled, norm }
import ./options { Options }
import ./significance
import ./withholding { Weakness }
import ./yes_no { OutcomeKind }

pub type Effect = estimated(EffectSize) | withheld(Weakness)

// What the treatment does to the outcome, for those at the cutoff whose treatment the rule decides.
pub data EffectSize { value: F64, low: F64, high: F64 }

// The interval is Fieller's, also known as Anderson and Rubin's. It holds each effect e for which
// the outcome less e times the treatment shows no significant jump. Unlike the usual approximation,
// it stays honest when the treatment's jump is noisy.
pub fn effect_size(
  outcome: Jump,
  treatment: Jump,
  ineligible: Fit,
  eligible: Fit,
  kind: OutcomeKind,
  options: Options,
) -> EffectSize fails Problem {
  claim if succeeds { result.value == outcome.value / treatment.value }
  claim if succeeds and kind == :yes_no { result.low < result.high }
  claim if succeeds {
    result.low.is_finite() and result.high.is_finite() and result.low <= result.value <= result.high
  }

  ratio = outcome.corrected / treatment.corrected
  treatment_errors = Noise.between(ineligible.treatment, eligible.treatment).errors
  noise = Noise.between(ineligible.outcome, eligible.outcome)
  var errors = copy noise.errors
  add_scaled(edit errors, -ratio, treatment_errors)
  error = max(
    norm(errors).hypot(noise.unseen_error),
    ineligible.least_net_error.hypot(eligible.least_net_error),
  )

  // `reach` would be half the interval's length if the treatment's jump were known exactly, and
  // `doubt` is the margin of that jump as a share of its size.
  scale = significance.critical_value(options.confidence, treatment.degrees_of_freedom)
    / treatment.corrected.abs()
  reach = scale * error
  doubt = scale * treatment.standard_error
  lean = doubt * correlation(errors, error, treatment_errors)

  // The ends are ratio + reach * t, for the roots of (1 - doubt^2) t^2 + 2 lean t - 1 = 0.
  firmness = 1.0 - doubt * doubt
  root = (lean * lean + firmness).sqrt()
  value = outcome.value / treatment.value
  (low, high) = interval_holding(
    value,
    ratio - reach * (root + lean) / firmness,
    ratio + reach * (root - lean) / firmness,
    kind,
  )

  EffectSize { value, low, high }
}

// `a_norm` can take in further errors, which are independent of `b`.
fn correlation(a: [F64], a_norm: F64, b: [F64]) -> F64 {
  b_norm = norm(b)
  if a_norm == 0.0 or b_norm == 0.0 { return 0.0 }
  math.sum_of_pairs(a, b, (x, y) => (x / a_norm) * (y / b_norm))
}
