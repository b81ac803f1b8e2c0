// How much each record counts toward the density of scores at the edge of a window.

import ./polynomial { Basis }

// A record at position u in the window adds (1 - u) times this polynomial to the density.
pub type Kernel { coefficients: List<F64> }

// Makes the kernel that's exact for any density of this degree, on a grid whose first point is half
// a step in. A kernel for continuous scores would make a steep density on a coarse grid look
// bunched.
pub fn Kernel.new(typical_step: F64, degree: Size) -> Kernel {
  // A finer grid makes no difference, and every window spans four steps.
  step = typical_step.clamp(0.001, 0.25)
  count = (1.0 / step).round().to_int(4, 1000) else panic("the step was clamped")
  basis = Basis.new(List.filled_by(count, i => (F64(i) + 0.5) * step), degree)
    else panic("four evenly spaced points fix a quadratic")

  Kernel { coefficients: basis.intercept_polynomial().map(coefficient => coefficient / step) }
}

pub fn Kernel.weight_at(self, position: F64) -> F64 {
  var total = 0.0
  for _, coefficient in reverse @coefficients { total = total * position + coefficient }
  total * (1.0 - position)
}
