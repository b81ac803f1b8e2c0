# discontinuity
A Stet package that estimates the jump in an outcome where a threshold rule begins to apply. SPEC.md describes it.
