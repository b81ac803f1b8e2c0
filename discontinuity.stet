// Estimates the jump in an outcome where a threshold rule begins to apply. This is known as a
// regression discontinuity design.

pub module

import ./src/design

pub type Record = design.Record
pub type Rule = design.Rule
pub type Cutoff = design.Cutoff
pub type Side = design.Side
