// The least noise that a yes/no outcome can be taken to have.
//
// A standard error comes mostly from the residuals of the few records nearest the cutoff. If events
// are rare, those often have none, and the outcome looks free of noise. But a yes/no outcome's
// variance follows from its rate, which the whole window can measure.
//
// Clusters can make a window's records worth fewer independent ones, but never more.

import ./design { Record }
import ./polynomial { Basis }
import ./sample { Window }

pub type OutcomeKind = yes_no | other

// It has to be given all of the study's records, since any outcome can be 0 throughout one side.
pub fn outcome_kind(records: [Record]) -> OutcomeKind {
  if records.all(record => record.outcome == 0.0 or record.outcome == 1.0) {
    :yes_no
  } else {
    :other
  }
}

// A rate is measured as if the window also had this many records with the event and this many
// without, after Agresti and Coull (1998). So it's never 0 or 1.
const padding = 2.0

// Returns the least variance of a record's outcome. `level` is the line's height at the cutoff,
// which is the better guide if events are commonest there.
pub fn least_variance(window: Window, quadratic: Basis, level: F64) -> F64 {
  all = tally(window, _ => true)
  design_effect = design_effect_of(window, quadratic, record => record.outcome)
  max(
    all.variance_at(all.rate(), design_effect),
    all.variance_at(level.clamp(0.0, 1.0), design_effect),
  )
}

// Returns the least variance that's left once a record's treatment is known. If the treatment
// nearly settles the outcome, it's the exceptions that are rare, however common events are.
pub fn least_variance_given_treatment(window: Window, quadratic: Basis) -> F64 {
  all = tally(window, _ => true)
  untreated = tally(window, record => not record.is_treated)
  treated = tally(window, record => record.is_treated)
  design_effect = design_effect_of(window, quadratic, record => {
    record.outcome - if record.is_treated { treated.rate() } else { untreated.rate() }
  })

  [untreated, treated]
    .filter(group => group.weight > 0.0)
    .sum(group => group.weight / all.weight * all.variance_at(group.rate(), design_effect))
}

fn design_effect_of(window: Window, quadratic: Basis, value_of: fn(Record) -> F64) -> F64 {
  if window.clusters is none { return 1.0 }
  max(quadratic.design_effect(window.records.map(record => value_of(record)), window.clusters), 1.0)
}

// Counts of records and of their events, in which each has the weight that it has in the line.
type Tally { weight: F64, events: F64 }

fn tally(window: Window, is_counted: fn(Record) -> Bool) -> Tally {
  var weight = 0.0, events = 0.0
  for i, record in window.records {
    if not is_counted(record) { continue }
    weight += 1.0 - window.positions[i]
    events += (1.0 - window.positions[i]) * record.outcome
  }

  Tally { weight, events }
}

fn Tally.rate(self) -> F64 { @events / @weight }

// It takes `design_effect` records to be worth one that's independent.
fn Tally.variance_at(self, rate: F64, design_effect: F64) -> F64 {
  worth = @weight / design_effect
  padded = (rate * worth + padding) / (worth + 2.0 * padding)
  design_effect * padded * (1.0 - padded)
}
