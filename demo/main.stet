// A made-up scholarship is offered to everyone who scores 70 or more, and really adds 5 points to a
// student's final grade. The demo studies it twice: as it should be run, and after well-off parents
// have had near misses marked up.

import discontinuity { Cutoff, Record, Trait }
import random

const offer = Cutoff { score: 70.0, rule: :at_or_above }

data Student { record: Record, family_income: F64 }

fn make_student(edit rng: random.Rng, is_gamed: Bool) -> Student {
  merit = (65.0 + 12.0 * rng.normal()).round()
  family_income = 30.0 + 0.3 * merit + 10.0 * rng.normal()
  is_marked_up = is_gamed and 67.0 <= merit < 70.0 and family_income > 55.0
  score = if is_marked_up { merit + 3.0 } else { merit }

  // Some turn the offer down, and a few win a scholarship on appeal.
  is_treated = rng.chance(if offer.side_of(score) == :eligible { 0.85 } else { 0.05 })
  boost = if is_treated { 5.0 } else { 0.0 }
  outcome = 20.0 + 0.5 * merit + 0.2 * family_income + boost + 3.0 * rng.normal()
  Student { record: Record { score, outcome, is_treated }, family_income }
}

fn study(title: Str, is_gamed: Bool) {
  var rng = random.new(1)
  students = List.filled_by(20_000, _ => make_student(edit rng, is_gamed))
  records = students.map(student => student.record)
  income = Trait { name: "family income", values: students.map(student => student.family_income) }
  Console.print("{title}\n{discontinuity.analyze(records, offer, [income])}\n")
}

fn main() {
  study("An honest exam", false)
  study("A gamed exam", true)
}
