import discontinuity { Jump, Record, Trait, check_false_cutoffs, check_traits, estimate }
import ./studies { fifty, one_if }

// Record i of 200 has the score i / 2, and everyone follows the rule.
fn evenly_scored(outcome_of: fn(Int) -> F64) -> List<Record> {
  List.filled_by(200, i => {
    Record { score: F64(i) / 2.0, outcome: outcome_of(i), is_treated: i >= 100 }
  })
}

fn five_events() -> List<Record> { evenly_scored(i => one_if([5, 20, 40, 160, 190].has(i))) }

fn reaches(jump: Jump, margin: F64) -> Bool { jump.low <= -margin and jump.high >= margin }

test "five events in 200 records don't make a jump of zero certain" {
  found = estimate(five_events(), fifty)
  expect found.outcome_jump.value == 0.0 and reaches(found.outcome_jump, 0.03)
  expect found.effect is :estimated(size)
    and size.value == 0.0
    and size.low <= -0.03
    and size.high >= 0.03
  expect (found.treatment_jump.low, found.treatment_jump.high) == (1.0, 1.0)
}

test "a jump is uncertain even if nobody has the event, or everybody does" {
  outcome = each(0.0, 1.0)
  records = evenly_scored(_ => outcome)
  jump = estimate(records, fifty).outcome_jump
  expect jump.value == 0.0 and reaches(jump, 0.01)
  expect check_false_cutoffs(records, fifty)
    .all(check => check.finding is :passed(placebo) and reaches(placebo, 0.01))
}

test "a constant that isn't 0 or 1 has a jump of exactly zero" {
  jump = estimate(evenly_scored(_ => 0.3), fifty).outcome_jump
  expect (jump.value, jump.low, jump.high) == (0.0, 0.0, 0.0)
}

test "a rare yes/no trait passes, without certainty" {
  records = five_events()
  rare = Trait { name: "rare", values: records.map(record => record.outcome) }
  expect check_traits(records, [rare], fifty)[0].finding is :passed(jump) and reaches(jump, 0.03)
}
