import discontinuity { Record, estimate }
import ./studies { fifty, whole_numbers }

fn logistic(x: F64) -> F64 { 1.0 / (1.0 + (-x).exp()) }

// Scores 47 to 52 have 22, 32, 44, 56, 68 and 78 treated, of 100 each.
fn committee() -> List<Record> {
  whole_numbers(0, 99).flat_map(score => List.filled_by(100, i => Record {
    score,
    outcome: 0.3 * score + F64(7 * i % 11) - 5.0,
    is_treated: F64(i) < (100.0 * logistic((score - 49.5) / 2.0)).round(),
  }))
}

test "the effect is withheld when treatment climbs smoothly through the cutoff" {
  found = estimate(committee(), fifty)
  expect found.treatment_jump.value.is_near(0.43, 0.005)
  expect found.effect is :withheld(_)
}
