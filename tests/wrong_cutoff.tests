// Studies in which treatment really starts at some other score than the cutoff that's declared.

import discontinuity { Cutoff, Record, estimate }
import ./studies { expect_effect, one_if, whole_numbers, wobble }

const seventy = Cutoff { score: 70.0, rule: :at_or_above }

fn treated_from(start: F64) -> List<Record> {
  whole_numbers(40, 100).flat_map(score => List.filled_by(100, i => {
    is_treated = score >= start
    Record { score, outcome: 0.3 * score + 5.0 * wobble(i) + 4.0 * one_if(is_treated), is_treated }
  }))
}

test "there's no effect if treatment starts at another score, and the reason fits the numbers" {
  start = each(65..=75)
  found = estimate(treated_from(F64(start)), seventy)
  if start == 70 { return expect_effect(found, [4.0, 3.1, 4.9]) }

  jump = found.treatment_jump
  expect found.effect is :withheld(reason) and match reason {
    :small_treatment_jump => min(jump.value.abs(), jump.corrected.abs()) < 0.05
    :uncertain_treatment_jump => jump.low <= 0.0 <= jump.high
    :smooth_treatment_change => jump.value.abs() >= 0.05 and not (jump.low <= 0.0 <= jump.high)
  }
}
