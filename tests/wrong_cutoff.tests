// Studies in which treatment really starts at some other score than the cutoff that's declared.

import discontinuity { Cutoff, Options, Record, Rule, Width, estimate }
import ./answers { expect_digits, expect_effect, expect_withheld }
import ./studies { dropped_by_hand, fifty, marks, one_if, percent_of, wobble }

const seventy = Cutoff { score: 70.0, rule: :at_or_above }

fn treated_from(start: F64) -> List<Record> { marks(40, 100, 100, start, noise: 5.0) }

test "there's no effect if treatment starts at another score, and the reason fits the numbers" {
  start = each(65..=75)
  found = estimate(treated_from(F64(start)), seventy)
  if start == 70 { expect_effect(found, [4.0, 3.1, 4.9]) } else { expect_withheld(found) }
}

test "a wrong cutoff gives no effect with clusters, even if each has just one score" {
  var records = treated_from(F64(each(67, 68, 69, 71, 72, 73)))
  (scores_in_band, per_band) =
    each((1, 1), (2, 1), (3, 1), (5, 1), (7, 1), (1, 2), (10, 3), (61, 4), (61, 20))
  for i in 0..records.size {
    records[i].cluster = i / 100 / scores_in_band * per_band + i % per_band
  }

  expect estimate(records, seventy).effect is :withheld(_)
}

type Plenty = u8 where 30 <= it <= 80
type Percent = u8 where it <= 100

// The treated share is drawn for each of the three scores that come next on a side, and for the
// rest.
test "there's no effect if the nearest scores are all treated, or none is, whatever lies beyond" (
  count: Plenty,
  is_treated: Bool,
  shares: [[Percent; 4]; 2],
  rule: Rule,
  width: Width?,
  has_clusters: Bool,
) {
  var records = List<Record>()
  for side, direction in [-1.0, 1.0] {
    for place in 0..12 {
      for i in 0..Int(count) {
        records.push(Record {
          score: direction * (F64(place) + 0.5),
          outcome: wobble(i),
          is_treated: if place == 0 {
            is_treated
          } else {
            100 * i < Int(count) * Int(shares[side][min(place - 1, 3)])
          },
          cluster: if has_clusters { i % 4 } else { none },
        })
      }
    }
  }

  expect estimate(records, Cutoff { score: 0.0, rule }, Options { width }).effect is :withheld(_)
}

// Returns how many in 100 drawn studies of whole scores are given an effect.
fn percent_given_on_marks(count: Size, is_even: Bool, chance_at: fn(F64) -> F64) -> F64 {
  percent_of(200, rng => {
    records = List.filled_by(count, _ => {
      score = if is_even { F64(40 + rng.below(61)) } else { (65.0 + 12.0 * rng.normal()).round() }
      is_treated = rng.chance(chance_at(score))
      Record { score, outcome: 0.3 * score + one_if(is_treated) + rng.normal(), is_treated }
    })

    estimate(records, seventy).effect is :estimated(_)
  })
}

test "a drawn study whose treatment starts at another score seldom gets an effect" {
  set_time_limit(120s)
  start = F64(each(65, 66, 67, 68, 69, 71, 72, 73, 74, 75))
  expect percent_given_on_marks(5000, each(true, false), score => one_if(score >= start)) <= 5.0
}

test "a wrong cutoff seldom gives an effect in a small study, or if not everyone follows the rule" {
  set_time_limit(120s)
  start = each(68.0, 69.0, 72.0)
  (count, low, high) = each((1200, 0.0, 1.0), (1200, 0.1, 0.9), (5000, 0.2, 0.6))
  expect percent_given_on_marks(count, false, score => if score >= start { high } else { low })
    <= 5.0
}

test "a real jump in whole scores still gets its effect" {
  (low, high) = each((0.2, 0.6), (0.0, 0.15))
  expect percent_given_on_marks(5000, true, score => if score >= 70.0 { high } else { low }) >= 95.0
}

// Two schools are no evidence, however many pupils they have.
test "a real jump keeps its effect if the nearest school on each side happens to be treated" {
  records = List.filled_by(400 * 50, i => {
    (school, score) = (i / 50, 20.125 + F64(i / 50) / 4.0)
    is_treated = if score < 70.0 { school % 5 == 4 } else { school % 5 != 2 }
    Record { score, outcome: wobble(school), is_treated, cluster: school }
  })

  expect records.all(record => record.is_treated or (record.score - 70.0).abs() > 0.2)
  expect estimate(records, seventy).effect is :estimated(_)
}

test "a wrong cutoff among the left-out records withholds an effect that the rest would give" {
  records = marks(30, 70, 44, start: 48.0)
  found = estimate(records, fifty, Options { width: 15.0, leave_out_within: 2.0 })
  jump = found.outcome_jump
  expect found.left_out_count == 220 and found.treatment_jump.value == 1.0
  expect_digits([jump.value, jump.low, jump.high], [4.0, 3.46, 4.54])
  expect found.effect == :withheld(:smooth_treatment_change)

  by_hand = estimate(dropped_by_hand(records, 2.0), fifty, Options { width: 15.0 })
  expect_effect(by_hand, [4.0, 3.46, 4.54])
}

test "a cutoff that's wrong only for its own score gets its effect once that's left out" {
  records = marks(30, 70, 44, start: 51.0)
  expect estimate(records, fifty, Options { width: 15.0 }).effect
    == :withheld(:smooth_treatment_change)

  found = estimate(records, fifty, Options { width: 15.0, leave_out_within: 0.0 })
  expect found.left_out_count == 44
  expect_effect(found, [4.0, 3.733, 4.267])
}
