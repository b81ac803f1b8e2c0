// Windows beside a hole in the scores, whether records were left out or the data has none there.

import discontinuity { Options, Record, estimate }
import random
import ./answers { expect_effect, few_scores }
import ./studies { coarse_curve, dropped_by_hand, fifty, sharp, uniform_scores, whole_numbers }
import ./studies { wobble, zero }

test "a width that holds five scores past the left-out ones stands, and is warned of" {
  found = estimate(coarse_curve(), fifty, Options { width: 8.0, leave_out_within: 2.0 })
  for line in [found.ineligible_line, found.eligible_line] {
    expect (line.width, line.record_count, line.distinct_scores) == (8.0, 550, 5)
  }

  expect_effect(found, [6.31, 2.716, 6.31])
  expect found.warnings == [few_scores(:ineligible), few_scores(:eligible)]
}

test "a chosen window that the minimum keeps wide is warned of beside a hole" {
  reach = each(1.0, 2.0)
  found = each(
    estimate(coarse_curve(), fifty, Options { leave_out_within: reach }),
    estimate(dropped_by_hand(coarse_curve(), reach), fifty),
  )

  expect found.ineligible_line.distinct_scores == 5 and found.warnings.has(few_scores(:ineligible))
}

test "a width that holds many fine scores stands, however little of it is past the hole" {
  records = List.filled_by(10_000, i => {
    Record { score: F64(i) / 100.0, outcome: wobble(i), is_treated: i >= 5000 }
  })

  found = estimate(records, fifty, Options { width: 11.5, leave_out_within: 10.0 })
  for line in [found.ineligible_line, found.eligible_line] {
    expect (line.width, line.record_count) == (11.5, 149)
  }
}

type Minimum = u8 where 4 <= it <= 9
type Copies = u8 where 1 <= it <= 12

// Each side has 40 whole scores, which begin past the hole. Bands of them may be clusters.
data Grid { hole: u8, copies: Copies, band: Minimum? }

fn Grid.records(self, outcome_at: fn(F64) -> F64) -> List<Record> {
  distances = whole_numbers(1, 40).map(place => place + F64(@hole)).repeat(Int(@copies))
  sharp(distances + distances.map(each => -each), score => outcome_at(score)).map(record => {
    place = (record.score.abs() - F64(@hole) - 1.0).to_int_clamped(0, 39)
    Record { ..record, cluster: @band.map(size => place / Int(size)) }
  })
}

// What decides how far a window goes.
type Need = the_minimum | ten_records | the_whole_side

test "a hole puts a window's edge no further past what it needs" (
  grid: Grid,
  need: Need,
  minimum: Minimum,
) {
  width: F64? = if need == :the_minimum { 0.1 } else { none }
  options = Options { width, min_distinct_scores: Int(minimum) }

  // A noiseless bend asks for the narrowest window, and a constant outcome for the widest.
  lines = [grid, Grid { ..grid, hole: 0 }].map(each => {
    records = each.records(x => if need == :the_whole_side { 0.3 } else { x * x })
    estimate(records, zero, options).eligible_line
  })

  expect (lines[0].width - F64(grid.hole)).is_near(lines[1].width, 1e-9)
  expect lines[0].distinct_scores == lines[1].distinct_scores
}

test "a given width stands exactly when it holds enough scores and clusters" (
  grid: Grid,
  eighths: u8,
  minimum: Minimum,
) {
  width = F64(grid.hole) + (F64(eighths) + 1.0) / 8.0
  records = grid.records(x => x.sin())
  held = records.filter(record => 0.0 < record.score < width)
  is_enough = Set.of(held.map(record => record.score.bits())).size >= minimum
    and (grid.band is none or Set.of(held.map(record => record.cluster)).size >= 4)

  found = estimate(records, zero, Options { width, min_distinct_scores: Int(minimum) })
  expect (found.eligible_line.width == width) == is_enough
}

// Beside a hole, the ten records that a window needs lie in a sliver, from which no line can reach.
test "a chosen window isn't a sliver of noisy scores beside the hole" {
  reach = each(4.0, 5.0, 10.0)
  var rng = random.new(2027)
  lengths = List.filled_by(50, _ => {
    scores = uniform_scores(edit rng, 10_000).map(x => 50.0 * x)
    records = sharp(scores, x => 10.0 * (x / 15.0).sin() + rng.normal())
    jump = estimate(records, zero, Options { leave_out_within: reach }).outcome_jump
    jump.high - jump.low
  })

  // A width that goes 10 past the hole gives about 3, and README.md allows 80 times that.
  expect lengths.sorted()[25] < 270.0
}

test "a chosen window beside the left-out records goes a quarter past its nearest score" {
  records = List.filled_by(10_000, k => {
    score = F64(k) / 100.0
    outcome = 10.0 * ((score - 50.0) / 15.0).sin() + wobble(k)
    Record { score, outcome, is_treated: score >= 50.0 }
  })

  found = estimate(records, fifty, Options { leave_out_within: 5.0 })
  expect found.left_out_count == 1001 and found.warnings.is_empty()
  for line in [found.ineligible_line, found.eligible_line] {
    expect line.width.is_near(6.2625, 1e-9) and line.record_count == 126
  }

  expect_effect(found, [1.01, -42.18, 72.26])
}
