// The check for bunching, on honest scores and on gamed ones.

import discontinuity { Bunching, Cutoff, Options, Rule, Side, check_bunching }
import random
import ./answers { expect_digits }
import ./studies { fifty, numbered, percent_of, sharp, step, uniform_scores, whole_numbers, zero }

fn check(scores: [F64], cutoff: Cutoff = zero) -> Bunching {
  check_bunching(sharp(scores, step), cutoff)
}

fn looks_bunched(scores: [F64], cutoff: F64) -> Bool {
  check(scores, Cutoff { score: cutoff, rule: :at_or_above }).is_suspicious
}

test "evenly spread whole numbers aren't bunched, whatever the rule and wherever the cutoff falls" {
  cutoff = Cutoff { score: each(0.0, 0.1, 0.5), rule: each(Rule.all) }
  found = check(whole_numbers(-40, 40).repeat(200), cutoff)
  expect found.p_value.is_near(1.0, 1e-9)
  expect found.eligible_density.is_near(200.0, 1e-9)
    and found.ineligible_density.is_near(200.0, 1e-9)
}

test "a density that slopes through the cutoff isn't bunched" {
  found = check(whole_numbers(-20, 20).flat_map(score => {
    List.filled(1000 + 45 * (score.to_int() else panic("it's a whole number")), score)
  }))

  expect found.p_value.is_near(1.0, 1e-9)
}

test "a step in the density is measured" {
  found = check(whole_numbers(-50, -1).repeat(100) + whole_numbers(0, 49).repeat(300))
  expect found.ineligible_density.is_near(100.0, 1e-9)
    and found.eligible_density.is_near(300.0, 1e-9)
  expect found.is_suspicious
}

test "near misses that were nudged over the cutoff are found, with fine or coarse scores" {
  steps_per_unit = each(1e9, 50.0)
  var rng = random.new(each(0..5))
  scores = uniform_scores(edit rng, 4000)
    .map(x => (x * steps_per_unit).round() / steps_per_unit)
    .map(x => if -0.05 < x < 0.0 and rng.chance(0.5) { -x } else { x })

  found = check(scores)
  expect found.is_suspicious and found.eligible_density > found.ineligible_density
}

test "a heap exactly at the cutoff counts for the side that the rule names" {
  var rng = random.new(1)
  rule = each(Rule.all)
  found = check(uniform_scores(edit rng, 2000) + List.filled(60, 0.0), Cutoff { score: 0.0, rule })
  expect found.is_suspicious
  expect (found.eligible_density > found.ineligible_density)
    == (rule is :at_or_above | :at_or_below)
}

test "a hole next to the cutoff is found, though its records went nowhere else" {
  var rng = random.new(1)
  expect check(uniform_scores(edit rng, 2000).filter(x => not (-0.08 < x < 0.0))).is_suspicious
  expect check(whole_numbers(-30, 30).filter(x => x != -1.0).repeat(50)).is_suspicious
}

test "the window for bunching holds the minimum of distinct scores" {
  records = sharp(whole_numbers(-40, 40).repeat(100), step)
  expect check_bunching(records, zero, Options { min_distinct_scores: 30 }).width > 29.5
  expect check_bunching(records, zero, Options { min_distinct_scores: 41 }) fails :too_few_scores(_)
}

test "the one width for bunching holds the minimum on the side with the coarser scores" {
  direction = each(-1.0, 1.0)
  scores = whole_numbers(1, 40).flat_map(x => [3.0 * x * direction, -x * direction])
  found = check_bunching(sharp(scores, step), zero, Options { min_distinct_scores: 30 })

  // The 30th is 90 away, and the edge is one gap further. The sides meet 1 toward the coarser one.
  expect found.width.is_near(93.0 - 1.0, 1e-9)
}

test "the check for bunching chooses its own width, whatever the lines' is" {
  var rng = random.new(1)
  records = sharp(uniform_scores(edit rng, 500), step)
  expect check_bunching(records, zero, Options { width: each(0.01, 5.0) })
    == check_bunching(records, zero)
}

test "the check for bunching is the same if the rule is declared the other way round" {
  var rng = random.new(1)
  scores = uniform_scores(edit rng, 2000).filter(x => x >= 0.0 or rng.chance(0.7))
  plain = check(scores)
  mirrored = check(scores, Cutoff { score: 0.0, rule: :below })
  expect (mirrored.eligible_density, mirrored.ineligible_density)
    == (plain.ineligible_density, plain.eligible_density)
  expect mirrored.width == plain.width and mirrored.p_value.is_near(plain.p_value, 1e-12)
}

test "a step in the density has the standard error that McCrary gives" {
  scores = whole_numbers(1, 4000).map(x => (0.5 - x) / 4000.0)
    + whole_numbers(1, 5000).map(x => (x - 0.5) / 5000.0)
  found = check(scores)

  // A local line's height has a variance of 24/5 times the density, over the width.
  standard_error = (4.8 * (4000.0 + 5000.0) / found.width).sqrt()
  expect (found.p_value / (1000.0 / standard_error / 2.0.sqrt()).erfc()).is_near(1.0, 0.02)
}

type Shape = bell | bell_tail | whole_bell | coarse_bell | skewed

test "about 5 of 100 honest studies look bunched" {
  set_time_limit(120s)
  shape = each(Shape.all)
  alarms = percent_of(400, rng => {
    scores = List.filled_by(2000, _ => match shape {
      :bell => rng.normal()
      :bell_tail => rng.normal() - 1.5
      :whole_bell => (15.0 * rng.normal() - 10.0).round()
      :coarse_bell => (2.5 * rng.normal() - 1.0).round()
      :skewed => rng.normal().exp() - 0.5
    })

    check(scores).is_suspicious
  }, seed: 5)

  expect 2.0 <= alarms <= 8.5
}

test "scores on a grid aren't bunched just because arithmetic left them slightly uneven" {
  // The same average of three marks comes out differently in its last digits.
  marks = whole_numbers(0, 40)
  scores = marks.flat_map(a => marks.flat_map(b => marks.map(c => 0.1 * a + 0.1 * b + 0.1 * c)))
  cutoff = Cutoff { score: 4.99, rule: :at_or_above }
  expect check(scores, cutoff).p_value
    .is_near(check(scores.map(x => x.round_to(1)), cutoff).p_value, 1e-6)
}

test "a score that nobody has is a hole, even if it's the cutoff itself" {
  found = check(whole_numbers(-50, 49).filter(x => x != 0.0).repeat(200))
  expect found.is_suspicious and found.eligible_density < found.ineligible_density
}

type Hundredths = u8 where it <= 99
type HoleSize = u8 where 1 <= it <= 3

// An even grid of scores, and a cutoff that's on it or some hundredths of a step past it.
data Grid { step_in_tenths: u8, origin: i8, past: Hundredths?, rule: Rule }

fn Grid.score_at(self, place: F64) -> F64 {
  (F64(@origin) + place) * (F64(@step_in_tenths) + 1.0) / 10.0
}

fn Grid.cutoff(self) -> Cutoff {
  Cutoff { score: @score_at(F64(@past else 0) / 100.0), rule: @rule }
}

fn Grid.scores(self) -> List<F64> { whole_numbers(-30, 30).map(place => @score_at(place)) }

// The scores on one side, nearest to the cutoff first.
fn Grid.scores_on(self, side: Side) -> List<F64> {
  @scores()
    .filter(score => @cutoff().side_of(score) == side)
    .sorted_by(score => (score - @cutoff().score).abs())
}

fn thinner_side(found: Bunching) -> Side {
  if found.eligible_density < found.ineligible_density { :eligible } else { :ineligible }
}

test "empty scores next to the cutoff count against their own side, on any grid" (
  grid: Grid,
  side: Side,
  size: HoleSize,
) {
  expect check(grid.scores().repeat(50), grid.cutoff()).p_value.is_near(1.0, 1e-6)

  hole = grid.scores_on(side)[..size]
  found = check(grid.scores().filter(score => not hole.has(score)).repeat(50), grid.cutoff())
  expect found.is_suspicious and thinner_side(found) == side
}

test "one record between two whole scores neither raises an alarm nor silences one" {
  honest = whole_numbers(-50, 49).repeat(200)
  expect check(honest + [-0.5]).p_value > 0.9

  // Sixty of the 200 who scored 0 got themselves moved just under the cutoff.
  gamed = List.filled_by(honest.size, i => {
    if honest[i] == 0.0 and i < 6000 { -1.0 } else { honest[i] }
  })

  expect check(gamed).is_suspicious and check(gamed + [-0.5]).is_suspicious
}

// Each stray is within four steps of the cutoff.
test "a few records off the grid add only their own weight, wherever they are" (
  grid: Grid,
  places: [i8?; 8],
  gamed_side: Side?,
) {
  var scores = grid.scores().repeat(200)
  if gamed_side is some(side) { scores.grow_by(200, grid.scores_on(side)[0]) }
  strays = places.filter_map(place => grid.score_at(F64(try place) / 32.0))
  found = check(scores + strays, grid.cutoff())
  match gamed_side {
    some(side) => expect found.is_suspicious and thinner_side(found) != side
    none => {
      density = 200.0 / (grid.score_at(1.0) - grid.score_at(0.0))

      // A record adds 6 over the width where the sides meet, and under 8 half a step past that.
      own_weight = 8.0 * F64(strays.size) / found.width + 1e-6 * density
      expect found.eligible_density.is_near(density, own_weight)
      expect found.ineligible_density.is_near(density, own_weight)
      expect not found.is_suspicious
    }
  }
}

// Ways for some scores to be recorded more finely than the whole numbers that most are.
type Mixture = few_fine | few_fine_in_coarse_bell | fine_near_cutoff

test "whole scores with some finer ones raise about 5 false alarms in 100" {
  set_time_limit(120s)
  mixture = each(Mixture.all)
  alarms = percent_of(200, rng => {
    scores = List.filled_by(8000, _ => {
      x = (if mixture == :few_fine_in_coarse_bell { 2.5 } else { 20.0 }) * rng.normal() - 1.0
      is_fine = if mixture == :fine_near_cutoff { x.abs() < 2.5 } else { rng.chance(0.005) }
      if is_fine { x } else { x.round() }
    })

    check(scores).is_suspicious
  }, seed: 5)

  expect 1.5 <= alarms <= 10.0
}

test "firms whose sizes thin out smoothly aren't bunched at a cutoff of 20 staff" {
  sizes = whole_numbers(1, 120).map(rank => (120.0 / rank).floor())
  expect not looks_bunched(sizes, 20.0)
}

test "a side's density is measured right, however sparse the other side is" (
  gaps: [u8; 6],
  is_above: Bool,
) {
  direction = if is_above { 1.0 } else { -1.0 }
  even = whole_numbers(0, 19).map(x => direction * (x + 0.5)).repeat(10)
  var sparse: List<F64> = [-0.5 * direction]
  for gap in gaps {
    sparse.push(sparse[sparse.size - 1] - direction * (F64(gap) + 1.0))
  }

  found = check(even + sparse)
  expect (if is_above { found.eligible_density } else { found.ineligible_density }).is_near(
    10.0,
    1e-6,
  )
}

test "a crowded side is found, though all of it would fit in one of the other side's gaps" (
  gap: u8,
  rule: Rule,
) {
  crowded = whole_numbers(0, 1000).map(x => x / 1000.0)
  sparse = whole_numbers(1, 20).map(x => -x * (F64(gap) + 1.0))
  found = check(crowded + sparse, Cutoff { score: 0.0, rule })
  expect found.is_suspicious
  expect max(found.eligible_density, found.ineligible_density).is_near(1000.0, 1e-6)
}

test "about 5 of 100 honest studies look bunched, with 15 records in a long tail" {
  alarms = percent_of(400, rng => {
    sizes = List.filled_by(300, _ => (1.0 / (1.0 - rng.float())).floor())
    looks_bunched(sizes, 20.0) catch :too_few_scores(_) { false }
  }, seed: 5)

  expect 2.0 <= alarms <= 8.5
}

// The scores at the quantiles (k + 0.5) / count of a normal distribution.
fn bell(count: Size, mean: F64, deviation: F64) -> List<F64> {
  // This is Newton's method, from the last quantile.
  var z = 0.0
  lower = List.filled_by(count / 2, k => {
    wanted = (F64(count / 2 - k) - 0.5) / F64(count)
    for _ in 0..5 {
      z -= (0.5 * (-z / 2.0.sqrt()).erfc() - wanted) * 2.5066282746 * (z * z / 2.0).exp()
    }

    z
  })

  (lower + List.filled(count % 2, 0.0) + lower.map(each => -each))
    .map(each => mean + deviation * each)
    .sorted()
}

expect bell(20, 0.0, 1.0)[19].is_near(1.959964, 1e-6)

fn long_tailed_marks() -> List<F64> {
  whole_numbers(0, 100).flat_map(mark => {
    e = (-(mark - 50.0).abs() / 5.0).exp()
    List.filled((4000.0 * e / (1.0 + e).powi(2)).round().to_int_clamped(0, 1000), mark)
  })
}

fn narrow_and_wide() -> List<F64> { (bell(600, 50.0, 1.0) + bell(1400, 50.0, 20.0)).sorted() }

fn expect_numbers(found: Bunching, width: F64, densities: [F64; 2], p_value: Str) {
  expect_digits([found.width], [width])
  expect_digits([found.ineligible_density, found.eligible_density], densities)
  expect found.p_value.to_fixed(3) == p_value
}

test "a bell of whole marks with longish tails narrows the window for bunching to the minimum" {
  found = check(long_tailed_marks(), Cutoff { ..fifty, score: 55.0 })
  expect_numbers(found, 5.5, [819.4, 824.3], "0.936")
}

test "a peak narrows the window for bunching, and as far if each record is a cluster of copies" {
  records = sharp(narrow_and_wide(), step)
  cutoff = Cutoff { ..fifty, score: 51.0 }
  expect_numbers(check_bunching(records, cutoff), 1.067, [179.4, 168.5], "0.782")

  copies = numbered(records).repeat(3)
  expect_numbers(check_bunching(copies, cutoff), 1.067, [538.2, 505.4], "0.782")
}

test "a bell of whole marks with longish tails isn't bunched, until some of them are nudged" {
  var marks = long_tailed_marks()
  expect not looks_bunched(marks, 55.0)

  first = marks.partition_point(mark => mark < 54.0)
  for i in first..first + 86 { marks[i] = 55.0 }
  expect looks_bunched(marks, 55.0)
}

test "fine scores from a narrow group and a wide one aren't bunched, until some are nudged" {
  var scores = narrow_and_wide()
  expect not looks_bunched(scores, 51.0)

  end = scores.partition_point(score => score < 51.0)
  for i in end - 40..end { scores[i] = 102.0 - scores[i] }
  expect looks_bunched(scores, 51.0)
}

test "scores aren't bunched at a cutoff between two humps" {
  expect not looks_bunched(bell(10_000, 30.0, 5.0) + bell(10_000, 70.0, 5.0), 45.0)
}

test "whole scores aren't bunched, though their bends cancel out at twice the usual width" {
  scores = each(
    bell(2000, 0.0, 22.0) + bell(2600, -12.25, 4.0) + bell(1000, 0.0, 29.0),
    bell(2000, 0.0, 20.0) + bell(2900, 7.0, 4.0) + bell(4900, -1.0, 32.0),
  )

  expect not looks_bunched(scores.map(score => score.round()), 0.0)
}

type Deviation = u8 where 4 <= it <= 40
type Hundreds = u8 where 10 <= it <= 50

// Its mean is within 32 of the cutoff.
data Group { hundreds: Hundreds, quarters_off: i8, deviation: Deviation }

// No group is narrow enough for README.md's limit. One is always at the cutoff, to give it records.
test "no mix of bells looks bunched without noise, whether its scores are whole or fine" (
  groups: [Group; 2],
  deviation: Deviation,
  is_whole: Bool,
) {
  scores = bell(2000, 0.0, F64(deviation)) + groups.flat_map(group => {
    bell(100 * Int(group.hundreds), F64(group.quarters_off) / 4.0, F64(group.deviation))
  })

  expect not looks_bunched(if is_whole { scores.map(score => score.round()) } else { scores }, 0.0)
}

// Returns how many in 100 drawn studies look bunched.
fn percent_flagged(count: Size, cutoff: F64, draw: fn(edit random.Rng) -> F64) -> F64 {
  percent_of(400, rng => looks_bunched(List.filled_by(count, _ => draw(edit rng)), cutoff))
}

table HardShape | count: Size | cutoff: F64 {
  long_tails    | 20_000      | 55.0
  two_groups    | 2000        | 51.0
  two_humps     | 20_000      | 45.0
  a_wide_tenth  | 5000        | 55.0
}

test "honest scores with long tails, a peak or a valley raise about 5 false alarms in 100" {
  set_time_limit(120s)
  shape = each(HardShape.all)
  alarms = percent_flagged(shape.count, shape.cutoff, rng => match shape {
    :long_tails => (50.0 + 5.0 * (1.0 / rng.float() - 1.0).ln()).round().clamp(0.0, 100.0)
    :two_groups => 50.0 + (if rng.chance(0.3) { 1.0 } else { 20.0 }) * rng.normal()
    :two_humps => (if rng.chance(0.5) { 30.0 } else { 70.0 }) + 5.0 * rng.normal()
    :a_wide_tenth => (50.0 + (if rng.chance(0.1) { 40.0 } else { 10.0 }) * rng.normal()).round()
  })

  expect 2.0 <= alarms <= 10.0
}

test "a fifth of the near misses being nudged is found, in whole scores and in fine" {
  set_time_limit(120s)
  whole = percent_flagged(5000, 70.0, rng => {
    score = (65.0 + 12.0 * rng.normal()).round()
    if 68.0 <= score < 70.0 and rng.chance(0.2) { 70.0 } else { score }
  })

  fine = percent_flagged(5000, 70.0, rng => {
    score = 65.0 + 12.0 * rng.normal()
    if 68.0 <= score < 70.0 and rng.chance(0.2) { 70.0 + 2.0 * rng.float() } else { score }
  })

  expect whole >= 98.0 and fine >= 93.0
}

test "gaming that lands past the first whole score is found, though a quadratic would miss it" {
  found = percent_flagged(4000, 70.0, rng => {
    score = (65.0 + 12.0 * rng.normal()).round()
    if 67.0 <= score < 70.0 and rng.chance(0.3) { 140.0 - score } else { score }
  })

  expect found >= 93.0
}
