// The package's promises, stated of its public functions. This file is only here for its proofs.
// Its topics are in the order of README.md's list of what's proved.

import ./discontinuity { Bunching, Cutoff, Estimate, FalseCutoff, Jump, Line, Options, Record }
import ./discontinuity { Distance, Report, Side, Trait, TraitCheck, IntervalWarning }
import ./discontinuity { analyze, check_bunching, check_false_cutoffs, check_traits, estimate }
import ./src/climb { close_width }
import ./src/clusters { are_clustered }
import ./src/design { records_on }
import ./src/distinct { clusters_among, has_distinct, how_far, limit_of, within }
import ./src/fitting { fit_side, kind_moves_no_difference, kind_moves_no_line }
import ./src/jump { Fit, has_same_difference }
import ./src/kept {
  differ_only_within, kept_of, put_back_of, same_side_keeps_the_same, the_same_are_kept,
}
import ./src/nearest { NearestScores }
import ./src/placebo { agree_outside, fits, is_sound, left_out_values_are_unused, measured }
import ./src/sample { Sample }
import ./src/study { Study }
import ./src/tolerance { Tolerances }
import ./src/unchanged { is_treatment_unchanged }
import ./src/warning { WarningKind, is_mostly_one_value, warnings_on }
import ./src/withholding { is_borne_out, reason_to_withhold, treatment_jump_within }
import ./src/yes_no { outcome_kind }

// --- The whole report ---

// A report holds just what the four separate calls give, and there's one whenever they all answer.
// So each promise about one of those holds for `analyze` too.
pub fn analyze_is_the_four_calls(
  records: [Record],
  cutoff: Cutoff,
  traits: [Trait],
  options: Options,
) -> Report {
  claim succeeds
    == (estimate(records, cutoff, options) succeeds
      and check_bunching(records, cutoff, options) succeeds
      and check_false_cutoffs(records, cutoff, options) succeeds
      and check_traits(records, traits, cutoff, options) succeeds)

  claim if succeeds {
    identical(result.estimate, estimate(records, cutoff, options))
      and identical(result.bunching, check_bunching(records, cutoff, options))
      and identical(result.false_cutoffs, check_false_cutoffs(records, cutoff, options))
      and identical(result.traits, check_traits(records, traits, cutoff, options))
  }

  analyze(records, cutoff, traits, options)
}

// --- Sides ---

// Two studies that have the same records on one side get the same line and window there, to the
// last bit, whatever they have on the other side.
pub fn other_side_is_ignored(
  side: Side,
  a: [Record],
  b: [Record],
  cutoff: Cutoff,
  options: Options,
) -> (Line, Line) {
  proved require identical(
    a.filter(record => cutoff.side_of(record.score) == side),
    b.filter(record => cutoff.side_of(record.score) == side),
  )

  claim if succeeds { identical(result.0, result.1) }

  spec kept_a = kept_of(a, cutoff, options.leave_out_within)
  spec kept_b = kept_of(b, cutoff, options.leave_out_within)
  proof same_side_keeps_the_same(side, a, b, cutoff, options.leave_out_within)
  proof kind_moves_no_line(
    side,
    records_on(side, kept_a, cutoff),
    outcome_kind(kept_a),
    outcome_kind(kept_b),
    cutoff,
    options,
  )
  (x, y) =
    (line_on(side, estimate(a, cutoff, options)), line_on(side, estimate(b, cutoff, options)))
  spec own = records_on(side, kept_a, cutoff)
  prove identical(own, records_on(side, kept_b, cutoff))
  prove fit_side(side, own, outcome_kind(kept_a), cutoff, options) returns fit
    and identical(x, fit.line)
  prove fit_side(side, own, outcome_kind(kept_b), cutoff, options) returns fit
    and identical(y, fit.line)
  (x, y)
}

// Two studies that have the same records on one side of the real cutoff get the same difference
// between the lines at a false cutoff there, to the last bit. So the real jump can't show in it.
// The other side only has a say in whether the outcome is yes/no, which can widen the interval.
pub fn false_cutoff_ignores_other_side(
  side: Side,
  a: [Record],
  b: [Record],
  cutoff: Cutoff,
  options: Options,
  i: Int,
  j: Int,
) -> (FalseCutoff, FalseCutoff) {
  proved require identical(
    a.filter(record => cutoff.side_of(record.score) == side),
    b.filter(record => cutoff.side_of(record.score) == side),
  )

  spec kept_a = kept_of(a, cutoff, options.leave_out_within)
  spec kept_b = kept_of(b, cutoff, options.leave_out_within)

  claim if succeeds {
    (x, y) = result
    if identical(x.score, y.score) and cutoff.side_of(x.score) == side {
      (if is_yes_no(kept_a) == is_yes_no(kept_b) {
        identical(measured(x.finding), measured(y.finding))
      })
        and (if measured(x.finding) is some(p) and measured(y.finding) is some(q) {
          has_same_difference(p, q)
        })
    }
  }

  x = check_false_cutoffs(a, cutoff, options)[i]
  y = check_false_cutoffs(b, cutoff, options)[j]
  proof same_side_keeps_the_same(side, a, b, cutoff, options.leave_out_within)
  spec own = records_on(side, kept_a, cutoff)
  spec there = Cutoff { ..cutoff, score: x.score }
  proof kind_moves_no_difference(own, outcome_kind(kept_a), outcome_kind(kept_b), there, options)
  (x, y)
}

// The real cutoff can't be passed off as a false one.
pub fn real_cutoff_is_untested(
  records: [Record],
  cutoff: Cutoff,
  options: Options,
) -> List<FalseCutoff> {
  claim if succeeds {
    every check in result {
      if check.score == cutoff.score { check.finding is :untested(_) }
    }
  }

  check_false_cutoffs(records, cutoff, options)
}

// --- Windows ---

// A line reports the true numbers of records and of distinct scores that its own side keeps within
// its width, and the second is at least the minimum.
pub fn window_holds_minimum(
  side: Side,
  records: [Record],
  cutoff: Cutoff,
  options: Options,
) -> Line {
  spec kept = kept_of(records, cutoff, options.leave_out_within)
  spec own = kept.filter(record => cutoff.side_of(record.score) == side)

  claim if succeeds {
    has_distinct(own, cutoff, result.width, result.distinct_scores)
      and result.distinct_scores >= options.min_distinct_scores
  }

  claim if succeeds {
    result.record_count == own.count(
      record => (record.score - cutoff.score).abs() < limit_of(own, cutoff, result.width)
    )
  }

  line = line_on(side, estimate(records, cutoff, options))
  prove identical(own, records_on(side, kept, cutoff))
  prove fit_side(side, own, outcome_kind(kept), cutoff, options) returns fit
    and identical(line, fit.line)
  prove line.record_count
    == own.count(record => how_far(record, cutoff) < limit_of(own, cutoff, line.width))
  line
}

// With clusters, a line also reports the true number of those, which is at least 4.
pub fn window_holds_four_clusters(
  side: Side,
  records: [Record],
  cutoff: Cutoff,
  options: Options,
) -> Line {
  spec kept = kept_of(records, cutoff, options.leave_out_within)

  claim if succeeds { (result.cluster_count is not none) == has_clusters(records) }
  claim if succeeds and result.cluster_count is some(count) {
    count == clusters_among(window_of(side, kept, cutoff, result)) and count >= 4
  }

  line = line_on(side, estimate(records, cutoff, options))
  spec own = records_on(side, kept, cutoff)
  prove identical(own, kept.filter(record => cutoff.side_of(record.score) == side))
  prove not lacks_some_clusters(records)
  proof clusters_are_kept(side, records, cutoff, options.leave_out_within)

  prove fit_side(side, own, outcome_kind(kept), cutoff, options) returns fit
    and identical(line, fit.line)
    and identical(window_of(side, kept, cutoff, line), fit.records)

  line
}

// Every window of the three checks holds the minimum, as do those that their widths are chosen in.
// `Sample.window` makes them all, and claims that it holds its sample's minimum, and four clusters
// if its records name them.
pub fn check_windows_hold_minimum(
  records: [Record],
  cutoff: Cutoff,
  traits: [Trait],
  options: Options,
) -> (Bunching, List<FalseCutoff>, List<TraitCheck>) {
  claim before Sample.window(sample, _) { sample.minimum == options.min_distinct_scores }
  claim before Fit.new(window, _) { window.distinct_scores >= options.min_distinct_scores }
  claim before Sample.window(sample, _) {
    if are_clustered(records) { are_clustered(sample.records) }
  }

  (
    check_bunching(records, cutoff, options),
    check_false_cutoffs(records, cutoff, options),
    check_traits(records, traits, cutoff, options),
  )
}

// So does every window of an estimate, but for one. Once the closer look at the treated share has
// been taken with a minimum over 5, it may be taken again with 5.
pub fn estimate_windows_hold_minimum(
  records: [Record],
  cutoff: Cutoff,
  options: Options,
) -> Estimate {
  spec asked = options.min_distinct_scores

  claim before Sample.window(sample, _) {
    sample.minimum == asked
      or (sample.minimum == 5 and asked > 5 and treatment_jump_within returned _)
  }

  claim before Fit.new(window, _) {
    window.distinct_scores >= asked
      or (window.distinct_scores >= 5 and treatment_jump_within returned _)
  }

  claim before Sample.window(sample, _) {
    if are_clustered(records) { are_clustered(sample.records) }
  }

  estimate(records, cutoff, options)
}

// --- The effect ---

// An effect is given exactly when the treated share's jump is large and clear, and is borne out. If
// records are left out, that's both by those that are kept and by all but the cutoff's own.
pub fn effect_is_given_exactly_when(
  records: [Record],
  cutoff: Cutoff,
  options: Options,
) -> Estimate {
  spec kept = kept_of(records, cutoff, options.leave_out_within)

  claim if succeeds {
    jump = result.treatment_jump
    least = options.min_treatment_jump
    (result.effect is :estimated(_))
      == (jump.value.abs() >= least
        and jump.corrected.abs() >= least
        and not (jump.low <= 0.0 <= jump.high)
        and is_borne_out(jump, kept, cutoff, options)
        and (options.leave_out_within is none
          or is_borne_out(jump, put_back_of(records, cutoff), cutoff, options)))
  }

  estimate(records, cutoff, options)
}

// A jump in the treated share is borne out exactly when the nearest scores don't show treatment to
// be unchanged, and the share is level or a closer look bears it out. If the minimum is over 5,
// that has to with 5 as well.
pub fn jump_is_borne_out_exactly_when(
  jump: Jump,
  records: [Record],
  cutoff: Cutoff,
  options: Options,
) -> Bool {
  spec direction = 1.0.copysign(jump.value)
  spec with_five = Options { ..options, min_distinct_scores: 5 }

  spec tolerances = Tolerances.of(records, cutoff)
  spec nearest = NearestScores.of(records, cutoff, tolerances)

  claim result
    == (not nearest.show_no_change() and match close_width(records, cutoff, tolerances, direction) {
      none => true
      some(width) => treatment_jump_within(width, records, cutoff, options) is some(close)
        and bears_out(close, direction, nearest, options)
        and (options.min_distinct_scores <= 5
          or (treatment_jump_within(width, records, cutoff, with_five) is some(closer)
            and bears_out(closer, direction, nearest, options)))
    })

  is_borne_out(jump, records, cutoff, options)
}

// Says that the closest records' jump goes this way, excludes zero, is large enough, keeps half of
// its size after correction, and isn't belied by the nearest scores.
spec fn bears_out(close: Jump, direction: F64, nearest: NearestScores, options: Options) -> Bool {
  not (close.low <= 0.0 <= close.high)
    and direction * close.corrected >= options.min_treatment_jump
    and direction * close.corrected >= close.value.abs() / 2.0
    and not nearest.belie(close.corrected)
}

// An effect is the ratio of the two jumps, and a reason for withholding it fits the treated share's
// numbers.
pub fn effect_fits_the_jumps(records: [Record], cutoff: Cutoff, options: Options) -> Estimate {
  claim if succeeds {
    jump = result.treatment_jump
    least = options.min_treatment_jump
    is_large = jump.value.abs() >= least and jump.corrected.abs() >= least
    is_clear = not (jump.low <= 0.0 <= jump.high)
    match result.effect {
      :estimated(size) => size.value == result.outcome_jump.value / jump.value
      :withheld(:small_treatment_jump) => not is_large
      :withheld(:uncertain_treatment_jump) => not is_clear
      :withheld(:smooth_treatment_change) => jump.value.abs() >= least and is_clear
    }
  }

  estimate(records, cutoff, options)
}

// There's no effect if the nearest score on each side has plenty of records, and they're all
// treated, or none is. It doesn't matter what the lines make of the scores further out.
pub fn unchanged_treatment_gives_no_effect(
  records: [Record],
  cutoff: Cutoff,
  options: Options,
) -> Estimate {
  spec kept = kept_of(records, cutoff, options.leave_out_within)

  claim if succeeds and is_treatment_unchanged(kept, cutoff) { result.effect is :withheld(_) }

  estimate(records, cutoff, options)
}

// When everyone follows the rule, the effect is never withheld, whatever the options.
pub fn followed_rule_gives_effect(records: [Record], cutoff: Cutoff, options: Options) -> Estimate {
  proved require every record in records {
    record.is_treated == (cutoff.side_of(record.score) == :eligible)
  }

  claim if succeeds {
    jump = result.treatment_jump
    jump.value == 1.0 and jump.low == 1.0 and jump.high == 1.0
  }

  claim if succeeds { result.effect is :estimated(_) }

  estimate(records, cutoff, options)
}

// --- Leaving records out ---

// The count is the true one. No record that's within the distance is kept, so none is in a window.
pub fn nearest_are_left_out(records: [Record], cutoff: Cutoff, options: Options) -> Estimate {
  spec kept = kept_of(records, cutoff, options.leave_out_within)

  claim if succeeds {
    result.left_out_count == records.size - kept.size
      and identical(result.left_out_within, options.leave_out_within)
  }

  claim if options.leave_out_within is some(reach) {
    every record in kept { not ((record.score - cutoff.score).abs() <= reach) }
  }

  estimate(records, cutoff, options)
}

// Two studies that differ only in their left-out records' outcomes get the same estimate, to the
// last bit.
pub fn left_out_outcomes_are_ignored(
  a: [Record],
  b: [Record],
  cutoff: Cutoff,
  options: Options,
) -> (Estimate, Estimate) {
  proved require options.leave_out_within is some(reach) and differ_only_within(reach, a, b, cutoff)

  claim if succeeds { identical(result.0, result.1) }

  proof if options.leave_out_within is some(reach) { the_same_are_kept(reach, a, b, cutoff) }
  spec kept = kept_of(a, cutoff, options.leave_out_within)
  prove identical(kept, kept_of(b, cutoff, options.leave_out_within))
  (x, y) = (estimate(a, cutoff, options), estimate(b, cutoff, options))
  prove identical(x.ineligible_line, y.ineligible_line)
    and identical(x.eligible_line, y.eligible_line)
  prove identical(x.outcome_jump, y.outcome_jump) and identical(x.treatment_jump, y.treatment_jump)
  prove identical(x.warnings, y.warnings)
  prove x.left_out_count == y.left_out_count
  prove Study.new(a, cutoff, options) returns p
    and Study.new(b, cutoff, options) returns q
    and identical(p.kept(), q.kept())
    and identical(p.put_back(), q.put_back())
    and reason_to_withhold(x.treatment_jump, p, options)
      == reason_to_withhold(y.treatment_jump, q, options)
  prove (x.effect is :estimated(_)) == (y.effect is :estimated(_))
  prove identical(x.effect, y.effect)
  (x, y)
}

// Such studies get the same false cutoffs too.
pub fn false_cutoffs_ignore_left_out_outcomes(
  a: [Record],
  b: [Record],
  cutoff: Cutoff,
  options: Options,
) -> (List<FalseCutoff>, List<FalseCutoff>) {
  proved require options.leave_out_within is some(reach) and differ_only_within(reach, a, b, cutoff)

  claim if succeeds { identical(result.0, result.1) }

  proof if options.leave_out_within is some(reach) { the_same_are_kept(reach, a, b, cutoff) }
  (check_false_cutoffs(a, cutoff, options), check_false_cutoffs(b, cutoff, options))
}

// Such studies get the same jump for each trait, even if the left-out records' values differ.
pub fn traits_ignore_left_out_values(
  a: [Record],
  b: [Record],
  xs: [Trait],
  ys: [Trait],
  cutoff: Cutoff,
  options: Options,
) -> (List<TraitCheck>, List<TraitCheck>) {
  proved require options.leave_out_within is some(reach)
    and differ_only_within(reach, a, b, cutoff)
    and xs.size == ys.size
    and every i in 0..xs.size { agree_outside(reach, xs[i], ys[i], a, cutoff) }

  claim if succeeds {
    every i in 0..xs.size {
      identical(measured(result.0[i].finding), measured(result.1[i].finding))
    }
  } by {
    if options.leave_out_within is some(reach) {
      left_out_values_are_unused(reach, a, b, xs[i], ys[i], cutoff, options)
    }
  }

  (check_traits(a, xs, cutoff, options), check_traits(b, ys, cutoff, options))
}

// The check for bunching gives the same answer, whatever is left out.
pub proof fn bunching_sees_every_record(
  records: [Record],
  cutoff: Cutoff,
  options: Options,
  reach: Distance?,
) {
  spec other = Options { ..options, leave_out_within: reach }

  claim if check_bunching(records, cutoff, options) returns found {
    identical(check_bunching(records, cutoff, other), found)
  }
}

// --- Warnings ---

// A side is warned exactly when its window meets one of the three rules, whether or not the effect
// is withheld. `window_holds_minimum` shows that the line's count of distinct scores is the true
// one.
pub fn side_is_warned_exactly_when(
  side: Side,
  records: [Record],
  cutoff: Cutoff,
  options: Options,
) -> Estimate {
  spec kept = kept_of(records, cutoff, options.leave_out_within)

  claim if succeeds {
    window = window_of(side, kept, cutoff, line_on(side, result))
    is_any_shared = has_clusters(records) and clusters_among(window) < window.size
    result.warnings.has(IntervalWarning { kind: :few_outcomes, side })
      == (is_mostly_one_value(window) and (is_any_shared or not is_yes_no(kept)))
  }

  claim if succeeds {
    window = window_of(side, kept, cutoff, line_on(side, result))
    result.warnings.has(IntervalWarning { kind: :few_clusters, side })
      == (has_clusters(records) and clusters_among(window) < 10)
  }

  claim if succeeds {
    result.warnings.has(IntervalWarning { kind: :few_scores, side })
      == (line_on(side, result).distinct_scores == options.min_distinct_scores)
  }

  found = estimate(records, cutoff, options)
  spec line = line_on(side, found)
  spec own = records_on(side, kept, cutoff)
  spec its_window = window_of(side, kept, cutoff, line)
  prove identical(own, kept.filter(record => cutoff.side_of(record.score) == side))
  prove not lacks_some_clusters(records)
  proof clusters_are_kept(side, records, cutoff, options.leave_out_within)
  prove (outcome_kind(kept) == :yes_no) == is_yes_no(kept)
  prove fit_side(side, own, outcome_kind(kept), cutoff, options) returns fit
    and identical(line, fit.line)
    and identical(its_window, fit.records)

  prove line.record_count == its_window.size
  prove (line.cluster_count is not none) == has_clusters(records)
  prove if line.cluster_count is some(count) { count == clusters_among(its_window) }
  prove fit_side(side, own, outcome_kind(kept), cutoff, options) returns fit
    and every kind: WarningKind {
      found.warnings.has(IntervalWarning { kind, side })
        == warnings_on(side, fit, outcome_kind(kept), options).has(IntervalWarning { kind, side })
    }

  found
}

// None is given twice. The ineligible side's come first, and within a side it's few outcomes, few
// scores and then few clusters.
pub fn warnings_are_in_order(
  records: [Record],
  cutoff: Cutoff,
  options: Options,
) -> List<IntervalWarning> {
  claim if succeeds {
    every i in 1..result.size { place_of(result[i - 1]) < place_of(result[i]) }
  }

  estimate(records, cutoff, options).warnings
}

spec fn place_of(warning: IntervalWarning) -> Int {
  (if warning.side == :ineligible { 0 } else { 3 }) + match warning.kind {
    :few_outcomes => 0
    :few_scores => 1
    :few_clusters => 2
  }
}

// --- The checks ---

// A check can't go missing from the verdict: each one that's asked for has its finding, in order.
pub fn no_check_is_dropped(
  records: [Record],
  cutoff: Cutoff,
  traits: [Trait],
  options: Options,
) -> Report {
  claim if succeeds {
    match options.false_cutoffs {
      some(scores) => result.false_cutoffs.size == scores.size
        and every i, check in result.false_cutoffs { identical(check.score, scores[i]) }
      none => result.false_cutoffs.size == 2
    }
  }

  claim if succeeds {
    result.traits.size == traits.size
      and every i, check in result.traits { check.name == traits[i].name }
  }

  analyze(records, cutoff, traits, options)
}

// --- Numbers ---

// Each of the four calls refuses a NaN or an infinity, and never gives one. Each refuses a study in
// which only some records name a cluster. And each jump or effect is in its interval.
pub fn estimate_is_finite(records: [Record], cutoff: Cutoff, options: Options) -> Estimate {
  claim if has_bad_number(records, cutoff) or lacks_some_clusters(records) { fails }
  claim if succeeds {
    result.outcome_jump.is_sound() and result.treatment_jump.is_sound()
  }

  claim if succeeds {
    is_finite(result.ineligible_line) and is_finite(result.eligible_line)
  }

  claim if succeeds and result.effect is :estimated(size) {
    size.low.is_finite() and size.high.is_finite() and size.low <= size.value <= size.high
  }

  estimate(records, cutoff, options)
}

pub fn bunching_is_finite(records: [Record], cutoff: Cutoff, options: Options) -> Bunching {
  claim if has_bad_number(records, cutoff) or lacks_some_clusters(records) { fails }
  claim if succeeds {
    result.ineligible_density.is_finite()
      and result.eligible_density.is_finite()
      and result.width.is_finite()
      and result.p_value.is_finite()
  }

  check_bunching(records, cutoff, options)
}

pub fn false_cutoffs_are_finite(
  records: [Record],
  cutoff: Cutoff,
  options: Options,
) -> List<FalseCutoff> {
  claim if has_bad_number(records, cutoff) or lacks_some_clusters(records) { fails }
  claim if options.false_cutoffs is some(scores) and scores.any(score => not score.is_finite()) {
    fails
  }

  claim if succeeds {
    every check in result { check.score.is_finite() and is_sound(check.finding) }
  }

  check_false_cutoffs(records, cutoff, options)
}

pub fn traits_are_finite(
  records: [Record],
  traits: [Trait],
  cutoff: Cutoff,
  options: Options,
) -> List<TraitCheck> {
  claim if has_bad_number(records, cutoff) or lacks_some_clusters(records) { fails }
  claim if traits.any(column => not fits(column, records)) { fails }
  claim if succeeds {
    every check in result { is_sound(check.finding) }
  }

  check_traits(records, traits, cutoff, options)
}

// A yes/no outcome's jump and effect are never given as certain.
pub fn yes_no_admits_doubt(records: [Record], cutoff: Cutoff, options: Options) -> Estimate {
  spec kept = kept_of(records, cutoff, options.leave_out_within)

  claim if succeeds and is_yes_no(kept) { result.outcome_jump.admits_doubt(options.confidence) }
  claim if succeeds and is_yes_no(kept) and result.effect is :estimated(size) {
    size.low < size.high
  }

  estimate(records, cutoff, options)
}

spec fn has_bad_number(records: [Record], cutoff: Cutoff) -> Bool {
  not cutoff.score.is_finite()
    or records.any(record => not record.score.is_finite() or not record.outcome.is_finite())
}

spec fn is_finite(line: Line) -> Bool {
  line.level.is_finite() and line.slope.is_finite() and line.width.is_finite()
}

// --- Terms and lemmas that several topics share ---

fn line_on(side: Side, found: Estimate) -> Line {
  match side {
    :ineligible => found.ineligible_line
    :eligible => found.eligible_line
  }
}

spec fn window_of(side: Side, records: [Record], cutoff: Cutoff, line: Line) -> [Record] {
  within(records.filter(record => cutoff.side_of(record.score) == side), cutoff, line.width)
}

spec fn is_yes_no(records: [Record]) -> Bool {
  every record in records { record.outcome == 0.0 or record.outcome == 1.0 }
}

spec fn has_clusters(records: [Record]) -> Bool {
  any record in records { record.cluster is not none }
}

spec fn lacks_some_clusters(records: [Record]) -> Bool {
  has_clusters(records) and any record in records { record.cluster is none }
}

proof fn clusters_are_kept(side: Side, records: [Record], cutoff: Cutoff, reach: F64?) {
  spec own = records_on(side, kept_of(records, cutoff, reach), cutoff)

  claim if has_clusters(records) and not lacks_some_clusters(records) { are_clustered(own) }
  claim if not has_clusters(records) { own.all(record => record.cluster is none) }
}
