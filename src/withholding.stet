// Decides whether the treated share's jump is fit to divide by. If it isn't, there's no effect.

import ./climb { close_width }
import ./clusters { are_clustered }
import ./design { Cutoff, Record, all_follow_rule }
import ./fitting { jump_if_any }
import ./jump { Jump }
import ./nearest { NearestScores }
import ./options { Options, default_minimum }
import ./study { Study }
import ./tolerance { Tolerances }
import ./unchanged { is_treatment_unchanged }

// Why an effect is withheld.
pub type Weakness =
  // The treated share jumps by less than `min_treatment_jump`.
  | small_treatment_jump
  // The interval for the treated share's jump includes zero.
  | uncertain_treatment_jump
  // The closest records don't bear out the jump, as with a smooth climb or a wrong cutoff.
  | smooth_treatment_change

// Returns why the effect is withheld, or none if it's given.
pub fn reason_to_withhold(treatment: Jump, study: Study, options: Options) -> Weakness? {
  least = options.min_treatment_jump
  if not (treatment.value.abs() >= least) { return :small_treatment_jump }
  if not (treatment.low > 0.0 or treatment.high < 0.0) { return :uncertain_treatment_jump }
  if not is_borne_out(treatment, study.kept(), study.cutoff, options) {
    return :smooth_treatment_change
  }

  // The lines alone can make a jump out of a curve, which the correction then takes away.
  if not (treatment.corrected.abs() >= least) { return :small_treatment_jump }

  // A climb among the left-out records looks like a jump without them.
  if study.put_back() is some(records)
      and not is_borne_out(treatment, records, study.cutoff, options) {
    return :smooth_treatment_change
  }

  none
}

// Says whether the records closest to the cutoff bear out the jump. Treatment has to change between
// the nearest scores. And where the treated share isn't level, its jump has to show again in a
// window of its own.
pub fn is_borne_out(treatment: Jump, records: [Record], cutoff: Cutoff, options: Options) -> Bool {
  claim if all_follow_rule(records, cutoff) { result }
  claim if is_treatment_unchanged(records, cutoff) { not result }

  tolerances = Tolerances.of(records, cutoff)
  nearest = NearestScores.of(records, cutoff, tolerances)
  if nearest.show_no_change() { return false }
  direction = 1.0.copysign(treatment.value)
  width = close_width(records, cutoff, tolerances, direction) else return true
  if not shows_jump(width, direction, nearest, records, cutoff, options) { return false }

  // A raised minimum can stretch that window over the whole climb, so it can't have the last word.
  if options.min_distinct_scores <= default_minimum { return true }
  usual = Options { ..options, min_distinct_scores: default_minimum }
  shows_jump(width, direction, nearest, records, cutoff, usual)
}

// Takes the closer look. The jump has to be the same way up, large enough and beyond chance. A
// window that can't be fitted shows nothing.
fn shows_jump(
  width: F64,
  direction: F64,
  nearest: NearestScores,
  records: [Record],
  cutoff: Cutoff,
  options: Options,
) -> Bool {
  close = treatment_jump_within(width, records, cutoff, options) else return false

  // Coarse scores can force even this window around a bend. If the correction then takes away most
  // of the lines' jump, what's left is no surer than the correction.
  size = direction * close.corrected
  is_large = size >= options.min_treatment_jump and size >= close.value.abs() / 2.0
  is_large and not (close.low <= 0.0 <= close.high) and not nearest.belie(close.corrected)
}

// Returns the treated share's jump in a window of this width, or none if that can't be fitted.
pub fn treatment_jump_within(
  width: F64,
  records: [Record],
  cutoff: Cutoff,
  options: Options,
) -> Jump? {
  treated = records.map(record => {
    Record { ..record, outcome: if record.is_treated { 1.0 } else { 0.0 } }
  })

  prove if are_clustered(records) { are_clustered(treated) }
  jump_if_any(treated, :yes_no, cutoff, Options { ..options, width })
}
