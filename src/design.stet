// What the user supplies: the records, and the rule that divides them into two sides.

import ./clusters { are_clustered }
import ./distinct { how_far }

// One person, shop or other unit.
pub data Record {
  score: F64,
  outcome: F64,
  // Whether it really got the treatment, whatever the rule says.
  is_treated: Bool,
  // Any number that it shares with the records that it may be related to, such as its school's.
  // Either all of a study's records have one, or none does.
  cluster: Int? = none,
}

// Which scores the treatment is meant for. It decides the side of a score exactly at the cutoff.
pub type Rule = above | at_or_above | below | at_or_below

// The rule has no default, since a wrong guess would silently misplace the nearest records.
pub data Cutoff { score: F64, rule: Rule }

// The eligible side is the one where the rule applies.
pub type Side = ineligible | eligible

// Returns the side that a score is on.
export fn Cutoff.side_of(self, score: F64) -> Side {
  claim if score == @score {
    (result == :eligible) == (@rule is :at_or_above | :at_or_below)
  }

  claim if score > @score { (result == :eligible) == (@rule is :above | :at_or_above) }
  claim if score < @score { (result == :eligible) == (@rule is :below | :at_or_below) }

  is_eligible = match @rule {
    :above => score > @score
    :at_or_above => score >= @score
    :below => score < @score
    :at_or_below => score <= @score
  }

  if is_eligible { :eligible } else { :ineligible }
}

// Returns the side that has the higher scores.
pub fn Cutoff.side_above(self) -> Side {
  if @rule is :above | :at_or_above { :eligible } else { :ineligible }
}

pub fn records_on(side: Side, records: [Record], cutoff: Cutoff) -> List<Record> {
  claim if are_clustered(records) { are_clustered(result) }

  records.filter(record => cutoff.side_of(record.score) == side)
}

pub fn distance(record: Record, cutoff: Cutoff) -> F64 { (record.score - cutoff.score).abs() }

pub fn distances_on(side: Side, records: [Record], cutoff: Cutoff) -> List<F64> {
  claim identical(result, records_on(side, records, cutoff).map(record => how_far(record, cutoff)))

  records.filter_map(record => {
    if cutoff.side_of(record.score) == side { distance(record, cutoff) } else { none }
  })
}

// Says that those who are eligible are treated, and nobody else is.
pub spec fn all_follow_rule(records: [Record], cutoff: Cutoff) -> Bool {
  every record in records {
    record.is_treated == (cutoff.side_of(record.score) == :eligible)
  }
}

// Why there's no answer.
pub type Problem =
  // A NaN or an infinity was given. These hold the record's index or the trait's name.
  | cutoff_not_finite
  | score_not_finite(Int)
  | outcome_not_finite(Int)
  | trait_not_finite(Text)
  // The trait with this name doesn't have one value for each record.
  | trait_size_differs(Text)
  | too_few_scores(Shortage)
  // The scores in a window are distinct, but too nearly equal to fix a curve.
  | scores_too_clustered(Side)
  // The numbers are so large, or so near zero, that the answer doesn't fit in a float.
  | out_of_range
  // The record at this index is the first that names no cluster, though others do.
  | cluster_missing(Int)
  | too_few_clusters(Shortage)

// A side has fewer distinct scores, or clusters, than a window has to hold.
pub data Shortage { side: Side, found: Int, needed: Int }

Problem is Shown {
  fn text(self) -> Text {
    match self {
      :cutoff_not_finite => "a cutoff isn't a finite number"
      :score_not_finite(index) => "the score at index {index} isn't a finite number"
      :outcome_not_finite(index) => "the outcome at index {index} isn't a finite number"
      :trait_not_finite(name) => "a value of the trait {name} isn't a finite number"
      :trait_size_differs(name) => "the trait {name} doesn't have one value for each record"
      :too_few_scores(Shortage { side, found, needed }) =>
        "the {side.name} side has {found.with_noun("distinct score", "distinct scores")}, and "
          + "min_distinct_scores is {needed}"
      :scores_too_clustered(side) => "the scores on the {side.name} side are too tightly clustered to fit a line with an interval"
      :out_of_range => "the numbers are too large or too small to work with, so rescale them"
      :cluster_missing(index) => "the record at index {index} names no cluster, though others do"
      :too_few_clusters(Shortage { side, found, needed }) => "the {side.name} side has {found.with_noun("cluster", "clusters")}, and a window needs {needed}"
    }
  }
}

// Every call begins with this. It's given all of the records, even those that will be left out.
pub fn check_records(records: [Record], cutoff: Cutoff) fails Problem {
  check_finite(records, cutoff)
  check_clusters_named(records)
}

// Refuses a NaN or an infinity, since dropping its record in silence could bias the answer.
fn check_finite(records: [Record], cutoff: Cutoff) fails Problem {
  claim succeeds
    == (cutoff.score.is_finite()
      and records.all(record => record.score.is_finite() and record.outcome.is_finite()))

  if not cutoff.score.is_finite() { fail :cutoff_not_finite }
  if records.find_where(record => not record.score.is_finite()) is some(index) {
    fail :score_not_finite(index)
  }

  if records.find_where(record => not record.outcome.is_finite()) is some(index) {
    fail :outcome_not_finite(index)
  }
}

// Refuses a study in which only some records name a cluster, since the rest could belong to any.
fn check_clusters_named(records: [Record]) fails Problem {
  claim succeeds
    == (records.all(record => record.cluster is none)
      or records.all(record => record.cluster is not none))

  if records.all(record => record.cluster is none) { return }
  if records.find_where(record => record.cluster is none) is some(index) {
    fail :cluster_missing(index)
  }
}
