// What the user supplies: the records, and the rule that divides them into two sides.

// One person, shop or other unit.
pub data Record {
  score: F64,
  outcome: F64,
  // Whether it really got the treatment, whatever the rule says.
  is_treated: Bool,
}

// Which scores the treatment is meant for. It decides the side of a score exactly at the cutoff.
pub type Rule = above | at_or_above | below | at_or_below

// The rule has no default, since a wrong guess would silently misplace the nearest records.
pub data Cutoff { score: F64, rule: Rule }

// The eligible side is the one where the rule applies.
pub type Side = ineligible | eligible

// Returns the side that a score is on.
export fn Cutoff.side_of(self, score: F64) -> Side {
  claim if score == @score {
    (result == :eligible) == (@rule is :at_or_above | :at_or_below)
  }

  claim if score > @score { (result == :eligible) == (@rule is :above | :at_or_above) }
  claim if score < @score { (result == :eligible) == (@rule is :below | :at_or_below) }

  is_eligible = match @rule {
    :above => score > @score
    :at_or_above => score >= @score
    :below => score < @score
    :at_or_below => score <= @score
  }

  if is_eligible { :eligible } else { :ineligible }
}

pub fn records_on(side: Side, records: [Record], cutoff: Cutoff) -> List<Record> {
  records.filter(record => cutoff.side_of(record.score) == side)
}
