// Says which records belong together. A cluster's records may be related in any way, and different
// clusters are independent.

import ./design { Record }
import ./numbers { are_nil }

pub type Clusters {
  // Each cluster's number, in the order of their first records.
  pub readonly names: List<Int>,
  // For each record, the position of its cluster in `names`.
  pub readonly places: List<Int>,
}

pub fn are_clustered(records: [Record]) -> Bool {
  records.all(record => record.cluster is not none)
}

// Returns none unless every record names its cluster.
pub fn Clusters.of(records: [Record]) -> Clusters? {
  if not are_clustered(records) { return none }
  Clusters.named(records.filter_map(record => record.cluster))
}

// Takes the number of each record's cluster.
pub fn Clusters.named(numbers: [Int]) -> Clusters {
  var seen = Map<Int, Bool>()
  places = numbers.map(number => seen.position_or_insert(number, true))
  Clusters { names: seen.keys(), places }
}

// Takes a value for each record, and returns each cluster's total.
pub fn Clusters.totals(self, values: [F64]) -> List<F64> {
  require values.size == @places.size

  claim if are_nil(values) { are_nil(result) }

  var totals = List.filled(@names.size, 0.0)
  for i, value in values { totals[@places[i]] += value }
  totals
}
