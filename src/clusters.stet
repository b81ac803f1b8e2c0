// Says which records belong together. A cluster's records may be related in any way, and different
// clusters are independent.

import ./design { Record }

pub type Clusters {
  // Each cluster's number, in the order of their first records.
  pub readonly names: List<Int>,
  // For each record, the position of its cluster in `names`.
  pub readonly places: List<Int>,
}

pub fn are_clustered(records: [Record]) -> Bool {
  records.all(record => record.cluster is not none)
}

// Returns none unless every record names its cluster.
pub fn Clusters.of(records: [Record]) -> Clusters? {
  if not are_clustered(records) { return none }
  Clusters.named(records.filter_map(record => record.cluster))
}

// Takes the number of each record's cluster.
pub fn Clusters.named(numbers: [Int]) -> Clusters {
  var seen = Map<Int, Bool>()
  places = numbers.map(number => seen.position_or_insert(number, true))
  Clusters { names: seen.keys(), places }
}
