// Says which records belong together. A cluster's records may be related in any way, and different
// clusters are independent.

import ./design { Record }
import ./distinct { clusters_among }
import ./numbers { are_nil, norm }

pub type Clusters {
  // Each cluster's number, in the order of their first records.
  pub readonly names: List<Int>,
  // For each record, the position of its cluster in `names`.
  pub readonly places: List<Int>,
}

pub fn are_clustered(records: [Record]) -> Bool {
  records.all(record => record.cluster is not none)
}

// Returns none unless every record names its cluster.
pub fn Clusters.of(records: [Record]) -> Clusters? {
  claim (result is not none) == are_clustered(records)
  claim if result is some(found) { found.names.size == clusters_among(records) }

  if not are_clustered(records) { return none }
  Clusters.named(records.filter_map(record => record.cluster))
}

// Takes the number of each record's cluster.
pub fn Clusters.named(numbers: [Int]) -> Clusters {
  claim result.names.size == SpecSet.of(numbers).size()

  names = Set.of(numbers)
  places = numbers.map(number => names.position(number) else panic("each number is in the set"))
  Clusters { names: names.keys(), places }
}

// Takes a value for each record, and returns each cluster's total.
pub fn Clusters.totals(self, values: [F64]) -> List<F64> {
  require values.size == @places.size

  claim if are_nil(values) { are_nil(result) }

  var totals = List.filled(@names.size, 0.0)
  for i, value in values { totals[@places[i]] += value }
  totals
}

// Returns the variance of a weighted sum of the records' values, over what it would be if they were
// independent. It's 1 if each record is alone, and k if each has k copies. Where no residual shows
// how a cluster's records are related, they're taken to move as one.
pub fn Clusters.design_effect(self, weights: [F64], residuals: [F64]) -> F64 {
  var errors = List.filled_by(weights.size, i => weights[i] * residuals[i])
  if errors.all(error => error == 0.0) { errors = copy weights }
  (norm(@totals(errors)) / norm(errors)).powi(2)
}
