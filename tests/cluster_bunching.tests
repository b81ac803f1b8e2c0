// The check for bunching, in a study that has clusters.

import discontinuity { Cutoff, Record, check_bunching }
import ./studies { fifty, noisy_study, numbered, percent_of, shared_schools, unclustered, zero }

test "the check for bunching judges clusters of copies as one record for each" {
  single = numbered(noisy_study(each(0..5), 150))
  plain = check_bunching(unclustered(single), zero)
  found = check_bunching(single.repeat(30), zero)
  expect found.width.is_near(plain.width, 1e-9) and found.p_value.is_near(plain.p_value, 1e-9)
  expect found.eligible_density.is_near(30.0 * plain.eligible_density, 1e-6)
}

test "clusters that all have the same scores don't look bunched for agreeing" {
  cutoff = Cutoff { ..fifty, score: each(50.0, 50.3) }
  records =
    shared_schools(0.0).map(record => Record { ..record, score: record.score.powi(2) / 50.0 })
  expect check_bunching(records, cutoff) == check_bunching(unclustered(records), cutoff)
  expect not check_bunching(records, cutoff).is_suspicious
}

// Returns how many in 100 drawn studies look bunched. Half of the scores within `reach` below the
// cutoff have their sign flipped.
fn percent_flagged_in_schools(schools: Size, size: Size, is_score_shared: Bool, reach: F64) -> F64 {
  percent_of(500, rng => {
    var score = 0.0
    records = List.filled_by(schools * size, i => {
      if i % size == 0 or not is_score_shared {
        score = rng.normal()
        if -reach < score < 0.0 and rng.chance(0.5) { score = -score }
      }

      Record { score, outcome: 0.0, is_treated: score >= 0.0, cluster: i / size }
    })

    check_bunching(records, zero).is_suspicious
  })
}

test "gaming by whole schools is found" {
  set_time_limit(120s)
  expect percent_flagged_in_schools(1000, 10, true, 0.5) >= 90.0
}

test "gaming by pupils within a few large schools is found" {
  set_time_limit(120s)
  expect percent_flagged_in_schools(20, 500, false, 0.2) >= 90.0
}
