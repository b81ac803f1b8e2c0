test "the closer look doesn't take a few records that all follow the rule for certainty" {
  records =
    List.filled_by(100, i => Record { score: F64(i) - 49.5, outcome: 7.0, is_treated: i >= 50 })
  close = treatment_jump_within(0.1, records, Cutoff { score: 0.0, rule: :above }, Options {})
  expect close is some(jump) and jump.value == 1.0 and jump.low < 0.0
}

test "the closer look doesn't take a few large clusters that all follow the rule for certainty" {
  records = List.filled_by(5000, i => {
    Record { score: F64(i / 50) - 49.5, outcome: 7.0, is_treated: i >= 2500, cluster: i / 50 }
  })

  close = treatment_jump_within(0.1, records, Cutoff { score: 0.0, rule: :above }, Options {})
  expect close is some(jump) and jump.value == 1.0 and jump.low < 0.0
}
