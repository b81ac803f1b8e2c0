import ./design { Cutoff, Record }

test "the narrowest window and the chosen one hold ten records, or else the whole side" (
  drawn: List<(u8, i8)>,
  gap: u8,
) {
  // The first four make sure of the minimum, and the gap can leave them alone beside the cutoff.
  records = List.filled_by(4, i => Record { score: F64(i), outcome: 0.0, is_treated: true })
    + drawn.map(((score, outcome)) => {
      Record { score: F64(gap) + F64(score), outcome: F64(outcome), is_treated: true }
    })

  sample = Sample.new(:eligible, records, Cutoff { score: 0.0, rule: :at_or_above }, 4)
  for width in [narrowest_width(sample), choose_width(sample)] {
    expect records.count(record => record.score < width) >= min(10, records.size)
  }
}
