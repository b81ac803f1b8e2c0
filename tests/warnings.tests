import discontinuity { Record, analyze }
import ./studies { evenly_scored, fifty, one_if }

fn five_costs(cost: F64) -> List<Record> {
  evenly_scored(i => cost * one_if([5, 20, 40, 160, 190].has(i)))
}

test "a cost that five of 200 people have is warned of on both sides, and its checks still pass" {
  text = "{analyze(five_costs(1200.0), fifty)}"
  lines = text.lines()
  expect lines[0] == "Effect of treatment: 0 (0 to 0)"
  expect lines[5..8] == [
    "Warning: intervals may be too narrow, since few outcomes in the ineligible window differ from the rest",
    "Warning: intervals may be too narrow, since few outcomes in the eligible window differ from the rest",
    "Checks: passed",
  ]
}
