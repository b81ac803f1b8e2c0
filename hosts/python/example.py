"""Uses the package from Python."""

import random

from stet_discontinuity import Cutoff, Options, Record, Rule, Side, WarningKind, analyze, estimate

random.seed(1)
scores = [random.uniform(0, 100) for _ in range(5000)]
records = [
    Record(score=score, outcome=0.3 * score + 5 * (score >= 70) + random.gauss(0, 1), is_treated=score >= 70)
    for score in scores
]

report = analyze(records, Cutoff(score=70, rule=Rule.at_or_above), options=Options(confidence=0.99))
print(report)

jump = report.estimate.outcome_jump
assert jump.low < 5 < jump.high and jump.high - jump.low < 2
assert not report.estimate.warnings

# Those nearest the cutoff may have been nudged. Only the check for bunching still sees them.
without = analyze(records, Cutoff(score=70, rule=Rule.at_or_above), options=Options(leave_out_within=1))
assert without.estimate.left_out_count == sum(abs(score - 70) <= 1 for score in scores)
assert without.bunching.p_value == report.bunching.p_value

# Below the cutoff, almost nobody has this cost.
costs = [
    Record(score=score, outcome=random.expovariate(0.001) if score >= 70 or i < 3 else 0, is_treated=score >= 70)
    for i, score in enumerate(scores)
]

warnings = estimate(costs, Cutoff(score=70, rule=Rule.at_or_above)).warnings
assert [(warning.kind, warning.side) for warning in warnings] == [(WarningKind.few_outcomes, Side.ineligible)]

# Here a whole school has one score, and its 20 pupils share a shock.
schools = [(random.uniform(0, 100), random.gauss(0, 1)) for _ in range(200)]
pupils = [
    Record(score=score, outcome=shock + 5 * (score >= 70) + random.gauss(0, 1), is_treated=score >= 70, cluster=school)
    for school, (score, shock) in enumerate(schools)
    for _ in range(20)
]

found = estimate(pupils, Cutoff(score=70, rule=Rule.at_or_above))
assert found.eligible_line.record_count == 20 * found.eligible_line.cluster_count
assert found.outcome_jump.low < 5 < found.outcome_jump.high
assert report.estimate.eligible_line.cluster_count is None
