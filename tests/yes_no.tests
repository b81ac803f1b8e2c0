import discontinuity
import discontinuity { Jump, Options, Record, Trait, check_false_cutoffs, check_traits, estimate }
import random
import ./answers { findings_in, jump_of }
import ./studies { evenly_scored, fifty, one_if, whole_numbers, zero }

fn five_events() -> List<Record> { evenly_scored(i => one_if([5, 20, 40, 160, 190].has(i))) }

fn reaches(jump: Jump, margin: F64) -> Bool { jump.low <= -margin and jump.high >= margin }

test "five events in 200 records don't make a jump of zero certain" {
  found = estimate(five_events(), fifty)
  expect found.outcome_jump.value == 0.0 and reaches(found.outcome_jump, 0.03)
  expect found.effect is :estimated(size)
    and size.value == 0.0
    and size.low <= -0.03
    and size.high >= 0.03
  expect (found.treatment_jump.low, found.treatment_jump.high) == (1.0, 1.0)
}

test "a jump is uncertain even if nobody has the event, or everybody does" {
  outcome = each(0.0, 1.0)
  records = evenly_scored(_ => outcome)
  jump = estimate(records, fifty).outcome_jump
  expect jump.value == 0.0 and reaches(jump, 0.01)
  expect check_false_cutoffs(records, fifty)
    .all(check => check.finding is :passed(placebo) and reaches(placebo, 0.01))
}

test "a constant that isn't 0 or 1 has a jump of exactly zero" {
  jump = estimate(evenly_scored(_ => 0.3), fifty).outcome_jump
  expect (jump.value, jump.low, jump.high) == (0.0, 0.0, 0.0)
}

test "a rare yes/no trait passes, without certainty" {
  records = five_events()
  rare = Trait { name: "rare", values: records.map(record => record.outcome) }
  expect check_traits(records, [rare], fifty)[0].finding is :passed(jump) and reaches(jump, 0.03)
}

test "an outcome isn't yes/no if any value is something else, even on the other side" {
  records = evenly_scored(i => if i == 199 { 2.0 } else { 0.0 })
  options = Options { width: 10.0 }
  expect estimate(records, fifty, options).outcome_jump.high == 0.0
  expect check_false_cutoffs(records, fifty, options)[0].finding is :passed(jump)
    and jump.high == 0.0
}

test "a yes/no interval that's stretched across zero isn't significant" {
  records = whole_numbers(-10, 9).flat_map(score => List.filled_by(1000, i => {
    has_event = score >= 0.0 and F64(i) < 40.0 + 10.0 * score * score
    Record { score, outcome: one_if(has_event), is_treated: score >= 0.0 }
  }))

  jump = estimate(records, zero, Options { width: 10.0 }).outcome_jump
  expect jump.corrected > 3.0 * jump.standard_error and jump.low < 0.0
  expect jump.p_value >= 0.05
}

test "when everyone follows the rule, a yes/no effect has the jump's interval" {
  period = each(3, 40)
  found = estimate(evenly_scored(i => one_if(i % period == 0)), fifty)
  expect found.effect is :estimated(size)
    and size.low.is_near(found.outcome_jump.low, 1e-12)
    and size.high.is_near(found.outcome_jump.high, 1e-12)
}

test "a yes/no interval that's too short for a float to show is refused" {
  records = evenly_scored(i => one_if(i >= 100))
  expect estimate(records, fifty, Options { confidence: each(1e-16, 1e-300) }) fails :out_of_range
  expect estimate(records, fifty, Options { confidence: 1e-9 }).outcome_jump.low < 1.0
}

type Percent = u8 where 1 <= it <= 99

// What decides the outcome, apart from a few exceptions.
type Pattern = nobody | everybody | the_treated | the_untreated | the_eligible

test "no yes/no interval has zero length, and each p-value goes with its interval" (
  pattern: Pattern,
  exceptions: List<u8>,
  rule_breakers: List<u8>,
  percent: Percent,
) {
  records = List.filled_by(256, i => {
    is_treated = (i >= 128) != rule_breakers.has(u8(i))
    is_usual = match pattern {
      :nobody => false
      :everybody => true
      :the_treated => is_treated
      :the_untreated => not is_treated
      :the_eligible => i >= 128
    }

    Record { score: F64(i - 78), outcome: one_if(is_usual != exceptions.has(u8(i))), is_treated }
  })

  options = Options { confidence: F64(percent) / 100.0 }
  column = Trait { name: "same", values: records.map(record => record.outcome) }
  report = discontinuity.analyze(records, fifty, [column], options)
  for jump in [report.estimate.outcome_jump] + findings_in(report).map(each => jump_of(each)) {
    expect jump.low < jump.high
    expect (jump.p_value < 1.0 - options.confidence) == not (jump.low <= 0.0 <= jump.high)
  }

  if report.estimate.effect is :estimated(size) { expect size.low < size.high }
}

// Made-up studies, with scores that are uniform from 0 to 100.
data Population {
  count: Size,
  // The chance of the event at the cutoff, without and with the treatment.
  rates: (F64, F64),
  // The chance of treatment below the cutoff, and from it up.
  treated: (F64, F64) = (0.0, 1.0),
  // The chance of the event falls by this share for each point away from the cutoff.
  decay: F64 = 0.0,
}

fn Population.draw(self, edit rng: random.Rng) -> List<Record> {
  List.filled_by(@count, _ => {
    score = 100.0 * rng.float()
    is_treated = rng.chance(if score >= 50.0 { @treated.1 } else { @treated.0 })
    rate = if is_treated { @rates.1 } else { @rates.0 }
    has_event = rng.chance(rate * (-@decay * (score - 50.0).abs()).exp())
    Record { score, outcome: one_if(has_event), is_treated }
  })
}

// Expects the intervals of 500 studies to hold the truth at most 2 in 100 less often than they say,
// and returns the median length of the jump's.
fn expect_honest(population: Population, confidence: discontinuity.Confidence = 0.95) -> F64 {
  effect = population.rates.1 - population.rates.0
  jump = effect * (population.treated.1 - population.treated.0)
  var rng = random.new(2027)
  studies =
    List.filled_by(500, _ => estimate(population.draw(edit rng), fifty, Options { confidence }))
  jumps = studies.map(found => found.outcome_jump)
  sizes = studies.filter_map(found => if found.effect is :estimated(size) { size } else { none })
  least = confidence - 0.02
  expect F64(jumps.count(each => each.low <= jump <= each.high)) >= least * 500.0
  expect sizes.size >= 450
  expect F64(sizes.count(each => each.low <= effect <= each.high)) >= least * F64(sizes.size)
  jumps.map(each => each.high - each.low).sorted()[250]
}

test "yes/no intervals hold the truth, and are short enough to be useful" {
  set_time_limit(120s)
  (count, below, above, longest) = each(
    (1000, 0.05, 0.01, 0.40),
    (1000, 0.03, 0.0, 0.30),
    (1000, 0.9, 0.98, 0.55),
    (5000, 0.02, 0.005, 0.11),
    (1000, 0.4, 0.5, 0.84),
  )

  expect expect_honest(Population { count, rates: (below, above) }) <= longest
}

test "yes/no intervals hold the truth at any rate and confidence, even in a small study" {
  set_time_limit(120s)
  rates = each((0.005, 0.0), (0.1, 0.0), (0.03, 1.0), (0.99, 0.7))
  _ = expect_honest(Population { count: each(60, 400), rates }, each(0.8, 0.99))
}

test "yes/no intervals hold the truth when events are commonest at the cutoff" {
  set_time_limit(120s)
  _ = expect_honest(Population { count: 1000, rates: (each(0.05, 0.2), 0.0), decay: 0.1 })
}

// Where the treatment nearly settles the outcome, it's the exceptions that are rare.
test "a yes/no effect's interval holds the truth when not everyone follows the rule" {
  set_time_limit(120s)
  rates = each((0.0, 0.05), (0.0, 0.97), (0.98, 0.01))
  _ = expect_honest(Population { count: 1500, rates, treated: (0.05, 0.75) })
}
