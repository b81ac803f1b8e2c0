# discontinuity
When a scholarship or a discount goes to everyone past some score, those just either side of the cutoff make a natural experiment. This Stet package estimates the jump in their outcome (a regression discontinuity). It chooses the window from the data, gives an interval that can allow for clusters, and checks for signs that the scores were gamed.

## Using it
Add it to a project with `stet add PATH/TO/THIS/FOLDER stats/discontinuity`.

```stet
import random
import stats/discontinuity { Cutoff, Record, Trait }

fn main() {
  // Made-up data, in which the treatment adds 5 to the outcome.
  var rng = random.new(1)
  records = List.filled_by(5000, _ => {
    score = 100.0 * rng.float()
    is_treated = rng.chance(if score >= 70.0 { 0.9 } else { 0.1 })
    outcome = 0.3 * score + (if is_treated { 5.0 } else { 0.0 }) + rng.normal()
    Record { score, outcome, is_treated }
  })

  age = Trait { name: "age", values: records.map(_ => 18.0 + rng.normal()) }
  report = discontinuity.analyze(records, Cutoff { score: 70.0, rule: :at_or_above }, [age])
  Console.print("{report}")

  if not report.estimate.warnings.is_empty() { Console.print("The intervals may not hold.") }
  match report.estimate.effect {
    :estimated(size) => Console.print("It adds {size.low.to_fixed(1)} to {size.high.to_fixed(1)}.")
    :withheld(_) => Console.print("The rule makes no clear jump in who's treated.")
  }
}
```
```text
Effect of treatment: 4.854 (4.457 to 5.202)
Jump in outcome: 4.224 (3.851 to 4.819)
Jump in treated share: 0.8702 (0.8241 to 0.9713)
Ineligible window: width 24.83, 1235 records, 1235 distinct scores
Eligible window: width 9.538, 468 records, 468 distinct scores
Checks: passed
  Bunching: passed, density 51.3 ineligible and 59.24 eligible, p = 0.306
  False cutoff at 34.644: passed, jump 0.2676 (-0.4062 to 1.137), p = 0.350
  False cutoff at 84.9333: passed, jump -0.373 (-1.308 to 0.466), p = 0.348
  Trait age: passed, jump -0.1109 (-0.575 to 0.1238), p = 0.204
It adds 4.5 to 5.2.
```

demo/main.stet compares an honest exam with a gamed one. Build it with `stet build demo/main.stet -o tmp/demo`, and run tmp/demo. For Python, build a wheel with `stet build --lib python discontinuity.stet -o dist/python`, and start from hosts/python/example.py.

| Call | What it returns |
|-|-|
| `analyze(records, cutoff, traits, options)` | All of the below. Its `verdict()` on the checks is `:passed`, `:suspicious`, or `:incomplete` if one couldn't be run. |
| `estimate(records, cutoff, options)` | Each side's line and window, the jumps in the outcome and in the treated share, the effect, which is their ratio, and any warnings. |
| `check_bunching(records, cutoff, options)` | Whether scores are denser on one side of the cutoff. |
| `check_false_cutoffs(records, cutoff, options)` | Whether the outcome also jumps where no rule applies. |
| `check_traits(records, traits, cutoff, options)` | Whether something that the treatment can't have changed jumps too. A trait has a value, or none, for each record. |

**The verdict covers only the checks that you asked for.** With an empty list of `false_cutoffs`, none is tried, and the verdict can still be `:passed`. The same goes for traits. With neither, it rests on the check for bunching alone.

A cutoff's rule says who is eligible: `:above`, `:at_or_above`, `:below` or `:at_or_below`. Every jump is the eligible side less the other. A call fails with a `Problem` that says why if it's given a NaN or an infinity, or if a side has too few scores or clusters to fit. You can leave out `options`, and `analyze`'s `traits`.

**Record a yes/no outcome or trait as 0 or 1.** It then gets intervals that stay honest when events are rare or nearly universal. Only 0 and 1 are recognized, so recode 1 and 2, or 0 and 100, first. A single other value, such as -1 for unknown, makes it an ordinary number, whose intervals are too narrow for rare events.

| Option | Default | What it sets |
|-|-|-|
| `confidence` | 0.95 | The level of the intervals. Each of the three checks raises a false alarm about `1 - confidence` of the time, however many cutoffs or traits it tries. |
| `min_distinct_scores` | 5 | How many each side's window must hold, from 4 up. |
| `min_treatment_jump` | 0.05 | The effect is withheld if the treated share jumps by less, or if that jump's interval includes zero. It's also withheld if the jump could be a smooth change, or isn't there at the nearest scores. |
| `width` | from the data | A fixed reach for the lines' window on each side. It's widened only if it holds too few scores or clusters. A vast one weighs all of the records alike. |
| `false_cutoffs` | the middle of each side | The scores at which to try false cutoffs. An empty list turns that check off. |
| `leave_out_within` | none | A distance, from 0 up. The records that are at most that far from the cutoff are left out of everything but the check for bunching. |

## Leaving out the nearest scores
If scores are bunched, those nearest the cutoff may have been nudged. Give `leave_out_within` to redo the study without them. Don't drop them by hand, since that spoils the check for bunching, which can then flag an honest study or pass a gamed one.

```stet
import random
import stats/discontinuity { Cutoff, Options, Record }

fn main() {
  // The treatment adds 5. The abler of those who fell short by under 2 were nudged past the cutoff.
  var rng = random.new(1)
  records = List.filled_by(5000, _ => {
    (mark, ability) = (100.0 * rng.float(), rng.normal())
    score = if 48.0 < mark < 50.0 and ability > 0.0 { mark + 2.0 } else { mark }
    is_treated = score >= 50.0
    outcome = 0.3 * mark + ability + if is_treated { 5.0 } else { 0.0 }
    Record { score, outcome, is_treated }
  })

  options = Options { width: 20.0, leave_out_within: 2.0 }
  report = discontinuity.analyze(records, Cutoff { score: 50.0, rule: :at_or_above }, [], options)
  Console.print("{report}")
}
```
```text
Effect of treatment: 5.012 (4.554 to 5.465)
Jump in outcome: 5.012 (4.554 to 5.465)
Jump in treated share: 1 (1 to 1)
Ineligible window: width 20, 872 records, 872 distinct scores
Eligible window: width 20, 855 records, 855 distinct scores
Left out: 208 records within 2 of the cutoff
Checks: suspicious
  Bunching: suspicious, density 24.67 ineligible and 84.26 eligible, p < 0.001
  False cutoff at 22.9285: passed, jump -0.009219 (-0.2701 to 0.3121), p = 0.887
  False cutoff at 75.9572: passed, jump 0.2019 (-0.08663 to 0.477), p = 0.174
```

- **It lengthens intervals, greatly if the distance is much of the window,** since the lines have to reach across the hole to the cutoff. In a study like this one, a distance of 2 makes them nearly twice as long, 5 makes them 4 times as long, and 10 makes them 17 times. A chosen width doesn't allow for the hole, so it can do worse than a wide one that you give.
- **The records go on both sides,** along with any that are further only by rounding. A distance of 0 leaves out those at the cutoff. The estimate has their `left_out_count`, and your distance as `left_out_within`.
- **The estimate, the false cutoffs and the traits are what you'd get by dropping them yourself,** and so is whether an outcome is yes/no. Widths are still measured from the cutoff, and nothing more is left out around a false one.
- **The one exception is a smooth climb in treatment,** which looks like a jump once its middle is gone. So the look for a climb is taken again with the left-out records, apart from any at the cutoff itself, and can withhold the effect. It doesn't read their outcomes.
- **Give all of your data as usual.** A trait has a value for every record. Bad data is refused even in a record that's left out, and an index counts every record.

## Clusters
If records aren't independent, as when a grant goes to a whole school or pupils share a teacher, give each one its `cluster`, which is any whole number. A cluster's records may be related in any way, and different clusters are taken to be independent. Its records needn't be adjacent or share a score, and may lie on both sides of the cutoff.

```stet
import random
import stats/discontinuity { Cutoff, Record }

fn main() {
  // Each of 150 schools has one score, and a shock that its 30 pupils share. The grant adds 5.
  var rng = random.new(1), records = List<Record>()
  for school in 0..150 {
    (score, shock) = (100.0 * rng.float(), rng.normal())
    is_treated = score >= 50.0
    for _ in 0..30 {
      outcome = 0.3 * score + (if is_treated { 5.0 } else { 0.0 }) + shock + rng.normal()
      records.push(Record { score, outcome, is_treated, cluster: school })
    }
  }

  report = discontinuity.analyze(records, Cutoff { score: 50.0, rule: :at_or_above })
  Console.print("{report}")
  if report.estimate.eligible_line.cluster_count is some(count) {
    Console.print("The eligible line rests on {count} schools.")
  }
}
```
```text
Effect of treatment: 5.438 (3.263 to 7.605)
Jump in outcome: 5.438 (3.263 to 7.605)
Jump in treated share: 1 (1 to 1)
Ineligible window: width 16.44, 690 records, 23 distinct scores, 23 clusters
Eligible window: width 14.23, 660 records, 22 distinct scores, 22 clusters
Checks: passed
  Bunching: passed, density 18.1 ineligible and 50.84 eligible, p = 0.124
  False cutoff at 23.9444: passed, jump 0.8665 (-4.216 to 6.128), p = 0.614
  False cutoff at 70.2113: passed, jump -0.3566 (-2.508 to 2.351), p = 0.937
The eligible line rests on 22 schools.
```

- **Name a cluster for every record, or for none.** Otherwise each call fails with `:cluster_missing`, and the index of the first record that has none.
- **Every window holds at least 4 clusters on each side,** and is widened if need be, even if you gave its `width`. A side with fewer fails with `:too_few_clusters`, unless either side has too few scores. A false cutoff or a trait with fewer is untested.
- **In a given window the lines don't change,** so a large cluster weighs more than a small one. Every interval and p-value allows for the clusters, as do a chosen width, the check for bunching and the decision to withhold an effect.
- **Copies add no certainty.** With a given `width`, copying every record the same number of times within its cluster changes no jump's interval, though a yes/no outcome's or trait's may change. If each record has a cluster of its own, the numbers are those that you'd get without clusters.

## Warnings
Some studies can't show how wide their intervals should be. The estimate's `warnings` then list each reason's `kind` and `side`, even if the effect is withheld, and a report prints a line for each. The ineligible side's come first, and within a side they're in the order below. A warning changes no number, no check and no verdict, so **look at the warnings as well as the verdict.** False cutoffs and traits get none.

**Many warned studies are sound.** A warning says that the interval can't be vouched for, and not that it's wrong. With a rare cost and 3,000 records, nearly every study is warned, yet 9 intervals of 10 hold the truth. With ten whole scores on a side, nearly every study is warned too, yet if the outcome is straight, 95 of 100 hold it.

**`:few_outcomes`** means that more than half of the records in a side's window have exactly the same outcome, and fewer than 10 have any other, as with a cost that few people have. The noise is measured from those few, so the intervals may be far too narrow, or have no length at all. With clusters, it's fewer than 10 clusters that have a record there with any other outcome. A yes/no outcome gets this warning only if two records in the window share a cluster.
- Get more records, if you can. If the outcome is about straight, a larger `width` takes in more of those that you have.
- Or study whether there was any cost at all, as 0 or 1. Those intervals allow for rare events among independent records.

**`:few_scores`** means that a side's window holds exactly `min_distinct_scores` distinct scores, whether its width was chosen or given. The minimum may have kept the window wider than the outcome's curve allows. The intervals may then miss, and more records make that likelier.
- Use finer scores, such as the marks before they were rounded.
- Or plot the mean outcome at each score in the window. If those means bend sharply, don't rely on the interval.
- Don't raise `width` to be rid of this warning. That hides it, and makes any bias worse.

**`:few_clusters`** means that a side's window holds fewer than 10 clusters. The noise is measured from how those few differ, so the intervals may miss, above all if the clusters are unlike in size or in noise.
- Get more clusters, if you can. More records in the same ones don't help.
- If the outcome is about straight, a larger `width` may take in more of those that you have.

## How it works
- **Lines** are fitted by least squares, with weights that fall to zero at the window's edge. Each side chooses its own width to minimize the estimated squared bias plus variance, after Calonico, Cattaneo and Titiunik (2014).
- **A tie-breaker doesn't make scores distinct.** If a side's scores lie in clumps, and the widest clump is under a hundredth of the narrowest gap between clumps, each clump counts as one score. So whole marks with lottery numbers added, or summed in 32-bit floats, get about the report that they would without. Whatever this page says of rounding goes for such ties too. The exact score still decides a record's side, though the check for bunching counts all of a mark that the cutoff splits on one side, or its parts would look like a step.
- **A jump's interval** is built around a quadratic in the same window, which corrects for the lines' bias. So the estimate is seldom in the middle, and the interval is stretched to reach it if need be. It uses HC3 standard errors and Student's distribution. The effect's interval is Fieller's.
- **A yes/no outcome's standard error** is never less than its rate in the window implies, counting two more records with the event and two more without. So its intervals err on the wide side, and have some length even if nobody has the event. Its p-value is under `1 - confidence` just when its interval excludes zero.
- **A smooth climb in treatment** can look like a jump in the outcome's window, which is where the treated share's reported jump is measured. So the share near the cutoff is compared with the share further out. If they differ, the window is narrowed until the share is about level, and the jump has to show there too. If you raise `min_distinct_scores`, it has to show with the default as well, since a wide window can span the whole climb. If it doesn't, the effect is withheld as `:smooth_treatment_change`.
- **If treatment really starts a score or two from your cutoff,** a curve through that step overshoots, and can make a jump of either sign. So the nearest score on each side is compared too. The effect is withheld if each has 30 records or more, not all in one cluster, and they're all treated or none is. It's also withheld if their shares clearly differ by less than half of the narrowed window's jump. The reason is `:smooth_treatment_change` here too, so **if you get that for a firm rule, check your cutoff.**
- **Bunching** compares local lines through the density of scores, after McCrary (2008). Lines that span a peak or a valley would miss each other, so its window is narrowed for as long as the density clearly bends within four times its width. It allows for scores on an even grid, such as whole numbers, and fits quadratics if a side's scores force a wider window than it would choose. A place on the grid that nobody has is a hole, so don't drop the records at the cutoff yourself, but use `leave_out_within`.
- **A false cutoff** uses only the records on its side of the real one.
- **With clusters, an interval** comes from how far the jump moves when each cluster is left out in turn (the CR3 jackknife). A cluster is left out of both sides at once, so what its records have in common cancels. The degrees of freedom count clusters too, and fall if a few of them carry most of the weight.
- **The other steps use a design effect,** which is how many of the clustered records it takes to be worth an independent one, as measured in the window at hand. It scales the noise that a chosen width is balanced against, a yes/no outcome's least noise, the evidence for a climb, and both the noise and the width of the check for bunching. In all but the first it's at least 1, so a yes/no outcome keeps the least noise of independent records. Toward a chosen window's 10 records, those that share both a cluster and a score count as one.

## Limits
- **There's one level of clusters, and records that name none are taken to be independent.** For classes within schools, give the school. Clusters that cross, such as school and year, aren't allowed for.
- With few clusters, or one that dwarfs the rest, intervals are often very wide. With 20 schools that each have one score, they're about nine times as long as the outcome's standard deviation. A window can hold 10 clusters, and so get no warning, though one or two of them carry it.
- **The check for bunching can't see gaming by just a few clusters,** since one cluster's scores may be related in any way. At 0.95 it takes at least 4 that agree, and at 0.99 it takes 7, so with fewer it passes whatever the scores are. Gaming that was always found in 5 equal schools was found in 58 of 100 studies of 4.
- If no record in a window has a yes/no event, or all do, nothing shows how a cluster's records are related. They're then taken to move as one, so the interval is about as wide as with one record for each cluster that has one score.
- If clusters of very different sizes are treated whole, chance looks like a climb more often. With 1,000 schools of 5 to 100 pupils, that cost a real jump its effect in 4 of 100 studies, against under 1 with equal schools.
- With about 50 records on a side, intervals are wider than they need be.
- **With coarse scores, intervals can be far too narrow,** since `min_distinct_scores` forces the window wider than the curve allows. That happens at the default too, with about ten scores on a side and a strong curve. You're warned only if the window holds just the minimum. One that's too wide for another reason gets no warning, as when you give a large `width`, or when it has to reach further for its 10 records. With 100 records over 100 whole scores and a strong curve, about 14 of 100 studies miss with no warning.
- **Scores can't show whether a tiny difference is real.** A tie-breaker that spans a hundredth of the gap between marks, or more, is taken to be real. Intervals can then be vast, with no warning, and the marks look bunched. The same goes if a stray score lies so near a mark that it makes such a narrow gap, or if a side has fewer than five ties. Scale the tie-breaker down, or round it off. The other way round, real scores in clumps that tight count as one for each clump, and may be refused as too few.
- With records left out, a chosen width can make intervals 80 times as long as a given one does.
- Intervals can also be too narrow if the outcome wiggles near the cutoff and the scores reach many times further. Leave out the far records, or give a `width`.
- **An outcome that's nearly always one value,** such as a cost that few have, gets intervals that are too narrow unless it's 0 or 1. With 300 records and a rate of 3% or less, they hold the truth in about 2 studies of 3. You're warned only if the usual values are exactly equal. If everyone has some small cost of their own and a few have a large one, the intervals miss as often, with no warning.
- The intervals of false cutoffs and traits have those limits too, and are never warned of.
- **No data can tell a jump from a climb that's steeper than its scores can show,** and such a climb may be given an effect. That's one that is over within about three distinct scores, or that too few records fall on. A climb from 12% to 88% needs about 15 records on it, and one that's half as high needs several hundred.
- A cutoff that's wrong by a score or two can still get an effect if the nearest scores have under 10 records each, as a stray score between whole ones does, or one's are all in one cluster. With 500 records on 61 whole scores, one that's too high by 1 gets an effect in 17 of 100 studies.
- **A bell-shaped treated share,** which rises and falls again near the cutoff with no jump, can be given an effect more often than the confidence allows. One such share got an effect in 9 of 100 studies of 1,000 records, and in 15 of 100 with a `width` of 50. There's no warning of that.
- A real jump is withheld more often if the treated share also climbs steeply beside it, since only the nearest records can tell the two apart. With 5,000 records, a jump of 0.4 in the middle of a steep climb of 0.6 gives its effect about three times in four. And a firm rule looks like a climb if several of the very nearest records break it, even if you leave them out, unless they're exactly at the cutoff.
- In a small study, a firm rule that stops further out can lose its effect as a smooth change. Dropping the records past that point brings it back.
- The treated share's own interval isn't widened as a yes/no outcome's is, so it's too narrow when only a handful of records break the rule, and there's no warning of that. From 2% to 98% with 1,000 records, it holds the truth in about 3 studies of 4. It doesn't allow for a steep climb either, so don't quote it when the effect is withheld for that.
- **No data can tell every narrow peak of scores from gaming.** The check for bunching follows a peak only as far as its records show the bend, and never closer than five scores on a side. Of 100 honest studies, these look bunched:

  | Scores | Records | False alarms |
  |-|-|-|
  | Even, or a plain bell | 2,000 | 5 to 7 |
  | A bell of whole marks with long tails | 5,000 to 200,000 | 5 to 7 |
  | Two humps, with the cutoff between them | 20,000 | 4 |
  | A wide bell, and beside the cutoff a peak of 600 that's a twentieth as wide | 2,000 | 8 |
  | The same, with a peak of 300 that's a fortieth as wide | 2,000 | 20 |
  | The same, with a peak of 40 that's a four-hundredth as wide | 2,000 | 65 |
  | Whole marks, with a peak of 600 whose deviation is just 3 marks | 2,000 | 27 |

  If a fifth of those within 2 below the cutoff are nudged over it, in a bell of 5,000 with a deviation of 12, that's found in nearly every study of whole scores, and in 96 of 100 with fine ones. Gaming that lands well past the cutoff can pass for a bend, and is missed more often.
- Scores can look bunched without any gaming if they heap at round numbers or lie on an uneven grid, or if a very large study has only a dozen or so distinct ones. A few records off the grid do no harm, but a tenth of a large study does. With under about 20 records on a side, in a steep tail, up to one honest study in four looks bunched.
- Scores that are ratios of small counts lie on an uneven grid, and can look bunched.
- With three checks at 0.95, about one honest study in seven has a `:suspicious` verdict. And a check that passes doesn't show that nobody gamed the rule.

## What's proved
These hold for every input on which a call gives an answer. Most are in proved.stet. `analyze` is proved to give just what the four separate calls do, and to answer whenever they all do, so each promise holds for it too. If you leave records out, a window holds only those that are kept, and they alone decide whether an outcome is yes/no.

**No proof says that an interval or a p-value is right.** That's only tested, as the last section says.

**Sides**
- A side's line and window are the same to the last bit, whatever the records on the other side are, and whatever clusters they name.
- A score exactly at the cutoff is on the side that the rule names.
- At a given false cutoff, the gap between the lines is the same to the last bit, whatever the records across the real cutoff are. So is its interval, unless those records change whether the outcome is yes/no. One that's at the real cutoff is always untested.

**Windows**
- A line's `record_count` and `distinct_scores` are the true counts for its side and its width, and the second is at least the minimum. Scores that differ only by rounding or a tie-breaker count as one, as src/distinct.stet defines. Finding a tie-breaker is only tested, and so is that enough rounding is allowed for.
- Every other window holds the minimum too: each false cutoff's and trait's, the check for bunching's, and the closer look that tells a jump in treatment from a climb. If your minimum is over 5, that look is also taken with 5, which can only withhold the effect.
- A line has a `cluster_count` exactly when the records name clusters. It's then the true count for its side and its width, and at least 4. Every other window holds 4 too. That a refusal for too few has the right side and count is only tested.
- Each side works out a narrowest width, and never chooses less. That this width takes in 10 records, or else the whole side, and counts copies once, is only tested.

Those counts are of what lies inside a window, however little it weighs. A record that's on the edge but for rounding is outside. It's only tested that a line uses the width that was given or chosen, and that `Bunching.width` is right. So is that a window is widened only if it holds too little, and no further for a hole beside the cutoff.

**The effect**
- If everyone follows the rule, the treated share jumps by exactly 1 and the effect is never withheld.
- There's no effect if the nearest score that's kept on each side has 30 records or more, not all in one cluster, and they're all treated or none is.
- Otherwise an effect is given exactly when the treated share's jump reaches `min_treatment_jump` both before and after the correction for bias, has an interval that excludes zero, and passes any closer look for a smooth climb.
- To pass that look, the closest records' jump has to go the same way, exclude zero, and after correction both reach `min_treatment_jump` and keep half of its size, and the nearest scores mustn't belie it. When they do, when the look is taken, how close it is and the jump that it measures are only tested.
- If you leave records out, the jump has to pass twice: without them, and with all of them put back but those at the cutoff itself.
- The effect is the ratio of the two jumps. A reason for withholding it fits the treated share's numbers.

**Leaving records out**
- The lines, the jumps and the false cutoffs go without exactly the records that are within the distance, or further only by rounding, as src/kept.stet defines. `left_out_count` is their true count. That the answers equal those of dropping them by hand is only tested, and the look for a climb can still withhold an effect that you'd get by hand.
- Changing a left-out record's outcome or trait changes no bit of the estimate, the false cutoffs or a trait's jump. That no outcome changes the check for bunching, or turns an answer into a refusal, is only tested.
- The check for bunching gives the same answer, whatever is left out.

**Warnings**
- An estimate has a side's warning exactly when that side's window meets the rule for it, whether or not the effect is withheld. They come in the stated order, and none comes twice.
- That doesn't show that a study with no warning is sound.

**The checks**
- Each false cutoff and trait that you ask for has a finding, in your order. By default there are two false cutoffs.
- Bunching is suspicious exactly when its p-value is under `1 - confidence`. For a false cutoff or a trait, that limit is divided by how many of its kind could be tested. One whose jump can't be measured is untested.
- The verdict is `:suspicious` exactly when some check is, and `:passed` exactly when each one in the report passed, whatever the warnings are. That can be bunching alone, if you asked for no other.

**Numbers**
- A score, an outcome, a cutoff or a trait's value that isn't finite is refused, and so is a trait of the wrong length. So is a study in which only some records name a cluster, though the index that it's refused with is only tested.
- A yes/no outcome's jump at the real cutoff is never significant when its interval includes zero. For a false cutoff or a trait, that's only tested.

## What's checked on every call
These are proved too, but only because the code tests its own answer. Otherwise the call fails with `:out_of_range`, or that false cutoff or trait is untested.
- No number in an answer is a NaN or an infinity. An interval is stretched to contain its estimate.
- At the real cutoff, a yes/no outcome's jump and effect have intervals of some length. It takes a `confidence` of about 1e-15 or less to fail that.

## What's only tested
- That usable data gets an answer, and that no input causes a panic. Indexes are checked at run time.
- The arithmetic of the lines, the intervals and the least noise of a yes/no outcome, against textbook formulas, and the chosen width, against the best one for known curves.
- That intervals hold the truth about 95% of the time, by simulation, and at least that for yes/no outcomes. Also that a yes/no jump is significant when its interval excludes zero.
- That with a rare cost, or coarse scores on a strong curve, an interval seldom misses without a warning, and that two ordinary studies are seldom warned, by simulation. That warned studies keep their numbers is tested on examples.
- That smooth changes in treatment and wrong cutoffs seldom give an effect, and that real jumps nearly always do when not everyone follows the rule, by simulation, with and without the nearest records.
- That the three checks find planted faults and seldom raise false alarms, and where the default false cutoffs go. No claim says that the densities or a check's p-value are right.
- That intervals, p-values, chosen widths and the checks allow for clusters. No claim covers that arithmetic. Intervals are compared with refitting without each cluster, and drawn studies of schools count the misses, false alarms, effects and gaming found. That copies add no certainty, and that clusters of one change no number, is tested on generated studies.
- That the scores' unit changes no count, no warning and no verdict, and that a tie-breaker leaves a report about as it is, on generated studies.
- That a report's text and a refusal's message say what was found, with enough digits.
- Size: a million records with one trait get the right answer. Measured by hand, `analyze` takes under a second and about 190 MB for them, or 200 MB with `leave_out_within`. In 30,000 clusters, or each in its own, they're tested to take under 10 seconds, and take about 2.
