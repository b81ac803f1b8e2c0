# discontinuity
When a scholarship or a discount goes to everyone past some score, those just either side of that cutoff make a natural experiment. They're much alike, except that one group got the treatment. This Stet package estimates what the treatment did, from the jump in their outcome at the cutoff. Statisticians call that a regression discontinuity.

It fits a line to the records on each side, using only those in a *window* near the cutoff, whose width it chooses from the data. It gives the jump between the lines with an interval, and checks for signs that the scores were gamed.

## Running a study
Add the package to a project with `stet add PATH/TO/THIS/FOLDER stats/discontinuity`. Then give it a `Record` for each person, with their score, their outcome and whether they really got the treatment.

The `Cutoff` has a rule that says who is *eligible* for the treatment: `:above`, `:at_or_above`, `:below` or `:at_or_below`. You can also give *traits*, which are things that the treatment can't have changed, such as age. A trait has a value for each record, or `none` where it's unknown, which leaves that record out of that trait's check.

```stet
import random
import stats/discontinuity { Cutoff, Record, Trait }

fn main() {
  // Made-up data, in which the treatment adds 5 to the outcome.
  var rng = random.new(1)
  records = List.filled_by(5000, _ => {
    score = 100.0 * rng.float()
    is_treated = rng.chance(if score >= 70.0 { 0.9 } else { 0.1 })
    outcome = 0.3 * score + (if is_treated { 5.0 } else { 0.0 }) + rng.normal()
    Record { score, outcome, is_treated }
  })

  age = Trait { name: "age", values: records.map(_ => 18.0 + rng.normal()) }
  report = discontinuity.analyze(records, Cutoff { score: 70.0, rule: :at_or_above }, [age])
  Console.print("{report}")

  if not report.estimate.warnings.is_empty() { Console.print("The intervals may not hold.") }
  match report.estimate.effect {
    :estimated(size) => Console.print("It adds {size.low.to_fixed(1)} to {size.high.to_fixed(1)}.")
    :withheld(_) => Console.print("The rule makes no clear jump in who's treated.")
  }
}
```
```text
Effect of treatment: 4.854 (4.457 to 5.202)
Jump in outcome: 4.224 (3.851 to 4.819)
Jump in treated share: 0.8702 (0.8241 to 0.9713)
Ineligible window: width 24.83, 1235 records, 1235 distinct scores
Eligible window: width 9.538, 468 records, 468 distinct scores
Checks: passed
  Bunching: passed, density 51.3 ineligible and 59.24 eligible, p = 0.306
  False cutoff at 34.644: passed, jump 0.2676 (-0.4062 to 1.137), p = 0.350
  False cutoff at 84.9333: passed, jump -0.373 (-1.308 to 0.466), p = 0.348
  Trait age: passed, jump -0.1109 (-0.575 to 0.1238), p = 0.204
It adds 4.5 to 5.2.
```

demo/main.stet compares an honest exam with a gamed one. Build it with `stet build demo/main.stet -o tmp/demo`, and run tmp/demo. For Python, build a wheel with `stet build --lib python discontinuity.stet -o dist/python`, and start from hosts/python/example.py.

Three kinds of study need a little more from you.
- **If the outcome or a trait is yes/no,** record it as 0 or 1. Its intervals then stay honest when events are rare or nearly universal.
- **If records aren't independent,** as when a grant goes to a whole school, give each the number of its *cluster*, as in `Record { score, outcome, is_treated, cluster: school }`.
- **If the nearest scores may have been nudged,** leave them out with an option, as in `Options { leave_out_within: 2.0 }`.

## Reading the report
**The jumps** are the eligible side less the other, at the cutoff, and each has its interval in parentheses. The *treated share* is the share of records that really got the treatment, so it jumps by 1 if everyone follows the rule. An interval is corrected for the bias that a curve gives the lines, so the estimate is seldom in its middle.

**The effect** is the outcome's jump divided by the treated share's. It's withheld, for one of three reasons, when that would mislead.
- `:small_treatment_jump` means that the treated share barely jumps.
- `:uncertain_treatment_jump` means that the interval for its jump includes zero.
- `:smooth_treatment_change` means that the records closest to the cutoff don't bear out its jump. Either the nearest score on each side shows no such change, or the jump fails a *closer look* in a narrower window, which is taken when the share isn't level. Treatment may be climbing smoothly, or may really start at another score, so **if you get this for a firm rule, check your cutoff.**

**The windows** say how far each line reaches from the cutoff, and what it rests on. Scores that differ only by rounding count as one distinct score. So do those that differ only by a *tie-breaker*, such as a tiny lottery number that's added to whole marks.

**The checks** look for three signs of trouble.
- *Bunching* is when scores are denser on one side of the cutoff, as they are if people can nudge theirs across it.
- A *false cutoff* is a score where no rule applies. If the outcome jumps there too, the real jump means less.
- A trait that jumps at the cutoff shows that the two sides weren't alike to begin with.

The report's `verdict()` is `:suspicious` if any check is, `:incomplete` if none is but some couldn't be tested, and otherwise `:passed`. It covers only the checks that you asked for, so with no traits and no false cutoffs it rests on bunching alone.

**Warnings** say that an interval can't be vouched for, though it may well be right. They change no number and no verdict, so **look at the warnings as well as the verdict.** The report prints a line for each, and the estimate's `warnings` list each one's `kind` and `side`. The ineligible side's come first, in this order.

| Warning | What it means | What to do |
|-|-|-|
| `:few_outcomes` | More than half of a window's records have exactly the same outcome, and fewer than 10 records (or clusters) have any other, as with a cost that few people have. The intervals may be far too narrow, or have no length at all. A yes/no outcome gets this only if two of those records share a cluster. | Get more records, or give a larger `width` if the outcome is about straight. Or study whether there was any cost at all, as 0 or 1. |
| `:few_scores` | A window holds only the minimum of distinct scores, which may have kept it wider than the outcome's curve allows. The intervals may miss, and more records make that likelier. | Use finer scores. Or plot the mean outcome at each score, and distrust the interval if those bend sharply. Don't raise `width`, which hides the warning and makes any bias worse. |
| `:few_clusters` | A window holds fewer than 10 clusters. The intervals may miss, above all if those are unlike in size or in noise. | Get more clusters, or give a larger `width` if the outcome is about straight. More records in the same clusters don't help. |

## Calls and options
| Call | What it returns |
|-|-|
| `analyze(records, cutoff, traits, options)` | A report with all of the below. |
| `estimate(records, cutoff, options)` | The lines and their windows, the jumps, the effect and any warnings. |
| `check_bunching(records, cutoff, options)` | The density of scores on each side, and whether those differ. |
| `check_false_cutoffs(records, cutoff, options)` | A finding for each false cutoff: passed, suspicious or untested. |
| `check_traits(records, traits, cutoff, options)` | A finding for each trait. |

You can omit `options`, and `analyze`'s `traits`. A call fails with a `Problem` that says why if it's given a NaN or an infinity, or if a side has too few scores or clusters to fit. A false cutoff or a trait that has too few is untested instead.

| Option | Default | What it sets |
|-|-|-|
| `confidence` | 0.95 | The level of the intervals. Each of the three checks raises a false alarm about `1 - confidence` of the time, however many cutoffs or traits it tries. |
| `min_distinct_scores` | 5 | The minimum of distinct scores in each side's window, from 4 up. |
| `min_treatment_jump` | 0.05 | The least jump in the treated share that gives an effect. |
| `width` | from the data | A fixed reach for the lines' window on each side. It's widened only if it holds too few scores or clusters. A vast one weighs all of the records alike. |
| `false_cutoffs` | the middle of each side | The scores at which to try false cutoffs. An empty list turns that check off. |
| `leave_out_within` | none | A distance, from 0 up. The records that are at most that far from the cutoff are left out of everything but the check for bunching. |

## What's proved
The compiler proves these for every input on which a call gives an answer, and most are stated in proved.stet. `analyze` is proved to give just what the four separate calls do, and to answer whenever they all do, so each promise holds for it too. If you leave records out, a window holds only those that are kept, and they alone decide whether an outcome is yes/no.

**No proof says that an interval or a p-value is right.** That's only tested.

**Sides**
- A side's line and window are the same to the last bit, whatever the records on the other side are, and whatever clusters they name.
- A score exactly at the cutoff is on the side that the rule names.
- At a given false cutoff, the difference between the lines is the same to the last bit, whatever the records across the real cutoff are. So is its interval, unless those records change whether the outcome is yes/no. One that's at the real cutoff is always untested.

**Windows**
- A line reports the true counts of the records and distinct scores in its window, however little they weigh, and the second is at least the minimum. A record that's on the edge but for rounding is outside. src/distinct.stet defines those terms.
- Every other window holds the minimum too: each false cutoff's and trait's, the check for bunching's and the closer look's. If your minimum is over 5, the closer look is also taken with 5, which can only withhold the effect.
- A line has a `cluster_count` exactly when the records name clusters. It's then the true count, and at least 4. Every other window holds 4 too.
- Each side works out a narrowest width, and never chooses less.

**The effect**
- An effect is given exactly when the treated share's jump reaches `min_treatment_jump` both before and after the correction for bias, has an interval that excludes zero, and is borne out by the closest records. If you leave records out, it has to be borne out twice: without them, and with all of them put back but those at the cutoff itself.
- A jump isn't borne out if the nearest score on each side has 30 records or more, not all in one cluster, and they're all treated or none is. Otherwise it is, unless it fails a closer look. To pass, the jump there has to go the same way, exclude zero, and after correction both reach `min_treatment_jump` and keep half of its size, and the nearest scores mustn't belie it.
- The effect is the ratio of the two jumps, and a reason for withholding it fits the treated share's numbers.
- If everyone follows the rule, the treated share jumps by exactly 1 and the effect is never withheld.

**Leaving records out**
- The lines, the jumps and the false cutoffs go without exactly the records that are within the distance, or further only by rounding, as src/kept.stet defines. `left_out_count` is their true count.
- Changing a left-out record's outcome or trait changes no bit of the estimate, the false cutoffs or a trait's jump.
- The check for bunching gives the same answer, whatever is left out.

**Warnings**
- An estimate has a side's warning exactly when that side's window meets the rule for it, whether or not the effect is withheld. They come in the stated order, and none comes twice. That doesn't show that a study with no warning is sound.

**The checks**
- Each false cutoff and trait that you ask for has a finding, in your order. By default there are two false cutoffs.
- Bunching is suspicious exactly when its p-value is under `1 - confidence`. For a false cutoff or a trait, that limit is divided by how many of its kind could be tested. One whose jump can't be measured is untested.
- The verdict follows from the checks as described above, whatever the warnings are.

**Numbers**
- A score, an outcome, a cutoff or a trait's value that isn't finite is refused. So is a trait of the wrong length, and a study in which only some records name a cluster.
- A yes/no outcome's jump at the real cutoff is never significant when its interval includes zero.

### What's checked on every call
These are proved too, but only because the code tests its own answer. Otherwise the call fails with `:out_of_range`, or that false cutoff or trait is untested.
- No number in an answer is a NaN or an infinity. An interval is stretched to contain its estimate.
- At the real cutoff, a yes/no outcome's jump and effect have intervals of some length. It takes a `confidence` of about 1e-15 or less to fail that.

## What's only tested
- **Answers.** Usable data gets an answer, and no input causes a panic. A refusal has the right side, count or index, and several come in a fixed order. Reports and messages say what was found, with enough digits.
- **Arithmetic.** The lines, the intervals and a yes/no outcome's least noise match textbook formulas, and a chosen width is near the best one for known curves.
- **Intervals.** In simulations they hold the truth about 95% of the time, and at least that for yes/no outcomes. Any yes/no jump, even a false cutoff's or a trait's, is significant just when its interval excludes zero.
- **Windows.** A line uses the width that was given or chosen, and `Bunching.width` is right. A window is widened only if it holds too little, and no further for an empty stretch beside the cutoff. The narrowest width takes in 10 records, or else the whole side, and counts copies once.
- **Rounding.** Enough of it is allowed for, and a tie-breaker is found and leaves a report about as it is. The scores' unit changes no count, no warning and no verdict.
- **The effect.** Smooth changes in treatment and wrong cutoffs seldom give one, and real jumps nearly always do, with and without the nearest records. No claim says when the closer look is taken, how close it is, what jump it measures or when the nearest scores belie that.
- **Leaving records out.** The answers equal those of dropping the records by hand, apart from a withheld effect. A left-out outcome doesn't change the check for bunching, or turn an answer into a refusal.
- **Warnings.** With a rare cost, or coarse scores on a strong curve, an interval seldom misses without one. Ordinary studies seldom get one, and warned studies keep their numbers.
- **The checks.** They find planted faults and seldom raise false alarms, and the default false cutoffs go where they should. No claim says that the densities are right.
- **Clusters.** Intervals match those of refitting without each cluster, and simulated schools show that p-values, chosen widths, the checks and the effect allow for clusters. Copies add no certainty, and clusters of one change no number.
- **Size.** A million records with one trait get the right answer, and with clusters `analyze` takes under 10 seconds. Measured by hand, it takes 1 to 2 seconds without clusters and about 3 with them (2 to 4, by how busy the machine is), in about 200 MB.

## Advice and limits

### Estimating a jump
- With about 50 records on a side, intervals are wider than they need be.
- **With coarse scores, intervals can be far too narrow,** since the minimum forces the window wider than the curve allows. That happens at the default too, with about ten scores on a side and a strong curve. Nearly every study with so few scores is warned, though if the outcome is straight, 95 of 100 hold the truth.
- A window that's too wide for another reason gets no warning, as when you give a large `width`, or when it has to reach further to hold 10 records. With 100 records over 100 whole scores and a strong curve, about 14 of 100 studies miss with no warning.
- Intervals can also be too narrow if the outcome wiggles near the cutoff and the scores reach many times further. Drop the far records, or give a `width`.
- The intervals of false cutoffs and traits have the same limits as the outcome's, and are never warned of.

### Scores with a tie-breaker
A side has a tie-breaker if its scores lie in clumps, and the widest clump is under a hundredth of the narrowest gap between clumps. Each clump then counts as one score, and whatever this page says of rounding goes for it too. That also covers scores that were summed in 32-bit floats. The exact score still decides a record's side, though the check for bunching counts all of a split clump on one side.

- **Scores can't show whether a tiny difference is real.** A tie-breaker that spans a hundredth of the gap between marks, or more, is taken to be real. Intervals can then be vast, with no warning, and the marks look bunched. The same goes if a stray score lies so near a mark that it makes such a narrow gap, or if a side has fewer than five ties. Scale the tie-breaker down, or round it off.
- Real scores in clumps that tight count as one for each clump, and may be refused as too few.

### Rare outcomes
- Only 0 and 1 are recognized as yes/no, so recode 1 and 2, or 0 and 100, first. A single other value, such as -1 for unknown, makes it an ordinary number.
- **An ordinary number that's nearly always one value,** such as a cost that few have, gets intervals that are too narrow. With 300 records and a rate of 3% or less, they hold the truth in about 2 studies of 3. With 3,000 records it's 9 of 10, though nearly every study is still warned.
- You're warned only if the usual values are exactly equal. If everyone has some small cost of their own and a few have a large one, the intervals miss as often, with no warning.

### When not everyone follows the rule
- **No data can tell a jump from a climb that's steeper than its scores can show,** and such a climb may be given an effect. That's one that is over within about three distinct scores, or that too few records fall on. A climb from 12% to 88% needs about 15 records on it, and one that's half as high needs several hundred.
- **A bell-shaped treated share,** which rises and falls again near the cutoff with no jump, can be given an effect more often than the confidence allows, with no warning. One such share got an effect in 9 of 100 studies of 1,000 records, and in 15 of 100 with a `width` of 50.
- A cutoff that's wrong by a score or two can still get an effect if the nearest scores have under 10 records each, as a stray score between whole ones does, or one's are all in one cluster. With 500 records on 61 whole scores, one that's too high by 1 gets an effect in 17 of 100 studies.
- A real jump is withheld more often if the treated share also climbs steeply beside it. With 5,000 records, a jump of 0.4 in the middle of a steep climb of 0.6 gives its effect about three times in four.
- A firm rule looks like a climb if several of the very nearest records break it, even if you leave them out, unless they're exactly at the cutoff.
- In a small study, a firm rule that stops further out can lose its effect as a smooth change. Dropping the records past that point brings it back.
- The treated share's own interval isn't widened as a yes/no outcome's is, so it's too narrow when only a handful of records break the rule, with no warning. From 2% to 98% with 1,000 records, it holds the truth in about 3 studies of 4. It doesn't allow for a steep climb either, so don't quote it when the effect is withheld for that.

### Using clusters
A cluster's number is any whole number. Its records may be related in any way, needn't be adjacent or share a score, and may lie on both sides of the cutoff. Every interval and p-value allows for that. In a given window the lines don't change, so a large cluster weighs more than a small one.

Name a cluster for every record or for none, or each call fails with `:cluster_missing` and the index of the first record that has none. A side with fewer than 4 clusters fails with `:too_few_clusters` and its count, unless either side has too few scores.

- **There's one level of clusters.** Different clusters are taken to be independent, and so are records that name none. For classes within schools, give the school. Clusters that cross, such as school and year, aren't allowed for.
- With few clusters, or one that dwarfs the rest, intervals are often very wide. With 20 schools that each have one score, they're about nine times as long as the outcome's standard deviation. A window can hold 10 clusters, and so get no warning, though one or two of them carry it.
- If no record in a window has a yes/no event, or all do, nothing shows how a cluster's records are related. They're then taken to move as one, so the interval is about as wide as with one record for each cluster that has one score.
- If clusters of very different sizes are treated whole, chance looks like a climb more often. With 1,000 schools of 5 to 100 pupils, that cost a real jump its effect in 4 of 100 studies, against under 1 with equal schools.
- **The check for bunching can't see gaming by just a few clusters.** At 0.95 it takes at least 4 that agree, and at 0.99 it takes 7, so with fewer it passes whatever the scores are. Gaming that was always found in 5 equal schools was found in 58 of 100 studies of 4.

### Leaving out the nearest scores
If scores are bunched, give all of your data as usual, and set `leave_out_within` to redo the study without the nearest records on both sides. A distance of 0 leaves out those at the cutoff, and the report says how many went. Don't drop them by hand, since the check for bunching can then flag an honest study or pass a gamed one.

The estimate, the false cutoffs and the traits are otherwise what you'd get by dropping them. Widths are still measured from the cutoff, and nothing more is left out around a false one. The one exception is that the left-out records can still withhold the effect, since a smooth climb looks like a jump once its middle is gone.

- **It lengthens intervals, greatly if the distance is much of the window,** since the lines have to reach across the empty stretch to the cutoff. With even scores and a `width` of 20, a distance of 2 makes them nearly twice as long, 5 makes them 4 times as long, and 10 makes them 17 times.
- A chosen width doesn't fully allow for that stretch, and can make intervals 80 times as long as a wide one that you give.

### Judging the checks
- With three checks at 0.95, about one honest study in seven has a `:suspicious` verdict. And a check that passes doesn't show that nobody gamed the rule.
- If a fifth of those within 2 below the cutoff are nudged over it, in a bell of 5,000 with a deviation of 12, that's found in nearly every study of whole scores, and in 96 of 100 with fine ones. Gaming that lands well past the cutoff can pass for a bend in the density, and is missed more often.
- Honest scores can look bunched if they heap at round numbers or lie on an uneven grid, as ratios of small counts do, or if a very large study has only a dozen or so distinct ones. A few records off the grid do no harm, but a tenth of a large study does. With under about 20 records on a side, in a steep tail, up to one honest study in four looks bunched.
- **No data can tell every narrow peak of scores from gaming.** The check for bunching follows a peak only as far as its records show the bend, and never closer than five scores on a side. Of 100 honest studies, these look bunched:

  | Scores | Records | False alarms |
  |-|-|-|
  | Even, or a plain bell | 2,000 | 5 to 7 |
  | A bell of whole marks with long tails | 5,000 to 200,000 | 5 to 7 |
  | Two humps, with the cutoff between them | 20,000 | 4 |
  | A wide bell, and beside the cutoff a peak of 600 that's a twentieth as wide | 2,000 | 8 |
  | The same, with a peak of 300 that's a fortieth as wide | 2,000 | 20 |
  | The same, with a peak of 40 that's a four-hundredth as wide | 2,000 | 65 |
  | Whole marks, with a peak of 600 whose deviation is just 3 marks | 2,000 | 27 |

## How it works
- **Lines** are fitted by least squares, with weights that fall to zero at the window's edge. Each side chooses its own width to minimize the estimated squared bias plus variance, after Calonico, Cattaneo and Titiunik (2014). The treated share is fitted in the outcome's window.
- **A jump's interval** is built around a quadratic in the same window, with HC3 standard errors and Student's distribution. The effect's interval is Fieller's.
- **A yes/no outcome's standard error** is never less than its rate in the window implies, counting two more records with the event and two more without. So its intervals err on the wide side.
- **The closer look** is taken if the treated share near the cutoff differs from the share further out. Its window is narrowed until the share is about level.
- **Bunching** compares local lines through the density of scores, after McCrary (2008). Its window is narrowed while the density clearly bends, and it allows for scores on an even grid, such as whole numbers. It fits quadratics if a side's scores force a wider window than it would choose.
- **With clusters, an interval** comes from how far the jump moves when each cluster in turn is dropped from both sides at once (the CR3 jackknife). The degrees of freedom count clusters too, and fall if a few of them carry most of the weight.
- **The other steps use a design effect,** which is how many of the clustered records it takes to be worth an independent one. It scales the noise that a chosen width is balanced against, a yes/no outcome's least noise, the evidence for a climb, and both the noise and the width of the check for bunching. In all but the first, it's at least 1.
