# Reviews

## 2027-01-09, of commit 0e11312
I called the package from Python, on drawn studies with a known answer: eight shapes of scores, fine and whole, with curves, clusters, smooth climbs in treatment and left-out records. I ran 20,000 small studies full of ties, heaps and wild scores, and compared each with itself shuffled, mirrored, copied, in clusters of one and with records dropped by hand. I timed eight kinds of study of a million records, which took 1 to 6 seconds. Nothing panicked, and those comparisons showed no bug. I found the three below, worst first.

In each, the rule is "at or above", everyone follows it, and the options are the defaults unless I say otherwise.

### Bug 1. Honest whole-number scores look bunched if their tails are a little long
**Input.** For each whole mark s from 0 to 100, let e = exp(-|s - 50| / 5), and give it round(4000 e / (1 + e)²) records. That's a smooth bell (the logistic), with 19,998 records on 89 marks. The cutoff is 55, and the marks from 52 to 57 have 961, 915, 856, 786, 712 and 635 records.

**Right answer.** Bunching passes, with both densities near 820. Nobody is gamed, and there's no noise. README.md says that the check allows for whole numbers, and raises a false alarm about 5% of the time. None of its limits applies: there are no heaps, the grid is even, and it has far more than a dozen scores.

**What it did.** It's suspicious, with densities of 894.9 and 814.7 and p = 0.006. The same records pass if each mark's are spread evenly up to the next (p = 0.56), or if only the marks from 40 to 70 are given (p = 0.94). And if 86 of the 54s really are nudged to 55, the study passes (p = 0.58).

These are the false alarms in 100 honest drawn studies, with the cutoff 5 above the middle:

| Scores | Records | Rounded to whole numbers | Not rounded |
|-|-|-|-|
| That bell | 20,000 | 70 | 6 |
| Normal, with a deviation of 10, but 40 for a tenth of them | 5,000 | 96 | 6 |
| 10 times Student's t, with 3 degrees of freedom | 5,000 | 100 | 10 |

### Bug 2. Leaving records out of whole scores loses the warning of few scores, and overrides a width
**Input.** Each whole score s from 40 to 59 has 110 records, numbered i from 0. The outcome is 10 exp(0.5 min(s - 50, 0)) + ((7 i mod 11) - 5) / 5, so the true jump is 0. The cutoff is 50. That's the study of coarse scores in tests/warnings.tests. Give `leave_out_within: 2`, with no width or with `width: 8`.

**Right answer.** An interval that holds 0, or else a warning (NOTES.md, rule 5). It's the minimum of scores that keeps these windows too wide, which is what `:few_scores` is for. A width of 8 already holds five scores on each side, at distances of 3 to 7. README.md widens a width only if it holds too few, so it should stand, and both sides should be warned.

**What it did.** Both times the effect is 6.481 (3.203 to 6.481) with no warning, and each window has a width of 8.4 and 6 distinct scores. A distance of 1 gives 4.93 (1.978 to 4.93), with no warning either. With nothing left out, the study is warned.

With that curve, normal noise of deviation 1 and 10,000 records on the marks from 0 to 99, a distance of 2 gave a miss with no warning in 200 of 200 studies. With no distance, none did. Fine scores have their width overridden too: with a record at each hundredth from 0 to 99.99, a distance of 10 and a width of 11.5, each window is 12.06 wide, though 11.5 holds about 150 scores.

### Bug 3. Scores in tenths lose warnings that the same study gets in whole numbers
**Input.** The records of bug 2 with each score divided by 10, so from 4.0 to 5.9. The cutoff is 5.0, and nothing is left out.

**Right answer.** The report for whole scores, in the new unit. That has 550 records and 5 distinct scores in the ineligible window, and a warning of few scores there. The score 4.4 is on the edge of a window that's 0.6 wide, as 44 is for one that's 6 wide, so it has no weight.

**What it did.** The effect is the same, 2.898 (0.7775 to 2.898), which misses the true 0. But the window is said to hold 660 records and 6 distinct scores, there's no warning, and the checks pass. It depends on where the cutoff falls: with another curve, the warning was lost at 43 of the 90 cutoffs from 1.0 to 9.9. In 200 drawn studies of 3,000 records, 19 missed with no warning in tenths, and none in whole numbers.

The warning of few clusters goes the same way. Give nine schools a record at each score from 30 to 69, and a tenth school one at each of those that's 8 or more from 50. With a width of 8, both sides are warned. In tenths, with a width of 0.8, the lines are the same, but each is said to rest on 10 clusters, and neither is warned.

### For the owner to decide
README.md or NOTES.md names each of these gaps, so I don't count them as bugs. Each could still mislead a user, and none comes with a warning. The rates are from 200 drawn studies.

- **Should left-out records be able to withhold the effect?** This is the open question in NOTES.md, and the ticket says that the effect is what dropping them by hand gives. With 1,000 records, if 30% of those within 2 under a firm cutoff are treated on appeal, a distance of 2 gives an effect in 39 of 100 studies. By hand, all of them get one. That's close to the case that the option is for.
- **Should the treated share's own interval be wider?** From 2% to 98% with 1,000 records, it misses in 30 of 100 studies.
- **Should a rare large cost be warned of when everyone also has a small one?** With 300 records, and a cost of 1,000 that falls from 3% of them to 0.5%, the interval misses in 29 of 100.
- **Should a small study of whole scores be warned when its 10 records force the window too wide?** With 100 records on 100 marks and the curve of bug 2, it misses in 17 of 100.
- **Should a window that a few clusters carry be warned of?** With two schools of 1,000 and twelve of 30, each with its own jump, it misses in 8 of 100.
- **Should a smooth change in treatment ever get an effect this often?** With 1,000 records on a scale of 100, a climb from 12% to 88% within 0.8 gets one in 25 of 100 studies, and a bell-shaped share in 8.
- **Should heaps at round numbers count as bunching?** If a fifth of 5,000 whole scores are rounded to a multiple of 5, and the cutoff is one, 79 of 100 honest studies are suspicious.

## 2027-01-09, second review, of commit d882f43
The code is as it was for the first review, so I looked elsewhere. From Python I drew 200 studies each of about 250 kinds, with a known answer. They had skewed, U-shaped and two-humped scores, tie-breakers, 32-bit floats, skewed and uneven noise, misplaced cutoffs, one-sided take-up, rules that stop further out, and clusters that are bands of scores or have their own jumps or cutoffs. I also tried each option's edges, wrong types, timestamps as scores, eight threads at once, and the times for 50 traits, 100 false cutoffs and awkward cluster numbers (at most 12 seconds for 300,000 records). README.md's three examples print what it shows from another project, and the package builds for C, Rust, Go and JavaScript, though I didn't call those. Nothing panicked. I found three more bugs, worst first, numbered on from the first review's.

In each, the rule is "at or above", everyone follows it, and the options are the defaults unless I say otherwise.

### Bug 4. Honest fine scores look bunched if they come from two groups
**Input.** Let bell(n, m, d) be the n scores at the quantiles (k + 0.5) / n, for k from 0, of a normal with mean m and deviation d. Give bell(600, 50, 1) and bell(1400, 50, 20) together, with the cutoff at 51.

**Right answer.** Bunching passes, with both densities near the true 173. The density is smooth, there's no noise, and the tenth of a point below the cutoff has 18 records, against 17 in the one above. README.md promises a false alarm about 5% of the time, and none of its limits applies: there's no grid, no heap at a score, and hundreds of records on each side. Unlike in bug 1, nothing is rounded.

**What it did.** It's suspicious, with densities of 228 and 146.2 and p = 0.001. If only the scores from 45 to 57 are given, it passes (p = 0.83). And if the 40 nearest records below the cutoff really are nudged as far above it, the whole study passes (p = 0.12). Of 200 honest studies drawn from that mix, 88 in 100 were suspicious.

A cutoff between two humps goes the same way. With bell(10000, 30, 5), bell(10000, 70, 5) and a cutoff of 45, the true density is 8.9. It gave -3.718 and 6.31, with p = 0.014, though the first bell alone gives 8.246 and 8.267. Drawn studies raised 64 false alarms in 100, against 2 with the first bell alone.

### Bug 5. A tiny tie-breaker makes the chosen window useless
**Input.** Each whole mark m from 0 to 99 has 110 records, numbered i from 0. The score is m + i / 1,000,000, as when a lottery number breaks ties. The outcome is 10 sin(m / 5) + ((7 i mod 11) - 5) / 5, plus 4 if eligible. The cutoff is 50.

**Right answer.** About 4, with an interval under 1 or 2 long, since SPEC.md has the window balance bias against noise. Without the tie-breaker, the effect is 4.015 (3.901 to 4.484), with warnings of few scores. With it and `width: 5`, it's 4.012 (3.768 to 4.491).

**What it did.** The effect is 4.146 (-7048 to 6480), with no warning. Each window holds just two marks, which it reports as 220 distinct scores. With the same tie-breaker on the study in bug 2, whose true jump is 0, the effect is -194.4 (-138249866 to 142673742). The intervals hold the truth, but a clear effect is lost, and nothing says why.

It takes neither a curve nor a deliberate tie-breaker. These are 200 drawn studies each, with a jump of 1 and normal noise of deviation 1:

| Study | Intervals over 100 long | Median length |
|-|-|-|
| 2,000 records on the marks from 40 to 59, with an outcome of 0.3 times the score and a cutoff of 50 | 0 | 0.95 |
| The same, with a random 0 to 0.001 added to each score | 109 | 1,875 |
| 20,000 scores that are each the sum of ten random tenths from 0 to 1, with an outcome of 3 sin(2 score) and a cutoff of 5.55 | 0 | 0.32 |
| The same, but summed in 32-bit floats | 199 | 43,770 |

In 9 of the second row's studies, the effect itself was off by over 10, and once by 548.

### Bug 6. A firm rule loses its effect because of records far outside both windows
**Input.** School k, for k from 0 to 49, is a cluster of 30 records with the score s = 2 k + 1. The cutoff is 50. The schools from 51 to 79 are treated, and the ten above 80 aren't, as when the best have another grant. The outcome is 0.3 s + ((7 k mod 11) - 5) / 5, plus 4 if treated.

**Right answer.** An effect of 4.882 (1.788 to 8.486). That's what it gives if the top ten schools are dropped, or are treated too, with the same windows. The 25 schools below the cutoff are all untreated and the next 15 are all treated, so nothing climbs there. README.md's limits cover only a climb beside the jump, and exceptions among the very nearest records. NOTES.md's rule 4 says that the reason never contradicts the numbers beside it.

**What it did.** The windows are 20.9 wide, there's no warning, and the report begins:

```text
Effect of treatment: withheld, since the jump in treated share could be a steep but smooth change
Jump in outcome: 4.882 (1.788 to 8.486)
Jump in treated share: 1 (1 to 1)
```

It's also withheld with `width: 12`, and with one record for each school and no clusters. With evenly drawn scores and treatment from 50 to 80, a study of 50 schools lost its effect 68 times in 100. With treatment from 50 to 70, one of 100 schools lost it 26 times in 100. With 200 schools, none did.

### For the owner to decide
README.md names both of these gaps, so I don't count them as bugs. Neither comes with a warning.

- **Should a chosen width allow for the left-out records?** README.md says that it "can do worse" than a given one, but it can be 80 times worse. Take 10,000 even scores from 0 to 100, a cutoff of 50, an outcome of 10 sin((score - 50) / 15) and noise of deviation 1. With a distance of 5, the chosen width is 6.06 and the median interval is 270 long, against 3.4 with `width: 15`, which held the truth every time. More records don't help: with a distance of 2, it's 6.8 long for 10,000 records and 7.9 for 100,000.
- **Should the check for bunching cope with tie-breakers and ratios?** They fall under README.md's heaps and uneven grids, but a user may not see that. Bug 5's perfectly even scores are suspicious, with densities of 82.64 and 139.5 and p < 0.001. Under the rule "below 50", they pass (p = 0.46) once half of the 50s really are nudged to 49. And with 20,000 honest scores that are each a count out of 20 to 199, as vote shares are, a cutoff of 0.5 was suspicious in every drawn study.
