# Reviews

## 2027-01-09, of commit 0e11312
I called the package from Python, on drawn studies with a known answer: eight shapes of scores, fine and whole, with curves, clusters, smooth climbs in treatment and left-out records. I ran 20,000 small studies full of ties, heaps and wild scores, and compared each with itself shuffled, mirrored, copied, in clusters of one and with records dropped by hand. I timed eight kinds of study of a million records, which took 1 to 6 seconds. Nothing panicked, and those comparisons showed no bug. I found the three below, worst first.

In each, the rule is "at or above", everyone follows it, and the options are the defaults unless I say otherwise.

### Bug 1. Honest whole-number scores look bunched if their tails are a little long
**Input.** For each whole mark s from 0 to 100, let e = exp(-|s - 50| / 5), and give it round(4000 e / (1 + e)²) records. That's a smooth bell (the logistic), with 19,998 records on 89 marks. The cutoff is 55, and the marks from 52 to 57 have 961, 915, 856, 786, 712 and 635 records.

**Right answer.** Bunching passes, with both densities near 820. Nobody is gamed, and there's no noise. README.md says that the check allows for whole numbers, and raises a false alarm about 5% of the time. None of its limits applies: there are no heaps, the grid is even, and it has far more than a dozen scores.

**What it did.** It's suspicious, with densities of 894.9 and 814.7 and p = 0.006. The same records pass if each mark's are spread evenly up to the next (p = 0.56), or if only the marks from 40 to 70 are given (p = 0.94). And if 86 of the 54s really are nudged to 55, the study passes (p = 0.58).

These are the false alarms in 100 honest drawn studies, with the cutoff 5 above the middle:

| Scores | Records | Rounded to whole numbers | Not rounded |
|-|-|-|-|
| That bell | 20,000 | 70 | 6 |
| Normal, with a deviation of 10, but 40 for a tenth of them | 5,000 | 96 | 6 |
| 10 times Student's t, with 3 degrees of freedom | 5,000 | 100 | 10 |

### Bug 2. Leaving records out of whole scores loses the warning of few scores, and overrides a width
**Input.** Each whole score s from 40 to 59 has 110 records, numbered i from 0. The outcome is 10 exp(0.5 min(s - 50, 0)) + ((7 i mod 11) - 5) / 5, so the true jump is 0. The cutoff is 50. That's the study of coarse scores in tests/warnings.tests. Give `leave_out_within: 2`, with no width or with `width: 8`.

**Right answer.** An interval that holds 0, or else a warning (NOTES.md, rule 5). It's the minimum of scores that keeps these windows too wide, which is what `:few_scores` is for. A width of 8 already holds five scores on each side, at distances of 3 to 7. README.md widens a width only if it holds too few, so it should stand, and both sides should be warned.

**What it did.** Both times the effect is 6.481 (3.203 to 6.481) with no warning, and each window has a width of 8.4 and 6 distinct scores. A distance of 1 gives 4.93 (1.978 to 4.93), with no warning either. With nothing left out, the study is warned.

With that curve, normal noise of deviation 1 and 10,000 records on the marks from 0 to 99, a distance of 2 gave a miss with no warning in 200 of 200 studies. With no distance, none did. Fine scores have their width overridden too: with a record at each hundredth from 0 to 99.99, a distance of 10 and a width of 11.5, each window is 12.06 wide, though 11.5 holds about 150 scores.

### Bug 3. Scores in tenths lose warnings that the same study gets in whole numbers
**Input.** The records of bug 2 with each score divided by 10, so from 4.0 to 5.9. The cutoff is 5.0, and nothing is left out.

**Right answer.** The report for whole scores, in the new unit. That has 550 records and 5 distinct scores in the ineligible window, and a warning of few scores there. The score 4.4 is on the edge of a window that's 0.6 wide, as 44 is for one that's 6 wide, so it has no weight.

**What it did.** The effect is the same, 2.898 (0.7775 to 2.898), which misses the true 0. But the window is said to hold 660 records and 6 distinct scores, there's no warning, and the checks pass. It depends on where the cutoff falls: with another curve, the warning was lost at 43 of the 90 cutoffs from 1.0 to 9.9. In 200 drawn studies of 3,000 records, 19 missed with no warning in tenths, and none in whole numbers.

The warning of few clusters goes the same way. Give nine schools a record at each score from 30 to 69, and a tenth school one at each of those that's 8 or more from 50. With a width of 8, both sides are warned. In tenths, with a width of 0.8, the lines are the same, but each is said to rest on 10 clusters, and neither is warned.

### For the owner to decide
README.md or NOTES.md names each of these gaps, so I don't count them as bugs. Each could still mislead a user, and none comes with a warning. The rates are from 200 drawn studies.

- **Should left-out records be able to withhold the effect?** This is the open question in NOTES.md, and the ticket says that the effect is what dropping them by hand gives. With 1,000 records, if 30% of those within 2 under a firm cutoff are treated on appeal, a distance of 2 gives an effect in 39 of 100 studies. By hand, all of them get one. That's close to the case that the option is for.
- **Should the treated share's own interval be wider?** From 2% to 98% with 1,000 records, it misses in 30 of 100 studies.
- **Should a rare large cost be warned of when everyone also has a small one?** With 300 records, and a cost of 1,000 that falls from 3% of them to 0.5%, the interval misses in 29 of 100.
- **Should a small study of whole scores be warned when its 10 records force the window too wide?** With 100 records on 100 marks and the curve of bug 2, it misses in 17 of 100.
- **Should a window that a few clusters carry be warned of?** With two schools of 1,000 and twelve of 30, each with its own jump, it misses in 8 of 100.
- **Should a smooth change in treatment ever get an effect this often?** With 1,000 records on a scale of 100, a climb from 12% to 88% within 0.8 gets one in 25 of 100 studies, and a bell-shaped share in 8.
- **Should heaps at round numbers count as bunching?** If a fifth of 5,000 whole scores are rounded to a multiple of 5, and the cutoff is one, 79 of 100 honest studies are suspicious.
