# Notes

## Rules that must always hold
1. No record influences the line on the other side of the cutoff, even through a cluster that they share. That covers its window, so each side chooses its own width from its own records.
2. A record exactly at the cutoff goes to the side that the declared rule names.
3. Every window holds the minimum number of distinct scores on each side, or there's no estimate. The minimum is an option, 5 by default and never under 4. With clusters, every window also holds at least 4 of them on each side, even if I gave the width. The one exception is the second look for a smooth climb, which may use 5 scores, since it can only withhold an effect.
4. I'm given no effect in any of these cases, and the reason that's given never contradicts the numbers beside it.
   - Treatment barely changes at the cutoff: the treated share jumps by under 0.05 (an option), or its jump could be chance.
   - Treatment changes smoothly through the cutoff, however few or many records I have, and even if I leave out the records that it climbs among. That's beyond the false alarms that the confidence allows, and README.md's limits on steepness and on a bell-shaped share.
   - The nearest score that's kept on each side has plenty of records, and they're all treated, or none is. Plenty is 30, and a score whose records are all in one cluster doesn't have plenty.
5. An interval holds the true value at least about as often as its confidence says, for yes/no outcomes too, or I'm warned. The exceptions are README.md's limits. A yes/no outcome's intervals never have zero length, and its p-value goes with its interval.
6. A check that couldn't be run never looks like one that passed, and the real jump never sets off a false cutoff.
7. Bad data is refused with a reason, and that includes a study in which only some records name a cluster. It's refused even in a record that's left out, and an index counts every record. I never get a NaN or an infinity as an answer.
8. I'm warned exactly when these three rules say so, and in this order within a side, even if the effect is withheld. A warning changes no number and no verdict, and refuses no study. False cutoffs and traits get none.
   - A side gets *few outcomes* when more than half of the records in its window have exactly the same outcome, and fewer than 10 have any other. With clusters, it's fewer than 10 clusters that have a record there with any other. A yes/no outcome gets it only if two records in that window share a cluster.
   - A side gets *few scores* when its window holds exactly `min_distinct_scores` distinct scores, whether its width was chosen or given.
   - A side gets *few clusters* when the records name clusters and its window holds fewer than 10.
9. Every interval and p-value allows for clusters, and so do a chosen width, the check for bunching and the decision to withhold an effect. A cluster on both sides is one cluster.
   - A yes/no outcome keeps at least the least noise that it would have without clusters.
   - Copies add no certainty. If I give a width, and copy every record the same number of times within its cluster, no jump's interval changes beyond rounding, unless that outcome or trait is yes/no.
   - If each record has a cluster of its own, every number is as it is without clusters, apart from rounding.
10. Changing a left-out record's outcome or trait to any other finite number changes nothing that I get back. The check for bunching gives the same answer, whatever I leave out.
11. Changing the scores' unit, as from whole numbers to tenths, changes no count, no warning and no verdict.

## Other rules

### Rounding and tie-breakers
- Two scores differ only by rounding if their distances from the cutoff agree to 10 digits, or to the tenth digit of the side's upper quartile of distances, or to the last few bits of the cutoff. For leaving records out, that's judged from all of the scores on the record's own side, even for a trait that some of them lack.
- On a side that has a tie-breaker, scores that are within a hundredth of the narrowest gap between clumps count as one. A lone clump goes by its gap from the cutoff. Clumps are judged from the side's nearest three quarters of different scores, or its nearest half of records if those reach further, and it takes five scores there that are tied to the one before.

### Windows
- A line's chosen window holds at least 10 records, if the side has that many, and so do the pilot window and the others that it's chosen in. Records that share both a cluster and a score count as one toward that.
- A chosen window doesn't reach for outlying scores (past the upper quartile of the distances by three times their spread), unless it needs them for a minimum. If a side's outcome is constant, its window takes in all the rest of the side.
- A window that's widened has its edge one average gap past the last score or record that it needs, or past the fourth cluster's nearest record. A hole, which is an empty stretch beside the cutoff, is no part of that average, whether I asked for it or my data has it.
- A chosen width that's under a quarter past the nearest score is compared with one that's a quarter past it, and the one with less estimated error is taken. The pilot window always goes that far.
- If a window's other clusters have too few scores to fix a curve without one of them, the study still gets an interval. That cluster's noise is measured from their line, or else their mean.

### Withholding an effect
- Both the treated share's jump and its bias-corrected jump have to reach `min_treatment_jump`. A share that falls at the cutoff counts as much as one that rises.
- Where the treated share isn't level, the closer look tests its jump in a window of its own, whatever `width` says. That window has one width for both sides, and it moves no line. The effect is withheld if it can't be fitted. Toward a climb, exceptions on a side that all lie in one cluster count no more than a single record can.
- The nearest scores belie the closer look's jump if each has 10 records (or clusters, if they name any), and the difference between their shares is under half of the jump and short of it by two standard errors.
- If records are left out and the rest give an effect, the nearest scores are compared again, and the look for a climb is taken again, with all of the records but those at the cutoff itself. That reads only their scores, treatment and clusters.
- If the treated share's jump is too small or could be chance, that's the reason that's given, whatever the nearest scores and the closer look show. Otherwise an effect that they withhold is a `:smooth_treatment_change`.

### The check for bunching
- It flags an excess on either side. It uses one width for both sides, which it chooses itself, whatever `width` says. If one side needs more to hold the minimum, the other follows by at most one gap between scores, and the wider is reported.
- It cuts its width by a quarter for as long as the density bends by 5 standard errors within one, two or four times that width, on either side. If the minimum stops that, it fits quadratics only if the density bends as much within twice the minimum's width. A bend is looked for only from a side's first common score, so a hole next to the cutoff isn't one.
- A score that a tie-breaker or rounding splits between the sides is counted whole on the rule's side if a record is exactly at the cutoff, and otherwise on the side that has most of its records. The other side needs its minimum of scores without it.
- It reads the grid from the scores that are common near the cutoff. Those between them are passed over while they hold under a quarter as many records, but their records still count.
- On a grid, a score next to the cutoff that nobody has is a hole in the side that the rule gives it to. So a large study looks bunched if its scale skips that score.

### False cutoffs, traits and reports
- A false cutoff takes the real cutoff's rule. Each false cutoff and each trait chooses its own window, unless `width` is given.
- Whether an outcome is yes/no is decided from all of the records that aren't left out, for a false cutoff and a warning too. For a trait, it's decided from its known values among those.
- A report prints four significant digits, or more if it takes more to show two digits of an interval's length. An interval of zero length is printed in full. A false cutoff's score gets six, or enough for two digits of the lines' narrower window.
