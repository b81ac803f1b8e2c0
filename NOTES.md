# Notes

## Open questions
- **Can a score's records be "plenty" if they're in just one school?** Rule 15 withholds the effect when the nearest scores are treated alike, and rule 9 has that decision allow for clusters. If schools are treated whole, the nearest two often agree by chance, however many pupils they have. I kept rule 9, so a score whose records are all in one cluster doesn't have plenty. The closer look alone then decides.

## Rules that must always hold
1. No record influences the line on the other side of the cutoff, even through a cluster that they share. That covers its window, so each side chooses its own width from its own records.
2. A record exactly at the cutoff goes to the side that the declared rule names.
3. The window holds the minimum number of distinct scores on each side, or there's no estimate. The minimum is an option, 5 by default and never under 4. The second look for a smooth climb may use 5 scores, so long as it can only withhold an effect. Every other window holds the full minimum. With clusters, every window also holds at least 4 of them on each side, even if I gave the width.
4. I'm given no effect when treatment barely changes at the cutoff: when the treated share jumps by under 0.05 (an option), or its jump could be chance. Nor am I given one when treatment changes smoothly through the cutoff, however few or many records I have, beyond the false alarms that the confidence allows and README.md's limits on steepness and on a bell-shaped share. That holds if I leave out the records that it climbs among, too. The reason that's given never contradicts the numbers beside it.
5. An interval holds the true value at least about as often as its confidence says, for yes/no outcomes too, or I'm warned. The exceptions are the treated share's own interval, which isn't widened, and README.md's other limits. An interval that's warned of isn't widened either, and its study isn't refused. A yes/no outcome's intervals never have zero length, and its p-value goes with its interval.
6. A check that couldn't be run never looks like one that passed, and the real jump never sets off a false cutoff.
7. Bad data is refused with a reason, and that includes a study in which only some records name a cluster. It's refused even in a record that's left out, and an index counts every record. I never get a NaN or an infinity as an answer.
8. I'm warned exactly when these three rules say so, even if the effect is withheld, and a warning changes no number and no verdict. False cutoffs and traits get none.
   - A side gets *few outcomes* when more than half of the records in its window have exactly the same outcome, and fewer than 10 have any other. With clusters, it's fewer than 10 clusters that have a record there with any other. A yes/no outcome gets it only if two records in that window share a cluster.
   - A side gets *few scores* when its window holds exactly `min_distinct_scores` distinct scores, whether its width was chosen or given.
   - A side gets *few clusters* when the records name clusters and its window holds fewer than 10. It comes after that side's other warnings.
9. Every interval and p-value allows for clusters, and so do a chosen width, the check for bunching and the decision to withhold an effect. A cluster on both sides is one cluster. A yes/no outcome keeps at least the least noise that it would have without clusters.
10. Copies add no certainty. If I give a width, and copy every record the same number of times within its cluster, no jump's interval changes beyond rounding, unless that outcome or trait is yes/no.
11. If each record has a cluster of its own, every number is as it is without clusters, apart from rounding.
12. Changing a left-out record's outcome or trait to any other finite number changes nothing that I get back.
13. The check for bunching gives the same answer, whatever I leave out.
14. Changing the scores' unit, as from whole numbers to tenths, changes no count, no warning and no verdict.
15. With nothing left out, I get no effect when the nearest score on each side has plenty of records, and they're all treated, or none is. Plenty is 30, not all in one cluster.

## Other rules
- With `leave_out_within`, the records that are at most that far from the cutoff are left out of the estimate, the false cutoffs and the traits. Those are then what dropping the records by hand would give, but for rule 4.
- A record that's further only by rounding is left out too. Rounding is as it is for distinct scores, below, and is judged from all of the scores on the record's own side, even for a trait that some of them lack.
- If the records that are kept give an effect, the look for a smooth climb is taken again with the left-out ones put back, apart from any at the cutoff itself. It reads only their scores, treatment and clusters, and can only withhold the effect.
- A line's window that's chosen from the data holds at least 10 records, if the side has that many, and so do the pilot window and the others that it's chosen in. Records that share both a cluster and a score count as one toward that. The check for bunching and the closer look at the treated share have no such floor. The line's window doesn't reach for outlying scores (past the upper quartile of the distances by three times their spread), unless it needs them for a minimum.
- A given width stands if it holds the minimum of scores, and 4 clusters. A window that's widened has its edge one average gap past the last score or record that it needs, or past the fourth cluster's nearest record. A hole beside the cutoff is no part of that average, whether I asked for it or my data has it.
- A chosen width that's under a quarter past the nearest score is compared with one that's a quarter past it, and the one with less estimated error is taken. The pilot window always goes that far.
- A side with fewer than 4 clusters is refused with its count, and a false cutoff or a trait is then untested. Too few scores, on either side, is reported first.
- If a window's other clusters have too few scores to fix a curve without one of them, the study still gets an interval. That cluster's noise is measured from their line, or else their mean.
- In the check for bunching and the look for a climb, clusters are never taken to have less noise than independent records would. Toward a climb, exceptions on a side that all lie in one cluster count no more than a single record can.
- If a side's outcome is constant, its window takes in the whole side.
- Scores that differ only by rounding count as one distinct score: their distances from the cutoff agree to 10 digits, or to the tenth digit of the side's upper quartile of distances, or to the last few bits of the cutoff. The side of a score is still decided exactly.
- A tie-breaker counts as rounding, wherever these notes speak of that. A side has one if its scores lie in clumps, and the widest clump is under a hundredth of the narrowest gap between clumps. Scores within a hundredth of that gap then count as one. A lone clump goes by its gap from the cutoff.
- Clumps are judged from a side's nearest three quarters of different scores, or its nearest half of records if those reach further. It takes five scores there that are tied to the one before.
- A record that's on a window's edge but for rounding is outside it, for every count, minimum and warning.
- The treated share is fitted in the outcome's window. Both its jump and its bias-corrected jump have to reach `min_treatment_jump`. A share that falls at the cutoff counts as much as one that rises.
- Where the treated share isn't level, its jump is also tested in a window of its own, whatever `width` says. That window has one width for both sides and holds the minimum of scores, and it moves no line. The jump there must go the same way, exclude zero, reach `min_treatment_jump`, and keep half of its size after correction. Nor may the nearest scores belie it, as they do if each has 10 records (or clusters, if they name any), and the gap between their shares is under half of the jump and short of it by two standard errors. If the minimum is over 5, the jump must also do all that in a window that needs only 5. Otherwise, or if a window can't be fitted, the effect is withheld as `:smooth_treatment_change`.
- An effect that rule 15 withholds is a `:smooth_treatment_change`, unless the treated share's jump is too small or could be chance. If records are left out, that rule goes by the nearest scores that are kept, and again by the nearest that aren't at the cutoff.
- The check for bunching flags an excess on either side. It uses one width for both sides, which it chooses itself, whatever `width` says. If one side needs more to hold the minimum, the other follows by at most one gap between scores, and the wider is reported.
- The check for bunching cuts its width by a quarter for as long as the density bends by 5 standard errors within one, two or four times that width, on either side. If the minimum stops that, it fits quadratics only if the density bends as much within twice the minimum's width. A bend is looked for only from a side's first common score, so an empty hole next to the cutoff isn't one.
- If a tie-breaker or rounding splits one score between the sides, the check for bunching counts all of it on one side. That's the rule's side if a record is exactly at the cutoff, and otherwise the one that has most of its records. The other side needs its minimum of scores without it. Everywhere else the exact score decides.
- The check for bunching reads the grid from the scores that are common near the cutoff. Those between them are passed over while they hold under a quarter as many records, but their records still count.
- The check for bunching runs with 4 clusters on a side, even at a confidence that so few can never reach.
- On a grid, a score next to the cutoff that nobody has is a hole in the side that the rule gives it to. So a large study looks bunched if its records at the cutoff were dropped, or its scale skips that score.
- A false cutoff takes the real cutoff's rule, and chooses its own window unless `width` is given. One that's exactly at the real cutoff is reported as untested.
- Each trait chooses its own window unless `width` is given. A record whose value is unknown is left out of that trait's check alone.
- Whether an outcome is yes/no is decided from all of the records that aren't left out, for a false cutoff and a warning too. For a trait, it's decided from its known values among those.
- A report prints four significant digits, or more if it takes more to show two digits of an interval's length. An interval of zero length is printed in full. A false cutoff's score gets six, or enough for two digits of the lines' narrower window.
