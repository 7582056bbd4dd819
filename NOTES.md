# Notes

## Open questions
None.

## Rules that must always hold
Training:

1. Every shapelet is an actual slice of the training recording that it names.
2. Abandoning early never changes which tested candidate wins, or where it fits best.
3. Every split leaves at least the minimum number of examples on both sides.
4. No other allowed threshold would have a higher information gain, for that shapelet.
5. Recordings that match a shapelet equally well are never put on different sides of its question.
6. A training recording, when classified, reaches the leaf that counted it.

Measuring and verdicts:

7. Input that can't be measured is refused with a reason, and never gets a label.
8. A verdict's evidence is true: it lists the questions that led to the label, each with the place where the shapelet fits best and how closely.
9. When only shape counts, a flat place is never near a shapelet that isn't flat, and never hides a place that fits it better.
10. Within the README's limits on digits, rounding never makes a stretch that's flat, or nearly so, pass for a match or hide one.
11. A step that's beyond always prints a distance larger than its threshold.

Assessing:

12. No recording is judged by a classifier that learned from it or from its group, even through an extra.
13. A recording's verdict, or reason, is exactly what training and then classifying gives. That training takes the other folds' recordings, and then the extras that share no group with its own fold, all in their given order.
14. An assessment judges and counts each of its recordings exactly once, and never an extra. Its totals, table and baseline agree with those judgments.

Saving:

15. Every classifier that training can save, or could in an earlier version, still loads.
16. A saved classifier that fails one of the README's checks is refused as it's loaded, with a reason.

## Other rules
- Among excerpts of one length that tie, the earlier recording wins, and then the earlier start.
- Gaps can count as equal in a chain, where the first is narrower than the last. The winner is then the first excerpt that no other beats. Among one excerpt's thresholds, a higher one only takes over if it beats the best so far.
- A threshold lies in the middle of its gap. If the gap is so narrow that the middle can't be told from a side, the threshold lies just above the near side.
- If the shortest recording has fewer than 8 values, the default length is 4, or that recording's whole length if that's less.
- If several labels are the most common in a leaf, it takes the first in byte order.
- A question that gains something is kept, even if both of its sides get the same label.
- A distance or a threshold prints with at least three significant digits. If a step is beyond, both get the same number of further decimal places, the fewest that make its distance the larger. So 1.0004 beyond 0.9996 prints as 1.000 and 0.9996.
- Groups are dealt largest first, and equal sizes in order of first appearance. Each goes whole to the fold that so far has the fewest recordings with the label of the group's first recording. Ties go to the fold with the fewest recordings in all, and then to the lowest number.
- An empty text names a group like any other. A recording that names no group is never in the group that happens to have its name.
- An assessment is refused first for what training would refuse, then for too few folds, and then if the judged recordings make fewer than two groups, as they do if there are none.
- Choosing is refused with the reason of the first assessment that's refused.
