# Notes

## Open questions
None.

## Rules that must always hold
1. Every shapelet is an actual slice of the training recording that it names.
2. Abandoning early never changes which tested candidate wins, or where it fits best.
3. Every split leaves at least the minimum number of examples on both sides.
4. No other allowed threshold would have a higher information gain, for that shapelet.
5. A verdict's evidence is true: it lists the questions that led to the label, each with the place where the shapelet fits best and how closely. When only shape counts, a flat stretch is never near a shapelet that isn't flat, and never hides a place that fits it better. When the comparison is centered or raw, an idle stretch is measured like any other, and can be near a faint shapelet. Within the README's limits on digits, rounding never makes an idle stretch pass for a match, or hide one.
6. Input that can't be measured is refused with a reason, and never gets a label. A saved classifier is refused as it's loaded, with a reason, if it fails one of the checks at the end of the README. Nothing else about it is checked.
7. Recordings that match a shapelet equally well are never put on different sides of its question.
8. A training recording, when classified, reaches the leaf that counted it.
9. In an assessment, no recording is judged by a classifier that learned from it or from its group, even through an extra. Its verdict, or reason, is exactly what training and then classifying gives. That training takes the other folds' recordings, and then the extras that share no group with its own fold, all in their given order.
10. An assessment counts every judged recording exactly once, and its totals and table agree with its verdicts.
11. An extra is never judged, and never counts in the totals, the table's cells or the baseline.
12. With no extras, an assessment or a choice learns from the judged recordings alone, and prints nothing about extras.
13. A step that's beyond always prints a distance larger than its threshold.
14. Every classifier that training can save still loads, including those from before a flat place was at distance 2.

## Other rules
- If splits gain the same, the one with the wider gap between its two sides wins. After that the shorter excerpt does, then the earlier recording, the earlier start and the lower threshold.
- Gaps can count as equal in a chain, where the first is narrower than the last. The winner is then the first excerpt that no other beats. Among one excerpt's thresholds, a higher one only takes over if it beats the best so far.
- A flat place's distance has no slack. If it ties with a place that's the shapelet upside down, the first of them is reported. A place that's closer by more than the arithmetic's own rounding beats a flat one, however high its level.
- A threshold lies in the middle of its gap. If the gap is so narrow that the middle can't be told from a side, the threshold lies just above the near side.
- When only shape counts, a flat place is at distance 2, the greatest possible, from a shapelet that isn't flat. A flat shapelet is at 0 from a flat place, and at 1 from any other.
- If the shortest recording has fewer than 8 values, the default length is 4, or that recording's whole length if that's less.
- A leaf takes its most common label, or the first in byte order if several tie.
- A branch ends when no allowed split gains anything. A question that gains something is kept, even if both of its sides get the same label.
- A distance or a threshold prints with at least three significant digits. If a step is beyond, both get the same number of further decimal places, the fewest that make its distance the larger. So 1.0004 beyond 0.9996 prints as 1.000 and 0.9996.
- A new recording is refused as too short only if a question on its own path doesn't fit in it.
- Only the judged recordings are dealt. Groups are dealt largest first, and equal sizes in order of first appearance. Each goes whole to the fold that so far has the fewest recordings with the label of the group's first recording. Ties go to the fold with the fewest recordings in all, and then to the lowest number.
- An empty text names a group like any other. A recording that names no group is never in the group that happens to have its name.
- An assessment is refused first for what training would refuse in the judged recordings followed by the extras, then for too few folds, and then if the judged recordings make fewer than two groups, as they do if there are none.
- An assessment's table has a row and a column for every true label of a judged recording or an extra, even one that no recording was given.
- An assessment's count of extras is how many it was given, even if a fold's training left some out.
- Choosing is refused with the reason of the first assessment that's refused.
