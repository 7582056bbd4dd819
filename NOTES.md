# Notes

## Open questions
- Are about 13 digits enough when only shape counts? A stretch that varies by less is flat. Each further digit would make the worst slack ten times larger than its 0.01, and let a signal that's settling pass for a match.
- Should a fault at the very edge of a recording be found? A shapelet has to fit whole, so one that's learned as 0 0 4 0 misses 0 4 0 0 0 0, which gets the other label with no warning. The alternative is to let a shapelet hang over the edge.
- Should a meter's overload code or a file's fill value, such as 9.9e37, be refused? It's measured like any value, so a single one looks like a spike. When centered, a run of them that wobbles in its last digit has so much slack that it ties with any place. The alternative is an option for the largest real value.
- Should `max_questions` above 128 be refused? It can train a tree that works, but fails to save.

## Rules that must always hold
1. Every shapelet is an actual slice of the training recording that it names.
2. Abandoning early never changes which tested candidate wins, or where it fits best.
3. Every split leaves at least the minimum number of examples on both sides.
4. No other allowed threshold would have a higher information gain, for that shapelet.
5. A verdict's evidence is true: it lists the questions that led to the label, each with the place where the shapelet fits best and how closely. Within the README's limits on digits, a stretch where the signal is idle never passes for a match that it isn't, or hides one.
6. Input that can't be measured is refused with a reason, and never gets a label. A saved classifier with numbers that can't be true is refused as it's loaded.
7. Recordings that match a shapelet equally well are never put on different sides of its question.
8. A training recording, when classified, reaches the leaf that counted it.

## Other rules
- If splits gain the same, the one with the wider gap between its two sides wins. After that the shorter excerpt does, then the earlier recording, the earlier start and the lower threshold.
- Gaps can count as equal in a chain, where the first is narrower than the last. The winner is then the first excerpt that no other beats. Among one excerpt's thresholds, a higher one only takes over if it beats the best so far.
- A threshold lies in the middle of its gap. If the gap is so narrow that the middle can't be told from a side, the threshold lies just above the near side.
- When only shape counts, all flat stretches match each other exactly, and are at distance 1 from any other stretch.
- If the shortest recording has fewer than 8 values, the default length is 4, or that recording's whole length if that's less.
- A leaf takes its most common label, or the first in byte order if several tie.
- A branch ends when no allowed split gains anything. A question that gains something is kept, even if both of its sides get the same label.
- A new recording is refused as too short only if a question on its own path doesn't fit in it.
