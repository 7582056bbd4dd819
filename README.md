# shapelets

This Stet package learns what tells labeled recordings apart, and shows you its evidence. Give it some recordings that are marked good or faulty, or with any other labels. It finds the short stretches, called shapelets, that best separate them, and makes those the questions of a small decision tree. A new recording then gets a label, along with where and how closely it matched each shapelet.

```text
leak (10 of 10)
  pump-1[51..59] fits best at 7..15, at distance 1.35 (beyond 0.871)
  pump-26[36..48] fits best at 5..17, at distance 0.488 (within 0.654)
  ▃▄▃▃▃▃▃▃▃▂▂▁▂▂▃▄▅▅▆▅▆▆▆▆▆▆▆▅▅▅▅▅▄▄▄▄▄▃▃▃▃▃▃▃▃▄▄▄▄▄▄▅▅▅▅▅▆▆▆▆▆▆▆▅▅▅▅▅▅▄▄▄
       ^^^^^^^^^^^^
```

That verdict is from the demo. To see the rest, run `stet build demo/main.stet -o tmp/demo && tmp/demo`.

## Training and classifying
Add the package to your project with `stet add PATH/TO/THIS/FOLDER local/shapelets`. This program trains a classifier on four recordings, and then labels a new one:

```stet
import local/shapelets { Options, Recording }

fn main() {
  recordings = [
    Recording { name: "mon", label: "good", values: [1.0, 2.0, 3.0, 4.0, 5.0, 6.0] },
    Recording { name: "tue", label: "good", values: [2.0, 3.0, 5.0, 6.0, 7.0] },
    Recording { name: "wed", label: "faulty", values: [1.0, 2.0, 9.0, 1.0, 5.0, 6.0] },
    Recording { name: "thu", label: "faulty", values: [2.0, 3.0, 4.0, 9.0, 2.0, 6.0] },
  ]

  classifier = shapelets.train(recordings, Options { lengths: [3] })
  Console.print("{classifier}")

  verdict = classifier.classify([10.0, 20.0, 30.0, 40.0, 95.0, 20.0, 60.0, 70.0])
  Console.print("{verdict}")
}
```

It prints the tree, and then the verdict:

```text
if wed[2..5] fits within 0.856
  faulty (2 of 2)
else
  good (2 of 2)
faulty (2 of 2)
  wed[2..5] fits best at 4..7, at distance 0.0385 (within 0.856)
```

The tree asks whether the three values `wed[2..5]` fit anywhere in a recording. They fit the new one closely at `4..7`, so it's faulty. Positions count from 0, and a range leaves out its end. "2 of 2" says that two training recordings gave the same answers, and that both had this label.

Before you rely on a classifier, assess it as described below, and read [Limits that can mislead you](#limits-that-can-mislead-you).

### Options
| Option | Default | Meaning |
|-|-|-|
| `lengths` | 4, 8, 16 and so on, up to half of the shortest recording | The lengths of the excerpts to try |
| `stride` | 1 | Only excerpts that start at a multiple of this are tried |
| `min_examples` | 2 | The fewest training recordings on either side of a question |
| `max_questions` | 5 | The most questions that one verdict takes |
| `comparison` | `:shape` | `:shape` ignores a stretch's level and size, `:centered` only its level, and `:raw` nothing |

### What you get back
- A **verdict** has a `label`, the two counts as `agreeing` and `total`, and `steps`. Each step has its `question`, the `start`, `end` and `distance` of the best match, and `is_near`, which says whether that's within the question's threshold.
- A **question** has a `threshold`, its information `gain` in bits, and a `shapelet`, which has its `values` and the `source` and `start` that they came from. It also has a `slack`, which allows for rounding. The whole tree is in `classifier.root`.
- A **distance** is the root mean square difference at the place where the shapelet fits best. A step that's beyond its threshold prints as many decimal places as it takes to show that, as in "at distance 1.001 (beyond 1.000)".
- A stretch is **flat** if the signal stands still there, as it does with a stuck sensor or padding. When only shape counts, a flat place is at distance 2, the greatest possible, from a shapelet that isn't flat, so it's never near one. A flat shapelet is at 0 from a flat place and 1 from any other, so being stuck can itself be learned.

### What's refused
`train` fails with a `TrainError` if a recording is empty or shorter than one of the lengths, two share a name, there are too few recordings or labels to split, or no excerpt helps. `classify` fails with a `ClassifyError` if the recording is shorter than a shapelet that it's asked about. Both refuse NaN, infinities and values beyond ±1e140, where a sum of squares could overflow. Indexes, integer arithmetic and the options' ranges are checked at run time, so an option below 1 panics.

### Saving and loading
To save a classifier, call `json.encode_deep(classifier)`, and to load it, call `json.decode<shapelets.Classifier>(text)`. Loading refuses a classifier, with a reason, unless all of these hold:
- Its shapelets can be measured.
- Each threshold is finite and not negative, and each slack is from 0 to its threshold.
- When only shape counts, each threshold is below 2, even with its slack.
- Each gain is from 0 to 1 bit, plus 1e-7 for rounding.
- Each leaf's `agreeing` is from 1 to its `total`.

## Assessing how well it does
To learn how well training does on recordings that it hasn't seen, call `assess`, which cross-validates. It deals the recordings into folds, and for each fold it trains on all the other recordings and classifies the fold's own. This uses the demo's recordings and options:

```stet
assessment = shapelets.assess(recordings, options, folds: 5)  // 5 is the default.
Console.print("{assessment}")
```

```text
29 of 30 right, 1 wrong, 0 without a verdict
baseline: always guessing the most common label gets 10 right

true label  called good  called knock  called leak  no verdict
good                 10             0            0           0
knock                 0            10            0           0
leak                  1             0            9           0

pump-20 (leak, fold 0) was called good (8 of 8)
  pump-1[51..59] fits best at 28..36, at distance 1.39 (beyond 0.874)
  pump-26[35..47] fits best at 41..53, at distance 0.610 (beyond 0.601)
```

Unless more than the baseline are right, it also warns that this is no better than guessing.

- An **assessment** has the totals `right`, `wrong` and `without_verdict`, the `baseline` and `beats_guessing()`, a `table`, `judgments`, and the `extra_count`.
- There's a **judgment** for each recording, in the given order, with its `name`, true `label`, `fold` and `outcome`. That's `:verdict(verdict)`, `:not_trained(reason)` if its fold's training was refused, or `:not_classified(reason)` if it's too short for a question on its path. `is_right()` and `given_label()` read the outcome for you.
- The **table** has a row for each true `label`, in byte order. A row's `given[i]` is how many got the label of row i, and its `without_verdict` is how many got none.

`assess` fails with the same `TrainError` as `train` for input that's refused before any excerpt is tried, and with a `FoldError` for fewer than two folds or only one group.

### Groups
Name a group for recordings that resemble each other, such as one machine's, as in `Recording { name, label, values, group: "pump 7" }`. A group stays in one fold, and may mix labels. A recording that names none is a group by itself, and training ignores groups. Folds count from 0, and if there are fewer groups than folds, each group gets its own. NOTES.md has the rule for dealing them.

### Extras
To learn from recordings without scoring them, give them as `extras`. Staged faults are an example: they can help to find the rare real ones, but they're easy, so judging them would flatter the score. Here `real` is three good recordings and a faulty one, and `staged` is two more faulty ones:

```stet
assessment = shapelets.assess(real, options, extras: staged)
Console.print("{assessment}")
```

```text
4 of 4 right, 0 wrong, 0 without a verdict
extra recordings to learn from: 2
baseline: always guessing the most common label gets 3 right

true label  called faulty  called good  no verdict
faulty                  1            0           0
good                    0            3           0
```

- An extra is never judged, and never counts in the totals, the table's cells or the baseline. A label that only extras have gets a column, and a row of zeros.
- The folds are dealt from the judged recordings alone, so those still have to make two groups. A fold's training takes the other folds' recordings and then the extras, in their given order. A shapelet may come from an extra.
- An extra that names a group is left out of the training for the fold that judges that group. So a fault that was staged on pump 7 helps to judge the other folds, but not pump 7's. The `extra_count` is still how many were given.
- Training's refusals apply to the judged recordings followed by the extras, as one list. So every name has to differ, and the judged recordings may all have one label if an extra has another.

### Choosing options
To choose options, give `choose` a list. It assesses each on the same folds, and the one with the most right wins, or the earliest if several tie.

```stet
options = shapelets.Comparison.all.map(comparison => Options { comparison })
choice = shapelets.choose(recordings, options)
Console.print("{options[choice.winner].comparison}: {choice.assessments[choice.winner]}")
verdict = choice.classifier.classify(values)  // It was trained on all the recordings.
```

`choose` takes `extras` too. It gives the same ones to each assessment, and trains its classifier on the judged recordings followed by all the extras.

`choose` fails with a `ChoiceError` if the list is empty. If an assessment or the last training is refused, it fails with that reason.

## Limits that can mislead you
A verdict can be wrong in these ways:
- **A fault at the very edge of a recording can be missed,** since a shapelet has to fit whole. One that's learned as 0 0 4 0 misses 0 4 0 0 0 0, which gets the other label with no warning.
- **A recording that's longer than the training ones is likelier to match by chance.** Of 200 good ones, 35 were called faulty at the trained length of 100, 174 at 1,000, and all at 10,000.
- **Length alone can pass for a fault.** The same noise at 60 and at 1,000 values got 36 of 40 right.
- **One short recording or extra shortens the default lengths.** An extra of 8 values took 40 of 40 right down to between 19 and 30. If you name the `lengths`, a recording that's too short is refused instead.
- **A flat stretch can be near a faint shapelet** when the comparison is `:centered` or `:raw`, since it's then measured like any other.
- **An overload code or a fill value, such as 9.9e37, is measured like any value,** so take those out first. A single one looks like a spike. When the comparison is `:centered`, a run of them that wobbles in its last digit has so much slack that it ties with any place.
- **Differences past about 15 digits are lost,** or 13 when only shape counts. If your values carry more error than a few roundings, as they do after subtracting a large offset, round them to the sensor's places first. [What counts as equal](#what-counts-as-equal) has the details.

A score can give the wrong idea in these ways:
- **A leaf's counts don't say how well it does on new recordings.** Trained on pure noise, they can claim 100%.
- **Getting no warning doesn't show that a score beats luck.** On pure noise, 21 of 40 assessments of 30 recordings got none.
- **A classifier can score well just by knowing the machine,** unless each machine's recordings name a group.
- **A copy under another name can be learned from,** unless both name the same group.
- **An extra that names a group is kept from that group's whole fold.** If all your faults were staged on one machine, nothing in its fold learns from them.
- **A winner's score flatters it a little,** since `choose` picked it for doing well on these very recordings, and partly by luck. The more options you try, the more it does. For a fair score, try the classifier on recordings that took no part in the choice.
- **When faults are rare and faint, `choose` may give a classifier that never reports one,** as it did in 10 of 12 tries.

Saving and loading have two more:
- **A classifier can work and yet be too deep to save.** Training allows a `max_questions` above 128, but saving fails if a path has more questions than that.
- **Nothing checks that a loaded classifier came from training,** so its counts and sources are taken on trust.

## Speed
Training uses all cores. It gives up on a place once that can't be the closest, and on a candidate once it can't win, which saves the most when there are few labels and a clear difference. The time grows with the square of the number of recordings, and faster than that with their length. For long ones, name the `lengths` that you expect a fault to have, and raise `stride` to a fraction of those.

A signal that fades to zero takes up to about three times as long as one that stops dead, and usually less than twice. On a processor without AVX-512, one that stays near 1e-150 for its whole length can take four times.

An assessment takes about as long as its trainings together, which are one for each fold, and include the extras. Choosing takes an assessment for each of the options, and one more training.

These times are from bench/main.stet, on four cores and very noisy data. A verdict took under 0.1 ms in each case.

| Recordings | Values in each | Labels | `stride` | Training |
|-:|-:|-:|-:|-:|
| 50 | 150 | 2 | 1 | 0.05 s |
| 100 | 300 | 2 | 1 | 1.3 s |
| 100 | 300 | 6 | 1 | 7 s |
| 200 | 1,000 | 2 | 8 | 20 s |

## What's proved, and what's tested
The claims are on `train`, `classify`, `assess` and `choose` in shapelets.stet, and in proved.stet. They cover every call that returns or fails. They don't rule out a panic, or say how long a call takes.

Below, a *candidate* is an excerpt that the options say to try. A question *splits* the training recordings that reach it into near and far. A split's *score* says how well that tells their labels apart, and its *gap* is how far apart the two sides' distances are. A distance's *slack* is how far rounding can have moved it, as the next section explains.

These are proved of training:
- Every shapelet is an actual slice of the training recording that it names.
- Giving up early never changes a question. It has the excerpt and threshold that would win if every candidate were measured in full.
- No candidate has a better score than the winner, or the same score and a wider gap. Of several unbeaten ones, the shortest wins, and then the earliest.
- Every split leaves at least `min_examples` on both sides, and never parts two recordings whose distances count as equal.
- No other threshold for that shapelet has a better score, among those that keep the last rule and lie outside every distance's slack.
- A branch ends only if it has used up `max_questions`, its recordings all have one label, or no candidate has an allowed split that improves the score. No verdict takes more than `max_questions`.
- Training refuses just the input that's listed under "What's refused", and its reason is true of that input.

These are proved of verdicts:
- The steps are the questions on the path to the label. Each has the least distance at any place where the shapelet fits whole, and the first place that ties with it. It's near just if that distance is below the threshold, or counts as equal to it.
- When only shape counts and the shapelet isn't flat, a step that reports a flat place is at distance 2 and isn't near. No other place is then closer, by more than the arithmetic's own rounding. That goes for a loaded classifier too.
- With a classifier from `train`, every training recording gets a verdict, from the leaf that counted it.
- With such a classifier, a verdict's `total` is how many training recordings give the same answers. Its label is their most common one, and `agreeing` is how many have it.
- A recording is refused just if it has a value that can't be measured, or is too short for a shapelet on its own path. The reason is true of it.

These are proved of assessing:
- No recording is judged by a classifier that learned from it or from its group, even through an extra. This goes by names and groups alone, and doesn't compare values.
- A recording's verdict, or the reason that it has none, is exactly what `train` and then `classify` give. That training takes the other folds' recordings, and then the extras that share no group with any recording in its fold, all in their given order.
- There's one judgment for each judged recording, in order, and none for an extra. Each is counted once in the totals and once in the table, where it belongs.
- The table has every true label, including the extras', in byte order. The baseline is how many judged recordings have their most common label, and `extra_count` is how many extras were given.
- An assessment is refused just if there are fewer than two folds or judged groups, or if `train` would refuse the judged recordings and extras together before trying any excerpt. The reason is true of the input, and a `TrainError` is the one that `train` gives.

These are proved of choosing:
- Each of the options is assessed on the same folds, with the same extras. The winner is the earliest with the most right.
- The classifier is what `train` gives with the winner's options, for the judged recordings followed by the extras.
- A refusal's reason is true of the input. If it's that no excerpt helps, that's so for the winner's options, though other options might have trained.

The proofs stop at the things below, which are only tested. A *plain model* is a slow, simple version in the tests.
- **Dealing.** It's proved to keep each group whole, and to ignore the extras. Which fold a group goes to, how many folds there are and that none is empty are compared with a plain model.
- **The score.** It's proved to come from how many recordings of each label are on each side. That it ranks splits by their information gain is compared with a plain model, and so is a question's `gain`. Its logarithms are rounded to 32 binary places.
- **What a comparison ignores.** A distance is proved to be the root mean square difference, in floats, between two shifted and scaled stretches, or 0 or 2 at a flat place when only shape counts. The shift and the scale, which also decide what's flat, are compared with a plain model. Extreme values are tested to give finite distances.
- **Tiny values.** For speed, a value below 1e-200 is taken as 0, and a difference below 1.5e-154 may be squared another way. The proofs take both as given. On drawn tiny values, squares and distances under all three comparisons are tested to be what plain arithmetic gives, to the last digit. The one known exception is a stretch that's built so that every sum toward its mean is an exact tie. The last digit of its centered or shape distance can differ, which is tested to be within its slack.
- **What counts as equal.** The proofs take the slack's size as given, so they'd hold for one so large that every place tied and every distance was near. That does happen to a wobbling run of overload codes, as the limits above say. The slack is tested to be small on signals that fade, settle or get stuck, and to cover the rounding of recordings in other units and on other levels.
- **Gaps.** Tests check how wide a split's gap is, that its threshold lies in the middle, and which of one excerpt's equally good thresholds it gets.
- **Defaults.** Tests check which lengths are tried if you name none, the default number of folds, and that there are no extras by default.
- **The rest.** Tests cover `beats_guessing()` and its warning, printing, saving and loading. They also check that training ignores groups, that whatever it gives will load, and that valid input never panics.
- **The optimized build.** test/optimized.sh runs all the tests on it. It also checks that builds with and without AVX-512 give a development build's answers to the last digit, and an exhaustive search's winner on real threads. That covers the vector code that the testing machine can run.
- **Time.** test/speed.sh times fading signals against ones that stop dead, and a large `min_examples` against a single question.

## What counts as equal
Floats round, so distances that are equal on paper can differ in their last digits. Each distance therefore has a slack, and **two distances count as equal if they differ by no more than their slacks together.**

```text
slack = 5e-16 × (level + length × (range + distance))
```

The level is the size of the shapelet's mean or, unless the comparison is `:raw`, of the matching stretch's if that's larger. The length and range are the shapelet's. When only shape counts, a level or a range is measured in its own stretch's standard deviations. Unless the comparison is `:raw`, a flat stretch has a level of 0. When it's `:centered`, that's a stretch whose values are all the same. When only shape counts, a flat place's distance is exact, and has no slack at all. A gap between two distances has the sum of their slacks, and a threshold in it has their mean.

No threshold parts equal distances, and a distance that equals a threshold is near. A verdict gives the least distance, and the first place whose distance equals it. Of two splits with the same gain, the one with the wider gap wins, and equal gaps tie.

**The limit** is about 15 digits of the values. A real difference within the slacks is lost, so on a level of 1,000,000,000, distances that differ by 0.00001 are told apart, and those that differ by 0.0000005 aren't. A difference of just a few slacks may count in one comparison and not in another. Differences below about 1e-160 are too small to square, and count as none on any level. The slack covers reading a value from a decimal, and a rounding or so more.

**When only shape counts,** the limit is about 13 digits. A stretch counts as flat if its standard deviation is below 5e-14 of its level, or below 1e-160. So the level adds at most 0.01 to a slack, and comes near that only where a signal has all but stopped moving. The place that's reported can then be up to 0.02 farther than the least distance. That's never a flat place, which only ties with one that's at 2 to within the arithmetic's own rounding.

## If you used an earlier version
A pattern that takes a `Recording` apart has to name its `group`, or end with `..`. The same goes for an `Assessment` and its `extra_count`.

Older saved classifiers still load, and one that was saved without a `slack` gets 0. Train one again in these cases:
- It was saved without a `slack`, and its threshold ran between equal distances. They're all near now, so its counts are no longer true.
- It was trained on signals that fade or settle, before the limits for shapes under "What counts as equal" applied.
- It compares by `:shape`, one of its training recordings had a flat stretch as long as one of the lengths tried, and it was saved while a flat place was at distance 1 from every shape. Its verdicts use the new distance, but its questions, thresholds and counts were worked out with the old one. Other classifiers needn't be trained again for this change.

## Working on the package
A change has to pass `stet prove --thorough`, and then `stet test --thorough --scripts`. NOTES.md has the rules that must always hold.

- **shapelets.stet** has everything that's public, with its claims. The rules that take several calls to state are in proved.stet.
- **src/** does the work. `growing` builds the tree, `search` finds each question, `splitting` sets its threshold, and `pruning` gives up on hopeless candidates. `matching` finds where an excerpt fits best, with the help of `comparing`, `pattern`, `windows`, `slack` and `tiny`. A `_model` file says what its module promises, and a `_proofs` file says why that holds.
- **tests/** has the Stet tests that span modules, which `stet test` runs along with each module's own .tests file. Their helpers are there too: `cases` and `assessment_cases` build inputs by hand, `samples` draws them, and `plain`, `plain_floats` and `exhaustive` are slow models.
- **test/** has the shell scripts, which run only with `--scripts`. They check what only an optimized build shows, which is vector code, real threads and time. The programs that they build are tests/built_*.stet, since Stet would run a program in test/ as a script of its own.
