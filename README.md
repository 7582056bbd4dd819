# shapelets

A Stet package that finds the short stretches, called shapelets, which best tell labeled recordings apart. It makes them the questions of a small decision tree, so every verdict comes with where and how closely the recording matched. This is from the demo, demo/main.stet:

```text
leak (10 of 10)
  pump-1[51..59] fits best at 7..15, at distance 1.35 (beyond 0.871)
  pump-26[36..48] fits best at 5..17, at distance 0.488 (within 0.654)
  ▃▄▃▃▃▃▃▃▃▂▂▁▂▂▃▄▅▅▆▅▆▆▆▆▆▆▆▅▅▅▅▅▄▄▄▄▄▃▃▃▃▃▃▃▃▄▄▄▄▄▄▅▅▅▅▅▆▆▆▆▆▆▆▅▅▅▅▅▅▄▄▄
       ^^^^^^^^^^^^
```

To see the rest, run `stet build demo/main.stet -o tmp/demo && tmp/demo`.

## Using it
Add it to your project with `stet add PATH/TO/THIS/FOLDER local/shapelets`.

```stet
import local/shapelets { Options, Recording }

fn main() {
  recordings = [
    Recording { name: "mon", label: "good", values: [1.0, 2.0, 3.0, 4.0, 5.0, 6.0] },
    Recording { name: "tue", label: "good", values: [2.0, 3.0, 5.0, 6.0, 7.0] },
    Recording { name: "wed", label: "faulty", values: [1.0, 2.0, 9.0, 1.0, 5.0, 6.0] },
    Recording { name: "thu", label: "faulty", values: [2.0, 3.0, 4.0, 9.0, 2.0, 6.0] },
  ]

  classifier = shapelets.train(recordings, Options { lengths: [3] })
  Console.print("{classifier}")

  verdict = classifier.classify([10.0, 20.0, 30.0, 40.0, 95.0, 20.0, 60.0, 70.0])
  Console.print("{verdict}")
}
```

```text
if wed[2..5] fits within 0.856
  faulty (2 of 2)
else
  good (2 of 2)
faulty (2 of 2)
  wed[2..5] fits best at 4..7, at distance 0.0385 (within 0.856)
```

Positions count from 0, and a range leaves out its end. "2 of 2" says that two training recordings gave the same answers, and that both had this label.

- **A verdict** has a `label`, those counts as `agreeing` and `total`, and `steps`. Each step has the `start`, `end` and `distance` of the best match, `is_near`, and its `question`.
- **A question** has a `threshold` and its `slack` (see below), its information `gain` in bits, and a `shapelet`, which has its `values` and the `source` and `start` that they came from. `classifier.root` is the whole tree.
- **A distance** is the root mean square difference at the place where the shapelet fits best. It has to fit whole, so a fault at the very edge of a recording can be missed.
- **To save a classifier,** call `json.encode_deep(classifier)`, and to load it, `json.decode<shapelets.Classifier>(text)`. One that was saved without a `slack` gets 0. If its threshold ran between equal distances, they're all near now, so train it again to get true counts.

| Option | Default | Meaning |
|-|-|-|
| `lengths` | 4, 8, 16 and so on, up to half of the shortest recording | The lengths of the excerpts to try |
| `stride` | 1 | Only excerpts that start at a multiple of this are tried |
| `min_examples` | 2 | The fewest training recordings on either side of a question |
| `max_questions` | 5 | The most questions that one verdict takes |
| `comparison` | `:shape` | `:shape` ignores a stretch's level and size, `:centered` only its level, and `:raw` nothing |

`train` fails with a `TrainError` if a recording is empty or shorter than one of the lengths, two share a name, there are too few recordings or labels to split, or no excerpt helps. `classify` fails with a `ClassifyError` if the recording is shorter than a shapelet that it's asked about. Both refuse NaN, infinities and values beyond ±1e140, where a sum of squares could overflow.

## What counts as equal
Floats round, so distances that are equal on paper can differ in their last digits. Each distance therefore has a slack, and **two distances count as equal if they differ by no more than their slacks together.**

```text
slack = 5e-16 × (level + length × (range + distance))
```

The level is the size of the shapelet's mean or, unless the comparison is `:raw`, of the matching stretch's if that's larger. The length and range are the shapelet's. When only shape counts, a level or a range is measured in its own stretch's standard deviations. A gap between two distances has the sum of their slacks, and a threshold in it has their mean.

No threshold parts equal distances, and a distance that equals a threshold is near. A verdict gives the least distance, and the first place whose distance equals it. Of two splits with the same gain, the one with the wider gap wins, and equal gaps tie.

**The limit** is about 15 digits of the values. A real difference within the slacks is lost, so on a level of 1,000,000,000, distances that differ by 0.00001 are told apart, and those that differ by 0.0000005 aren't. A difference of just a few slacks may count in one comparison and not in another. Differences below about 1e-160 are too small to square, and count as none on any level. The slack covers reading a value from a decimal, and a rounding or so more. If your values carry more error than that, as they do after subtracting a large offset, round them to the sensor's places first.

## Speed
Training uses all cores. It gives up on a place once that can't be the closest, and on a candidate once it can't win, which saves the most when there are few labels and a clear difference. The time grows with the square of the number of recordings, and faster than that with their length. For long ones, name the `lengths` that you expect a fault to have, and raise `stride` to a fraction of those.

These times are from bench/main.stet, on four cores and very noisy data. A verdict took under 0.1 ms in each case.

| Recordings | Values in each | Labels | `stride` | Training |
|-:|-:|-:|-:|-:|
| 50 | 150 | 2 | 1 | 0.05 s |
| 100 | 300 | 2 | 1 | 1.3 s |
| 100 | 300 | 6 | 1 | 7 s |
| 200 | 1,000 | 2 | 8 | 20 s |

## What's proved, and what's tested
These are proved, for every call that returns:
- Every shapelet that `train` chooses is an actual slice of the training recording that it names.
- Every question leaves at least `min_examples` of the training recordings that reach it on both sides.
- No question parts two of the training recordings that reach it if their distances are within their slacks.
- No other threshold that keeps those two rules, and lies outside every distance's slack, has a better score for that shapelet.
- A leaf's `total` is the number of training recordings whose answers lead to it.
- Giving up on places early finds the same least distance, and the same first place that ties with it, as adding up every place in full. Listing and normalizing the places, and what counts as a tie between them, are only tested.
- A verdict's steps are the questions on the path to its label, each with the match that was found and the side of the threshold that it fell on.
- A recording with a NaN or an infinity never gets a verdict.

These are only tested:
- Giving up on candidates early doesn't change the winner. That's compared with an exhaustive search, ties included.
- The score is information gain over the labels, and the distance is the one described above. Both are compared with a plain model. The score's logarithms are rounded to 32 binary places.
- The slack covers the rounding, so that what's equal on paper counts as equal. Distances, sides, places and winners are compared with the plain model on whole numbers, for the same recordings in other units and on other levels.
- A leaf's label and `agreeing`, the limit on questions, the other refusals, that sound input is accepted, printing and JSON.

Indexes, integer arithmetic and the options' ranges are checked at run time, so an option below 1 panics. A loaded classifier's shapelets and thresholds are checked to be usable numbers, but not that they came from training.
