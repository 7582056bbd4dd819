# Reviews

## 2027-01-08, at 0517dab
One bug, which is about time. No answer broke a rule of SPEC.md, README.md or NOTES.md.

### What was tried
All of it went through an optimized build of a caller in another package.
- 2,400 random calls of `choose`, against a new model with exact gains and 70-digit distances. They had many ties, groups, extras, uneven lengths, all the options, and other units and levels. Folds, shapelets, places, verdicts, tables, winners and which calls were refused all agreed. Every classifier read back from JSON.
- The ticket's six cases, the demo, and empty, wide and control-character names and labels.
- Saved classifiers that were cut short at every byte, edited, or 127 to 130 questions deep.
- Times, changing one thing at once: each option, the order and the unit, flat, periodic and fading signals, 150 labels, 5,000 recordings, 200 folds, and a verdict on a million values.
- Pure noise: 82 of 200 assessments of 30 recordings got no warning, much as the README says.

### Bug: a signal that fades to zero takes minutes to train on, where seconds would do
**Input.** Ten recordings of a smoothed signal, which goes quiet after 50 of its 12,000 values. Such a filter never quite reaches 0, and these end at about 2.5e-323.

```stet
recordings = List.filled_by(10, k => {
  var y = 0.0, values = List<F64>()
  for i in 0..12_000 {
    knock = if k % 2 == 1 and i == 20 + k % 7 { 2.0 } else { 0.0 }
    y = 0.9 * y + 0.1 * (if i < 50 { (F64(i) / 3.0 + F64(k)).sin() + knock } else { 0.0 })
    values.push(y)
  }

  Recording { name: "r{k}", label: if k % 2 == 1 { "faulty" } else { "good" }, values }
})
options = Options { lengths: [16], comparison: :raw }
```

**The right answer** is the tree "if r2[22..38] fits within 0.0383", in about the time that it takes when the tails are 0. The README expects signals that fade, and says that differences below about 1e-160 count as none. Its section on speed gives no warning.

**What it did.** It gave that tree every time, but on four cores of an Intel Xeon it took:

| Values | `train` | `assess` |
|-|-:|-:|
| As above | 102 s | 366 s |
| Those below 1e-200 set to 0 | 12 s | 42 s |
| Those below 1e-100 set to 0 | 6 s | not timed |

With `:centered`, training took 19 s against 6 s, and `:shape` wasn't slowed. With 0.6 and 0.4 in the filter, 20 recordings of 3,000 values and the lengths 16 and 32, `:raw` took 31 s against 1.6 s. Other processors may differ.

### For the owner to decide
These follow the written rules, but could hurt a user.
1. **One short extra can spoil every fold.** The default lengths come from the shortest recording, extras included, and a staged fault may well be a short clip. Forty noisy recordings of 128 values, half with a ripple of 32, got 40 right. With one extra of 16 values they got 37, and with one of 8 they got 20. Nothing says that the lengths changed.
2. **An extra that names a group is kept from the other groups in that fold too.** This bears on the first open question in NOTES.md. Take good 1, 2 in p1, good 2, 1 in p2, and good 3 and faulty 9 in p3, with the extras faulty 10, 12 in p1, compared raw in 2 folds with a minimum of 1. p3 shares p1's fold, so its fault gets no verdict, and 2 of 6 are right. If the extras name no group, all 6 are. The report says both "extra recordings to learn from: 2" and "training needs recordings with at least two different labels", and never that extras were left out.
3. **A copy under another name is learned from.** Thirty recordings of noise got 13 right, with the warning. With renamed copies of them as extras they got 27, with none.
4. **A tie can make an idle stretch the sign of "good".** Train with the defaults on good 0 0 0 0 0 0 twice, and then faulty 0 0 4 0 0 0 twice. The question is about a flat excerpt, so 0 0 4 0 0 0 0 is called good, though it holds a whole faulty recording. If the faulty ones are given first, it's called faulty.
5. **A printed distance can look the same as its threshold,** as in "at distance 1001 (beyond 1001)" for 1000.7 against 1000.6.
6. **Loading takes some numbers that can't be true,** such as a gain of 1e9 bits, or a threshold of 100 for shapes, which calls everything near. The README's list of checks is right, but rule 6 in NOTES.md promises more.

Two limits that the owner has settled are as the README says. A fault at the very edge is missed. When centered, a run of 9.9e37 that wobbles in its last digit ties with anything, and was called faulty "at distance 1.335686945314077e+22 (within 0.866)".

## 2027-01-08, at 401ca21
A second look at the same code, where the first didn't look. Two bugs: one gives wrong labels, and a lesser one is about time. The first review's bug is still open.

### What was tried
All of it went through an optimized build of a caller in another package.
- Idle stretches beside faint faults, new recordings much longer than the training ones, rare faults, and a few wrong labels.
- 30,000 calls with values such as ±1e140, 5e-324, -0 and neighboring floats, and options up to 2^56 - 1. None panicked. The 14,669 classifiers gave the same verdicts after Python had rewritten their JSON.
- Saved classifiers that were doubled, or had a byte order mark, or a repeated, missing or misspelled key.
- 3,000 calls without extras, against the code from before extras (bd9f4ed). Every answer and printed line agreed.
- 665 classifiers saved by the first version (75fb24b). All loaded, and a label or count changed only where a distance equaled a threshold, as the README says.
- 32 assessments from tasks at once, and on one core. They gave the same reports as one at a time.
- Memory, with 1,000 recordings of 400 values, and with many ties in 4 of 20,000. It stayed near 30 MB or below.

### Bug 1: an idle stretch passes for a match, and changes the label
**Input.** Train with the defaults on good 1 2 3 4 and 1 2 4 5, named a and b, and then faulty 4 3 2 1 and 5 4 2 1. The tree calls a recording good "if a[0..4] fits within 1.07". Classify 4 3 2 1 1 1 1, which falls and then rests.

**The right answer** is faulty. It holds a whole faulty recording, and never rises. Rule 5 in NOTES.md says that "a stretch where the signal is idle never passes for a match that it isn't, or hides one", and these values are far from any limit on digits.

**What it did.** It took the rest for a rise, with no warning:

| Values | Verdict | a[0..4] fits best |
|-|-|-|
| 4 3 2 1 1 1 | faulty (2 of 2) | at 2..6, at distance 1.88 (beyond 1.07) |
| 4 3 2 1 1 1 1 | **good (2 of 2)** | at 3..7, at distance 1.00 (within 1.07) |
| 4 3 2 1 1 1 0.999 | faulty (2 of 2) | at 2..6, at distance 1.88 (beyond 1.07) |
| 0 0 0 0 | **good (2 of 2)** | at 0..4, at distance 1.00 (within 1.07) |

**It happens on noisy data too,** again with the defaults:

```stet
var rng = random.new(1)
recordings = List.filled_by(20, k => Recording {
  name: "r{k}",
  label: if k % 2 == 1 { "faulty" } else { "good" },
  values: List.filled_by(300, i => {
    ripple = if k % 2 == 1 and 100 <= i < 228 { 1.2 * (0.8 * F64(i)).sin() } else { 0.0 }
    20.0 + rng.normal() + ripple
  }),
})
```

This gives faulty "if r19[105..169] fits within 1.01". Of 100 new good recordings, all were called good. With 128 values of 20.0 added to each, as from a stuck sensor or from padding, **all 100 were called faulty (10 of 10)**, as in "fits best at 300..364, at distance 1.00 (within 1.01)". So was a recording of nothing but zeros. With the ripple at random places, 35 of 40 trainings did the same, and a jitter of 0.01 on the idle stretch brought the right labels back.

Idle stretches also hide the ripple from an assessment. With `lengths: [128]`, the recordings above get 20 of 20 right, and 10 if each has that padding. With the default lengths they get 19 and 18.

NOTES.md does say that a flat stretch is at distance 1 from any other shape, and the program follows that line. On these inputs it conflicts with rule 5, which must always hold. The README gives no warning. Unlike point 4 above, the shapelet here isn't flat.

### Bug 2: a large `min_examples` takes minutes over sides that are too small to split
**Input.** 1,000 recordings of 400 values, each sin(i / 20) plus noise with a deviation of 0.2. Every other one is faulty, and has 1.5 × sin(0.8 j) added to 32 values at a random place. One good and one faulty recording have their labels swapped. Train with `lengths: [32]` and `min_examples: 300`.

**The right answer** is a tree with one question, and 499 of 500 on each side. A side of 500 can't leave 300 on both of its own, so that should take as long as it does with `max_questions: 1`, which was 33 s.

**What it did.** It gave that same tree after 191 s, on four cores. With the default `min_examples`, a tree of three questions took 43 s. On 200 recordings of 500 values, a minimum of 60 took 9.3 s against 2.3 s. Few users will set so large a minimum.

### For the owner to decide
These follow the written rules, but could hurt a user.
1. **A long recording is likelier to match by chance, and nothing says so.** Classifiers were trained on noisy recordings of 100 values, half with a knock. Of 200 new good ones, they called 3 faulty at that length, 40 at 1,000 values and 152 at 10,000. An assessment of the training recordings can't show that.
2. **Length alone can pass for a fault.** Forty recordings of the same noise, with 60 values if faulty and 1,000 if good, got 33 to 37 right in four assessments, against a baseline of 20. Staged faults may well be shorter than real recordings.
3. **When faults are rare, `choose` favors a classifier that can never report one.** With 6 faint faults among 60 recordings, and `min_examples` of 2, 5 or 15, it returned a tree with no faulty leaf in 10 of 12 tries. In 8 of those, options that lost had found some faults. The winner's assessment does warn that it's no better than guessing.
