# Reviews

## 2027-01-08, at 0517dab
One bug, which is about time. No answer broke a rule of SPEC.md, README.md or NOTES.md.

### What was tried
All of it went through an optimized build of a caller in another package.
- 2,400 random calls of `choose`, against a new model with exact gains and 70-digit distances. They had many ties, groups, extras, uneven lengths, all the options, and other units and levels. Folds, shapelets, places, verdicts, tables, winners and which calls were refused all agreed. Every classifier read back from JSON.
- The ticket's six cases, the demo, and empty, wide and control-character names and labels.
- Saved classifiers that were cut short at every byte, edited, or 127 to 130 questions deep.
- Times, changing one thing at once: each option, the order and the unit, flat, periodic and fading signals, 150 labels, 5,000 recordings, 200 folds, and a verdict on a million values.
- Pure noise: 82 of 200 assessments of 30 recordings got no warning, much as the README says.

### Bug: a signal that fades to zero takes minutes to train on, where seconds would do
**Input.** Ten recordings of a smoothed signal, which goes quiet after 50 of its 12,000 values. Such a filter never quite reaches 0, and these end at about 2.5e-323.

```stet
recordings = List.filled_by(10, k => {
  var y = 0.0, values = List<F64>()
  for i in 0..12_000 {
    knock = if k % 2 == 1 and i == 20 + k % 7 { 2.0 } else { 0.0 }
    y = 0.9 * y + 0.1 * (if i < 50 { (F64(i) / 3.0 + F64(k)).sin() + knock } else { 0.0 })
    values.push(y)
  }

  Recording { name: "r{k}", label: if k % 2 == 1 { "faulty" } else { "good" }, values }
})
options = Options { lengths: [16], comparison: :raw }
```

**The right answer** is the tree "if r2[22..38] fits within 0.0383", in about the time that it takes when the tails are 0. The README expects signals that fade, and says that differences below about 1e-160 count as none. Its section on speed gives no warning.

**What it did.** It gave that tree every time, but on four cores of an Intel Xeon it took:

| Values | `train` | `assess` |
|-|-:|-:|
| As above | 102 s | 366 s |
| Those below 1e-200 set to 0 | 12 s | 42 s |
| Those below 1e-100 set to 0 | 6 s | not timed |

With `:centered`, training took 19 s against 6 s, and `:shape` wasn't slowed. With 0.6 and 0.4 in the filter, 20 recordings of 3,000 values and the lengths 16 and 32, `:raw` took 31 s against 1.6 s. Other processors may differ.

### For the owner to decide
These follow the written rules, but could hurt a user.
1. **One short extra can spoil every fold.** The default lengths come from the shortest recording, extras included, and a staged fault may well be a short clip. Forty noisy recordings of 128 values, half with a ripple of 32, got 40 right. With one extra of 16 values they got 37, and with one of 8 they got 20. Nothing says that the lengths changed.
2. **An extra that names a group is kept from the other groups in that fold too.** This bears on the first open question in NOTES.md. Take good 1, 2 in p1, good 2, 1 in p2, and good 3 and faulty 9 in p3, with the extras faulty 10, 12 in p1, compared raw in 2 folds with a minimum of 1. p3 shares p1's fold, so its fault gets no verdict, and 2 of 6 are right. If the extras name no group, all 6 are. The report says both "extra recordings to learn from: 2" and "training needs recordings with at least two different labels", and never that extras were left out.
3. **A copy under another name is learned from.** Thirty recordings of noise got 13 right, with the warning. With renamed copies of them as extras they got 27, with none.
4. **A tie can make an idle stretch the sign of "good".** Train with the defaults on good 0 0 0 0 0 0 twice, and then faulty 0 0 4 0 0 0 twice. The question is about a flat excerpt, so 0 0 4 0 0 0 0 is called good, though it holds a whole faulty recording. If the faulty ones are given first, it's called faulty.
5. **A printed distance can look the same as its threshold,** as in "at distance 1001 (beyond 1001)" for 1000.7 against 1000.6.
6. **Loading takes some numbers that can't be true,** such as a gain of 1e9 bits, or a threshold of 100 for shapes, which calls everything near. The README's list of checks is right, but rule 6 in NOTES.md promises more.

Two limits that the owner has settled are as the README says. A fault at the very edge is missed. When centered, a run of 9.9e37 that wobbles in its last digit ties with anything, and was called faulty "at distance 1.335686945314077e+22 (within 0.866)".
