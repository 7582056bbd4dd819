// An assessment learns from its extras, and never judges them. The drawn test in assessments.tests
// has extras too.

import shapelets { Assessment, FoldError, Options, Row, TrainError }
import ./assessment_cases {
  as_extras, by_hand, folds_of, one_fault, staged_faults, totals, two_machines,
}
import ./cases { in_groups, lettered, points, raw }

test "extras are learned from, and never judged or counted" {
  found = shapelets.assess(one_fault(), raw(), extras: staged_faults())
  expect found.judgments.map(each => each.name) == ["a", "b", "c", "d"]
  expect folds_of(found) == [0, 1, 2, 3]
  expect totals(found) == (4, 0, 0)
  expect found.baseline == 3 and found.beats_guessing()
  expect found.table == [
    Row { label: "faulty", given: [1, 0], without_verdict: 0 },
    Row { label: "good", given: [0, 3], without_verdict: 0 },
  ]

  expect found.judgments[3].outcome is :verdict(d) and "{d}" == """
    faulty (2 of 2)
      a[0..1] fits best at 0..1, at distance 8.00 (beyond 5.50)
    """
}

test "a printed assessment says how many extras it was given, just after its first line" {
  found = shapelets.assess(one_fault(), raw(), extras: staged_faults())
  expect found.extra_count == 2
  expect "{found}" == """
    4 of 4 right, 0 wrong, 0 without a verdict
    extra recordings to learn from: 2
    baseline: always guessing the most common label gets 3 right

    true label  called faulty  called good  no verdict
    faulty                  1            0           0
    good                    0            3           0
    """

  with_one = shapelets.assess(one_fault(), raw(), extras: staged_faults()[..1])
  expect "{with_one}".lines()[1] == "extra recordings to learn from: 1"
}

test "a caller can build an assessment without naming its extras" {
  built = Assessment {
    judgments: [],
    right: 0,
    wrong: 0,
    without_verdict: 0,
    table: [],
    baseline: 0,
  }

  expect built.extra_count == 0
}

test "a label that only extras have gets a column, and a row of zeros" {
  recordings = points("ggg", [1, 2, 8])
  found = shapelets.assess(recordings, raw(), extras: as_extras(points("ff", [10, 11])))
  expect found.judgments.map(each => each.is_right()) == [true, true, false]
  expect found.judgments[2].outcome is :verdict(c) and "{c}" == """
    faulty (2 of 2)
      a[0..1] fits best at 0..1, at distance 7.00 (beyond 5.00)
    """

  expect found.table == [
    Row { label: "faulty", given: [0, 0], without_verdict: 0 },
    Row { label: "good", given: [1, 2], without_verdict: 0 },
  ]

  expect found.baseline == 3 and "{found}".contains("no better than guessing")
  expect shapelets.assess(recordings, raw()) fails TrainError.too_few_labels
}

test "extras come after the other folds' recordings, and don't change the folds" {
  found = shapelets.assess(two_machines(), raw(), extras: as_extras(points("gf", [0, 10])))
  expect folds_of(found) == [0, 0, 1, 1]
  expect totals(found) == (4, 0, 0)
  expect found.judgments[0].outcome is :verdict(a) and "{a}" == """
    good (1 of 1)
      d[0..1] fits best at 0..1, at distance 8.00 (beyond 5.00)
    """

  without = shapelets.assess(two_machines(), raw())
  expect folds_of(without) == [0, 0, 1, 1]
  expect totals(without) == (0, 0, 4)
}

test "an extra is left out of the training that judges its own group, and no other" {
  // Only x could teach p's fold what's good. Nothing judged is in y's group.
  extras = in_groups(as_extras(points("gf", [0, 10])), "pr")
  found = shapelets.assess(two_machines(), raw(), extras: extras)
  expect folds_of(found) == [0, 0, 1, 1]
  expect found.judgments[..2].all(each => each.outcome == :not_trained(:too_few_labels))

  training = two_machines()[..2] + extras
  for at in 2..4 {
    expect found.judgments[at].is_right()
    expect found.judgments[at].outcome == by_hand(training, raw(), two_machines()[at].values)
  }
}

test "an extra stays out of its group's whole fold" {
  recordings = in_groups(points("gggggf", [1, 2, 2, 1, 3, 9]), "ppqqrr")
  found = shapelets.assess(recordings, raw(), 2, in_groups(staged_faults(), "pp"))
  expect folds_of(found) == [0, 0, 1, 1, 0, 0]
  expect found.judgments[2..4].all(each => each.is_right())
  for at in [0, 1, 4, 5] {
    expect found.judgments[at].outcome == :not_trained(:too_few_labels)
  }

  expect totals(shapelets.assess(recordings, raw(), 2, staged_faults())) == (6, 0, 0)
}

test "a copy under another name is learned from, unless both name the same group" {
  recordings = in_groups(one_fault(), "---p")
  twin = as_extras(points("f", [9]))
  expect totals(shapelets.assess(recordings, raw(), extras: twin)) == (4, 0, 0)

  found = shapelets.assess(recordings, raw(), extras: in_groups(twin, "p"))
  expect totals(found) == (3, 0, 1)
  expect found.judgments[3].outcome == :not_trained(:too_few_labels)
}

fn has_only_shapelets_of(found: Assessment, length: Size) -> Bool {
  found.judgments.all(each => {
    each.outcome is :verdict(verdict)
      and verdict.steps.all(step => step.question.shapelet.values.size == length)
  })
}

test "a short extra shortens the default lengths" {
  rise: List<F64> = [0.0, 0.0, 1.0, 1.0]
  fall: List<F64> = [1.0, 1.0, 0.0, 0.0]
  recordings = lettered("ggff", [rise, rise, fall, fall])
  without = shapelets.assess(recordings, raw())
  expect totals(without) == (4, 0, 0) and has_only_shapelets_of(without, 4)

  extras = as_extras(points("f", [1]))
  found = shapelets.assess(recordings, raw(), extras: extras)
  expect totals(found) == (0, 4, 0) and has_only_shapelets_of(found, 1)

  named = Options { ..raw(), lengths: [4] }
  expect shapelets.assess(recordings, named, extras: extras) fails TrainError.too_short("x", 4)
}

test "a shapelet may come from an extra" {
  recordings = lettered("ggf", [[0.0, 0.0, 0.0], [0.0, 1.0, 0.0], [0.0, 0.0, 7.0]])
  extras = as_extras(lettered("f", [[0.0, 9.0, 0.0]]))
  found = shapelets.assess(recordings, Options { ..raw(), lengths: [1] }, extras: extras)
  expect totals(found) == (3, 0, 0)
  expect found.judgments[2].outcome is :verdict(c) and "{c}" == """
    faulty (1 of 1)
      x[1..2] fits best at 2..3, at distance 2.00 (within 4.00)
    """
}

test "training's refusals apply to the recordings and then the extras, as one list" {
  var damaged = staged_faults(), empty = staged_faults(), twins = staged_faults()
  damaged[1].values = [F64.nan()]
  empty[0].values = []
  twins[1].name = "x"
  expect shapelets.assess(one_fault(), raw(), extras: damaged) fails TrainError.bad_value("y", 0)
  expect shapelets.assess(one_fault(), raw(), extras: empty) fails TrainError.empty_recording("x")
  expect shapelets.assess(one_fault(), raw(), extras: twins) fails TrainError.duplicate_name("x")

  // A judged recording can't be learned from by giving it again as an extra.
  expect shapelets.assess(
    one_fault(),
    raw(),
    extras: one_fault()[3..],
  ) fails TrainError.duplicate_name("d")

  var judged = one_fault()
  judged[3].values = []
  expect shapelets.assess(judged, raw(), extras: damaged) fails TrainError.empty_recording("d")

  three = Options { ..raw(), min_examples: 3 }
  expect shapelets.assess(one_fault(), three, extras: staged_faults()) succeeds
  expect shapelets.assess(
    one_fault(),
    three,
    extras: staged_faults()[..1],
  ) fails TrainError.too_few_recordings(3)
}

test "the judged recordings alone have to make two groups" {
  expect shapelets.assess(
    in_groups(one_fault(), "pppp"),
    raw(),
    extras: staged_faults(),
  ) fails FoldError.one_group
  expect shapelets.assess([], raw(), extras: as_extras(points("gf", [
    1, 10,
  ]))) fails FoldError.one_group
}
