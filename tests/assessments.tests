// Assesses recordings, as a caller would.

import random
import shapelets { Comparison, FoldError, Options, Recording, Row, TrainError }
import ./assessment_cases { as_extras, by_hand, folds_of, one_fault, six_points, totals }
import ./cases { in_groups, lettered, points, raw }
import ./plain
import ./samples { Grain }

test "each recording gets its whole verdict from the other folds" {
  found = shapelets.assess(six_points(), raw(), 3)
  expect folds_of(found) == [0, 1, 2, 0, 1, 2]
  expect totals(found) == (4, 2, 0)
  expect found.baseline == 3 and found.beats_guessing()
  expect found.table == [
    Row { label: "faulty", given: [2, 1], without_verdict: 0 },
    Row { label: "good", given: [1, 2], without_verdict: 0 },
  ]

  expect found.judgments[2].outcome is :verdict(c) and "{c}" == """
    faulty (2 of 2)
      a[0..1] fits best at 0..1, at distance 6.00 (beyond 4.00)
    """

  expect found.judgments[3].outcome is :verdict(d) and "{d}" == """
    good (2 of 2)
      b[0..1] fits best at 0..1, at distance 6.00 (within 6.00)
    """
}

test "recordings that only resemble their own group are right until the groups are named" {
  recordings = points("ggffggff", [10, 11, 20, 21, 30, 31, 40, 41])
  apart = shapelets.assess(recordings, raw(), 2)
  expect folds_of(apart) == [0, 1, 0, 1, 0, 1, 0, 1]
  expect totals(apart) == (8, 0, 0)

  grouped = in_groups(recordings, "ppqqrrss")
  together = shapelets.assess(grouped, raw())
  expect folds_of(together) == [0, 0, 1, 1, 2, 2, 3, 3]
  expect totals(together) == (0, 8, 0)
  expect together.baseline == 4 and not together.beats_guessing()
  expect "{together}".contains("no better than guessing")
  expect shapelets.train(grouped, raw()) == shapelets.train(recordings, raw())
}

test "groups may mix labels" {
  recordings = in_groups(points("gfggfgffg", [0, 1, 2, 3, 4, 5, 6, 7, 8]), "-pqqpq-rr")
  found = shapelets.assess(recordings, raw(), 3)
  expect folds_of(found) == [1, 1, 0, 0, 1, 0, 0, 2, 2]
  expect found.judgments.filter(each => each.is_right()).map(each => each.name) == ["a", "g", "h"]
  expect found.baseline == 5 and not found.beats_guessing()
  expect "{found}".contains("no better than guessing")
}

test "there are five folds by default" {
  found = shapelets.assess(six_points(), raw())
  expect folds_of(found) == [0, 1, 2, 3, 4, 0]
}

test "a fold whose training is refused has no verdicts, and the rest are still judged" {
  found = shapelets.assess(one_fault(), raw())
  expect folds_of(found) == [0, 1, 2, 3]
  expect found.judgments[3].outcome == :not_trained(:too_few_labels)
  expect totals(found) == (3, 0, 1)
  expect found.baseline == 3 and not found.beats_guessing()
  expect found.table == [
    Row { label: "faulty", given: [0, 0], without_verdict: 1 },
    Row { label: "good", given: [0, 3], without_verdict: 0 },
  ]
}

test "the table's labels are in byte order" {
  var recordings = six_points()
  for at, label in ["é", "a", "9", "Z", "", "10"] { recordings[at].label = label }
  found = shapelets.assess(recordings, raw())
  expect found.table.map(row => row.label) == ["", "10", "9", "Z", "a", "é"]
}

fn one_short() -> List<Recording> {
  levels = [(4, 1.0), (4, 2.0), (4, 8.0), (4, 9.0), (3, 1.0)]
  lettered("ggffg", levels.map(((size, level)) => List.filled(size, level)))
}

test "each fold has its own default lengths, which a recording may be too short for" {
  found = shapelets.assess(one_short(), raw())
  expect folds_of(found) == [0, 1, 2, 3, 4]
  for each in found.judgments[..4] {
    expect each.is_right()
    expect each.outcome is :verdict(verdict)
      and verdict.steps is [step]
      and step.question.shapelet.values.size == 3
  }

  expect found.judgments[4].outcome == :not_classified(:too_short(4))
  expect totals(found) == (4, 0, 1)
}

test "input that training refuses is refused whole, for the same reason" {
  folds = each(3, 1)
  too_long = Options { ..raw(), lengths: [4] }
  expect shapelets.assess(one_short(), too_long, folds) fails TrainError.too_short("e", 4)

  var twins = six_points(), damaged = six_points()
  twins[1].name = "a"
  damaged[5].values = [F64.nan()]
  expect shapelets.assess(twins, raw(), folds) fails TrainError.duplicate_name("a")
  expect shapelets.assess(damaged, raw(), folds) fails TrainError.bad_value("f", 0)
  expect shapelets.assess(six_points()[..each(0, 3)], raw(), folds) fails TrainError.too_few_labels

  too_many = Options { ..raw(), min_examples: 4 }
  expect shapelets.assess(six_points(), too_many, folds) fails TrainError.too_few_recordings(4)
}

test "an assessment needs two folds and two groups" {
  expect shapelets.assess(six_points(), raw(), 1) fails FoldError.too_few_folds(1)
  expect shapelets.assess(six_points(), raw(), 0) fails FoldError.too_few_folds(0)
  expect shapelets.assess(in_groups(six_points(), "pppppp"), raw(), 3) fails FoldError.one_group
}

test "too few folds is the reason that comes before one group" {
  recordings = in_groups(points("gf", [1, 9]), "pp")
  expect shapelets.assess(recordings, raw(), 1) fails FoldError.too_few_folds(1)
  expect shapelets.assess(recordings, raw(), 2) fails FoldError.one_group
}

test "a printed assessment has the evidence for each recording that was wrong" {
  expect "{shapelets.assess(six_points(), raw(), 3)}" == """
    4 of 6 right, 2 wrong, 0 without a verdict
    baseline: always guessing the most common label gets 3 right

    true label  called faulty  called good  no verdict
    faulty                  2            1           0
    good                    1            2           0

    c (good, fold 2) was called faulty (2 of 2)
      a[0..1] fits best at 0..1, at distance 6.00 (beyond 4.00)
    d (faulty, fold 0) was called good (2 of 2)
      b[0..1] fits best at 0..1, at distance 6.00 (within 6.00)
    """
}

test "a printed assessment warns if it only equals the baseline, and says why a verdict is missing" {
  expect "{shapelets.assess(one_fault(), raw())}" == """
    3 of 4 right, 0 wrong, 1 without a verdict
    baseline: always guessing the most common label gets 3 right
    warning: this is no better than guessing

    true label  called faulty  called good  no verdict
    faulty                  0            0           1
    good                    0            3           0

    d (faulty, fold 3) has no verdict
      its fold's training was refused: training needs recordings with at least two different labels
    """

  expect "{shapelets.assess(one_short(), raw())}".lines().last_items(2) == [
    "e (good, fold 4) has no verdict",
    "  the recording is too short for a shapelet of 4 values",
  ]
}

test "a printed table lines up wide characters, and comes last if all were right" {
  recordings = points("ggff", [1, 2, 8, 9]).map(each => {
    Recording { ..each, label: if each.label == "good" { "正常" } else { "très défectueux" } }
  })

  expect "{shapelets.assess(recordings, raw(), 2)}" == """
    4 of 4 right, 0 wrong, 0 without a verdict
    baseline: always guessing the most common label gets 2 right

    true label       called très défectueux  called 正常  no verdict
    très défectueux                       2            0           0
    正常                                  0            2           0
    """
}

test "an assessment is what training and classifying by hand give" (
  seed: u32,
  comparison: Comparison,
  grain: Grain,
  has_extras: Bool,
) {
  var rng = random.new(seed)
  var recordings = samples.grouped(edit rng, 4 + rng.below(8), 2 + rng.below(2), grain)
  if rng.chance(0.3) { recordings[0].values.truncate(3) }
  options = Options { min_examples: 1 + rng.below(2), comparison }
  fold_count = 2 + rng.below(4)

  // Some of these share a group with a judged recording, and some have a label of their own.
  staged = as_extras(samples.grouped(edit rng, 3, 4, grain))
  extras = staged[..if has_extras { 1 + rng.below(3) } else { 0 }]
  all = recordings + extras
  found = shapelets.assess(recordings, options, fold_count, extras) catch _ {
    expect plain.groups(recordings).size == 1 or all.all(each => each.label == all[0].label)
    return
  }

  folds = plain.folds(recordings, fold_count)
  expect folds_of(found) == folds
  labels = Set.of(all.map(each => each.label)).keys().sorted()
  var table =
    labels.map(label => Row { label, given: List.filled(labels.size, 0), without_verdict: 0 })
  var right = 0, wrong = 0, without_verdict = 0
  for at, own in recordings {
    var others = List<Recording>(), unrelated = copy extras
    for position, other in recordings {
      if folds[position] != folds[at] {
        others.push(other)
      } else if other.group is not none {
        unrelated.retain(extra => extra.group != other.group)
      }
    }

    others.append(unrelated)

    expect own.group is none or others.all(other => other.group != own.group)

    outcome = by_hand(others, options, own.values)
    judgment = found.judgments[at]
    expect (judgment.name, judgment.label, judgment.outcome) == (own.name, own.label, outcome)

    edit row = table.first_where(each => each.label == own.label) else panic("it's listed")
    if outcome is :verdict(verdict) {
      if verdict.label == own.label { right += 1 } else { wrong += 1 }
      row.given[labels.find(verdict.label) else panic("it was learned")] += 1
    } else {
      without_verdict += 1
      row.without_verdict += 1
    }
  }

  expect totals(found) == (right, wrong, without_verdict)
  expect found.table == table and found.extra_count == extras.size
  expect table.map(row => row.given.sum() + row.without_verdict).max() == found.baseline
}
