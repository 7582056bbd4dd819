// Assesses recordings and chooses options, as a caller would.

import random
import shapelets {
  Assessment, ChoiceError, Comparison, FoldError, Options, Outcome, Recording, Row, TrainError,
}
import ./cases { in_groups, lettered, points, raw }
import ./plain
import ./samples { Grain }

fn six_points() -> List<Recording> { points("gggfff", [1, 2, 7, 8, 9, 10]) }

fn folds_of(found: Assessment) -> List<Size> { found.judgments.map(each => each.fold) }

fn totals(found: Assessment) -> (Size, Size, Size) {
  (found.right, found.wrong, found.without_verdict)
}

test "each recording gets its whole verdict from the other folds" {
  found = shapelets.assess(six_points(), raw(), 3)
  expect folds_of(found) == [0, 1, 2, 0, 1, 2]
  expect totals(found) == (4, 2, 0)
  expect found.baseline == 3 and found.beats_guessing()
  expect found.table == [
    Row { label: "faulty", given: [2, 1], without_verdict: 0 },
    Row { label: "good", given: [1, 2], without_verdict: 0 },
  ]

  expect found.judgments[2].outcome is :verdict(c) and "{c}" == """
    faulty (2 of 2)
      a[0..1] fits best at 0..1, at distance 6.00 (beyond 4.00)
    """

  expect found.judgments[3].outcome is :verdict(d) and "{d}" == """
    good (2 of 2)
      b[0..1] fits best at 0..1, at distance 6.00 (within 6.00)
    """
}

test "recordings that only resemble their own group are right until the groups are named" {
  recordings = points("ggffggff", [10, 11, 20, 21, 30, 31, 40, 41])
  apart = shapelets.assess(recordings, raw(), 2)
  expect folds_of(apart) == [0, 1, 0, 1, 0, 1, 0, 1]
  expect totals(apart) == (8, 0, 0)

  grouped = in_groups(recordings, "ppqqrrss")
  together = shapelets.assess(grouped, raw())
  expect folds_of(together) == [0, 0, 1, 1, 2, 2, 3, 3]
  expect totals(together) == (0, 8, 0)
  expect together.baseline == 4 and not together.beats_guessing()
  expect "{together}".contains("no better than guessing")
  expect shapelets.train(grouped, raw()) == shapelets.train(recordings, raw())
}

test "groups may mix labels" {
  recordings = in_groups(points("gfggfgffg", [0, 1, 2, 3, 4, 5, 6, 7, 8]), "-pqqpq-rr")
  found = shapelets.assess(recordings, raw(), 3)
  expect folds_of(found) == [1, 1, 0, 0, 1, 0, 0, 2, 2]
  expect found.judgments.filter(each => each.is_right()).map(each => each.name) == ["a", "g", "h"]
  expect found.baseline == 5 and not found.beats_guessing()
  expect "{found}".contains("no better than guessing")
}

test "there are five folds by default" {
  found = shapelets.assess(six_points(), raw())
  expect folds_of(found) == [0, 1, 2, 3, 4, 0]
}

test "a fold whose training is refused has no verdicts, and the rest are still judged" {
  found = shapelets.assess(points("gggf", [1, 2, 3, 9]), raw())
  expect folds_of(found) == [0, 1, 2, 3]
  expect found.judgments[3].outcome == :not_trained(:too_few_labels)
  expect totals(found) == (3, 0, 1)
  expect found.baseline == 3 and not found.beats_guessing()
  expect found.table == [
    Row { label: "faulty", given: [0, 0], without_verdict: 1 },
    Row { label: "good", given: [0, 3], without_verdict: 0 },
  ]
}

test "the table's labels are in byte order" {
  var recordings = six_points()
  for at, label in ["é", "a", "9", "Z", "", "10"] { recordings[at].label = label }
  found = shapelets.assess(recordings, raw())
  expect found.table.map(row => row.label) == ["", "10", "9", "Z", "a", "é"]
}

fn one_short() -> List<Recording> {
  levels = [(4, 1.0), (4, 2.0), (4, 8.0), (4, 9.0), (3, 1.0)]
  lettered("ggffg", levels.map(((size, level)) => List.filled(size, level)))
}

test "each fold has its own default lengths, which a recording may be too short for" {
  found = shapelets.assess(one_short(), raw())
  expect folds_of(found) == [0, 1, 2, 3, 4]
  for each in found.judgments[..4] {
    expect each.is_right()
    expect each.outcome is :verdict(verdict)
      and verdict.steps is [step]
      and step.question.shapelet.values.size == 3
  }

  expect found.judgments[4].outcome == :not_classified(:too_short(4))
  expect totals(found) == (4, 0, 1)
}

test "input that training refuses is refused whole, for the same reason" {
  folds = each(3, 1)
  too_long = Options { ..raw(), lengths: [4] }
  expect shapelets.assess(one_short(), too_long, folds) fails TrainError.too_short("e", 4)

  var twins = six_points(), damaged = six_points()
  twins[1].name = "a"
  damaged[5].values = [F64.nan()]
  expect shapelets.assess(twins, raw(), folds) fails TrainError.duplicate_name("a")
  expect shapelets.assess(damaged, raw(), folds) fails TrainError.bad_value("f", 0)
  expect shapelets.assess(six_points()[..each(0, 3)], raw(), folds) fails TrainError.too_few_labels

  too_many = Options { ..raw(), min_examples: 4 }
  expect shapelets.assess(six_points(), too_many, folds) fails TrainError.too_few_recordings(4)
}

test "an assessment needs two folds and two groups" {
  expect shapelets.assess(six_points(), raw(), 1) fails FoldError.too_few_folds(1)
  expect shapelets.assess(six_points(), raw(), 0) fails FoldError.too_few_folds(0)
  expect shapelets.assess(in_groups(six_points(), "pppppp"), raw(), 3) fails FoldError.one_group
}

test "a printed assessment has the evidence for each recording that was wrong" {
  expect "{shapelets.assess(six_points(), raw(), 3)}" == """
    4 of 6 right, 2 wrong, 0 without a verdict
    baseline: always guessing the most common label gets 3 right

    true label  called faulty  called good  no verdict
    faulty                  2            1           0
    good                    1            2           0

    c (good, fold 2) was called faulty (2 of 2)
      a[0..1] fits best at 0..1, at distance 6.00 (beyond 4.00)
    d (faulty, fold 0) was called good (2 of 2)
      b[0..1] fits best at 0..1, at distance 6.00 (within 6.00)
    """
}

test "a printed assessment warns if it only equals the baseline, and says why a verdict is missing" {
  expect "{shapelets.assess(points("gggf", [1, 2, 3, 9]), raw())}" == """
    3 of 4 right, 0 wrong, 1 without a verdict
    baseline: always guessing the most common label gets 3 right
    warning: this is no better than guessing

    true label  called faulty  called good  no verdict
    faulty                  0            0           1
    good                    0            3           0

    d (faulty, fold 3) has no verdict
      its fold's training was refused: training needs recordings with at least two different labels
    """

  expect "{shapelets.assess(one_short(), raw())}".lines().last_items(2) == [
    "e (good, fold 4) has no verdict",
    "  the recording is too short for a shapelet of 4 values",
  ]
}

test "a printed table lines up wide characters, and comes last if all were right" {
  recordings = points("ggff", [1, 2, 8, 9]).map(each => {
    Recording { ..each, label: if each.label == "good" { "正常" } else { "très défectueux" } }
  })

  expect "{shapelets.assess(recordings, raw(), 2)}" == """
    4 of 4 right, 0 wrong, 0 without a verdict
    baseline: always guessing the most common label gets 2 right

    true label       called très défectueux  called 正常  no verdict
    très défectueux                       2            0           0
    正常                                  0            2           0
    """
}

// Renames the recordings x, y and z.
fn as_extras(recordings: [Recording]) -> List<Recording> {
  List.filled_by(recordings.size, at => Recording {
    ..recordings[at],
    name: "{Char('x' + u8(at))}",
  })
}

fn one_fault() -> List<Recording> { points("gggf", [1, 2, 3, 9]) }

fn staged_faults() -> List<Recording> { as_extras(points("ff", [10, 12])) }

test "extras are learned from, and never judged or counted" {
  found = shapelets.assess(one_fault(), raw(), extras: staged_faults())
  expect found.judgments.map(each => each.name) == ["a", "b", "c", "d"]
  expect folds_of(found) == [0, 1, 2, 3]
  expect totals(found) == (4, 0, 0)
  expect found.baseline == 3 and found.beats_guessing()
  expect found.table == [
    Row { label: "faulty", given: [1, 0], without_verdict: 0 },
    Row { label: "good", given: [0, 3], without_verdict: 0 },
  ]

  expect found.judgments[3].outcome is :verdict(d) and "{d}" == """
    faulty (2 of 2)
      a[0..1] fits best at 0..1, at distance 8.00 (beyond 5.50)
    """
}

test "a printed assessment says how many extras it was given, just after its first line" {
  found = shapelets.assess(one_fault(), raw(), extras: staged_faults())
  expect found.extra_count == 2
  expect "{found}" == """
    4 of 4 right, 0 wrong, 0 without a verdict
    extra recordings to learn from: 2
    baseline: always guessing the most common label gets 3 right

    true label  called faulty  called good  no verdict
    faulty                  1            0           0
    good                    0            3           0
    """

  with_one = shapelets.assess(one_fault(), raw(), extras: staged_faults()[..1])
  expect "{with_one}".lines()[1] == "extra recordings to learn from: 1"
}

test "a caller can build an assessment without naming its extras" {
  built = Assessment {
    judgments: [],
    right: 0,
    wrong: 0,
    without_verdict: 0,
    table: [],
    baseline: 0,
  }

  expect built.extra_count == 0
}

test "a label that only extras have gets a column, and a row of zeros" {
  recordings = points("ggg", [1, 2, 8])
  found = shapelets.assess(recordings, raw(), extras: as_extras(points("ff", [10, 11])))
  expect found.judgments.map(each => each.is_right()) == [true, true, false]
  expect found.judgments[2].outcome is :verdict(c) and "{c}" == """
    faulty (2 of 2)
      a[0..1] fits best at 0..1, at distance 7.00 (beyond 5.00)
    """

  expect found.table == [
    Row { label: "faulty", given: [0, 0], without_verdict: 0 },
    Row { label: "good", given: [1, 2], without_verdict: 0 },
  ]

  expect found.baseline == 3 and "{found}".contains("no better than guessing")
  expect shapelets.assess(recordings, raw()) fails TrainError.too_few_labels
}

fn two_machines() -> List<Recording> { in_groups(points("ggff", [1, 2, 8, 9]), "ppqq") }

test "extras come after the other folds' recordings, and don't change the folds" {
  found = shapelets.assess(two_machines(), raw(), extras: as_extras(points("gf", [0, 10])))
  expect folds_of(found) == [0, 0, 1, 1]
  expect totals(found) == (4, 0, 0)
  expect found.judgments[0].outcome is :verdict(a) and "{a}" == """
    good (1 of 1)
      d[0..1] fits best at 0..1, at distance 8.00 (beyond 5.00)
    """

  without = shapelets.assess(two_machines(), raw())
  expect folds_of(without) == [0, 0, 1, 1]
  expect totals(without) == (0, 0, 4)
}

test "an extra is left out of the training that judges its own group, and no other" {
  // Only x could teach p's fold what's good. Nothing judged is in y's group.
  extras = in_groups(as_extras(points("gf", [0, 10])), "pr")
  found = shapelets.assess(two_machines(), raw(), extras: extras)
  expect folds_of(found) == [0, 0, 1, 1]
  expect found.judgments[..2].all(each => each.outcome == :not_trained(:too_few_labels))

  training = two_machines()[..2] + extras
  for at in 2..4 {
    expect found.judgments[at].is_right()
    expect found.judgments[at].outcome == by_hand(training, raw(), two_machines()[at].values)
  }
}

test "a shapelet may come from an extra" {
  recordings = lettered("ggf", [[0.0, 0.0, 0.0], [0.0, 1.0, 0.0], [0.0, 0.0, 7.0]])
  extras = as_extras(lettered("f", [[0.0, 9.0, 0.0]]))
  found = shapelets.assess(recordings, Options { ..raw(), lengths: [1] }, extras: extras)
  expect totals(found) == (3, 0, 0)
  expect found.judgments[2].outcome is :verdict(c) and "{c}" == """
    faulty (1 of 1)
      x[1..2] fits best at 2..3, at distance 2.00 (within 4.00)
    """
}

test "training's refusals apply to the recordings and then the extras, as one list" {
  var damaged = staged_faults(), empty = staged_faults(), twins = staged_faults()
  damaged[1].values = [F64.nan()]
  empty[0].values = []
  twins[1].name = "x"
  expect shapelets.assess(one_fault(), raw(), extras: damaged) fails TrainError.bad_value("y", 0)
  expect shapelets.assess(one_fault(), raw(), extras: empty) fails TrainError.empty_recording("x")
  expect shapelets.assess(one_fault(), raw(), extras: twins) fails TrainError.duplicate_name("x")

  // A judged recording can't be learned from by giving it again as an extra.
  expect shapelets.assess(
    one_fault(),
    raw(),
    extras: one_fault()[3..],
  ) fails TrainError.duplicate_name("d")

  var judged = one_fault()
  judged[3].values = []
  expect shapelets.assess(judged, raw(), extras: damaged) fails TrainError.empty_recording("d")

  three = Options { ..raw(), min_examples: 3 }
  expect shapelets.assess(one_fault(), three, extras: staged_faults()) succeeds
  expect shapelets.assess(
    one_fault(),
    three,
    extras: staged_faults()[..1],
  ) fails TrainError.too_few_recordings(3)
}

test "the judged recordings alone have to make two groups" {
  expect shapelets.assess(
    in_groups(one_fault(), "pppp"),
    raw(),
    extras: staged_faults(),
  ) fails FoldError.one_group
  expect shapelets.assess([], raw(), extras: as_extras(points("gf", [
    1, 10,
  ]))) fails FoldError.one_group
}

fn by_hand(training: [Recording], options: Options, values: [F64]) -> Outcome {
  classifier = shapelets.train(training, options) catch reason { return :not_trained(reason) }
  verdict = classifier.classify(values) catch reason { return :not_classified(reason) }
  :verdict(verdict)
}

test "an assessment is what training and classifying by hand give" (
  seed: u32,
  comparison: Comparison,
  grain: Grain,
  has_extras: Bool,
) {
  var rng = random.new(seed)
  var recordings = samples.grouped(edit rng, 4 + rng.below(8), 2 + rng.below(2), grain)
  if rng.chance(0.3) { recordings[0].values.truncate(3) }
  options = Options { min_examples: 1 + rng.below(2), comparison }
  fold_count = 2 + rng.below(4)

  // Some of these share a group with a judged recording, and some have a label of their own.
  staged = as_extras(samples.grouped(edit rng, 3, 4, grain))
  extras = staged[..if has_extras { 1 + rng.below(3) } else { 0 }]
  all = recordings + extras
  found = shapelets.assess(recordings, options, fold_count, extras) catch _ {
    expect plain.groups(recordings).size == 1 or all.all(each => each.label == all[0].label)
    return
  }

  folds = plain.folds(recordings, fold_count)
  expect folds_of(found) == folds
  labels = Set.of(all.map(each => each.label)).keys().sorted()
  var table =
    labels.map(label => Row { label, given: List.filled(labels.size, 0), without_verdict: 0 })
  var right = 0, wrong = 0, without_verdict = 0
  for at, own in recordings {
    var others = List<Recording>(), unrelated = copy extras
    for position, other in recordings {
      if folds[position] != folds[at] {
        others.push(other)
      } else if other.group is not none {
        unrelated.retain(extra => extra.group != other.group)
      }
    }

    others.append(unrelated)

    expect own.group is none or others.all(other => other.group != own.group)

    outcome = by_hand(others, options, own.values)
    judgment = found.judgments[at]
    expect (judgment.name, judgment.label, judgment.outcome) == (own.name, own.label, outcome)

    edit row = table.first_where(each => each.label == own.label) else panic("it's listed")
    if outcome is :verdict(verdict) {
      if verdict.label == own.label { right += 1 } else { wrong += 1 }
      row.given[labels.find(verdict.label) else panic("it was learned")] += 1
    } else {
      without_verdict += 1
      row.without_verdict += 1
    }
  }

  expect totals(found) == (right, wrong, without_verdict)
  expect found.table == table and found.extra_count == extras.size
  expect table.map(row => row.given.sum() + row.without_verdict).max() == found.baseline
}

fn spikes() -> List<Recording> {
  heights = [1.0, 2.0, 1.0, 2.0, 7.0, 8.0, 7.0, 8.0]
  lettered("ggggffff", heights.map(height => [0.0, 0.0, height, 0.0]))
}

test "the earliest options with the most right win, and train on all the recordings" {
  options = [Comparison.shape, :centered, :raw].map(comparison => Options { comparison })
  choice = shapelets.choose(spikes(), options, 2)
  expect choice.assessments.map(totals) == [(0, 0, 8), (8, 0, 0), (8, 0, 0)]
  expect choice.assessments[0].judgments.all(
    each => each.outcome == :not_trained(:nothing_separates)
  )
  expect choice.winner == 1
  expect "{choice.classifier}" == """
    if a[0..4] fits within 1.52
      good (4 of 4)
    else
      faulty (4 of 4)
    """
}

test "choosing gives each assessment the extras, and trains on the recordings and then the extras" {
  options = [Comparison.shape, :centered, :raw].map(comparison => Options { comparison })
  choice = shapelets.choose(spikes()[..4], options, 2, as_extras(spikes()[4..6]))
  expect choice.assessments.map(totals) == [(0, 0, 4), (4, 0, 0), (4, 0, 0)]
  expect choice.assessments.all(each => each.extra_count == 2)
  expect choice.winner == 1
  expect "{choice.classifier}" == """
    if a[0..4] fits within 1.52
      good (4 of 4)
    else
      faulty (2 of 2)
    """
}

test "a choice's classifier also learns from the extras that a fold left out" {
  extras = in_groups(as_extras(points("gf", [0, 10])), "pq")
  choice = shapelets.choose(two_machines(), [raw()], extras: extras)
  expect totals(choice.assessments[0]) == (0, 0, 4) and choice.assessments[0].extra_count == 2
  expect choice.classifier == shapelets.train(two_machines() + extras, raw())
}

test "choosing is refused if the last training is" {
  expect shapelets.choose(spikes(), [Options {}], 2) fails TrainError.nothing_separates
}

test "choosing is refused if any assessment is" {
  too_long = Options { ..raw(), lengths: [2] }
  expect shapelets.choose(six_points(), [raw(), too_long], 3) fails TrainError.too_short("a", 2)
  expect shapelets.choose(six_points(), [raw(), too_long], 1) fails FoldError.too_few_folds(1)
}

test "choosing is refused for a fault in an extra" {
  var extras = staged_faults()
  extras[1].values = [F64.nan()]
  expect shapelets.choose(one_fault(), [raw()], extras: extras) fails TrainError.bad_value("y", 0)
}

test "choosing needs options" {
  expect shapelets.choose(six_points(), [], 3) fails ChoiceError.no_options
  expect "{ChoiceError.no_options}" == "there are no options to choose among"
}

test "a choice is what assessing and training by hand give" (seed: u32, has_extras: Bool) {
  var rng = random.new(seed)
  recordings = samples.grouped(edit rng, 10, 2, :fine)
  options = List.filled_by(1 + rng.below(3), _ => Options {
    lengths: [1 + rng.below(3)],
    comparison: [Comparison.centered, :raw][rng.below(2)],
  })

  extras = as_extras(samples.grouped(edit rng, 3, 3, :fine))[..if has_extras { 3 } else { 0 }]
  assessments = options.map(each => shapelets.assess(recordings, each, extras: extras)) catch _ {
    expect shapelets.choose(recordings, options, extras: extras) fails _
    return
  }

  var best = 0
  for at, each in assessments {
    if each.right > assessments[best].right { best = at }
  }

  classifier = shapelets.train(recordings + extras, options[best]) catch :nothing_separates {
    expect shapelets.choose(recordings, options, extras: extras) fails TrainError.nothing_separates
    return
  }

  choice = shapelets.choose(recordings, options, extras: extras)
  expect choice.assessments == assessments
  expect choice.winner == best and choice.classifier == classifier
}
