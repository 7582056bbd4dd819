// Chooses among options, as a caller would.

import random
import shapelets { ChoiceError, Comparison, FoldError, Options, Recording, TrainError }
import ./assessment_cases { as_extras, one_fault, six_points, staged_faults, totals, two_machines }
import ./cases { in_groups, lettered, points, raw }
import ./samples

fn spikes() -> List<Recording> {
  heights = [1.0, 2.0, 1.0, 2.0, 7.0, 8.0, 7.0, 8.0]
  lettered("ggggffff", heights.map(height => [0.0, 0.0, height, 0.0]))
}

test "the earliest options with the most right win, and train on all the recordings" {
  options = [Comparison.shape, :centered, :raw].map(comparison => Options { comparison })
  choice = shapelets.choose(spikes(), options, 2)
  expect choice.assessments.map(totals) == [(0, 0, 8), (8, 0, 0), (8, 0, 0)]
  expect choice.assessments[0].judgments.all(
    each => each.outcome == :not_trained(:nothing_separates)
  )
  expect choice.winner == 1
  expect "{choice.classifier}" == """
    if a[0..4] fits within 1.52
      good (4 of 4)
    else
      faulty (4 of 4)
    """
}

test "choosing gives each assessment the extras, and trains on the recordings and then the extras" {
  options = [Comparison.shape, :centered, :raw].map(comparison => Options { comparison })
  choice = shapelets.choose(spikes()[..4], options, 2, as_extras(spikes()[4..6]))
  expect choice.assessments.map(totals) == [(0, 0, 4), (4, 0, 0), (4, 0, 0)]
  expect choice.assessments.all(each => each.extra_count == 2)
  expect choice.winner == 1
  expect "{choice.classifier}" == """
    if a[0..4] fits within 1.52
      good (4 of 4)
    else
      faulty (2 of 2)
    """
}

test "a choice's classifier also learns from the extras that a fold left out" {
  extras = in_groups(as_extras(points("gf", [0, 10])), "pq")
  choice = shapelets.choose(two_machines(), [raw()], extras: extras)
  expect totals(choice.assessments[0]) == (0, 0, 4) and choice.assessments[0].extra_count == 2
  expect choice.classifier == shapelets.train(two_machines() + extras, raw())
}

test "choosing is refused if the last training is" {
  expect shapelets.choose(spikes(), [Options {}], 2) fails TrainError.nothing_separates
}

test "choosing is refused if any assessment is" {
  too_long = Options { ..raw(), lengths: [2] }
  expect shapelets.choose(six_points(), [raw(), too_long], 3) fails TrainError.too_short("a", 2)
  expect shapelets.choose(six_points(), [raw(), too_long], 1) fails FoldError.too_few_folds(1)
}

test "choosing is refused for a fault in an extra" {
  var extras = staged_faults()
  extras[1].values = [F64.nan()]
  expect shapelets.choose(one_fault(), [raw()], extras: extras) fails TrainError.bad_value("y", 0)
}

test "choosing needs options" {
  expect shapelets.choose(six_points(), [], 3) fails ChoiceError.no_options
  expect "{ChoiceError.no_options}" == "there are no options to choose among"
}

test "a choice is what assessing and training by hand give" (seed: u32, has_extras: Bool) {
  var rng = random.new(seed)
  recordings = samples.grouped(edit rng, 10, 2, :fine)
  options = List.filled_by(1 + rng.below(3), _ => Options {
    lengths: [1 + rng.below(3)],
    comparison: [Comparison.centered, :raw][rng.below(2)],
  })

  extras = as_extras(samples.grouped(edit rng, 3, 3, :fine))[..if has_extras { 3 } else { 0 }]
  assessments = options.map(each => shapelets.assess(recordings, each, extras: extras)) catch _ {
    expect shapelets.choose(recordings, options, extras: extras) fails _
    return
  }

  var best = 0
  for at, each in assessments {
    if each.right > assessments[best].right { best = at }
  }

  classifier = shapelets.train(recordings + extras, options[best]) catch :nothing_separates {
    expect shapelets.choose(recordings, options, extras: extras) fails TrainError.nothing_separates
    return
  }

  choice = shapelets.choose(recordings, options, extras: extras)
  expect choice.assessments == assessments
  expect choice.winner == best and choice.classifier == classifier
}
