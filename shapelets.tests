// Trains and classifies, as a caller would. The other public calls are tested in tests/.

import random
import ./tests/cases { answers, one_question, spike_finder, spike_or_dip }
import ./tests/plain
import ./tests/samples { Grain }

// Only this module may build a classifier, so the other tests do it through this.
pub fn classifier_of(take root: Fork) -> Classifier { Classifier { root } }

test "a verdict has the evidence for each question that was asked" {
  found = spike_or_dip().classify([0.0, 0.0, -4.5, -3.5, -4.5, 0.0])
  expect (found.label, found.agreeing, found.total) == ("dip", 2, 3)
  expect found.steps.map(step => (step.start, step.end, step.distance, step.is_near))
    == [(0, 2, 40.5.sqrt(), false), (2, 5, 0.5, true)]
}

test "a distance that equals the threshold is near" {
  expect spike_or_dip().classify([2.0, 11.0, 0.0]).label == "spike"
  expect spike_or_dip().classify([2.0, 11.001, 0.0]).label == "good"
}

test "a recording that can't be measured gets no label" {
  classifier = spike_or_dip()
  expect classifier.classify([]) fails :too_short(2)
  expect classifier.classify([0.0, 0.0]) fails :too_short(3)
  expect classifier.classify([0.0, 9.0, each(F64.nan(), -F64.infinity(), 1e141)]) fails :bad_value(
    2
  )
}

test "a fault at the very edge is missed, since a shapelet has to fit whole" {
  classifier = spike_finder(:shape)
  expect "{classifier}"
    == one_question("a[0..4] fits within 0.609", "faulty (2 of 2)", "good (2 of 2)")
  expect "{classifier.classify([0.0, 0.0, 4.0, 0.0, 0.0, 0.0])}"
    == "faulty (2 of 2)\n  a[0..4] fits best at 0..4, at distance 0 (within 0.609)"
  expect "{classifier.classify([0.0, 4.0, 0.0, 0.0, 0.0, 0.0])}"
    == "good (2 of 2)\n  a[0..4] fits best at 0..4, at distance 1.63 (beyond 0.609)"
}

test "the README's example prints what it shows" {
  recordings = [
    Recording { name: "mon", label: "good", values: [1.0, 2.0, 3.0, 4.0, 5.0, 6.0] },
    Recording { name: "tue", label: "good", values: [2.0, 3.0, 5.0, 6.0, 7.0] },
    Recording { name: "wed", label: "faulty", values: [1.0, 2.0, 9.0, 1.0, 5.0, 6.0] },
    Recording { name: "thu", label: "faulty", values: [2.0, 3.0, 4.0, 9.0, 2.0, 6.0] },
  ]

  classifier = train(recordings, Options { lengths: [3] })
  expect "{classifier}"
    == one_question("wed[2..5] fits within 0.856", "faulty (2 of 2)", "good (2 of 2)")
  expect "{classifier.classify([10.0, 20.0, 30.0, 40.0, 95.0, 20.0, 60.0, 70.0])}"
    == "faulty (2 of 2)\n  wed[2..5] fits best at 4..7, at distance 0.0385 (within 0.856)"
}

// Noise, with a notch of 8 values if a place for it is given.
fn noise(edit rng: random.Rng, notch_start: Int?) -> List<F64> {
  List.filled_by(40, at => {
    rng.float() - if notch_start is some(start) and start <= at < start + 8 { 5.0 } else { 0.0 }
  })
}

test "a planted fault is learned, and found in a new place" {
  var rng = random.new(1)
  recordings = List.filled_by(10, number => Recording {
    name: "run {number}",
    label: if number < 5 { "faulty" } else { "good" },
    values: noise(edit rng, if number < 5 { 10 + number } else { none }),
  })

  classifier = train(recordings, Options { comparison: each(Comparison.all) })
  expect classifier.classify(noise(edit rng, none)).label == "good"

  // A shapelet may take in up to 15 values on either side of the notch, and has to fit whole.
  found = classifier.classify(noise(edit rng, 24) + noise(edit rng, none))
  expect found.label == "faulty"
  expect found.steps is [step] and step.is_near and step.start < 32 and step.end > 24
}

test "verdicts agree with the plain model, and with what training counted" (
  seed: u32,
  comparison: Comparison,
  grain: Grain,
) {
  var rng = random.new(seed)
  recordings = samples.recordings(edit rng, 12, 3, grain)
  options = Options { lengths: [3, 5], min_examples: 1 + rng.below(4), comparison }
  classifier = train(recordings, options) catch :too_few_labels | :nothing_separates { return }
  verdicts = recordings.map(each => classifier.classify(each.values))
  for at, found in verdicts {
    for step in found.steps {
      distances = plain.distances(step.question.shapelet.values, recordings[at].values, comparison)
      expect step.distance.is_near(distances[step.start], 1e-9)
      expect distances.all(distance => distance > step.distance - 1e-9)
    }

    expect found.total == verdicts.count(other => answers(other) == answers(found))
    expect found.total >= options.min_examples
  }
}

// The proofs are about calls that return, and take a distance as the floats give it.
test "extreme values give finite evidence, and never a panic" (seed: u32, comparison: Comparison) {
  var rng = random.new(seed)
  extremes = [0.0, 5e-324, 3e-162, 1e-160, 1e-17, 1.0, 1.0 + F64.epsilon(), 1e15, 1e15 + 1.0, 1e140]
  chosen = List.filled_by(2 + rng.below(3), _ => extremes[rng.below(extremes.size)])
  recordings = List.filled_by(2 + rng.below(10), number => Recording {
    name: "run {number}",
    label: "kind {number % 3}",
    values: List.filled_by(3 + rng.below(20), _ => {
      chosen[rng.below(chosen.size)] * if rng.chance(0.2) { -1.0 } else { 1.0 }
    }),
  })

  options = Options { lengths: [1 + rng.below(3)], min_examples: 1, comparison }
  classifier = train(recordings, options) catch :nothing_separates { return }
  expect json.decode<Classifier>(json.encode_deep(classifier)) == classifier

  unseen = List.filled_by(20, _ => extremes[rng.below(extremes.size)])
  for values in recordings.map(each => each.values) + [unseen] {
    expect classifier.classify(values).steps.all(step => step.distance.is_finite())
  }
}

test "the largest options are taken" {
  recordings = List.filled_by(4, at => {
    Recording { name: "run {at}", label: "kind {at / 2}", values: [F64(at), F64(at)] }
  })

  most = 1 << 56
  options = Options { stride: most, max_questions: most, comparison: :raw }
  expect train(recordings, options).classify([3.0, 3.0]).label == "kind 1"
  expect train(recordings, Options { lengths: [most] }) fails :too_short("run 0", _)
  expect train(recordings, Options { min_examples: most }) fails :too_few_recordings(_)
}

test "training ignores groups" (seed: u32, comparison: Comparison) {
  var rng = random.new(seed)
  grouped = samples.grouped(edit rng, 20, 4, :fine)
  ungrouped = grouped.map(each => Recording { ..each, group: none })
  expect train(grouped, Options { comparison }) == train(ungrouped, Options { comparison })
}
