// Builds the small cases that tests write out by hand. For drawn ones, see samples.tests.

import shapelets {
  Classifier, Comparison, Fork, Leaf, Options, Question, Recording, Shapelet, Verdict,
}

// Names the recordings a, b, c and so on. A label is g for good, or f for faulty.
pub fn lettered(labels: Str, series: [List<F64>]) -> List<Recording> {
  require labels.size == series.size

  List.filled_by(series.size, at => Recording {
    name: "{Char('a' + u8(at))}",
    label: if labels[at] == 'g' { "good" } else { "faulty" },
    values: series[at],
  })
}

// Lettered recordings of one value each.
pub fn points(labels: Str, values: [Int]) -> List<Recording> {
  lettered(labels, values.map(value => List.filled(1, F64(value))))
}

// Each letter is a recording's group, and a dash names none.
pub fn in_groups(recordings: [Recording], groups: Str) -> List<Recording> {
  List.filled_by(recordings.size, at => Recording {
    ..recordings[at],
    group: if groups[at] == '-' { none } else { groups[at..at + 1] },
  })
}

// Lets a question split off a single recording, and compares values as they are.
pub fn raw() -> Options { Options { min_examples: 1, comparison: :raw } }

// Trains on lettered recordings.
pub fn trained(labels: Str, series: [List<F64>], comparison: Comparison = :shape) -> Classifier {
  shapelets.train(lettered(labels, series), Options { comparison })
}

// Learns that a rise is good, and that a fall is faulty.
pub fn rise_or_fall() -> Classifier {
  trained("ggff", [
    [1.0, 2.0, 3.0, 4.0],
    [1.0, 2.0, 4.0, 5.0],
    [4.0, 3.0, 2.0, 1.0],
    [5.0, 4.0, 2.0, 1.0],
  ])
}

// Learns that a spike is faulty, and that a climb is good.
pub fn spike_finder(comparison: Comparison) -> Classifier {
  series: List<List<F64>> = [
    [0.0, 0.0, 4.0, 0.0],
    [0.0, 0.0, 5.0, 0.0],
    [0.0, 1.0, 2.0, 3.0],
    [0.0, 1.0, 2.0, 4.0],
  ]

  trained("ffgg", series, comparison)
}

// How a classifier with a single question prints.
pub fn one_question(question: Str, near: Str, far: Str) -> Text {
  "if {question}\n  {near}\nelse\n  {far}"
}

pub fn answers(verdict: Verdict) -> List<Bool> { verdict.steps.map(step => step.is_near) }

// It asks whether there's a spike, and if not, whether there's a long dip.
pub fn spike_or_dip() -> Classifier {
  spike = Shapelet { source: "a", start: 0, values: [0.0, 9.0], comparison: :raw }
  dip = Shapelet { source: "b", start: 0, values: [-4.0, -4.0, -4.0], comparison: :raw }
  second = Fork {
    question: Question { shapelet: dip, threshold: 1.0, gain: 1.0 },
    near: :leaf(Leaf { label: "dip", agreeing: 2, total: 3 }),
    far: :leaf(Leaf { label: "good", agreeing: 4, total: 4 }),
  }

  root = Fork {
    question: Question { shapelet: spike, threshold: 2.0, gain: 1.0 },
    near: :leaf(Leaf { label: "spike", agreeing: 5, total: 5 }),
    far: :fork(second),
  }

  shapelets.classifier_of(root)
}
