// What a recording does while nothing is happening mustn't pass for a match, or hide one.

import shapelets { Classifier, Comparison, Options, Recording }

// Learns that a spike is faulty, and that a climb is good.
fn spike_finder(comparison: Comparison) -> Classifier {
  recordings = [
    Recording { name: "a", label: "faulty", values: [0.0, 0.0, 4.0, 0.0] },
    Recording { name: "b", label: "faulty", values: [0.0, 0.0, 5.0, 0.0] },
    Recording { name: "c", label: "good", values: [0.0, 1.0, 2.0, 3.0] },
    Recording { name: "d", label: "good", values: [0.0, 1.0, 2.0, 4.0] },
  ]

  shapelets.train(recordings, Options { comparison })
}

// A smoothed signal that falls to a level. Each value keeps a share of the last one's height.
fn falling(count: Size, height: F64, level: F64, share: F64) -> List<F64> {
  List.filled_by(count, at => level + height * share.powi(at))
}

test "a fault is found where it is, after a signal has faded to zero" {
  verdict = spike_finder(:shape).classify(falling(200, 1.0, 0.0, 0.1) + [0.0, 0.0, 4.0, 0.0])
  expect verdict.label == "faulty"
  expect verdict.steps.map(step => step.start) == [200]
}

test "a signal that only fades to zero isn't called faulty" {
  verdict = spike_finder(:shape).classify(falling(each(150..200), 1.0, 0.0, 0.1))
  expect verdict.label == "good"
}
