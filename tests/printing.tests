// A step's line mustn't contradict itself.

import shapelets { Options, Recording }

// How a value's distance from a good 0 prints, when the other training recording is this fault.
fn evidence(fault: F64, value: F64) -> Text {
  recordings = [
    Recording { name: "a", label: "good", values: [0.0] },
    Recording { name: "b", label: "faulty", values: [fault] },
  ]

  classifier = shapelets.train(recordings, Options { min_examples: 1, comparison: :raw })
  "{classifier.classify([value])}".cut_text(", at distance ").1 else panic("it has a step")
}

test evidence {
  2.0, 1.001     => "1.001 (beyond 1.000)"
  2.0, 1.00004   => "1.00004 (beyond 1.00000)"
  2.0, 1.02      => "1.02 (beyond 1.00)"
  2.0, 1.0       => "1.00 (within 1.00)"
  2001.2, 1000.7 => "1000.7 (beyond 1000.6)"
  1.9992, 1.0004 => "1.000 (beyond 0.9996)"
}
