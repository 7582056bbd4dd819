// Prints classifiers and verdicts to the last digit, so that test/optimized.sh can compare builds.

import json
import random
import shapelets { Comparison, Options, Recording }

// Makes a sensor's readings in tenths, so that many places tie. A faulty one has a bump somewhere.
fn made_up(edit rng: random.Rng, count: Size, size: Size, unit: F64) -> List<Recording> {
  List.filled_by(count, number => {
    var tenths = List.filled_by(size + rng.below(40), _ => 211 + rng.below(3))
    start = rng.below(tenths.size - 5)
    for at in start..start + 5 { tenths[at] += number % 3 }
    Recording {
      name: "run {number}",
      label: "fault {number % 3}",
      values: tenths.map(n => F64(n) / 10.0 * unit),
    }
  })
}

fn main() {
  var rng = random.new(1)
  for comparison in Comparison.all {
    // The lengths lie on both sides of where a block looks at whether to give up. In the tiny
    // unit, some squares are subnormal.
    ordinary = [2, 5, 15, 16, 17, 33, 70].map(length => (length, 1.0))
    for (length, unit) in ordinary + [(17, 1e-153)] {
      options = Options { lengths: [length], stride: 5, comparison }
      classifier = shapelets.train(made_up(edit rng, 18, 70, unit), options) catch e {
        Console.print("{e}")
        continue
      }

      Console.print(json.encode_deep(classifier))
      for recording in made_up(edit rng, 40, 70, unit) + made_up(edit rng, 2, 20_000, unit) {
        verdict = classifier.classify(recording.values)
        steps = verdict.steps.map(step => (step.start, step.distance, step.is_near))
        Console.print("{verdict.label} {steps}")
      }
    }
  }
}
