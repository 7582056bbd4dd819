// For speed, tiny values are taken as 0 or squared another way. A caller mustn't be able to tell.

import json
import shapelets { Classifier, Comparison, Options }
import ./cases { lettered }

test "a shapelet keeps a value that's too small to measure" {
  (comparison, distance) = each(
    (Comparison.centered, 5e-156),
    (Comparison.raw, 1e-155 / 2.0.sqrt()),
    (Comparison.shape, 0.0),
  )
  recordings = lettered("gf", [[1e-210, 2e-155], [2e-155, 1e-210]])
  trained = shapelets.train(recordings, Options { min_examples: 1, comparison })
  classifier = each(trained, json.decode<Classifier>(json.encode_deep(trained)))

  shapelet = classifier.root.question.shapelet
  expect (shapelet.source, shapelet.start) == ("a", 0) and shapelet.values == [1e-210, 2e-155]

  verdict = classifier.classify([0.0, 1e-155])
  expect (verdict.label, verdict.agreeing, verdict.total) == ("good", 1, 1)

  // Both tolerances are 12 digits. A shape is scaled to a size of 1.
  tolerance = 1e-12 * if comparison is :shape { 1.0 } else { distance }
  expect verdict.steps is [step] and step.distance.is_near(distance, tolerance)
}
