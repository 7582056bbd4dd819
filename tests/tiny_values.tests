// For speed, tiny values are taken as 0 or squared another way. That mustn't change a distance.

import json
import random
import shapelets { Classifier, Comparison, Options }
import /src/matching
import ./cases { lettered }
import ./plain
import ./plain_floats

test "a shapelet keeps a value that's too small to measure" {
  (comparison, distance) = each(
    (Comparison.centered, 5e-156),
    (Comparison.raw, 1e-155 / 2.0.sqrt()),
    (Comparison.shape, 0.0),
  )
  recordings = lettered("gf", [[1e-210, 2e-155], [2e-155, 1e-210]])
  trained = shapelets.train(recordings, Options { min_examples: 1, comparison })
  classifier = each(trained, json.decode<Classifier>(json.encode_deep(trained)))

  shapelet = classifier.root.question.shapelet
  expect (shapelet.source, shapelet.start) == ("a", 0) and shapelet.values == [1e-210, 2e-155]

  verdict = classifier.classify([0.0, 1e-155])
  expect (verdict.label, verdict.agreeing, verdict.total) == ("good", 1, 1)

  // Both tolerances are 12 digits. A shape is scaled to a size of 1.
  tolerance = 1e-12 * if comparison is :shape { 1.0 } else { distance }
  expect verdict.steps is [step] and step.distance.is_near(distance, tolerance)
}

// Makes values that lie around where squares, and then values, grow too small for a normal float.
fn tiny_values(edit rng: random.Rng, count: Size, highest_exponent: Int) -> List<F64> {
  List.filled_by(count, _ => {
    if rng.chance(0.2) { return 0.0 }
    rng.normal() * F64.from_decimal(1, highest_exponent - rng.below([1, 10, 100][rng.below(3)]))
  })
}

test "tiny values give the raw distance that the plain model does, to the last digit" (seed: u32) {
  var rng = random.new(seed)
  highest = -rng.between(120, 320)
  values = tiny_values(edit rng, 80, highest)
  length = 1 + rng.below(40)
  (excerpt, series) = (values[..length], values[length..])
  expect matching.best_match(excerpt, series, :raw).distance.value
    == plain.distances(excerpt, series, :raw).min()
}

test "they give what plain arithmetic does under every comparison, to the last digit" (seed: u32) {
  var rng = random.new(seed)
  comparison = each(Comparison.all)

  // Values below 1e-165 are always flat and at distance 0, so most draws have some above that.
  highest = -rng.between(120, if rng.chance(0.8) { 165 } else { 320 })

  // On a tiny level, the values themselves aren't tiny but their differences are.
  level = if rng.chance(0.3) { F64.from_decimal(1, highest + rng.below(16)) } else { 0.0 }
  values = tiny_values(edit rng, 80, highest).map(value => level + value)
  length = 1 + rng.below([4, 40][rng.below(2)])
  (excerpt, series) = (values[..length], values[length..])
  expect matching.best_match(excerpt, series, comparison).distance.value
    == plain_floats.least_distance(excerpt, series, comparison)

  // The closest place would hide a slip at any other.
  for start in 0..=series.size - length {
    place = series[start..start + length]
    expect matching.best_match(excerpt, place, comparison).distance.value
      == plain_floats.least_distance(excerpt, place, comparison)
  }
}

// This is the one known exception. Each value is exactly half of the next one's last digit, so
// every sum toward the mean is a tie, and the 1e-201 would tip them all in turn.
test "a chain of exact ties can move a distance's last digit, which is within its slack" {
  place = [0.0, 1e-201] + List.filled_by(each(3..9), link => 1.0.ldexp(-620 + 53 * link))
  period = each(1..=4)
  excerpt = List.filled_by(place.size, at => F64(at % period) * place[place.size - 1])
  comparison = each(Comparison.all)
  found = matching.best_match(excerpt, place, comparison).distance
  expected = plain_floats.least_distance(excerpt, place, comparison)
  expect found.value.is_near(expected, min(found.slack, 1e-15 * expected))
  if comparison is :raw { expect found.value == expected }
}
