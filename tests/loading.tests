// Loading refuses numbers that no training gives, and takes all that one does.

import json
import random
import shapelets { Classifier, Options, Recording }
import /src/entropy { Entropy }
import ./cases { rise_or_fall }

// Saves a classifier of shapes, changes some of its question's fields, and loads it.
fn edited(changes: [(Text, Text)]) -> Classifier {
  question = rise_or_fall().root.question
  var saved = json.encode_deep(rise_or_fall())
  for (field, value) in changes {
    before = match field {
      "threshold" => "{question.threshold}"
      "slack" => "{question.slack}"
      "gain" => "{question.gain}"
      else => `"shape"`
    }

    expect saved.contains("\"{field}\":{before}")
    saved = saved.replace("\"{field}\":{before}", "\"{field}\":{value}")
  }

  json.decode<Classifier>(saved)
}

// Returns the reason, or none if it loads.
fn refusal(changes: [(Text, Text)]) -> Text? {
  _ = edited(changes) catch e { return "{e}" }
  none
}

test "a gain above 1 bit is refused, with the reason" {
  expect refusal([("gain", each("1e9", "1.01"))]) is some(reason) and reason.contains("1 bit")
}

test "a threshold that would call every shape near is refused, with the reason" {
  change: (Text, Text) = each(("threshold", "100"), ("threshold", "2"), ("slack", "1"))
  expect refusal([change]) is some(reason) and reason.contains("below 2")
}

test "numbers that can be true still load" {
  expect edited([]) == rise_or_fall()
  expect edited([("threshold", "1.9")]).root.question.threshold == 1.9
  expect refusal([("threshold", "100"), ("comparison", each(`"raw"`, `"centered"`))]) is none
}

test "whatever loads gains no more than one answer can, and doesn't call a flat stretch near" (
  seed: u32,
) {
  var rng = random.new(seed)
  threshold = [3.0 * rng.float(), 2.0 - 0.1.powi(rng.below(18))][rng.below(2)]
  slack = [0.0, threshold * rng.float(), (2.0 - threshold).abs()][rng.below(3)]
  gain = 2.0 * rng.float()
  changes: List<(Text, Text)> = [
    ("threshold", "{threshold}"),
    ("slack", "{slack}"),
    ("gain", "{gain}"),
  ]
  classifier = edited(changes) catch _ {
    expect gain > 1.0 or slack > threshold or threshold + slack >= 2.0
    return
  }

  expect classifier.root.question.gain < 1.000001
  expect not classifier.classify([0.0, 0.0, 0.0, 0.0]).steps[0].is_near
}

test "a gain that training rounds to above 1 bit still loads" {
  count = 117_649
  gain = entropy.bits_per_example(Entropy(count).disorder([count / 2, count / 2 + 1]), count)
  expect gain > 1.0
  expect edited([("gain", "{gain}")]).root.question.gain == gain
}

// All but one recording are flat or almost its shape upside down, on levels with little or much
// slack. The minimum puts the threshold among those.
test "the highest thresholds that training gives still load" (seed: u32) {
  var rng = random.new(seed)
  level = [0.0, 21.1, 1e9, 1e13][rng.below(4)]
  shape = List.filled_by(2 + rng.below(6), _ => rng.normal())
  recordings = List.filled_by(4, number => {
    size = if number == 0 { 1.0 } else { -F64(rng.below(3)) }
    jitter = 0.1.powi(rng.below(18))
    values = shape.map(value => level + size * (value + jitter * rng.normal()))
    Recording { name: "r{number}", label: if number < 2 { "good" } else { "faulty" }, values }
  })

  classifier = shapelets.train(recordings, Options {
    lengths: [shape.size],
  }) catch :nothing_separates {
    return
  }

  expect json.decode<Classifier>(json.encode_deep(classifier)) == classifier
}
