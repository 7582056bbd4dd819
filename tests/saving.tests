// A saved classifier reads back exactly. Loading refuses numbers that no training gives, and takes
// all that one does.

import json
import random
import shapelets { Classifier, Comparison, Fork, Options, Recording }
import /src/entropy { Entropy }
import ./cases { rise_or_fall, spike_or_dip }
import ./samples

test "a classifier reads back from JSON exactly" (seed: u32, comparison: Comparison) {
  var rng = random.new(seed)
  classifier = shapelets.train(samples.recordings(edit rng, 20, 4, :fine), Options { comparison })
  expect json.decode<Classifier>(json.encode_deep(classifier)) == classifier
}

test "a classifier reads back at the limits of what training takes" (
  seed: u32,
  comparison: Comparison,
) {
  var rng = random.new(seed)
  limits = [(0.0, 1e139), (0.0, 1e-159), (0.0, 1e-160), (5e12, 1.0), (1e14, 1.0), (1e15, 1.0)]
  (level, unit) = limits[rng.below(limits.size)]
  recordings = samples.recordings(edit rng, 12, 3, :fine).map(each => {
    Recording { ..each, values: each.values.map(value => level + unit * value) }
  })

  options = Options { lengths: [1, 3], min_examples: 1, comparison }
  classifier = shapelets.train(recordings, options) catch :too_few_labels | :nothing_separates {
    return
  }

  expect json.decode<Classifier>(json.encode_deep(classifier)) == classifier
}

// Asks the same question over and over.
fn with_path_of(question_count: Size) -> Classifier {
  var root = Fork { ..spike_or_dip().root, far: spike_or_dip().root.near }
  for _ in 1..question_count {
    root = Fork { question: root.question, near: root.near, far: :fork(root) }
  }

  shapelets.classifier_of(root)
}

test "a classifier that's too deep to load can't be saved" {
  expect json.decode<Classifier>(json.encode_deep(with_path_of(128))) == with_path_of(128)
  expect json.encode_deep(with_path_of(129)) fails _
}

test "a classifier that was saved without a slack loads, and parts no equal distances" {
  saved = `{"root":{"question":{"shapelet":{"source":"a","start":0,"values":[0,0,0,1],`
    + `"comparison":"shape"},"threshold":7.343435057440258e-17,"gain":1},`
    + `"near":{"leaf":{"label":"good","agreeing":2,"total":2}},`
    + `"far":{"leaf":{"label":"faulty","agreeing":2,"total":2}}}}`

  classifier = json.decode<Classifier>(saved)
  expect classifier.classify([0.0, 0.0, 0.0, F64(each(1..=8))]).label == "good"
  expect classifier.classify([0.0, 1.0, 0.0, 0.0]).label == "faulty"
}

test "a damaged classifier is refused as it's read" {
  (sound, damaged) = each(
    ("[0,9]", "[]"),
    ("[0,9]", `[0,"NaN"]`),
    ("[0,9]", "[0,1e200]"),
    (`"threshold":1`, `"threshold":"NaN"`),
    (`"threshold":1`, `"threshold":"Infinity"`),
    (`"slack":0`, `"slack":-1`),
    (`"slack":0`, `"slack":"Infinity"`),
    (`"slack":0`, `"slack":1.5`),
    (`"threshold":1,"gain":1,"slack":0`, `"threshold":1e308,"gain":1,"slack":1e308`),
    (`"gain":1`, `"gain":"NaN"`),
    (`"gain":1`, `"gain":"Infinity"`),
    (`"gain":1`, `"gain":-3`),
    (`"agreeing":2,"total":3`, `"agreeing":7,"total":1`),
    (`"agreeing":2,"total":3`, `"agreeing":0,"total":0`),
    (`"agreeing":2,"total":3`, `"agreeing":0,"total":3`),
  )

  saved = json.encode_deep(spike_or_dip())
  expect json.decode<Classifier>(saved) == spike_or_dip()
  expect json.decode<Classifier>(saved.replace(sound, damaged)) fails json.Error { .. }
}

// Saves a classifier of shapes, changes some of its question's fields, and loads it.
fn edited(changes: [(Text, Text)]) -> Classifier {
  question = rise_or_fall().root.question
  var saved = json.encode_deep(rise_or_fall())
  for (field, value) in changes {
    before = match field {
      "threshold" => "{question.threshold}"
      "slack" => "{question.slack}"
      "gain" => "{question.gain}"
      else => `"shape"`
    }

    expect saved.contains("\"{field}\":{before}")
    saved = saved.replace("\"{field}\":{before}", "\"{field}\":{value}")
  }

  json.decode<Classifier>(saved)
}

// Returns the reason, or none if it loads.
fn refusal(changes: [(Text, Text)]) -> Text? {
  _ = edited(changes) catch e { return "{e}" }
  none
}

test "a gain above 1 bit is refused, with the reason" {
  expect refusal([("gain", each("1e9", "1.01"))]) is some(reason) and reason.contains("1 bit")
}

test "a threshold that would call every shape near is refused, with the reason" {
  change: (Text, Text) = each(("threshold", "100"), ("threshold", "2"), ("slack", "1"))
  expect refusal([change]) is some(reason) and reason.contains("below 2")
}

test "numbers that can be true still load" {
  expect edited([]) == rise_or_fall()
  expect edited([("threshold", "1.9")]).root.question.threshold == 1.9
  expect refusal([("threshold", "100"), ("comparison", each(`"raw"`, `"centered"`))]) is none
}

test "whatever loads gains no more than one answer can, and doesn't call a flat stretch near" (
  seed: u32,
) {
  var rng = random.new(seed)
  threshold = [3.0 * rng.float(), 2.0 - 0.1.powi(rng.below(18))][rng.below(2)]
  slack = [0.0, threshold * rng.float(), (2.0 - threshold).abs()][rng.below(3)]
  gain = 2.0 * rng.float()
  changes: List<(Text, Text)> = [
    ("threshold", "{threshold}"),
    ("slack", "{slack}"),
    ("gain", "{gain}"),
  ]
  classifier = edited(changes) catch _ {
    expect gain > 1.0 or slack > threshold or threshold + slack >= 2.0
    return
  }

  expect classifier.root.question.gain < 1.000001
  expect not classifier.classify([0.0, 0.0, 0.0, 0.0]).steps[0].is_near
}

test "a gain that training rounds to above 1 bit still loads" {
  count = 117_649
  gain = entropy.bits_per_example(Entropy(count).disorder([count / 2, count / 2 + 1]), count)
  expect gain > 1.0
  expect edited([("gain", "{gain}")]).root.question.gain == gain
}

// All but one recording are flat or almost its shape upside down, on levels with little or much
// slack. The minimum puts the threshold among those.
test "the highest thresholds that training gives still load" (seed: u32) {
  var rng = random.new(seed)
  level = [0.0, 21.1, 1e9, 1e13][rng.below(4)]
  shape = List.filled_by(2 + rng.below(6), _ => rng.normal())
  recordings = List.filled_by(4, number => {
    size = if number == 0 { 1.0 } else { -F64(rng.below(3)) }
    jitter = 0.1.powi(rng.below(18))
    values = shape.map(value => level + size * (value + jitter * rng.normal()))
    Recording { name: "r{number}", label: if number < 2 { "good" } else { "faulty" }, values }
  })

  classifier = shapelets.train(recordings, Options {
    lengths: [shape.size],
  }) catch :nothing_separates {
    return
  }

  expect json.decode<Classifier>(json.encode_deep(classifier)) == classifier
}
