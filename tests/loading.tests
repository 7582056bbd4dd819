// Loading refuses numbers that no training gives, and takes all that one does.

import json
import shapelets { Classifier }
import ./idle { rise_or_fall }

// Saves a classifier of shapes, changes some of its question's fields, and loads it.
fn edited(changes: [(Text, Text)]) -> Classifier {
  question = rise_or_fall().root.question
  var saved = json.encode_deep(rise_or_fall())
  for (field, value) in changes {
    before = match field {
      "threshold" => "{question.threshold}"
      "slack" => "{question.slack}"
      "gain" => "{question.gain}"
      else => `"shape"`
    }

    expect saved.contains("\"{field}\":{before}")
    saved = saved.replace("\"{field}\":{before}", "\"{field}\":{value}")
  }

  json.decode<Classifier>(saved)
}

// Returns the reason, or none if it loads.
fn refusal(changes: [(Text, Text)]) -> Text? {
  _ = edited(changes) catch e { return "{e}" }
  none
}

test "a gain above 1 bit is refused, with the reason" {
  expect refusal([("gain", each("1e9", "1.01"))]) is some(reason) and reason.contains("1 bit")
}

test "a threshold that would call every shape near is refused, with the reason" {
  change: (Text, Text) = each(("threshold", "100"), ("threshold", "2"), ("slack", "1"))
  expect refusal([change]) is some(reason) and reason.contains("below 2")
}

test "numbers that can be true still load" {
  expect edited([]) == rise_or_fall()
  expect edited([("threshold", "1.9")]).root.question.threshold == 1.9
  expect refusal([("threshold", "100"), ("comparison", each(`"raw"`, `"centered"`))]) is none
}
