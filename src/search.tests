import random
import /tests/exhaustive
import /tests/samples { Grain }
import ./entropy { Entropy }
import ./recording { Recording }

fn winner_among(series: [(Text, List<F64>)], lengths: [Size], stride: Size = 1) -> Candidate? {
  recordings = series.map(((label, values)) => Recording { name: "", label, values })
  splitter = Splitter { class_count: 2, min_examples: 1, entropy: Entropy(series.size) }
  search = Search { lengths, stride, comparison: :raw, splitter }
  search.winner(recording.examples_of(recordings))
}

test "of the perfect candidates, the one with the widest gap wins" {
  series: List<(Text, List<F64>)> = [("good", [0.0, 0.0, 0.0]), ("bad", [0.0, 7.0, 9.0, 0.0])]
  expect winner_among(series, [2, 3]) == Candidate { source: 1, start: 1, length: 2 }

  // This stride skips [7, 9]. The gap of [9, 0] is 6.36, and that of [0, 0, 0] is 6.58.
  expect winner_among(series, [2], stride: 2) == Candidate { source: 1, start: 2, length: 2 }
  expect winner_among(series, [2, 3], stride: 2) == Candidate { source: 0, start: 0, length: 3 }
}

test "a full tie goes to the shortest and earliest candidate" {
  series: List<(Text, List<F64>)> = [("good", [0.0, 0.0, 0.0]), ("bad", [1.0, 1.0, 1.0])]
  expect winner_among(series, [1, 2]) == Candidate { source: 0, start: 0, length: 1 }
}

test "among gaps that tie in a chain, the first that no other beats wins" {
  // The gaps are 10, 11.5 and 13, each with a slack of 1. The middle one ties with both others.
  level = 1e15
  series: List<(Text, List<F64>)> = [
    ("good", [level + 10.0]),
    ("bad", [level, level - 1.5, level - 3.0]),
  ]
  expect winner_among(series, [1]) == Candidate { source: 1, start: 1, length: 1 }
}

test "nothing wins if nothing is gained" {
  expect winner_among([("good", [0.0]), ("good", [1.0])], [1]) is none
  expect winner_among([("good", [0.0]), ("bad", [0.0]), ("good", [1.0]), ("bad", [1.0])], [1])
    is none
}

test "the winner is the one that an exhaustive search finds" (
  seed: u32,
  comparison: Comparison,
  grain: Grain,
  is_at_the_limit: Bool,
) {
  var rng = random.new(seed)
  var recordings = samples.recordings(edit rng, 2 + rng.below(20), 2 + rng.below(5), grain)
  if is_at_the_limit {
    // On this level, the slacks are about as large as the differences between distances, or as
    // large as a shape's can be.
    level = if comparison is :shape { 5e12 } else { 1e14 }
    for edit each in recordings { each.values = each.values.map(value => value + level) }
  }

  labels = recording.labels_of(recordings)
  examples = recording.examples_of(recordings)
  splitter = Splitter {
    class_count: labels.size,
    min_examples: 1 + rng.below(4),
    entropy: Entropy(examples.size),
  }

  search = Search { lengths: [2, 3, 5], stride: 1 + rng.below(2), comparison, splitter }
  expect search.winner(examples) == exhaustive.winner(search, examples)
}
