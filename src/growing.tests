import random
import /tests/plain
import /tests/samples
import ./comparing { Comparison }

// Grows a tree from recordings of one value each.
fn tree_of(points: [(Text, F64)], max_questions: Size = 5) -> Fork {
  recordings = List.filled_by(points.size, at => {
    Recording { name: "run {at}", label: points[at].0, values: [points[at].1] }
  })

  grow(recordings, Options { min_examples: 1, max_questions, comparison: :raw })
}

test "two labels take one question" {
  root = tree_of([("good", 1.0), ("bad", 8.0), ("good", 2.0), ("bad", 9.0)])
  expect root.question.slack.is_near(5e-16 * (1.0 + 4.0), 1e-30)
  expect root == Fork {
    question: Question {
      shapelet: Shapelet { source: "run 0", start: 0, values: [1.0], comparison: :raw },
      threshold: 4.0,
      gain: 1.0,
      slack: root.question.slack,
    },
    near: :leaf(Leaf { label: "good", agreeing: 2, total: 2 }),
    far: :leaf(Leaf { label: "bad", agreeing: 2, total: 2 }),
  }
}

test "when the questions run out, a tie goes to the first label in order" {
  points: List<(Text, F64)> = [("good", 0.0), ("good", 0.0), ("worn", 8.0), ("bent", 9.0)]
  expect tree_of(points, max_questions: 1).far
    == :leaf(Leaf { label: "bent", agreeing: 1, total: 2 })
  expect tree_of(points, max_questions: 2).far is :fork(_)
}

expect tree_of([("good", 1.0), ("bad", 1.0)]) fails :nothing_separates

// The most that any candidate gains, by the model.
fn best_gain_of_all(recordings: [Recording], options: Options) -> F64 {
  var best = 0.0
  for length in options.lengths {
    for source in recordings {
      for start in 0..=source.values.size - length by options.stride {
        measured =
          plain.measure(source.values[start..start + length], recordings, options.comparison)
        best = max(best, plain.best_gain(measured, options.min_examples) else continue)
      }
    }
  }

  best
}

fn expect_rules(node: Node, recordings: [Recording], options: Options, depth: Int) {
  best_gain = best_gain_of_all(recordings, options)
  match node {
    :leaf(leaf) => {
      expect depth == options.max_questions or best_gain < 1e-9
      expect leaf.total == recordings.size and leaf.total >= options.min_examples
      expect leaf.agreeing == recordings.count(each => each.label == leaf.label)
      for rival in recordings {
        expect recordings.count(each => each.label == rival.label) <= leaf.agreeing
      }
    }
    :fork(fork) => {
      Question { shapelet, threshold, gain, slack: _ } = fork.question
      source = recordings.first_where(each => each.name == shapelet.source) else panic("no source")
      expect shapelet.values == source.values[shapelet.start..shapelet.start + shapelet.values.size]

      measured = plain.measure(shapelet.values, recordings, options.comparison)
      expect depth < options.max_questions and gain > 0.0
      expect gain.is_near(best_gain, 1e-8)
        and plain.gain(measured, threshold).is_near(best_gain, 1e-8)

      var near = List<Recording>(), far = List<Recording>()
      for at, each in recordings {
        if measured[at].distance <= threshold { near.push(each) } else { far.push(each) }
      }

      expect_rules(fork.near, near, options, depth + 1)
      expect_rules(fork.far, far, options, depth + 1)
    }
  }
}

test "every node follows the rules, by the plain model" (seed: u32, comparison: Comparison) {
  var rng = random.new(seed)
  recordings = samples.recordings(edit rng, 2 + rng.below(12), 2 + rng.below(3), :fine)
  options = Options {
    lengths: [3, 5],
    stride: 1 + rng.below(2),
    min_examples: 1 + rng.below(3),
    max_questions: 1 + rng.below(3),
    comparison,
  }

  root = grow(recordings, options) catch _ {
    expect best_gain_of_all(recordings, options) < 1e-9
    return
  }

  expect_rules(:fork(root), recordings, options, 0)
}
