// Grows a tree, by making the best excerpt a question and going on with each of its sides.

part growing_model, growing_proofs

import ./entropy { Entropy }
import ./input { Options, TrainError }
import ./recording { Example, Recording }
import ./search { Candidate, Contest, Search }
import ./splitting { Reading, Split, Splitter }
import ./tree { Fork, Leaf, Node, Question, Shapelet }

pub fn grow(recordings: [Recording], options: Options) -> Fork fails TrainError {
  spec contest = Contest {
    search: search_for(recordings, options),
    examples: recording.examples_of(recordings),
  }

  claim if succeeds { input.is_sound(recordings, options) }
  claim if fails TrainError(reason) { reason.is_true_of(recordings, options) }
  claim if fails :nothing_separates { contest.has_no_winner() }
  claim if succeeds { has_true_shapelets(result, recordings) }
  claim if succeeds { asks_winners(result, contest, options.max_questions) }
  claim if succeeds {
    has_best_splits(result, contest.examples, contest.search.splitter)
  }

  claim if succeeds { keeps_equals_together(result, contest.examples) }
  claim if succeeds { has_true_leaves(result, contest.examples) }
  claim if succeeds { has_true_counts(result, recordings) }
  claim if succeeds {
    every each in recordings { result.unmet_length(each.values) is none }
  }

  claim if succeeds { result.depth() <= options.max_questions }

  input.check(recordings, options)
  search = search_for(recordings, options)

  // A tree with no question would give verdicts with nothing behind them.
  examples = recording.examples_of(recordings)
  root = grow_fork(examples, search, options.max_questions) else fail :nothing_separates
  proof examples_are_recordings(root, examples, recordings)
  proof counts_are_of_recordings(root, examples, recordings)

  root
}

pub fn search_for(recordings: [Recording], options: Options) -> Search {
  claim result.splitter.min_examples == options.min_examples
  claim result.stride == options.stride and result.comparison == options.comparison
  claim options.is_asking_for(result.lengths)

  shortest = recordings.map(each => each.values.size).min() else panic("there are recordings")
  Search {
    lengths: options.lengths_to_try(shortest),
    stride: options.stride,
    comparison: options.comparison,
    splitter: Splitter {
      class_count: recording.labels_of(recordings).size,
      min_examples: options.min_examples,
      entropy: Entropy(recordings.size),
    },
  }
}

// Returns none if the examples should be a leaf instead.
// allow(deep-input): each level uses up a question, and has fewer examples than the last.
fn grow_fork(examples: [Example], search: Search, questions_left: Size) -> Fork? {
  decreases (questions_left, 0)
  claim if result is some(fork) {
    is_cut_from(fork, examples) and has_best_splits(fork, examples, search.splitter)
  }

  claim if result is some(fork) { keeps_equals_together(fork, examples) }
  claim if result is some(fork) { has_true_leaves(fork, examples) }
  claim if result is some(fork) { fork.depth() <= questions_left and fits_all(fork, examples) }
  claim match result {
    some(fork) => asks_winners(fork, Contest { search, examples }, questions_left)
    none => questions_left == 0 or Contest { search, examples }.has_no_winner()
  }

  if questions_left == 0 { return none }
  winner = try search.winner(examples)
  question = question_about(cut_out(winner, examples, search), examples, search.splitter)
  proof winner_is_asked(question, winner, Contest { search, examples })
  (near, far) = divide(examples, question)
  proof sides_have_enough(question, examples, search.splitter)
  proof sides_differ(question, examples, search.splitter)
  Fork {
    question,
    near: grow_node(near, search, questions_left - 1),
    far: grow_node(far, search, questions_left - 1),
  }
}

fn grow_node(examples: [Example], search: Search, questions_left: Size) -> Node {
  decreases (questions_left, 1)
  claim if result is :fork(fork) {
    is_cut_from(fork, examples) and has_best_splits(fork, examples, search.splitter)
  }

  claim if result is :fork(fork) { keeps_equals_together(fork, examples) }
  claim match result {
    :leaf(leaf) => sums_up(leaf, examples)
    :fork(fork) => has_true_leaves(fork, examples)
  }

  claim if result is :fork(fork) { fork.depth() <= questions_left and fits_all(fork, examples) }
  claim match result {
    :fork(fork) => asks_winners(fork, Contest { search, examples }, questions_left)
    :leaf(_) => questions_left == 0 or Contest { search, examples }.has_no_winner()
  }

  fork = grow_fork(examples, search, questions_left) else return :leaf(leaf_of(examples))
  :fork(fork)
}

fn cut_out(candidate: Candidate, examples: [Example], search: Search) -> Shapelet {
  claim any example in examples { is_slice_of(result, example.recording) }
  claim is_excerpt(result, candidate, Contest { search, examples })

  Candidate { source, start, length } = candidate
  Recording { name, values, .. } = examples[source].recording
  Shapelet {
    source: name,
    start,
    values: values[start..start + length],
    comparison: search.comparison,
  }
}

// Sets the threshold by the same measurements that a verdict makes.
fn question_about(take shapelet: Shapelet, examples: [Example], splitter: Splitter) -> Question {
  claim identical(result.shapelet, old shapelet)
  claim has_best_threshold(result, examples, splitter)
  claim has_split(
    result,
    splitter.best_split(examples.map(example => reading_of(example, result.shapelet))),
  )

  readings = examples.map(example => measure(example, shapelet))
  prove identical(readings, examples.map(example => reading_of(example, shapelet)))
  split = splitter.best_split(readings) else panic("the search's winner has a split")
  unsplit = splitter.entropy.disorder(splitter.class_counts(readings))
  gain = entropy.bits_per_example(unsplit - split.disorder, examples.size)
  Question { shapelet, threshold: split.threshold.value, gain, slack: split.threshold.slack }
}

fn measure(example: Example, shapelet: Shapelet) -> Reading {
  claim identical(result, reading_of(example, shapelet))
  claim shapelet.values.size <= example.recording.values.size

  found = shapelet.best_match(example.recording.values) else panic("every length was checked")
  Reading { distance: found.distance, class: example.class }
}

// Returns the near examples and the far ones.
fn divide(examples: [Example], question: Question) -> (List<Example>, List<Example>) {
  claim identical(result.0, near_side(examples, question))
  claim identical(result.1, far_side(examples, question))
  claim every example in examples {
    question.shapelet.values.size <= example.recording.values.size
  }

  var near = List<Example>(), far = List<Example>()
  for at, example in examples {
    invariant identical(near, near_side(examples[..at], question))
    invariant identical(far, far_side(examples[..at], question))

    is_near = question.is_near(measure(example, question.shapelet).distance)
    if is_near { near.push(example) } else { far.push(example) }
  }

  (near, far)
}

// Chooses the most common label, or the first in order of several that tie.
fn leaf_of(examples: [Example]) -> Leaf {
  claim sums_up(result, examples)

  spec labels = examples.map(example => example.recording.label)
  var counts = Map<Text, Int>()
  for at, example in examples {
    invariant every label: Text {
      (counts.get(label) else 0) == labels[..at].count(each => each == label)
    }

    counts.increment(example.recording.label)
  }

  entries = counts.entry_list()
  top = entries.min_by(entry => (-entry.value, entry.key[..])) else panic("no side is empty")
  Leaf { label: top.key, agreeing: top.value, total: examples.size }
}
