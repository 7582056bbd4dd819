// The rules that every fork of a grown tree follows.

part of growing

// Every shapelet is an actual slice of the training recording that it names.
pub spec fn has_true_shapelets(fork: Fork, recordings: [Recording]) -> Bool {
  (any source in recordings { is_slice_of(fork.question.shapelet, source) })
    and (if fork.near is :fork(inner) { has_true_shapelets(inner, recordings) })
    and (if fork.far is :fork(inner) { has_true_shapelets(inner, recordings) })
}

// Every question leaves enough of the examples that reach it on both sides, and has the best
// threshold that does.
pub spec fn has_best_splits(fork: Fork, examples: [Example], splitter: Splitter) -> Bool {
  near = near_side(examples, fork.question)
  far = far_side(examples, fork.question)
  min(near.size, far.size) >= splitter.min_examples
    and has_best_threshold(fork.question, examples, splitter)
    and (if fork.near is :fork(inner) { has_best_splits(inner, near, splitter) })
    and (if fork.far is :fork(inner) { has_best_splits(inner, far, splitter) })
}

// No question parts two examples whose distances count as equal, and each leaf sums up just the
// examples whose answers lead to it.
pub spec fn is_true_to(fork: Fork, examples: [Example]) -> Bool {
  near = near_side(examples, fork.question)
  far = far_side(examples, fork.question)
  parts_no_equals(fork.question, examples)
    and match fork.near {
      :leaf(leaf) => sums_up(leaf, near)
      :fork(inner) => is_true_to(inner, near)
    }
    and match fork.far {
      :leaf(leaf) => sums_up(leaf, far)
      :fork(inner) => is_true_to(inner, far)
    }
}

// The leaf counts the examples, and has their most common label, or the first of several that tie.
spec fn sums_up(leaf: Leaf, examples: [Example]) -> Bool {
  opaque
  leaf.total == examples.size
    and leaf.agreeing == votes_for(leaf.label, examples)
    and every rival: Text {
      votes_for(rival, examples) < leaf.agreeing
        or (votes_for(rival, examples) == leaf.agreeing and leaf.label <= rival)
    }
}

spec fn votes_for(label: Str, examples: [Example]) -> Int {
  examples.count(example => example.recording.label == label)
}

spec fn parts_no_equals(question: Question, examples: [Example]) -> Bool {
  every one in examples {
    every other in examples {
      a = reading_of(one, question.shapelet).distance
      b = reading_of(other, question.shapelet).distance
      if question.is_near(a) and not question.is_near(b) { a.value + a.slack < b.value - b.slack }
    }
  }
}

spec fn is_slice_of(shapelet: Shapelet, source: Recording) -> Bool {
  end = shapelet.start + shapelet.values.size
  shapelet.source == source.name
    and end <= source.values.size
    and identical(shapelet.values, source.values[shapelet.start..end])
}

spec fn has_best_threshold(question: Question, examples: [Example], splitter: Splitter) -> Bool {
  readings = examples.map(example => reading_of(example, question.shapelet))
  splitter.allows(readings, limit_of(question)) and every other: F64 {
    if splitter.allows(readings, other) {
      splitter.disorder_at(readings, limit_of(question)) <= splitter.disorder_at(readings, other)
    }
  }
}

spec fn reading_of(example: Example, shapelet: Shapelet) -> Reading {
  distance = shapelet.paired_with(example.recording.values).distance()
  Reading { distance, class: example.class }
}

// The highest that the threshold could be on paper.
spec fn limit_of(question: Question) -> F64 { question.threshold + question.slack }

spec fn near_side(examples: [Example], question: Question) -> [Example] {
  examples.filter(
    example => reading_of(example, question.shapelet).distance.low() <= limit_of(question)
  )
}

spec fn far_side(examples: [Example], question: Question) -> [Example] {
  examples.filter(
    example => not (reading_of(example, question.shapelet).distance.low() <= limit_of(question))
  )
}

// Every shapelet is a slice of one of the examples that reach its question.
spec fn is_cut_from(fork: Fork, examples: [Example]) -> Bool {
  (any example in examples { is_slice_of(fork.question.shapelet, example.recording) })
    and (if fork.near is :fork(inner) { is_cut_from(inner, near_side(examples, fork.question)) })
    and (if fork.far is :fork(inner) { is_cut_from(inner, far_side(examples, fork.question)) })
}

proof fn examples_are_recordings(fork: Fork, examples: [Example], recordings: [Recording]) {
  require is_cut_from(fork, examples)
  require every example in examples {
    any each in recordings { identical(example.recording, each) }
  }

  claim has_true_shapelets(fork, recordings)

  if fork.near is :fork(inner) {
    examples_are_recordings(inner, near_side(examples, fork.question), recordings)
  }

  if fork.far is :fork(inner) {
    examples_are_recordings(inner, far_side(examples, fork.question), recordings)
  }
}

proof fn sides_differ(question: Question, examples: [Example], splitter: Splitter) {
  require has_best_threshold(question, examples, splitter)
  claim parts_no_equals(question, examples)

  spec readings = examples.map(example => reading_of(example, question.shapelet))
  prove every at, example in examples {
    identical(readings[at], reading_of(example, question.shapelet))
  }
}

proof fn sides_have_enough(question: Question, examples: [Example], splitter: Splitter) {
  require has_best_threshold(question, examples, splitter)
  claim near_side(examples, question).size >= splitter.min_examples
  claim far_side(examples, question).size >= splitter.min_examples

  spec readings = examples.map(example => reading_of(example, question.shapelet))
  prove readings.count(reading => reading.distance.low() <= limit_of(question)) == examples.count(
    example => reading_of(example, question.shapelet).distance.low() <= limit_of(question)
  )
  prove readings.count(reading => not (reading.distance.low() <= limit_of(question)))
    == examples.count(
      example => not (reading_of(example, question.shapelet).distance.low() <= limit_of(question))
    )
}
