// What training promises: the rules that every fork of a grown tree follows.

part of growing

// Every shapelet is an actual slice of the training recording that it names.
pub spec fn has_true_shapelets(fork: Fork, recordings: [Recording]) -> Bool {
  (any source in recordings { is_slice_of(fork.question.shapelet, source) })
    and (if fork.near is :fork(inner) { has_true_shapelets(inner, recordings) })
    and (if fork.far is :fork(inner) { has_true_shapelets(inner, recordings) })
}

// Every question is about the winner among the examples that reach it, and has the split with
// which that won. A branch only ends when its questions run out, or nothing is left to win.
pub spec fn asks_winners(fork: Fork, contest: Contest, questions_left: Int) -> Bool {
  near = Contest { ..contest, examples: near_side(contest.examples, fork.question) }
  far = Contest { ..contest, examples: far_side(contest.examples, fork.question) }
  asks_winner(fork.question, contest)
    and match fork.near {
      :leaf(_) => questions_left == 1 or near.has_no_winner()
      :fork(inner) => asks_winners(inner, near, questions_left - 1)
    }
    and match fork.far {
      :leaf(_) => questions_left == 1 or far.has_no_winner()
      :fork(inner) => asks_winners(inner, far, questions_left - 1)
    }
}

spec fn asks_winner(question: Question, contest: Contest) -> Bool {
  opaque
  any winner: Candidate {
    contest.is_winner(winner)
      and is_excerpt(question.shapelet, winner, contest)
      and has_split(question, contest.split_of(winner))
  }
}

spec fn is_excerpt(shapelet: Shapelet, candidate: Candidate, contest: Contest) -> Bool {
  candidate.source < contest.examples.size
    and shapelet.source == contest.examples[candidate.source].recording.name
    and shapelet.start == candidate.start
    and identical(shapelet.values, contest.excerpt_of(candidate))
    and shapelet.comparison == contest.search.comparison
}

spec fn has_split(question: Question, best: Split?) -> Bool {
  best is some(split)
    and question.threshold == split.threshold.value
    and question.slack == split.threshold.slack
}

// Every question leaves enough of the examples that reach it on both sides, and has the best
// threshold that does.
pub spec fn has_best_splits(fork: Fork, examples: [Example], splitter: Splitter) -> Bool {
  near = near_side(examples, fork.question)
  far = far_side(examples, fork.question)
  min(near.size, far.size) >= splitter.min_examples
    and has_best_threshold(fork.question, examples, splitter)
    and (if fork.near is :fork(inner) { has_best_splits(inner, near, splitter) })
    and (if fork.far is :fork(inner) { has_best_splits(inner, far, splitter) })
}

// No question parts two examples whose distances count as equal.
pub spec fn keeps_equals_together(fork: Fork, examples: [Example]) -> Bool {
  near = near_side(examples, fork.question)
  far = far_side(examples, fork.question)
  parts_no_equals(fork.question, examples)
    and (if fork.near is :fork(inner) { keeps_equals_together(inner, near) })
    and (if fork.far is :fork(inner) { keeps_equals_together(inner, far) })
}

// Each leaf sums up just the examples whose answers lead to it.
pub spec fn has_true_leaves(fork: Fork, examples: [Example]) -> Bool {
  near = near_side(examples, fork.question)
  far = far_side(examples, fork.question)
  (match fork.near {
    :leaf(leaf) => sums_up(leaf, near)
    :fork(inner) => has_true_leaves(inner, near)
  })
    and match fork.far {
      :leaf(leaf) => sums_up(leaf, far)
      :fork(inner) => has_true_leaves(inner, far)
    }
}

// Whatever the series, its leaf counts the training recordings that give the same answers.
pub spec fn has_true_counts(fork: Fork, recordings: [Recording]) -> Bool {
  every series: List<F64> {
    alike = recordings.filter(each => fork.answers(each.values) == fork.answers(series))
    is_summary(fork.leaf_for(series), alike.map(each => each.label))
  }
}

spec fn sums_up(leaf: Leaf, examples: [Example]) -> Bool {
  is_summary(leaf, examples.map(example => example.recording.label))
}

// The leaf counts the labels, and has the most common one, or the first of several that tie.
pub spec fn is_summary(leaf: Leaf, labels: [Text]) -> Bool {
  opaque
  leaf.total == labels.size
    and leaf.agreeing == labels.count(label => label == leaf.label)
    and every rival: Text {
      votes = labels.count(label => label == rival)
      votes < leaf.agreeing or (votes == leaf.agreeing and leaf.label <= rival)
    }
}

spec fn parts_no_equals(question: Question, examples: [Example]) -> Bool {
  every one in examples {
    every other in examples {
      a = reading_of(one, question.shapelet).distance
      b = reading_of(other, question.shapelet).distance
      if question.is_near(a) and not question.is_near(b) { a.value + a.slack < b.value - b.slack }
    }
  }
}

spec fn is_slice_of(shapelet: Shapelet, source: Recording) -> Bool {
  end = shapelet.start + shapelet.values.size
  shapelet.source == source.name
    and end <= source.values.size
    and identical(shapelet.values, source.values[shapelet.start..end])
}

spec fn has_best_threshold(question: Question, examples: [Example], splitter: Splitter) -> Bool {
  readings = examples.map(example => reading_of(example, question.shapelet))
  splitter.allows(readings, highest_threshold(question)) and every other: F64 {
    if splitter.allows(readings, other) {
      splitter.disorder_at(readings, highest_threshold(question))
        <= splitter.disorder_at(readings, other)
    }
  }
}

spec fn reading_of(example: Example, shapelet: Shapelet) -> Reading {
  distance = shapelet.paired_with(example.recording.values).distance()
  Reading { distance, class: example.class }
}

// The highest that the threshold could be on paper.
spec fn highest_threshold(question: Question) -> F64 { question.threshold + question.slack }

spec fn near_side(examples: [Example], question: Question) -> [Example] {
  examples.filter(
    example => reading_of(example, question.shapelet).distance.low() <= highest_threshold(question)
  )
}

spec fn far_side(examples: [Example], question: Question) -> [Example] {
  examples.filter(
    example => not (reading_of(example, question.shapelet).distance.low()
      <= highest_threshold(question))
  )
}
