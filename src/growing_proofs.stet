// Why a grown tree keeps the promises in growing_model.stet.

part of growing

spec fn fits_all(fork: Fork, examples: [Example]) -> Bool {
  every example in examples { fork.unmet_length(example.recording.values) is none }
}

// Every shapelet is a slice of one of the examples that reach its question.
spec fn is_cut_from(fork: Fork, examples: [Example]) -> Bool {
  (any example in examples { is_slice_of(fork.question.shapelet, example.recording) })
    and (if fork.near is :fork(inner) { is_cut_from(inner, near_side(examples, fork.question)) })
    and (if fork.far is :fork(inner) { is_cut_from(inner, far_side(examples, fork.question)) })
}

proof fn examples_are_recordings(fork: Fork, examples: [Example], recordings: [Recording]) {
  require is_cut_from(fork, examples)
  require every example in examples {
    any each in recordings { identical(example.recording, each) }
  }

  claim has_true_shapelets(fork, recordings)

  if fork.near is :fork(inner) {
    examples_are_recordings(inner, near_side(examples, fork.question), recordings)
  }

  if fork.far is :fork(inner) {
    examples_are_recordings(inner, far_side(examples, fork.question), recordings)
  }
}

proof fn sides_differ(question: Question, examples: [Example], splitter: Splitter) {
  require has_best_threshold(question, examples, splitter)
  claim parts_no_equals(question, examples)

  spec readings = examples.map(example => reading_of(example, question.shapelet))
  prove every at, example in examples {
    identical(readings[at], reading_of(example, question.shapelet))
  }
}

proof fn sides_have_enough(question: Question, examples: [Example], splitter: Splitter) {
  require has_best_threshold(question, examples, splitter)
  claim near_side(examples, question).size >= splitter.min_examples
  claim far_side(examples, question).size >= splitter.min_examples

  spec readings = examples.map(example => reading_of(example, question.shapelet))
  prove readings.count(reading => reading.distance.low() <= highest_threshold(question))
    == examples.count(
      example => reading_of(example, question.shapelet).distance.low()
        <= highest_threshold(question)
    )
  prove readings.count(reading => not (reading.distance.low() <= highest_threshold(question)))
    == examples.count(
      example => not (reading_of(example, question.shapelet).distance.low()
        <= highest_threshold(question))
    )
}

spec fn answering_alike(fork: Fork, examples: [Example], series: [F64]) -> [Example] {
  examples.filter(example => fork.answers(example.recording.values) == fork.answers(series))
}

// To answer alike is to go to the same side, and to answer alike from there on.
proof fn alike_on_one_side(fork: Fork, examples: [Example], series: [F64]) {
  spec is_near = fork.question.calls_near(series)
  spec side = if is_near {
    near_side(examples, fork.question)
  } else {
    far_side(examples, fork.question)
  }

  claim identical(
    answering_alike(fork, examples, series),
    match if is_near { fork.near } else { fork.far } {
      :leaf(_) => side
      :fork(inner) => answering_alike(inner, side, series)
    },
  )

  decreases examples.size

  if examples.size > 0 {
    spec rest = examples[..examples.size - 1]
    spec last = examples[examples.size - 1]
    alike_on_one_side(fork, rest, series)
    sides_grow(examples, fork.question)
    answers_agree(fork, last.recording.values, series)
  }
}

// The last example goes to the side that its answer says.
proof fn sides_grow(examples: [Example], question: Question) {
  require examples.size > 0

  spec rest = examples[..examples.size - 1]
  spec last = examples[examples.size - 1]
  spec is_near = question.calls_near(last.recording.values)

  claim identical(
    near_side(examples, question),
    near_side(rest, question) + if is_near { [last] } else { [] },
  )
  claim identical(
    far_side(examples, question),
    far_side(rest, question) + if is_near { [] } else { [last] },
  )

  prove identical(examples, rest + [last])
  prove (reading_of(last, question.shapelet).distance.low() <= highest_threshold(question))
    == is_near
  prove identical(near_side([last], question), if is_near { [last] } else { [] })
  prove identical(far_side([last], question), if is_near { [] } else { [last] })
  filter_join(
    rest,
    [last],
    example => reading_of(example, question.shapelet).distance.low() <= highest_threshold(question),
  )
  filter_join(
    rest,
    [last],
    example => not (reading_of(example, question.shapelet).distance.low()
      <= highest_threshold(question)),
  )
}

proof fn answers_agree(fork: Fork, one: [F64], other: [F64]) {
  spec is_near = fork.question.calls_near(other)

  claim (fork.answers(one) == fork.answers(other))
    == (fork.question.calls_near(one) == is_near
      and if (if is_near { fork.near } else { fork.far }) is :fork(inner) {
        inner.answers(one) == inner.answers(other)
      })
}

proof fn leaf_counts_those_alike(fork: Fork, examples: [Example], series: [F64]) {
  require has_true_leaves(fork, examples)
  claim sums_up(fork.leaf_for(series), answering_alike(fork, examples, series))

  alike_on_one_side(fork, examples, series)
  if fork.near is :fork(inner) {
    leaf_counts_those_alike(inner, near_side(examples, fork.question), series)
  }

  if fork.far is :fork(inner) {
    leaf_counts_those_alike(inner, far_side(examples, fork.question), series)
  }
}

proof fn alike_labels_agree(
  fork: Fork,
  examples: [Example],
  recordings: [Recording],
  series: [F64],
) {
  require examples.size == recordings.size
  require every at, example in examples { identical(example.recording, recordings[at]) }

  spec alike = recordings.filter(each => fork.answers(each.values) == fork.answers(series))

  claim answering_alike(fork, examples, series).map(example => example.recording.label)
    == alike.map(each => each.label)

  decreases examples.size

  if examples.size > 0 {
    alike_labels_agree(
      fork,
      examples[..examples.size - 1],
      recordings[..recordings.size - 1],
      series,
    )
  }
}

proof fn counts_are_of_recordings(fork: Fork, examples: [Example], recordings: [Recording]) {
  require has_true_leaves(fork, examples), examples.size == recordings.size
  require every at, example in examples { identical(example.recording, recordings[at]) }
  claim has_true_counts(fork, recordings)

  prove every series: List<F64> {
    alike = recordings.filter(each => fork.answers(each.values) == fork.answers(series))
    is_summary(fork.leaf_for(series), alike.map(each => each.label))
  } by {
    leaf_counts_those_alike(fork, examples, series)
    alike_labels_agree(fork, examples, recordings, series)
  }
}

proof fn winner_is_asked(question: Question, winner: Candidate, contest: Contest) {
  spec readings = contest.examples.map(example => reading_of(example, question.shapelet))

  require contest.examples.size <= Size.max_items()
  require contest.is_winner(winner), is_excerpt(question.shapelet, winner, contest)
  require has_split(question, contest.search.splitter.best_split(readings))

  claim asks_winner(question, contest)

  prove identical(readings, contest.readings_of(winner))
}
