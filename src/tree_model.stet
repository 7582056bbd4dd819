// Where a series goes in a tree, for claims about both training and verdicts.

part of tree

internal spec fn Shapelet.paired_with(self, series: [F64]) -> Pairing {
  Pairing { excerpt: @values, series, comparison: @comparison }
}

// The true answer to the question, for a series that its shapelet fits in.
internal spec fn Question.calls_near(self, series: [F64]) -> Bool {
  distance = @shapelet.paired_with(series).distance()
  distance.value - distance.slack <= @threshold + @slack
}

// The length of the first shapelet on the series' own path that doesn't fit in it.
pub spec fn Fork.unmet_length(self, series: [F64]) -> Int? {
  if series.size < @question.shapelet.values.size { return @question.shapelet.values.size }
  if @question.calls_near(series) {
    if @near is :fork(inner) { inner.unmet_length(series) } else { none }
  } else {
    if @far is :fork(inner) { inner.unmet_length(series) } else { none }
  }
}

// The series' answers to the questions on its path.
pub spec fn Fork.answers(self, series: [F64]) -> [Bool] {
  claim 1 <= result.size <= @depth() and result[0] == @question.calls_near(series)

  if @question.calls_near(series) {
    [true] + if @near is :fork(inner) { inner.answers(series) } else { [] }
  } else {
    [false] + if @far is :fork(inner) { inner.answers(series) } else { [] }
  }
}

// The leaf at the end of that path.
pub spec fn Fork.leaf_for(self, series: [F64]) -> Leaf {
  match if @question.calls_near(series) { @near } else { @far } {
    :leaf(leaf) => leaf
    :fork(inner) => inner.leaf_for(series)
  }
}

// The most questions on any path.
pub spec fn Fork.depth(self) -> Int {
  claim result >= 1

  1 + max(
    if @near is :fork(inner) { inner.depth() } else { 0 },
    if @far is :fork(inner) { inner.depth() } else { 0 },
  )
}
