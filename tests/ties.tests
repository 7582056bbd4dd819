// What's equal on paper counts as equal, and what isn't doesn't.

import ./cases { one_question, trained }

// Three values at a level, and then a step of each height.
fn steps(heights: [F64], level: F64 = 0.0) -> List<List<F64>> {
  heights.map(height => [level, level, level, level + height])
}

test "nothing separates recordings of one shape" {
  expect trained("ggff", steps([1.0, 2.0, 3.0, 5.0])) fails :nothing_separates
}

test "recordings of one shape stay together, even if parting them would gain more" {
  series = steps([1.0, 2.0, 3.0, 5.0]) + [[0.0, 1.0, 0.0, 0.0], [0.0, 2.0, 0.0, 0.0]]
  expect "{trained("ggffff", series)}"
    == one_question("a[0..4] fits within 0.816", "faulty (2 of 4)", "faulty (2 of 2)")
}

test "no threshold runs between equal raw distances" {
  series: List<List<F64>> = [
    [21.1, 21.1, 21.1, 21.0],
    [21.1, 21.3, 21.3, 21.2],
    [21.2, 21.2, 21.3, 21.3],
    [21.2, 21.0, 21.0, 21.3],
  ]

  expect trained("ggff", series, :raw) fails :nothing_separates
}

test "a level that's ignored doesn't separate recordings" {
  series: List<List<F64>> = [
    [20.1, 20.1, 20.1, 20.4],
    [20.1, 20.1, 20.1, 20.4],
    [1020.1, 1020.1, 1020.1, 1020.4],
    [2020.1, 2020.1, 2020.1, 2020.4],
  ]

  expect trained("ggff", series, :centered) fails :nothing_separates
}

test "new recordings that are right on the threshold are all near" {
  classifier = trained("ggff", [[21.1], [21.1], [21.5], [21.5]], :raw)
  expect classifier.classify([each(20.9, 21.3)]).label == "good"
  expect classifier.classify([each(20.8999999999, 21.3000000001)]).label == "faulty"
}

test "of two places that fit equally well, the first is reported" {
  classifier = trained("ggff", steps([1.0, 2.0]) + [[0.0, 1.0, 0.0, 0.0], [0.0, 2.0, 0.0, 0.0]])
  expect "{classifier}"
    == one_question("a[0..4] fits within 0.816", "good (2 of 2)", "faulty (2 of 2)")

  verdict = classifier.classify([0.0, 0.0, 0.0, 3.0, 0.0, 0.0, 0.0, 1.0])
  expect verdict.label == "good"
  expect verdict.steps.map(step => (step.start, step.end)) == [(0, 4)]
}

test "of two excerpts with equal gaps, the earlier wins" {
  series: List<List<F64>> = [
    [21.2, 21.3, 21.0, 21.2],
    [21.0, 21.0, 21.1, 21.0],
    [21.1, 21.3, 21.3, 21.2],
    [21.3, 21.3, 21.3, 21.2],
  ]

  expect "{trained("ggff", series, :raw)}"
    == one_question("c[0..4] fits within 0.129", "faulty (2 of 2)", "good (2 of 2)")
}

test "real differences count in tiny units" {
  expect "{trained("ggff", steps([1e-20, 2e-20, 5e-20, 6e-20]), :raw)}"
    == one_question("a[0..4] fits within 1.25e-20", "good (2 of 2)", "faulty (2 of 2)")
}

test "real differences count on a high level" {
  expect "{trained("ggff", steps([1.0, 2.0, 5.0, 6.0], 1e9), :raw)}"
    == one_question("a[0..4] fits within 1.25", "good (2 of 2)", "faulty (2 of 2)")
}

test "the limit is where the README says" {
  (low, high, close) = (1e9, 1e9 + 0.00001, 1e9 + 0.0000005)
  expect trained("ggff", [[low], [low], [high], [high]], :raw) succeeds
  expect trained("ggff", [[low], [low], [close], [close]], :raw) fails :nothing_separates
}

test "a slight difference in shape counts" {
  series = steps([1.0, 2.0]) + [[0.0, 0.0, 0.000001, 1.0], [0.0, 0.0, 0.000002, 2.0]]
  expect "{trained("ggff", series)}"
    == one_question("a[0..4] fits within 0.000000471", "good (2 of 2)", "faulty (2 of 2)")
}
