import /tests/plain

fn split_of(points: [(F64, Int)], min_examples: Size, slack: F64 = 0.0) -> Split? {
  splitter = Splitter { class_count: 3, min_examples, entropy: Entropy(points.size) }
  splitter.best_split(points.map(((value, class)) => Reading {
    distance: Estimate { value, slack },
    class,
  }))
}

test "the threshold is in the middle of the gap, whatever the order" {
  expect split_of([(6.0, 1), (1.0, 0), (7.0, 1), (2.0, 0)], 1)
    == Split { threshold: Estimate { value: 4.0 }, disorder: 0, gap: Estimate { value: 4.0 } }
}

test "a perfect split is passed over if it leaves too few on one side" {
  points = [(1.0, 0), (2.0, 1), (3.0, 1), (4.0, 1), (5.0, 1)]
  expect split_of(points, 1)?.threshold.value == 1.5
  expect split_of(points, 2)?.threshold.value == 2.5
  expect split_of(points, 3) is none
}

test "equal distances can't be split" {
  expect split_of([(1.0, 0), (1.0, 1)], 1) is none
  expect split_of([], 1) is none
}

test "nor can distances within each other's slack, even through a third" {
  points = [(1.0, 0), (2.0, 0), (3.0, 1)]
  expect split_of(points, 1, slack: 0.5) is none
  expect split_of(points, 1, slack: 0.125)?.threshold == Estimate { value: 2.5, slack: 0.125 }
}

test "a threshold moves down if the middle would count as equal to the far side" {
  expect split_of([(1.0, 0), (2.0, 1)], 1, slack: 0.375)?.threshold == Estimate { value: 1.375 }
}

test "a vague distance isn't parted from an equal one that isn't its neighbor" {
  readings = [(1.0, 2.0, 0), (2.0, 0.0, 0), (3.0, 0.0, 1)].map(((value, slack, class)) => {
    Reading { distance: Estimate { value, slack }, class }
  })

  splitter = Splitter { class_count: 2, min_examples: 1, entropy: Entropy(3) }
  expect splitter.best_split(readings) is none
}

test "a tie goes to the wider gap, and then to the lower threshold" {
  expect split_of([(1.0, 0), (2.0, 1), (4.0, 0)], 1)?.threshold.value == 3.0
  expect split_of([(1.0, 0), (2.0, 1), (3.0, 0)], 1)?.threshold.value == 1.5
}

test "gaps that are within their slacks tie" {
  points = [(1.0, 0), (2.0, 1), (3.25, 0)]
  expect split_of(points, 1, slack: 0.0625)?.threshold.value == 1.5
  expect split_of(points, 1, slack: 0.03125)?.threshold.value == 2.625
}

test "among gaps that tie in a chain, a later threshold has to beat the best so far" {
  // Every cut gains nothing. The gaps are 10, 11.5 and 13, each with a slack of 1.
  points = [(0.0, 0), (10.0, 0), (21.5, 0), (34.5, 0)]
  expect split_of(points[..3], 1, slack: 0.5)?.gap.value == 10.0
  expect split_of(points, 1, slack: 0.5)?.gap.value == 13.0
}

test "neighboring floats end up on different sides" {
  low = 1.0 + F64.epsilon()
  expect split_of([(low, 0), (low.nextafter(2.0), 1)], 1)?.threshold.value == low
}

test "no allowed threshold gains more" (drawn: List<(u8, u8)>, minimum: u8) {
  min_examples = 1 + Int(minimum) % 4
  points = drawn.map(((distance, class)) => (F64(distance % 16), Int(class) % 3))
  examples = points.map(((distance, class)) => plain.Labeled { distance, label: "{class}" })
  best_gain = plain.best_gain(examples, min_examples)
  found = split_of(points, min_examples)
  expect (found is none) == (best_gain is none)
  if found is some(split) and best_gain is some(gain) {
    expect plain.is_allowed(examples, split.threshold.value, min_examples)
    expect plain.gain(examples, split.threshold.value).is_near(gain, 1e-9)
  }
}
