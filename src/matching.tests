import random

test "each comparison ignores only what it says" {
  excerpt = [0.0, 1.0, 0.0]
  series = [8.0, 12.0, 8.0, 5.0, 6.0, 5.0, 0.0, 1.0, 0.0]
  expect best_match(excerpt, series, :raw) == Match { start: 6, distance: 0.0 }

  raised = best_match(excerpt, series[..6], :centered)
  expect raised.start == 3 and raised.distance < 1e-12
  expect best_match(excerpt, series[..6], :raw) == Match { start: 3, distance: 5.0 }

  expect best_match(excerpt, series[..3], :shape).distance < 1e-12
  expect best_match(excerpt, series[..3], :centered).distance.is_near(2.0.sqrt(), 1e-12)
}

test "the first of several equal places wins, within a block and across blocks" {
  series = List.filled_by(100, at => F64(at % 5))
  expect best_match([3.0, 4.0, 0.0], series, each(Comparison.all))
    == Match { start: 3, distance: 0.0 }
}

test "the last window is found, and padding never is" {
  size = each(2..40)
  var series = List.filled(size, 9.0)
  series[size - 1] = 1.0
  expect best_match([0.0, 0.0], series, :raw).start == size - 2
}

test "flat stretches have the same shape, despite rounding" {
  expect best_match([0.1, 0.1, 0.1], [0.3, 0.1 + 0.2, 0.3], :shape).distance == 0.0
  expect best_match([0.0, 0.0], [1.0, 3.0], :shape).distance == 1.0
}

test "a small signal on a high level keeps its shape" {
  series = [0.0, 0.0, 1.0, 3.0, 0.0, 0.0].map(value => 1e12 + value)
  expect best_match([0.0, 1.0, 3.0, 0.0], series, :shape) == Match { start: 1, distance: 0.0 }
}

test "the largest and smallest values have a finite distance" {
  size = each(max_magnitude, 1e-160, 5e-324)
  expect best_match([size, -size], [-size, size], each(Comparison.all)).distance.is_finite()
}

test is_measurable {
  -1e140         => true
  1e141          => false
  F64.infinity() => false
  F64.nan()      => false
}

test "abandoning gives exactly the match that measuring every window does" (
  seed: u32,
  length: u8,
  extra: u8,
  comparison: Comparison,
) {
  var rng = random.new(seed)
  excerpt = List.filled_by(1 + Int(length) % 40, _ => F64(rng.below(4)) / 10.0)
  series = List.filled_by(excerpt.size + extra, _ => F64(rng.below(4)) / 10.0)
  pattern = normalized(excerpt, comparison)
  sums = List.filled_by(Int(extra) + 1, start => {
    var sum = 0.0
    for at, value in normalized(series[start..start + excerpt.size], comparison) {
      sum += (value - pattern[at]) * (value - pattern[at])
    }

    sum
  })

  found = best_match(excerpt, series, comparison)
  expect sums.find_min_by(sum => sum) == found.start
  expect found.distance == (sums[found.start] / F64(excerpt.size)).sqrt()
}
