import random
import /tests/plain

type Place { start: Size, distance: Distance }

fn place_of(excerpt: [F64], series: [F64], comparison: Comparison) -> Place {
  found = best_match(excerpt, series, comparison)
  Place { start: found.start, distance: found.distance.value }
}

test "each comparison ignores only what it says" {
  excerpt = [0.0, 1.0, 0.0]
  series = [8.0, 12.0, 8.0, 5.0, 6.0, 5.0, 0.0, 1.0, 0.0]
  expect place_of(excerpt, series, :raw) == Place { start: 6, distance: 0.0 }

  raised = place_of(excerpt, series[..6], :centered)
  expect raised.start == 3 and raised.distance < 1e-12
  expect place_of(excerpt, series[..6], :raw) == Place { start: 3, distance: 5.0 }

  expect place_of(excerpt, series[..3], :shape).distance < 1e-12
  expect place_of(excerpt, series[..3], :centered).distance.is_near(2.0.sqrt(), 1e-12)
}

test "the first of several equal places wins, within a block and across blocks" {
  series = List.filled_by(100, at => F64(at % 5))
  expect place_of([3.0, 4.0, 0.0], series, each(Comparison.all))
    == Place { start: 3, distance: 0.0 }
}

test "a later place wins if it's really closer, however slightly" {
  expect place_of([0.0, 1e-20], [0.0, 1.000001e-20, 0.0, 1e-20], :raw).start == 2
  expect place_of([1e9, 1e9], [1e9 + 0.0001, 1e9, 1e9], :raw).start == 1
  expect place_of([0.0, 0.0, 1.0], [0.0, 1e-12, 1.0, 0.0, 0.0, 1.0], :shape).start == 3
}

test "a wild value elsewhere in a recording doesn't blur the match" {
  series = [0.0, 1e-9, 1.0, 0.0, 0.0, 1.0, -1e30]
  found = best_match([0.0, 0.0, 1.0], series, each(Comparison.all))
  expect found.start == 3 and found.distance.high() < 1e-14
}

test "the last window is found, and padding never is" {
  size = each(2..40)
  var series = List.filled(size, 9.0)
  series[size - 1] = 1.0
  expect place_of([0.0, 0.0], series, :raw).start == size - 2
}

test "flat stretches have the same shape, despite rounding" {
  expect place_of([0.1, 0.1, 0.1], [0.3, 0.1 + 0.2, 0.3], :shape).distance == 0.0
  expect place_of([0.0, 0.0], [1.0, 3.0], :shape).distance == 1.0
}

test "a small signal on a high level keeps its shape" {
  series = [0.0, 0.0, 1.0, 3.0, 0.0, 0.0].map(value => 1e12 + value)
  expect place_of([0.0, 1.0, 3.0, 0.0], series, :shape) == Place { start: 1, distance: 0.0 }
}

test "a stretch is flat if its standard deviation is below 5e-14 of its level" {
  level = each(1e15, -1e15)
  expect place_of([0.0, 1.0], [level - 51.0, level + 51.0], :shape).distance < 1e-15
  expect place_of([0.0, 1.0], [level - 49.0, level + 49.0], :shape).distance == 2.0
}

test "a stretch keeps its whole shape down to the least deviation, and is flat below it" {
  excerpt = [0.0, 1.0, 3.0, 0.0]
  found = best_match(excerpt, excerpt.map(value => value * 1e-160), :shape)
  expect found.distance.high() < 1e-14
  expect place_of(excerpt, excerpt.map(value => value * 5e-161), :shape).distance == 2.0
}

test "a flat place ties with a shape that's upside down, and the first is reported" {
  rise = [0.0, 0.0, 0.1]
  height = F64(each(1..=9)) / 10.0
  expect place_of(rise, [height, height, height, 0.0], :shape) == Place { start: 0, distance: 2.0 }
  expect place_of([0.0, 0.1], [height, 0.0, 0.0], :shape) == Place { start: 0, distance: 2.0 }
}

test "a flat place is measured like any other, unless only shape counts" {
  expect place_of([-0.25, 0.25], [0.0, 0.0, -9.0], each(Comparison.centered, :raw))
    == Place { start: 0, distance: 0.25 }
}

test "the largest and smallest values have a finite distance" {
  size = each(max_magnitude, 1e-160, 5e-324)
  expect place_of([size, -size], [-size, size], each(Comparison.all)).distance.is_finite()
}

test is_measurable {
  -1e140         => true
  1e141          => false
  F64.infinity() => false
  F64.nan()      => false
}

test "abandoning gives exactly the match that measuring every window does" (
  seed: u32,
  length: u8,
  extra: u8,
  comparison: Comparison,
) {
  var rng = random.new(seed)
  excerpt = List.filled_by(1 + Int(length) % 40, _ => F64(rng.below(4)) / 10.0)
  series = List.filled_by(excerpt.size + extra, _ => F64(rng.below(4)) / 10.0)
  pattern = Pattern(excerpt, comparison).values
  flat_sum = 4.0 * F64(excerpt.size)
  sums = List.filled_by(Int(extra) + 1, start => {
    place = series[start..start + excerpt.size]
    if comparison is :shape and plain.is_flat(place) and not plain.is_flat(excerpt) {
      return flat_sum
    }

    var sum = 0.0
    for at, value in Pattern(place, comparison).values {
      sum += (value - pattern[at]) * (value - pattern[at])
    }

    sum
  })

  found = place_of(excerpt, series, comparison)
  least = sums.min() else panic("the excerpt fits")
  expect found.start == sums.find_where(sum => sum < least + 1e-10)

  // A flat place's distance is exact, so it stands for an upside-down place that rounds lower.
  is_flat_tied = comparison is :shape and sums.has(flat_sum) and least > flat_sum - 1e-10
  expect found.distance == if is_flat_tied { 2.0 } else { (least / F64(excerpt.size)).sqrt() }
}

test "the distance on paper is within the slack, at any level, unit and length" (
  seed: u32,
  comparison: Comparison,
) {
  var rng = random.new(seed)

  // With a power of two as the length, the model's sums of whole numbers are exact.
  length = 1 << rng.below(12)
  excerpt = List.filled_by(length, _ => if rng.chance(0.3) { rng.below(9) } else { 0 })
  change = [0.0, 0.01, 1.0][rng.below(3)]
  window = excerpt.map(value => if rng.chance(change) { rng.below(9) } else { value })

  levels = [0, 211, -10_201, 1_000_000_000_001]
  level = levels[rng.below(4)]
  window_level = if comparison is :raw { level } else { levels[rng.below(4)] }
  exponent = [-1, -21, -159, 120][rng.below(4)]
  found = best_match(
    excerpt.map(value => F64.from_decimal(level + value, exponent)),
    window.map(value => F64.from_decimal(window_level + value, exponent)),
    comparison,
  )

  unit = if comparison is :shape { 1.0 } else { F64.from_decimal(1, exponent) }
  on_paper = plain.distances(excerpt.map(n => F64(n)), window.map(n => F64(n)), comparison)[0]
  expect found.distance.low() <= on_paper * unit <= found.distance.high()
}

test "the place is the first that's closest on paper, wherever the level jumps" (
  seed: u32,
  comparison: Comparison,
) {
  var rng = random.new(seed)
  excerpt = List.filled_by(1 + rng.below(40), _ => 211 + rng.below(3))

  // Copies of one stretch, each raised and enlarged if the comparison ignores that.
  stretch = excerpt.map(value => value + if rng.chance(0.2) { 1 } else { 0 })
  var series = List<Int>()
  for _ in 0..1 + rng.below(5) {
    level = if comparison is :raw { 0 } else { [0, -211, 10_000][rng.below(3)] }
    size = if comparison is :shape { 1 + rng.below(7) } else { 1 }
    series.append(List.filled_by(rng.below(20), _ => 211 + rng.below(3)))
    series.append(stretch.map(value => level + size * value))
  }

  on_paper = plain.distances(excerpt.map(n => F64(n)), series.map(n => F64(n)), comparison)
  least = on_paper.min() else panic("the excerpt fits")
  found = best_match(excerpt.map(n => F64(n) / 10.0), series.map(n => F64(n) / 10.0), comparison)
  expect found.start == on_paper.find_where(distance => distance < least + 1e-10)
}
