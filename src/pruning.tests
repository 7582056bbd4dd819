import random
import ./entropy { Entropy }
import ./estimate { Estimate }

fn ranked(classes: [Size]) -> List<Reading> {
  List.filled_by(classes.size, at => Reading {
    distance: Estimate { value: F64(at) },
    class: classes[at],
  })
}

test "three readings can show that a candidate won't match a perfect split" {
  splitter = Splitter { class_count: 2, min_examples: 1, entropy: Entropy(100) }
  expect is_hopeless(splitter, ranked([0, 1, 0]), [50, 50], 0)
  expect not is_hopeless(splitter, ranked([1, 0, 0]), [50, 50], 0)
  expect not is_hopeless(splitter, [], [50, 50], 0)
}

test "a lookout first looks at three readings, and then ever less often" {
  splitter = Splitter { class_count: 2, min_examples: 1, entropy: Entropy(100) }
  hopeless = ranked(List.filled_by(20, at => at % 2))
  var lookout = Lookout(), looks = List<Int>()
  for count in 0..=20 {
    if lookout.gives_up(splitter, hopeless[..count], [50, 50], 0) { looks.push(count) }
  }

  expect looks == [3, 4, 6, 9, 13, 19]
}

test "a candidate that could still tie is kept, since it may have a wider gap" {
  splitter = Splitter { class_count: 2, min_examples: 1, entropy: Entropy(100) }
  one_misplaced = splitter.entropy.disorder([1, 50])
  expect not is_hopeless(splitter, ranked([0, 1, 0]), [50, 50], one_misplaced)
  expect is_hopeless(splitter, ranked([0, 1, 0, 1, 0]), [50, 50], one_misplaced)
}

test "the best cut may lie beyond everything that's been measured" {
  splitter = Splitter { class_count: 2, min_examples: 1, entropy: Entropy(6) }
  expect not is_hopeless(splitter, ranked([0, 0, 0]), [3, 3], 0)
}

test "a candidate is never called hopeless for a score that it goes on to reach" (seed: u32) {
  var rng = random.new(seed)
  class_count = 2 + rng.below(6)
  overlap = 1 + rng.below(5)
  readings = List.filled_by(2 + rng.below(30), _ => {
    class = rng.below(class_count)
    slack = if rng.chance(0.2) { 1.5 * rng.float() } else { 0.0 }
    Reading { distance: Estimate { value: F64(class + rng.below(overlap)), slack }, class }
  })

  splitter = Splitter { class_count, min_examples: 1, entropy: Entropy(readings.size) }
  split = splitter.best_split(readings) else return
  totals = splitter.class_counts(readings)
  for count in 0..=readings.size {
    expect not is_hopeless(splitter, readings[..count], totals, split.disorder)
  }
}
