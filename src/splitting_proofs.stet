// Why trying each cut of the sorted readings finds the best split.

part of splitting

pub spec fn is_in_order(sorted: [Reading]) -> Bool {
  every j in 0..sorted.size {
    every i in 0..j { sorted[i].distance.low() <= sorted[j].distance.low() }
  }
}

// The reach is the highest that any of the first readings could be.
spec fn is_reach_of(reach: F64, sorted: [Reading], count: Int) -> Bool {
  require 0 <= count <= sorted.size

  (every at in 0..count { sorted[at].distance.high() <= reach })
    and if count == 0 {
      reach == 0.0
    } else {
      any at in 0..count { sorted[at].distance.high() == reach }
    }
}

// Like `is_best`, but among the cuts before `end`.
spec fn Splitter.is_best_cut(self, best: Split?, sorted: [Reading], end: Int) -> Bool {
  (if best is some(split) {
    cut = near_side(sorted, split.threshold.high()).size
    @allows(sorted, split.threshold.high()) and split.disorder == @disorder_of_cut(sorted, cut)
  })
    and every cut in 1..end {
      if @allows_cut(sorted, cut) {
        best is some(split) and split.disorder <= @disorder_of_cut(sorted, cut)
      }
    }
}

spec fn Splitter.allows_cut(self, sorted: [Reading], cut: Int) -> Bool {
  @min_examples <= cut <= sorted.size - @min_examples
    and every at in 0..cut { sorted[at].distance.is_below(sorted[cut].distance) }
}

spec fn Splitter.disorder_of_cut(self, sorted: [Reading], cut: Int) -> Int {
  require 0 <= cut <= sorted.size

  @disorder_in(sorted[..cut]) + @disorder_in(sorted[cut..])
}

pub proof fn threshold_makes_a_cut(sorted: [Reading], threshold: F64) {
  require is_in_order(sorted)

  spec cut = near_side(sorted, threshold).size

  claim every at in 0..sorted.size { (sorted[at].distance.low() <= threshold) == (at < cut) }
  claim near_side(sorted, threshold) == sorted[..cut]
  claim far_side(sorted, threshold) == sorted[cut..]

  if sorted.size > 0 { threshold_makes_a_cut(sorted[..sorted.size - 1], threshold) }
}

pub proof fn sizes_add_up(readings: [Reading], threshold: F64) {
  claim near_side(readings, threshold).size + far_side(readings, threshold).size == readings.size
}

pub proof fn order_is_ignored(splitter: Splitter, a: [Reading], b: [Reading], threshold: F64) {
  require is_permutation(a, b)

  claim is_clear(a, threshold) == is_clear(b, threshold)
  claim splitter.counts_of(near_side(a, threshold)) == splitter.counts_of(near_side(b, threshold))
  claim splitter.counts_of(far_side(a, threshold)) == splitter.counts_of(far_side(b, threshold))
  claim splitter.allows(a, threshold) == splitter.allows(b, threshold)
  claim splitter.disorder_at(a, threshold) == splitter.disorder_at(b, threshold)

  // Without these, the proof takes a long search.
  permutation_filter(a, b, reading => reading.distance.low() <= threshold)
  permutation_filter(a, b, reading => not (reading.distance.low() <= threshold))
  permutation_size(near_side(a, threshold), near_side(b, threshold))
  permutation_size(far_side(a, threshold), far_side(b, threshold))
}

proof fn threshold_matches_its_cut(
  splitter: Splitter,
  readings: [Reading],
  sorted: [Reading],
  threshold: F64,
) {
  require is_permutation(readings, sorted), is_in_order(sorted)

  spec cut = near_side(sorted, threshold).size

  claim splitter.allows(readings, threshold) == splitter.allows(sorted, threshold)
  claim if splitter.allows(readings, threshold) { splitter.allows_cut(sorted, cut) }
  claim splitter.disorder_at(readings, threshold) == splitter.disorder_of_cut(sorted, cut)

  order_is_ignored(splitter, readings, sorted, threshold)
  threshold_makes_a_cut(sorted, threshold)
}

proof fn best_cut_is_best_split(
  splitter: Splitter,
  readings: [Reading],
  sorted: [Reading],
  best: Split?,
) {
  require is_permutation(readings, sorted), is_in_order(sorted)
  require splitter.is_best_cut(best, sorted, sorted.size)
  claim splitter.is_best(best, readings)

  if best is some(split) {
    threshold_matches_its_cut(splitter, readings, sorted, split.threshold.high())
  }

  prove every threshold: F64 {
    if splitter.allows(readings, threshold) {
      best is some(split) and split.disorder <= splitter.disorder_at(readings, threshold)
    }
  } by {
    threshold_matches_its_cut(splitter, readings, sorted, threshold)
  }
}
