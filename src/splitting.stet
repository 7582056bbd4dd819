// Chooses the threshold that best divides examples by their distances from one shapelet.

part splitting_proofs

import ./entropy { Entropy }
import ./matching { Distance }

// How far one example is from the shapelet. Its class is a number that stands for its label.
pub data Reading { distance: Distance, class: Size }

// The examples at or below the threshold are near, and the others are far. The margin is the gap
// between the farthest near one and the nearest far one.
pub data Split { threshold: Distance, disorder: Int, margin: F64 }

// The more informative split wins, and if they tie, the one with more room for error.
pub fn Split.beats(self, other: Split) -> Bool {
  @disorder < other.disorder or (@disorder == other.disorder and @margin > other.margin)
}

// What all the splits of one training set have in common.
pub data Splitter { class_count: Size, min_examples: Size where it >= 1, entropy: Entropy }

// Returns the best split that leaves enough examples on both sides, or none if no threshold does.
// Of several that tie, it returns the lowest.
pub fn Splitter.best_split(self, readings: [Reading]) -> Split? {
  claim @is_best(result, readings)

  var sorted = copy readings
  sorted.sort_with((a, b) => a.distance < b.distance)
  best = @best_of_sorted(sorted)
  proof best_cut_is_best_split(self, readings, sorted, best)
  best
}

// A cut is a position in the sorted readings, and those before it are near.
fn Splitter.best_of_sorted(self, sorted: [Reading]) -> Split? {
  proved require is_in_order(sorted)
  claim @is_best_cut(result, sorted, sorted.size)

  var near = List.filled(@class_count, 0), far = @class_counts(sorted)
  var best: Split? = none
  for cut in 1..sorted.size {
    invariant near == @counts_of(sorted[..cut - 1]) and far == @counts_of(sorted[cut - 1..])
    invariant @is_best_cut(best, sorted, cut)

    (below, above) = (sorted[cut - 1], sorted[cut])
    near[below.class] += 1
    far[below.class] -= 1
    if min(cut, sorted.size - cut) < @min_examples or below.distance == above.distance { continue }

    split = Split {
      threshold: threshold_between(below.distance, above.distance),
      disorder: @entropy.disorder(near) + @entropy.disorder(far),
      margin: above.distance - below.distance,
    }

    proof threshold_makes_a_cut(sorted, split.threshold)
    prove near_side(sorted, split.threshold).size == cut
    prove near == @counts_of(sorted[..cut]) and far == @counts_of(sorted[cut..])
    prove split.disorder == @disorder_of_cut(sorted, cut)
    if best is some(leader) and not split.beats(leader) { continue }
    best = split
  }

  best
}

pub fn Splitter.class_counts(self, readings: [Reading]) -> List<Int> {
  claim result == @counts_of(readings)

  var counts = List.filled(@class_count, 0)
  for reading in readings { counts[reading.class] += 1 }

  counts
}

fn threshold_between(low: Distance, high: Distance) -> Distance {
  // The middle of two neighboring floats may round to the higher, which has to stay far.
  middle = (low + high) / 2.0
  if low <= middle < high { middle } else { low }
}
