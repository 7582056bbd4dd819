// Chooses the threshold that best divides examples by their distances from one shapelet.

part splitting_model, splitting_proofs

import ./entropy { Entropy }
import ./estimate { Distance, Estimate }

// How far one example is from the shapelet. Its class is a number that stands for its label.
pub data Reading { distance: Estimate, class: Size }

// The examples that aren't above the threshold are near, and the others are far. The gap is the
// room between the farthest near one and the nearest far one.
pub data Split { threshold: Estimate, disorder: Int, gap: Estimate }

// The more informative split wins, and if they tie, the one with more room for error.
pub fn Split.beats(self, other: Split) -> Bool {
  @disorder < other.disorder or (@disorder == other.disorder and other.gap.is_below(@gap))
}

// What all the splits of one training set have in common.
pub data Splitter { class_count: Size, min_examples: Size where it >= 1, entropy: Entropy }

// Returns the best split that leaves enough examples on both sides and parts no equal distances, or
// none if no threshold does. Of several that tie, it returns the lowest.
pub fn Splitter.best_split(self, readings: [Reading]) -> Split? {
  claim @is_best(result, readings)

  sorted = in_order(readings)
  best = @best_of_sorted(sorted)
  proof best_cut_is_best_split(self, readings, sorted, best)
  best
}

pub fn in_order(readings: [Reading]) -> List<Reading> {
  claim is_permutation(readings, result) and is_in_order(result)

  var sorted = copy readings
  sorted.sort_with((a, b) => a.distance.low() < b.distance.low())
  sorted
}

// A cut is a position in the sorted readings, and those before it are near.
fn Splitter.best_of_sorted(self, sorted: [Reading]) -> Split? {
  proved require is_in_order(sorted)
  claim @is_best_cut(result, sorted, sorted.size)

  var near = List.filled(@class_count, 0), far = @class_counts(sorted)
  var best: Split? = none

  // The farthest that any near example could be on paper. Slacks differ, so it needn't be the last.
  var reach: Distance = 0.0
  for cut in 1..sorted.size {
    invariant near == @counts_of(sorted[..cut - 1]) and far == @counts_of(sorted[cut - 1..])
    invariant @is_best_cut(best, sorted, cut)
    invariant is_reach_of(reach, sorted, cut - 1)

    (below, above) = (sorted[cut - 1], sorted[cut])
    near[below.class] += 1
    far[below.class] -= 1
    reach = max(reach, below.distance.high())
    prove is_reach_of(reach, sorted, cut)
    prove if @allows_cut(sorted, cut) { reach < above.distance.low() }
    if min(cut, sorted.size - cut) < @min_examples or reach >= above.distance.low() { continue }

    split = Split {
      threshold: threshold_between(below.distance, above.distance, reach),
      disorder: @entropy.disorder(near) + @entropy.disorder(far),
      gap: Estimate {
        value: above.distance.value - below.distance.value,
        slack: above.distance.slack + below.distance.slack,
      },
    }

    proof threshold_makes_a_cut(sorted, split.threshold.high())
    prove near_side(sorted, split.threshold.high()).size == cut
    prove @allows(sorted, split.threshold.high())
    prove near == @counts_of(sorted[..cut]) and far == @counts_of(sorted[cut..])
    prove split.disorder == @disorder_of_cut(sorted, cut)
    if best is some(leader) and not split.beats(leader) { continue }
    best = split
  }

  best
}

pub fn Splitter.class_counts(self, readings: [Reading]) -> List<Int> {
  claim result == @counts_of(readings)
  claim result.sum() == readings.size

  var counts = List.filled(@class_count, 0)
  for reading in readings { counts[reading.class] += 1 }

  counts
}

fn threshold_between(below: Estimate, above: Estimate, reach: Distance) -> Estimate {
  claim if reach < above.low() { reach <= result.high() < above.low() }

  middle = Estimate {
    value: (below.value + above.value) / 2.0,
    slack: (below.slack + above.slack) / 2.0,
  }

  // The middle of a very narrow gap may count as equal to the far side, which has to stay far.
  if reach <= middle.high() < above.low() { middle } else { Estimate { value: reach } }
}
