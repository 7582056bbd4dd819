// The decision tree, whose questions each ask how closely a shapelet fits.

part tree_model

import ./comparing { Comparison }
import ./estimate { Distance, Estimate }
import ./matching { Match, Pairing, is_measurable, max_shape_distance }

// The values of the training recording named `source`, from `start` on.
pub data Shapelet {
  source: Text,
  start: Size,
  values: List<F64>
    where it.size >= 1 and it.all(is_measurable), "must be one or more measurable numbers",
  comparison: Comparison,
}

// One answer tells at most 1 bit, and the rounded logarithms add less than 3e-8 to that.
const max_gain = 1.0 + 1e-7

// The gain is how much the answer told of a training recording's label, in bits. The slack is how
// far rounding can have moved the threshold, and is 0 in a classifier that was saved without one.
pub data Question {
  shapelet: Shapelet,
  threshold: Distance,
  gain: F64 where 0.0 <= it <= max_gain, "must be from 0 to 1 bit",
  slack: Distance = 0.0,
}
  // Otherwise a distance far beyond the threshold would be called near.
  where slack <= threshold and (threshold + slack).is_finite(),
    "must have a finite threshold, and a slack that's no larger",
    // Otherwise everything would be near, even a flat stretch.
    shapelet.comparison is not :shape or threshold + slack < max_shape_distance,
    "must have a threshold that's below 2 even with its slack, since only shape counts"

pub type Node = leaf(Leaf) | fork(Fork)
pub data Fork { question: Question, near: Node, far: Node }

// Of the `total` training recordings that ended here, `agreeing` had this label.
pub data Leaf { label: Text, agreeing: Size, total: Size }
  where 1 <= agreeing <= total, "must have from 1 to `total` recordings agreeing"

// Returns none if the series is too short to hold the whole shapelet.
internal fn Shapelet.best_match(self, series: [F64]) -> Match? {
  claim (result is none) == (series.size < @values.size)
  claim if result is some(found) {
    @paired_with(series).is_best_match(found.start, found.distance)
  }

  if series.size < @values.size { return none }
  matching.best_match(@values, series, @comparison)
}

// A distance that counts as equal to the threshold is near.
internal fn Question.is_near(self, distance: Estimate) -> Bool {
  distance.low() <= @threshold + @slack
}
