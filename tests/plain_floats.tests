// A distance in plain float arithmetic, which takes no value as 0 and squares by multiplying.
// Unlike plain.tests, it rounds in the same order as the package, so the two can agree to the last
// digit. It calls none of the package's code.

import math
import shapelets { Comparison }

pub fn least_distance(excerpt: [F64], series: [F64], comparison: Comparison) -> F64 {
  size = F64(excerpt.size)
  pattern = normalized(excerpt, comparison)
  values = pattern else List.filled(excerpt.size, 0.0)
  var least = F64.infinity(), has_flat_place = false
  for start in 0..=series.size - excerpt.size {
    if normalized(series[start..start + excerpt.size], comparison) is some(place) {
      var sum = 0.0
      for at, value in place { sum += (value - values[at]) * (value - values[at]) }
      least = min(least, sum)
    } else {
      has_flat_place = true
    }
  }

  if has_flat_place {
    if pattern is none { return 0.0 }

    // Another place has to be closer than a flat one by more than its sum's rounding.
    range = (values.max() else panic("it has values")) - (values.min() else panic("it has values"))
    closer = 2.0 - 5e-16 * size * (range + 2.0)
    if least >= closer * closer * size { return 2.0 }
  }

  (least / size).sqrt()
}

// Returns none if only shape counts, and the stretch is flat.
fn normalized(stretch: [F64], comparison: Comparison) -> List<F64>? {
  size = F64(stretch.size)
  mean = stretch[0] + math.sum_of(stretch, value => value - stretch[0]) / size
  centered = stretch.map(value => value - mean)
  match comparison {
    :raw => copy stretch
    :centered => centered
    :shape => {
      // Enlarging by a power of two keeps the digits that a tiny square would lose.
      squares = math.sum_of(centered, value => value.ldexp(21) * value.ldexp(21))
      deviation = (squares / size).sqrt().ldexp(-21)
      if deviation < 1e-160 or deviation < 5e-14 * mean.abs() { return none }
      centered.map(value => value * (1.0 / deviation))
    }
  }
}
