// Finds the place in a series where an excerpt fits best. The excerpt is made ready in
// pattern.stet, and the places are measured in windows.stet. Flat ones aren't, and get their
// distance here.

part matching_model, matching_proofs

import ./comparing {
  Comparison, fits_in_memory, is_flat, normalized, place_blur, spec_squaring_for, stretch_of,
}
import ./estimate { Distance, Estimate }
import ./pattern { Pattern, excerpt_blur, range_of }
import ./slack { rounding }
import ./tiny { Squaring, negligible_as_zero }
import ./windows { Windows, block_squaring, lanes, unmeasured_is_far }

pub data Match { start: Size, distance: Estimate }

// Beyond this, a sum of squared differences could overflow.
pub const max_magnitude = 1e140

// No two shapes are farther apart than this, which is how far one is from itself upside down.
pub const max_shape_distance = 2.0

// This is false for NaN and the infinities too.
pub fn is_measurable(value: F64) -> Bool { value.abs() <= max_magnitude }

// Returns the excerpt's least distance from the series, and the first place whose distance counts
// as equal to that.
pub fn best_match(excerpt: [F64], series: [F64], comparison: Comparison) -> Match {
  require 1 <= excerpt.size <= series.size

  spec pairing = Pairing { excerpt, series, comparison }

  claim pairing.is_best_match(result.start, result.distance)

  windows = Windows(series, excerpt.size, comparison)
  pattern = Pattern(excerpt, comparison)
  closest = closest_match(windows, pattern)
  start = windows.first_tie(closest.start, closest.distance, pattern)
  proof closest_has_the_distance(pairing, windows, pattern, closest)
  proof first_tie_is_best_match(pairing, windows, pattern, closest, start)
  Match { ..closest, start }
}

// Returns the place that's closest to a pattern as the floats have it. An earlier one may tie.
pub inline fn closest_match(windows: Windows, pattern: Pattern) -> Match {
  claim is_closest(result, windows, pattern)

  // All flat places are equally far, so the first stands for them all.
  to_beat = if windows.first_flat is none {
    F64.infinity()
  } else {
    pattern.precision.sum_to_beat(distance_from_flat(pattern))
  }

  (start, sum) = windows.least_sum(pattern, to_beat)
  if windows.first_flat is some(flat) and not (sum < to_beat) {
    return Match { start: flat, distance: Estimate { value: distance_from_flat(pattern) } }
  }

  value = (sum / F64(windows.length)).sqrt()
  slack = pattern.precision.slack_at(windows.blur_at(start), value)
  Match { start, distance: Estimate { value, slack } }
}

// A flat place fits a flat excerpt exactly, and any shape as badly as can be. This isn't measured,
// so it has no slack that could make it near.
fn distance_from_flat(pattern: Pattern) -> Distance {
  if pattern.is_flat { 0.0 } else { max_shape_distance }
}
