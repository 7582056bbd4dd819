// Finds the place in a series where an excerpt fits best.

part matching_model, matching_proofs

import math
import ./estimate { Distance, Estimate }
import ./slack { Precision, blur_of, rounding }
import ./tiny { zero_if_negligible }

// What counts when two stretches are compared.
pub type Comparison =
  | shape     // Each is shifted to a mean of 0, and scaled to a standard deviation of 1.
  | centered  // Each is shifted to a mean of 0, so size counts but level doesn't.
  | raw       // The values are compared as they are.

pub data Match { start: Size, distance: Estimate }

// Beyond this, a sum of squared differences could overflow.
pub const max_magnitude = 1e140

// No two shapes are farther apart than this, which is how far one is from itself upside down.
pub const max_shape_distance = 2.0

// This is false for NaN and the infinities too.
pub fn is_measurable(value: F64) -> Bool { value.abs() <= max_magnitude }

// Returns the excerpt's least distance from the series, and the first place whose distance counts
// as equal to that.
pub fn best_match(excerpt: [F64], series: [F64], comparison: Comparison) -> Match {
  require 1 <= excerpt.size <= series.size

  spec pairing = Pairing { excerpt, series, comparison }

  claim pairing.is_best_match(result.start, result.distance)

  windows = Windows(series, excerpt.size, comparison)
  pattern = Pattern(excerpt, comparison)
  closest = windows.closest(pattern)
  start = windows.first_tie(closest, pattern)
  proof closest_has_the_distance(pairing, windows, pattern, closest)
  proof first_tie_is_best_match(pairing, windows, pattern, closest, start)
  Match { ..closest, start }
}

// An excerpt without what the comparison ignores, and what its distances' slack depends on.
pub type Pattern { values: List<F64>, precision: Precision, is_flat: Bool, has_tiny: Bool }

pub fn Pattern.new(excerpt: [F64], comparison: Comparison) -> Pattern {
  require excerpt.size >= 1

  claim result.is_of(excerpt, comparison)

  stretch = excerpt.map(zero_if_negligible)
  (offset, scale) = offset_and_scale(stretch, comparison)
  values = stretch.map(value => (value - offset) * scale)
  range = (values.max() else panic("it has values")) - (values.min() else panic("it has values"))
  blur = blur_of(mean_of(stretch), scale)
  Pattern {
    values,
    precision: Precision { length: excerpt.size, range, blur },
    is_flat: is_flat_scale(scale, comparison),
    has_tiny: may_have_tiny_differences(stretch, comparison),
  }
}

// Some differences from these values may be tiny. A shape's aren't, since it's scaled up.
fn may_have_tiny_differences(values: [F64], comparison: Comparison) -> Bool {
  comparison is not :shape and values.any(tiny.is_tiny)
}

// When only shape counts, a flat stretch has nothing to compare.
fn is_flat_scale(scale: F64, comparison: Comparison) -> Bool {
  comparison is :shape and scale == 0.0
}

// A flat place fits another exactly, and any shape as badly as can be. This isn't measured, so
// it has no slack that could make it near.
fn Pattern.distance_from_flat(self) -> Distance {
  if @is_flat { 0.0 } else { max_shape_distance }
}

// A stretch whose standard deviation is below this is flat, on any level.
const least_deviation = 1e-160

// A stretch is also flat if rounding could move its shape by more than this. With much more slack,
// it would tie with places that fit far better, and be near thresholds that it's far beyond.
const max_shape_blur = 0.01

// Differences are multiplied by this before they're squared, so that even the least deviation keeps
// all its digits. It's a power of two, which adds no rounding.
const magnifier = 2_097_152.0

fn offset_and_scale(stretch: [F64], comparison: Comparison) -> (F64, F64) {
  require stretch.size >= 1

  claim never panics

  match comparison {
    :raw => (0.0, 1.0)
    :centered => {
      // Equal values center to exactly 0 on any level. A scale of 0 keeps the level out of the
      // slack.
      is_constant = stretch.all(value => value == stretch[0])
      (mean_of(stretch), if is_constant { 0.0 } else { 1.0 })
    }
    :shape => {
      mean = mean_of(stretch)
      deviation = deviation_of(stretch, mean)
      scale = 1.0 / deviation

      // Scaling up a flat stretch would make a shape out of its rounding errors.
      is_flat = deviation < least_deviation or blur_of(mean, scale) > max_shape_blur
      (mean, if is_flat { 0.0 } else { scale })
    }
  }
}

// Summing the differences from the first value keeps a high level from drowning a small signal.
fn mean_of(stretch: [F64]) -> F64 {
  require stretch.size >= 1

  claim never panics

  first = stretch[0]
  first + math.sum_of(stretch, value => value - first) / F64(stretch.size)
}

fn deviation_of(stretch: [F64], mean: F64) -> F64 {
  claim never panics

  squares = math.sum_of(stretch, value => {
    difference = (value - mean) * magnifier
    if tiny.is_tiny(mean) { tiny.square(difference) } else { difference * difference }
  })

  // The quotient would be subnormal and so slow, and the stretch is flat anyway.
  if squares < F64.smallest_normal() * F64(stretch.size) { return 0.0 }
  (squares / F64(stretch.size)).sqrt() / magnifier
}

// This many neighboring windows make a block, and are measured side by side.
const lanes = 16

// How many values a block compares before it looks again at whether to give up.
const values_per_look = 16

// All the stretches of one length in a series, ready to be compared with many patterns. The lists
// are padded to whole blocks, with windows that are infinitely far from any pattern. A flat
// window is left as padding too, and the first of those stands for them all.
pub type Windows {
  length: Size,
  values: List<F64>,
  offsets: List<F64>,
  scales: List<F64>,
  first_flat: Size?,
  tiny_blocks: List<Bool>,
} where length >= 1 and offsets.size >= 1

pub fn Windows.new(series: [F64], length: Size, comparison: Comparison) -> Windows {
  require 1 <= length <= series.size

  claim result.is_of(series, length, comparison)

  var values = series.map(zero_if_negligible)
  count = series.size - length + 1
  padded_count = count.round_up(lanes)
  var offsets = List.filled(padded_count, F64.infinity()), scales = List.filled(padded_count, 1.0)
  var first_flat: Size? = none
  for start in 0..count {
    invariant offsets.size == padded_count and scales.size == padded_count

    (offset, scale) = offset_and_scale(values[start..start + length], comparison)
    if not is_flat_scale(scale, comparison) {
      (offsets[start], scales[start]) = (offset, scale)
    } else if first_flat is none {
      first_flat = start
    }
  }

  tiny_blocks = List.filled_by(padded_count / lanes, block => {
    may_have_tiny_differences(values[block * lanes..].first_items(length + lanes - 1), comparison)
  })

  values.grow_by(padded_count - count, 0.0)
  Windows { length, values, offsets, scales, first_flat, tiny_blocks }
}

// Returns the window that's closest to a pattern as the floats have it. An earlier one may tie.
pub simd fn Windows.closest(self, pattern: Pattern) -> Match {
  require pattern.values.size == @length

  claim @is_closest(result, pattern)

  to_beat = if @first_flat is none {
    F64.infinity()
  } else {
    pattern.precision.sum_to_beat(pattern.distance_from_flat())
  }

  var best_start: Size = 0, best_sum = to_beat
  for first in 0..@offsets.size by lanes {
    sums = @block_sums(first, pattern, [best_sum; lanes]) else continue
    for lane in 0..lanes {
      invariant @is_best_before(first + lane, best_start, best_sum, pattern)

      if sums[lane] < best_sum { (best_start, best_sum) = (first + lane, sums[lane]) }
    }
  }

  if @first_flat is some(start) and not (best_sum < to_beat) {
    return Match { start, distance: Estimate { value: pattern.distance_from_flat() } }
  }

  value = (best_sum / F64(@length)).sqrt()
  slack = pattern.precision.slack_at(@blur_at(best_start), value)
  Match { start: best_start, distance: Estimate { value, slack } }
}

// Returns the start of the first window whose distance counts as equal to the closest one's.
simd fn Windows.first_tie(self, closest: Match, pattern: Pattern) -> Size {
  require pattern.values.size == @length

  claim @is_first_tie(result, closest, pattern)

  for first in 0..closest.start by lanes {
    var limits = [0.0; lanes]
    for lane in 0..lanes {
      limits[lane] = pattern.precision.tie_limit(@blur_at(first + lane), closest.distance)
    }

    sums = @block_sums(first, pattern, limits) else continue
    for lane in 0..min(lanes, closest.start - first) {
      invariant @has_no_tie_before(first + lane, closest, pattern)

      if sums[lane] < limits[lane] { return first + lane }
    }
  }

  closest.start
}

// A raw window has no offset, but its level is within the distance of the pattern's.
fn Windows.blur_at(self, start: Size) -> F64 { blur_of(@offsets[start], @scales[start]) }

// Returns the sum of squared differences for each window of a block, or none once they have all
// reached their limits. A sum never shrinks, even by rounding, so none could end below its limit.
inline fn Windows.block_sums(
  self,
  first: Size,
  pattern: Pattern,
  limits: [F64; lanes],
) -> [F64; lanes]? {
  proved require first % lanes == 0
  claim @are_block_sums(result, first, pattern, limits)

  // Each of these is compiled by itself, so ordinary values don't pay for the choice.
  if pattern.has_tiny or @tiny_blocks[first / lanes] {
    @add_up_block(first, pattern, limits, has_tiny: true)
  } else {
    @add_up_block(first, pattern, limits, has_tiny: false)
  }
}

inline fn Windows.add_up_block(
  self,
  first: Size,
  pattern: Pattern,
  limits: [F64; lanes],
  has_tiny: Bool,
) -> [F64; lanes]? {
  proved require every lane in 0..lanes { @has_tiny_at(first + lane, pattern) == has_tiny }
  claim @are_block_sums(result, first, pattern, limits)

  offsets = @offsets[first..first + lanes]
  scales = @scales[first..first + lanes]
  values = @values[first..first + pattern.values.size + lanes - 1]
  var sums = [0.0; lanes]
  for from in 0..pattern.values.size by values_per_look {
    for at in from..min(from + values_per_look, pattern.values.size) {
      invariant @has_sums(sums, first, pattern, at)

      for lane in 0..lanes {
        difference = (values[at + lane] - offsets[lane]) * scales[lane] - pattern.values[at]
        sums[lane] += if has_tiny { tiny.square(difference) } else { difference * difference }
      }
    }

    var below_limit: u64 = 0
    for lane in 0..lanes {
      below_limit |= if sums[lane] < limits[lane] { 1 } else { 0 }
    }

    proof sums_never_shrink(
      self,
      first,
      pattern,
      min(from + values_per_look, pattern.values.size),
      limits,
    )
    if below_limit == 0 { return none }
  }

  sums
}
