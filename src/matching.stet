// Finds the place in a series where an excerpt fits best.

part matching_model, matching_proofs

import ./comparing {
  Comparison, Frame, fits_in_memory, is_flat, mean_of, normalized, place_blur, spec_squaring_for,
  spec_view_of, squaring_for, view_of,
}
import ./estimate { Distance, Estimate }
import ./slack { Precision, blur_of, least_blur, rounding }
import ./tiny { Squaring, negligible_as_zero, zero_if_negligible }

pub data Match { start: Size, distance: Estimate }

// Beyond this, a sum of squared differences could overflow.
pub const max_magnitude = 1e140

// No two shapes are farther apart than this, which is how far one is from itself upside down.
pub const max_shape_distance = 2.0

// This is false for NaN and the infinities too.
pub fn is_measurable(value: F64) -> Bool { value.abs() <= max_magnitude }

// Returns the excerpt's least distance from the series, and the first place whose distance counts
// as equal to that.
pub fn best_match(excerpt: [F64], series: [F64], comparison: Comparison) -> Match {
  require 1 <= excerpt.size <= series.size

  spec pairing = Pairing { excerpt, series, comparison }

  claim pairing.is_best_match(result.start, result.distance)

  windows = Windows(series, excerpt.size, comparison)
  pattern = Pattern(excerpt, comparison)
  closest = windows.closest(pattern)
  start = windows.first_tie(closest, pattern)
  proof closest_has_the_distance(pairing, windows, pattern, closest)
  proof first_tie_is_best_match(pairing, windows, pattern, closest, start)
  Match { ..closest, start }
}

// An excerpt without what the comparison ignores, and what its distances' slack depends on.
pub type Pattern { values: List<F64>, precision: Precision, is_flat: Bool, squaring: Squaring }

pub fn Pattern.new(excerpt: [F64], comparison: Comparison) -> Pattern {
  require excerpt.size >= 1

  claim result.is_of(excerpt, comparison)

  stretch = excerpt.map(zero_if_negligible)
  view = view_of(stretch, comparison)
  (values, view_blur) = match view {
    :framed(frame) => (stretch.map(value => (value - frame.offset) * frame.scale), frame.blur())
    :flat => (stretch.map(_ => 0.0), least_blur)
  }

  range = (values.max() else panic("it has values")) - (values.min() else panic("it has values"))

  // A raw frame has no offset, and so no level. The excerpt's own stands for every place's, since a
  // place's level is within its distance of that.
  blur = if comparison is :raw { blur_of(mean_of(stretch), 1.0) } else { view_blur }
  Pattern {
    values,
    precision: Precision { length: excerpt.size, range, blur },
    is_flat: view is :flat,
    squaring: squaring_for(stretch, comparison),
  }
}

// A flat place fits another exactly, and any shape as badly as can be. This isn't measured, so
// it has no slack that could make it near.
fn Pattern.distance_from_flat(self) -> Distance {
  if @is_flat { 0.0 } else { max_shape_distance }
}

// This many neighboring windows make a block, and are measured side by side.
const lanes = 16

// How many values a block compares before it looks again at whether to give up.
const values_per_look = 16

// What's in one lane of a block. The first two kinds say whether its window's frame is exact.
type Kind = rounded | exact | flat | padding

fn Kind.is_measured(self) -> Bool { self is :rounded | :exact }

fn Kind.frame(self, offset: F64, scale: F64) -> Frame {
  Frame { offset, scale, is_exact: self is :exact }
}

// All the stretches of one length in a series, ready to be compared with many patterns. Each part
// of their frames has its own list, so that a block can load it as a vector. The lists are padded
// to whole blocks.
pub type Windows {
  length: Size,
  values: List<F64>,
  offsets: List<F64>,
  scales: List<F64>,
  kinds: List<Kind>,
  first_flat: Size?,
  squarings: List<Squaring>,
} where length >= 1 and offsets.size >= 1

pub fn Windows.new(series: [F64], length: Size, comparison: Comparison) -> Windows {
  require 1 <= length <= series.size

  claim result.is_of(series, length, comparison)

  var values = series.map(zero_if_negligible)
  count = series.size - length + 1
  padded_count = count.round_up(lanes)
  var offsets = List.filled(padded_count, 0.0), scales = List.filled(padded_count, 0.0)
  var kinds = List.filled(padded_count, Kind.padding), first_flat: Size? = none
  for start in 0..count {
    invariant offsets.size == padded_count and scales.size == padded_count

    match view_of(values[start..start + length], comparison) {
      :framed(frame) => {
        (offsets[start], scales[start]) = (frame.offset, frame.scale)
        kinds[start] = if frame.is_exact { :exact } else { :rounded }
      }
      :flat => {
        kinds[start] = :flat
        if first_flat is none { first_flat = start }
      }
    }
  }

  squarings = List.filled_by(padded_count / lanes, block => {
    squaring_for(values[block * lanes..].first_items(length + lanes - 1), comparison)
  })

  values.grow_by(padded_count - count, 0.0)
  Windows { length, values, offsets, scales, kinds, first_flat, squarings }
}

// Returns the window that's closest to a pattern as the floats have it. An earlier one may tie.
pub simd fn Windows.closest(self, pattern: Pattern) -> Match {
  require pattern.values.size == @length

  claim @is_closest(result, pattern)

  to_beat = if @first_flat is none {
    F64.infinity()
  } else {
    pattern.precision.sum_to_beat(pattern.distance_from_flat())
  }

  var best_start: Size = 0, best_sum = to_beat
  for first in 0..@offsets.size by lanes {
    sums = @block_sums(first, pattern, [best_sum; lanes]) else continue
    for lane in 0..lanes {
      invariant @is_best_before(first + lane, best_start, best_sum, pattern)

      if sums[lane] < best_sum { (best_start, best_sum) = (first + lane, sums[lane]) }
    }
  }

  if @first_flat is some(start) and not (best_sum < to_beat) {
    return Match { start, distance: Estimate { value: pattern.distance_from_flat() } }
  }

  value = (best_sum / F64(@length)).sqrt()
  blur = @kinds[best_start].frame(@offsets[best_start], @scales[best_start]).blur()
  slack = pattern.precision.slack_at(blur, value)
  Match { start: best_start, distance: Estimate { value, slack } }
}

// Returns the start of the first window whose distance counts as equal to the closest one's.
simd fn Windows.first_tie(self, closest: Match, pattern: Pattern) -> Size {
  require pattern.values.size == @length

  claim @is_first_tie(result, closest, pattern)

  for first in 0..closest.start by lanes {
    limits = @tie_limits(first, closest.distance, pattern)
    sums = @block_sums(first, pattern, limits) else continue
    for lane in 0..min(lanes, closest.start - first) {
      invariant @has_no_tie_before(first + lane, closest, pattern)

      if sums[lane] < limits[lane] { return first + lane }
    }
  }

  closest.start
}

inline fn Windows.tie_limits(self, first: Size, least: Estimate, pattern: Pattern) -> [F64; lanes] {
  claim every lane in 0..lanes {
    identical(result[lane], pattern.precision.spec_tie_limit(@spec_blur_at(first + lane), least))
  }

  // With slices and a loop for each step, this runs as vector code.
  offsets = @offsets[first..first + lanes]
  scales = @scales[first..first + lanes]
  kinds = @kinds[first..first + lanes]
  var blurs = [0.0; lanes], limits = [0.0; lanes]
  for lane in 0..lanes {
    blurs[lane] = kinds[lane].frame(offsets[lane], scales[lane]).blur()
  }

  for lane in 0..lanes {
    limits[lane] = pattern.precision.tie_limit(blurs[lane], least)
  }

  limits
}

// Returns the sum of squared differences for each window of a block, or none once they have all
// reached their limits. A sum never shrinks, even by rounding, so none could end below its limit.
inline fn Windows.block_sums(
  self,
  first: Size,
  pattern: Pattern,
  limits: [F64; lanes],
) -> [F64; lanes]? {
  proved require first % lanes == 0
  claim @are_block_sums(result, first, pattern, limits)

  // Each of these is compiled by itself, so ordinary values don't pay for the choice.
  if pattern.squaring is :careful or @squarings[first / lanes] is :careful {
    @add_up_block(first, pattern, limits, :careful)
  } else {
    @add_up_block(first, pattern, limits, :plain)
  }
}

inline fn Windows.add_up_block(
  self,
  first: Size,
  pattern: Pattern,
  limits: [F64; lanes],
  squaring: Squaring,
) -> [F64; lanes]? {
  proved require every lane in 0..lanes { @squaring_at(first + lane, pattern) == squaring }
  claim @are_block_sums(result, first, pattern, limits)

  offsets = @offsets[first..first + lanes]
  scales = @scales[first..first + lanes]
  values = @values[first..first + pattern.values.size + lanes - 1]
  kinds = @kinds[first..first + lanes]

  // A lane that isn't measured is never below a limit.
  var sums = [0.0; lanes]
  for lane in 0..lanes {
    sums[lane] = if kinds[lane].is_measured() { 0.0 } else { F64.infinity() }
  }

  for from in 0..pattern.values.size by values_per_look {
    for at in from..min(from + values_per_look, pattern.values.size) {
      invariant @has_sums(sums, first, pattern, at)

      for lane in 0..lanes {
        difference = (values[at + lane] - offsets[lane]) * scales[lane] - pattern.values[at]
        sums[lane] += squaring.square(difference)
      }
    }

    var below_limit: u64 = 0
    for lane in 0..lanes {
      below_limit |= if sums[lane] < limits[lane] { 1 } else { 0 }
    }

    proof sums_never_shrink(
      self,
      first,
      pattern,
      min(from + values_per_look, pattern.values.size),
      limits,
    )
    if below_limit == 0 { return none }
  }

  sums
}
