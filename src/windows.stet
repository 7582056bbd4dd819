// Adds up a pattern's squared differences from the places in a series. It measures a block of
// places side by side, and gives up on the block as soon as none of them can be close enough.

part windows_proofs

import ./comparing {
  Comparison, Frame, is_flat, spec_squaring_for, spec_view_of, squaring_for, stretch_of, view_of,
}
import ./estimate { Estimate }
import ./pattern { Pattern }
import ./tiny { Squaring, negligible_as_zero, zero_if_negligible }

// This many neighboring windows make a block, and are measured side by side.
pub const lanes = 16

// How many values a block compares before it looks again at whether to give up.
const values_per_look = 16

// What's in one lane of a block. The first two kinds say whether its window's frame is exact.
type Kind = rounded | exact | flat | padding

fn Kind.is_measured(self) -> Bool { self is :rounded | :exact }

fn Kind.frame(self, offset: F64, scale: F64) -> Frame {
  Frame { offset, scale, is_exact: self is :exact }
}

// A window for each place of one length in a series, ready to be compared with many patterns. Each
// part of their frames has its own list, so that a block can load it as a vector. The lists are
// padded to whole blocks.
pub type Windows {
  pub readonly length: Size,
  values: List<F64>,
  offsets: List<F64>,
  scales: List<F64>,
  kinds: List<Kind>,

  // There's one of these for each block.
  squarings: List<Squaring>,

  // Flat places aren't measured, so a caller has to allow for them.
  pub readonly first_flat: Size?,
} where length >= 1 and offsets.size >= 1 and offsets.size == scales.size == kinds.size

pub fn Windows.new(series: [F64], length: Size, comparison: Comparison) -> Windows {
  require 1 <= length <= series.size

  claim result.is_of(series, length, comparison)

  var values = series.map(zero_if_negligible)
  count = series.size - length + 1
  padded_count = count.round_up(lanes)
  var offsets = List.filled(padded_count, 0.0), scales = List.filled(padded_count, 0.0)
  var kinds = List.filled(padded_count, Kind.padding), first_flat: Size? = none
  for start in 0..count {
    invariant offsets.size == padded_count and scales.size == padded_count

    match view_of(values[start..start + length], comparison) {
      :framed(frame) => {
        (offsets[start], scales[start]) = (frame.offset, frame.scale)
        kinds[start] = if frame.is_exact { :exact } else { :rounded }
      }
      :flat => {
        kinds[start] = :flat
        if first_flat is none { first_flat = start }
      }
    }
  }

  squarings = List.filled_by(padded_count / lanes, block => {
    squaring_for(values[block * lanes..].first_items(length + lanes - 1), comparison)
  })

  values.grow_by(padded_count - count, 0.0)
  Windows { length, values, offsets, scales, kinds, squarings, first_flat }
}

pub fn Windows.blur_at(self, start: Size) -> F64 {
  claim identical(result, @spec_blur_at(start))

  @kinds[start].frame(@offsets[start], @scales[start]).blur()
}

// Returns the first window with the least sum of squared differences, and that sum. If no sum is
// below the limit, it returns 0 and the limit.
pub simd fn Windows.least_sum(self, pattern: Pattern, limit: F64) -> (Size, F64) {
  require pattern.values.size == @length

  claim result.0 < @size() and @is_least_before(@size(), result.0, result.1, pattern, limit)

  var best_start: Size = 0, best_sum = limit
  for first in 0..@offsets.size by lanes {
    invariant best_start < @size()

    sums = @block_sums(first, pattern, [best_sum; lanes]) else continue
    for lane in 0..lanes {
      invariant best_start < @size()
      invariant @is_least_before(first + lane, best_start, best_sum, pattern, limit)

      if sums[lane] < best_sum { (best_start, best_sum) = (first + lane, sums[lane]) }
    }
  }

  (best_start, best_sum)
}

// Returns the first window before `end` whose distance counts as equal to the least, or else `end`.
pub simd fn Windows.first_tie(self, end: Size, least: Estimate, pattern: Pattern) -> Size {
  require pattern.values.size == @length

  claim @is_first_tie(result, end, least, pattern)

  for first in 0..end by lanes {
    limits = @tie_limits(first, least, pattern)
    sums = @block_sums(first, pattern, limits) else continue
    for lane in 0..min(lanes, end - first) {
      invariant @has_no_tie_before(first + lane, least, pattern)

      if sums[lane] < limits[lane] { return first + lane }
    }
  }

  end
}

inline fn Windows.tie_limits(self, first: Size, least: Estimate, pattern: Pattern) -> [F64; lanes] {
  claim every lane in 0..lanes {
    identical(result[lane], pattern.precision.spec_tie_limit(@spec_blur_at(first + lane), least))
  }

  // With slices and a loop for each step, this runs as vector code.
  offsets = @offsets[first..first + lanes]
  scales = @scales[first..first + lanes]
  kinds = @kinds[first..first + lanes]
  var blurs = [0.0; lanes], limits = [0.0; lanes]
  for lane in 0..lanes {
    blurs[lane] = kinds[lane].frame(offsets[lane], scales[lane]).blur()
  }

  for lane in 0..lanes {
    limits[lane] = pattern.precision.tie_limit(blurs[lane], least)
  }

  limits
}

// Returns the sum of squared differences for each window of a block, or none once they have all
// reached their limits. A sum never shrinks, even by rounding, so none could end below its limit.
inline fn Windows.block_sums(
  self,
  first: Size,
  pattern: Pattern,
  limits: [F64; lanes],
) -> [F64; lanes]? {
  proved require first % lanes == 0
  claim @are_block_sums(result, first, pattern, limits)

  // Each of these is compiled by itself, so ordinary values don't pay for the choice.
  if pattern.squaring is :careful or @squarings[first / lanes] is :careful {
    @add_up_block(first, pattern, limits, :careful)
  } else {
    @add_up_block(first, pattern, limits, :plain)
  }
}

inline fn Windows.add_up_block(
  self,
  first: Size,
  pattern: Pattern,
  limits: [F64; lanes],
  squaring: Squaring,
) -> [F64; lanes]? {
  proved require every lane in 0..lanes { @squaring_at(first + lane, pattern) == squaring }
  claim @are_block_sums(result, first, pattern, limits)

  offsets = @offsets[first..first + lanes]
  scales = @scales[first..first + lanes]
  values = @values[first..first + pattern.values.size + lanes - 1]
  kinds = @kinds[first..first + lanes]

  // A lane that isn't measured is never below a limit.
  var sums = [0.0; lanes]
  for lane in 0..lanes {
    sums[lane] = if kinds[lane].is_measured() { 0.0 } else { F64.infinity() }
  }

  for from in 0..pattern.values.size by values_per_look {
    for at in from..min(from + values_per_look, pattern.values.size) {
      invariant @has_sums(sums, first, pattern, at)

      for lane in 0..lanes {
        difference = (values[at + lane] - offsets[lane]) * scales[lane] - pattern.values[at]
        sums[lane] += squaring.square(difference)
      }
    }

    // A bit for each lane makes the shortest vector code.
    var below_limit: u32 = 0
    for lane in 0..lanes {
      below_limit |= if sums[lane] < limits[lane] { u32(1) << lane } else { 0 }
    }

    proof sums_never_shrink(
      self,
      first,
      pattern,
      min(from + values_per_look, pattern.values.size),
      limits,
    )
    if below_limit == 0 { return none }
  }

  sums
}
