// What the windows hold, and why giving up on a block never changes what a search finds. A
// comparison is written as `not (a < b)` where it has to hold for a NaN too.

part of windows

// How many windows there are, with the padding.
pub spec fn Windows.size(self) -> Int { @offsets.size }

// There's a window for each place in the series, and any others are padding.
pub spec fn Windows.is_of(self, series: [F64], length: Int, comparison: Comparison) -> Bool {
  opaque
  count = series.size - length + 1
  @length == length
    and 1 <= count <= @offsets.size
    and @offsets.size == @scales.size
    and series.size <= @values.size
    and (every at in 0..series.size { identical(@values[at], negligible_as_zero(series)[at]) })
    and are_frames_before(
      count,
      @offsets,
      @scales,
      @kinds,
      negligible_as_zero(series),
      length,
      comparison,
    )
    and is_first_flat(@first_flat, count, negligible_as_zero(series), length, comparison)
    and @offsets.size <= @squarings.size * lanes
    and every block, squaring in @squarings {
      squaring == block_squaring(negligible_as_zero(series), block, length, comparison)
    }
}

// Each place before `end` that isn't flat has its frame, and no other lane is measured.
spec fn are_frames_before(
  end: Int,
  offsets: [F64],
  scales: [F64],
  kinds: [Kind],
  values: [F64],
  length: Int,
  comparison: Comparison,
) -> Bool {
  offsets.size == scales.size == kinds.size and every start in 0..offsets.size {
    stretch = stretch_of(values, start, length)
    if start < end and spec_view_of(stretch, comparison) is :framed(frame) {
      identical((offsets[start], scales[start]), (frame.offset, frame.scale))
        and kinds[start] == if frame.is_exact { Kind.exact } else { Kind.rounded }
    } else {
      not kinds[start].is_measured()
    }
  }
}

spec fn is_first_flat(
  first: Size?,
  end: Int,
  values: [F64],
  length: Int,
  comparison: Comparison,
) -> Bool {
  (if first is some(start) {
    start < end and is_flat(stretch_of(values, start, length), comparison)
  })
    and every start in 0..(first else end) {
      not is_flat(stretch_of(values, start, length), comparison)
    }
}

pub spec fn block_squaring(
  values: [F64],
  block: Int,
  length: Int,
  comparison: Comparison,
) -> Squaring {
  size = min(length + lanes - 1, values.size - block * lanes)
  spec_squaring_for(stretch_of(values, block * lanes, size), comparison)
}

// The sum of squared differences between a window and the pattern, over their first `count` values.
pub spec fn Windows.sum_at(self, start: Int, pattern: Pattern, count: Int) -> F64 {
  if count <= 0 {
    return if @is_measured_at(start) { 0.0 } else { F64.infinity() }
  }

  value = @values.get(start + count - 1) else 0.0
  offset = @offsets.get(start) else 0.0
  scale = @scales.get(start) else 0.0
  difference = (value - offset) * scale - (pattern.values.get(count - 1) else 0.0)
  @sum_at(start, pattern, count - 1) + @squaring_at(start, pattern).spec_square(difference)
}

pub spec fn Windows.is_measured_at(self, start: Int) -> Bool {
  @kinds.get(start) is some(kind) and kind.is_measured()
}

pub spec fn Windows.squaring_at(self, start: Int, pattern: Pattern) -> Squaring {
  if pattern.squaring is :careful { :careful } else { @squarings.get(start / lanes) else :plain }
}

pub spec fn Windows.spec_blur_at(self, start: Int) -> F64 {
  kind = @kinds.get(start) else Kind.padding
  kind.frame(@offsets.get(start) else 0.0, @scales.get(start) else 0.0).blur()
}

// No window before `end` has a smaller sum, and none before `start` has one as small.
pub spec fn Windows.is_least_before(
  self,
  end: Int,
  start: Int,
  sum: F64,
  pattern: Pattern,
  limit: F64,
) -> Bool {
  (if sum < limit {
    identical(sum, @sum_at(start, pattern, pattern.values.size))
  } else {
    identical(sum, limit) and start == 0
  })
    and (every other in 0..end { not (@sum_at(other, pattern, pattern.values.size) < sum) })
    and (every other in 0..start { not (@sum_at(other, pattern, pattern.values.size) <= sum) })
}

// It's the first tie that adding up every window in full would find.
pub spec fn Windows.is_first_tie(
  self,
  start: Int,
  end: Int,
  least: Estimate,
  pattern: Pattern,
) -> Bool {
  (start == end or (start < end and @is_tie(start, least, pattern)))
    and @has_no_tie_before(start, least, pattern)
}

pub spec fn Windows.has_no_tie_before(self, end: Int, least: Estimate, pattern: Pattern) -> Bool {
  every start in 0..end { not @is_tie(start, least, pattern) }
}

pub spec fn Windows.is_tie(self, start: Int, least: Estimate, pattern: Pattern) -> Bool {
  @sum_at(start, pattern, @length) < pattern.precision.spec_tie_limit(@spec_blur_at(start), least)
}

// They're the block's full sums, or else none of those is below its limit.
spec fn Windows.are_block_sums(
  self,
  sums: [F64; lanes]?,
  first: Int,
  pattern: Pattern,
  limits: [F64; lanes],
) -> Bool {
  every lane in 0..lanes {
    full = @sum_at(first + lane, pattern, pattern.values.size)
    if sums is some(found) { identical(found[lane], full) } else { not (full < limits[lane]) }
  }
}

spec fn Windows.has_sums(
  self,
  sums: [F64; lanes],
  first: Int,
  pattern: Pattern,
  count: Int,
) -> Bool {
  every lane in 0..lanes { identical(sums[lane], @sum_at(first + lane, pattern, count)) }
}

proof fn one_more_never_shrinks(
  windows: Windows,
  start: Int,
  pattern: Pattern,
  done: Int,
  limit: F64,
) {
  require done >= 0
  claim if windows.sum_at(start, pattern, done + 1) < limit {
    windows.sum_at(start, pattern, done) < limit
  }
}

proof fn sums_never_shrink(
  windows: Windows,
  first: Int,
  pattern: Pattern,
  done: Int,
  limits: [F64; lanes],
) {
  require 0 <= done <= pattern.values.size
  claim every lane in 0..lanes {
    if windows.sum_at(first + lane, pattern, pattern.values.size) < limits[lane] {
      windows.sum_at(first + lane, pattern, done) < limits[lane]
    }
  }

  decreases pattern.values.size - done

  if done < pattern.values.size {
    prove every lane in 0..lanes {
      if windows.sum_at(first + lane, pattern, done + 1) < limits[lane] {
        windows.sum_at(first + lane, pattern, done) < limits[lane]
      }
    } by {
      one_more_never_shrinks(windows, first + lane, pattern, done, limits[lane])
    }

    sums_never_shrink(windows, first, pattern, done + 1, limits)
  }
}

pub proof fn unmeasured_is_far(windows: Windows, start: Int, pattern: Pattern, count: Int) {
  require not windows.is_measured_at(start), count >= 0
  claim not (windows.sum_at(start, pattern, count) < F64.infinity())
  decreases count

  if count > 0 { unmeasured_is_far(windows, start, pattern, count - 1) }
}
