// Why giving up on a block never changes which window is closest, or the first to tie with it. A
// comparison is written as `not (a < b)` where it has to hold for a NaN too.

part of matching

// It's the match that adding up every window in full would give.
pub spec fn Windows.is_closest(self, found: Match, pattern: Pattern) -> Bool {
  to_beat = @spec_sum_to_beat(pattern)
  if @first_flat is some(start)
      and every other in 0..@offsets.size { not (@sum_at(other, pattern, @length) < to_beat) } {
    return found.start == start
      and identical(found.distance, Estimate { value: pattern.distance_from_flat() })
  }

  sum = @sum_at(found.start, pattern, @length)
  least = if sum < to_beat { sum } else { to_beat }
  found.start < @offsets.size
    and @is_best_before(@offsets.size, found.start, least, pattern)
    and identical(found.distance.value, (least / F64(@length)).sqrt())
    and identical(
      found.distance.slack,
      pattern.precision.spec_slack_at(@spec_blur_at(found.start), found.distance.value),
    )
}

spec fn Windows.spec_sum_to_beat(self, pattern: Pattern) -> F64 {
  if @first_flat is none { return F64.infinity() }
  pattern.precision.spec_sum_to_beat(pattern.distance_from_flat())
}

spec fn Windows.spec_blur_at(self, start: Int) -> F64 {
  kind = @kinds.get(start) else Kind.padding
  kind.frame(@offsets.get(start) else 0.0, @scales.get(start) else 0.0).blur()
}

// It's the first tie that adding up every window in full would find.
spec fn Windows.is_first_tie(self, start: Int, closest: Match, pattern: Pattern) -> Bool {
  (start == closest.start or (start < closest.start and @is_tie(start, closest, pattern)))
    and @has_no_tie_before(start, closest, pattern)
}

spec fn Windows.has_no_tie_before(self, end: Int, closest: Match, pattern: Pattern) -> Bool {
  every start in 0..end { not @is_tie(start, closest, pattern) }
}

spec fn Windows.is_tie(self, start: Int, closest: Match, pattern: Pattern) -> Bool {
  @sum_at(start, pattern, @length)
    < pattern.precision.spec_tie_limit(@spec_blur_at(start), closest.distance)
}

// The sum of squared differences between a window and the pattern, over their first `count` values.
spec fn Windows.sum_at(self, start: Int, pattern: Pattern, count: Int) -> F64 {
  if count <= 0 {
    return if @is_measured_at(start) { 0.0 } else { F64.infinity() }
  }

  value = @values.get(start + count - 1) else 0.0
  offset = @offsets.get(start) else 0.0
  scale = @scales.get(start) else 0.0
  difference = (value - offset) * scale - (pattern.values.get(count - 1) else 0.0)
  @sum_at(start, pattern, count - 1) + @squaring_at(start, pattern).spec_square(difference)
}

spec fn Windows.is_measured_at(self, start: Int) -> Bool {
  @kinds.get(start) is some(kind) and kind.is_measured()
}

spec fn Windows.squaring_at(self, start: Int, pattern: Pattern) -> Squaring {
  if pattern.squaring is :careful { :careful } else { @squarings.get(start / lanes) else :plain }
}

// They're the block's full sums, or else none of those is below its limit.
spec fn Windows.are_block_sums(
  self,
  sums: [F64; lanes]?,
  first: Int,
  pattern: Pattern,
  limits: [F64; lanes],
) -> Bool {
  every lane in 0..lanes {
    full = @sum_at(first + lane, pattern, pattern.values.size)
    if sums is some(found) { identical(found[lane], full) } else { not (full < limits[lane]) }
  }
}

spec fn Windows.has_sums(
  self,
  sums: [F64; lanes],
  first: Int,
  pattern: Pattern,
  count: Int,
) -> Bool {
  every lane in 0..lanes { identical(sums[lane], @sum_at(first + lane, pattern, count)) }
}

// No window before `end` has a smaller sum, and none before `start` has one as small.
spec fn Windows.is_best_before(self, end: Int, start: Int, sum: F64, pattern: Pattern) -> Bool {
  (if sum < @spec_sum_to_beat(pattern) {
    identical(sum, @sum_at(start, pattern, pattern.values.size))
  } else {
    identical(sum, @spec_sum_to_beat(pattern)) and start == 0
  })
    and (every other in 0..end { not (@sum_at(other, pattern, pattern.values.size) < sum) })
    and (every other in 0..start { not (@sum_at(other, pattern, pattern.values.size) <= sum) })
}

proof fn one_more_never_shrinks(
  windows: Windows,
  start: Int,
  pattern: Pattern,
  done: Int,
  limit: F64,
) {
  require done >= 0
  claim if windows.sum_at(start, pattern, done + 1) < limit {
    windows.sum_at(start, pattern, done) < limit
  }
}

proof fn sums_never_shrink(
  windows: Windows,
  first: Int,
  pattern: Pattern,
  done: Int,
  limits: [F64; lanes],
) {
  require 0 <= done <= pattern.values.size
  claim every lane in 0..lanes {
    if windows.sum_at(first + lane, pattern, pattern.values.size) < limits[lane] {
      windows.sum_at(first + lane, pattern, done) < limits[lane]
    }
  }

  decreases pattern.values.size - done

  if done < pattern.values.size {
    prove every lane in 0..lanes {
      if windows.sum_at(first + lane, pattern, done + 1) < limits[lane] {
        windows.sum_at(first + lane, pattern, done) < limits[lane]
      }
    } by {
      one_more_never_shrinks(windows, first + lane, pattern, done, limits[lane])
    }

    sums_never_shrink(windows, first, pattern, done + 1, limits)
  }
}

pub spec fn Pattern.is_of(self, excerpt: [F64], comparison: Comparison) -> Bool {
  stretch = negligible_as_zero(excerpt)
  values = normalized(stretch, comparison)
  identical(@values, values)
    and @precision.length == excerpt.size
    and identical(@precision.range, range_of(values))
    and identical(@precision.blur, own_blur(stretch, comparison))
    and @is_flat == is_flat(stretch, comparison)
    and @squaring == spec_squaring_for(stretch, comparison)
}

// There's a window for each place in the series, and any others are padding.
pub spec fn Windows.is_of(self, series: [F64], length: Int, comparison: Comparison) -> Bool {
  opaque
  count = series.size - length + 1
  @length == length
    and 1 <= count <= @offsets.size
    and @offsets.size == @scales.size
    and series.size <= @values.size
    and (every at in 0..series.size { identical(@values[at], negligible_as_zero(series)[at]) })
    and are_frames_before(
      count,
      @offsets,
      @scales,
      @kinds,
      negligible_as_zero(series),
      length,
      comparison,
    )
    and is_first_flat(@first_flat, count, negligible_as_zero(series), length, comparison)
    and @offsets.size <= @squarings.size * lanes
    and every block, squaring in @squarings {
      squaring == block_squaring(negligible_as_zero(series), block, length, comparison)
    }
}

// Each place before `end` that isn't flat has its offset and scale, and the rest are padding.
spec fn are_frames_before(
  end: Int,
  offsets: [F64],
  scales: [F64],
  kinds: [Kind],
  values: [F64],
  length: Int,
  comparison: Comparison,
) -> Bool {
  offsets.size == scales.size == kinds.size and every start in 0..offsets.size {
    stretch = stretch_of(values, start, length)
    if start < end and spec_view_of(stretch, comparison) is :framed(frame) {
      identical((offsets[start], scales[start]), (frame.offset, frame.scale))
        and kinds[start] == if frame.is_exact { Kind.exact } else { Kind.rounded }
    } else {
      not kinds[start].is_measured()
    }
  }
}

spec fn is_first_flat(
  first: Size?,
  end: Int,
  values: [F64],
  length: Int,
  comparison: Comparison,
) -> Bool {
  (if first is some(start) {
    start < end and is_flat(stretch_of(values, start, length), comparison)
  })
    and every start in 0..(first else end) {
      not is_flat(stretch_of(values, start, length), comparison)
    }
}

pub spec fn Pairing.is_prepared_as(self, windows: Windows, pattern: Pattern) -> Bool {
  windows.is_of(@series, @excerpt.size, @comparison) and pattern.is_of(@excerpt, @comparison)
}

proof fn sums_agree(pairing: Pairing, windows: Windows, pattern: Pattern, start: Int, count: Int) {
  require pairing.is_prepared_as(windows, pattern)
  require 0 <= start < pairing.place_count(), 0 <= count <= windows.length
  require not pairing.is_flat_at(start)

  spec window = normalized(pairing.stretch_at(start), pairing.comparison)

  claim identical(
    windows.sum_at(start, pattern, count),
    squared_differences(window, pattern.values, count, pairing.squaring_at(start)),
  )

  decreases count

  if count > 0 { sums_agree(pairing, windows, pattern, start, count - 1) }
}

proof fn unmeasured_is_far(windows: Windows, start: Int, pattern: Pattern, count: Int) {
  require not windows.is_measured_at(start), count >= 0
  claim not (windows.sum_at(start, pattern, count) < F64.infinity())
  decreases count

  if count > 0 { unmeasured_is_far(windows, start, pattern, count - 1) }
}

proof fn least_sum_is_least(pairing: Pairing, end: Int) {
  spec least = pairing.least_sum(end)
  spec place = pairing.closest_place(end)

  claim if least < pairing.sum_to_beat() {
    identical(least, pairing.sum_at(place)) and place < end
  } else {
    identical(least, pairing.sum_to_beat()) and place == 0
  }

  claim every other in 0..end { not (pairing.sum_at(other) < least) }
  claim every other in 0..place { not (pairing.sum_at(other) <= least) }

  decreases end

  if end > 0 { least_sum_is_least(pairing, end - 1) }
}

proof fn every_sum_agrees(pairing: Pairing, windows: Windows, pattern: Pattern) {
  require pairing.is_prepared_as(windows, pattern)
  claim pattern.values.size == windows.length and pairing.length() == windows.length
  claim every start in 0..pairing.place_count() {
    if not pairing.is_flat_at(start) {
      identical(windows.sum_at(start, pattern, windows.length), pairing.sum_at(start))
    }
  } by {
    if not pairing.is_flat_at(start) {
      sums_agree(pairing, windows, pattern, start, windows.length)
    }
  }

  claim every start in 0..windows.offsets.size {
    if start >= pairing.place_count() or pairing.is_flat_at(start) {
      not (windows.sum_at(start, pattern, windows.length) < F64.infinity())
    }
  } by {
    if start >= pairing.place_count() or pairing.is_flat_at(start) {
      unmeasured_is_far(windows, start, pattern, windows.length)
    }
  }

  claim every start in 0..pairing.place_count() {
    if pairing.is_flat_at(start) { pairing.sum_at(start) == F64.infinity() }
  }
}

proof fn flat_places_agree(pairing: Pairing, windows: Windows, pattern: Pattern) {
  require pairing.is_prepared_as(windows, pattern)
  claim pairing.first_flat() == (windows.first_flat else pairing.place_count())
  claim (windows.first_flat is none) == (pairing.first_flat() == pairing.place_count())
  claim identical(pattern.distance_from_flat(), pairing.flat_distance())
  claim identical(windows.spec_sum_to_beat(pattern), pairing.sum_to_beat())
}

pub proof fn closest_has_the_distance(
  pairing: Pairing,
  windows: Windows,
  pattern: Pattern,
  closest: Match,
) {
  require pairing.is_prepared_as(windows, pattern), windows.is_closest(closest, pattern)
  claim closest.start == pairing.best_place()
  claim identical(closest.distance, pairing.distance())

  every_sum_agrees(pairing, windows, pattern)
  flat_places_agree(pairing, windows, pattern)
  least_sum_is_least(pairing, pairing.place_count())
}

proof fn first_tie_is_best_match(
  pairing: Pairing,
  windows: Windows,
  pattern: Pattern,
  closest: Match,
  start: Size,
) {
  require pairing.is_prepared_as(windows, pattern), windows.is_first_tie(start, closest, pattern)
  require closest.start == pairing.best_place()
  require identical(closest.distance, pairing.distance())
  claim pairing.is_best_match(start, closest.distance)

  every_sum_agrees(pairing, windows, pattern)
  prove every place in 0..pairing.place_count() {
    pairing.is_flat_at(place)
      or identical(
        pattern.precision.spec_tie_limit(windows.spec_blur_at(place), closest.distance),
        pairing.tie_limit(place, closest.distance),
      )
  }
}

pub proof fn flat_is_a_last_resort(pairing: Pairing, start: Int, distance: Estimate) {
  require pairing.is_best_match(start, distance), pairing.pairs_shape_with_flat(start)
  claim distance.value == 2.0 and distance.slack == 0.0 and pairing.fits_nowhere()

  unfold pairing.is_best_match(start, distance)
  least_sum_is_least(pairing, pairing.place_count())
  prove pairing.sum_at(start) == F64.infinity()
  prove not pairing.ties_at(start, distance)
  prove pairing.is_flat_best()
  unfold pairing.distance()
}
