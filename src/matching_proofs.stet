// Why giving up on a block never changes which window is closest, or the first to tie with it. A
// comparison is written as `not (a < b)` where it has to hold for a NaN too.

part of matching

// It's the match that adding up every window in full would give.
pub spec fn Windows.is_closest(self, found: Match, pattern: Pattern) -> Bool {
  sum = @sum_at(found.start, pattern, pattern.values.size)
  least = if sum < F64.infinity() { sum } else { F64.infinity() }
  found.start < @offsets.size
    and @is_best_before(@offsets.size, found.start, least, pattern)
    and identical(found.distance.value, (least / F64(@length)).sqrt())
    and identical(found.distance.slack, @slack_of(found.start, pattern, found.distance.value))
}

// It's the first tie that adding up every window in full would find.
spec fn Windows.is_first_tie(self, start: Int, closest: Match, pattern: Pattern) -> Bool {
  (start == closest.start or (start < closest.start and @is_tie(start, closest, pattern)))
    and @has_no_tie_before(start, closest, pattern)
}

spec fn Windows.has_no_tie_before(self, end: Int, closest: Match, pattern: Pattern) -> Bool {
  every start in 0..end { not @is_tie(start, closest, pattern) }
}

spec fn Windows.is_tie(self, start: Int, closest: Match, pattern: Pattern) -> Bool {
  @sum_at(start, pattern, @length) < @limit_of(start, closest.distance, pattern)
}

spec fn Windows.limit_of(self, start: Int, least: Estimate, pattern: Pattern) -> F64 {
  opaque
  farthest = least.value + least.slack + @slack_of(start, pattern, least.value)
  farthest * farthest * F64(@length)
}

spec fn Windows.slack_of(self, start: Int, pattern: Pattern, distance: F64) -> F64 {
  blur = max(pattern.blur, blur_of(@offsets.get(start) else 0.0, @scales.get(start) else 0.0))
  blur + rounding * F64(@length) * (pattern.range + distance)
}

// The sum of squared differences between a window and the pattern, over their first `count` values.
spec fn Windows.sum_at(self, start: Int, pattern: Pattern, count: Int) -> F64 {
  if count <= 0 { return 0.0 }
  value = @values.get(start + count - 1) else 0.0
  offset = @offsets.get(start) else 0.0
  scale = @scales.get(start) else 0.0
  difference = (value - offset) * scale - (pattern.values.get(count - 1) else 0.0)
  @sum_at(start, pattern, count - 1) + difference * difference
}

spec fn Windows.has_sums(
  self,
  sums: [F64; lanes],
  first: Int,
  pattern: Pattern,
  count: Int,
) -> Bool {
  every lane in 0..lanes { identical(sums[lane], @sum_at(first + lane, pattern, count)) }
}

// No window before `end` has a smaller sum, and none before `start` has one as small.
spec fn Windows.is_best_before(self, end: Int, start: Int, sum: F64, pattern: Pattern) -> Bool {
  (if sum < F64.infinity() {
    identical(sum, @sum_at(start, pattern, pattern.values.size))
  } else {
    sum == F64.infinity() and start == 0
  })
    and (every other in 0..end { not (@sum_at(other, pattern, pattern.values.size) < sum) })
    and (every other in 0..start { not (@sum_at(other, pattern, pattern.values.size) <= sum) })
}

proof fn sums_never_shrink(
  windows: Windows,
  first: Int,
  pattern: Pattern,
  done: Int,
  limits: [F64; lanes],
) {
  require 0 <= done <= pattern.values.size
  claim every lane in 0..lanes {
    if windows.sum_at(first + lane, pattern, pattern.values.size) < limits[lane] {
      windows.sum_at(first + lane, pattern, done) < limits[lane]
    }
  }

  decreases pattern.values.size - done

  if done < pattern.values.size { sums_never_shrink(windows, first, pattern, done + 1, limits) }
}

pub spec fn Pattern.is_of(self, excerpt: [F64], comparison: Comparison) -> Bool {
  values = normalized(excerpt, comparison)
  identical(@values, values)
    and identical(@range, range_of(values))
    and identical(@blur, own_blur(excerpt, comparison))
}

// There's a window for each place in the series, and any others are padding.
pub spec fn Windows.is_of(self, series: [F64], length: Int, comparison: Comparison) -> Bool {
  count = series.size - length + 1
  @length == length
    and 1 <= count <= @offsets.size
    and @offsets.size == @scales.size
    and series.size <= @values.size
    and (every at in 0..series.size { identical(@values[at], series[at]) })
    and (every start in 0..count {
      identical(
        (@offsets[start], @scales[start]),
        frame_of(series[start..start + length], comparison),
      )
    })
    and every start in count..@offsets.size {
      @offsets[start] == F64.infinity() and @scales[start] == 1.0
    }
}

pub spec fn Pairing.is_prepared_as(self, windows: Windows, pattern: Pattern) -> Bool {
  windows.is_of(@series, @excerpt.size, @comparison) and pattern.is_of(@excerpt, @comparison)
}

proof fn sums_agree(pairing: Pairing, windows: Windows, pattern: Pattern, start: Int, count: Int) {
  require pairing.is_prepared_as(windows, pattern)
  require 0 <= start < pairing.place_count(), 0 <= count <= windows.length

  spec window = normalized(pairing.stretch_at(start), pairing.comparison)

  claim identical(
    windows.sum_at(start, pattern, count),
    squared_differences(window, pattern.values, count),
  )

  decreases count

  if count > 0 { sums_agree(pairing, windows, pattern, start, count - 1) }
}

proof fn padding_is_far(windows: Windows, start: Int, pattern: Pattern, count: Int) {
  require windows.offsets.get(start) == F64.infinity(), windows.scales.get(start) == 1.0, count >= 1
  claim not (windows.sum_at(start, pattern, count) < F64.infinity())
  decreases count

  if count > 1 { padding_is_far(windows, start, pattern, count - 1) }
}

proof fn least_sum_is_least(pairing: Pairing, end: Int) {
  spec least = pairing.least_sum(end)
  spec place = pairing.closest_place(end)

  claim if least < F64.infinity() {
    identical(least, pairing.sum_at(place)) and place < end
  } else {
    least == F64.infinity() and place == 0
  }

  claim every other in 0..end { not (pairing.sum_at(other) < least) }
  claim every other in 0..place { not (pairing.sum_at(other) <= least) }

  decreases end

  if end > 0 { least_sum_is_least(pairing, end - 1) }
}

proof fn every_sum_agrees(pairing: Pairing, windows: Windows, pattern: Pattern) {
  require pairing.is_prepared_as(windows, pattern)
  claim pattern.values.size == windows.length and pairing.length() == windows.length
  claim every start in 0..pairing.place_count() {
    identical(windows.sum_at(start, pattern, windows.length), pairing.sum_at(start))
  } by {
    sums_agree(pairing, windows, pattern, start, windows.length)
  }

  claim every start in pairing.place_count()..windows.offsets.size {
    not (windows.sum_at(start, pattern, windows.length) < F64.infinity())
  } by {
    padding_is_far(windows, start, pattern, windows.length)
  }
}

pub proof fn closest_has_the_distance(
  pairing: Pairing,
  windows: Windows,
  pattern: Pattern,
  closest: Match,
) {
  require pairing.is_prepared_as(windows, pattern), windows.is_closest(closest, pattern)
  claim closest.start == pairing.closest_place(pairing.place_count())
  claim identical(closest.distance, pairing.distance())

  every_sum_agrees(pairing, windows, pattern)
  least_sum_is_least(pairing, pairing.place_count())
}

proof fn first_tie_is_best_match(
  pairing: Pairing,
  windows: Windows,
  pattern: Pattern,
  closest: Match,
  start: Size,
) {
  require pairing.is_prepared_as(windows, pattern), windows.is_first_tie(start, closest, pattern)
  require closest.start == pairing.closest_place(pairing.place_count())
  require identical(closest.distance, pairing.distance())
  claim pairing.is_best_match(start, closest.distance)

  every_sum_agrees(pairing, windows, pattern)
  prove every place in 0..pairing.place_count() {
    identical(
      windows.limit_of(place, closest.distance, pattern),
      pairing.tie_limit(place, closest.distance),
    )
  }
}
