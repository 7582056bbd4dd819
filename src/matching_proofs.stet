// Why giving up on a block never changes which window is closest, or the first to tie with it. A
// comparison is written as `not (a < b)` where it has to hold for a NaN too.

part of matching

// It's the match that adding up every window in full would give.
pub spec fn Windows.is_closest(self, found: Match, pattern: [F64]) -> Bool {
  sum = @sum_at(found.start, pattern, pattern.size)
  least = if sum < F64.infinity() { sum } else { F64.infinity() }
  @is_best_before(@offsets.size, found.start, least, pattern)
    and identical(found.distance.value, (least / F64(@length)).sqrt())
}

// It's the first tie that adding up every window in full would find.
spec fn Windows.is_first_tie(self, start: Int, closest: Match, pattern: Pattern) -> Bool {
  (start == closest.start or (start < closest.start and @is_tie(start, closest, pattern)))
    and @has_no_tie_before(start, closest, pattern)
}

spec fn Windows.has_no_tie_before(self, end: Int, closest: Match, pattern: Pattern) -> Bool {
  every start in 0..end { not @is_tie(start, closest, pattern) }
}

spec fn Windows.is_tie(self, start: Int, closest: Match, pattern: Pattern) -> Bool {
  0 <= start < min(@offsets.size, @scales.size)
    and @sum_at(start, pattern.values, @length) < @tie_limit(start, closest.distance, pattern)
}

// The sum of squared differences between a window and the pattern, over their first `count` values.
spec fn Windows.sum_at(self, start: Int, pattern: [F64], count: Int) -> F64 {
  if count <= 0 { return 0.0 }
  value = @values.get(start + count - 1) else 0.0
  offset = @offsets.get(start) else 0.0
  scale = @scales.get(start) else 0.0
  difference = (value - offset) * scale - (pattern.get(count - 1) else 0.0)
  @sum_at(start, pattern, count - 1) + difference * difference
}

spec fn Windows.has_sums(self, sums: [F64; lanes], first: Int, pattern: [F64], count: Int) -> Bool {
  every lane in 0..lanes { identical(sums[lane], @sum_at(first + lane, pattern, count)) }
}

// No window before `end` has a smaller sum, and none before `start` has one as small.
spec fn Windows.is_best_before(self, end: Int, start: Int, sum: F64, pattern: [F64]) -> Bool {
  (if sum < F64.infinity() {
    identical(sum, @sum_at(start, pattern, pattern.size))
  } else {
    sum == F64.infinity() and start == 0
  })
    and (every other in 0..end { not (@sum_at(other, pattern, pattern.size) < sum) })
    and (every other in 0..start { not (@sum_at(other, pattern, pattern.size) <= sum) })
}

proof fn sums_never_shrink(
  windows: Windows,
  first: Int,
  pattern: [F64],
  done: Int,
  limits: [F64; lanes],
) {
  require 0 <= done <= pattern.size
  claim every lane in 0..lanes {
    if windows.sum_at(first + lane, pattern, pattern.size) < limits[lane] {
      windows.sum_at(first + lane, pattern, done) < limits[lane]
    }
  }

  decreases pattern.size - done

  if done < pattern.size { sums_never_shrink(windows, first, pattern, done + 1, limits) }
}
