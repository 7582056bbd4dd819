// What a best match is, in terms of the excerpt and the series alone, with no blocks, no padding
// and no giving up. A comparison is written as `not (a < b)` where it has to hold for a NaN too.

part of matching

// The limit is written out, so that a change to the code's doesn't change the claims too.
pub spec fn can_be_measured(values: [F64]) -> Bool {
  every value in values { -1e140 <= value <= 1e140 }
}

pub spec fn is_first_bad_value(values: [F64], at: Int) -> Bool {
  0 <= at < values.size and can_be_measured(values[..at]) and not can_be_measured([values[at]])
}

pub spec data Pairing { excerpt: [F64], series: [F64], comparison: Comparison }

// The match has the least distance, and starts at the first place that ties with it.
pub spec fn Pairing.is_best_match(self, start: Int, distance: Estimate) -> Bool {
  opaque

  claim if result { identical(distance, @distance()) }

  identical(distance, @distance())
    and 0 <= start <= @closest_place(@place_count()) < @place_count()
    and (start == @closest_place(@place_count()) or @ties_at(start, distance))
    and every earlier in 0..start { not @ties_at(earlier, distance) }
}

// The root mean square difference at the closest place. The 0 only gives this a value for every
// input.
pub spec fn Pairing.distance(self) -> Estimate {
  opaque
  value = (@least_sum(@place_count()) / F64(@length())).sqrt()
  slack = @slack_at(@closest_place(@place_count()), value)
  is_sound = value >= 0.0 and slack >= 0.0 and value - slack <= value + slack
  if is_sound { Estimate { value, slack } } else { Estimate { value: 0.0 } }
}

spec fn Pairing.length(self) -> Size { min(@excerpt.size, 1 << 48) }

// The excerpt has to fit whole.
spec fn Pairing.place_count(self) -> Int { @series.size - @length() + 1 }

// The least sum at any place before `end`.
spec fn Pairing.least_sum(self, end: Int) -> F64 {
  if end <= 0 { return F64.infinity() }
  if @sum_at(end - 1) < @least_sum(end - 1) { @sum_at(end - 1) } else { @least_sum(end - 1) }
}

// The first place that has that sum.
spec fn Pairing.closest_place(self, end: Int) -> Int {
  claim 0 <= result < max(end, 1)

  if end <= 0 { return 0 }
  if @sum_at(end - 1) < @least_sum(end - 1) { end - 1 } else { @closest_place(end - 1) }
}

// The distance at this place is within the least distance's slack and its own.
spec fn Pairing.ties_at(self, start: Int, least: Estimate) -> Bool {
  @sum_at(start) < @tie_limit(start, least)
}

spec fn Pairing.tie_limit(self, start: Int, least: Estimate) -> F64 {
  opaque
  farthest = least.value + least.slack + @slack_at(start, least.value)
  farthest * farthest * F64(@length())
}

spec fn Pairing.slack_at(self, start: Int, distance: F64) -> F64 {
  (offset, scale) = frame_of(@stretch_at(start), @comparison)
  range = range_of(normalized(@excerpt, @comparison))
  blur = max(own_blur(@excerpt, @comparison), blur_of(offset, scale))
  blur + rounding * F64(@length()) * (range + distance)
}

// The sum of the squared differences at one place.
spec fn Pairing.sum_at(self, start: Int) -> F64 {
  opaque
  window = normalized(@stretch_at(start), @comparison)
  squared_differences(window, normalized(@excerpt, @comparison), @length())
}

spec fn Pairing.stretch_at(self, start: Int) -> [F64] {
  if 0 <= start < @place_count() { @series[start..start + @length()] } else { [] }
}

spec fn squared_differences(a: [F64], b: [F64], count: Int) -> F64 {
  if count <= 0 { return 0.0 }
  difference = (a.get(count - 1) else 0.0) - (b.get(count - 1) else 0.0)
  squared_differences(a, b, count - 1) + difference * difference
}

spec fn normalized(stretch: [F64], comparison: Comparison) -> [F64] {
  (offset, scale) = frame_of(stretch, comparison)
  stretch.map(value => (value - offset) * scale)
}

spec fn frame_of(stretch: [F64], comparison: Comparison) -> (F64, F64) {
  if 1 <= stretch.size <= 1 << 48 { offset_and_scale(stretch, comparison) } else { (0.0, 1.0) }
}

spec fn range_of(values: [F64]) -> F64 {
  if values.size <= 1 << 48 { (values.max() else 0.0) - (values.min() else 0.0) } else { 0.0 }
}

spec fn own_blur(excerpt: [F64], comparison: Comparison) -> F64 {
  if not (1 <= excerpt.size <= 1 << 48) { return 0.0 }
  blur_of(mean_of(excerpt), frame_of(excerpt, comparison).1)
}
