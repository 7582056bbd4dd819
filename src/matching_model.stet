// What a best match is, in terms of the excerpt and the series alone, with no padding and no giving
// up. A comparison is written as `not (a < b)` where it has to hold for a NaN too.

part of matching

// The limit is written out, so that a change to the code's doesn't change the claims too.
pub spec fn can_be_measured(values: [F64]) -> Bool {
  every value in values { -1e140 <= value <= 1e140 }
}

pub spec fn is_first_bad_value(values: [F64], at: Int) -> Bool {
  0 <= at < values.size and can_be_measured(values[..at]) and not can_be_measured([values[at]])
}

pub spec data Pairing { excerpt: [F64], series: [F64], comparison: Comparison }

// The match has the least distance, and starts at the first place that ties with it.
pub spec fn Pairing.is_best_match(self, start: Int, distance: Estimate) -> Bool {
  opaque

  claim if result { identical(distance, @distance()) }

  identical(distance, @distance())
    and 0 <= start <= @best_place() < @place_count()
    and (start == @best_place() or @ties_at(start, distance))
    and every earlier in 0..start { not @ties_at(earlier, distance) }
}

// The root mean square difference at the closest place, unless that's flat. The last 0 only
// gives this a value for every input.
pub spec fn Pairing.distance(self) -> Estimate {
  opaque
  if @is_flat_best() { return Estimate { value: @flat_distance() } }
  value = (@least_sum(@place_count()) / F64(@length())).sqrt()
  slack = @slack_at(@closest_place(@place_count()), value)
  is_sound = value >= 0.0 and slack >= 0.0 and value - slack <= value + slack
  if is_sound { Estimate { value, slack } } else { Estimate { value: 0.0 } }
}

// A length has to be a `Size` to become a float, and that of any real excerpt is.
spec fn Pairing.length(self) -> Size {
  if fits_in_memory(@excerpt) { @excerpt.size } else { Size.max_items() }
}

// The excerpt has to fit whole.
spec fn Pairing.place_count(self) -> Int { @series.size - @length() + 1 }

spec fn Pairing.best_place(self) -> Int {
  if @is_flat_best() { @first_flat() } else { @closest_place(@place_count()) }
}

// Only shape counts, and the series is flat at this place.
spec fn Pairing.is_flat_at(self, start: Int) -> Bool {
  0 <= start < @place_count() and is_flat(@stretch_at(start), @comparison)
}

// The first such place, or the number of places if there's none.
spec fn Pairing.first_flat(self) -> Int { @flat_before(@place_count()) }

spec fn Pairing.flat_before(self, end: Int) -> Int {
  claim 0 <= result <= max(end, 0)
  claim if result < end { @is_flat_at(result) }
  claim every start in 0..result { not @is_flat_at(start) }

  if end <= 0 { return 0 }
  earlier = @flat_before(end - 1)
  if earlier < end - 1 or @is_flat_at(end - 1) { earlier } else { end }
}

// There's a flat place, and no other is closer.
spec fn Pairing.is_flat_best(self) -> Bool {
  @first_flat() < @place_count() and not (@least_sum(@place_count()) < @sum_to_beat())
}

spec fn Pairing.is_excerpt_flat(self) -> Bool { is_flat(negligible_as_zero(@excerpt), @comparison) }

// Only shape counts, and the series is flat at this place but the excerpt isn't.
pub spec fn Pairing.pairs_shape_with_flat(self, start: Int) -> Bool {
  @is_flat_at(start) and not @is_excerpt_flat()
}

// No place with a shape is closer than 2, by more than its sum's rounding.
pub spec fn Pairing.fits_nowhere(self) -> Bool {
  closer = 2.0 - 5e-16 * F64(@length()) * (@range() + 2.0)
  every start in 0..@place_count() { not (@sum_at(start) < closer * closer * F64(@length())) }
}

spec fn Pairing.flat_distance(self) -> F64 {
  if @is_excerpt_flat() { 0.0 } else { 2.0 }
}

// To be closer than a flat place is to be so by more than the sum's rounding.
spec fn Pairing.sum_to_beat(self) -> F64 {
  if @first_flat() >= @place_count() { return F64.infinity() }
  closer = @flat_distance() - rounding * F64(@length()) * (@range() + @flat_distance())
  closer * closer * F64(@length())
}

// The least sum at any place before `end`, if one is below the sum to beat.
spec fn Pairing.least_sum(self, end: Int) -> F64 {
  if end <= 0 { return @sum_to_beat() }
  if @sum_at(end - 1) < @least_sum(end - 1) { @sum_at(end - 1) } else { @least_sum(end - 1) }
}

// The first place that has that sum.
spec fn Pairing.closest_place(self, end: Int) -> Int {
  claim 0 <= result < max(end, 1)

  if end <= 0 { return 0 }
  if @sum_at(end - 1) < @least_sum(end - 1) { end - 1 } else { @closest_place(end - 1) }
}

// The distance at this place is within the least distance's slack and its own.
spec fn Pairing.ties_at(self, start: Int, least: Estimate) -> Bool {
  @sum_at(start) < @tie_limit(start, least)
}

spec fn Pairing.tie_limit(self, start: Int, least: Estimate) -> F64 {
  opaque
  farthest = least.value + least.slack + @slack_at(start, least.value)
  farthest * farthest * F64(@length())
}

spec fn Pairing.slack_at(self, start: Int, distance: F64) -> F64 {
  blur = max(
    excerpt_blur(negligible_as_zero(@excerpt), @comparison),
    place_blur(@stretch_at(start), @comparison),
  )
  blur + rounding * F64(@length()) * (@range() + distance)
}

spec fn Pairing.range(self) -> F64 {
  range_of(normalized(negligible_as_zero(@excerpt), @comparison))
}

// The sum of the squared differences at one place. A flat one isn't measured.
spec fn Pairing.sum_at(self, start: Int) -> F64 {
  opaque
  if @is_flat_at(start) { return F64.infinity() }
  window = normalized(@stretch_at(start), @comparison)
  squared_differences(
    window,
    normalized(negligible_as_zero(@excerpt), @comparison),
    @length(),
    @squaring_at(start),
  )
}

// This is all that the model knows of blocks. It has to follow the code's choice, since it's only
// tested that both ways give the same square of a tiny difference.
spec fn Pairing.squaring_at(self, start: Int) -> Squaring {
  if spec_squaring_for(negligible_as_zero(@excerpt), @comparison) is :careful { return :careful }
  block_squaring(negligible_as_zero(@series), start / lanes, @length(), @comparison)
}

spec fn Pairing.stretch_at(self, start: Int) -> [F64] {
  stretch_of(negligible_as_zero(@series), start, @length())
}

spec fn squared_differences(a: [F64], b: [F64], count: Int, squaring: Squaring) -> F64 {
  if count <= 0 { return 0.0 }
  difference = (a.get(count - 1) else 0.0) - (b.get(count - 1) else 0.0)
  squared_differences(a, b, count - 1, squaring) + squaring.spec_square(difference)
}
