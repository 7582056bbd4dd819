// Works out how far rounding can have moved a distance, which is its slack.

import ./estimate { Distance, Estimate }

// A little more than four roundings can move a number, as a share of its size.
pub const rounding = 5e-16

// How far a root mean square can move because its squares are too small for a float.
pub const least_blur = 1e-161

// A stretch's blur is how far a distance can move because values at its level are stored inexactly.
pub fn blur_of(level: F64, scale: F64) -> F64 { rounding * level.abs() * scale + least_blur }

// What the slack of an excerpt's distances depends on, apart from the place that it's measured at.
pub data Precision { length: Size, range: F64, blur: F64 }

// Returns the slack of a distance from a place with this blur. The stored values' errors grow with
// their level, and those of the sums with the length.
pub fn Precision.slack_at(self, place_blur: F64, distance: Distance) -> Distance {
  claim identical(result, @spec_slack_at(place_blur, distance))

  max(@blur, place_blur) + rounding * F64(@length) * (@range + distance)
}

// A place ties with the least distance if its sum of squared differences is below this.
pub fn Precision.tie_limit(self, place_blur: F64, least: Estimate) -> F64 {
  claim identical(result, @spec_tie_limit(place_blur, least))

  farthest = least.high() + @slack_at(place_blur, least.value)
  farthest * farthest * F64(@length)
}

// A place is closer than an exact distance if its sum of squared differences is below this. It only
// allows for the sum's own rounding, since the blur of a high level would hide a better place.
pub fn Precision.sum_to_beat(self, exact: Distance) -> F64 {
  claim identical(result, @spec_sum_to_beat(exact))

  closer = exact - rounding * F64(@length) * (@range + exact)
  closer * closer * F64(@length)
}

// Proofs use these twins of the three functions above, since a twin has a value for any floats,
// even those that aren't a `Distance`.
pub spec fn Precision.spec_slack_at(self, place_blur: F64, distance: F64) -> F64 {
  max(@blur, place_blur) + rounding * F64(@length) * (@range + distance)
}

pub spec fn Precision.spec_tie_limit(self, place_blur: F64, least: Estimate) -> F64 {
  opaque
  farthest = least.value + least.slack + @spec_slack_at(place_blur, least.value)
  farthest * farthest * F64(@length)
}

pub spec fn Precision.spec_sum_to_beat(self, exact: F64) -> F64 {
  opaque
  closer = exact - rounding * F64(@length) * (@range + exact)
  closer * closer * F64(@length)
}
