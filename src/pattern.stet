// Makes an excerpt ready to be compared with many places.

import ./comparing {
  Comparison, fits_in_memory, is_flat, mean_of, normalized, place_blur, spec_squaring_for,
  squaring_for, view_of,
}
import ./slack { Precision, blur_of, least_blur }
import ./tiny { Squaring, negligible_as_zero, zero_if_negligible }

// The values are the excerpt's, without what the comparison ignores. A flat excerpt's are all 0.
pub data Pattern { values: List<F64>, precision: Precision, is_flat: Bool, squaring: Squaring }

pub fn Pattern.new(excerpt: [F64], comparison: Comparison) -> Pattern {
  require excerpt.size >= 1

  claim result.is_of(excerpt, comparison)

  stretch = excerpt.map(zero_if_negligible)
  view = view_of(stretch, comparison)
  (values, view_blur) = match view {
    :framed(frame) => (stretch.map(value => (value - frame.offset) * frame.scale), frame.blur())
    :flat => (stretch.map(_ => 0.0), least_blur)
  }

  range = (values.max() else panic("it has values")) - (values.min() else panic("it has values"))

  // A raw frame has no offset, and so no level. The excerpt's own stands for every place's, since a
  // place's level is within its distance of that.
  blur = if comparison is :raw { blur_of(mean_of(stretch), 1.0) } else { view_blur }
  Pattern {
    values,
    precision: Precision { length: excerpt.size, range, blur },
    is_flat: view is :flat,
    squaring: squaring_for(stretch, comparison),
  }
}

// It's the pattern that the model of matching would make of the excerpt.
pub spec fn Pattern.is_of(self, excerpt: [F64], comparison: Comparison) -> Bool {
  stretch = negligible_as_zero(excerpt)
  values = normalized(stretch, comparison)
  identical(@values, values)
    and @precision.length == excerpt.size
    and identical(@precision.range, range_of(values))
    and identical(@precision.blur, excerpt_blur(stretch, comparison))
    and @is_flat == is_flat(stretch, comparison)
    and @squaring == spec_squaring_for(stretch, comparison)
}

pub spec fn range_of(values: [F64]) -> F64 {
  if fits_in_memory(values) { (values.max() else 0.0) - (values.min() else 0.0) } else { 0.0 }
}

pub spec fn excerpt_blur(excerpt: [F64], comparison: Comparison) -> F64 {
  if comparison is :raw and excerpt.size >= 1 and fits_in_memory(excerpt) {
    return blur_of(mean_of(excerpt), 1.0)
  }

  place_blur(excerpt, comparison)
}
