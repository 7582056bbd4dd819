// Works out what a comparison ignores in a stretch, and whether that leaves anything to compare.

import math
import ./slack { blur_of, least_blur }
import ./tiny { Squaring }

// What counts when two stretches are compared.
pub type Comparison =
  | shape     // Each is shifted to a mean of 0, and scaled to a standard deviation of 1.
  | centered  // Each is shifted to a mean of 0, so size counts but level doesn't.
  | raw       // The values are compared as they are.

// How a comparison sees one stretch.
pub type View =
  | framed(Frame)
  | flat  // Only shape counts, and the stretch has none.

// Each of the stretch's values is compared as `(value - offset) * scale`. If that's exact, their
// level blurs nothing, however high it is.
pub data Frame { offset: F64, scale: F64, is_exact: Bool = false }

pub fn Frame.blur(self) -> F64 {
  blur_of(if @is_exact { 0.0 } else { @offset }, @scale)
}

// A stretch whose standard deviation is below this is flat, on any level.
const least_deviation = 1e-160

// A stretch is also flat if rounding could move its shape by more than this. With much more slack,
// it would tie with places that fit far better, and be near thresholds that it's far beyond.
const max_shape_blur = 0.01

pub inline fn view_of(stretch: [F64], comparison: Comparison) -> View {
  require stretch.size >= 1

  claim never panics
  claim if result is :flat { comparison is :shape }

  match comparison {
    :raw => :framed(Frame { offset: 0.0, scale: 1.0 })
    :centered => {
      // Equal values center to exactly 0.
      is_exact = stretch.all(value => value == stretch[0])
      :framed(Frame { offset: mean_of(stretch), scale: 1.0, is_exact })
    }
    :shape => {
      mean = mean_of(stretch)
      deviation = deviation_of(stretch, mean)
      frame = Frame { offset: mean, scale: 1.0 / deviation }

      // Scaling up a flat stretch would make a shape out of its rounding errors.
      if deviation < least_deviation or frame.blur() > max_shape_blur {
        :flat
      } else {
        :framed(frame)
      }
    }
  }
}

// Summing the differences from the first value keeps a high level from drowning a small signal.
pub fn mean_of(stretch: [F64]) -> F64 {
  require stretch.size >= 1

  claim never panics

  first = stretch[0]
  first + math.sum_of(stretch, value => value - first) / F64(stretch.size)
}

// Differences are multiplied by this before they're squared, so that even the least deviation keeps
// all its digits. It's a power of two, which adds no rounding.
const magnifier = 2_097_152.0

fn deviation_of(stretch: [F64], mean: F64) -> F64 {
  claim never panics

  // Every difference is from the mean, so one look at that saves looking at all the values. A mean
  // of exactly 0 can hide tiny ones, but that's rare, and only costs time.
  squaring = tiny.squaring_around(mean)
  squares = math.sum_of(stretch, value => squaring.square((value - mean) * magnifier))

  // The quotient would be subnormal and so slow, and the stretch is flat anyway.
  if squares < F64.smallest_normal() * F64(stretch.size) { return 0.0 }
  (squares / F64(stretch.size)).sqrt() / magnifier
}

// Returns the faster way to square the differences when these values are compared. A shape is
// scaled up first, so its differences aren't tiny.
pub fn squaring_for(values: [F64], comparison: Comparison) -> Squaring {
  claim result == spec_squaring_for(values, comparison)

  if comparison is :shape { :plain } else { tiny.squaring_among(values) }
}

// A proof's lists can be of any size, but code can only be given one that fits in memory. Every
// real list does, so what a spec function gives for any other doesn't matter.
pub spec fn fits_in_memory(values: [F64]) -> Bool { values.size <= Size.max_items() }

pub spec fn spec_view_of(stretch: [F64], comparison: Comparison) -> View {
  claim if result is :flat { comparison is :shape }

  if stretch.size >= 1 and fits_in_memory(stretch) { return view_of(stretch, comparison) }
  :framed(Frame { offset: 0.0, scale: 1.0 })
}

pub spec fn is_flat(stretch: [F64], comparison: Comparison) -> Bool {
  spec_view_of(stretch, comparison) is :flat
}

// The values that are compared.
pub spec fn normalized(stretch: [F64], comparison: Comparison) -> [F64] {
  match spec_view_of(stretch, comparison) {
    :framed(frame) => stretch.map(value => (value - frame.offset) * frame.scale)
    :flat => stretch.map(_ => 0.0)
  }
}

pub spec fn place_blur(stretch: [F64], comparison: Comparison) -> F64 {
  if spec_view_of(stretch, comparison) is :framed(frame) { frame.blur() } else { least_blur }
}

pub spec fn spec_squaring_for(values: [F64], comparison: Comparison) -> Squaring {
  has_tiny = comparison is not :shape and any value in values { tiny.is_tiny(value) }
  if has_tiny { :careful } else { :plain }
}

pub spec fn stretch_of(values: [F64], start: Int, length: Int) -> [F64] {
  if 0 <= start <= start + length <= values.size { values[start..start + length] } else { [] }
}
