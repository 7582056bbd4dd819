// Keeps tiny values from slowing the arithmetic down. Many processors take a hundred times as long
// to multiply if a factor or the product is subnormal, which is below about 2e-308.

// A value below this is negligible: rounding loses it in any difference that's large enough to
// square.
const least_value = 1e-200

pub fn zero_if_negligible(value: F64) -> F64 {
  if value.abs() < least_value { 0.0 } else { value }
}

// The limit is written out, so that a change to the code's doesn't change the claims too.
pub spec fn negligible_as_zero(values: [F64]) -> [F64] {
  values.map(value => if value.abs() < 1e-200 { 0.0 } else { value })
}

// A value's difference from one above this is either 0 or large enough to have a normal square.
const least_ordinary_value = 1e-130

pub fn is_tiny(value: F64) -> Bool { 0.0 < value.abs() < least_ordinary_value }

// Both ways give the same squares, so choosing the wrong one only costs time.
pub type Squaring =
  | plain    // It multiplies.
  | careful  // It's slower for an ordinary difference, and far faster for a tiny one.

// Returns the faster way to square the differences from this value.
pub fn squaring_around(value: F64) -> Squaring {
  if is_tiny(value) { :careful } else { :plain }
}

// Returns the faster way to square the differences from any of these values.
pub fn squaring_among(values: [F64]) -> Squaring {
  claim (result is :careful) == any value in values { is_tiny(value) }

  // Unlike `any`, this has no early exit, and so runs as vector code.
  if values.count(is_tiny) > 0 { :careful } else { :plain }
}

pub inline fn Squaring.square(self, x: F64) -> F64 {
  match self {
    :plain => x * x
    :careful => careful_square(x)
  }
}

// The two ways are proved to agree unless x is below 1.5e-154, and there they're tested to.
pub spec fn Squaring.spec_square(self, x: F64) -> F64 {
  opaque

  claim not (result < 0.0)
  claim x.abs() < 1.5e-154 or identical(result, x * x)

  if self is :careful { careful_square(x) } else { x * x }
}

// This is 2^-511, whose square is the smallest normal float.
const least_root = 1.4916681462400413e-154

const fraction_bits: u64 = (1 << 52) - 1

// Returns `x * x` to the last digit, with no subnormal product. Floats just above the smallest
// normal one are spaced as the subnormal ones are. So a subnormal square is rounded up there, and
// then moved back down by clearing its exponent.
inline fn careful_square(x: F64) -> F64 {
  claim not (result < 0.0)
  claim x.abs() < least_root or identical(result, x * x)

  is_subnormal = x.abs() < least_root
  subnormal_square = F64.from_bits(x.mul_add(x, F64.smallest_normal()).bits() & fraction_bits)

  // Vector code works out both sides of an `if`, so such an x has to be kept out of this product.
  large = if is_subnormal { 0.0 } else { x }
  if is_subnormal { subnormal_square } else { large * large }
}
