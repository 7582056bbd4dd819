// Keeps tiny values from slowing the arithmetic down. Many processors take a hundred times as long
// to multiply if a factor or the product is subnormal, which is below about 2e-308.

// Rounding loses a value below this in any difference that's large enough to square.
const least_value = 1e-200

pub fn zero_if_negligible(value: F64) -> F64 {
  if value.abs() < least_value { 0.0 } else { value }
}

// Differences of values above this are either 0 or large enough to have a normal square.
const least_ordinary_value = 1e-130

pub fn is_tiny(value: F64) -> Bool { 0.0 < value.abs() < least_ordinary_value }

// This is 2^-511, whose square is the smallest normal float.
const least_root = 1.4916681462400413e-154

const fraction_bits: u64 = (1 << 52) - 1

// Returns `x * x` to the last digit, but is slower for an ordinary x and far faster for a tiny one.
// Floats just above the smallest normal one are spaced as the subnormal ones are. So a tiny square
// is rounded up there, and then moved back down by clearing its exponent.
pub inline fn square(x: F64) -> F64 {
  claim not (result < 0.0)
  claim x.abs() < least_root or identical(result, x * x)

  is_subnormal = x.abs() < least_root
  subnormal_square = F64.from_bits(x.mul_add(x, F64.smallest_normal()).bits() & fraction_bits)

  // Vector code works out both sides of an `if`, so a tiny x has to be kept out of this product.
  large = if is_subnormal { 0.0 } else { x }
  if is_subnormal { subnormal_square } else { large * large }
}
