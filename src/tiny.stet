// Keeps tiny values from slowing the arithmetic down. Many processors take a hundred times as long
// to multiply if a factor or the product is subnormal, which is below about 2e-308.

// Rounding loses a value below this in any difference that's large enough to square.
const least_value = 1e-200

pub fn zero_if_negligible(value: F64) -> F64 {
  if value.abs() < least_value { 0.0 } else { value }
}
