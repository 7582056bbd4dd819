import random

test "a square is just what multiplying gives, at any size" (seed: u32) {
  var rng = random.new(seed)
  exponent = if rng.chance(0.8) { rng.between(-540, -508) } else { rng.between(-1074, 520) }
  x = rng.normal().ldexp(exponent)
  expect careful_square(x).bits() == (x * x).bits()
}

test "it is at the edges too" {
  edge = each(0.0, least_root, least_root.ldexp(-26), least_root.ldexp(-27) * 2.0.sqrt())
  x = each(edge.nextafter(-1.0), edge, edge.nextafter(1.0), F64.infinity())
  expect careful_square(x).bits() == (x * x).bits()
}

expect least_root * least_root == F64.smallest_normal()
