fn bits(counts: [Int]) -> F64 {
  bits_per_example(Entropy(counts.sum()).disorder(counts), counts.sum())
}

expect bits([7, 0]) == 0.0
expect bits([7, 7]) == 1.0
expect bits([3, 3, 3, 3]) == 2.0
expect bits([1, 3]).is_near(0.811278124, 1e-9)

test "a split that keeps the proportions gains exactly nothing" (a: u8, b: u8, c: u8) {
  entropy = Entropy(7 * 3 * 255)
  counts = [Int(a), Int(b), Int(c)]
  expect entropy.disorder(counts.map(n => 2 * n)) + entropy.disorder(counts.map(n => 5 * n))
    == entropy.disorder(counts.map(n => 7 * n))
}

test "each term is off by less than 32 units an example" {
  entropy = Entropy(20_000)
  for n in 1..=20_000 {
    exact = F64(n) * F64(n).log2() * F64(units_per_bit)
    expect (F64(entropy.n_log_n[n]) - exact).abs() < F64(n) * 32.0
  }
}

// A large drift would be sound, but no candidate would be given up on.
test "the smooth table drifts by less than a thousandth of a bit" {
  expect Entropy(each(0, 1, 2, 100, 20_000)).drift < units_per_bit / 1000
}

test "growth is the difference between two smooth disorders" (alike: u8, others: u8, added: u8) {
  entropy = Entropy(3 * 255)
  expect entropy.growth(Int(alike) + others, alike, added)
    == entropy.smooth_disorder([Int(alike) + added, others])
      - entropy.smooth_disorder([alike, others])
}
