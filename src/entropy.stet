// Scores how mixed the classes of a group of examples are.
//
// A group's disorder is its entropy times its size, so a split's is the sum of its two sides', and
// the split with the least disorder has the highest information gain. It's an integer, so that
// splits which tie in theory also tie here, and rounding doesn't choose between them.

const units_per_bit = 1 << 32

// Item n is n * log2(n), in units.
pub type Entropy { n_log_n: List<Int> }

// Prepares to score groups of up to this many examples.
pub fn Entropy.new(max_examples: Size) -> Entropy {
  // Only a prime's logarithm is rounded. The others are sums of those, so that log(a * b) is
  // exactly log(a) + log(b).
  var logs = List.filled(max_examples + 1, 0)
  for n in 2..=max_examples {
    is_prime = logs[n] == 0
    if is_prime { logs[n] = rounded_log(n) }
    for factor in 2..=min(n, max_examples / n) { logs[n * factor] = logs[n] + logs[factor] }
  }

  Entropy { n_log_n: List.filled_by(logs.size, n => n * logs[n]) }
}

fn rounded_log(n: Int) -> Int {
  (F64(n).log2() * F64(units_per_bit)).round().to_int() else panic("a size's logarithm is small")
}

// The counts say how many examples of each class the group has.
pub fn Entropy.disorder(self, counts: [Int]) -> Int {
  claim result == @disorder_of(counts)

  @n_log_n[counts.sum()] - counts.sum(count => @n_log_n[count])
}

// How much a group's disorder grows when examples of one class are added. The group had `size`
// examples, and `alike` of them were of that class.
pub fn Entropy.growth(self, size: Int, alike: Int, added: Int) -> Int {
  (@n_log_n[size + added] - @n_log_n[size]) - (@n_log_n[alike + added] - @n_log_n[alike])
}

// A bound on how far rounding can move the difference between two splits' disorders. A logarithm is
// off by about half a unit for each of its at most 56 prime factors, and each example counts toward
// two logarithms in each split.
pub fn Entropy.rounding_error(self) -> Int { 128 * @n_log_n.size }

pub fn bits_per_example(disorder: Int, example_count: Size) -> F64 {
  F64(disorder) / F64(units_per_bit) / F64(example_count)
}

// What `disorder` returns, for claims.
pub spec fn Entropy.disorder_of(self, counts: [Int]) -> Int {
  opaque
  (@n_log_n.get(counts.sum()) else 0) - counts.sum(count => @n_log_n.get(count) else 0)
}
