// Scores how mixed the classes of a group of examples are.
//
// A group's disorder is its entropy times its size, so a split's is the sum of its two sides', and
// the split with the least disorder has the highest information gain. It's an integer, so that
// splits which tie in theory also tie here, and rounding doesn't choose between them.

part entropy_proofs

const units_per_bit = 1 << 32

// Item n of both tables is n * log2(n), in units. The first is rounded so that ties stay ties, and
// scores splits. The second is rounded so that the curve keeps its shape, which giving up early
// relies on. They're at most `drift` apart.
pub type Entropy { n_log_n: List<Int>, smooth: List<Int>, drift: Int }
  claim @n_log_n.size <= @smooth.size and @smooth.first() == 0 and is_smooth(@smooth)
  claim every n in 0..@n_log_n.size { -@drift <= @n_log_n[n] - @smooth[n] <= @drift }

// Prepares to score groups of up to this many examples.
pub fn Entropy.new(max_examples: Size) -> Entropy {
  // Only a prime's logarithm is rounded. The others are sums of those, so that log(a * b) is
  // exactly log(a) + log(b).
  var logs = List.filled(max_examples + 1, 0)
  for n in 2..=max_examples {
    is_prime = logs[n] == 0
    if is_prime { logs[n] = rounded_log(n) }
    for factor in 2..=min(n, max_examples / n) { logs[n * factor] = logs[n] + logs[factor] }
  }

  n_log_n = List.filled_by(logs.size, n => n * logs[n])
  smooth = smooth_n_log_n(n_log_n.size)
  var drift = 0
  for n, value in n_log_n { drift = max(drift, (value - smooth[n]).abs()) }
  Entropy { n_log_n, smooth, drift }
}

// Builds the curve from its bends, which are its second differences.
fn smooth_n_log_n(min_size: Size) -> List<Int> {
  claim result.size >= min_size and result.first() == 0 and is_smooth(result)

  var curve: List<Int> = [0, 0, 2 * units_per_bit], bend = 2 * units_per_bit
  while curve.size < min_size {
    invariant curve.size >= 3 and is_smooth(curve) and bend == bend_of(curve, curve.size - 2)
    decreases min_size - curve.size

    n = curve.size - 1
    bend = min(bend, rounded_bend(n))
    spec before = curve
    curve.push(2 * curve[n] - curve[n - 1] + bend)
    prove every at in 1..n { bend_of(curve, at) == bend_of(before, at) }
  }

  curve
}

// The second difference of n * log2(n), in a form that doesn't subtract large numbers.
fn rounded_bend(n: Int) -> Size {
  x = F64(n)
  bits = x * (1.0 - 1.0 / (x * x)).log2() + ((x + 1.0) / (x - 1.0)).log2()
  (bits * F64(units_per_bit)).round().to_int() else panic("a bend is less than a bit")
}

fn rounded_log(n: Int) -> Int {
  (F64(n).log2() * F64(units_per_bit)).round().to_int() else panic("a size's logarithm is small")
}

// The counts say how many examples of each class the group has.
pub fn Entropy.disorder(self, counts: [Int]) -> Int {
  claim result == @disorder_of(counts)
  claim counts.sum() <= @capacity()

  @n_log_n[counts.sum()] - counts.sum(count => @n_log_n[count])
}

// Like `disorder`, but by the smooth table.
pub fn Entropy.smooth_disorder(self, counts: [Int]) -> Int {
  claim result == @smooth_disorder_of(counts)

  @smooth[counts.sum()] - counts.sum(count => @smooth[count])
}

// How much a group's smooth disorder grows when examples of one class are added. The group had
// `size` examples, and `alike` of them were of that class.
pub fn Entropy.growth(self, size: Int, alike: Int, added: Int) -> Int {
  claim result == @growth_of(size, alike, added)

  (@smooth[size + added] - @smooth[size]) - (@smooth[alike + added] - @smooth[alike])
}

// How far a split's disorder can be from its smooth disorder. Each side has a term for its size,
// and one for each class.
pub fn Entropy.rounding_error(self, class_count: Size) -> Int {
  claim result == 2 * @side_error(class_count)

  2 * (class_count + 1) * @drift
}

pub fn bits_per_example(disorder: Int, example_count: Size) -> F64 {
  F64(disorder) / F64(units_per_bit) / F64(example_count)
}
