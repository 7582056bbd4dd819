// The facts about entropy that giving up early relies on. They follow from the smooth table's shape
// and its drift, so none depends on how well a logarithm was worked out.

part of entropy

// What `disorder` returns, for claims.
pub spec fn Entropy.disorder_of(self, counts: [Int]) -> Int {
  opaque
  (@n_log_n.get(counts.sum()) else 0) - counts.sum(count => @n_log_n.get(count) else 0)
}

pub spec fn Entropy.smooth_disorder_of(self, counts: [Int]) -> Int {
  opaque
  @curve(counts.sum()) - counts.sum(count => @curve(count))
}

pub spec fn Entropy.growth_of(self, size: Int, alike: Int, added: Int) -> Int {
  (@curve(size + added) - @curve(size)) - (@curve(alike + added) - @curve(alike))
}

pub spec fn Entropy.side_error(self, class_count: Int) -> Int {
  opaque
  (class_count + 1) * @drift
}

// The size of the largest group that can be scored.
pub spec fn Entropy.capacity(self) -> Int { @n_log_n.size - 1 }

pub spec fn Entropy.can_score(self, counts: [Int]) -> Bool {
  (every count in counts { count >= 0 }) and counts.sum() <= @capacity()
}

spec fn Entropy.curve(self, n: Int) -> Int { @smooth.get(n) else 0 }

// Like n * log2(n), it always bends upward, and less and less.
spec fn is_smooth(curve: [Int]) -> Bool {
  opaque
  (every n in 1..curve.size - 1 { bend_of(curve, n) >= 0 })
    and every n in 2..curve.size - 1 { bend_of(curve, n) <= bend_of(curve, n - 1) }
}

spec fn bend_of(curve: [Int], n: Int) -> Int {
  opaque
  (curve.get(n + 1) else 0) - 2 * (curve.get(n) else 0) + (curve.get(n - 1) else 0)
}

pub proof fn disorders_are_close(entropy: Entropy, counts: [Int]) {
  require entropy.can_score(counts)
  claim entropy.disorder_of(counts)
    >= entropy.smooth_disorder_of(counts) - entropy.side_error(counts.size)

  terms_are_close(entropy, counts)
}

proof fn terms_are_close(entropy: Entropy, counts: [Int]) {
  require entropy.can_score(counts)
  claim counts.sum(count => entropy.n_log_n.get(count) else 0)
    <= counts.sum(count => entropy.curve(count)) + counts.size * entropy.drift
  decreases counts.size

  if counts.size > 0 { terms_are_close(entropy, counts[..counts.size - 1]) }
}

pub proof fn growth_is_exact(entropy: Entropy, counts: [Int], class: Int, added: Int) {
  require 0 <= class < counts.size

  spec grown = counts.with_item_at(class, counts[class] + added)

  claim grown.sum() == counts.sum() + added
  claim entropy.smooth_disorder_of(grown)
    == entropy.smooth_disorder_of(counts) + entropy.growth_of(counts.sum(), counts[class], added)
}

// One more example never lowers the disorder, and raises it no more than the last of its class did.
proof fn growth_slows(entropy: Entropy, size: Int, alike: Int) {
  require 0 <= alike <= size < entropy.capacity()
  claim entropy.growth_of(size, alike, 1) >= 0
  claim if alike >= 1 {
    entropy.growth_of(size, alike, 1) <= entropy.growth_of(size - 1, alike - 1, 1)
  }

  decreases size

  if size > alike { growth_slows(entropy, size - 1, alike) }
}

proof fn growth_is_positive(entropy: Entropy, size: Int, alike: Int, added: Int) {
  require 0 <= alike <= size, 0 <= added <= entropy.capacity() - size
  claim entropy.growth_of(size, alike, added) >= 0
  decreases added

  if added > 0 {
    growth_slows(entropy, size, alike)
    growth_is_positive(entropy, size + 1, alike + 1, added - 1)
  }
}

pub spec fn is_within(fewer: [Int], counts: [Int]) -> Bool {
  fewer.size == counts.size and every class in 0..counts.size { 0 <= fewer[class] <= counts[class] }
}

// The lists agree from class `end` on.
pub proof fn leaving_out_never_raises(entropy: Entropy, fewer: [Int], counts: [Int], end: Int) {
  require is_within(fewer, counts), counts.sum() <= entropy.capacity(), 0 <= end <= counts.size
  require every class in end..counts.size { fewer[class] == counts[class] }
  claim entropy.smooth_disorder_of(fewer) <= entropy.smooth_disorder_of(counts)
  decreases end

  if end > 0 {
    spec class = end - 1
    spec added = counts[class] - fewer[class]
    spec grown = fewer.with_item_at(class, fewer[class] + added)
    growth_is_positive(entropy, fewer.sum(), fewer[class], added)
    leaving_out_never_raises(entropy, grown, counts, class)
  }
}

// If moving one example to the first group doesn't raise the disorder, nor does moving more.
proof fn moving_on_pays(
  entropy: Entropy,
  size: Int,
  alike: Int,
  other_size: Int,
  other_alike: Int,
  moved: Int,
) {
  require 0 <= alike <= size,
    1 <= moved <= other_alike <= other_size,
    size + other_size <= entropy.capacity()
  require entropy.growth_of(size, alike, 1) <= entropy.growth_of(other_size - 1, other_alike - 1, 1)
  claim entropy.growth_of(size, alike, moved) + entropy.growth_of(other_size, other_alike, -moved)
    <= 0
  decreases moved

  if moved > 1 {
    growth_slows(entropy, size + 1, alike + 1)
    growth_slows(entropy, other_size - 1, other_alike - 1)
    moving_on_pays(entropy, size + 1, alike + 1, other_size - 1, other_alike - 1, moved - 1)
  }
}

// Some examples of one class are shared between two sides. Putting them all on one side or the
// other does at least as well.
pub proof fn one_side_is_best(
  entropy: Entropy,
  near: [Int],
  far: [Int],
  class: Int,
  on_near: Int,
  on_far: Int,
) {
  require entropy.can_score(near),
    entropy.can_score(far),
    near.sum() + far.sum() <= entropy.capacity()
  require 0 <= class < min(near.size, far.size),
    0 <= on_near <= near[class],
    0 <= on_far <= far[class]
  claim entropy.growth_of(near.sum(), near[class], on_far)
        + entropy.growth_of(far.sum(), far[class], -on_far)
      <= 0
    or entropy.growth_of(near.sum(), near[class], -on_near)
        + entropy.growth_of(far.sum(), far[class], on_near)
      <= 0

  if on_near > 0 and on_far > 0 {
    growth_slows(entropy, near.sum(), near[class])
    growth_slows(entropy, far.sum(), far[class])
    if entropy.growth_of(near.sum(), near[class], 1)
        <= entropy.growth_of(far.sum() - 1, far[class] - 1, 1) {
      moving_on_pays(entropy, near.sum(), near[class], far.sum(), far[class], on_far)
    } else {
      moving_on_pays(entropy, far.sum(), far[class], near.sum(), near[class], on_near)
    }
  }
}

pub proof fn nothing_has_no_disorder(entropy: Entropy, counts: [Int]) {
  require every count in counts { count == 0 }
  claim counts.sum() == 0 and entropy.smooth_disorder_of(counts) == 0
}
