// A slow and obvious model, written from SPEC.md. It calls none of the package's code.

pub data Labeled { distance: F64, label: Text }

// The information that a threshold gains, in bits.
pub fn gain(examples: [Labeled], threshold: F64) -> F64 {
  near = examples.filter(example => example.distance <= threshold)
  far = examples.filter(example => example.distance > threshold)
  remaining = F64(near.size) * entropy(near) + F64(far.size) * entropy(far)
  entropy(examples) - remaining / F64(examples.size)
}

// The most that any allowed threshold gains, or none if none is allowed.
pub fn best_gain(examples: [Labeled], min_examples: Int) -> F64? {
  examples
    .filter(example => is_allowed(examples, example.distance, min_examples))
    .map(example => gain(examples, example.distance))
    .max()
}

pub fn is_allowed(examples: [Labeled], threshold: F64, min_examples: Int) -> Bool {
  examples.count(example => example.distance <= threshold) >= min_examples
    and examples.count(example => example.distance > threshold) >= min_examples
}

fn entropy(examples: [Labeled]) -> F64 {
  var bits = 0.0
  for label in Set.of(examples.map(example => example.label)) {
    share = F64(examples.count(example => example.label == label)) / F64(examples.size)
    bits -= share * share.log2()
  }

  bits
}
