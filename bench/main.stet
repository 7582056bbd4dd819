// Times training and classifying on made-up recordings: a noisy wave, in which each label but the
// first has a ripple of its own pitch somewhere.

import random
import shapelets { Options, Recording }

const ripple_length = 32

fn made_up(edit rng: random.Rng, count: Size, size: Size, label_count: Size) -> List<Recording> {
  List.filled_by(count, number => {
    kind = number % label_count
    phase = 6.0 * rng.float()
    var values = List.filled_by(size, at => (F64(at) / 20.0 + phase).sin() + 0.3 * rng.normal())
    start = rng.below(size - ripple_length)
    for at in 0..ripple_length { values[start + at] += 0.6 * (0.4 * F64(kind * at)).sin() }
    Recording { name: "run {number}", label: "kind {kind}", values }
  })
}

fn main() -> u8 {
  [some(count), some(size), some(label_count), some(stride)] = Env.args()
      .map(arg => arg.to_int()) else {
    Log.line("usage: bench RECORDINGS VALUES LABELS STRIDE")
    return 2
  }

  var rng = random.new(1)
  training = made_up(edit rng, count, size, label_count)
  unseen = made_up(edit rng, count, size, label_count)

  started = Clock.monotonic()
  classifier = shapelets.train(training, Options { stride })
  trained = Clock.monotonic()
  right = unseen.count(each => classifier.classify(each.values).label == each.label)
  finished = Clock.monotonic()

  first = classifier.root.question.shapelet
  Console.print("trained in {trained - started}, starting with {first.source} at {first.start}")
  Console.print("labeled {right} of {count} new recordings correctly in {finished - trained}")
  0
}
