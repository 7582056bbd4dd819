// Tests run on one thread. This compares the search with the exhaustive one on real threads, and on
// more and longer recordings. test/optimized.sh builds it as a user would, and runs it.

import random
import /src/comparing { Comparison }
import /src/entropy { Entropy }
import /src/recording { Recording }
import /src/search { Search }
import /src/splitting { Splitter }
import /tests/exhaustive

// Makes noise with a bump in it, whose height depends on the label.
fn made_up(edit rng: random.Rng, class_count: Size) -> List<Recording> {
  List.filled_by(60, number => {
    class = rng.below(class_count)
    var values = List.filled_by(rng.between(60, 90), _ => rng.normal())
    start = rng.below(values.size - 10)
    for at in start..start + 10 { values[at] += F64(class) }
    Recording { name: "run {number}", label: "kind {class}", values }
  })
}

fn main() -> u8 {
  var rng = random.new(1)
  for class_count in [2, 6] {
    recordings = made_up(edit rng, class_count)
    examples = recording.examples_of(recordings)
    for comparison in Comparison.all {
      splitter = Splitter { class_count, min_examples: 3, entropy: Entropy(examples.size) }
      search = Search { lengths: [5, 17, 40], stride: 3, comparison, splitter }
      winner = search.winner(examples)
      if winner is none or winner != exhaustive.winner(search, examples) {
        Log.line("the wrong candidate won, with {class_count} classes compared by {comparison}")
        return 1
      }
    }
  }

  0
}
