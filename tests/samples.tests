// Makes up training sets.

import random
import /src/recording { Recording }

// Coarse values make many distances and splits tie, and fine ones make few.
pub type Grain = coarse | fine

// Makes noisy recordings of 6 to 9 values. Most have a spike whose height depends on their label,
// so that some candidates are much better than others.
pub fn recordings(
  edit rng: random.Rng,
  count: Size,
  label_count: Size,
  grain: Grain,
) -> List<Recording> {
  List.filled_by(count, number => {
    class = rng.below(label_count)
    var values = List.filled_by(6 + rng.below(4), _ => match grain {
      :coarse => F64(rng.below(2))
      :fine => rng.float()
    })

    if rng.chance(0.8) { values[rng.below(values.size)] += F64(2 * class) }
    Recording { name: "run {number}", label: "kind {class}", values }
  })
}

// Puts some, most or all of such recordings into groups, which mix labels and differ in size.
pub fn grouped(
  edit rng: random.Rng,
  count: Size,
  label_count: Size,
  grain: Grain,
) -> List<Recording> {
  share = [0.3, 0.8, 1.0][rng.below(3)]
  group_count = 1 + rng.below(count)
  recordings(edit rng, count, label_count, grain).map(each => Recording {
    ..each,
    group: if rng.chance(share) { "run {rng.below(group_count)}" } else { none },
  })
}
