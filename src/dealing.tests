import random
import /tests/plain
import /tests/samples

// Each letter is a recording's label or group, and a dash names no group.
fn folds_of(labels: Str, groups: Str, fold_count: Int) -> List<Size> {
  recordings = List.filled_by(labels.size, at => Recording {
    name: "{Char('a' + u8(at))}",
    label: labels[at..at + 1],
    values: [],
    group: if groups[at] == '-' { none } else { groups[at..at + 1] },
  })

  deal(recordings, fold_count)
}

test "each label is spread over the folds" {
  expect folds_of("gggfff", "------", 3) == [0, 1, 2, 0, 1, 2]
  expect folds_of("ggffggff", "--------", 2) == [0, 1, 0, 1, 0, 1, 0, 1]
  expect folds_of("gfgf", "----", 2) == [0, 1, 1, 0]
}

test "with fewer groups than folds, each group has its own" {
  fold_count = each(4, 5, Int.max_value())
  expect folds_of("ggffggff", "ppqqrrss", fold_count) == [0, 0, 1, 1, 2, 2, 3, 3]
  expect folds_of("gggf", "----", fold_count) == [0, 1, 2, 3]
}

test "the largest groups go first, each by the label of its first recording" {
  expect folds_of("gfggfgffg", "-pqqpq-rr", 3) == [1, 1, 0, 0, 1, 0, 0, 2, 2]
}

test "a recording isn't in the group that happens to have its name" {
  expect folds_of("gff", "-aa", 5) == [1, 0, 0]
}

test "an empty text names a group like any other" {
  recordings = ["", "p", ""].map(group => Recording { name: "", label: "", values: [], group })
  expect deal(recordings, 5) == [0, 1, 0]
}

test "there have to be two folds and two groups" {
  too_few = each(1, 0, Int.min_value())
  expect folds_of("gggfff", "------", too_few) fails FoldError.too_few_folds(too_few)
  expect folds_of("gggfff", "pppppp", 3) fails FoldError.one_group
  expect folds_of("gggfff", "ppppp-", 2) == [0, 0, 0, 0, 0, 1]
}

expect "{FoldError.too_few_folds(1)}" == "an assessment needs at least two folds, not 1"
expect "{FoldError.one_group}" == "an assessment needs recordings from at least two groups"

test "dealing agrees with the plain model, and leaves no fold empty" (seed: u32) {
  var rng = random.new(seed)
  recordings = samples.grouped(edit rng, 2 + rng.below(60), 1 + rng.below(4), :coarse)
  fold_count = 2 + rng.below(12)
  groups = plain.groups(recordings)
  if groups.size == 1 {
    expect deal(recordings, fold_count) fails :one_group
    return
  }

  folds = deal(recordings, fold_count)
  expect folds == plain.folds(recordings, fold_count)
  expect Set.of(folds).size == min(fold_count, groups.size)
}
