import random
import /tests/cases { in_groups, points }
import /tests/plain
import /tests/samples

// Deals lettered recordings, whose values don't matter.
fn dealt(labels: Str, groups: Str, fold_count: Int) -> List<Size> {
  deal(in_groups(points(labels, List.filled(labels.size, 0)), groups), fold_count)
}

test "each label is spread over the folds" {
  expect dealt("gggfff", "------", 3) == [0, 1, 2, 0, 1, 2]
  expect dealt("ggffggff", "--------", 2) == [0, 1, 0, 1, 0, 1, 0, 1]
  expect dealt("gfgf", "----", 2) == [0, 1, 1, 0]
}

test "with fewer groups than folds, each group has its own" {
  fold_count = each(4, 5, Int.max_value())
  expect dealt("ggffggff", "ppqqrrss", fold_count) == [0, 0, 1, 1, 2, 2, 3, 3]
  expect dealt("gggf", "----", fold_count) == [0, 1, 2, 3]
}

test "the largest groups go first, each by the label of its first recording" {
  expect dealt("gfggfgffg", "-pqqpq-rr", 3) == [1, 1, 0, 0, 1, 0, 0, 2, 2]
}

test "a recording isn't in the group that happens to have its name" {
  expect dealt("gff", "-aa", 5) == [1, 0, 0]
}

test "an empty text names a group like any other" {
  recordings = ["", "p", ""].map(group => Recording { name: "", label: "", values: [], group })
  expect deal(recordings, 5) == [0, 1, 0]
}

test "there have to be two folds and two groups" {
  too_few = each(1, 0, Int.min_value())
  expect dealt("gggfff", "------", too_few) fails FoldError.too_few_folds(too_few)
  expect dealt("gggfff", "pppppp", 3) fails FoldError.one_group
  expect dealt("gggfff", "ppppp-", 2) == [0, 0, 0, 0, 0, 1]
}

expect "{FoldError.too_few_folds(1)}" == "an assessment needs at least two folds, not 1"
expect "{FoldError.one_group}" == "an assessment needs recordings from at least two groups"

test "dealing agrees with the plain model, and leaves no fold empty" (seed: u32) {
  var rng = random.new(seed)
  recordings = samples.grouped(edit rng, 2 + rng.below(60), 1 + rng.below(4), :coarse)
  fold_count = 2 + rng.below(12)
  groups = plain.groups(recordings)
  if groups.size == 1 {
    expect deal(recordings, fold_count) fails :one_group
    return
  }

  folds = deal(recordings, fold_count)
  expect folds == plain.folds(recordings, fold_count)
  expect Set.of(folds).size == min(fold_count, groups.size)
}
