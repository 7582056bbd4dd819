// Deals recordings into folds, keeping each group whole and spreading each label evenly.

import ./recording { Recording }

pub type FoldError = too_few_folds(asked: Int) | one_group

pub FoldError is Shown {
  fn text(self) -> Text {
    match self {
      :too_few_folds(asked) => "an assessment needs at least two folds, not {asked}"
      :one_group => "an assessment needs recordings from at least two groups"
    }
  }
}

type Group = named(Text) | alone(position: Size)

// What a fold has been dealt so far.
type Fold { size: Size = 0, label_counts: Map<Text, Int> = Map() }

// Returns each recording's fold. If there are fewer groups than folds, each group gets its own.
pub fn deal(recordings: [Recording], fold_count: Int) -> List<Size> fails FoldError {
  claim succeeds == can_be_dealt(recordings, fold_count)
  claim if fails FoldError(reason) { reason.is_true_of(recordings, fold_count) }
  claim if succeeds { keeps_groups_whole(result, recordings) }
  claim if succeeds {
    every fold in result { fold < fold_count }
  }

  if fold_count < 2 { fail :too_few_folds(fold_count) }

  groups = List.filled_by(recordings.size, at => group_of(recordings[at], at))
  var labels_by_group = Map<Group, List<Text>>()
  for at, group in groups {
    labels_by_group.get_or_insert(group, []).push(recordings[at].label)
  }

  if labels_by_group.size < 2 { fail :one_group }

  var folds = List.filled(min(fold_count, labels_by_group.size), Fold {})
  var fold_by_group = Map<Group, Size>()
  for entry in labels_by_group.entry_list().sorted_by(entry => -entry.value.size) {
    number = emptiest(folds, entry.value[0])
    folds[number].add(entry.value)
    fold_by_group[entry.key] = number
  }

  groups.map(group => fold_by_group.get(group) else panic("every group was dealt"))
}

fn group_of(recording: Recording, position: Size) -> Group {
  if recording.group is some(name) { :named(name) } else { :alone(position) }
}

// Returns the fold with the fewest of this label, then the fewest in all, then the lowest number.
fn emptiest(folds: [Fold], label: Str) -> Size {
  folds.find_min_by(fold => (fold.label_counts.get(label) else 0, fold.size))
    else panic("there are folds")
}

fn Fold.add(edit self, labels: [Text]) {
  @size += labels.size
  for label in labels { @label_counts.increment(label) }
}

pub spec fn can_be_dealt(recordings: [Recording], fold_count: Int) -> Bool {
  fold_count >= 2 and not is_one_group(recordings)
}

pub spec fn FoldError.is_true_of(self, recordings: [Recording], fold_count: Int) -> Bool {
  match self {
    :too_few_folds(asked) => asked == fold_count and fold_count < 2
    :one_group => is_one_group(recordings)
  }
}

spec fn is_one_group(recordings: [Recording]) -> Bool {
  every at in 0..recordings.size { are_together(recordings, 0, at) }
}

// Each recording has a fold, which the rest of its group shares.
pub spec fn keeps_groups_whole(folds: [Size], recordings: [Recording]) -> Bool {
  folds.size == recordings.size and every i in 0..recordings.size {
    every j in 0..recordings.size {
      if are_together(recordings, i, j) { folds[i] == folds[j] }
    }
  }
}

spec fn are_together(recordings: [Recording], i: Int, j: Int) -> Bool {
  i == j or (recordings.get(i)?.group is some(name) and recordings.get(j)?.group == name)
}
