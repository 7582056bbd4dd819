// Cross-validates: judges each recording by a tree that was grown without its fold.

part assessing_model

import ./dealing { FoldError }
import ./describing
import ./growing
import ./input { Options, TrainError }
import ./recording { Recording }
import ./tree { Fork }
import ./verdict { ClassifyError, Verdict }

pub data Assessment {
  // There's one for each recording, in the order that they were given, and none for an extra.
  judgments: List<Judgment>,
  right: Size,
  wrong: Size,
  without_verdict: Size,

  // There's a row for each true label of a recording or an extra, in byte order.
  table: List<Row>,

  // How many recordings have the most common label, and so would be right by always guessing it.
  baseline: Size,

  // How many extras were given to learn from.
  extra_count: Size = 0,
}

pub Assessment is Shown {
  fn text(self) -> Text { describing.assessment_text(self) }
}

pub fn Assessment.beats_guessing(self) -> Bool { @right > @baseline }

// Of the recordings with this true label, `given[i]` were given the label of the table's row i.
pub data Row { label: Text, given: List<Size>, without_verdict: Size }

// The label is the recording's true one.
pub data Judgment { name: Text, label: Text, fold: Size, outcome: Outcome }

pub type Outcome =
  | verdict(Verdict)
  | not_trained(TrainError)        // Training on the other folds was refused.
  | not_classified(ClassifyError)  // The recording is too short for a question on its path.

// Returns the label of the verdict, if there is one.
pub fn Judgment.given_label(self) -> Str? {
  if @outcome is :verdict(verdict) { verdict.label } else { none }
}

pub fn Judgment.is_right(self) -> Bool { @given_label() == @label }

type Training = grown(Fork) | refused(TrainError)

pub fn assess(
  recordings: [Recording],
  options: Options,
  fold_count: Int,
  extras: [Recording],
) -> Assessment fails TrainError | FoldError {
  claim succeeds
    == (input.is_sound(recordings + extras, options)
      and dealing.can_be_dealt(recordings, fold_count))
  claim if input.check(recordings + extras, options) fails reason {
    fails TrainError(given) and given == reason
  }

  claim if fails TrainError(reason) { reason.is_true_of(recordings + extras, options) }
  claim if fails FoldError(reason) { reason.is_true_of(recordings, fold_count) }
  claim if succeeds {
    result.lists(recordings) and result.extra_count == extras.size
  }

  claim if succeeds { result.folds() == dealing.deal(recordings, fold_count) }
  claim if succeeds { dealing.keeps_groups_whole(result.folds(), recordings) }
  claim if succeeds {
    every at, judgment in result.judgments {
      judgment.outcome.comes_from(
        learned_from(recordings, extras, result.folds(), judgment.fold),
        options,
        recordings[at].values,
      )
    }
  }

  claim if succeeds { result.has_true_totals() }
  claim if succeeds { result.has_true_cells() }
  claim if succeeds { result.has_true_labels(extras) }
  claim if succeeds { result.has_true_baseline() }

  // Joining copies every value, so the joined list isn't kept while the folds train.
  input.check(recordings + extras, options)
  labels = recording.labels_of(recordings + extras)
  folds = dealing.deal(recordings, fold_count)
  sum_up(judge_all(recordings, extras, folds, options), labels, extras.size)
}

fn judge_all(
  recordings: [Recording],
  extras: [Recording],
  folds: [Size],
  options: Options,
) -> List<Judgment> {
  claim result.size == recordings.size
  claim every at, judgment in result {
    judgment.name == recordings[at].name
      and judgment.label == recordings[at].label
      and judgment.fold == folds.get(at)
  }

  claim every at, judgment in result {
    judgment.outcome.comes_from(
      learned_from(recordings, extras, folds, judgment.fold),
      options,
      recordings[at].values,
    )
  }

  claim every judgment in result {
    if judgment.outcome is :verdict(found) {
      any each in recordings + extras { each.label == found.label }
    }
  }

  last_fold = folds.max() else panic("there are recordings")

  // One training already uses all cores, so the folds take turns.
  trainings = List.filled_by(last_fold + 1, fold => {
    train(outside(recordings, folds, fold) + unrelated(extras, recordings, folds, fold), options)
  })

  prove every training in trainings { training.only_gives_labels_of(recordings + extras) }
  List.filled_by(recordings.size, at => {
    Recording { name, label, values, .. } = recordings[at]
    Judgment { name, label, fold: folds[at], outcome: trainings[folds[at]].judge(values) }
  })
}

// Returns the recordings of all the other folds, in their given order.
fn outside(recordings: [Recording], folds: [Size], fold: Size) -> List<Recording> {
  claim identical(result, others(recordings, folds, fold))

  var rest = List<Recording>()
  for at, each in recordings {
    if folds[at] != fold { rest.push(each) }
  }

  rest
}

// Returns the extras that share no group with this fold, in their given order. Learning from the
// rest would let a classifier score well just by knowing the machine that it's judged on.
fn unrelated(
  extras: [Recording],
  recordings: [Recording],
  folds: [Size],
  fold: Size,
) -> List<Recording> {
  claim identical(
    result,
    extras.filter(extra => not shares_a_group(extra, recordings, folds, fold)),
  )

  var groups = Set<Text>()
  for at, each in recordings {
    invariant every name: Text {
      groups.has(name) == any i in 0..at { folds.get(i) == fold and recordings[i].group == name }
    }

    if folds[at] == fold and each.group is some(group) { groups.add(group) }
  }

  extras.filter(extra => not (extra.group is some(group) and groups.has(group)))
}

fn train(recordings: [Recording], options: Options) -> Training {
  claim result.only_gives_labels_of(recordings)

  root = growing.grow(recordings, options) catch reason { return :refused(reason) }
  proof leaves_have_true_labels(root, recordings)
  :grown(root)
}

fn Training.judge(self, values: [F64]) -> Outcome {
  claim if result is :verdict(found) {
    self is :grown(root) and found.label == root.leaf_for(values).label
  }

  match self {
    :refused(reason) => :not_trained(reason)
    :grown(root) => {
      found = verdict.classify(root, values) catch reason { return :not_classified(reason) }
      :verdict(found)
    }
  }
}

fn sum_up(take judgments: List<Judgment>, labels: [Text], extra_count: Size) -> Assessment {
  claim identical(result.judgments, old judgments) and result.extra_count == extra_count
  claim result.table.map(row => row.label) == labels
  claim result.has_true_totals()
  claim result.has_true_cells()
  claim if every each in old judgments { labels.has(each.label) } { result.has_true_baseline() }

  right = judgments.count(each => each.is_right())
  without_verdict = judgments.count(each => each.given_label() is none)
  wrong = judgments.size - right - without_verdict
  table = labels.map(label => row_of(label, judgments, labels))
  baseline = most_with_one_label(judgments, labels)
  Assessment { judgments, right, wrong, without_verdict, table, baseline, extra_count }
}

fn most_with_one_label(judgments: [Judgment], labels: [Text]) -> Size {
  claim any label: Text { judgments.count(each => each.label == label) == result }
  claim if every each in judgments { labels.has(each.label) } {
    every label: Text { judgments.count(each => each.label == label) <= result }
  }

  top = labels.max_by(label => judgments.count(each => each.label == label))
    else panic("there are labels")
  judgments.count(each => each.label == top)
}

fn row_of(label: Str, judgments: [Judgment], labels: [Text]) -> Row {
  claim result.label == label and result.counts(judgments, labels)

  own = judgments.filter(each => each.label == label)
  Row {
    label,
    given: labels.map(given => own.count(each => each.given_label() == given)),
    without_verdict: own.count(each => each.given_label() is none),
  }
}
