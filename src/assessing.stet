// Cross-validates: judges each recording by a tree that was grown without its fold.

import ./dealing { FoldError }
import ./describing
import ./growing
import ./input { Options, TrainError }
import ./recording { Recording }
import ./tree { Fork }
import ./verdict { ClassifyError, Verdict }

pub data Assessment {
  // There's one for each recording, in the order that they were given.
  judgments: List<Judgment>,
  right: Size,
  wrong: Size,
  without_verdict: Size,

  // There's a row for each true label, in byte order.
  table: List<Row>,

  // How many recordings have the most common label, and so would be right by always guessing it.
  baseline: Size,
}

pub Assessment is Shown {
  fn text(self) -> Text { describing.assessment_text(self) }
}

pub fn Assessment.beats_guessing(self) -> Bool { @right > @baseline }

// Of the recordings with this true label, `given[i]` were given the label of the table's row i.
pub data Row { label: Text, given: List<Size>, without_verdict: Size }

// The label is the recording's true one.
pub data Judgment { name: Text, label: Text, fold: Size, outcome: Outcome }

pub type Outcome =
  | verdict(Verdict)
  | not_trained(TrainError)        // Training on the other folds was refused.
  | not_classified(ClassifyError)  // The recording is too short for a question on its path.

// Returns the label of the verdict, if there is one.
pub fn Judgment.given_label(self) -> Str? {
  if @outcome is :verdict(verdict) { verdict.label } else { none }
}

pub fn Judgment.is_right(self) -> Bool { @given_label() == @label }

type Training = grown(Fork) | refused(TrainError)

pub fn assess(recordings: [Recording], options: Options, fold_count: Int) -> Assessment
    fails TrainError | FoldError {
  input.check(recordings, options)
  folds = dealing.deal(recordings, fold_count)
  sum_up(judge_all(recordings, folds, options), recording.labels_of(recordings))
}

fn judge_all(recordings: [Recording], folds: [Size], options: Options) -> List<Judgment> {
  last_fold = folds.max() else panic("there are recordings")

  // One training already uses all cores, so the folds take turns.
  trainings =
    List.filled_by(last_fold + 1, fold => train(outside(recordings, folds, fold), options))
  List.filled_by(recordings.size, at => {
    Recording { name, label, values, .. } = recordings[at]
    Judgment { name, label, fold: folds[at], outcome: trainings[folds[at]].judge(values) }
  })
}

// Returns the recordings of all the other folds, in their given order.
fn outside(recordings: [Recording], folds: [Size], fold: Size) -> List<Recording> {
  var others = List<Recording>()
  for at, each in recordings {
    if folds[at] != fold { others.push(each) }
  }

  others
}

fn train(recordings: [Recording], options: Options) -> Training {
  root = growing.grow(recordings, options) catch reason { return :refused(reason) }
  :grown(root)
}

fn Training.judge(self, values: [F64]) -> Outcome {
  match self {
    :refused(reason) => :not_trained(reason)
    :grown(root) => {
      found = verdict.classify(root, values) catch reason { return :not_classified(reason) }
      :verdict(found)
    }
  }
}

fn sum_up(take judgments: List<Judgment>, labels: [Text]) -> Assessment {
  right = judgments.count(each => each.is_right())
  without_verdict = judgments.count(each => each.given_label() is none)
  wrong = judgments.size - right - without_verdict
  table = labels.map(label => row_of(label, judgments, labels))
  sizes = labels.map(label => judgments.count(each => each.label == label))
  baseline = sizes.max() else panic("there are labels")
  Assessment { judgments, right, wrong, without_verdict, table, baseline }
}

fn row_of(label: Str, judgments: [Judgment], labels: [Text]) -> Row {
  own = judgments.filter(each => each.label == label)
  Row {
    label,
    given: labels.map(given => own.count(each => each.given_label() == given)),
    without_verdict: own.count(each => each.given_label() is none),
  }
}
