// Finds the short stretches, called shapelets, that best tell labeled recordings apart, and builds
// a small decision tree that points to the matching stretch behind every verdict.

pub module

import json { Json }
import ./src/assessing
import ./src/comparing
import ./src/dealing
import ./src/describing
import ./src/estimate
import ./src/growing
import ./src/input
import ./src/matching
import ./src/recording
import ./src/search
import ./src/tree
import ./src/verdict

pub type Distance = estimate.Distance

pub type Positive = input.Positive

pub type Recording = recording.Recording
pub type Options = input.Options
pub type Comparison = comparing.Comparison
pub type TrainError = input.TrainError

pub type Shapelet = tree.Shapelet
pub type Question = tree.Question
pub type Node = tree.Node
pub type Fork = tree.Fork
pub type Leaf = tree.Leaf

pub type Verdict = verdict.Verdict
pub type Step = verdict.Step
pub type ClassifyError = verdict.ClassifyError

pub type Assessment = assessing.Assessment
pub type Judgment = assessing.Judgment
pub type Outcome = assessing.Outcome
pub type Row = assessing.Row
pub type FoldError = dealing.FoldError

const default_folds = 5

pub type Classifier { pub readonly root: Fork }

pub Classifier is Json

pub Classifier is Shown {
  fn text(self) -> Text { describing.tree_text(@root) }
}

// Learns what tells the recordings' labels apart. The same input always gives the same classifier.
pub fn train(recordings: [Recording], options: Options = Options {}) -> Classifier
    fails TrainError {
  spec contest = search.Contest {
    search: growing.search_for(recordings, options),
    examples: recording.examples_of(recordings),
  }

  claim if succeeds { input.is_sound(recordings, options) }
  claim if fails TrainError(reason) { reason.is_true_of(recordings, options) }
  claim if fails :nothing_separates { contest.has_no_winner() }
  claim if succeeds { growing.has_true_shapelets(result.root, recordings) }
  claim if succeeds {
    growing.asks_winners(result.root, contest, options.max_questions)
  }

  claim if succeeds {
    growing.has_best_splits(result.root, contest.examples, contest.search.splitter)
  }

  claim if succeeds { growing.keeps_equals_together(result.root, contest.examples) }
  claim if succeeds { growing.has_true_leaves(result.root, contest.examples) }
  claim if succeeds { growing.has_true_counts(result.root, recordings) }
  claim if succeeds {
    every each in recordings { result.root.unmet_length(each.values) is none }
  }

  claim if succeeds { result.root.depth() <= options.max_questions }

  Classifier { root: growing.grow(recordings, options) }
}

// Labels a new recording, and says where and how closely it matched each shapelet along the way.
pub fn Classifier.classify(self, values: [F64]) -> Verdict fails ClassifyError {
  claim succeeds == (matching.can_be_measured(values) and @root.unmet_length(values) is none)
  claim if fails ClassifyError(reason) { reason.is_true_of(@root, values) }
  claim if succeeds { result.is_true_of(@root, values) }

  verdict.classify(@root, values)
}

// Says how well training does on recordings that it hasn't seen. It deals them into folds, and
// classifies each fold's own after training on all the others and then the extras, which are never
// judged. A fold's training leaves out any extra that names one of that fold's groups.
pub fn assess(
  recordings: [Recording],
  options: Options = Options {},
  folds: Int = default_folds,
  extras: [Recording] = [],
) -> Assessment fails TrainError | FoldError {
  claim succeeds
    == (input.is_sound(recordings + extras, options) and dealing.can_be_dealt(recordings, folds))
  claim if fails TrainError(reason) { reason.is_true_of(recordings + extras, options) }
  claim if fails TrainError(reason) {
    train(recordings + extras, options) fails same and same == reason
  }

  claim if fails FoldError(reason) { reason.is_true_of(recordings, folds) }
  claim if succeeds {
    result.lists(recordings) and result.extra_count == extras.size
  }

  claim if succeeds { dealing.keeps_groups_whole(result.folds(), recordings) }
  claim if succeeds {
    every at, judgment in result.judgments {
      training = assessing.learned_from(recordings, extras, result.folds(), judgment.fold)
      judgment.outcome.comes_from(training, options, recordings[at].values)
    }
  }

  claim if succeeds { result.has_true_totals() and result.has_true_baseline() }
  claim if succeeds { result.has_true_labels(extras) and result.has_true_cells() }

  assessing.assess(recordings, options, folds, extras)
}

pub data Choice {
  // There's one for each of the options, in order, and `winner` is a position among them.
  assessments: List<Assessment>,
  winner: Size,

  // This was trained on all the recordings and then all the extras, with the winner's options.
  classifier: Classifier,
}

pub type ChoiceError = | no_options

pub ChoiceError is Shown {
  fn text(self) -> Text { "there are no options to choose among" }
}

// Assesses each of the options on the same folds and with the same extras, and trains with those
// that got the most right, or the earliest of several that tie.
pub fn choose(
  recordings: [Recording],
  options: [Options],
  folds: Int = default_folds,
  extras: [Recording] = [],
) -> Choice fails TrainError | FoldError | ChoiceError {
  claim fails ChoiceError == options.is_empty()
  claim if succeeds {
    result.assessments.size == options.size and result.winner < options.size
  }

  claim if succeeds {
    every at, each in options {
      identical(result.assessments[at], assess(recordings, each, folds, extras))
    }
  }

  claim if succeeds {
    winner = result.assessments[result.winner]
    every at, rival in result.assessments {
      rival.folds() == winner.folds()
        and (rival.right < winner.right or (rival.right == winner.right and at >= result.winner))
    }
  }

  claim if succeeds {
    identical(result.classifier, train(recordings + extras, options[result.winner]))
  }

  claim if fails TrainError(reason) {
    any each in options { reason.is_true_of(recordings + extras, each) }
  }

  claim if fails FoldError(reason) { reason.is_true_of(recordings, folds) }

  // Options that lose never get the choice refused, just because nothing separates with them.
  claim if fails TrainError.nothing_separates {
    any best in 0..options.size {
      (train(recordings + extras, options[best]) fails :nothing_separates)
        and every at, rival in options {
          lead = assess(recordings, options[best], folds, extras).right
            - assess(recordings, rival, folds, extras).right
          lead > 0 or (lead == 0 and at >= best)
        }
    }
  }

  assessments = options.map(each => assess(recordings, each, folds, extras))
  winner = assessments.find_max_by(each => each.right) else fail ChoiceError.no_options
  Choice { assessments, winner, classifier: train(recordings + extras, options[winner]) }
}
