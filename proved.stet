// Rules that take more than one call to state. The first two join training to classifying, and the
// rest say what an assessment learns from, what it judges, and how it deals its folds.

import ./shapelets { Options, Recording }
import ./src/assessing
import ./src/dealing
import ./src/growing

// Classifies a training recording, and returns whether that gave a verdict.
pub fn gets_a_verdict(recordings: [Recording], options: Options, at: Size) -> Bool {
  claim if succeeds { result }

  classifier = shapelets.train(recordings, options)
  _ = classifier.classify(recordings[at].values) catch _ { return false }
  true
}

// A verdict is about the training recordings that give the same answers, so each of those reaches
// the leaf that counted it.
pub proof fn verdicts_count_those_alike(
  recordings: [Recording],
  options: Options,
  values: List<F64>,
) {
  claim if shapelets.train(recordings, options) returns classifier
      and classifier.classify(values) returns verdict {
    answers = verdict.steps.map(step => step.is_near)
    alike = recordings.filter(each => classifier.root.answers(each.values) == answers)
    verdict.total == alike.size
      and verdict.agreeing == alike.count(each => each.label == verdict.label)
      and verdict.steps.size <= options.max_questions
  } by {
    if shapelets.train(recordings, options) returns trained {
      spec same =
        recordings.filter(each => trained.root.answers(each.values) == trained.root.answers(values))
      prove growing.is_summary(trained.root.leaf_for(values), same.map(each => each.label))
      prove trained.root.leaf_for(values).total == same.size
      prove trained.root.leaf_for(values).agreeing
        == same.count(each => each.label == trained.root.leaf_for(values).label)
    }
  }
}

// An assessment says of a recording just what training on the other folds and the extras, and then
// classifying, do. That training has neither the recording nor any other of its group.
pub proof fn judges_only_the_unseen(
  recordings: [Recording],
  options: Options,
  folds: Int,
  extras: [Recording],
  at: Size,
) {
  require at < recordings.size

  spec own = recordings[at]

  claim if shapelets.assess(recordings, options, folds, extras) returns found {
    outcome = found.judgments[at].outcome
    training = assessing.learned_from(recordings, extras, found.folds(), found.judgments[at].fold)
    (if shapelets.train(training, options) fails reason { outcome == :not_trained(reason) })
      and if shapelets.train(training, options) returns classifier {
        (if classifier.classify(own.values) fails reason { outcome == :not_classified(reason) })
          and if classifier.classify(own.values) returns verdict {
            identical(outcome, :verdict(verdict))
          }
      }
  }

  claim if shapelets.assess(recordings, options, folds, extras) returns found {
    every seen in assessing.learned_from(
      recordings,
      extras,
      found.folds(),
      found.judgments[at].fold,
    ) {
      seen.name != own.name and (own.group is none or seen.group != own.group)
    }
  }
}

// No judgment is of an extra. The totals, the table's cells and the baseline only count judgments.
pub proof fn never_judges_an_extra(
  recordings: [Recording],
  options: Options,
  folds: Int,
  extras: [Recording],
) {
  claim if shapelets.assess(recordings, options, folds, extras) returns found {
    found.right + found.wrong + found.without_verdict == recordings.size
      and every judgment in found.judgments {
        every extra in extras { judgment.name != extra.name }
      }
  }
}

// The extras never change which fold a recording is in.
pub proof fn deals_without_the_extras(
  recordings: [Recording],
  options: Options,
  folds: Int,
  extras: [Recording],
) {
  claim if shapelets.assess(recordings, options, folds, extras) returns found {
    found.folds() == dealing.deal(recordings, folds)
  }
}
