// Follows the tree for a new recording, and keeps the evidence for each turn.

import ./describing
import ./estimate { Distance }
import ./matching { Match, can_be_measured, is_first_bad_value, is_measurable, max_magnitude }
import ./tree { Fork, Leaf, Question }

pub data Verdict {
  label: Text,

  // Of the `total` training recordings that gave the same answers, `agreeing` had this label.
  agreeing: Size,
  total: Size,

  // The questions that were asked, in order. There's always at least one.
  steps: List<Step>,
}

pub Verdict is Shown {
  fn text(self) -> Text { describing.verdict_text(self) }
}

// The question's shapelet fits best at `start..end` of the new recording. It's near if the distance
// there is below the question's threshold, or counts as equal to it.
pub data Step { question: Question, start: Size, end: Size, distance: Distance, is_near: Bool }

pub type ClassifyError = bad_value(at: Size) | too_short(needed: Size)

pub ClassifyError is Shown {
  fn text(self) -> Text {
    match self {
      :bad_value(at) => "value {at} isn't a number within ±{max_magnitude}"
      :too_short(needed) => "the recording is too short for a shapelet of {needed} values"
    }
  }
}

pub fn classify(root: Fork, values: [F64]) -> Verdict fails ClassifyError {
  claim if succeeds { result.is_true_of(root, values) }
  claim succeeds == (can_be_measured(values) and root.unmet_length(values) is none)
  claim if fails ClassifyError(reason) { reason.is_true_of(root, values) }

  if values.find_where(value => not is_measurable(value)) is some(at) { fail :bad_value(at) }
  follow(root, values)
}

fn follow(fork: Fork, values: [F64]) -> Verdict fails ClassifyError {
  claim if succeeds { leads_to(result.label, result.steps, fork, values) }
  claim if succeeds {
    result.steps.map(step => step.is_near) == fork.answers(values)
  }

  claim if succeeds { result.reports(fork.leaf_for(values)) }
  claim succeeds == (fork.unmet_length(values) is none)
  claim if fails ClassifyError(reason) {
    reason is :too_short(needed) and fork.unmet_length(values) == needed
  }

  step = ask(fork.question, values)
  next = if step.is_near { fork.near } else { fork.far }
  var verdict = match next {
    :leaf(Leaf { label, agreeing, total }) => Verdict { label, agreeing, total, steps: [] }
    :fork(inner) => follow(inner, values)
  }

  verdict.steps.insert(0, step)
  verdict
}

fn ask(question: Question, values: [F64]) -> Step fails ClassifyError {
  claim if succeeds { is_true_answer(result, question, values) }
  claim succeeds == (question.shapelet.values.size <= values.size)
  claim if fails ClassifyError(reason) { reason == :too_short(question.shapelet.values.size) }

  length = question.shapelet.values.size
  Match { start, distance } = question.shapelet.best_match(values) else fail :too_short(length)
  spec pairing = question.shapelet.paired_with(values)
  proof if pairing.pairs_shape_with_flat(start) {
    matching.flat_is_a_last_resort(pairing, start, distance)
  }

  is_near = question.is_near(distance)
  Step { question, start, end: start + length, distance: distance.value, is_near }
}

pub spec fn Verdict.is_true_of(self, root: Fork, values: [F64]) -> Bool {
  leads_to(@label, @steps, root, values)
    and @steps.map(step => step.is_near) == root.answers(values)
    and @reports(root.leaf_for(values))
}

spec fn Verdict.reports(self, leaf: Leaf) -> Bool {
  @label == leaf.label and @agreeing == leaf.agreeing and @total == leaf.total
}

// The steps are the true answers to the questions on a path from the fork to a leaf with the label.
spec fn leads_to(label: Str, steps: [Step], fork: Fork, values: [F64]) -> Bool {
  decreases steps.size

  step = steps.first() else return false
  next = if step.is_near { fork.near } else { fork.far }
  is_true_answer(step, fork.question, values) and match next {
    :leaf(leaf) => steps.size == 1 and label == leaf.label
    :fork(inner) => leads_to(label, steps[1..], inner, values)
  }
}

spec fn is_true_answer(step: Step, question: Question, values: [F64]) -> Bool {
  pairing = question.shapelet.paired_with(values)
  distance = pairing.distance()
  identical(step.question, question)
    and pairing.is_best_match(step.start, distance)
    and step.distance == distance.value
    and step.end - step.start == question.shapelet.values.size
    and step.is_near == (step.distance - distance.slack <= question.threshold + question.slack)
    // A flat stretch is never near a shape, and never hides a place that fits it better.
    and if pairing.pairs_shape_with_flat(step.start) {
      step.distance == 2.0 and not step.is_near and pairing.fits_nowhere()
    }
}

pub spec fn ClassifyError.is_true_of(self, root: Fork, values: [F64]) -> Bool {
  match self {
    :bad_value(at) => is_first_bad_value(values, at)
    :too_short(needed) => root.unmet_length(values) == needed
  }
}
