// Follows the tree for a new recording, and keeps the evidence for each turn.

import ./describing
import ./matching { Distance, Match, is_measurable, max_magnitude }
import ./tree { Fork, Question }

pub data Verdict {
  label: Text,

  // Of the `total` training recordings that gave the same answers, `agreeing` had this label.
  agreeing: Size,
  total: Size,

  // The questions that were asked, in order. There's always at least one.
  steps: List<Step>,
}

pub Verdict is Shown {
  fn text(self) -> Text { describing.verdict_text(self) }
}

// The question's shapelet fits best at `start..end` of the new recording. It's near if the distance
// there is at most the question's threshold.
pub data Step { question: Question, start: Size, end: Size, distance: Distance, is_near: Bool }

pub type ClassifyError = bad_value(at: Size) | too_short(needed: Size)

pub ClassifyError is Shown {
  fn text(self) -> Text {
    match self {
      :bad_value(at) => "value {at} isn't a number within ±{max_magnitude}"
      :too_short(needed) => "the recording is too short for a shapelet of {needed} values"
    }
  }
}

pub fn classify(root: Fork, values: [F64]) -> Verdict fails ClassifyError {
  if values.find_where(value => not is_measurable(value)) is some(at) { fail :bad_value(at) }
  follow(root, values, [])
}

fn follow(fork: Fork, values: [F64], take steps: List<Step>) -> Verdict fails ClassifyError {
  step = ask(fork.question, values)
  next = if step.is_near { fork.near } else { fork.far }
  steps.push(step)
  match next {
    :leaf(leaf) => Verdict { label: leaf.label, agreeing: leaf.agreeing, total: leaf.total, steps }
    :fork(inner) => follow(inner, values, steps)
  }
}

fn ask(question: Question, values: [F64]) -> Step fails ClassifyError {
  length = question.shapelet.values.size
  Match { start, distance } = question.shapelet.best_match(values) else fail :too_short(length)
  Step { question, start, end: start + length, distance, is_near: question.is_near(distance) }
}
