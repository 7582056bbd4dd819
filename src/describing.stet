// Puts trees, verdicts and assessments into words.

import unicode { Align }
import ./assessing { Assessment, Judgment, Row }
import ./tree { Fork, Node, Question, Shapelet }
import ./verdict { Step, Verdict }

pub fn tree_text(root: Fork) -> Text {
  var lines = List<Text>()
  add_fork(edit lines, root, "")
  lines.join("\n")
}

fn add_fork(edit lines: List<Text>, fork: Fork, indent: Str) {
  Question { shapelet, threshold, .. } = fork.question
  lines.push("{indent}if {slice_name(shapelet)} fits within {brief(threshold)}")
  add_node(edit lines, fork.near, "{indent}  ")
  lines.push("{indent}else")
  add_node(edit lines, fork.far, "{indent}  ")
}

fn add_node(edit lines: List<Text>, node: Node, indent: Str) {
  match node {
    :leaf(leaf) => lines.push("{indent}{leaf.label} ({leaf.agreeing} of {leaf.total})")
    :fork(fork) => add_fork(edit lines, fork, indent)
  }
}

pub fn verdict_text(verdict: Verdict) -> Text {
  var text = "{verdict.label} ({verdict.agreeing} of {verdict.total})"
  for step in verdict.steps {
    side = if step.is_near { "within" } else { "beyond" }
    text.add("\n  {slice_name(step.question.shapelet)} fits best at {step.start}..{step.end}")
    places = extra_places(step)
    text.add(", at distance {brief(step.distance, places)}")
    text.add(" ({side} {brief(step.question.threshold, places)})")
  }

  text
}

// With this many more, a number has the 17 digits that tell any two floats apart.
const max_extra_places = 15

// A step that's beyond gets as many more decimal places as it takes to look so.
fn extra_places(step: Step) -> Size {
  if step.is_near { return 0 }
  for places in 0..=max_extra_places {
    if brief(step.distance, places).to_float() is some(distance)
        and brief(step.question.threshold, places).to_float() is some(threshold)
        and distance > threshold {
      return places
    }
  }

  // Only a step that a caller built can be beyond a threshold that its distance doesn't exceed.
  0
}

pub fn assessment_text(assessment: Assessment) -> Text {
  Assessment { judgments, right, wrong, without_verdict, table, baseline, extra_count } = assessment
  var text = "{right} of {judgments.size} right, {wrong} wrong, {without_verdict} without a verdict"
  if extra_count > 0 { text.add("\nextra recordings to learn from: {extra_count}") }
  text.add("\nbaseline: always guessing the most common label gets {baseline} right")
  if not assessment.beats_guessing() { text.add("\nwarning: this is no better than guessing") }
  text.add("\n\n{table_text(table)}")

  misses = judgments.filter(each => not each.is_right()).map(judgment_text)
  if not misses.is_empty() { text.add("\n\n" + misses.join("\n")) }
  text
}

fn table_text(table: [Row]) -> Text {
  var rows: List<List<Text>> = [
    ["true label"] + table.map(row => "called {row.label}") + ["no verdict"],
  ]
  for row in table {
    rows.push([row.label] + row.given.map(count => "{count}") + ["{row.without_verdict}"])
  }

  unicode.format_table(rows, [Align.left] + List.filled(table.size + 1, Align.right))
    .trim_suffix("\n")
}

fn judgment_text(judgment: Judgment) -> Text {
  subject = "{judgment.name} ({judgment.label}, fold {judgment.fold})"
  match judgment.outcome {
    :verdict(verdict) => "{subject} was called {verdict}"
    :not_trained(reason) => "{subject} has no verdict\n  its fold's training was refused: {reason}"
    :not_classified(reason) => "{subject} has no verdict\n  {reason}"
  }
}

fn slice_name(shapelet: Shapelet) -> Text {
  "{shapelet.source}[{shapelet.start}..{shapelet.start + shapelet.values.size}]"
}

// Keeps at least three significant digits, since a distance may be in any unit.
fn brief(distance: F64, more_places: Size = 0) -> Text {
  exponent = distance.log10().floor().to_int(-15, 15) else return "{distance}"
  distance.to_fixed(max(2 - exponent, 0) + more_places)
}

test brief {
  0.0         => "0"
  0.000012345 => "0.0000123"
  1.0         => "1.00"
  12345.6     => "12346"
  1e100       => "1e+100"
}
