// Draws recordings of small whole numbers, which tie often and which the plain model gets right.
// The package is given the same recordings as a sensor would report them, in decimal units and on a
// level, and has to reach the same answers.

import random
import shapelets { Classifier, Comparison, Node, Options, Recording, Shapelet, Verdict }
import ./cases { answers }
import ./plain
import ./samples

// The plain model's errors are well below this, and the real differences here are well above it.
const hair = 1e-8

// A whole number n is reported as (level + n) * 10^exponent.
type Sensor { level: Int, exponent: Int, comparison: Comparison }

fn any_level(edit rng: random.Rng) -> Int { [0, 211, -403, 10_201][rng.below(4)] }

// What the comparison ignores differs from one recording to the next.
fn Sensor.report(self, edit rng: random.Rng, paper: Recording) -> Recording {
  level = if @comparison is :raw { @level } else { any_level(edit rng) }
  size = if @comparison is :shape { 1 + rng.below(7) } else { 1 }
  values = paper.values.map(value => {
    F64.from_decimal(level + size * (value.to_int() else panic("it's whole")), @exponent)
  })

  Recording { ..paper, values }
}

// A training set, as it is on paper and as the sensor reported it.
type Trial { sensor: Sensor, options: Options, papers: List<Recording>, reported: List<Recording> }

fn Trial.new(edit rng: random.Rng, comparison: Comparison) -> Trial {
  exponent = [0, -1, -3, -21, 100][rng.below(5)]
  sensor = Sensor { level: any_level(edit rng), exponent, comparison }
  options = Options { lengths: [2, 4], min_examples: 1 + rng.below(2), comparison }
  papers = samples.recordings(edit rng, 4 + rng.below(8), 2, :coarse)
  Trial { sensor, options, reported: papers.map(paper => sensor.report(edit rng, paper)), papers }
}

// Returns none if there turns out to be nothing to learn.
fn Trial.train(self) -> Classifier? {
  shapelets.train(@reported, @options) catch :too_few_labels | :nothing_separates { return none }
}

fn Trial.excerpt(self, shapelet: Shapelet) -> List<F64> {
  source = @papers.first_where(paper => paper.name == shapelet.source) else panic("no source")
  source.values[shapelet.start..shapelet.start + shapelet.values.size]
}

// Converts a distance to the units on paper.
fn Trial.on_paper(self, distance: F64) -> F64 {
  if @options.comparison is :shape { return distance }
  distance / F64.from_decimal(1, @sensor.exponent)
}

fn Trial.expect_true_steps(self, verdict: Verdict, paper: Recording) {
  for step in verdict.steps {
    distances = plain.distances(@excerpt(step.question.shapelet), paper.values, @options.comparison)
    least = distances.min() else panic("the excerpt fits")
    expect @on_paper(step.distance).is_near(least, hair)
    expect step.start == distances.find_where(distance => distance < least + hair)
    expect step.is_near == (least <= @on_paper(step.question.threshold) + hair)
  }
}

test "every step of a verdict is true on paper" (seed: u32, comparison: Comparison) {
  var rng = random.new(seed)
  trial = Trial(edit rng, comparison)
  classifier = trial.train() else return
  verdicts = trial.reported.map(recording => classifier.classify(recording.values))
  for at, verdict in verdicts {
    trial.expect_true_steps(verdict, trial.papers[at])
    expect verdict.total == verdicts.count(other => answers(other) == answers(verdict))
  }

  for unseen in samples.recordings(edit rng, 20, 3, :coarse) {
    reported = trial.sensor.report(edit rng, unseen)
    trial.expect_true_steps(classifier.classify(reported.values), unseen)
  }
}

// The papers are the recordings that reach the node.
fn Trial.expect_best_questions(self, node: Node, papers: [Recording], depth: Int) {
  best = if depth < @options.max_questions {
    plain.best_choice(papers, @options, hair)
  } else {
    none
  }

  expect (node is :leaf(_)) == (best is none)
  :fork(fork) = node else return
  choice = best else return

  shapelet = fork.question.shapelet
  expect (shapelet.source, shapelet.start, shapelet.values.size)
    == (choice.source, choice.start, choice.length)
  expect @on_paper(fork.question.threshold).is_near(choice.threshold, hair)

  var near = List<Recording>(), far = List<Recording>()
  for at, measured in plain.measure(@excerpt(shapelet), papers, @options.comparison) {
    if measured.distance < choice.threshold { near.push(papers[at]) } else { far.push(papers[at]) }
  }

  @expect_best_questions(fork.near, near, depth + 1)
  @expect_best_questions(fork.far, far, depth + 1)
}

test "every question is the first of the best on paper" (seed: u32, comparison: Comparison) {
  var rng = random.new(seed)
  trial = Trial(edit rng, comparison)
  if trial.train() is some(classifier) {
    trial.expect_best_questions(:fork(classifier.root), trial.papers, 0)
  } else {
    expect plain.best_choice(trial.papers, trial.options, hair) is none
  }
}
