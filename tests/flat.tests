// A stretch that's flat, or nearly so, mustn't pass for a match or hide one.

import json
import random
import shapelets { Classifier, Comparison, Fork, Leaf, Options, Question, Recording, Shapelet }
import /src/matching
import /src/verdict as verdicts
import ./cases { one_question, rise_or_fall, spike_finder, trained }
import ./plain

// A smoothed signal that falls to a level. Each value keeps a share of the last one's height.
fn falling(count: Size, height: F64, level: F64, share: F64) -> List<F64> {
  List.filled_by(count, at => level + height * share.powi(at))
}

test "a fault is found where it is, after a signal has faded to zero" {
  verdict = spike_finder(:shape).classify(falling(200, 1.0, 0.0, 0.1) + [0.0, 0.0, 4.0, 0.0])
  expect verdict.label == "faulty"
  expect verdict.steps.map(step => step.start) == [200]
}

test "a signal that only fades to zero isn't called faulty" {
  verdict = spike_finder(:shape).classify(falling(each(150..200), 1.0, 0.0, 0.1))
  expect verdict.label == "good"
}

test "a fault is found where it is, after a signal has settled on a level" {
  settling = falling(100, -F64(each(1..=9)), 21.1, each(0.3, 0.4, 0.5, 0.6))
  verdict = spike_finder(:shape).classify(settling + [21.1, 21.1, 25.1, 23.4])
  expect verdict.label == "faulty"
  expect verdict.steps.map(step => step.start) == [100]
}

test "a signal that only settles on a level isn't called faulty" {
  settling = falling(each(20..60), -F64(each(1..=9)), 21.1, each(0.3, 0.4, 0.5))
  expect spike_finder(:shape).classify(settling).label == "good"
}

// Meters report a value like this while they're overloaded.
const overload = 9.9e37

test "a fault is found where it is, after a run of overloads" {
  verdict = spike_finder(:centered).classify(List.filled(4, overload) + [0.0, 0.0, 4.0, 0.0])
  expect verdict.label == "faulty"
  expect verdict.steps.map(step => step.start) == [4]
}

test "a run of overloads isn't taken for a spike" {
  expect spike_finder(:centered).classify(List.filled(4, overload) + [3.0, 2.0, 1.0]).label
    == "good"
}

// `rise_or_fall`, as it was saved when a flat place was at distance 1 from every shape.
const saved_rise_or_fall =
  `{"root":{"question":{"shapelet":{"source":"a","start":0,"values":[1,2,3,4],`
    + `"comparison":"shape"},"threshold":1.0683732289033216,"gain":1,`
    + `"slack":8.621343592556035e-15},"near":{"leaf":{"label":"good","agreeing":2,"total":2}},`
    + `"far":{"leaf":{"label":"faulty","agreeing":2,"total":2}}}}`

test "a rest isn't taken for a rise, even by a classifier that was saved earlier" {
  classifier = each(rise_or_fall(), json.decode<Classifier>(saved_rise_or_fall))
  expect "{classifier}"
    == one_question("a[0..4] fits within 1.07", "good (2 of 2)", "faulty (2 of 2)")
  expect "{classifier.classify([4.0, 3.0, 2.0, 1.0, 1.0, 1.0, 1.0])}"
    == "faulty (2 of 2)\n  a[0..4] fits best at 2..6, at distance 1.88 (beyond 1.07)"
  expect "{classifier.classify([0.0, 0.0, 0.0, 0.0])}"
    == "faulty (2 of 2)\n  a[0..4] fits best at 0..4, at distance 2.00 (beyond 1.07)"
}

test "a spike among flat recordings is learned as a spike" {
  flat = List.filled(6, 0.0)
  spike: List<F64> = [0.0, 0.0, 4.0, 0.0, 0.0, 0.0]
  classifier = trained("ggff", [flat, flat, spike, spike])
  expect "{classifier}"
    == one_question("c[0..4] fits within 1.00", "faulty (2 of 2)", "good (2 of 2)")
  expect "{classifier.classify(spike + [0.0])}"
    == "faulty (2 of 2)\n  c[0..4] fits best at 0..4, at distance 0 (within 1.00)"
  expect "{classifier.classify(flat + [0.0])}"
    == "good (2 of 2)\n  c[0..4] fits best at 0..4, at distance 2.00 (beyond 1.00)"
}

test "being stuck can itself be learned as the fault" {
  classifier = trained("ggff", [
    [1.0, 2.0, 3.0, 4.0],
    [4.0, 3.0, 2.0, 1.0],
    [5.0, 5.0, 5.0, 5.0],
    [7.0, 7.0, 7.0, 7.0],
  ])

  expect "{classifier}"
    == one_question("c[0..4] fits within 0.500", "faulty (2 of 2)", "good (2 of 2)")
  expect "{classifier.classify([1.0, 2.0, 9.0, 9.0, 9.0, 9.0])}"
    == "faulty (2 of 2)\n  c[0..4] fits best at 2..6, at distance 0 (within 0.500)"
  expect "{classifier.classify([1.0, 3.0, 2.0, 4.0])}"
    == "good (2 of 2)\n  c[0..4] fits best at 0..4, at distance 1.00 (beyond 0.500)"
}

test "a flat stretch can be near a faint shapelet when centered, but not when only shape counts" {
  bump: List<F64> = [0.0, 0.0, 1.0, 0.0]
  climb: List<F64> = [0.0, 3.0, 6.0, 9.0]
  series = [bump, bump, climb, climb]
  flat = List.filled(4, 5.0)
  expect "{trained("ffgg", series, :centered).classify(flat)}"
    == "faulty (2 of 2)\n  a[0..4] fits best at 0..4, at distance 0.433 (within 1.63)"
  expect "{trained("ffgg", series, :shape).classify(flat)}"
    == "good (2 of 2)\n  a[0..4] fits best at 0..4, at distance 2.00 (beyond 0.609)"
}

// Noise on a level of 20. Every other recording is faulty, and has a faint ripple.
fn faint_ripples(edit rng: random.Rng) -> List<Recording> {
  List.filled_by(20, number => Recording {
    name: "r{number}",
    label: if number % 2 == 1 { "faulty" } else { "good" },
    values: List.filled_by(300, at => {
      ripple = if number % 2 == 1 and 100 <= at < 228 { 1.2 * (0.8 * F64(at)).sin() } else { 0.0 }
      20.0 + rng.normal() + ripple
    }),
  })
}

fn ending_stuck(values: [F64]) -> List<F64> { values + List.filled(128, 20.0) }

test "a sensor that gets stuck isn't taken for a faint ripple" {
  set_time_limit(120s)
  var rng = random.new(1)
  classifier = shapelets.train(faint_ripples(edit rng))
  good = List.filled_by(100, _ => noise(edit rng, 300).map(value => 20.0 + value))
  changed = good.count(values => {
    classifier.classify(values).label != classifier.classify(ending_stuck(values)).label
  })

  expect changed <= 5
}

test "a sensor that gets stuck doesn't hide a faint ripple" {
  set_time_limit(120s)
  var rng = random.new(1)
  stuck =
    faint_ripples(edit rng).map(each => Recording { ..each, values: ending_stuck(each.values) })
  expect shapelets.assess(stuck, Options { lengths: [128] }).right >= 18
}

// The ways in which a signal comes to be flat.
type Lull = fading | settling | stuck

fn Lull.values(self, edit rng: random.Rng) -> List<F64> {
  height = [1.0, -1.0][rng.below(2)] * (0.5 + rng.float())
  share = 0.05 + 0.6 * rng.float()
  match self {
    :fading => falling(80, height * 1e-150, 0.0, share)
    :settling => falling(80, height * 1e-6, [21.1, -0.403, 1020.1][rng.below(3)], share)
    :stuck => List.filled(80, height * 10.0.powi(rng.below(140)))
  }
}

fn noise(edit rng: random.Rng, count: Size) -> List<F64> {
  List.filled_by(count, _ => rng.normal())
}

// The stretches that the plain model can be given for this one, which are on a level and in a unit
// where it's accurate. One that all but stands still may also be taken as flat.
fn fair_views(stretch: [F64], comparison: Comparison) -> List<List<F64>> {
  if comparison is :raw { return [stretch] }
  changes = stretch.map(value => value - stretch[0])
  largest = changes.map(change => change.abs()).max() else panic("it has values")
  if comparison is :centered or largest == 0.0 { return [changes] }

  enlarged = changes.map(change => change / largest)
  is_still = largest < 1e-158 + 1e-12 * stretch[0].abs()
  if is_still { [enlarged, List.filled(stretch.size, 0.0)] } else { [enlarged] }
}

test "the place that's reported is at the distance that's reported, give or take little" (
  seed: u32,
  comparison: Comparison,
  lull: Lull,
) {
  var rng = random.new(seed)
  length = 2 + rng.below(20)
  excerpt = if rng.chance(0.7) {
    noise(edit rng, length)
  } else {
    start = rng.below(50)
    lull.values(edit rng)[start..start + length]
  }

  series = lull.values(edit rng) + noise(edit rng, rng.below(2) * 40)
  found = matching.best_match(excerpt, series, comparison)

  // How far the match may be from what the stored values say.
  tolerance = match comparison {
    :shape => if lull is :settling { 0.021 } else { 1e-9 }
    :centered => 1e-9 * max(1.0, found.distance.value)
    :raw => 1e-9 * max(1.0, found.distance.value) + 1e-14 * excerpt[0].abs()
  }

  // A distance is near any threshold that its slack reaches.
  expect found.distance.slack <= tolerance / 2.0

  views = fair_views(series[found.start..found.start + length], comparison)
  expect fair_views(excerpt, comparison).any(pattern => {
    views.any(view => {
      (plain.distances(pattern, view, comparison)[0] - found.distance.value).abs() <= tolerance
    })
  })
}

fn asking(question: Question) -> Fork {
  leaf = Leaf { label: "any", agreeing: 1, total: 1 }
  Fork { question, near: :leaf(leaf), far: :leaf(leaf) }
}

// The hardest cases are places that are almost the shapelet upside down, on a level that gives them
// a large slack, with a threshold just below 2.
test "a flat stretch is never near a shape, and never hides a place that fits it better" (
  seed: u32,
) {
  var rng = random.new(seed)
  level = [0.0, 21.0, 2.01e13][rng.below(3)]
  shape = [-4.0, 4.0] + List.filled_by(rng.below(20), _ => F64(rng.below(9) - 4))
  var paper = List<F64>()
  for _ in 0..1 + rng.below(4) {
    paper.append(match rng.below(4) {
      0 => List.filled_by(shape.size, _ => F64(rng.below(9) - 4))
      1 => shape.map(value => -value + if rng.chance(0.1) { 0.5 } else { 0.0 })
      else => List.filled(shape.size + rng.below(20), 4.0)
    })
  }

  values = shape.map(value => level + value)
  shapelet = Shapelet { source: "a", start: 0, values, comparison: :shape }
  threshold = [2.0 * rng.float(), 1.999, 2.0.nextafter(0.0)][rng.below(3)]
  root = asking(Question { shapelet, threshold, gain: 1.0 })
  step = verdicts.classify(root, paper.map(value => level + value)).steps[0]

  // On the highest level, a place that moves only a little is flat too.
  places = List.filled_by(paper.size - shape.size + 1, start => {
    place = paper[start..start + shape.size]
    if plain.deviation(place) < 5e-14 * level { List.filled(shape.size, 0.0) } else { place }
  })

  least = places.map(place => plain.distances(shape, place, :shape)[0]).min() else panic("it fits")
  expect step.distance.is_near(least, 1e-9 + 1e-16 * level)
  if plain.is_flat(places[step.start]) {
    expect step.distance == 2.0 and not step.is_near
    expect least > 2.0 - 1e-9
  }
}
