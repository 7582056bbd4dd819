// What a recording does while nothing is happening mustn't pass for a match, or hide one.

import random
import shapelets { Classifier, Comparison, Options, Recording }
import /src/matching
import ./plain

// Learns that a spike is faulty, and that a climb is good.
fn spike_finder(comparison: Comparison) -> Classifier {
  recordings = [
    Recording { name: "a", label: "faulty", values: [0.0, 0.0, 4.0, 0.0] },
    Recording { name: "b", label: "faulty", values: [0.0, 0.0, 5.0, 0.0] },
    Recording { name: "c", label: "good", values: [0.0, 1.0, 2.0, 3.0] },
    Recording { name: "d", label: "good", values: [0.0, 1.0, 2.0, 4.0] },
  ]

  shapelets.train(recordings, Options { comparison })
}

// A smoothed signal that falls to a level. Each value keeps a share of the last one's height.
fn falling(count: Size, height: F64, level: F64, share: F64) -> List<F64> {
  List.filled_by(count, at => level + height * share.powi(at))
}

test "a fault is found where it is, after a signal has faded to zero" {
  verdict = spike_finder(:shape).classify(falling(200, 1.0, 0.0, 0.1) + [0.0, 0.0, 4.0, 0.0])
  expect verdict.label == "faulty"
  expect verdict.steps.map(step => step.start) == [200]
}

test "a signal that only fades to zero isn't called faulty" {
  verdict = spike_finder(:shape).classify(falling(each(150..200), 1.0, 0.0, 0.1))
  expect verdict.label == "good"
}

test "a fault is found where it is, after a signal has settled on a level" {
  settling = falling(100, -F64(each(1..=9)), 21.1, each(0.3, 0.4, 0.5, 0.6))
  verdict = spike_finder(:shape).classify(settling + [21.1, 21.1, 25.1, 23.4])
  expect verdict.label == "faulty"
  expect verdict.steps.map(step => step.start) == [100]
}

test "a signal that only settles on a level isn't called faulty" {
  settling = falling(each(20..60), -F64(each(1..=9)), 21.1, each(0.3, 0.4, 0.5))
  expect spike_finder(:shape).classify(settling).label == "good"
}

// Meters report a value like this while they're overloaded.
const overload = 9.9e37

test "a fault is found where it is, after a run of overloads" {
  verdict = spike_finder(:centered).classify(List.filled(4, overload) + [0.0, 0.0, 4.0, 0.0])
  expect verdict.label == "faulty"
  expect verdict.steps.map(step => step.start) == [4]
}

test "a run of overloads isn't taken for a spike" {
  expect spike_finder(:centered).classify(List.filled(4, overload) + [3.0, 2.0, 1.0]).label
    == "good"
}

type Idle = fading | settling | stuck

fn Idle.values(self, edit rng: random.Rng) -> List<F64> {
  height = [1.0, -1.0][rng.below(2)] * (0.5 + rng.float())
  share = 0.05 + 0.6 * rng.float()
  match self {
    :fading => falling(80, height * 1e-150, 0.0, share)
    :settling => falling(80, height * 1e-6, [21.1, -0.403, 1020.1][rng.below(3)], share)
    :stuck => List.filled(80, height * 10.0.powi(rng.below(140)))
  }
}

fn noise(edit rng: random.Rng, count: Size) -> List<F64> {
  List.filled_by(count, _ => rng.normal())
}

// The stretches that the plain model can be given for this one, which are on a level and in a unit
// where it's accurate. One that all but stands still may also be taken as flat.
fn fair_views(stretch: [F64], comparison: Comparison) -> List<List<F64>> {
  if comparison is :raw { return [stretch] }
  changes = stretch.map(value => value - stretch[0])
  largest = changes.map(change => change.abs()).max() else panic("it has values")
  if comparison is :centered or largest == 0.0 { return [changes] }

  enlarged = changes.map(change => change / largest)
  is_still = largest < 1e-158 + 1e-12 * stretch[0].abs()
  if is_still { [enlarged, List.filled(stretch.size, 0.0)] } else { [enlarged] }
}

test "the place that's reported is at the distance that's reported, give or take little" (
  seed: u32,
  comparison: Comparison,
  idle: Idle,
) {
  var rng = random.new(seed)
  length = 2 + rng.below(20)
  excerpt = if rng.chance(0.7) {
    noise(edit rng, length)
  } else {
    start = rng.below(50)
    idle.values(edit rng)[start..start + length]
  }

  series = idle.values(edit rng) + noise(edit rng, rng.below(2) * 40)
  found = matching.best_match(excerpt, series, comparison)

  // How far the match may be from what the stored values say.
  tolerance = match comparison {
    :shape => if idle is :settling { 0.021 } else { 1e-9 }
    :centered => 1e-9 * max(1.0, found.distance.value)
    :raw => 1e-9 * max(1.0, found.distance.value) + 1e-14 * excerpt[0].abs()
  }

  // A distance is near any threshold that its slack reaches.
  expect found.distance.slack <= tolerance / 2.0

  views = fair_views(series[found.start..found.start + length], comparison)
  expect fair_views(excerpt, comparison).any(pattern => {
    views.any(view => {
      (plain.distances(pattern, view, comparison)[0] - found.distance.value).abs() <= tolerance
    })
  })
}
