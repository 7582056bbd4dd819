// Learns what a pump's pressure looks like when its valve knocks or its seal leaks, and then points
// to the evidence in three new recordings. Last, it says how well it does on those it hasn't seen.

import random
import shapelets { Options, Recording }

type Condition = good | knock | leak

const recording_size = 72
const knock = [2.0, -2.0, 1.5, -1.5, 1.0, -1.0, 0.5, -0.5]
const leak = [-0.7, -1.4, -2.0, -2.0, -2.0, -2.0, -1.4, -0.7]

fn main() {
  var rng = random.new(7)
  recordings = List.filled_by(30, number => {
    condition = Condition.all[number % 3]
    Recording {
      name: "pump-{number}",
      label: condition.name,
      values: pressure(edit rng, condition),
    }
  })

  options = Options { lengths: [8, 12], comparison: :centered }
  classifier = shapelets.train(recordings, options)
  Console.print("{classifier}")

  for condition in Condition.all {
    values = pressure(edit rng, condition)
    verdict = classifier.classify(values)
    Console.print("\n{verdict}\n  {sparkline(values)}")
    for step in verdict.steps {
      if step.is_near {
        Console.print(" ".repeat(2 + step.start) + "^".repeat(step.end - step.start))
      }
    }
  }

  Console.print("\n{shapelets.assess(recordings, options)}")
}

// Makes up a slow, noisy wave, with the condition's mark somewhere in it.
fn pressure(edit rng: random.Rng, condition: Condition) -> List<F64> {
  phase = 6.0 * rng.float()
  var values =
    List.filled_by(recording_size, at => (F64(at) / 6.0 + phase).sin() + 0.1 * rng.normal())
  mark = match condition {
    :good => return values
    :knock => knock
    :leak => leak
  }

  start = rng.between(8, 56)
  for at, change in mark { values[start + at] += change }
  values
}

// Draws values from -3 to 3 as bars.
fn sparkline(values: [F64]) -> Text {
  bars = ["▁", "▂", "▃", "▄", "▅", "▆", "▇", "█"]
  values.map(value => bars[((value + 3.0) / 6.0 * 8.0).to_int_clamped(0, 7)]).join("")
}
