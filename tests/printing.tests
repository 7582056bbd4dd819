// How classifiers, verdicts and their refusals print. A step's line mustn't contradict itself.

import random
import shapelets { ClassifyError, Question, Shapelet, Step, Verdict }
import ./cases { lettered, raw, spike_or_dip }

test "a classifier and its verdicts can be printed" {
  expect "{spike_or_dip()}" == """
    if a[0..2] fits within 2.00
      spike (5 of 5)
    else
      if b[0..3] fits within 1.00
        dip (2 of 3)
      else
        good (4 of 4)
    """

  expect "{spike_or_dip().classify([0.0, 0.0, -4.5, -3.5, -4.5, 0.0])}" == """
    dip (2 of 3)
      a[0..2] fits best at 0..2, at distance 6.36 (beyond 2.00)
      b[0..3] fits best at 2..5, at distance 0.500 (within 1.00)
    """
}

expect "{ClassifyError.bad_value(2)}" == "value 2 isn't a number within ±1e+140"
expect "{ClassifyError.too_short(3)}" == "the recording is too short for a shapelet of 3 values"

// How a value's distance from a good 0 prints, when the other training recording is this fault.
fn evidence(fault: F64, value: F64) -> Text {
  classifier = shapelets.train(lettered("gf", [[0.0], [fault]]), raw())
  "{classifier.classify([value])}".cut_text(", at distance ").1 else panic("it has a step")
}

test evidence {
  2.0, 1.001     => "1.001 (beyond 1.000)"
  2.0, 1.00004   => "1.00004 (beyond 1.00000)"
  2.0, 1.02      => "1.02 (beyond 1.00)"
  2.0, 1.0       => "1.00 (within 1.00)"
  2001.2, 1000.7 => "1000.7 (beyond 1000.6)"
  1.9992, 1.0004 => "1.000 (beyond 0.9996)"
}

// Returns the distance and the threshold, as a verdict with such a step prints them.
fn printed(distance: F64, threshold: F64, is_near: Bool) -> (Text, Text) {
  shapelet = Shapelet { source: "a", start: 0, values: [0.0], comparison: :raw }
  question = Question { shapelet, threshold, gain: 1.0 }
  steps: List<Step> = [Step { question, start: 0, end: 1, distance, is_near }]
  text = "{Verdict { label: "any", agreeing: 1, total: 1, steps }}"
  [.., first, _, second] = text.words().list() else panic("it has a step")
  (first, second.trim_suffix(")"))
}

fn number(text: Str) -> F64 { text.to_float() else panic("it's a number") }

test "a step that's beyond prints a larger distance, and no other line gains digits" (seed: u32) {
  var rng = random.new(seed)

  // Printing changes its form at a power of ten, so half of these are close to one.
  nudge = 0.1.powi(rng.below(18)) * rng.float()
  digits = if rng.chance(0.5) { 1.0 - nudge } else { rng.float() }
  threshold = digits * F64.from_decimal(1, rng.between(-20, 20))
  distance = (threshold * (1.0 + 0.1.powi(rng.below(18)))).nextafter(F64.infinity())

  beyond = printed(distance, threshold, false)
  expect number(beyond.0) > number(beyond.1)
  expect number(beyond.0).is_near(distance, 0.006 * distance)
  expect number(beyond.1).is_near(threshold, 0.006 * threshold)

  within = printed(distance, threshold, true)
  if number(within.0) > number(within.1) { expect beyond == within }
}

// A caller can build a step that no verdict has.
expect printed(1.0, each(1.0, 1.001), false) == ("1.00", "1.00")
