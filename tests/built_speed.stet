// Times trainings in pairs that should take about as long as each other. test/speed.sh runs this.

import random
import shapelets { Classifier, Comparison, Options, Recording }
import unix { Process }

type Job { recordings: List<Recording>, options: Options }

// Unlike the time on a clock, this hardly changes with other work on the machine.
fn processor_time() -> Int {
  :ok(user, system, _) = Process.resource_usage() else panic("the system keeps the time")
  user + system
}

fn Job.timed(self) -> (Classifier, Int) {
  started = processor_time()
  classifier = shapelets.train(@recordings, @options)
  (classifier, processor_time() - started)
}

// The job learns the same as the easy one, and in one of a few tries it takes little enough longer.
fn keeps_up(title: Str, job: Job, easy: Job, max_ratio: F64) -> Bool {
  for _ in 0..3 {
    (expected, easy_time) = easy.timed()
    (classifier, time) = job.timed()
    if "{classifier}" != "{expected}" {
      Log.line("{title}: it learned {classifier}, and not {expected}")
      return false
    }

    ratio = F64(time) / F64(easy_time)
    Log.line("{title}: {ratio.to_fixed(1)} times as long")
    if ratio <= max_ratio { return true }
  }

  false
}

fn numbered(number: Int, take values: List<F64>) -> Recording {
  Recording { name: "r{number}", label: if number % 2 == 1 { "faulty" } else { "good" }, values }
}

// A smoothed wave that goes quiet after 50 values. Every other one has a knock.
fn fading(number: Int, size: Size) -> List<F64> {
  var values = List<F64>(), smoothed = 0.0
  for at in 0..size {
    knock = if number % 2 == 1 and at == 20 + number % 7 { 2.0 } else { 0.0 }
    wave = if at < 50 { (F64(at) / 3.0 + F64(number)).sin() + knock } else { 0.0 }
    smoothed = 0.6 * smoothed + 0.4 * wave
    values.push(smoothed)
  }

  values
}

fn fading_keeps_up(title: Str, recordings: [Recording], options: Options, max_ratio: F64) -> Bool {
  zeroed = recordings.map(each => Recording {
    ..each,
    values: each.values.map(value => if value.abs() < 1e-100 { 0.0 } else { value }),
  })

  keeps_up(title, Job { recordings, options }, Job { recordings: zeroed, options }, max_ratio)
}

fn fading_to_zero_is_quick() -> Bool {
  recordings = List.filled_by(20, number => numbered(number, fading(number, 3000)))
  options = Options { lengths: [16, 32], comparison: :raw }
  fading_keeps_up("fading to zero", recordings, options, 3.0)
    and "{shapelets.train(recordings, options)}"
      == "if r16[5..37] fits within 0.114\n  good (10 of 10)\nelse\n  faulty (10 of 10)"
}

// The signal fades slowly at one size, so that nearly all the work is there. With a long stride,
// most of that work is to prepare the recordings.
fn lingering_is_quick(exponent: Int, comparison: Comparison, stride: Size) -> Bool {
  height = F64.from_decimal(1, exponent)
  tail = List.filled_by(if stride == 1 { 400 } else { 8000 }, at => height * 0.9999.powi(at))
  recordings = List.filled_by(10, number => numbered(number, fading(number, 50) + tail))
  options = Options { lengths: [32], stride, comparison }

  // The slowest of these take almost three times as long, and about four without AVX-512.
  max_ratio = if Chip.vector_width() is :bytes64 { 3.5 } else { 5.0 }
  fading_keeps_up("{comparison} at 1e{exponent}, stride {stride}", recordings, options, max_ratio)
}

// Two labels are swapped, so each side of the first question is mixed, but too small to split.
fn large_minimum_is_quick() -> Bool {
  var rng = random.new(1)
  var recordings = List.filled_by(200, number => {
    var values = List.filled_by(500, at => (F64(at) / 20.0).sin() + 0.2 * rng.normal())
    start = rng.below(500 - 32)
    if number % 2 == 1 {
      for at in 0..32 { values[start + at] += 1.5 * (0.8 * F64(at)).sin() }
    }

    numbered(number, values)
  })

  (recordings[0].label, recordings[1].label) = ("faulty", "good")
  options = Options { lengths: [32], min_examples: 60 }
  one_question = Job { recordings, options: Options { ..options, max_questions: 1 } }
  keeps_up("a large minimum", Job { recordings, options }, one_question, 1.5)
}

fn main() -> u8 {
  var results: List<Bool> = [fading_to_zero_is_quick(), large_minimum_is_quick()]

  // These lie around where values, their squares and their differences' squares grow too small.
  for exponent in [-120, -140, -150, -155, -160, -165, -170, -190, -210, -295, -305, -315] {
    for comparison in Comparison.all {
      for stride in [1, 10_000] {
        results.push(lingering_is_quick(exponent, comparison, stride))
      }
    }
  }

  if results.has(false) { 1 } else { 0 }
}
