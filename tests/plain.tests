// A slow and obvious model, written from SPEC.md and NOTES.md. It calls none of the package's code.

import /src/comparing { Comparison }
import /src/input { Options }
import /src/recording { Recording }

pub data Labeled { distance: F64, label: Text }

// The information that a threshold gains, in bits.
pub fn gain(examples: [Labeled], threshold: F64) -> F64 {
  near = examples.filter(example => example.distance <= threshold)
  far = examples.filter(example => example.distance > threshold)
  remaining = F64(near.size) * entropy(near) + F64(far.size) * entropy(far)
  entropy(examples) - remaining / F64(examples.size)
}

// The most that any allowed threshold gains, or none if none is allowed.
pub fn best_gain(examples: [Labeled], min_examples: Int) -> F64? {
  examples
    .filter(example => is_allowed(examples, example.distance, min_examples))
    .map(example => gain(examples, example.distance))
    .max()
}

pub fn is_allowed(examples: [Labeled], threshold: F64, min_examples: Int) -> Bool {
  examples.count(example => example.distance <= threshold) >= min_examples
    and examples.count(example => example.distance > threshold) >= min_examples
}

fn entropy(examples: [Labeled]) -> F64 {
  var bits = 0.0
  for label in Set.of(examples.map(example => example.label)) {
    share = F64(examples.count(example => example.label == label)) / F64(examples.size)
    bits -= share * share.log2()
  }

  bits
}

// The distance from an excerpt to each place in a series.
pub fn distances(excerpt: [F64], series: [F64], comparison: Comparison) -> List<F64> {
  pattern = normalized(excerpt, comparison)
  List.filled_by(series.size - excerpt.size + 1, start => {
    place = series[start..start + excerpt.size]
    if comparison is :shape and is_flat(place) and not is_flat(excerpt) { return 2.0 }
    window = normalized(place, comparison)
    mean(List.filled_by(window.size, at => (window[at] - pattern[at]).powi(2))).sqrt()
  })
}

pub fn is_flat(stretch: [F64]) -> Bool { stretch.all(value => value == stretch[0]) }

// How far an excerpt is from its best place in each recording. The distances are rounded, so that
// those which are equal in theory can't be split here.
pub fn measure(excerpt: [F64], recordings: [Recording], comparison: Comparison) -> List<Labeled> {
  recordings.map(recording => {
    least = distances(excerpt, recording.values, comparison).min() else panic("the excerpt fits")
    Labeled { distance: least.round_to(9), label: recording.label }
  })
}

pub data Choice { source: Text, start: Size, length: Size, threshold: F64, gain: F64, gap: F64 }

// The question with the highest gain and then the widest gap, or none if no question gains
// anything. Of those that are within a hair of it, this is the first by length, recording, start
// and threshold.
pub fn best_choice(recordings: [Recording], options: Options, hair: F64) -> Choice? {
  var choices = all_choices(recordings, options).filter(choice => choice.gain > hair)
  highest = try choices.map(choice => choice.gain).max()
  choices.retain(choice => choice.gain > highest - hair)
  widest = try choices.map(choice => choice.gap).max()
  choices.first_where(choice => choice.gap > widest - hair)
}

fn all_choices(recordings: [Recording], options: Options) -> List<Choice> {
  var choices = List<Choice>()
  for length in options.lengths {
    for Recording { name: source, values, .. } in recordings {
      for start in 0..=values.size - length by options.stride {
        examples = measure(values[start..start + length], recordings, options.comparison)
        sorted = examples.map(example => example.distance).sorted()
        for at in 1..sorted.size {
          gap = sorted[at] - sorted[at - 1]
          threshold = sorted[at] - gap / 2.0
          if gap == 0.0 or not is_allowed(examples, threshold, options.min_examples) { continue }
          choices.push(Choice {
            source,
            start,
            length,
            threshold,
            gain: gain(examples, threshold),
            gap,
          })
        }
      }
    }
  }

  choices
}

fn normalized(values: [F64], comparison: Comparison) -> List<F64> {
  centered = values.map(value => value - mean(values))
  size = deviation(values)
  match comparison {
    :raw => values
    :centered => centered
    :shape => centered.map(value => if size == 0.0 { 0.0 } else { value / size })
  }
}

pub fn deviation(values: [F64]) -> F64 {
  center = mean(values)
  mean(values.map(value => (value - center) * (value - center))).sqrt()
}

fn mean(values: [F64]) -> F64 { values.sum() / F64(values.size) }

// The positions of each group's recordings, in order of first appearance.
pub fn groups(recordings: [Recording]) -> List<List<Size>> {
  var found = List<List<Size>>()
  for at, each in recordings {
    known = found.find_where(group => {
      each.group is not none and recordings[group[0]].group == each.group
    })

    if known is some(number) { found[number].push(at) } else { found.push([at]) }
  }

  found
}

// Each recording's fold.
pub fn folds(recordings: [Recording], most_folds: Int) -> List<Size> {
  waiting = groups(recordings)
  var dealt = List.filled(min(most_folds, waiting.size), List<Size>())
  for size in reverse 1..=recordings.size {
    for group in waiting.filter(group => group.size == size) {
      label = recordings[group[0]].label
      loads = dealt.map(fold => (fold.count(at => recordings[at].label == label), fold.size))
      var best = 0
      for number, load in loads {
        if load < loads[best] { best = number }
      }

      dealt[best].extend(group)
    }
  }

  List.filled_by(recordings.size, at => {
    dealt.find_where(fold => fold.has(at)) else panic("every recording was dealt")
  })
}
