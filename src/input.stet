// What a caller gives to training, and the reasons why it may be refused.

import ./comparing { Comparison }
import ./matching { can_be_measured, is_first_bad_value, is_measurable, max_magnitude }
import ./recording { Recording }

pub type Positive = Size where it >= 1

pub data Options {
  // The lengths of the excerpts to try. If none are given, they are 4, 8, 16 and so on, up to half
  // of the shortest recording.
  lengths: List<Positive> = [],

  // Only the excerpts that start at a multiple of this are tried. Each is still measured against
  // every place in a recording.
  stride: Positive = 1,

  // Each question has to leave at least this many training recordings on both sides.
  min_examples: Positive = 2,

  // The most questions that one verdict may take.
  max_questions: Positive = 5,
  comparison: Comparison = :shape,
}

pub type TrainError =
  | empty_recording(name: Text)
  | bad_value(name: Text, at: Size)
  | duplicate_name(name: Text)
  | too_short(name: Text, needed: Size)
  | too_few_labels
  | too_few_recordings(min_examples: Size)
  | nothing_separates

pub TrainError is Shown {
  fn text(self) -> Text {
    match self {
      :empty_recording(name) => "recording \"{name}\" has no values"
      :bad_value(name, at) => "value {at} of \"{name}\" isn't a number within ±{max_magnitude}"
      :duplicate_name(name) => "more than one recording is named \"{name}\""
      :too_short(name, needed) =>
        "recording \"{name}\" is too short for excerpts of {needed} values"
      :too_few_labels => "training needs recordings with at least two different labels"
      :too_few_recordings(min_examples) =>
        "there are too few recordings to leave {min_examples} (min_examples) on both sides"
      :nothing_separates => "none of the excerpts that were tried helps to tell the labels apart"
    }
  }
}

pub fn check(recordings: [Recording], options: Options) fails TrainError {
  claim succeeds == is_sound(recordings, options)
  claim if fails TrainError(reason) { reason.is_true_of(recordings, options) }

  var names = Set<Text>()
  for at, recording in recordings {
    invariant every name: Text {
      names.has(name) == any i in 0..at { recordings[i].name == name }
    }

    invariant has_distinct_names(recordings[..at])

    check_recording(recording, options.lengths)

    // A shapelet names its source, so a name has to mean just one recording.
    if names.has(recording.name) { fail :duplicate_name(recording.name) }
    names.add(recording.name)
  }

  if recordings.all(recording => recording.label == recordings[0].label) { fail :too_few_labels }
  if recordings.size < 2 * options.min_examples { fail :too_few_recordings(options.min_examples) }
}

fn check_recording(recording: Recording, lengths: [Positive]) fails TrainError {
  Recording { name, values, .. } = recording
  if values.is_empty() { fail :empty_recording(name) }
  if values.find_where(value => not is_measurable(value)) is some(at) { fail :bad_value(name, at) }
  if lengths.max() is some(needed) and values.size < needed { fail :too_short(name, needed) }
}

// In fewer values than this, noise has all the shapes that a signal has.
const shortest_default_length = 4

// Returns the lengths to try, shortest first, given the size of the shortest recording.
internal fn Options.lengths_to_try(self, shortest: Positive) -> List<Size> {
  claim @is_asking_for(result)

  if not @lengths.is_empty() {
    return Set.of(@lengths.map(length => Size(length))).keys().sorted()
  }

  var length: Positive = min(shortest_default_length, shortest)
  var lengths: List<Size> = [length]
  while length <= shortest / 4 {
    decreases shortest - length

    length *= 2
    lengths.push(length)
  }

  lengths
}

// There's no reason to refuse this input, short of trying every excerpt.
pub spec fn is_sound(recordings: [Recording], options: Options) -> Bool {
  (every each in recordings {
    each.values.size >= 1
      and can_be_measured(each.values)
      and every length in options.lengths { length <= each.values.size }
  })
    and has_distinct_names(recordings)
    and (any each in recordings { each.label != recordings[0].label })
    and recordings.size >= 2 * options.min_examples
}

spec fn has_distinct_names(recordings: [Recording]) -> Bool {
  every j in 0..recordings.size {
    every i in 0..j { recordings[i].name != recordings[j].name }
  }
}

// The input has the fault that this names. Only a search can tell that nothing separates it.
pub spec fn TrainError.is_true_of(self, recordings: [Recording], options: Options) -> Bool {
  match self {
    :empty_recording(name) => any each in recordings { each.name == name and each.values.size == 0 }
    :bad_value(name, at) => any each in recordings {
      each.name == name and is_first_bad_value(each.values, at)
    }
    :duplicate_name(name) => any j in 0..recordings.size {
      recordings[j].name == name and any i in 0..j { recordings[i].name == name }
    }
    :too_short(name, needed) => (any length in options.lengths { length == needed })
      and any each in recordings { each.name == name and each.values.size < needed }
    :too_few_labels => every each in recordings { each.label == recordings[0].label }
    :too_few_recordings(needed) => needed == options.min_examples and recordings.size < 2 * needed
    :nothing_separates => is_sound(recordings, options)
  }
}

// If any lengths were named, these are just those.
internal spec fn Options.is_asking_for(self, lengths: [Size]) -> Bool {
  @lengths.size == 0
    or ((every named in @lengths { lengths.has(named) }) and every length in lengths {
      any named in @lengths { named == length }
    })
}
