// The labeled series that a classifier learns from.

// The values are evenly spaced in time. Recordings needn't all have the same length.
pub data Recording {
  name: Text,
  label: Text,
  values: List<F64>,

  // Recordings that resemble each other, such as one machine's, name the same group, and an
  // assessment keeps them together. One that names none is a group by itself. Training ignores it.
  group: Text? = none,
}

// A recording with its class, which is its label's position among all the labels.
pub data Example { recording: read Recording, class: Size }

// Returns each label once, in order.
pub fn labels_of(recordings: [Recording]) -> List<Text> {
  claim every j in 0..result.size {
    every i in 0..j { result[i] < result[j] }
  }

  claim every each in recordings { result.has(each.label) }
  claim every label in result {
    any each in recordings { each.label == label }
  }

  Set.of(recordings.map(recording => recording.label)).keys().sorted()
}

pub fn examples_of(recordings: [Recording]) -> List<Example> {
  claim result.size == recordings.size
  claim every at, example in result { identical(example.recording, recordings[at]) }
  claim every one in result {
    every other in result {
      (one.class == other.class) == (one.recording.label == other.recording.label)
    }
  }

  labels = labels_of(recordings)
  var examples = List<Example>()
  for recording in recordings {
    invariant every example in examples { labels.find(example.recording.label) == example.class }

    class = labels.find(recording.label) else panic("every label is listed")
    examples.push(Example { recording, class })
  }

  examples
}
