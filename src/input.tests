import /tests/cases { lettered }

// Returns three sound recordings, and one more.
fn with_fourth(name: Str, values: [F64]) -> List<Recording> {
  lettered("ggf", [[1.0, 2.0, 3.0], [1.0, 2.0, 3.0], [1.0, 2.0, 3.0]])
    + [Recording { name, label: "faulty", values }]
}

test "a recording that can't be used is named" {
  expect check(with_fourth("d", [1.0]), Options {}) succeeds
  expect check(with_fourth("d", []), Options {}) fails :empty_recording("d")
  expect check(with_fourth("b", [1.0]), Options {}) fails :duplicate_name("b")

  bad = each(F64.nan(), F64.infinity(), -1e141)
  expect check(with_fourth("d", [1.0, bad]), Options {}) fails :bad_value("d", 1)
}

test "every length has to fit in every recording" {
  recordings = with_fourth("d", [1.0, 2.0])
  expect check(recordings, Options { lengths: [2] }) succeeds
  expect check(recordings, Options { lengths: [3, 2] }) fails :too_short("d", 3)
}

test "there has to be something to split" {
  recordings = with_fourth("d", [1.0])
  expect check(recordings[..each(0..=2)], Options {}) fails :too_few_labels
  expect check(recordings[..3], Options {}) fails :too_few_recordings(2)
  expect check(recordings[..3], Options { min_examples: 1 }) succeeds
}

test "the default lengths double, up to half of the shortest recording" {
  expect Options {}.lengths_to_try(64) == [4, 8, 16, 32]
  expect Options {}.lengths_to_try(63) == [4, 8, 16]
  expect Options {}.lengths_to_try(5) == [4]
  expect Options {}.lengths_to_try(1) == [1]
}

expect Options { lengths: [9, 3, 9] }.lengths_to_try(10) == [3, 9]

fn message(reason: TrainError) -> Text { "{reason}" }

test message {
  :empty_recording("d")  => `recording "d" has no values`
  :bad_value("d", 1)     => `value 1 of "d" isn't a number within ±1e+140`
  :duplicate_name("d")   => `more than one recording is named "d"`
  :too_short("d", 3)     => `recording "d" is too short for excerpts of 3 values`
  :too_few_labels        => "training needs recordings with at least two different labels"
  :too_few_recordings(2) => "there are too few recordings to leave 2 (min_examples) on both sides"
  :nothing_separates     => "none of the excerpts that were tried helps to tell the labels apart"
}
