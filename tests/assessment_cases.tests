// What the tests of assessments, extras and choosing share.

import shapelets { Assessment, Options, Outcome, Recording }
import ./cases { in_groups, points }

// Renames the recordings x, y and z.
pub fn as_extras(recordings: [Recording]) -> List<Recording> {
  List.filled_by(recordings.size, at => Recording {
    ..recordings[at],
    name: "{Char('x' + u8(at))}",
  })
}

pub fn six_points() -> List<Recording> { points("gggfff", [1, 2, 7, 8, 9, 10]) }

pub fn one_fault() -> List<Recording> { points("gggf", [1, 2, 3, 9]) }

pub fn staged_faults() -> List<Recording> { as_extras(points("ff", [10, 12])) }

pub fn two_machines() -> List<Recording> { in_groups(points("ggff", [1, 2, 8, 9]), "ppqq") }

pub fn folds_of(found: Assessment) -> List<Size> { found.judgments.map(each => each.fold) }

pub fn totals(found: Assessment) -> (Size, Size, Size) {
  (found.right, found.wrong, found.without_verdict)
}

// What an assessment should say of a recording whose fold learns from `training`.
pub fn by_hand(training: [Recording], options: Options, values: [F64]) -> Outcome {
  classifier = shapelets.train(training, options) catch reason { return :not_trained(reason) }
  verdict = classifier.classify(values) catch reason { return :not_classified(reason) }
  :verdict(verdict)
}
