// What makes an assessment true, for claims about it.

part of assessing

// There's one judgment for each recording, in order.
pub spec fn Assessment.lists(self, recordings: [Recording]) -> Bool {
  @judgments.size == recordings.size and every at, judgment in @judgments {
    judgment.name == recordings[at].name and judgment.label == recordings[at].label
  }
}

pub spec fn Assessment.folds(self) -> [Size] { @judgments.map(judgment => judgment.fold) }

// What this fold's training takes, in order.
pub spec fn learned_from(
  recordings: [Recording],
  extras: [Recording],
  folds: [Size],
  fold: Int,
) -> [Recording] {
  others(recordings, folds, fold)
    + extras.filter(extra => not shares_a_group(extra, recordings, folds, fold))
}

// The extra names the group of one of this fold's recordings.
spec fn shares_a_group(
  extra: Recording,
  recordings: [Recording],
  folds: [Size],
  fold: Int,
) -> Bool {
  extra.group is not none and any at in 0..recordings.size {
    folds.get(at) == fold and recordings[at].group == extra.group
  }
}

// The recordings that aren't in this fold, in their given order.
pub spec fn others(recordings: [Recording], folds: [Size], fold: Int) -> [Recording] {
  claim result.size <= recordings.size
  claim every other in result {
    any at in 0..recordings.size { identical(recordings[at], other) and folds.get(at) != fold }
  }

  last = recordings.last() else return []
  at = recordings.size - 1
  others(recordings[..at], folds, fold) + if folds.get(at) == fold { [] } else { [last] }
}

// It's what growing a tree from the training recordings, and then following it, gives.
pub spec fn Outcome.comes_from(
  self,
  training: [Recording],
  options: Options,
  values: [F64],
) -> Bool {
  training.size <= Size.max_items()
    and values.size <= Size.max_items()
    and (if growing.grow(training, options) fails reason {
      self is :not_trained(given) and given == reason
    })
    and if growing.grow(training, options) returns root {
      (if verdict.classify(root, values) fails reason {
        self is :not_classified(given) and given == reason
      })
        and if verdict.classify(root, values) returns found {
          self is :verdict(given) and identical(given, found)
        }
    }
}

pub spec fn Assessment.has_true_totals(self) -> Bool {
  @right == @judgments.count(each => each.outcome is :verdict(found) and found.label == each.label)
    and @wrong
      == @judgments.count(each => each.outcome is :verdict(found) and found.label != each.label)
    and @without_verdict == @judgments.count(each => each.outcome is not :verdict(_))
    and @right + @wrong + @without_verdict == @judgments.size
}

pub spec fn Assessment.has_true_cells(self) -> Bool {
  labels = @table.map(row => row.label)
  every row in @table { row.counts(@judgments, labels) }
}

spec fn Row.counts(self, judgments: [Judgment], labels: [Text]) -> Bool {
  @given.size == labels.size
    and (every column, label in labels {
      @given[column] == judgments.count(
        each => each.label == @label and each.outcome is :verdict(found) and found.label == label
      )
    })
    and @without_verdict
      == judgments.count(each => each.label == @label and each.outcome is not :verdict(_))
}

// The table has each true label of a recording or an extra once, in byte order, and every verdict
// has one of those labels. So each recording is in just one cell.
pub spec fn Assessment.has_true_labels(self, extras: [Recording]) -> Bool {
  labels = @table.map(row => row.label)
  (every j in 0..labels.size {
    every i in 0..j { labels[i] < labels[j] }
  })
    and (every label in labels {
      (any each in @judgments { each.label == label })
        or any extra in extras { extra.label == label }
    })
    and (every extra in extras { labels.has(extra.label) })
    and (every each in @judgments { labels.has(each.label) })
    and every each in @judgments {
      if each.outcome is :verdict(found) { labels.has(found.label) }
    }
}

pub spec fn Assessment.has_true_baseline(self) -> Bool {
  (any label: Text { @judgments.count(each => each.label == label) == @baseline })
    and every label: Text { @judgments.count(each => each.label == label) <= @baseline }
}

spec fn Training.only_gives_labels_of(self, recordings: [Recording]) -> Bool {
  if self is :grown(root) {
    every series: List<F64> {
      any each in recordings { each.label == root.leaf_for(series).label }
    }
  }
}

proof fn leaves_have_true_labels(root: Fork, recordings: [Recording]) {
  require growing.has_true_counts(root, recordings)
  claim every series: List<F64> {
    any each in recordings { each.label == root.leaf_for(series).label }
  } by {
    // A leaf has the most common label of the recordings that answer alike, and there's at least
    // one.
    spec alike = recordings.filter(each => root.answers(each.values) == root.answers(series))
    prove growing.is_summary(root.leaf_for(series), alike.map(each => each.label))
  }
}
