// Which candidate should win, if each is measured against every example and none is abandoned.

part of search

pub spec data Contest { search: Search, examples: [Example] }

// The candidate's best split, as `best_split` gives it.
pub spec fn Contest.split_of(self, candidate: Candidate) -> Split? {
  opaque
  readings = @readings_of(candidate)
  if readings.size <= Size.max_items() { @search.splitter.best_split(readings) } else { none }
}

pub spec fn Contest.readings_of(self, candidate: Candidate) -> [Reading] {
  excerpt = @excerpt_of(candidate)
  @examples.map(example => {
    pairing = Pairing { excerpt, series: example.recording.values, comparison: @search.comparison }
    Reading { distance: pairing.distance(), class: example.class }
  })
}

pub spec fn Contest.excerpt_of(self, candidate: Candidate) -> [F64] {
  Candidate { source, start, length } = candidate
  if @has_room_for(candidate) {
    @examples[source].recording.values[start..start + length]
  } else {
    []
  }
}

spec fn Contest.has_room_for(self, candidate: Candidate) -> Bool {
  candidate.source < @examples.size
    and candidate.start + candidate.length <= @examples[candidate.source].recording.values.size
}

// How many examples each class has.
spec fn Contest.totals(self) -> [Int] {
  range_list(0, @search.splitter.class_count)
    .map(class => @examples.count(example => example.class == class))
}
