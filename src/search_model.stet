// Which candidate should win, if each is measured against every example and none is abandoned.

part of search

pub spec data Contest { search: Search, examples: [Example] }

// Its split gains something and is unbeaten, and every earlier candidate's split is beaten.
pub spec fn Contest.is_winner(self, winner: Candidate) -> Bool {
  opaque
  split = @split_of(winner) else return false
  @is_candidate(winner, @search.stride)
    and split.disorder < @disorder()
    and not @is_beaten(split)
    and every other: Candidate {
      if @is_candidate(other, @search.stride) and other.place().is_before(winner.place()) {
        if @split_of(other) is some(earlier) { @is_beaten(earlier) }
      }
    }
}

// The examples are all of one class, or no candidate has an allowed split that gains anything.
pub spec fn Contest.has_no_winner(self) -> Bool {
  opaque
  (every example in @examples { example.class == @examples[0].class })
    or every candidate: Candidate {
      if @is_candidate(candidate, @search.stride) and @split_of(candidate) is some(split) {
        split.disorder >= @disorder()
      }
    }
}

spec fn Contest.is_candidate(self, candidate: Candidate, stride: Int) -> Bool {
  @search.lengths.has(candidate.length)
    and @has_room_for(candidate)
    and stride >= 1
    and candidate.start % stride == 0
}

spec fn Contest.is_beaten(self, split: Split) -> Bool {
  any rival: Candidate {
    @is_candidate(rival, @search.stride)
      and @split_of(rival) is some(better)
      and outdoes(better, split)
  }
}

// It has less disorder, or the same and a gap that's wider by more than their slacks.
spec fn outdoes(a: Split, b: Split) -> Bool {
  a.disorder < b.disorder
    or (a.disorder == b.disorder and b.gap.value + b.gap.slack < a.gap.value - a.gap.slack)
}

// A position in the order that settles ties.
spec data Place { length: Int, source: Int, start: Int }

spec fn Candidate.place(self) -> Place { Place { length: @length, source: @source, start: @start } }

spec fn Place.is_before(self, other: Place) -> Bool {
  if @length != other.length { return @length < other.length }
  if @source != other.source { return @source < other.source }
  @start < other.start
}

// The disorder of the examples before any split.
pub spec fn Contest.disorder(self) -> Int { @search.splitter.entropy.disorder_of(@totals()) }

// The candidate's best split, as `best_split` gives it.
pub spec fn Contest.split_of(self, candidate: Candidate) -> Split? {
  opaque
  readings = @readings_of(candidate)
  if readings.size <= Size.max_items() { @search.splitter.best_split(readings) } else { none }
}

pub spec fn Contest.readings_of(self, candidate: Candidate) -> [Reading] {
  excerpt = @excerpt_of(candidate)
  @examples.map(example => {
    pairing = Pairing { excerpt, series: example.recording.values, comparison: @search.comparison }
    Reading { distance: pairing.distance(), class: example.class }
  })
}

pub spec fn Contest.excerpt_of(self, candidate: Candidate) -> [F64] {
  Candidate { source, start, length } = candidate
  if @has_room_for(candidate) {
    @examples[source].recording.values[start..start + length]
  } else {
    []
  }
}

spec fn Contest.has_room_for(self, candidate: Candidate) -> Bool {
  candidate.source < @examples.size
    and candidate.start + candidate.length <= @examples[candidate.source].recording.values.size
}

// How many examples each class has.
spec fn Contest.totals(self) -> [Int] {
  range_list(0, @search.splitter.class_count)
    .map(class => @examples.count(example => example.class == class))
}
