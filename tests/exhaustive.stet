// The search with no candidate abandoned, for tests and scripts to compare with.

import /src/matching
import /src/recording { Example }
import /src/search { Candidate, Search }
import /src/splitting { Reading, Split }

// Measures every candidate against every example, one after another.
pub fn winner(search: Search, examples: [Example]) -> Candidate? {
  var scored = List<(Candidate, Split)>()
  for length in search.lengths {
    for source, example in examples {
      values = example.recording.values
      for start in 0..=values.size - length by search.stride {
        readings = examples.map(other => {
          found = matching.best_match(
            values[start..start + length],
            other.recording.values,
            search.comparison,
          )
          Reading { distance: found.distance, class: other.class }
        })

        split = search.splitter.best_split(readings) else continue
        unsplit = search.splitter.entropy.disorder(search.splitter.class_counts(readings))
        if split.disorder < unsplit { scored.push((Candidate { source, start, length }, split)) }
      }
    }
  }

  (try scored.first_where(((_, split)) => not scored.any(((_, rival)) => rival.beats(split)))).0
}
