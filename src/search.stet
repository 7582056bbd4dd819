// Tries excerpts of the examples, to find the one that splits them best.

import parallel
import ./matching { Comparison, Pattern, Windows }
import ./pruning { is_hopeless }
import ./recording { Example }
import ./splitting { Reading, Split, Splitter }

const candidates_per_scout = 16

// The candidates are the excerpts of these lengths that start at a multiple of the stride.
pub data Search {
  lengths: List<Size>,
  stride: Size where it >= 1,
  comparison: Comparison,
  splitter: Splitter,
}

// The source is a position among the examples.
pub data Candidate { source: Size, start: Size, length: Size }

type Leader { candidate: Candidate, split: Split }

// Returns the candidate with the best split, or none if no allowed split gains anything. Of several
// that tie, it returns the first by length, then by source, and then by start.
pub fn Search.winner(self, examples: [Example]) -> Candidate? {
  totals = List.filled_by(@splitter.class_count, class => {
    examples.count(example => example.class == class)
  })

  disorder = @splitter.entropy.disorder(totals)
  if disorder == 0 { return none }

  // A quick pass over a few of the candidates sets a bar, so that the rest are abandoned sooner.
  // The full pass tries those few again, and so the order of ties is unchanged.
  scout = @leader(examples, totals, @stride * candidates_per_scout, disorder - 1)
  @leader(examples, totals, @stride, scout?.split.disorder else (disorder - 1))?.candidate
}

// Returns the best of the candidates at this stride, leaving out any with more than `bar` disorder.
fn Search.leader(self, examples: [Example], totals: [Int], stride: Int, bar: Int) -> Leader? {
  mixed = with_classes_mixed(examples, totals)
  var leader: Leader? = none
  for length in @lengths {
    targets = parallel.map(mixed, example => Target {
      windows: Windows(example.recording.values, length, @comparison),
      class: example.class,
    })

    round = Round { length, stride, targets, totals, max_disorder: leader?.split.disorder else bar }
    finalists = parallel.filled_by(examples.size, source => {
      @best_in_source(source, examples[source].recording.values, round)
    })

    for finalist in finalists { challenge(edit leader, finalist else continue) }
  }

  leader
}

// Spreads each class evenly through the list. A poor candidate only shows itself once it has been
// measured against several classes.
fn with_classes_mixed(examples: [Example], totals: [Int]) -> List<Example> {
  var counts = List.filled(totals.size, 0), ranked = List<(F64, Example)>()
  for example in examples {
    ranked.push((F64(counts[example.class]) / F64(totals[example.class]), example))
    counts[example.class] += 1
  }

  ranked.sort_by(((share, _)) => share)
  ranked.map(((_, example)) => example)
}

// An example, ready for candidates to be measured against it.
type Target { windows: Windows, class: Size }

// What the candidates of one length share. One whose split has more than `max_disorder` has lost.
type Round { length: Size, stride: Int, targets: List<Target>, totals: [Int], max_disorder: Int }

fn Search.best_in_source(self, source: Size, values: [F64], round: Round) -> Leader? {
  var leader: Leader? = none
  for start in 0..=values.size - round.length by round.stride {
    pattern = Pattern(values[start..start + round.length], @comparison)
    max_disorder = leader?.split.disorder else round.max_disorder
    split = @split_within(max_disorder, pattern, round) else continue
    candidate = Candidate { source, start, length: round.length }
    challenge(edit leader, Leader { candidate, split })
  }

  leader
}

// Returns a pattern's best split, or none if that has more than `max_disorder`.
fn Search.split_within(self, max_disorder: Int, pattern: Pattern, round: Round) -> Split? {
  var readings = List<Reading>(), next_look = 3
  for target in round.targets {
    // A look takes longer as the readings grow, so the looks get further apart.
    if readings.size == next_look {
      if is_hopeless(@splitter, readings, round.totals, max_disorder) { return none }
      next_look += next_look / 2
    }

    distance = target.windows.closest(pattern).distance
    readings.push(Reading { distance, class: target.class })
  }

  split = try @splitter.best_split(readings)
  if split.disorder <= max_disorder { split } else { none }
}

fn challenge(edit leader: Leader?, challenger: Leader) {
  if leader is some(current) and not challenger.split.beats(current.split) { return }
  leader = challenger
}
