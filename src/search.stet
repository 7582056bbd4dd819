// Tries excerpts of the examples, to find the one that splits them best.

import parallel
import ./matching { Comparison, Pattern, Windows }
import ./pruning { is_hopeless }
import ./recording { Example }
import ./splitting { Reading, Split, Splitter }

const candidates_per_scout = 16

// The candidates are the excerpts of these lengths that start at a multiple of the stride.
pub data Search {
  lengths: List<Size>,
  stride: Size where it >= 1,
  comparison: Comparison,
  splitter: Splitter,
}

// The source is a position among the examples.
pub data Candidate { source: Size, start: Size, length: Size }

type Leader { candidate: Candidate, split: Split }

// Returns the candidate with the best split, or none if no allowed split gains anything. Of several
// that tie, it returns the first by length, then by source, and then by start.
pub fn Search.winner(self, examples: [Example]) -> Candidate? {
  totals = List.filled_by(@splitter.class_count, class => {
    examples.count(example => example.class == class)
  })

  disorder = @splitter.entropy.disorder(totals)
  if disorder == 0 { return none }

  // A quick pass over a few of the candidates sets a bar, so that the rest are abandoned sooner.
  // The full pass tries those few again, and so the order of ties is unchanged.
  scouts = @leaders(examples, totals, @stride * candidates_per_scout, disorder - 1)
  bar = scouts.first()?.split.disorder else (disorder - 1)
  @leaders(examples, totals, @stride, bar).first()?.candidate
}

// Returns the unbeaten candidates at this stride, leaving out any with more than `bar` disorder.
fn Search.leaders(self, examples: [Example], totals: [Int], stride: Int, bar: Int) -> List<Leader> {
  mixed = with_classes_mixed(examples, totals)
  var leaders = List<Leader>()
  for length in @lengths {
    targets = parallel.map(mixed, example => Target {
      windows: Windows(example.recording.values, length, @comparison),
      class: example.class,
    })

    max_disorder = leaders.first()?.split.disorder else bar
    round = Round { length, stride, targets, totals, max_disorder }
    finalists = parallel.filled_by(examples.size, source => {
      @best_in_source(source, examples[source].recording.values, round)
    })

    for group in finalists { leaders.extend(group) }
    keep_unbeaten(edit leaders)
  }

  leaders
}

// Spreads each class evenly through the list. A poor candidate only shows itself once it has been
// measured against several classes.
fn with_classes_mixed(examples: [Example], totals: [Int]) -> List<Example> {
  var counts = List.filled(totals.size, 0), ranked = List<(F64, Example)>()
  for example in examples {
    ranked.push((F64(counts[example.class]) / F64(totals[example.class]), example))
    counts[example.class] += 1
  }

  ranked.sort_by(((share, _)) => share)
  ranked.map(((_, example)) => example)
}

// An example, ready for candidates to be measured against it.
type Target { windows: Windows, class: Size }

// What the candidates of one length share. One whose split has more than `max_disorder` has lost.
type Round { length: Size, stride: Int, targets: List<Target>, totals: [Int], max_disorder: Int }

fn Search.best_in_source(self, source: Size, values: [F64], round: Round) -> List<Leader> {
  var leaders = List<Leader>()
  for start in 0..=values.size - round.length by round.stride {
    pattern = Pattern(values[start..start + round.length], @comparison)
    max_disorder = leaders.last()?.split.disorder else round.max_disorder
    split = @split_within(max_disorder, pattern, round) else continue
    candidate = Candidate { source, start, length: round.length }
    leaders.push(Leader { candidate, split })
  }

  keep_unbeaten(edit leaders)
  leaders
}

// Returns a pattern's best split, or none if that has more than `max_disorder`.
fn Search.split_within(self, max_disorder: Int, pattern: Pattern, round: Round) -> Split? {
  var readings = List<Reading>(), next_look = 3
  for target in round.targets {
    // A look takes longer as the readings grow, so the looks get further apart.
    if readings.size == next_look {
      if is_hopeless(@splitter, readings, round.totals, max_disorder) { return none }
      next_look += next_look / 2
    }

    distance = target.windows.closest(pattern).distance
    readings.push(Reading { distance, class: target.class })
  }

  split = try @splitter.best_split(readings)
  if split.disorder <= max_disorder { split } else { none }
}

// Two margins that each count as equal to a third may differ from each other. So all that tie are
// kept to the end, or the winner would depend on how the candidates were grouped.
fn keep_unbeaten(edit leaders: List<Leader>) {
  // This one beats all that any other does.
  top = leaders.min_by(leader => (leader.split.disorder, -leader.split.margin.low()))?.split
    else return
  leaders.retain(leader => not top.beats(leader.split))
}
