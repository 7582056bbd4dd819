// Tries excerpts of the examples, to find the one that splits them best.

part search_model, search_proofs

import parallel
import ./comparing { Comparison }
import ./estimate { Estimate }
import ./matching { Match, Pairing }
import ./pattern { Pattern }
import ./pruning { Lookout }
import ./recording { Example }
import ./splitting { Reading, Split, Splitter }
import ./windows { Windows }

// The scouting pass tries one candidate in this many, which adds few to the total. That's enough to
// set a useful bar, since excerpts that overlap split much alike. Any number gives the same winner.
const candidates_per_scout = 16

// The candidates are the excerpts of these lengths that start at a multiple of the stride.
pub data Search {
  lengths: List<Size>
    where every j in 0..it.size {
      every i in 0..j { it[i] < it[j] }
    },
  stride: Size where it >= 1,
  comparison: Comparison,
  splitter: Splitter,
}

// The source is a position among the examples.
pub data Candidate { source: Size, start: Size, length: Size }

type Leader { candidate: Candidate, split: Split }

// Returns the candidate with the best split, or none if no allowed split gains anything. Of several
// that tie, it returns the first by length, then by source, and then by start.
pub fn Search.winner(self, examples: [Example]) -> Candidate? {
  spec contest = Contest { search: self, examples }

  claim if result is some(winner) { contest.is_winner(winner) } else { contest.has_no_winner() }

  // These can't leave enough on both sides. With no split to find, nothing would lower the bar, and
  // nearly every candidate would be measured in full.
  if examples.size < 2 * @splitter.min_examples {
    proof too_few_have_no_winner(contest)
    return none
  }

  if examples.all(example => example.class == examples[0].class) { return none }
  totals = List.filled_by(@splitter.class_count, class => {
    examples.count(example => example.class == class)
  })

  disorder = @splitter.entropy.disorder(totals)

  // A quick pass over a few of the candidates sets a bar, so that the rest are abandoned sooner.
  // The full pass tries those few again, and so the order of ties is unchanged.
  scouts = @leaders(examples, totals, @stride * candidates_per_scout, disorder - 1)
  bar = scouts.first()?.split.disorder else (disorder - 1)
  leaders = @leaders(examples, totals, @stride, bar)
  proof first_leader_wins(contest, leaders, bar)
  leaders.first()?.candidate
}

// Returns the unbeaten candidates at this stride, leaving out any with more than `bar` disorder.
fn Search.leaders(self, examples: [Example], totals: [Int], stride: Int, bar: Int) -> List<Leader> {
  spec contest = Contest { search: self, examples }
  spec pass = Pass { contest, stride, bar }

  proved require totals == contest.totals() and totals.sum() <= @splitter.entropy.capacity()
  proved require stride >= 1

  // This is only for speed, as `winner` explains.
  proved require examples.size >= 2 * @splitter.min_examples
  claim pass.is_shortlist(result, first_place(), @place_before(@lengths.size))
    and is_unbeaten(result)

  order = with_classes_mixed(examples, totals)
  var leaders = List<Leader>()
  for at, length in @lengths {
    // Each shorter candidate is a leader, is beaten by one, or has lost to the bar.
    invariant pass.is_shortlist(leaders, first_place(), @place_before(at)) and is_unbeaten(leaders)

    targets = @targets(examples, length)
    max_disorder = leaders.first()?.split.disorder else bar
    round = Round { length, stride, examples, targets, order, totals, max_disorder }
    finalists = parallel.filled_by(examples.size, source => @best_in_source(source, round))
    for source, group in finalists {
      spec from = round.place_of(source)
      spec to = round.place_of(source + 1)
      proof shortlists_join(pass, leaders, group, max_disorder, first_place(), from, to)
      leaders.extend(group)
    }

    spec before = leaders
    keep_unbeaten(edit leaders)
    proof beaten_can_go(pass, before, leaders, first_place(), @place_before(at + 1))
  }

  leaders
}

// Returns the examples' positions, with each class spread evenly through them. A poor candidate
// only shows itself once it has been measured against several classes.
fn with_classes_mixed(examples: [Example], totals: [Int]) -> List<Int> {
  claim is_permutation(result, range_list(0, examples.size))

  var counts = List.filled(totals.size, 0), shares = List<F64>()
  for example in examples {
    shares.push(F64(counts[example.class]) / F64(totals[example.class]))
    counts[example.class] += 1
  }

  var order: List<Int> = List.filled_by(examples.size, position => position)
  order.sort_by(position => shares[position])
  order
}

// Makes each example ready for the candidates of one length to be measured against it.
fn Search.targets(self, examples: [Example], length: Size) -> List<Windows> {
  claim @are_targets(result, examples, length)

  parallel.map(examples, example => Windows(example.recording.values, length, @comparison))
}

// What the candidates of one length share. One whose split has more than `max_disorder` has lost.
type Round {
  length: Size,
  stride: Int,
  examples: [Example],
  targets: List<Windows>,
  order: [Int],
  totals: [Int],
  max_disorder: Int,
}

fn Search.best_in_source(self, source: Size, round: Round) -> List<Leader> {
  spec contest = Contest { search: self, examples: round.examples }
  spec pass = Pass { contest, stride: round.stride, bar: round.max_disorder }
  spec from = round.place_of(source)

  proved require @is_ready(round) and round.stride >= 1 and @lengths.has(round.length)
  claim pass.is_shortlist(result, from, round.place_of(source + 1))

  last_start = round.examples[source].recording.values.size - round.length
  var leaders = List<Leader>(), start = 0
  while start <= last_start {
    invariant start >= 0 and start % round.stride == 0
    invariant pass.is_shortlist(leaders, from, Place { ..from, start })
    decreases last_start - start

    candidate = Candidate { source, start, length: round.length }
    max_disorder = leaders.last()?.split.disorder else round.max_disorder
    if @split_within(max_disorder, candidate, round) is some(split) {
      leaders.push(Leader { candidate, split })
    }

    start += round.stride
  }

  spec tried = leaders
  keep_unbeaten(edit leaders)
  proof beaten_can_go(pass, tried, leaders, from, round.place_of(source + 1))
  leaders
}

// Returns a candidate's best split, or none if that has more than `max_disorder`.
fn Search.split_within(self, max_disorder: Int, candidate: Candidate, round: Round) -> Split? {
  spec contest = Contest { search: self, examples: round.examples }

  proved require @is_ready(round) and candidate.length == round.length
  claim identical(result, contest.split_up_to(max_disorder, candidate))

  readings = try @measure(max_disorder, candidate, round)

  // The order of readings that tie can move a gap, so they go back into the examples' order.
  by_example = in_example_order(readings, round.order)
  proof reordering_is_undone(self, round, candidate, readings, by_example)
  split = try @splitter.best_split(by_example)
  if split.disorder <= max_disorder { split } else { none }
}

// Returns a candidate's readings in the round's order, or none once it's sure to have more than
// `max_disorder`.
fn Search.measure(self, max_disorder: Int, candidate: Candidate, round: Round) -> List<Reading>? {
  spec contest = Contest { search: self, examples: round.examples }
  spec all = contest.readings_of(candidate)

  proved require @is_ready(round) and candidate.length == round.length
  claim match result {
    some(readings) => is_reordering(readings, all, round.order)
    none => contest.split_up_to(max_disorder, candidate) is none
  }

  Candidate { source, start, length } = candidate
  excerpt = round.examples[source].recording.values[start..start + length]
  pattern = Pattern(excerpt, @comparison)
  var readings = List<Reading>(), lookout = Lookout()
  readings.reserve(round.order.size)
  for at, position in round.order {
    invariant readings.size == at and is_reordering(readings, all, round.order[..at])

    if lookout.gives_up(@splitter, readings, round.totals, max_disorder) {
      proof abandoned_candidate_loses(self, round, candidate, readings, max_disorder)
      return none
    }

    closest = matching.closest_match(round.targets[position], pattern)
    proof reading_is_true(self, round, candidate, position, pattern, closest)
    readings.push(Reading { distance: closest.distance, class: round.examples[position].class })
  }

  readings
}

// Puts each reading at the position that the order gives for it.
fn in_example_order(readings: [Reading], order: [Int]) -> List<Reading> {
  claim result.size == readings.size and is_put_back(result, readings, order)

  var by_example = copy readings
  for at, position in order { by_example[position] = readings[at] }

  by_example
}

// Two gaps that each count as equal to a third may differ from each other. So all that tie are
// kept to the end, or the winner would depend on how the candidates were grouped.
fn keep_unbeaten(edit leaders: List<Leader>) {
  claim is_unbeaten(leaders) and only_drops_beaten(old leaders, leaders)

  // This one beats all that any other does.
  top = leaders.min_by(leader => (leader.split.disorder, -leader.split.gap.low()))?.split
    else return
  leaders.retain(leader => not top.beats(leader.split))
}
