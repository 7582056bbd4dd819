// Why abandoning candidates, and trying them in groups, never changes the winner.

part of search

spec fn Search.are_targets(self, targets: [Windows], examples: [Example], length: Int) -> Bool {
  targets.size == examples.size and every at, example in examples {
    targets[at].is_of(example.recording.values, length, @comparison)
  }
}

spec fn Search.is_ready(self, round: Round) -> Bool {
  opaque
  @are_targets(round.targets, round.examples, round.length)
    and is_permutation(round.order, range_list(0, round.examples.size))
    and round.totals == Contest { search: self, examples: round.examples }.totals()
    and round.totals.sum() <= @splitter.entropy.capacity()
}

spec fn Contest.split_up_to(self, max_disorder: Int, candidate: Candidate) -> Split? {
  if @split_of(candidate) is some(split) and split.disorder <= max_disorder { split } else { none }
}

spec fn is_reordering(readings: [Reading], all: [Reading], order: [Int]) -> Bool {
  readings.size == order.size and every at, position in order {
    0 <= position < all.size and identical(readings[at], all[position])
  }
}

proof fn order_has_every_position(order: [Int], size: Int) {
  require is_permutation(order, range_list(0, size)), size >= 0
  claim order.size == size
  claim every position in order { 0 <= position < size }
  claim every position in 0..size { order.has(position) } by {
    prove range_list(0, size)[position] == position
  }
}

proof fn reading_is_true(
  search: Search,
  round: Round,
  candidate: Candidate,
  position: Int,
  pattern: Pattern,
  closest: Match,
) {
  spec contest = Contest { search, examples: round.examples }

  require search.is_ready(round), candidate.length == round.length, contest.has_room_for(candidate)
  require 0 <= position < min(round.examples.size, round.targets.size)
  require pattern.is_of(contest.excerpt_of(candidate), search.comparison)
  require round.targets[position].is_closest(closest, pattern)

  claim identical(contest.readings_of(candidate)[position], Reading {
    distance: closest.distance,
    class: round.examples[position].class,
  })

  spec pairing = Pairing {
    excerpt: contest.excerpt_of(candidate),
    series: round.examples[position].recording.values,
    comparison: search.comparison,
  }

  matching.closest_has_the_distance(pairing, round.targets[position], pattern, closest)
}

spec fn reordered(all: [Reading], order: [Int]) -> [Reading] {
  order.map(position => all.get(position)
    else Reading { distance: Estimate { value: 0.0 }, class: 0 })
}

proof fn reordering_is_a_permutation(all: [Reading], order: [Int]) {
  require is_permutation(order, range_list(0, all.size))
  claim is_permutation(reordered(all, order), all)

  permutation_map(order, range_list(0, all.size), position => all.get(position)
    else Reading { distance: Estimate { value: 0.0 }, class: 0 })
  prove identical(reordered(all, range_list(0, all.size)), all)
}

proof fn readings_have_the_totals(contest: Contest, candidate: Candidate) {
  claim contest.search.splitter.counts_of(contest.readings_of(candidate)) == contest.totals()
}

proof fn abandoned_candidate_loses(
  search: Search,
  round: Round,
  candidate: Candidate,
  measured: [Reading],
  max_disorder: Int,
) {
  spec contest = Contest { search, examples: round.examples }
  spec all = contest.readings_of(candidate)
  spec splitter = search.splitter

  require search.is_ready(round), measured.size <= round.order.size
  require is_reordering(measured, all, round.order[..measured.size])
  require pruning.rules_out(splitter, measured, round.totals, max_disorder)

  claim contest.split_up_to(max_disorder, candidate) is none

  spec mixed = reordered(all, round.order)
  reordering_is_a_permutation(all, round.order)
  readings_have_the_totals(contest, candidate)
  prove splitter.counts_of(mixed) == splitter.counts_of(all)
  prove identical(mixed[..measured.size], measured)
  prove pruning.completes(splitter, mixed, measured, round.totals)
  prove pruning.falls_short(splitter, mixed, max_disorder)
  if contest.split_of(candidate) is some(split) {
    prove splitter.is_best(split, all)
    splitting.order_is_ignored(splitter, mixed, all, split.threshold.high())
  }
}
