// Why abandoning candidates, and trying them in groups, never changes the winner.

part of search

spec fn Search.are_targets(self, targets: [Windows], examples: [Example], length: Int) -> Bool {
  targets.size == examples.size and every at, example in examples {
    targets[at].is_of(example.recording.values, length, @comparison)
  }
}

spec fn Search.is_ready(self, round: Round) -> Bool {
  opaque
  @are_targets(round.targets, round.examples, round.length)
    and is_permutation(round.order, range_list(0, round.examples.size))
    and round.totals == Contest { search: self, examples: round.examples }.totals()
    and round.totals.sum() <= @splitter.entropy.capacity()
}

spec fn Contest.split_up_to(self, max_disorder: Int, candidate: Candidate) -> Split? {
  if @split_of(candidate) is some(split) and split.disorder <= max_disorder { split } else { none }
}

spec fn is_reordering(readings: [Reading], all: [Reading], order: [Int]) -> Bool {
  readings.size == order.size and every at, position in order {
    0 <= position < all.size and identical(readings[at], all[position])
  }
}

// Each position in the order holds a reading that was taken for it.
spec fn is_put_back(by_example: [Reading], readings: [Reading], order: [Int]) -> Bool {
  order.size <= readings.size and every position in order {
    0 <= position < by_example.size and any at in 0..order.size {
      order[at] == position and identical(by_example[position], readings[at])
    }
  }
}

proof fn reordering_is_undone(
  search: Search,
  round: Round,
  candidate: Candidate,
  readings: [Reading],
  by_example: [Reading],
) {
  spec all = Contest { search, examples: round.examples }.readings_of(candidate)

  require search.is_ready(round), is_reordering(readings, all, round.order)
  require by_example.size == readings.size, is_put_back(by_example, readings, round.order)

  claim identical(by_example, all)

  prove all.size == round.examples.size
  order_is_a_permutation(search, round)
  order_has_every_position(round.order, all.size)
  prove every position in round.order { identical(by_example[position], all[position]) }
}

proof fn order_has_every_position(order: [Int], size: Int) {
  require is_permutation(order, range_list(0, size)), size >= 0
  claim order.size == size
  claim every position in order { 0 <= position < size }
  claim every position in 0..size { order.has(position) }
}

proof fn reading_is_true(
  search: Search,
  round: Round,
  candidate: Candidate,
  position: Int,
  pattern: Pattern,
  closest: Match,
) {
  spec contest = Contest { search, examples: round.examples }

  require search.is_ready(round), candidate.length == round.length, contest.has_room_for(candidate)
  require 0 <= position < min(round.examples.size, round.targets.size)
  require pattern.is_of(contest.excerpt_of(candidate), search.comparison)
  require matching.is_closest(closest, round.targets[position], pattern)

  claim identical(contest.readings_of(candidate)[position], Reading {
    distance: closest.distance,
    class: round.examples[position].class,
  })

  spec pairing = Pairing {
    excerpt: contest.excerpt_of(candidate),
    series: round.examples[position].recording.values,
    comparison: search.comparison,
  }

  matching.closest_has_the_distance(pairing, round.targets[position], pattern, closest)
}

spec fn reordered(all: [Reading], order: [Int]) -> [Reading] {
  order.map(position => all.get(position)
    else Reading { distance: Estimate { value: 0.0 }, class: 0 })
}

proof fn reordering_is_a_permutation(all: [Reading], order: [Int]) {
  require is_permutation(order, range_list(0, all.size))
  claim is_permutation(reordered(all, order), all)

  prove identical(reordered(all, range_list(0, all.size)), all)
}

proof fn readings_have_the_totals(contest: Contest, candidate: Candidate) {
  claim contest.search.splitter.counts_of(contest.readings_of(candidate)) == contest.totals()
}

proof fn abandoned_candidate_loses(
  search: Search,
  round: Round,
  candidate: Candidate,
  measured: [Reading],
  max_disorder: Int,
) {
  spec contest = Contest { search, examples: round.examples }
  spec all = contest.readings_of(candidate)
  spec splitter = search.splitter

  require search.is_ready(round), measured.size <= round.order.size
  require is_reordering(measured, all, round.order[..measured.size])
  require pruning.rules_out(splitter, measured, round.totals, max_disorder)

  claim contest.split_up_to(max_disorder, candidate) is none

  spec mixed = reordered(all, round.order)
  reordering_is_a_permutation(all, round.order)
  readings_have_the_totals(contest, candidate)
  prove pruning.completes(splitter, mixed, measured, round.totals)
  if contest.split_of(candidate) is some(split) {
    splitting.order_is_ignored(splitter, mixed, all, split.threshold.high())
  }
}

// One sweep over the candidates at a stride, in which any with more than `bar` disorder has lost.
spec data Pass { contest: Contest, stride: Int, bar: Int }

spec fn first_place() -> Place { Place { length: 0, source: 0, start: 0 } }

// Where the sweep has got to, once it has tried this many lengths.
spec fn Search.place_before(self, count: Int) -> Place {
  Place { ..first_place(), length: (@lengths.get(count - 1) else -1) + 1 }
}

// Where a source's candidates begin.
spec fn Round.place_of(self, source: Int) -> Place { Place { length: @length, source, start: 0 } }

spec fn Place.is_between(self, from: Place, to: Place) -> Bool {
  not @is_before(from) and @is_before(to)
}

// The leaders are true candidates between the two places, in order. Any other that's there has
// either lost to the bar, or is beaten by a leader.
spec fn Pass.is_shortlist(self, leaders: [Leader], from: Place, to: Place) -> Bool {
  opaque
  not to.is_before(from)
    and (every leader in leaders {
      @is_true(leader) and leader.candidate.place().is_between(from, to)
    })
    and is_in_order(leaders)
    and every candidate: Candidate {
      if @contest.is_candidate(candidate, @stride) and candidate.place().is_between(from, to) {
        @accounts_for(leaders, candidate)
      }
    }
}

spec fn Pass.is_true(self, leader: Leader) -> Bool {
  @contest.is_candidate(leader.candidate, @stride)
    and @contest.split_of(leader.candidate) is some(split)
    and identical(split, leader.split)
    and split.disorder <= @bar
}

spec fn Pass.accounts_for(self, leaders: [Leader], candidate: Candidate) -> Bool {
  if @contest.split_of(candidate) is some(split) and split.disorder <= @bar {
    any leader in leaders {
      leader.candidate == candidate or outdoes(leader.split, split)
    }
  }
}

// Whatever has more disorder than this has lost, to the bar or to a leader.
spec fn Pass.can_lower_bar(self, lower: Int, leaders: [Leader]) -> Bool {
  lower == @bar or any leader in leaders { leader.split.disorder == lower }
}

spec fn is_in_order(leaders: [Leader]) -> Bool {
  every j in 0..leaders.size {
    every i in 0..j {
      leaders[i].candidate.place().is_before(leaders[j].candidate.place())
    }
  }
}

spec fn is_unbeaten(leaders: [Leader]) -> Bool {
  every one in leaders {
    every other in leaders { not outdoes(one.split, other.split) }
  }
}

spec fn only_drops_beaten(before: [Leader], after: [Leader]) -> Bool {
  (every survivor in after {
    any leader in before { identical(leader, survivor) }
  })
    and (if is_in_order(before) { is_in_order(after) })
    and every leader in before {
      any survivor in after {
        identical(survivor, leader) or outdoes(survivor.split, leader.split)
      }
    }
}

proof fn shortlists_join(
  pass: Pass,
  first: [Leader],
  second: [Leader],
  lower: Int,
  from: Place,
  middle: Place,
  to: Place,
) {
  spec later = Pass { ..pass, bar: lower }

  require pass.is_shortlist(first, from, middle), pass.can_lower_bar(lower, first)
  require later.is_shortlist(second, middle, to)

  claim pass.is_shortlist(first + second, from, to)
  claim pass.can_lower_bar(lower, first + second)
}

proof fn beaten_can_go(pass: Pass, before: [Leader], after: [Leader], from: Place, to: Place) {
  require pass.is_shortlist(before, from, to), only_drops_beaten(before, after)
  claim pass.is_shortlist(after, from, to)

  unfold pass.is_shortlist(before, from, to)
  prove every candidate: Candidate {
    if pass.accounts_for(before, candidate) { pass.accounts_for(after, candidate) }
  }
}

// Some candidate has a split within this bar, or else the bar only asks for a gain.
spec fn Contest.is_fair_bar(self, bar: Int) -> Bool {
  bar < @disorder()
    and (bar == @disorder() - 1 or any candidate: Candidate {
      @is_candidate(candidate, @search.stride)
        and @split_of(candidate) is some(split)
        and split.disorder <= bar
    })
}

proof fn first_leader_wins(contest: Contest, leaders: [Leader], bar: Int) {
  spec search = contest.search
  spec pass = Pass { contest, stride: search.stride, bar }
  spec end = search.place_before(search.lengths.size)

  require pass.is_shortlist(leaders, first_place(), end),
    is_unbeaten(leaders),
    contest.is_fair_bar(bar)

  claim if leaders.size > 0 {
    contest.is_winner(leaders[0].candidate)
  } else {
    contest.has_no_winner()
  }

  unfold pass.is_shortlist(leaders, first_place(), end)
  prove every candidate: Candidate {
    if contest.is_candidate(candidate, search.stride) {
      candidate.place().is_between(first_place(), end)
    }
  }

  prove every candidate: Candidate {
    if contest.is_candidate(candidate, search.stride) { pass.accounts_for(leaders, candidate) }
  }

  if leaders.size > 0 {
    spec winner = leaders[0]
    prove pass.is_true(winner)
    prove not contest.is_beaten(winner.split)
    prove every other: Candidate {
      if contest.is_candidate(other, search.stride)
          and other.place().is_before(winner.candidate.place())
          and contest.split_of(other) is some(earlier) {
        any leader in leaders { outdoes(leader.split, earlier) }
      }
    }
  }
}

proof fn too_few_have_no_winner(contest: Contest) {
  require contest.examples.size < 2 * contest.search.splitter.min_examples
  claim contest.has_no_winner()

  prove every candidate: Candidate { contest.split_of(candidate) is none } by {
    too_few_have_no_split(contest, candidate)
  }
}

proof fn too_few_have_no_split(contest: Contest, candidate: Candidate) {
  require contest.examples.size < 2 * contest.search.splitter.min_examples
  claim contest.split_of(candidate) is none

  spec readings = contest.readings_of(candidate)
  unfold contest.split_of(candidate)
  prove readings.size == contest.examples.size
  if contest.split_of(candidate) is some(split) {
    prove contest.search.splitter.allows(readings, split.threshold.high())
    splitting.sizes_add_up(readings, split.threshold.high())
  }
}

proof fn order_is_a_permutation(search: Search, round: Round) {
  require search.is_ready(round)
  claim is_permutation(round.order, range_list(0, round.examples.size))
}
