// Tells when a candidate has lost, before it has been measured against every example.
//
// It supposes that the remaining examples fall in the best way that they could. Two facts about
// entropy make that quick to work out:
// - A split's disorder is concave in its counts, so it's lowest when the remaining examples of each
//   class all go to the same side.
// - Leaving an example out never raises the disorder.

part pruning_proofs

import ./entropy {
  Entropy, growth_is_exact, is_within, leaving_out_never_raises, nothing_has_no_disorder,
  one_side_is_best, disorders_are_close,
}
import ./splitting { Reading, Splitter, far_side, is_in_order, near_side, threshold_makes_a_cut }

// The ways to place classes double with each one, so the smallest of any more are left out.
const max_placed_classes = 4

// Two readings at different distances fit any way of parting the classes, so three are the fewest
// that are worth a look.
const first_look = 3

// Decides, as one candidate's readings come in, when to give up on it.
pub type Lookout { next_look: Int }

pub fn Lookout.new() -> Lookout { Lookout { next_look: first_look } }

// This is to be asked before each new reading. The arguments are those of `is_hopeless`.
pub inline fn Lookout.gives_up(
  edit self,
  splitter: Splitter,
  measured: [Reading],
  totals: [Int],
  max_disorder: Int,
) -> Bool {
  claim if result { rules_out(splitter, measured, totals, max_disorder) }

  if measured.size != @next_look { return false }

  // A look takes longer as the readings grow, so the looks get further apart.
  @next_look += @next_look / 2
  is_hopeless(splitter, measured, totals, max_disorder)
}

// Returns true only if every split will have more than `max_disorder`, wherever the remaining
// examples fall. The totals count each class's examples, whether or not they've been measured.
pub fn is_hopeless(
  splitter: Splitter,
  measured: [Reading],
  totals: [Int],
  max_disorder: Int,
) -> Bool {
  claim if result { rules_out(splitter, measured, totals, max_disorder) }

  entropy = splitter.entropy
  far = splitter.class_counts(measured)
  groups = largest_remaining(totals, far)
  var cut = Cut { near: List.filled(far.size, 0), disorder: entropy.smooth_disorder(far), far }

  // The two facts hold for the smooth disorder, so a close call isn't trusted.
  limit = max_disorder + entropy.rounding_error(totals.size)

  // The cut above all the readings mirrors the one below them, so it needn't be tried.
  sorted = splitting.in_order(measured)
  proof nothing_has_no_disorder(entropy, cut.near)
  for at, reading in sorted {
    invariant cut.is_at(at, sorted, splitter)

    // Every cut so far is over the limit, even if the rest fall in the best way.
    invariant has_no_hope_before(at, sorted, groups, splitter, limit)

    if at == 0 or sorted[at - 1].distance.is_below(reading.distance) {
      least = cut.disorder + cut.least_growth(at, sorted.size - at, groups, entropy)
      if least <= limit { return false }
    }

    class = reading.class
    proof moving_one_over(cut, at, sorted, splitter)
    cut.disorder += entropy.growth(at, cut.near[class], 1)
    cut.near[class] += 1
    cut.far[class] -= 1
    cut.disorder -= entropy.growth(sorted.size - at - 1, cut.far[class], 1)
  }

  proof no_cut_means_no_split(splitter, measured, sorted, totals, groups, max_disorder)
  not measured.is_empty()
}

// The examples of one class that haven't been measured.
type Group { class: Size, count: Int }

fn largest_remaining(totals: [Int], measured: [Int]) -> List<Group> {
  claim are_remaining(result, totals, measured)

  var groups =
    List.filled_by(totals.size, class => Group { class, count: totals[class] - measured[class] })
  groups.retain(group => group.count > 0)
  groups.sort_by(group => -group.count)
  groups.truncate(max_placed_classes)
  groups
}

// How many measured examples of each class are on each side of a threshold, and their disorder.
type Cut { near: List<Int>, far: List<Int>, disorder: Int }

// Tries each group on each side, and returns the least that they add to the disorder. The sizes
// include the groups that have already been placed.
// allow(deep-input): there are at most max_placed_classes groups.
fn Cut.least_growth(self, near_size: Int, far_size: Int, groups: [Group], entropy: Entropy) -> Int {
  decreases groups.size
  claim result == least_growth_of(entropy, @near, @far, near_size, far_size, groups)

  [Group { class, count }, ..] = groups else return 0
  if_near = entropy.growth(near_size, @near[class], count)
    + @least_growth(near_size + count, far_size, groups[1..], entropy)
  if_far = entropy.growth(far_size, @far[class], count)
    + @least_growth(near_size, far_size + count, groups[1..], entropy)
  min(if_near, if_far)
}
