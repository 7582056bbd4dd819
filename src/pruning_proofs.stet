// Why a candidate that's called hopeless could never have reached the score.

part of pruning

// However the readings go on, if they end with these totals, every allowed threshold has more than
// `max_disorder`.
pub spec fn rules_out(
  splitter: Splitter,
  measured: [Reading],
  totals: [Int],
  max_disorder: Int,
) -> Bool {
  opaque
  every all: List<Reading> {
    if completes(splitter, all, measured, totals) { falls_short(splitter, all, max_disorder) }
  }
}

pub spec fn completes(
  splitter: Splitter,
  all: [Reading],
  measured: [Reading],
  totals: [Int],
) -> Bool {
  measured.size <= all.size
    and identical(all[..measured.size], measured)
    and splitter.counts_of(all) == totals
    and totals.sum() <= splitter.entropy.capacity()
}

pub spec fn falls_short(splitter: Splitter, readings: [Reading], max_disorder: Int) -> Bool {
  every threshold: F64 {
    if splitter.allows(readings, threshold) {
      splitter.disorder_at(readings, threshold) > max_disorder
    }
  }
}

// Each group is all that remains of a different class.
spec fn are_remaining(groups: [Group], totals: [Int], measured: [Int]) -> Bool {
  (every group in groups {
    group.class < min(totals.size, measured.size)
      and group.count == totals[group.class] - measured[group.class]
  })
    and every j in 0..groups.size {
      every i in 0..groups.size { i == j or groups[i].class != groups[j].class }
    }
}

spec fn least_growth_of(
  entropy: Entropy,
  near: [Int],
  far: [Int],
  near_size: Int,
  far_size: Int,
  groups: [Group],
) -> Int {
  decreases groups.size

  Group { class, count } = groups.first() else return 0
  min(
    entropy.growth_of(near_size, near.get(class) else 0, count)
      + least_growth_of(entropy, near, far, near_size + count, far_size, groups[1..]),
    entropy.growth_of(far_size, far.get(class) else 0, count)
      + least_growth_of(entropy, near, far, near_size, far_size + count, groups[1..]),
  )
}

spec fn smooth_split(entropy: Entropy, near: [Int], far: [Int]) -> Int {
  entropy.smooth_disorder_of(near) + entropy.smooth_disorder_of(far)
}

// The least smooth disorder that these sides can end with, once the groups have joined them.
spec fn floor_of(entropy: Entropy, near: [Int], far: [Int], groups: [Group]) -> Int {
  opaque
  smooth_split(entropy, near, far)
    + least_growth_of(entropy, near, far, near.sum(), far.sum(), groups)
}

spec fn Cut.is_at(self, at: Int, sorted: [Reading], splitter: Splitter) -> Bool {
  0 <= at <= sorted.size
    and @near == splitter.counts_of(sorted[..at])
    and @far == splitter.counts_of(sorted[at..])
    and @near.sum() == at
    and @far.sum() == sorted.size - at
    and @disorder == smooth_split(splitter.entropy, @near, @far)
}

spec fn has_no_hope_before(
  end: Int,
  sorted: [Reading],
  groups: [Group],
  splitter: Splitter,
  limit: Int,
) -> Bool {
  every at in 0..min(end, sorted.size) {
    if at == 0 or sorted[at - 1].distance.is_below(sorted[at].distance) {
      floor_at(at, sorted, groups, splitter) > limit
    }
  }
}

spec fn floor_at(at: Int, sorted: [Reading], groups: [Group], splitter: Splitter) -> Int {
  require 0 <= at <= sorted.size

  floor_of(
    splitter.entropy,
    splitter.counts_of(sorted[..at]),
    splitter.counts_of(sorted[at..]),
    groups,
  )
}

proof fn moving_one_over(cut: Cut, at: Int, sorted: [Reading], splitter: Splitter) {
  require cut.is_at(at, sorted, splitter), at < sorted.size

  spec class = sorted[at].class
  spec entropy = splitter.entropy
  spec near = splitter.counts_of(sorted[..at + 1])
  spec far = splitter.counts_of(sorted[at + 1..])

  claim if class < splitter.class_count {
    near == cut.near.with_item_at(class, cut.near[class] + 1)
      and far == cut.far.with_item_at(class, cut.far[class] - 1)
      and smooth_split(entropy, near, far)
        == cut.disorder
          + entropy.growth_of(at, cut.near[class], 1)
          - entropy.growth_of(sorted.size - at - 1, cut.far[class] - 1, 1)
  }

  if class < splitter.class_count {
    prove near == cut.near.with_item_at(class, cut.near[class] + 1)
    prove far == cut.far.with_item_at(class, cut.far[class] - 1)
    growth_is_exact(entropy, cut.near, class, 1)
  }
}

// How many examples of each class are on each side.
spec data Sides { near: [Int], far: [Int] }

// Each group's class is still as it was at the start, and the whole group is among the final sides.
spec fn can_join(groups: [Group], start: Sides, placed: Sides, final: Sides) -> Bool {
  is_within(placed.near, final.near)
    and is_within(placed.far, final.far)
    and final.near.size == final.far.size
    and (every group in groups {
      class = group.class
      class < final.near.size
        and start.near.get(class) == placed.near[class]
        and start.far.get(class) == placed.far[class]
        and final.near[class] + final.far[class]
          == placed.near[class] + placed.far[class] + group.count
    })
    and every j in 0..groups.size {
      every i in 0..groups.size { i == j or groups[i].class != groups[j].class }
    }
}

proof fn placing_whole_groups_is_best(
  entropy: Entropy,
  groups: [Group],
  start: Sides,
  placed: Sides,
  final: Sides,
) {
  require can_join(groups, start, placed, final)
  require final.near.sum() + final.far.sum() <= entropy.capacity()
  claim smooth_split(entropy, final.near, final.far)
    >= smooth_split(entropy, placed.near, placed.far)
      + least_growth_of(entropy, start.near, start.far, placed.near.sum(), placed.far.sum(), groups)
  decreases groups.size

  if groups.first() is some(Group { class, count }) {
    spec on_near = final.near[class] - placed.near[class]
    spec on_far = final.far[class] - placed.far[class]
    one_side_is_best(entropy, final.near, final.far, class, on_near, on_far)

    spec placed_near = Sides {
      ..placed,
      near: placed.near.with_item_at(class, placed.near[class] + count),
    }

    spec final_near = Sides {
      near: final.near.with_item_at(class, final.near[class] + on_far),
      far: final.far.with_item_at(class, final.far[class] + -on_far),
    }

    growth_is_exact(entropy, placed.near, class, count)
    growth_is_exact(entropy, final.near, class, on_far)
    growth_is_exact(entropy, final.far, class, -on_far)
    placing_whole_groups_is_best(entropy, groups[1..], start, placed_near, final_near)

    spec placed_far = Sides {
      ..placed,
      far: placed.far.with_item_at(class, placed.far[class] + count),
    }

    spec final_far = Sides {
      near: final.near.with_item_at(class, final.near[class] + -on_near),
      far: final.far.with_item_at(class, final.far[class] + on_near),
    }

    growth_is_exact(entropy, placed.far, class, count)
    growth_is_exact(entropy, final.near, class, -on_near)
    growth_is_exact(entropy, final.far, class, on_near)
    placing_whole_groups_is_best(entropy, groups[1..], start, placed_far, final_far)
  } else {
    leaving_out_never_raises(entropy, placed.near, final.near, final.near.size)
    leaving_out_never_raises(entropy, placed.far, final.far, final.far.size)
  }
}

proof fn sides_can_swap(
  entropy: Entropy,
  near: [Int],
  far: [Int],
  near_size: Int,
  far_size: Int,
  groups: [Group],
) {
  claim least_growth_of(entropy, near, far, near_size, far_size, groups)
    == least_growth_of(entropy, far, near, far_size, near_size, groups)
  decreases groups.size

  if groups.first() is some(group) {
    sides_can_swap(entropy, near, far, near_size + group.count, far_size, groups[1..])
    sides_can_swap(entropy, near, far, near_size, far_size + group.count, groups[1..])
  }
}

spec fn sides_at(splitter: Splitter, readings: [Reading], threshold: F64) -> Sides {
  Sides {
    near: splitter.counts_of(near_side(readings, threshold)),
    far: splitter.counts_of(far_side(readings, threshold)),
  }
}

spec fn adds_up_to(sides: Sides, totals: [Int]) -> Bool {
  sides.near.size == totals.size
    and sides.far.size == totals.size
    and every class in 0..totals.size { sides.near[class] + sides.far[class] == totals[class] }
}

proof fn sides_add_up(splitter: Splitter, readings: [Reading], threshold: F64) {
  claim adds_up_to(sides_at(splitter, readings, threshold), splitter.counts_of(readings))
}

proof fn sums_add_up(sides: Sides, totals: [Int]) {
  require adds_up_to(sides, totals)
  claim sides.near.sum() + sides.far.sum() == totals.sum()
  decreases totals.size

  spec last = totals.size - 1
  if last >= 0 {
    sums_add_up(Sides { near: sides.near[..last], far: sides.far[..last] }, totals[..last])
  }
}

proof fn sides_only_grow(splitter: Splitter, all: [Reading], count: Int, threshold: F64) {
  require 0 <= count <= all.size
  claim is_within(
    sides_at(splitter, all[..count], threshold).near,
    sides_at(splitter, all, threshold).near,
  )
  claim is_within(
    sides_at(splitter, all[..count], threshold).far,
    sides_at(splitter, all, threshold).far,
  )

  prove near_side(all, threshold)
    == near_side(all[..count], threshold) + near_side(all[count..], threshold)
  prove far_side(all, threshold)
    == far_side(all[..count], threshold) + far_side(all[count..], threshold)
}

// No way to go on gives a split that's below the floor of the measured readings' sides.
proof fn floor_is_a_floor(
  splitter: Splitter,
  all: [Reading],
  measured: [Reading],
  totals: [Int],
  groups: [Group],
  threshold: F64,
) {
  require completes(splitter, all, measured, totals)
  require are_remaining(groups, totals, splitter.counts_of(measured))

  spec entropy = splitter.entropy
  spec start = sides_at(splitter, measured, threshold)
  spec final = sides_at(splitter, all, threshold)

  claim splitter.disorder_at(all, threshold) + 2 * entropy.side_error(totals.size)
    >= floor_of(entropy, start.near, start.far, groups)

  sides_only_grow(splitter, all, measured.size, threshold)
  sides_add_up(splitter, measured, threshold)
  sums_add_up(final, totals)
  placing_whole_groups_is_best(entropy, groups, start, start, final)
  disorders_are_close(entropy, final.near)
  disorders_are_close(entropy, final.far)
}

// A threshold that's allowed in the end makes one of the cuts that were tried, or its mirror.
proof fn threshold_was_tried(
  splitter: Splitter,
  all: [Reading],
  measured: [Reading],
  sorted: [Reading],
  groups: [Group],
  limit: Int,
  threshold: F64,
) {
  require is_permutation(measured, sorted), is_in_order(sorted), sorted.size > 0
  require measured.size <= all.size, identical(all[..measured.size], measured)
  require splitter.allows(all, threshold)
  require has_no_hope_before(sorted.size, sorted, groups, splitter, limit)

  spec sides = sides_at(splitter, measured, threshold)

  claim floor_of(splitter.entropy, sides.near, sides.far, groups) > limit

  prove every at, reading in measured { identical(reading, all[at]) }
  prove splitting.is_clear(measured, threshold)
  splitting.order_is_ignored(splitter, measured, sorted, threshold)
  threshold_makes_a_cut(sorted, threshold)
  spec cut = near_side(sorted, threshold).size
  prove sides.near == splitter.counts_of(sorted[..cut])
    and sides.far == splitter.counts_of(sorted[cut..])
  if cut == sorted.size {
    sides_can_swap(
      splitter.entropy,
      sides.near,
      sides.far,
      sides.near.sum(),
      sides.far.sum(),
      groups,
    )
    prove floor_at(0, sorted, groups, splitter) > limit
    prove sides.far == splitter.counts_of(sorted[..0])
      and sides.near == splitter.counts_of(sorted[0..])
    prove floor_of(splitter.entropy, sides.far, sides.near, groups) > limit
  } else {
    prove cut == 0 or sorted[cut - 1].distance.is_below(sorted[cut].distance)
    prove floor_at(cut, sorted, groups, splitter) > limit
  }
}

proof fn no_cut_means_no_split(
  splitter: Splitter,
  measured: [Reading],
  sorted: [Reading],
  totals: [Int],
  groups: [Group],
  max_disorder: Int,
) {
  spec limit = max_disorder + 2 * splitter.entropy.side_error(totals.size)

  require is_permutation(measured, sorted), is_in_order(sorted)
  require are_remaining(groups, totals, splitter.counts_of(measured))
  require has_no_hope_before(sorted.size, sorted, groups, splitter, limit)
  require Int.min_value() <= limit <= Int.max_value(), groups.size <= Size.max_items()

  claim if measured.size > 0 { rules_out(splitter, measured, totals, max_disorder) }

  prove every all: List<Reading> {
    if measured.size > 0 and completes(splitter, all, measured, totals) {
      falls_short(splitter, all, max_disorder)
    }
  } by {
    prove every threshold: F64 {
      if splitter.allows(all, threshold) { splitter.disorder_at(all, threshold) > max_disorder }
    } by {
      threshold_was_tried(splitter, all, measured, sorted, groups, limit, threshold)
      floor_is_a_floor(splitter, all, measured, totals, groups, threshold)
    }
  }
}
