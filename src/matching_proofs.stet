// Why searching the windows gives the match that matching_model.stet describes. A comparison is
// written as `not (a < b)` where it has to hold for a NaN too.

part of matching

// It's the match that adding up every window in full would give.
pub spec fn is_closest(found: Match, windows: Windows, pattern: Pattern) -> Bool {
  to_beat = spec_sum_to_beat(windows, pattern)
  if windows.first_flat is some(start) and every other in 0..windows.size() {
    not (windows.sum_at(other, pattern, windows.length) < to_beat)
  } {
    return found.start == start
      and identical(found.distance, Estimate { value: distance_from_flat(pattern) })
  }

  sum = windows.sum_at(found.start, pattern, windows.length)
  least = if sum < to_beat { sum } else { to_beat }
  found.start < windows.size()
    and windows.is_least_before(windows.size(), found.start, least, pattern, to_beat)
    and identical(found.distance.value, (least / F64(windows.length)).sqrt())
    and identical(
      found.distance.slack,
      pattern.precision.spec_slack_at(windows.spec_blur_at(found.start), found.distance.value),
    )
}

spec fn spec_sum_to_beat(windows: Windows, pattern: Pattern) -> F64 {
  if windows.first_flat is none { return F64.infinity() }
  pattern.precision.spec_sum_to_beat(distance_from_flat(pattern))
}

pub spec fn Pairing.is_prepared_as(self, windows: Windows, pattern: Pattern) -> Bool {
  windows.is_of(@series, @excerpt.size, @comparison) and pattern.is_of(@excerpt, @comparison)
}

proof fn sums_agree(pairing: Pairing, windows: Windows, pattern: Pattern, start: Int, count: Int) {
  require pairing.is_prepared_as(windows, pattern)
  require 0 <= start < pairing.place_count(), 0 <= count <= windows.length
  require not pairing.is_flat_at(start)

  spec window = normalized(pairing.stretch_at(start), pairing.comparison)

  claim identical(
    windows.sum_at(start, pattern, count),
    squared_differences(window, pattern.values, count, pairing.squaring_at(start)),
  )

  decreases count

  if count > 0 { sums_agree(pairing, windows, pattern, start, count - 1) }
}

proof fn least_sum_is_least(pairing: Pairing, end: Int) {
  spec least = pairing.least_sum(end)
  spec place = pairing.closest_place(end)

  claim if least < pairing.sum_to_beat() {
    identical(least, pairing.sum_at(place)) and place < end
  } else {
    identical(least, pairing.sum_to_beat()) and place == 0
  }

  claim every other in 0..end { not (pairing.sum_at(other) < least) }
  claim every other in 0..place { not (pairing.sum_at(other) <= least) }

  decreases end

  if end > 0 { least_sum_is_least(pairing, end - 1) }
}

proof fn every_sum_agrees(pairing: Pairing, windows: Windows, pattern: Pattern) {
  require pairing.is_prepared_as(windows, pattern)
  claim pattern.values.size == windows.length and pairing.length() == windows.length
  claim every start in 0..pairing.place_count() {
    if not pairing.is_flat_at(start) {
      identical(windows.sum_at(start, pattern, windows.length), pairing.sum_at(start))
    }
  } by {
    if not pairing.is_flat_at(start) {
      sums_agree(pairing, windows, pattern, start, windows.length)
    }
  }

  claim every start in 0..windows.size() {
    if start >= pairing.place_count() or pairing.is_flat_at(start) {
      not (windows.sum_at(start, pattern, windows.length) < F64.infinity())
    }
  } by {
    if start >= pairing.place_count() or pairing.is_flat_at(start) {
      unmeasured_is_far(windows, start, pattern, windows.length)
    }
  }

  claim every start in 0..pairing.place_count() {
    if pairing.is_flat_at(start) { pairing.sum_at(start) == F64.infinity() }
  }
}

proof fn flat_places_agree(pairing: Pairing, windows: Windows, pattern: Pattern) {
  require pairing.is_prepared_as(windows, pattern)
  claim pairing.first_flat() == (windows.first_flat else pairing.place_count())
  claim (windows.first_flat is none) == (pairing.first_flat() == pairing.place_count())
  claim identical(distance_from_flat(pattern), pairing.flat_distance())
  claim identical(spec_sum_to_beat(windows, pattern), pairing.sum_to_beat())
}

pub proof fn closest_has_the_distance(
  pairing: Pairing,
  windows: Windows,
  pattern: Pattern,
  closest: Match,
) {
  require pairing.is_prepared_as(windows, pattern), is_closest(closest, windows, pattern)
  claim closest.start == pairing.best_place()
  claim identical(closest.distance, pairing.distance())

  every_sum_agrees(pairing, windows, pattern)
  flat_places_agree(pairing, windows, pattern)
  least_sum_is_least(pairing, pairing.place_count())
}

proof fn first_tie_is_best_match(
  pairing: Pairing,
  windows: Windows,
  pattern: Pattern,
  closest: Match,
  start: Size,
) {
  require pairing.is_prepared_as(windows, pattern),
    windows.is_first_tie(start, closest.start, closest.distance, pattern)
  require closest.start == pairing.best_place()
  require identical(closest.distance, pairing.distance())
  claim pairing.is_best_match(start, closest.distance)

  every_sum_agrees(pairing, windows, pattern)
  prove every place in 0..pairing.place_count() {
    pairing.is_flat_at(place)
      or identical(
        pattern.precision.spec_tie_limit(windows.spec_blur_at(place), closest.distance),
        pairing.tie_limit(place, closest.distance),
      )
  }
}

pub proof fn flat_is_a_last_resort(pairing: Pairing, start: Int, distance: Estimate) {
  require pairing.is_best_match(start, distance), pairing.pairs_shape_with_flat(start)
  claim distance.value == 2.0 and distance.slack == 0.0 and pairing.fits_nowhere()

  unfold pairing.is_best_match(start, distance)
  least_sum_is_least(pairing, pairing.place_count())
  prove pairing.sum_at(start) == F64.infinity()
  prove not pairing.ties_at(start, distance)
  prove pairing.is_flat_best()
  unfold pairing.distance()
}
