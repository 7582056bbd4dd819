// What it means for a split to be the best, among all thresholds and with no sorting.

part of splitting

// The split is allowed, and no allowed threshold has less disorder. It's none only if no threshold
// is allowed.
pub spec fn Splitter.is_best(self, best: Split?, readings: [Reading]) -> Bool {
  (if best is some(split) {
    @allows(readings, split.threshold.high())
      and split.disorder == @disorder_at(readings, split.threshold.high())
  })
    and every threshold: F64 {
      if @allows(readings, threshold) {
        best is some(split) and split.disorder <= @disorder_at(readings, threshold)
      }
    }
}

pub spec fn Splitter.allows(self, readings: [Reading], threshold: F64) -> Bool {
  near_side(readings, threshold).size >= @min_examples
    and far_side(readings, threshold).size >= @min_examples
    and is_clear(readings, threshold)
}

// No reading's slack leaves it on both sides of the threshold.
pub spec fn is_clear(readings: [Reading], threshold: F64) -> Bool {
  every reading in readings {
    if reading.distance.low() <= threshold { reading.distance.high() <= threshold }
  }
}

pub spec fn Splitter.disorder_at(self, readings: [Reading], threshold: F64) -> Int {
  @disorder_in(near_side(readings, threshold)) + @disorder_in(far_side(readings, threshold))
}

pub spec fn near_side(readings: [Reading], threshold: F64) -> [Reading] {
  readings.filter(reading => reading.distance.low() <= threshold)
}

pub spec fn far_side(readings: [Reading], threshold: F64) -> [Reading] {
  readings.filter(reading => not (reading.distance.low() <= threshold))
}

spec fn Splitter.disorder_in(self, side: [Reading]) -> Int {
  @entropy.disorder_of(@counts_of(side))
}

pub spec fn Splitter.counts_of(self, readings: [Reading]) -> [Int] {
  range_list(0, @class_count).map(class => readings.count(reading => reading.class == class))
}
