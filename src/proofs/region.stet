// Why a region's two ends can rule out the settings between them.
part of region

// What `is_too_loud` finds.
spec fn Region.is_loud(self, gains: Gains, band: Int, step: Int, bounds: Bounds) -> Bool {
  any at in 0..gains.base_errors.size {
    bounds.is_above(at, moved_error(gains, @low, band, step, at))
  }
}

// What `is_too_quiet` finds.
spec fn Region.is_quiet(self, gains: Gains, band: Int, step: Int, bounds: Bounds) -> Bool {
  any at in 0..gains.base_errors.size {
    bounds.is_below(at, moved_error(gains, @high, band, step, at))
  }
}

// At this pitch, no error between the region's two ends is within the bounds.
spec fn Region.is_outside(self, bounds: Bounds, at: Int) -> Bool {
  (@low_errors.get(at) is some(low) and bounds.is_above(at, low))
    or (@high_errors.get(at) is some(high) and bounds.is_below(at, high))
    or (bounds.loudest.get(at) is some(loudest) and bounds.is_below(at, loudest))
}

// The error at one pitch if `band` is moved to `step`.
spec fn moved_error(gains: Gains, steps: [Step], band: Int, step: Int, at: Int) -> Int {
  gains.error(steps, at) - gains.gain(band, steps.get(band) else 0, at) + gains.gain(band, step, at)
}

proof fn ends_bound_errors(region: Region, gains: Gains, steps: [Step], at: Int) {
  require region.matches(gains), region.covers(steps), 0 <= at < gains.base_errors.size
  claim region.low_errors[at] <= gains.error(steps, at) <= region.high_errors[at]

  // The setting is reached by turning up from the low end, and the high end by turning up from it.
  error_never_falls(gains, region.low, steps, at)
  error_never_falls(gains, steps, region.high, at)
}

proof fn none_good_at(region: Region, gains: Gains, bounds: Bounds, at: Int) {
  require region.matches(gains), 0 <= at < gains.base_errors.size
  require region.is_outside(bounds, at)
  claim every steps: List<Step> {
    if region.covers(steps) { not bounds.admits(gains, steps) }
  } by {
    ends_bound_errors(region, gains, steps, at)
  }
}

// If a step is too loud, no good setting in the region has that step or a higher one.
proof fn none_good_from(region: Region, gains: Gains, band: Int, step: Step, bounds: Bounds) {
  require region.matches(gains),
    gains.has_step(band, step),
    region.is_loud(gains, band, step, bounds)
  claim every steps: List<Step> {
    if region.covers(steps) and steps[band] >= step { not bounds.admits(gains, steps) }
  } by {
    prove every at in 0..gains.base_errors.size {
      moved_error(gains, region.low, band, step, at) <= gains.error(steps, at)
    } by {
      one_band_moved(gains, region.low, band, step, at)
      error_never_falls(gains, region.low.with_item_at(band, step), steps, at)
    }
  }
}

// If a step is too quiet, no good setting in the region has that step or a lower one.
proof fn none_good_up_to(region: Region, gains: Gains, band: Int, step: Step, bounds: Bounds) {
  require region.matches(gains),
    gains.has_step(band, step),
    region.is_quiet(gains, band, step, bounds)
  claim every steps: List<Step> {
    if region.covers(steps) and steps[band] <= step { not bounds.admits(gains, steps) }
  } by {
    prove every at in 0..gains.base_errors.size {
      moved_error(gains, region.high, band, step, at) >= gains.error(steps, at)
    } by {
      one_band_moved(gains, region.high, band, step, at)
      error_never_falls(gains, steps, region.high.with_item_at(band, step), at)
    }
  }
}

// No setting in a region has a smaller worst miss or worst error than its best case, and a lone one
// has just those.
pub proof fn bounds_score(region: Region, gains: Gains, score: Score) {
  require region.matches(gains),
    region.is_least_miss(gains, score.miss),
    region.is_least_worst(gains, score.worst)
  claim every steps: List<Step>, limit: Int {
    if region.covers(steps) {
      (if gains.misses_by_at_most(steps, limit) { score.miss <= limit })
        and (if gains.is_within(steps, limit) { score.worst <= limit })
    }
  } by {
    prove every at in 0..gains.base_errors.size {
      region.low_errors[at] <= gains.error(steps, at) <= region.high_errors[at]
    } by {
      ends_bound_errors(region, gains, steps, at)
    }
  }

  claim if region.low == region.high {
    gains.misses_by_at_most(region.low, score.miss) and gains.is_within(region.low, score.worst)
  }
}
