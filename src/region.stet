// A set of settings that the search can rule out all at once. Levels are in hundredths of a dB.
part proofs/region

import ./bounds { Bounds }
import ./device { Step }
import ./gains { Gains, error_never_falls, is_at_most, one_band_moved }

// Lower is better. The worst miss counts first, and then the worst error. The sum of the squared
// errors breaks ties, or else one pitch that can't be helped would excuse ripples of that size at
// all the others.
pub data Score { miss: Int, worst: Int, squares: i128 }

Score is Ordered

// Every setting in which each band's step is from its `low` to its `high`. Turning a band up never
// makes a pitch quieter, so those two settings bound the errors of all the others.
pub type Region {
  pub readonly low: List<Step>,
  pub readonly high: List<Step>,
  low_errors: List<Int>,
  high_errors: List<Int>,
}

pub spec fn Region.covers(self, steps: [Step]) -> Bool {
  is_at_most(@low, steps) and is_at_most(steps, @high)
}

// Both ends are in range and in order, and the errors that are kept for them are the table's.
pub spec fn Region.matches(self, gains: Gains) -> Bool {
  gains.allows(@low)
    and gains.allows(@high)
    and is_at_most(@low, @high)
    and are_errors(gains, @low, @low_errors)
    and are_errors(gains, @high, @high_errors)
}

spec fn are_errors(gains: Gains, steps: [Step], errors: [Int]) -> Bool {
  errors.size == gains.base_errors.size
    and every at in 0..errors.size { errors[at] == gains.error(steps, at) }
}

// The region that holds just one setting.
pub fn Region.of(gains: Gains, steps: [Step]) -> Region {
  claim result.low == steps and result.high == steps
  claim if gains.allows(steps) { result.matches(gains) }

  errors = gains.errors(steps)
  Region { low: steps, high: steps, low_errors: errors, high_errors: errors }
}

fn replace_row(edit errors: [Int], removed: [Int], added: [Int]) {
  require removed.size == errors.size, added.size == errors.size
  claim errors.size == old errors.size
  claim every at in 0..errors.size { errors[at] == (old errors)[at] + added[at] - removed[at] }

  for at in 0..errors.size { errors[at] += added[at] - removed[at] }
}

pub fn Region.set_low(edit self, gains: Gains, band: Size, step: Step) {
  proved require @matches(gains), gains.has_step(band, step), step <= @high[band]
  claim @matches(gains)
  claim @low == (old @low).with_item_at(band, step) and @high == old @high

  replace_row(edit @low_errors, gains.row(band, @low[band]), gains.row(band, step))
  @low[band] = step
  prove every at in 0..@low_errors.size { @low_errors[at] == gains.error(@low, at) } by {
    one_band_moved(gains, old @low, band, step, at)
  }
}

pub fn Region.set_high(edit self, gains: Gains, band: Size, step: Step) {
  proved require @matches(gains), gains.has_step(band, step), step >= @low[band]
  claim @matches(gains)
  claim @high == (old @high).with_item_at(band, step) and @low == old @low

  replace_row(edit @high_errors, gains.row(band, @high[band]), gains.row(band, step))
  @high[band] = step
  prove every at in 0..@high_errors.size { @high_errors[at] == gains.error(@high, at) } by {
    one_band_moved(gains, old @high, band, step, at)
  }
}

// At each pitch the errors lie between two bounds. This is how far that interval is from 0.
spec fn Region.least_error(self, at: Int) -> Int {
  max(0, max(@low_errors.get(at) else 0, -(@high_errors.get(at) else 0)))
}

// `worst` is the largest of those at a pitch with a target.
pub spec fn Region.is_least_worst(self, gains: Gains, worst: Int) -> Bool {
  (every at, has_target in gains.has_target {
    if has_target { @least_error(at) <= worst }
  })
    and (worst == 0
      or any at, has_target in gains.has_target { has_target and @least_error(at) == worst })
}

// `miss` is the furthest that one of them passes its tolerance.
pub spec fn Region.is_least_miss(self, gains: Gains, miss: Int) -> Bool {
  miss >= 0
    and (every at, tolerance in gains.tolerances {
      if tolerance is some(size) { @least_error(at) <= size + miss }
    })
    and (miss == 0 or any at, tolerance in gains.tolerances {
      tolerance is some(size) and @least_error(at) == size + miss
    })
}

// No setting in the region scores better than this. If there's only one, this is its score.
pub fn Region.best_case(self, gains: Gains) -> Score {
  claim if @matches(gains) { @is_least_worst(gains, result.worst) }
  claim if @matches(gains) { @is_least_miss(gains, result.miss) }

  var miss = 0, worst = 0, squares = i128(0)
  for at, low_error in @low_errors {
    if not gains.has_target[at] { continue }
    error = max(0, max(low_error, -@high_errors[at]))
    if gains.tolerances[at] is some(tolerance) { miss = max(miss, error - tolerance) }
    worst = max(worst, error)
    squares += i128(error) * error
  }

  Score { miss, worst, squares }
}

// Whether `band` at `step` is too loud at some pitch, even with every other band at its lowest.
fn Region.is_too_loud(self, gains: Gains, band: Size, step: Step, bounds: Bounds) -> Bool {
  claim if @matches(gains) { result == @is_loud(gains, band, step, bounds) }

  lowest = gains.row(band, @low[band])
  for at, gain in gains.row(band, step) {
    if @low_errors[at] - lowest[at] + gain > bounds.loudest[at] { return true }
  }

  false
}

// Whether `band` at `step` is too quiet at some pitch, even with every other band at its highest.
fn Region.is_too_quiet(self, gains: Gains, band: Size, step: Step, bounds: Bounds) -> Bool {
  claim if @matches(gains) { result == @is_quiet(gains, band, step, bounds) }

  highest = gains.row(band, @high[band])
  for at, gain in gains.row(band, step) {
    if @high_errors[at] - highest[at] + gain < bounds.quietest[at] { return true }
  }

  false
}

// Returns the first step from `low` to `high` that passes the test, or `high + 1` if none does.
// Every step above one that passes has to pass too.
fn first_step_where(low: Step, high: Step, passes: fn(Step) -> Bool) -> Int {
  claim if low <= high { low <= result <= high + 1 }
  claim if low <= result <= high { passes(result) }
  claim if low < result <= high + 1 { not passes(result - 1) }

  var from: Int = low, to = high + 1
  while from < to {
    middle = (from + to).floor_div(2)
    if passes(middle) { to = middle } else { from = middle + 1 }
  }

  from
}

// Drops steps that can't be part of a setting within the bounds. Returns false if there's no such
// setting here. True only means that there may be, unless just one setting is left.
pub fn Region.narrow(edit self, gains: Gains, bounds: Bounds) -> Bool {
  proved require @matches(gains), bounds.loudest.size == gains.base_errors.size
  claim @matches(gains)

  // No setting that's good enough is dropped.
  claim every steps: List<Step> {
    if (old self).covers(steps) and bounds.admits(gains, steps) { result and @covers(steps) }
  }

  // If one setting is left, it's good enough.
  claim if result and @low == @high { bounds.admits(gains, @low) }

  loop {
    invariant @matches(gains)

    // Each pass only drops steps that no good setting has.
    invariant every steps: List<Step> {
      if (old self).covers(steps) and bounds.admits(gains, steps) { @covers(steps) }
    }

    for at, low_error in @low_errors {
      invariant every i in 0..at { not @is_outside(bounds, i) }

      quietest = max(low_error, bounds.quietest[at])
      loudest = min(@high_errors[at], bounds.loudest[at])
      if quietest > loudest {
        proof none_good_at(self, gains, bounds, at)
        return false
      }
    }

    var has_shrunk = false
    spec checked = self
    for band in 0..@low.size {
      invariant @matches(gains)
      invariant has_shrunk or self == checked
      invariant every steps: List<Step> {
        if (old self).covers(steps) and bounds.admits(gains, steps) { @covers(steps) }
      }

      (low, high) = (@low[band], @high[band])
      if low == high { continue }

      if @is_too_loud(gains, band, high, bounds) {
        top = first_step_where(low, high, step => @is_too_loud(gains, band, step, bounds)) - 1
        proof none_good_from(self, gains, band, top + 1, bounds)
        if top < low { return false }
        @set_high(gains, band, top)
        has_shrunk = true
      }

      if @is_too_quiet(gains, band, low, bounds) {
        bottom =
          first_step_where(low, @high[band], step => not @is_too_quiet(gains, band, step, bounds))
        proof none_good_up_to(self, gains, band, bottom - 1, bounds)
        if bottom > @high[band] { return false }
        @set_low(gains, band, bottom)
        has_shrunk = true
      }
    }

    if not has_shrunk { return true }
  }
}
