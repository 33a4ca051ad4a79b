// A set of settings that the search can rule out all at once. Levels are in hundredths of a dB.
import ./device { Step }
import ./gains { Gains }

// Lower is better. The sum of the squared errors breaks ties, or else one pitch that can't be
// helped would excuse ripples of that size at all the others.
pub data Score { worst: Int, squares: i128 }

Score is Ordered

// Every setting in which each band's step is from its `low` to its `high`. Turning a band up never
// makes a pitch quieter, so those two settings bound the errors of all the others.
pub type Region {
  pub readonly low: List<Step>,
  pub readonly high: List<Step>,
  low_errors: List<Int>,
  high_errors: List<Int>,
}

// The region that holds just one setting.
pub fn Region.of(gains: Gains, steps: [Step]) -> Region {
  errors = gains.errors(steps)
  Region { low: steps, high: steps, low_errors: errors, high_errors: errors }
}

fn replace_row(edit errors: [Int], removed: [Int], added: [Int]) {
  require removed.size == errors.size, added.size == errors.size

  for at in 0..errors.size { errors[at] += added[at] - removed[at] }
}

pub fn Region.set_low(edit self, gains: Gains, band: Size, step: Step) {
  replace_row(edit @low_errors, gains.row(band, @low[band]), gains.row(band, step))
  @low[band] = step
}

pub fn Region.set_high(edit self, gains: Gains, band: Size, step: Step) {
  replace_row(edit @high_errors, gains.row(band, @high[band]), gains.row(band, step))
  @high[band] = step
}

// No setting in the region scores better than this. If there's only one, this is its score.
pub fn Region.best_case(self) -> Score {
  var worst = 0, squares = i128(0)
  for at, low_error in @low_errors {
    error = max(0, max(low_error, -@high_errors[at]))
    worst = max(worst, error)
    squares += i128(error) * error
  }

  Score { worst, squares }
}

// Whether `band` at `step` is too loud at some pitch, even with every other band at its lowest.
fn Region.is_too_loud(self, gains: Gains, band: Size, step: Step, max_error: Int) -> Bool {
  lowest = gains.row(band, @low[band])
  for at, gain in gains.row(band, step) {
    if @low_errors[at] - lowest[at] + gain > min(max_error, gains.ceiling_errors[at]) {
      return true
    }
  }

  false
}

// Whether `band` at `step` is too quiet at some pitch, even with every other band at its highest.
fn Region.is_too_quiet(self, gains: Gains, band: Size, step: Step, max_error: Int) -> Bool {
  highest = gains.row(band, @high[band])
  for at, gain in gains.row(band, step) {
    if @high_errors[at] - highest[at] + gain < -max_error { return true }
  }

  false
}

// Returns the first step from `low` to `high` that passes the test, or `high + 1` if none does.
// Every step above one that passes has to pass too.
fn first_step_where(low: Step, high: Step, passes: fn(Step) -> Bool) -> Int {
  var from: Int = low, to = high + 1
  while from < to {
    middle = (from + to).floor_div(2)
    if passes(middle) { to = middle } else { from = middle + 1 }
  }

  from
}

// Drops steps that can't be part of a setting that stays under the ceiling and within `max_error`
// of the target. Returns false if there's no such setting here. True only means that there may be,
// unless just one setting is left.
pub fn Region.narrow(edit self, gains: Gains, max_error: Int) -> Bool {
  loop {
    for at, low_error in @low_errors {
      quietest = max(low_error, -max_error)
      loudest = min(@high_errors[at], min(max_error, gains.ceiling_errors[at]))
      if quietest > loudest { return false }
    }

    var has_shrunk = false
    for band in 0..@low.size {
      (low, high) = (@low[band], @high[band])
      if low == high { continue }

      if @is_too_loud(gains, band, high, max_error) {
        top = first_step_where(low, high, step => @is_too_loud(gains, band, step, max_error)) - 1
        if top < low { return false }
        @set_high(gains, band, top)
        has_shrunk = true
      }

      if @is_too_quiet(gains, band, low, max_error) {
        bottom = first_step_where(
          low,
          @high[band],
          step => not @is_too_quiet(gains, band, step, max_error),
        )
        if bottom > @high[band] { return false }
        @set_low(gains, band, bottom)
        has_shrunk = true
      }
    }

    if not has_shrunk { return true }
  }
}
