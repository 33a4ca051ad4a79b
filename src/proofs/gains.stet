// Lemmas about the errors that the table gives.
part of gains

proof fn one_more_band(gains: Gains, steps: [Step], band: Int, at: Int) {
  require 0 <= band < steps.size
  claim gains.error(steps[..band + 1], at)
    == gains.error(steps[..band], at) + gains.gain(band, steps[band], at)

  sum_same(
    range_list(0, band),
    i => gains.gain(i, steps[..band + 1].get(i) else 0, at),
    i => gains.gain(i, steps[..band].get(i) else 0, at),
  )
}

// Turning a band up by any number of steps never makes a pitch quieter.
pub proof fn gain_never_falls(gains: Gains, band: Int, low: Int, high: Int, at: Int) {
  require gains.has_step(band, low), gains.has_step(band, high), low <= high
  decreases high - low
  claim gains.gain(band, low, at) <= gains.gain(band, high, at)

  if low < high { gain_never_falls(gains, band, low, high - 1, at) }
}

pub spec fn is_at_most(low: [Step], high: [Step]) -> Bool {
  low.size == high.size and every band in 0..low.size { low[band] <= high[band] }
}

// Nor does turning any number of bands up.
pub proof fn error_never_falls(gains: Gains, low: [Step], high: [Step], at: Int) {
  require gains.allows(low), gains.allows(high), is_at_most(low, high)
  claim gains.error(low, at) <= gains.error(high, at)

  prove every band in 0..low.size {
    gains.gain(band, low[band], at) <= gains.gain(band, high[band], at)
  } by {
    gain_never_falls(gains, band, low[band], high[band], at)
  }
}

// Moving one band changes the error by the change in that band's gain.
pub proof fn one_band_moved(gains: Gains, steps: [Step], band: Int, step: Step, at: Int) {
  require 0 <= band < steps.size
  claim gains.error(steps.with_item_at(band, step), at)
    == gains.error(steps, at) - gains.gain(band, steps[band], at) + gains.gain(band, step, at)

  moved = steps.with_item_at(band, step)
  sum_differs_at(
    range_list(0, steps.size),
    band,
    i => gains.gain(i, steps.get(i) else 0, at),
    i => gains.gain(i, moved.get(i) else 0, at),
  )
}
