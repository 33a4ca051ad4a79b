// Lemmas that carry what's known of the table over to the device.
part of sums

// Where the bands add, the table judges a setting as the spec does.
pub proof fn table_agrees(device: Device, gains: Gains) {
  require gains.describes(device)
  claim every steps: List<Step> { gains.allows(steps) == within_ranges(device.bands, steps) }
  claim every steps: List<Step>, response: List<Response> {
    if is_sum(device.curve, gains, steps, response) {
      gains.is_under_ceiling(steps) == under_ceiling(device.curve, response)
    }
  }

  claim every steps: List<Step>, response: List<Response>, limit: Decibels {
    if is_sum(device.curve, gains, steps, response) {
      gains.is_within(steps, limit.units) == follows_target(device.curve, response, limit)
    }
  }

  claim every steps: List<Step>, response: List<Response>, miss: Int {
    if is_sum(device.curve, gains, steps, response) {
      gains.misses_by_at_most(steps, miss) == misses_by_at_most(device.curve, response, miss)
    }
  }

  claim every steps: List<Step>, response: List<Response>, miss: Int, worst: Decibels {
    if is_sum(device.curve, gains, steps, response) {
      gains.does_as_well_as(steps, miss, worst.units)
        == does_as_well_as(device.curve, response, miss, worst)
    }
  }
}

pub proof fn lowest_is_quietest(
  device: Device,
  gains: Gains,
  lowest: [Step],
  quietest: [Response],
  at: Int,
) {
  require gains.describes(device),
    lowest == device.bands.map(band => band.min_step),
    0 <= at < device.curve.size
  claim every steps: List<Step>, response: List<Response> {
    if is_sum(device.curve, gains, lowest, quietest)
        and within_ranges(device.bands, steps)
        and is_sum(device.curve, gains, steps, response) {
      response[at] >= quietest[at]
    }
  } by {
    error_never_falls(gains, lowest, steps, at)
  }
}
