// Whether the bands add: whether the C module's response is the sum that the table of gains gives.
part proofs/sums

import ./device { Decibels, Device, Pitch, Step }
import ./gains { Gains, error_never_falls, origin }
import ./old_module { OldModule, Response }
import ./trial {
  Trial, does_as_well_as, follows_target, misses_by_at_most, under_ceiling, within_ranges,
}

// At each pitch, the response is the base gain plus what each band was measured to add by itself.
pub spec fn is_sum(curve: [Pitch], gains: Gains, steps: [Step], response: [Response]) -> Bool {
  response.size == curve.size and every at, pitch in curve {
    response[at].units == pitch.base_db.units + gains.total(steps, at)
  }
}

// The setting is in range, its bands' gains add, and it's under the ceiling.
spec fn is_safe_sum(device: Device, gains: Gains, steps: [Step], response: [Response]) -> Bool {
  within_ranges(device.bands, steps)
    and is_sum(device.curve, gains, steps, response)
    and under_ceiling(device.curve, response)
}

// No such setting has a smaller worst miss than the response `least`.
pub spec fn is_least_miss_sum(device: Device, gains: Gains, least: [Response]) -> Bool {
  every steps: List<Step>, response: List<Response>, miss: Int {
    if is_safe_sum(device, gains, steps, response)
        and misses_by_at_most(device.curve, response, miss) {
      misses_by_at_most(device.curve, least, miss)
    }
  }
}

// None has a smaller worst miss than the response `best`, or the same one and a smaller worst
// error.
pub spec fn is_best_sum(device: Device, gains: Gains, best: [Response]) -> Bool {
  every steps: List<Step>, response: List<Response>, miss: Int, worst: Decibels {
    if is_safe_sum(device, gains, steps, response)
        and does_as_well_as(device.curve, response, miss, worst) {
      does_as_well_as(device.curve, best, miss, worst)
    }
  }
}

// For some setting in range, the C module gave a response that isn't that sum.
pub spec fn was_seen_not_to_add(device: Device, gains: Gains) -> Bool {
  any OldModule.response(bands, steps, curve) returned response {
    bands == device.bands
      and curve == device.curve
      and within_ranges(bands, steps)
      and not is_sum(curve, gains, steps, response)
  }
}

// The table gives the C module's response. It has no rows for steps that are out of range.
pub spec fn matches_table(device: Device, gains: Gains, trial: Trial) -> Bool {
  not within_ranges(device.bands, trial.steps)
    or is_sum(device.curve, gains, trial.steps, trial.response)
}

pub spec fn every_trial_added(device: Device, gains: Gains) -> Bool {
  every Trial.run(_, _) returned trial { matches_table(device, gains, trial) }
}

pub fn adds_up(device: Device, gains: Gains, trial: Trial) -> Bool {
  proved require gains.describes(device), trial.response.size == device.curve.size
  claim result == matches_table(device, gains, trial)

  if not trial.is_in_range(device.bands) { return true }
  errors = List.filled_by(device.curve.size, at => {
    (trial.response[at] - origin(device.curve[at])).units
  })

  errors == gains.errors(trial.steps)
}
