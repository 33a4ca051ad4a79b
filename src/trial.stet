// A setting, with the response that the C module gives for it.
import ./device { Band, Curve, Decibels, Device, Pitch, Step }
import ./old_module { OldModule, Response }

// Only `Trial.run` can make one, so a response can't be paired with the wrong steps.
pub type Trial { pub readonly steps: List<Step>, pub readonly response: List<Response> }

// The rules in the spec's terms, for the claims. They share no code with the methods below.
pub spec fn within_ranges(bands: [Band], steps: [Step]) -> Bool {
  steps.size == bands.size and every i, band in bands { band.min_step <= steps[i] <= band.max_step }
}

pub spec fn under_ceiling(curve: [Pitch], response: [Response]) -> Bool {
  response.size == curve.size and every at, pitch in curve { response[at] <= pitch.ceiling_db }
}

// Whether the response is within `limit` of every target.
pub spec fn follows_target(curve: [Pitch], response: [Response], limit: Decibels) -> Bool {
  response.size == curve.size and every at, pitch in curve {
    if pitch.target_db is some(target) { -limit <= response[at] - target <= limit }
  }
}

// Whether the worst miss is at most `miss`. With 0, that says that every tolerance is met.
pub spec fn misses_by_at_most(curve: [Pitch], response: [Response], miss: Int) -> Bool {
  miss >= 0
    and response.size == curve.size
    and every at, pitch in curve { not misses_by_more(pitch, response[at], miss) }
}

// `miss` is in hundredths of a dB.
pub spec fn misses_by_more(pitch: Pitch, gain: Response, miss: Int) -> Bool {
  pitch.target_db is some(target)
    and pitch.tolerance_db is some(tolerance)
    and (gain.units - target.units).abs() > tolerance.units + miss
}

// Whether the worst miss is less than `miss`, or is the same and goes with a worst error of at most
// `worst`.
pub spec fn does_as_well_as(
  curve: [Pitch],
  response: [Response],
  miss: Int,
  worst: Decibels,
) -> Bool {
  misses_by_at_most(curve, response, miss - 1)
    or (misses_by_at_most(curve, response, miss) and follows_target(curve, response, worst))
}

// The C module gave this response to these steps.
pub spec fn was_answered(device: Device, trial: Trial) -> Bool {
  any OldModule.response(bands, steps, curve) returned response {
    bands == device.bands
      and curve == device.curve
      and steps == trial.steps
      and response == trial.response
  }
}

pub fn Trial.run(device: Device, steps: [Step]) -> Trial {
  require steps.size == device.bands.size

  Trial { steps, response: OldModule.response(device.bands, steps, device.curve) }
}

pub fn Trial.is_in_range(self, bands: [Band]) -> Bool {
  require @steps.size == bands.size
  claim result == within_ranges(bands, @steps)

  for i, band in bands {
    if not (band.min_step <= @steps[i] <= band.max_step) { return false }
  }

  true
}

pub fn Trial.whistles_at(self, curve: [Pitch], at: Size) -> Bool {
  require @response.size == curve.size, at < curve.size

  @response[at] > curve[at].ceiling_db
}

// Returns the position of the first pitch at which the response is above the ceiling.
pub fn Trial.first_whistle(self, curve: [Pitch]) -> Size? {
  require @response.size == curve.size
  claim (result is none) == under_ceiling(curve, @response)
  claim if result is some(at) { at < curve.size and @response[at] > curve[at].ceiling_db }

  for at in 0..curve.size {
    if @whistles_at(curve, at) { return at }
  }

  none
}

// It's in range and under the ceiling, though it may miss a tolerance.
pub fn Trial.is_safe(self, device: Device) -> Bool {
  require @steps.size == device.bands.size, @response.size == device.curve.size

  @is_in_range(device.bands) and @first_whistle(device.curve) is none
}

// This is positive where the device is louder than the target, and none if there's no target.
pub fn Trial.error_at(self, curve: [Pitch], at: Size) -> Decibels? {
  require @response.size == curve.size, at < curve.size

  @response[at] - (try curve[at].target_db)
}

pub fn Trial.worst_error(self, curve: Curve) -> Decibels {
  require @response.size == curve.size
  claim follows_target(curve, @response, result)
  claim any at, pitch in curve {
    pitch.target_db is some(target)
      and (@response[at] - target == result or target - @response[at] == result)
  }

  var worst = Decibels(0)
  for at in 0..curve.size {
    invariant worst == 0 or any i in 0..at {
      curve[i].target_db is some(target)
        and (@response[i] - target == worst or target - @response[i] == worst)
    }

    if @error_at(curve, at) is some(error) { worst = max(worst, error.abs()) }
  }

  worst
}

// How far the size of the error passes the pitch's tolerance, or 0 if it doesn't.
pub fn Trial.miss_at(self, curve: [Pitch], at: Size) -> Decibels {
  require @response.size == curve.size, at < curve.size

  tolerance = curve[at].tolerance_db else return 0
  error = @error_at(curve, at) else panic("a pitch with a tolerance has a target")
  max(error.abs() - tolerance, 0)
}

pub fn Trial.worst_miss(self, curve: [Pitch]) -> Decibels {
  require @response.size == curve.size
  claim result >= 0
  claim every miss: Int {
    misses_by_at_most(curve, @response, miss) == (result.units <= miss)
  }

  var worst = Decibels(0)
  for at in 0..curve.size { worst = max(worst, @miss_at(curve, at)) }
  worst
}
