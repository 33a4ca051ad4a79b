// A setting, with the response that the C module gives for it.
import ./device { Band, Decibels, Device, Pitch, Step }
import ./old_module { OldModule, Response }

// Only `Trial.run` can make one, so a response can't be paired with the wrong steps.
pub type Trial { pub readonly steps: List<Step>, pub readonly response: List<Response> }

pub fn Trial.run(device: Device, steps: [Step]) -> Trial {
  require steps.size == device.bands.size

  Trial { steps, response: OldModule.response(device.bands, steps, device.curve) }
}

pub fn Trial.is_in_range(self, bands: [Band]) -> Bool {
  require @steps.size == bands.size

  for i, band in bands {
    if not (band.min_step <= @steps[i] <= band.max_step) { return false }
  }

  true
}

pub fn Trial.whistles_at(self, curve: [Pitch], at: Size) -> Bool {
  require @response.size == curve.size, at < curve.size

  @response[at] > curve[at].ceiling_db
}

// Returns the position of the first pitch at which the response is above the ceiling.
pub fn Trial.first_whistle(self, curve: [Pitch]) -> Size? {
  require @response.size == curve.size

  for at in 0..curve.size {
    if @whistles_at(curve, at) { return at }
  }

  none
}

pub fn Trial.is_valid(self, device: Device) -> Bool {
  require @steps.size == device.bands.size, @response.size == device.curve.size

  @is_in_range(device.bands) and @first_whistle(device.curve) is none
}

// This is positive where the device is louder than the target.
pub fn Trial.error_at(self, curve: [Pitch], at: Size) -> Decibels {
  require @response.size == curve.size, at < curve.size

  @response[at] - curve[at].target_db
}

pub fn Trial.worst_error(self, curve: [Pitch]) -> Decibels {
  require @response.size == curve.size

  var worst = Decibels(0)
  for at in 0..curve.size { worst = max(worst, @error_at(curve, at).abs()) }
  worst
}
