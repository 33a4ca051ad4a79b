// Chooses the new setting. The search only proposes one, and the C module's response to it decides.
import ./device { Device, Pitch, Step }
import ./gains { Gains }
import ./old_module { OldModule, Response }
import ./search { Effort }
import ./trial { Trial }

// `by_band` is the old module's setting, and `joint` is the new one.
pub data Fit { by_band: Trial, joint: Trial }

// The response at this pitch is above the ceiling with every control at its lowest.
pub data NoSafeSetting { pitch: Pitch, response: Response }

// Returns the old setting if it's valid. Otherwise it turns every control down, a step at a time,
// which keeps the old curve's shape for the search to start from.
fn valid_start(device: Device, by_band: Trial) -> Trial {
  lowest = device.bands.map(band => band.min_step)
  var start = by_band
  while not start.is_valid(device) {
    if start.steps == lowest and start.first_whistle(device.curve) is some(at) {
      fail NoSafeSetting { pitch: device.curve[at], response: start.response[at] }
    }

    lowered: List<Step> = List.filled_by(device.bands.size, i => {
      (start.steps[i] - 1).clamp(device.bands[i].min_step, device.bands[i].max_step)
    })

    start = Trial.run(device, lowered)
  }

  start
}

pub fn fit(device: Device, effort: Effort) -> Fit {
  by_band = Trial.run(device, OldModule.adjust(device.bands, device.curve))
  start = valid_start(device, by_band)
  proposal = Trial.run(device, search.improve(Gains.measure(device), start.steps, effort))

  is_accepted = proposal.is_valid(device)
    and proposal.worst_error(device.curve) <= start.worst_error(device.curve)
  Fit { by_band, joint: if is_accepted { proposal } else { start } }
}
