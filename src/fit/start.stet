// The way down from the old setting to a safe one, which the searches start from.
import ../device { Device, Pitch, Step }
import ../gains { Gains }
import ../old_module { Response }
import ../sums {
  adds_up, every_trial_added, lowest_is_quietest, matches_table, was_seen_not_to_add,
}
import ../trial { Trial, was_answered }
import ./candidate { Candidate }

// The response at this pitch is above the ceiling with every control at its lowest. That only
// makes it certain for the other settings if the bands' gains were seen to add.
pub data NoSafeSetting { pitch: Pitch, response: Response, is_certain: Bool }

// Returns the old setting if it's safe. Otherwise it turns every control down, a step at a time,
// which keeps the old curve's shape for the search. It gives up at the lowest setting.
pub fn safe_start(device: Device, gains: Gains, old_setting: Trial) -> Candidate {
  proved require gains.describes(device), old_setting.response.size == device.curve.size
  spec old_added = matches_table(device, gains, old_setting)
  claim if succeeds { result.is_sound(device, gains) }
  claim if succeeds and result.verdict.bands_add() {
    old_added and every_trial_added(device, gains)
  }

  claim if succeeds and old_added and not result.verdict.bands_add() {
    was_seen_not_to_add(device, gains)
  }

  lowest = device.bands.map(band => band.min_step)
  var trial = old_setting, bands_add = adds_up(device, gains, old_setting)
  while not trial.is_safe(device) {
    invariant trial == old_setting
      or (not old_setting.is_safe(device) and was_answered(device, trial))
    invariant if bands_add { matches_table(device, gains, trial) }
    invariant if old_added and not bands_add { was_seen_not_to_add(device, gains) }

    if trial.steps == lowest and trial.first_whistle(device.curve) is some(at) {
      proof lowest_is_quietest(device, gains, lowest, trial.response, at)
      fail NoSafeSetting {
        pitch: device.curve[at],
        response: trial.response[at],
        is_certain: bands_add,
      }
    }

    lowered: List<Step> = List.filled_by(device.bands.size, i => {
      (trial.steps[i] - 1).clamp(device.bands[i].min_step, device.bands[i].max_step)
    })

    trial = Trial.run(device, lowered)
    bands_add = bands_add and adds_up(device, gains, trial)
  }

  Candidate { trial, verdict: if bands_add { :unsettled } else { :bands_do_not_add } }
}
