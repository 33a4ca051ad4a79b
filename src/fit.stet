// Chooses the new setting. The search only proposes one, and the C module's response to it decides.
import ./device { Decibels, Device, Pitch, Step }
import ./gains { FallingGain, Gains, was_seen_to_fall }
import ./old_module { OldModule, Response }
import ./search { Effort, Proposal }
import ./trial { Trial, follows_target, under_ceiling, within_ranges }

// Whether another setting could have a smaller worst error.
pub type Verdict =
  | best_possible
  | out_of_effort
  | bands_do_not_add  // The module's response wasn't what the search had worked out.

// `by_band` is the old module's setting, and `joint` is the new one.
pub data Fit { by_band: Trial, joint: Trial, verdict: Verdict }

// The response at this pitch is above the ceiling with every control at its lowest.
pub data NoSafeSetting { pitch: Pitch, response: Response }

// Returns the old setting if it's valid. Otherwise it turns every control down, a step at a time,
// which keeps the old curve's shape for the search to start from.
fn valid_start(device: Device, by_band: Trial) -> Trial {
  if by_band.is_valid(device) { return by_band }

  lowest = Trial.run(device, device.bands.map(band => band.min_step))
  if lowest.first_whistle(device.curve) is some(at) {
    fail NoSafeSetting { pitch: device.curve[at], response: lowest.response[at] }
  }

  // At the latest, this ends at the lowest setting.
  var start = by_band
  while not start.is_valid(device) {
    lowered: List<Step> = List.filled_by(device.bands.size, i => {
      (start.steps[i] - 1).clamp(device.bands[i].min_step, device.bands[i].max_step)
    })

    start = Trial.run(device, lowered)
  }

  start
}

fn verdict_on(device: Device, gains: Gains, proposal: Proposal, tried: Trial) -> Verdict {
  errors = List.filled_by(device.curve.size, at => tried.error_at(device.curve, at).units)
  if errors != gains.errors(proposal.steps) { return :bands_do_not_add }
  if proposal.is_best { :best_possible } else { :out_of_effort }
}

pub fn fit(device: Device, effort: Effort) -> Fit {
  // The new setting can be dialed in, and doesn't whistle.
  claim if succeeds { within_ranges(device.bands, result.joint.steps) }
  claim if succeeds { under_ceiling(device.curve, result.joint.response) }

  // It meets any tolerance that a valid old setting meets.
  claim if succeeds
      and within_ranges(device.bands, result.by_band.steps)
      and under_ceiling(device.curve, result.by_band.response) {
    every limit: Decibels {
      if follows_target(device.curve, result.by_band.response, limit) {
        follows_target(device.curve, result.joint.response, limit)
      }
    }
  }

  // The old setting is the C module's, and so is the response to each setting.
  claim if succeeds {
    any OldModule.adjust(bands, curve) returned steps {
      bands == device.bands and curve == device.curve and steps == result.by_band.steps
    }
  }

  claim if succeeds {
    any OldModule.response(bands, steps, curve) returned response {
      bands == device.bands
        and curve == device.curve
        and steps == result.by_band.steps
        and response == result.by_band.response
    }
  }

  claim if succeeds {
    any OldModule.response(bands, steps, curve) returned response {
      bands == device.bands
        and curve == device.curve
        and steps == result.joint.steps
        and response == result.joint.response
    }
  }

  // It only says that there's no safe setting if the lowest one whistles, and it gives a pitch
  // where that happens and the response there.
  claim if fails NoSafeSetting(whistle) {
    any OldModule.response(bands, steps, curve) returned response {
      bands == device.bands
        and curve == device.curve
        and steps == bands.map(band => band.min_step)
        and response.size == curve.size
        and any at, pitch in curve {
          pitch == whistle.pitch
            and response[at] == whistle.response
            and response[at] > pitch.ceiling_db
        }
    }
  }

  // Nor does it say so if the old setting is valid.
  claim if fails NoSafeSetting(_) {
    any OldModule.adjust(_, _) returned old_steps {
      any OldModule.response(bands, steps, curve) returned response {
        bands == device.bands
          and curve == device.curve
          and steps == old_steps
          and not (within_ranges(bands, steps) and under_ceiling(curve, response))
      }
    }
  }

  // It only blames a band whose gain did fall.
  claim if fails FallingGain(falling) {
    any band in device.bands {
      band.name == falling.band and was_seen_to_fall(device.curve, band)
    }
  }

  // This goes first, since the lowest setting is only the quietest if no band's gain falls.
  gains = Gains.measure(device)
  by_band = Trial.run(device, OldModule.adjust(device.bands, device.curve))
  start = valid_start(device, by_band)
  proposal = search.improve(gains, start.steps, effort)
  tried = Trial.run(device, proposal.steps)

  if tried.is_valid(device) and tried.worst_error(device.curve) <= start.worst_error(device.curve) {
    return Fit { by_band, joint: tried, verdict: verdict_on(device, gains, proposal, tried) }
  }

  // By the table, a proposal is always valid and no worse than its start, so the table was wrong.
  Fit { by_band, joint: start, verdict: :bands_do_not_add }
}
