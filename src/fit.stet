// Fits a device: asks the C module for the old setting, turns it down until it's safe, and searches
// from there for a better one.
import ./device { Decibels, Device, Step }
import ./fit/problem { Problem }
import ./fit/searches { find_setting }
import ./fit/start { NoSafeSetting, safe_start }
import ./gains { FallingGain, Gains, was_seen_to_fall }
import ./old_module { OldModule, Response }
import ./search { Effort }
import ./sums { every_trial_added, is_safe_sum, is_sum, was_seen_not_to_add }
import ./trial {
  Trial, does_as_well_as, follows_target, misses_by_at_most, under_ceiling, was_answered,
  within_ranges,
}
import ./verdict { Verdict }

// The verdict is about the setting that was found.
pub data Fit { old_setting: Trial, found_setting: Trial, verdict: Verdict }

pub fn fit(device: Device, effort: Effort) -> Fit {
  // The setting found can be dialed in, and doesn't whistle.
  claim if succeeds { within_ranges(device.bands, result.found_setting.steps) }
  claim if succeeds { under_ceiling(device.curve, result.found_setting.response) }

  // Its worst miss is no larger than a safe old setting's.
  claim if succeeds
      and within_ranges(device.bands, result.old_setting.steps)
      and under_ceiling(device.curve, result.old_setting.response) {
    every miss: Int {
      if misses_by_at_most(device.curve, result.old_setting.response, miss) {
        misses_by_at_most(device.curve, result.found_setting.response, miss)
      }
    }
  }

  // Its worst error is no larger than a valid old setting's.
  claim if succeeds
      and within_ranges(device.bands, result.old_setting.steps)
      and under_ceiling(device.curve, result.old_setting.response)
      and misses_by_at_most(device.curve, result.old_setting.response, 0) {
    every limit: Decibels {
      if follows_target(device.curve, result.old_setting.response, limit) {
        follows_target(device.curve, result.found_setting.response, limit)
      }
    }
  }

  // It's the best of the searches with tolerances and without, at this effort.
  claim if succeeds {
    any find_setting(problem, _, spent) returned candidate {
      problem.device == device
        and problem.aim == device
        and spent == effort
        and candidate.trial == result.found_setting
        and candidate.verdict == result.verdict
    }
  }

  // If its worst miss is called the least possible, no safe setting has a smaller one, as long as
  // the bands' gains add for that setting.
  claim if succeeds and result.verdict.has_least_miss() {
    any Gains.measure(measured) returned gains {
      measured == device and every steps: List<Step>, response: List<Response>, miss: Int {
        if is_safe_sum(device, gains, steps, response)
            and misses_by_at_most(device.curve, response, miss) {
          misses_by_at_most(device.curve, result.found_setting.response, miss)
        }
      }
    }
  }

  // If its worst error is, nor does any have the same worst miss and a smaller worst error.
  claim if succeeds and result.verdict == :best_possible {
    any Gains.measure(measured) returned gains {
      measured == device
        and every steps: List<Step>, response: List<Response>, miss: Int, worst: Decibels {
          if is_safe_sum(device, gains, steps, response)
              and does_as_well_as(device.curve, response, miss, worst) {
            does_as_well_as(device.curve, result.found_setting.response, miss, worst)
          }
        }
    }
  }

  // It only says that the bands don't add if they didn't.
  claim if succeeds and result.verdict == :bands_do_not_add {
    any Gains.measure(measured) returned gains {
      measured == device and was_seen_not_to_add(device, gains)
    }
  }

  claim if fails NoSafeSetting { is_certain: false, .. } {
    any Gains.measure(measured) returned gains {
      measured == device and was_seen_not_to_add(device, gains)
    }
  }

  // It never speaks for the other settings after a response has shown that the bands don't add.
  claim never uses OldModule.response except [Gains.measure, Trial.run]
  claim if (succeeds and result.verdict != :bands_do_not_add)
      or fails NoSafeSetting { is_certain: true, .. } {
    any Gains.measure(measured) returned gains {
      measured == device and every_trial_added(device, gains)
    }
  }

  // The old setting is the C module's for the rows with a target, and each response is the C
  // module's for every row.
  claim if succeeds {
    any OldModule.adjust(bands, curve) returned steps {
      bands == device.bands
        and curve == device.curve.filter(pitch => pitch.target_db is not none)
        and steps == result.old_setting.steps
    }
  }

  claim if succeeds { was_answered(device, result.old_setting) }
  claim if succeeds { was_answered(device, result.found_setting) }

  // It only says that there's no safe setting if the lowest one whistles, and it gives a pitch
  // where that happens and the response there.
  claim if fails NoSafeSetting(whistle) {
    any OldModule.response(bands, steps, curve) returned response {
      bands == device.bands
        and curve == device.curve
        and steps == bands.map(band => band.min_step)
        and response.size == curve.size
        and any at, pitch in curve {
          pitch == whistle.pitch
            and response[at] == whistle.response
            and response[at] > pitch.ceiling_db
        }
    }
  }

  // If it's certain, every setting whistles at that pitch, as long as the bands' gains add for it.
  claim if fails NoSafeSetting(whistle) and whistle.is_certain {
    any Gains.measure(measured) returned gains {
      measured == device and any at, pitch in device.curve {
        pitch == whistle.pitch and every steps: List<Step>, response: List<Response> {
          if within_ranges(device.bands, steps) and is_sum(device.curve, gains, steps, response) {
            response[at] > pitch.ceiling_db
          }
        }
      }
    }
  }

  // Nor does it say so if the old setting is safe.
  claim if fails NoSafeSetting(_) {
    any OldModule.adjust(_, _) returned old_steps {
      any OldModule.response(bands, steps, curve) returned response {
        bands == device.bands
          and curve == device.curve
          and steps == old_steps
          and not (within_ranges(bands, steps) and under_ceiling(curve, response))
      }
    }
  }

  // It only blames a band whose gain did fall.
  claim if fails FallingGain(falling) {
    any band in device.bands {
      band.name == falling.band and was_seen_to_fall(device.curve, band)
    }
  }

  // A table's gains never fall, and it doesn't go on without one.
  claim fails FallingGain(_) or any Gains.measure(measured) returned _ { measured == device }

  // This goes first, since the lowest setting is only the quietest if no band's gain falls.
  problem = Problem(device, Gains.measure(device))
  old_setting = Trial.run(device, OldModule.adjust(device.bands, device.targeted_pitches()))
  candidate = find_setting(problem, safe_start(device, problem.gains, old_setting), effort)
  Fit { old_setting, found_setting: candidate.trial, verdict: candidate.verdict }
}
