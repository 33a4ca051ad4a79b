// The terms that the claims of `fit` are written in. None of this runs. The names that begin with
// "was" or "were" ask about the calls that `fit` has made.
import ../device { Decibels, Device, Pitch, Step }
import ../gains { Gains, was_seen_to_fall }
import ../old_module { OldModule, Response }
import ../search { Effort }
import ../sums { every_trial_added, is_best_sum, is_least_miss_sum, is_sum, was_seen_not_to_add }
import ../trial { Trial, follows_target, misses_by_at_most, under_ceiling, within_ranges }
import ../verdict { Verdict }
import ./searches { find_setting }
import ./start { NoSafeSetting }

// If the old setting is safe, the worst miss of the one that was found is no larger.
pub spec fn misses_no_more(device: Device, found_setting: Trial, old_setting: Trial) -> Bool {
  if within_ranges(device.bands, old_setting.steps)
      and under_ceiling(device.curve, old_setting.response) {
    every miss: Int {
      if misses_by_at_most(device.curve, old_setting.response, miss) {
        misses_by_at_most(device.curve, found_setting.response, miss)
      }
    }
  }
}

// If the old setting is valid, the worst error of the one that was found is no larger.
pub spec fn errs_no_more(device: Device, found_setting: Trial, old_setting: Trial) -> Bool {
  if within_ranges(device.bands, old_setting.steps)
      and under_ceiling(device.curve, old_setting.response)
      and misses_by_at_most(device.curve, old_setting.response, 0) {
    every limit: Decibels {
      if follows_target(device.curve, old_setting.response, limit) {
        follows_target(device.curve, found_setting.response, limit)
      }
    }
  }
}

// The C module made these steps from the rows with a target.
pub spec fn was_adjusted_to(device: Device, old_steps: [Step]) -> Bool {
  any OldModule.adjust(bands, curve) returned steps {
    bands == device.bands
      and curve == device.curve.filter(pitch => pitch.target_db is not none)
      and steps == old_steps
  }
}

// The setting and its verdict are the best of the searches with tolerances and without.
pub spec fn was_found(device: Device, effort: Effort, setting: Trial, verdict: Verdict) -> Bool {
  any find_setting(problem, _, spent) returned candidate {
    problem.device == device
      and problem.aim == device
      and spent == effort
      and candidate.trial == setting
      and candidate.verdict == verdict
  }
}

// The device has a table of gains, and a table's gains never fall.
pub spec fn was_table_made(device: Device) -> Bool {
  any Gains.measure(measured) returned _ { measured == device }
}

// No safe setting has a smaller worst miss, as long as the bands add for it.
pub spec fn was_least_miss(device: Device, setting: Trial) -> Bool {
  any Gains.measure(measured) returned gains {
    measured == device and is_least_miss_sum(device, gains, setting.response)
  }
}

// No such setting has a smaller worst miss, or the same one and a smaller worst error.
pub spec fn was_best(device: Device, setting: Trial) -> Bool {
  any Gains.measure(measured) returned gains {
    measured == device and is_best_sum(device, gains, setting.response)
  }
}

// The bands added for every setting in range that was tried.
pub spec fn were_all_sums(device: Device) -> Bool {
  any Gains.measure(measured) returned gains {
    measured == device and every_trial_added(device, gains)
  }
}

// For some setting in range, they didn't.
pub spec fn was_any_not_a_sum(device: Device) -> Bool {
  any Gains.measure(measured) returned gains {
    measured == device and was_seen_not_to_add(device, gains)
  }
}

// The C module made an old setting, and it was out of range or whistled.
pub spec fn was_old_unsafe(device: Device) -> Bool {
  any OldModule.adjust(_, _) returned old_steps {
    any OldModule.response(bands, steps, curve) returned response {
      bands == device.bands
        and curve == device.curve
        and steps == old_steps
        and not (within_ranges(bands, steps) and under_ceiling(curve, response))
    }
  }
}

// The lowest setting whistled at the refusal's pitch, with the refusal's response.
pub spec fn was_lowest_too_loud(device: Device, refusal: NoSafeSetting) -> Bool {
  any OldModule.response(bands, steps, curve) returned response {
    bands == device.bands
      and curve == device.curve
      and steps == bands.map(band => band.min_step)
      and response.size == curve.size
      and any at, pitch in curve {
        pitch == refusal.pitch
          and response[at] == refusal.response
          and response[at] > pitch.ceiling_db
      }
  }
}

// Every setting whistles at this pitch, as long as the bands add for it.
pub spec fn were_all_too_loud(device: Device, loud_pitch: Pitch) -> Bool {
  any Gains.measure(measured) returned gains {
    measured == device and any at, pitch in device.curve {
      pitch == loud_pitch and every steps: List<Step>, response: List<Response> {
        if within_ranges(device.bands, steps) and is_sum(device.curve, gains, steps, response) {
          response[at] > pitch.ceiling_db
        }
      }
    }
  }
}

// The gain of a band with this name fell when it was turned up.
pub spec fn was_falling(device: Device, name: Text) -> Bool {
  any band in device.bands { band.name == name and was_seen_to_fall(device.curve, band) }
}
