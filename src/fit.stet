// Fits a device: asks the C module for the old setting, turns it down until it's safe, and searches
// from there for a better one.
import ./device { Device }
import ./fit/problem { Problem }
import ./fit/promises {
  errs_no_more, misses_no_more, was_adjusted_to, was_any_not_a_sum, was_best, was_falling,
  was_found, was_least_miss, was_lowest_too_loud, was_old_unsafe, was_table_made, were_all_sums,
  were_all_too_loud,
}
import ./fit/searches { find_setting }
import ./fit/start { NoSafeSetting, safe_start }
import ./gains { FallingGain, Gains }
import ./old_module { OldModule }
import ./search { Effort }
import ./trial { Trial, under_ceiling, was_answered, within_ranges }
import ./verdict { Verdict }

// The verdict is about the setting that was found.
pub data Fit { old_setting: Trial, found_setting: Trial, verdict: Verdict }

pub fn fit(device: Device, effort: Effort) -> Fit {
  // The setting found can be dialed in, and doesn't whistle.
  claim if succeeds { within_ranges(device.bands, result.found_setting.steps) }
  claim if succeeds { under_ceiling(device.curve, result.found_setting.response) }

  // It's no worse than the old setting.
  claim if succeeds {
    misses_no_more(device, result.found_setting, result.old_setting)
  }

  claim if succeeds {
    errs_no_more(device, result.found_setting, result.old_setting)
  }

  // The old setting and both responses are the C module's, and the other setting is the searches'.
  claim if succeeds { was_adjusted_to(device, result.old_setting.steps) }
  claim if succeeds { was_answered(device, result.old_setting) }
  claim if succeeds { was_answered(device, result.found_setting) }
  claim if succeeds {
    was_found(device, effort, result.found_setting, result.verdict)
  }

  // Whatever the verdict rules out is ruled out.
  claim if succeeds and result.verdict.has_least_miss() {
    was_least_miss(device, result.found_setting)
  }

  claim if succeeds and result.verdict == :best_possible { was_best(device, result.found_setting) }

  // It says that the bands don't add just when a response has shown that.
  claim never uses OldModule.response except [Gains.measure, Trial.run]
  claim if succeeds and result.verdict == :bands_do_not_add { was_any_not_a_sum(device) }
  claim if succeeds and result.verdict != :bands_do_not_add { were_all_sums(device) }
  claim if fails NoSafeSetting { is_certain: false, .. } { was_any_not_a_sum(device) }
  claim if fails NoSafeSetting { is_certain: true, .. } { were_all_sums(device) }

  // It only says that no setting is safe if neither the old one nor the lowest is.
  claim if fails NoSafeSetting(_) { was_old_unsafe(device) }
  claim if fails NoSafeSetting(refusal) { was_lowest_too_loud(device, refusal) }
  claim if fails NoSafeSetting(refusal) and refusal.is_certain {
    were_all_too_loud(device, refusal.pitch)
  }

  // It only blames a band whose gain fell, and it doesn't go on if any did.
  claim if fails FallingGain(falling) { was_falling(device, falling.band) }
  claim fails FallingGain(_) or was_table_made(device)

  // This goes first, since the lowest setting is only the quietest if no band's gain falls.
  problem = Problem(device, Gains.measure(device))
  old_setting = Trial.run(device, OldModule.adjust(device.bands, device.targeted_pitches()))
  candidate = find_setting(problem, safe_start(device, problem.gains, old_setting), effort)
  Fit { old_setting, found_setting: candidate.trial, verdict: candidate.verdict }
}
