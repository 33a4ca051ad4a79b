// Keeps the old setting when the search gained too little to be worth dialing in.
import ./device { Decibels, Device }
import ./fit { Fit }
import ./trial { Trial, misses_by_at_most, under_ceiling, within_ranges }

// How much worst error may be given up to keep the old setting.
pub type Allowance = Decibels where 0 <= it <= 200, "must be from 0 to 200 dB"

// What's printed: a fit, and which of its two settings is the new one.
pub data Choice { fitted: Fit, is_old_kept: Bool }

pub fn Choice.new_setting(self) -> read Trial {
  if @is_old_kept { @fitted.old_setting } else { @fitted.found_setting }
}

// The old module ignores the ceiling, so its setting may owe its small error to being unsafe.
fn can_keep_old(device: Device, fitted: Fit, allowance: Allowance) -> Bool {
  fitted.old_setting.is_safe(device)
    and fitted.old_setting.worst_miss(device.curve) <= fitted.found_setting.worst_miss(device.curve)
    and fitted.old_setting.worst_error(device.curve)
      <= fitted.found_setting.worst_error(device.curve) + allowance
}

// Chooses between the old setting and the one that the search found.
pub fn choose(device: Device, take fitted: Fit, keep_within: Allowance?) -> Choice {
  // Both settings and the verdict are as the search left them.
  claim result.fitted == fitted

  // The old setting is kept just when that's asked for, and it's safe and near enough.
  claim result.is_old_kept
    == (keep_within is some(allowed)
      and within_ranges(device.bands, fitted.old_setting.steps)
      and under_ceiling(device.curve, fitted.old_setting.response)
      and misses_by_at_most(
        device.curve,
        fitted.old_setting.response,
        fitted.found_setting.worst_miss(device.curve).units,
      )
      and fitted.old_setting.worst_error(device.curve).units
        <= fitted.found_setting.worst_error(device.curve).units + allowed.units)

  is_old_kept = keep_within is some(allowance) and can_keep_old(device, fitted, allowance)
  Choice { fitted, is_old_kept }
}
