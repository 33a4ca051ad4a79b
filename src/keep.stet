// Keeps the old setting when the search gained too little to be worth dialing in.
import ./device { Decibels, Device }
import ./fit { Fit }

// How much worst error may be given up to keep the old setting.
pub type Allowance = Decibels where 0 <= it <= 200, "must be from 0 to 200 dB"

// The old module ignores the ceiling, so its setting may owe its small error to being unsafe.
fn can_keep_old(device: Device, found: Fit, allowance: Allowance) -> Bool {
  found.by_band.is_safe(device)
    and found.by_band.worst_miss(device.curve) <= found.joint.worst_miss(device.curve)
    and found.by_band.worst_error(device.curve) <= found.joint.worst_error(device.curve) + allowance
}

// Chooses between the old setting and the one that the search found.
pub fn choose(device: Device, take found: Fit, keep_within: Allowance?) -> Fit {
  is_old_kept = keep_within is some(allowance) and can_keep_old(device, found, allowance)
  Fit { ..found, is_old_kept }
}
