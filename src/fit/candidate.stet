// The setting that's handed from one stage of a fit to the next.
import ../device { Device }
import ../gains { Gains }
import ../sums { is_best_sum, is_least_miss_sum, is_sum }
import ../trial { Trial, under_ceiling, within_ranges }
import ../verdict { Verdict }

// A safe setting. Its verdict says that the bands don't add if any setting that was tried on the
// way to it showed that.
pub data Candidate { trial: Trial, verdict: Verdict }

// The setting is safe, and if the bands are said to add, they add for it.
pub spec fn Candidate.is_sound(self, device: Device, gains: Gains) -> Bool {
  within_ranges(device.bands, @trial.steps)
    and under_ceiling(device.curve, @trial.response)
    and if @verdict.bands_add() { is_sum(device.curve, gains, @trial.steps, @trial.response) }
}

// No safe setting for which the bands add is one that the verdict rules out.
pub spec fn Candidate.has_true_verdict(self, device: Device, gains: Gains) -> Bool {
  (if @verdict.has_least_miss() { is_least_miss_sum(device, gains, @trial.response) })
    and if @verdict == :best_possible { is_best_sum(device, gains, @trial.response) }
}
