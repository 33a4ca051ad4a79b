// The setting that's handed from one stage of a fit to the next.
import ../device { Decibels, Device, Step }
import ../gains { Gains }
import ../old_module { Response }
import ../sums { is_safe_sum, is_sum }
import ../trial { Trial, does_as_well_as, misses_by_at_most, under_ceiling, within_ranges }
import ../verdict { Verdict }

// A safe setting. Its verdict says that the bands don't add if any setting that was tried on the
// way to it showed that.
pub data Candidate { trial: Trial, verdict: Verdict }

// The setting is safe, and if the bands are said to add, they add for it.
pub spec fn Candidate.is_sound(self, device: Device, gains: Gains) -> Bool {
  within_ranges(device.bands, @trial.steps)
    and under_ceiling(device.curve, @trial.response)
    and if @verdict.bands_add() { is_sum(device.curve, gains, @trial.steps, @trial.response) }
}

// No safe setting for which the bands add is one that the verdict rules out.
pub spec fn Candidate.has_true_verdict(self, device: Device, gains: Gains) -> Bool {
  (every steps: List<Step>, response: List<Response>, miss: Int {
    if @verdict.has_least_miss()
        and is_safe_sum(device, gains, steps, response)
        and misses_by_at_most(device.curve, response, miss) {
      misses_by_at_most(device.curve, @trial.response, miss)
    }
  })
    and every steps: List<Step>, response: List<Response>, miss: Int, worst: Decibels {
      if @verdict == :best_possible
          and is_safe_sum(device, gains, steps, response)
          and does_as_well_as(device.curve, response, miss, worst) {
        does_as_well_as(device.curve, @trial.response, miss, worst)
      }
    }
}
