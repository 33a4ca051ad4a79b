// Finds a new setting. The search only proposes one, and the C module's response to it decides.
import ./device { Curve, Decibels, Device, Pitch, Step }
import ./fit/problem { Problem }
import ./gains { FallingGain, Gains, was_seen_to_fall }
import ./old_module { OldModule, Response }
import ./search { Effort }
import ./sums {
  adds_up, every_trial_added, is_safe_sum, is_sum, lowest_is_quietest, matches_table, table_agrees,
  was_seen_not_to_add,
}
import ./trial {
  Trial, does_as_well_as, follows_target, misses_by_at_most, under_ceiling, was_answered,
  within_ranges,
}
import ./verdict { Verdict }

// The verdict is about the setting that was found.
pub data Fit { old_setting: Trial, found_setting: Trial, verdict: Verdict }

// The response at this pitch is above the ceiling with every control at its lowest. That only
// makes it certain for the other settings if the bands' gains were seen to add.
pub data NoSafeSetting { pitch: Pitch, response: Response, is_certain: Bool }

// A safe setting. Its verdict says that the bands don't add if any setting that was tried on the
// way to it showed that.
type Candidate { trial: Trial, verdict: Verdict }

// Returns the old setting if it's safe. Otherwise it turns every control down, a step at a time,
// which keeps the old curve's shape for the search. It gives up at the lowest setting.
fn safe_start(device: Device, gains: Gains, old_setting: Trial) -> Candidate {
  proved require gains.describes(device), old_setting.response.size == device.curve.size
  spec old_added = matches_table(device, gains, old_setting)
  claim if succeeds and result.verdict.bands_add() {
    old_added and every_trial_added(device, gains)
  }

  claim if succeeds and old_added and not result.verdict.bands_add() {
    was_seen_not_to_add(device, gains)
  }

  lowest = device.bands.map(band => band.min_step)
  var trial = old_setting, bands_add = adds_up(device, gains, old_setting)
  while not trial.is_safe(device) {
    invariant trial == old_setting
      or (not old_setting.is_safe(device) and was_answered(device, trial))
    invariant if bands_add { matches_table(device, gains, trial) }
    invariant if old_added and not bands_add { was_seen_not_to_add(device, gains) }

    if trial.steps == lowest and trial.first_whistle(device.curve) is some(at) {
      proof lowest_is_quietest(device, gains, lowest, trial.response, at)
      fail NoSafeSetting {
        pitch: device.curve[at],
        response: trial.response[at],
        is_certain: bands_add,
      }
    }

    lowered: List<Step> = List.filled_by(device.bands.size, i => {
      (trial.steps[i] - 1).clamp(device.bands[i].min_step, device.bands[i].max_step)
    })

    trial = Trial.run(device, lowered)
    bands_add = bands_add and adds_up(device, gains, trial)
  }

  Candidate { trial, verdict: if bands_add { :unsettled } else { :bands_do_not_add } }
}

// The worst miss counts first, and then the worst error.
fn is_better(curve: Curve, trial: Trial, other: Trial) -> Bool {
  (trial.worst_miss(curve), trial.worst_error(curve))
    < (other.worst_miss(curve), other.worst_error(curve))
}

// A tie is enough, since the search may have found a smaller sum of squared errors.
fn can_replace(device: Device, start: Trial, tried: Trial) -> Bool {
  tried.is_safe(device) and not is_better(device.curve, start, tried)
}

// The setting is safe, and if the bands are said to add, they add for it.
spec fn Candidate.is_sound(self, device: Device, gains: Gains) -> Bool {
  within_ranges(device.bands, @trial.steps)
    and under_ceiling(device.curve, @trial.response)
    and if @verdict.bands_add() { is_sum(device.curve, gains, @trial.steps, @trial.response) }
}

// No safe setting for which the bands add is one that the verdict rules out.
spec fn Candidate.has_true_verdict(self, device: Device, gains: Gains) -> Bool {
  (every steps: List<Step>, response: List<Response>, miss: Int {
    if @verdict.has_least_miss()
        and is_safe_sum(device, gains, steps, response)
        and misses_by_at_most(device.curve, response, miss) {
      misses_by_at_most(device.curve, @trial.response, miss)
    }
  })
    and every steps: List<Step>, response: List<Response>, miss: Int, worst: Decibels {
      if @verdict == :best_possible
          and is_safe_sum(device, gains, steps, response)
          and does_as_well_as(device.curve, response, miss, worst) {
        does_as_well_as(device.curve, @trial.response, miss, worst)
      }
    }
}

// What one search, or several, may make of `start`. The setting is no worse, its response is the C
// module's, and its verdict is true.
spec fn follows_from(problem: Problem, start: Candidate, end: Candidate) -> Bool {
  end.is_sound(problem.device, problem.gains)
    and can_replace(problem.aim, start.trial, end.trial)
    and (end.trial == start.trial or was_answered(problem.device, end.trial))
    and end.has_true_verdict(problem.aim, problem.gains)
    and if end.verdict.bands_add() {
      start.verdict.bands_add() and every_trial_added(problem.device, problem.gains)
    } else {
      not start.verdict.bands_add() or was_seen_not_to_add(problem.device, problem.gains)
    }
}

// Has the C module check what the search proposes from `start`.
fn search_from(problem: Problem, start: Candidate, effort: Effort) -> Candidate {
  proved require start.is_sound(problem.device, problem.gains)
  claim follows_from(problem, start, result)

  (device, aim, gains) = (problem.device, problem.aim, problem.gains)
  proposal = search.improve(gains, start.trial.steps, effort)
  tried = Trial.run(device, proposal.steps)
  proof table_agrees(aim, gains)

  // Naming the response that could show it keeps the proof short.
  prove is_sum(device.curve, gains, tried.steps, tried.response)
    or was_seen_not_to_add(device, gains)

  // The proposal is no worse than its start by the table, and so by the C module if they both add.
  spec start_miss = start.trial.worst_miss(aim.curve).units
  spec start_worst = start.trial.worst_error(aim.curve)
  prove if start.verdict.bands_add() {
    is_sum(aim.curve, gains, start.trial.steps, start.trial.response)
      and gains.does_as_well_as(tried.steps, start_miss, start_worst.units)
  }

  if can_replace(aim, start.trial, tried) {
    bands_add = start.verdict.bands_add() and adds_up(aim, gains, tried)
    return Candidate {
      trial: tried,
      verdict: if bands_add { proposal.verdict } else { :bands_do_not_add },
    }
  }

  // By the table, a proposal is always safe and no worse than its start, so the table was wrong.
  prove if start.verdict.bands_add() { not is_sum(aim.curve, gains, tried.steps, tried.response) }

  // A module that rounds its total, and not each band's part, can differ from the table by a
  // hundredth of a dB for each band. So this aims that far inside the ceiling and the tolerances,
  // or keeps `start` if that fails too.
  cautious = search.improve(gains.with_margin(gains.band_count()), start.trial.steps, effort)
  retried = Trial.run(device, cautious.steps)
  Candidate {
    trial: if can_replace(aim, start.trial, retried) { retried } else { start.trial },
    verdict: :bands_do_not_add,
  }
}

// The search will give up any amount elsewhere for a smaller miss, so its effort can run out far
// from the best. Unless it got to the best, this searches again from the setting that's found with
// no tolerances, and takes the better of the two.
fn find_setting(problem: Problem, start: Candidate, effort: Effort) -> Candidate {
  proved require start.is_sound(problem.device, problem.gains)
  claim follows_from(problem, start, result)

  // By the tolerances, it does as well as the setting of every search that it made.
  claim every search_from(_, _, _) returned candidate {
    candidate.trial.response.size == problem.aim.curve.size
      and does_as_well_as(
        problem.aim.curve,
        result.trial.response,
        candidate.trial.worst_miss(problem.aim.curve).units,
        candidate.trial.worst_error(problem.aim.curve),
      )
  }

  // Unless it's the best, one of those was the search that's made when the tolerances are blank.
  claim if problem.aim.has_tolerances() and result.verdict != :best_possible {
    any search_from(searched, from, spent) returned _ {
      searched == problem.without_tolerances() and from == start and spent == effort
    }
  }

  direct = search_from(problem, start, effort)
  if direct.verdict == :best_possible or not problem.aim.has_tolerances() { return direct }

  blank = search_from(problem.without_tolerances(), start, effort)
  refined = search_from(problem, blank, effort)

  // On a tie the first search's setting stays, so the others only change an answer to improve it.
  better = if is_better(problem.aim.curve, refined.trial, direct.trial) { refined } else { direct }
  Candidate { trial: better.trial, verdict: verdict.combined(direct.verdict, refined.verdict) }
}

pub fn fit(device: Device, effort: Effort) -> Fit {
  // The setting found can be dialed in, and doesn't whistle.
  claim if succeeds { within_ranges(device.bands, result.found_setting.steps) }
  claim if succeeds { under_ceiling(device.curve, result.found_setting.response) }

  // Its worst miss is no larger than a safe old setting's.
  claim if succeeds
      and within_ranges(device.bands, result.old_setting.steps)
      and under_ceiling(device.curve, result.old_setting.response) {
    every miss: Int {
      if misses_by_at_most(device.curve, result.old_setting.response, miss) {
        misses_by_at_most(device.curve, result.found_setting.response, miss)
      }
    }
  }

  // Its worst error is no larger than a valid old setting's.
  claim if succeeds
      and within_ranges(device.bands, result.old_setting.steps)
      and under_ceiling(device.curve, result.old_setting.response)
      and misses_by_at_most(device.curve, result.old_setting.response, 0) {
    every limit: Decibels {
      if follows_target(device.curve, result.old_setting.response, limit) {
        follows_target(device.curve, result.found_setting.response, limit)
      }
    }
  }

  // It's the best of the searches with tolerances and without, at this effort.
  claim if succeeds {
    any find_setting(problem, _, spent) returned candidate {
      problem.device == device
        and problem.aim == device
        and spent == effort
        and candidate.trial == result.found_setting
        and candidate.verdict == result.verdict
    }
  }

  // If its worst miss is called the least possible, no safe setting has a smaller one, as long as
  // the bands' gains add for that setting.
  claim if succeeds and result.verdict.has_least_miss() {
    any Gains.measure(measured) returned gains {
      measured == device and every steps: List<Step>, response: List<Response>, miss: Int {
        if is_safe_sum(device, gains, steps, response)
            and misses_by_at_most(device.curve, response, miss) {
          misses_by_at_most(device.curve, result.found_setting.response, miss)
        }
      }
    }
  }

  // If its worst error is, nor does any have the same worst miss and a smaller worst error.
  claim if succeeds and result.verdict == :best_possible {
    any Gains.measure(measured) returned gains {
      measured == device
        and every steps: List<Step>, response: List<Response>, miss: Int, worst: Decibels {
          if is_safe_sum(device, gains, steps, response)
              and does_as_well_as(device.curve, response, miss, worst) {
            does_as_well_as(device.curve, result.found_setting.response, miss, worst)
          }
        }
    }
  }

  // It only says that the bands don't add if they didn't.
  claim if succeeds and result.verdict == :bands_do_not_add {
    any Gains.measure(measured) returned gains {
      measured == device and was_seen_not_to_add(device, gains)
    }
  }

  claim if fails NoSafeSetting { is_certain: false, .. } {
    any Gains.measure(measured) returned gains {
      measured == device and was_seen_not_to_add(device, gains)
    }
  }

  // It never speaks for the other settings after a response has shown that the bands don't add.
  claim never uses OldModule.response except [Gains.measure, Trial.run]
  claim if (succeeds and result.verdict != :bands_do_not_add)
      or fails NoSafeSetting { is_certain: true, .. } {
    any Gains.measure(measured) returned gains {
      measured == device and every_trial_added(device, gains)
    }
  }

  // The old setting is the C module's for the rows with a target, and each response is the C
  // module's for every row.
  claim if succeeds {
    any OldModule.adjust(bands, curve) returned steps {
      bands == device.bands
        and curve == device.curve.filter(pitch => pitch.target_db is not none)
        and steps == result.old_setting.steps
    }
  }

  claim if succeeds { was_answered(device, result.old_setting) }
  claim if succeeds { was_answered(device, result.found_setting) }

  // It only says that there's no safe setting if the lowest one whistles, and it gives a pitch
  // where that happens and the response there.
  claim if fails NoSafeSetting(whistle) {
    any OldModule.response(bands, steps, curve) returned response {
      bands == device.bands
        and curve == device.curve
        and steps == bands.map(band => band.min_step)
        and response.size == curve.size
        and any at, pitch in curve {
          pitch == whistle.pitch
            and response[at] == whistle.response
            and response[at] > pitch.ceiling_db
        }
    }
  }

  // If it's certain, every setting whistles at that pitch, as long as the bands' gains add for it.
  claim if fails NoSafeSetting(whistle) and whistle.is_certain {
    any Gains.measure(measured) returned gains {
      measured == device and any at, pitch in device.curve {
        pitch == whistle.pitch and every steps: List<Step>, response: List<Response> {
          if within_ranges(device.bands, steps) and is_sum(device.curve, gains, steps, response) {
            response[at] > pitch.ceiling_db
          }
        }
      }
    }
  }

  // Nor does it say so if the old setting is safe.
  claim if fails NoSafeSetting(_) {
    any OldModule.adjust(_, _) returned old_steps {
      any OldModule.response(bands, steps, curve) returned response {
        bands == device.bands
          and curve == device.curve
          and steps == old_steps
          and not (within_ranges(bands, steps) and under_ceiling(curve, response))
      }
    }
  }

  // It only blames a band whose gain did fall.
  claim if fails FallingGain(falling) {
    any band in device.bands {
      band.name == falling.band and was_seen_to_fall(device.curve, band)
    }
  }

  // A table's gains never fall, and it doesn't go on without one.
  claim fails FallingGain(_) or any Gains.measure(measured) returned _ { measured == device }

  // This goes first, since the lowest setting is only the quietest if no band's gain falls.
  problem = Problem(device, Gains.measure(device))
  old_setting = Trial.run(device, OldModule.adjust(device.bands, device.targeted_pitches()))
  candidate = find_setting(problem, safe_start(device, problem.gains, old_setting), effort)
  Fit { old_setting, found_setting: candidate.trial, verdict: candidate.verdict }
}
