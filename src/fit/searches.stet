// The searches of a fit. Each only proposes a setting, and the C module's response to it decides.
import ../device { Curve, Device }
import ../search { Effort }
import ../sums { adds_up, every_trial_added, is_sum, table_agrees, was_seen_not_to_add }
import ../trial { Trial, does_as_well_as, was_answered }
import ../verdict
import ./candidate { Candidate }
import ./problem { Problem }

// The worst miss counts first, and then the worst error.
fn is_better(curve: Curve, trial: Trial, other: Trial) -> Bool {
  (trial.worst_miss(curve), trial.worst_error(curve))
    < (other.worst_miss(curve), other.worst_error(curve))
}

// A tie is enough, since the search may have found a smaller sum of squared errors.
fn can_replace(device: Device, start: Trial, tried: Trial) -> Bool {
  tried.is_safe(device) and not is_better(device.curve, start, tried)
}

// `end` says that the bands don't add just when `start` did, or a response since has shown that.
spec fn keeps_track_of_adding(problem: Problem, start: Candidate, end: Candidate) -> Bool {
  if end.verdict.bands_add() {
    start.verdict.bands_add() and every_trial_added(problem.device, problem.gains)
  } else {
    not start.verdict.bands_add() or was_seen_not_to_add(problem.device, problem.gains)
  }
}

// Has the C module check what the search proposes from `start`.
fn search_from(problem: Problem, start: Candidate, effort: Effort) -> Candidate {
  proved require start.is_sound(problem.device, problem.gains)
  claim result.is_sound(problem.device, problem.gains)
  claim result.has_true_verdict(problem.aim, problem.gains)
  claim can_replace(problem.aim, start.trial, result.trial)
  claim result.trial == start.trial or was_answered(problem.device, result.trial)
  claim keeps_track_of_adding(problem, start, result)

  (device, aim, gains) = (problem.device, problem.aim, problem.gains)
  proposal = search.improve(gains, start.trial.steps, effort)
  tried = Trial.run(device, proposal.steps)
  proof table_agrees(aim, gains)

  // Naming the response that could show it keeps the proof short.
  prove is_sum(device.curve, gains, tried.steps, tried.response)
    or was_seen_not_to_add(device, gains)

  // The proposal is no worse than its start by the table, and so by the C module if they both add.
  spec start_miss = start.trial.worst_miss(aim.curve).units
  spec start_worst = start.trial.worst_error(aim.curve)
  prove if start.verdict.bands_add() {
    is_sum(aim.curve, gains, start.trial.steps, start.trial.response)
      and gains.does_as_well_as(tried.steps, start_miss, start_worst.units)
  }

  if can_replace(aim, start.trial, tried) {
    bands_add = start.verdict.bands_add() and adds_up(aim, gains, tried)
    return Candidate {
      trial: tried,
      verdict: if bands_add { proposal.verdict } else { :bands_do_not_add },
    }
  }

  // By the table, a proposal is always safe and no worse than its start, so the table was wrong.
  prove if start.verdict.bands_add() { not is_sum(aim.curve, gains, tried.steps, tried.response) }

  // A module that rounds its total, and not each band's part, can differ from the table by a
  // hundredth of a dB for each band. So this aims that far inside the ceiling and the tolerances,
  // or keeps `start` if that fails too.
  cautious = search.improve(gains.with_margin(gains.band_count()), start.trial.steps, effort)
  retried = Trial.run(device, cautious.steps)
  Candidate {
    trial: if can_replace(aim, start.trial, retried) { retried } else { start.trial },
    verdict: :bands_do_not_add,
  }
}

// The search will give up any amount elsewhere for a smaller miss, so its effort can run out far
// from the best. Unless it got to the best, this searches again from the setting that's found with
// no tolerances, and takes the better of the two.
pub fn find_setting(problem: Problem, start: Candidate, effort: Effort) -> Candidate {
  proved require start.is_sound(problem.device, problem.gains)
  claim result.is_sound(problem.device, problem.gains)
  claim result.has_true_verdict(problem.aim, problem.gains)
  claim can_replace(problem.aim, start.trial, result.trial)
  claim result.trial == start.trial or was_answered(problem.device, result.trial)
  claim keeps_track_of_adding(problem, start, result)

  // By the tolerances, it does as well as the setting of every search that it made.
  claim every search_from(_, _, _) returned candidate {
    candidate.trial.response.size == problem.aim.curve.size
      and does_as_well_as(
        problem.aim.curve,
        result.trial.response,
        candidate.trial.worst_miss(problem.aim.curve).units,
        candidate.trial.worst_error(problem.aim.curve),
      )
  }

  // Unless it's the best, one of those was the search that's made when the tolerances are blank.
  claim if problem.aim.has_tolerances() and result.verdict != :best_possible {
    any search_from(searched, from, spent) returned _ {
      searched == problem.without_tolerances() and from == start and spent == effort
    }
  }

  direct = search_from(problem, start, effort)
  if direct.verdict == :best_possible or not problem.aim.has_tolerances() { return direct }

  blank = search_from(problem.without_tolerances(), start, effort)
  refined = search_from(problem, blank, effort)

  // On a tie the first search's setting stays, so the others only change an answer to improve it.
  better = if is_better(problem.aim.curve, refined.trial, direct.trial) { refined } else { direct }
  Candidate { trial: better.trial, verdict: verdict.combined(direct.verdict, refined.verdict) }
}
