// The last lines of the report, with a function for each.
import ../device { Device }
import ../keep { Choice }
import ../trial { Trial, misses_by_at_most, under_ceiling, within_ranges }
import ../verdict { Verdict }
import ./terms { level_text }

const least_found = "the least found: a larger --effort may find less"

const maybe_not_least =
  "maybe not the least: the C module's bands don't add up as the search expects"

pub fn old_error_line(device: Device, old_setting: Trial) -> Text {
  spec opening =
    "Old worst error: " + level_text(old_setting.worst_error(device.curve).units) + " dB"
  claim if within_ranges(device.bands, old_setting.steps)
      and under_ceiling(device.curve, old_setting.response)
      and misses_by_at_most(device.curve, old_setting.response, 0) {
    result == opening + "\n"
  } else {
    result.starts_with(opening + " (not valid: ") and result.ends_with(")\n")
  }

  remark = if not old_setting.is_in_range(device.bands) {
    " (not valid: a step is out of range)"
  } else if old_setting.first_whistle(device.curve) is not none {
    " (not valid: it passes the ceiling)"
  } else if old_setting.worst_miss(device.curve) > 0 {
    " (not valid: it misses a tolerance)"
  } else {
    ""
  }

  "Old worst error: {old_setting.worst_error(device.curve)} dB{remark}\n"
}

pub fn new_error_line(device: Device, choice: Choice) -> Text {
  spec new_worst = level_text(choice.new_setting().worst_error(device.curve).units)
  spec found_worst = level_text(choice.fitted.found_setting.worst_error(device.curve).units)
  spec opening = "New worst error: " + new_worst + " dB ("
  claim if choice.is_old_kept {
    result == opening + "old setting kept: the search found " + found_worst + " dB)\n"
  } else {
    result == opening + words_on_error(choice.fitted.verdict, device.has_tolerances()) + ")\n"
  }

  claim if result.contains("old setting kept") {
    choice.new_setting().steps == choice.fitted.old_setting.steps
  }

  // The search's verdict isn't about a kept old setting, whose worst error may be larger.
  remark: Text = if choice.is_old_kept {
    "old setting kept: the search found {choice.fitted.found_setting.worst_error(device.curve)} dB"
  } else {
    words_on_error(choice.fitted.verdict, device.has_tolerances())
  }

  "New worst error: {choice.new_setting().worst_error(device.curve)} dB ({remark})\n"
}

// With tolerances, a smaller worst error may be had by missing them further.
table words_on_error(verdict: Verdict, has_tolerances: Bool) -> Str {
  :best_possible            | false => "the least possible"
  :best_possible            | true  => "the least possible for these tolerances"
  :least_miss or :unsettled | _     => least_found
  :bands_do_not_add         | _     => maybe_not_least
}

claim words_on_error(:best_possible, false) == "the least possible"
claim words_on_error(:best_possible, true) == "the least possible for these tolerances"

claim every verdict: Verdict, has_tolerances: Bool {
  words = words_on_error(verdict, has_tolerances)
  words.contains("the least possible") == (verdict == :best_possible)
    and words.contains("don't add up") == (verdict == :bands_do_not_add)
}

// A kept old setting misses by no more than the one found, so the verdict on the miss holds for it.
pub fn tolerances_line(device: Device, choice: Choice) -> Text {
  claim (result == "") == not device.has_tolerances()
  claim (result == "Tolerances: met\n")
    == (device.has_tolerances()
      and misses_by_at_most(device.curve, choice.new_setting().response, 0))
  claim if not misses_by_at_most(device.curve, choice.new_setting().response, 0) {
    result
      == "Tolerances: missed by "
        + level_text(choice.new_setting().worst_miss(device.curve).units)
        + " dB ("
        + words_on_miss(choice.fitted.verdict)
        + ")\n"
  }

  miss = choice.new_setting().worst_miss(device.curve)
  if miss > 0 {
    "Tolerances: missed by {miss} dB ({words_on_miss(choice.fitted.verdict)})\n"
  } else if device.has_tolerances() {
    "Tolerances: met\n"
  } else {
    ""
  }
}

table words_on_miss(verdict: Verdict) -> Str {
  :best_possible or :least_miss => "the least possible"
  :unsettled                    => least_found
  :bands_do_not_add             => maybe_not_least
}

claim every verdict: Verdict {
  words = words_on_miss(verdict)
  (words == "the least possible") == verdict.has_least_miss()
    and words.contains("don't add up") == (verdict == :bands_do_not_add)
}
