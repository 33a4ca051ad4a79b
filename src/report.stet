// Lays out what the command prints.
import unicode
import ./device { Decibels, Device, Hertz, Pitch }
import ./keep { Choice }
import ./report/terms {
  error_text, level_text, remarks_text, shows_bands, shows_level, shows_pitch, shows_pitches,
}
import ./trial { Trial, misses_by_at_most, under_ceiling, within_ranges }
import ./verdict { Verdict }

pub fn render(device: Device, choice: Choice) -> Text {
  claim result
    == settings_table(device, choice.fitted.old_setting, choice.new_setting())
      + "\n"
      + errors_table(device, choice.fitted.old_setting, choice.new_setting())
      + "\n"
      + summary(device, choice)

  settings = settings_table(device, choice.fitted.old_setting, choice.new_setting())
  errors = errors_table(device, choice.fitted.old_setting, choice.new_setting())
  [settings, errors, summary(device, choice)].join("\n")
}

pub fn hertz(hz: Hertz) -> Text { hz.text().without_trailing_zeros() }

fn level_cell(level: Decibels?) -> Text {
  claim shows_level(result, level)

  if level is some(known) { "{known}" } else { "-" }
}

fn error_cell(error: Decibels?) -> Text {
  claim if error is some(known) { result == error_text(known.units) } else { result == "-" }

  if error is some(known) and known > 0 { "+{known}" } else { level_cell(error) }
}

fn settings_table(device: Device, old_setting: Trial, new_setting: Trial) -> Text {
  claim any unicode.format_table(rows, _) returned text {
    text == result and shows_bands(rows, device.bands, old_setting, new_setting)
  }

  var rows: List<List<Text>> = [["band", "center Hz", "dB/step", "range", "old step", "new step"]]
  for i, band in device.bands {
    invariant rows.size == 1 + i and i <= old_setting.steps.size and i <= new_setting.steps.size

    rows.push([
      band.name,
      hertz(band.center_hz),
      "{band.step_db}",
      "{band.min_step} to {band.max_step}",
      "{old_setting.steps[i]}",
      "{new_setting.steps[i]}",
    ])
  }

  unicode.format_table(rows, [:left, :right, :right, :right, :right, :right])
}

fn add_remark(edit remarks: Text, remark: Str) {
  if not remarks.is_empty() { remarks.add(", ") }
  remarks.add(remark)
}

fn remarks_at(curve: [Pitch], old_setting: Trial, new_setting: Trial, at: Size) -> Text {
  require old_setting.response.size == curve.size,
    new_setting.response.size == curve.size,
    at < curve.size
  claim result == remarks_text(curve[at], old_setting.response[at], new_setting.response[at])

  var remarks = ""
  if old_setting.whistles_at(curve, at) { add_remark(edit remarks, "old whistles") }
  if old_setting.miss_at(curve, at) > 0 { add_remark(edit remarks, "old misses") }
  if new_setting.miss_at(curve, at) > 0 { add_remark(edit remarks, "new misses") }
  remarks
}

fn pitch_row(
  curve: [Pitch],
  old_setting: Trial,
  new_setting: Trial,
  at: Size,
  has_tolerances: Bool,
) -> List<Text> {
  require old_setting.response.size == curve.size,
    new_setting.response.size == curve.size,
    at < curve.size
  claim shows_pitch(
    result,
    curve[at],
    has_tolerances,
    old_setting.response[at],
    new_setting.response[at],
  )

  pitch = curve[at]
  var row: List<Text> = [hertz(pitch.hz), level_cell(pitch.target_db)]
  if has_tolerances { row.push(level_cell(pitch.tolerance_db)) }
  row += [
    "{pitch.ceiling_db}",
    "{old_setting.response[at]}",
    error_cell(old_setting.error_at(curve, at)),
    "{new_setting.response[at]}",
    error_cell(new_setting.error_at(curve, at)),
  ]

  remarks = remarks_at(curve, old_setting, new_setting, at)
  if not remarks.is_empty() { row.push(remarks) }
  row
}

fn errors_table(device: Device, old_setting: Trial, new_setting: Trial) -> Text {
  claim any unicode.format_table(rows, _) returned text {
    text == result and shows_pitches(rows, device, old_setting, new_setting)
  }

  has_tolerances = device.has_tolerances()
  var headings: List<Text> = ["Hz", "target"]
  if has_tolerances { headings.push("tolerance") }
  headings += ["ceiling", "old gain", "old error", "new gain", "new error"]

  var rows: List<List<Text>> = [headings]
  for at in 0..device.curve.size {
    invariant rows.size == 1 + at
      and at <= old_setting.response.size
      and at <= new_setting.response.size
    invariant every k in 0..at {
      shows_pitch(
        rows[1 + k],
        device.curve[k],
        has_tolerances,
        old_setting.response[k],
        new_setting.response[k],
      )
    }

    rows.push(pitch_row(device.curve, old_setting, new_setting, at, has_tolerances))
  }

  unicode.format_table(rows, List.filled(headings.size, unicode.Align.right))
}

const least_found = "the least found: a larger --effort may find less"

const maybe_not_least =
  "maybe not the least: the C module's bands don't add up as the search expects"

// With tolerances, a smaller worst error may be had by missing them further.
table words_on_error(verdict: Verdict, has_tolerances: Bool) -> Str {
  :best_possible            | false => "the least possible"
  :best_possible            | true  => "the least possible for these tolerances"
  :least_miss or :unsettled | _     => least_found
  :bands_do_not_add         | _     => maybe_not_least
}

claim words_on_error(:best_possible, false) == "the least possible"
claim words_on_error(:best_possible, true) == "the least possible for these tolerances"

claim every verdict: Verdict, has_tolerances: Bool {
  words = words_on_error(verdict, has_tolerances)
  words.contains("the least possible") == (verdict == :best_possible)
    and words.contains("don't add up") == (verdict == :bands_do_not_add)
}

table words_on_miss(verdict: Verdict) -> Str {
  :best_possible or :least_miss => "the least possible"
  :unsettled                    => least_found
  :bands_do_not_add             => maybe_not_least
}

claim every verdict: Verdict {
  words = words_on_miss(verdict)
  (words == "the least possible") == verdict.has_least_miss()
    and words.contains("don't add up") == (verdict == :bands_do_not_add)
}

fn describe_flaw(device: Device, trial: Trial) -> Text {
  claim (result == "")
    == (within_ranges(device.bands, trial.steps)
      and under_ceiling(device.curve, trial.response)
      and misses_by_at_most(device.curve, trial.response, 0))

  if not trial.is_in_range(device.bands) {
    " (not valid: a step is out of range)"
  } else if trial.first_whistle(device.curve) is not none {
    " (not valid: it passes the ceiling)"
  } else if trial.worst_miss(device.curve) > 0 {
    " (not valid: it misses a tolerance)"
  } else {
    ""
  }
}

// The search's verdict isn't about a kept old setting, whose worst error may be larger.
fn new_error_remark(device: Device, choice: Choice) -> Text {
  claim if result.contains("old setting kept") {
    choice.new_setting().steps == choice.fitted.old_setting.steps
  }

  claim if choice.is_old_kept {
    result
      == "old setting kept: the search found "
        + level_text(choice.fitted.found_setting.worst_error(device.curve).units)
        + " dB"
  } else {
    result == words_on_error(choice.fitted.verdict, device.has_tolerances())
  }

  if choice.is_old_kept {
    "old setting kept: the search found {choice.fitted.found_setting.worst_error(device.curve)} dB"
  } else {
    words_on_error(choice.fitted.verdict, device.has_tolerances())
  }
}

fn tolerances_line(device: Device, choice: Choice) -> Text {
  claim (result == "") == not device.has_tolerances()
  claim (result == "Tolerances: met\n")
    == (device.has_tolerances()
      and misses_by_at_most(device.curve, choice.new_setting().response, 0))
  claim if not misses_by_at_most(device.curve, choice.new_setting().response, 0) {
    result
      == "Tolerances: missed by "
        + level_text(choice.new_setting().worst_miss(device.curve).units)
        + " dB ("
        + words_on_miss(choice.fitted.verdict)
        + ")\n"
  }

  miss = choice.new_setting().worst_miss(device.curve)
  if miss > 0 {
    "Tolerances: missed by {miss} dB ({words_on_miss(choice.fitted.verdict)})\n"
  } else if device.has_tolerances() {
    "Tolerances: met\n"
  } else {
    ""
  }
}

fn summary(device: Device, choice: Choice) -> Text {
  // Each line has its own setting's worst error, which `worst_error` claims is the furthest off.
  spec old_worst = level_text(choice.fitted.old_setting.worst_error(device.curve).units)
  spec new_worst = level_text(choice.new_setting().worst_error(device.curve).units)
  claim result
    == "Old worst error: "
      + old_worst
      + " dB"
      + describe_flaw(device, choice.fitted.old_setting)
      + "\nNew worst error: "
      + new_worst
      + " dB ("
      + new_error_remark(device, choice)
      + ")\n"
      + tolerances_line(device, choice)

  flaw = describe_flaw(device, choice.fitted.old_setting)
  remark = new_error_remark(device, choice)
  "Old worst error: {choice.fitted.old_setting.worst_error(device.curve)} dB{flaw}\n"
    + "New worst error: {choice.new_setting().worst_error(device.curve)} dB ({remark})\n"
    + tolerances_line(device, choice)
}
