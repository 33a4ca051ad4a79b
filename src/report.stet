// Lays out what the command prints.
import unicode
import ./device { Decibels, Device, Hertz, Pitch }
import ./keep { Choice }
import ./report/summary { new_error_line, old_error_line, tolerances_line }
import ./report/terms {
  error_text, remarks_text, shows_bands, shows_level, shows_pitch, shows_pitches,
}
import ./trial { Trial }

pub fn render(device: Device, choice: Choice) -> Text {
  claim result
    == settings_table(device, choice.fitted.old_setting, choice.new_setting())
      + "\n"
      + errors_table(device, choice.fitted.old_setting, choice.new_setting())
      + "\n"
      + old_error_line(device, choice.fitted.old_setting)
      + new_error_line(device, choice)
      + tolerances_line(device, choice)

  settings = settings_table(device, choice.fitted.old_setting, choice.new_setting())
  errors = errors_table(device, choice.fitted.old_setting, choice.new_setting())
  summary = old_error_line(device, choice.fitted.old_setting)
    + new_error_line(device, choice)
    + tolerances_line(device, choice)
  [settings, errors, summary].join("\n")
}

pub fn hertz(hz: Hertz) -> Text { hz.text().without_trailing_zeros() }

fn level_cell(level: Decibels?) -> Text {
  claim shows_level(result, level)

  if level is some(known) { "{known}" } else { "-" }
}

fn error_cell(error: Decibels?) -> Text {
  claim if error is some(known) { result == error_text(known.units) } else { result == "-" }

  if error is some(known) and known > 0 { "+{known}" } else { level_cell(error) }
}

fn settings_table(device: Device, old_setting: Trial, new_setting: Trial) -> Text {
  claim any unicode.format_table(rows, _) returned text {
    text == result and shows_bands(rows, device.bands, old_setting, new_setting)
  }

  var rows: List<List<Text>> = [["band", "center Hz", "dB/step", "range", "old step", "new step"]]
  for i, band in device.bands {
    invariant rows.size == 1 + i and i <= old_setting.steps.size and i <= new_setting.steps.size

    rows.push([
      band.name,
      hertz(band.center_hz),
      "{band.step_db}",
      "{band.min_step} to {band.max_step}",
      "{old_setting.steps[i]}",
      "{new_setting.steps[i]}",
    ])
  }

  unicode.format_table(rows, [:left, :right, :right, :right, :right, :right])
}

fn add_remark(edit remarks: Text, remark: Str) {
  if not remarks.is_empty() { remarks.add(", ") }
  remarks.add(remark)
}

fn remarks_at(curve: [Pitch], old_setting: Trial, new_setting: Trial, at: Size) -> Text {
  require old_setting.response.size == curve.size,
    new_setting.response.size == curve.size,
    at < curve.size
  claim result == remarks_text(curve[at], old_setting.response[at], new_setting.response[at])

  var remarks = ""
  if old_setting.whistles_at(curve, at) { add_remark(edit remarks, "old whistles") }
  if old_setting.miss_at(curve, at) > 0 { add_remark(edit remarks, "old misses") }
  if new_setting.miss_at(curve, at) > 0 { add_remark(edit remarks, "new misses") }
  remarks
}

fn pitch_row(
  curve: [Pitch],
  old_setting: Trial,
  new_setting: Trial,
  at: Size,
  has_tolerances: Bool,
) -> List<Text> {
  require old_setting.response.size == curve.size,
    new_setting.response.size == curve.size,
    at < curve.size
  claim shows_pitch(
    result,
    curve[at],
    has_tolerances,
    old_setting.response[at],
    new_setting.response[at],
  )

  pitch = curve[at]
  var row: List<Text> = [hertz(pitch.hz), level_cell(pitch.target_db)]
  if has_tolerances { row.push(level_cell(pitch.tolerance_db)) }
  row += [
    "{pitch.ceiling_db}",
    "{old_setting.response[at]}",
    error_cell(old_setting.error_at(curve, at)),
    "{new_setting.response[at]}",
    error_cell(new_setting.error_at(curve, at)),
  ]

  remarks = remarks_at(curve, old_setting, new_setting, at)
  if not remarks.is_empty() { row.push(remarks) }
  row
}

fn errors_table(device: Device, old_setting: Trial, new_setting: Trial) -> Text {
  claim any unicode.format_table(rows, _) returned text {
    text == result and shows_pitches(rows, device, old_setting, new_setting)
  }

  has_tolerances = device.has_tolerances()
  var headings: List<Text> = ["Hz", "target"]
  if has_tolerances { headings.push("tolerance") }
  headings += ["ceiling", "old gain", "old error", "new gain", "new error"]

  var rows: List<List<Text>> = [headings]
  for at in 0..device.curve.size {
    invariant rows.size == 1 + at
      and at <= old_setting.response.size
      and at <= new_setting.response.size
    invariant every k in 0..at {
      shows_pitch(
        rows[1 + k],
        device.curve[k],
        has_tolerances,
        old_setting.response[k],
        new_setting.response[k],
      )
    }

    rows.push(pitch_row(device.curve, old_setting, new_setting, at, has_tolerances))
  }

  unicode.format_table(rows, List.filled(headings.size, unicode.Align.right))
}
