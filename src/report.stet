// Lays out what the command prints.
import unicode
import ./device { Band, Decibels, Device, Hertz, Pitch, Step }
import ./fit { Fit, Verdict }
import ./old_module { Response }
import ./trial { Trial, under_ceiling, within_ranges }

pub fn hertz(hz: Hertz) -> Text { hz.text().without_trailing_zeros() }

// So many hundredths of a dB, written with two decimal places.
spec fn level_text(units: Int) -> [u8] { fixed_point_text(units, 2) }

spec fn error_text(units: Int) -> [u8] {
  if units > 0 { "+" + level_text(units) } else { level_text(units) }
}

spec fn shows_level(cell: Text, level: Decibels?) -> Bool {
  if level is some(known) { cell == level_text(known.units) } else { cell == "-" }
}

spec fn shows_error(cell: Text, pitch: Pitch, gain: Response) -> Bool {
  target = pitch.target_db else return cell == "-"
  cell == error_text(gain.units - target.units)
}

spec fn shows_band(row: [Text], band: Band, old_step: Step, new_step: Step) -> Bool {
  row.size == 6
    and row[0] == band.name
    and parsed_int(row[4]) == old_step
    and parsed_int(row[5]) == new_step
}

spec fn shows_pitch(row: [Text], pitch: Pitch, old_gain: Response, new_gain: Response) -> Bool {
  row.size == (if old_gain > pitch.ceiling_db { 8 } else { 7 })
    and shows_level(row[1], pitch.target_db)
    and row[2] == level_text(pitch.ceiling_db.units)
    and row[3] == level_text(old_gain.units)
    and shows_error(row[4], pitch, old_gain)
    and row[5] == level_text(new_gain.units)
    and shows_error(row[6], pitch, new_gain)
}

fn level_cell(level: Decibels?) -> Text {
  claim shows_level(result, level)

  if level is some(known) { "{known}" } else { "-" }
}

fn error_cell(error: Decibels?) -> Text {
  claim if error is some(known) { result == error_text(known.units) } else { result == "-" }

  if error is some(known) and known > 0 { "+{known}" } else { level_cell(error) }
}

fn settings_table(device: Device, fitted: Fit) -> Text {
  claim any unicode.format_table(rows, _) returned text {
    text == result and rows.size == 1 + device.bands.size and every i, band in device.bands {
      fitted.by_band.steps.get(i) is some(old_step)
        and fitted.joint.steps.get(i) is some(new_step)
        and shows_band(rows[1 + i], band, old_step, new_step)
    }
  }

  var rows: List<List<Text>> = [["band", "center Hz", "dB/step", "range", "old step", "new step"]]
  for i, band in device.bands {
    invariant rows.size == 1 + i and i <= fitted.by_band.steps.size and i <= fitted.joint.steps.size

    rows.push([
      band.name,
      hertz(band.center_hz),
      "{band.step_db}",
      "{band.min_step} to {band.max_step}",
      "{fitted.by_band.steps[i]}",
      "{fitted.joint.steps[i]}",
    ])
  }

  unicode.format_table(rows, [:left, :right, :right, :right, :right, :right])
}

fn errors_table(device: Device, fitted: Fit) -> Text {
  claim any unicode.format_table(rows, _) returned text {
    text == result and rows.size == 1 + device.curve.size and every at, pitch in device.curve {
      fitted.by_band.response.get(at) is some(old_gain)
        and fitted.joint.response.get(at) is some(new_gain)
        and shows_pitch(rows[1 + at], pitch, old_gain, new_gain)
    }
  }

  var rows: List<List<Text>> = [
    ["Hz", "target", "ceiling", "old gain", "old error", "new gain", "new error"],
  ]
  for at, pitch in device.curve {
    invariant rows.size == 1 + at
      and at <= fitted.by_band.response.size
      and at <= fitted.joint.response.size
    invariant every k in 0..at {
      shows_pitch(
        rows[1 + k],
        device.curve[k],
        fitted.by_band.response[k],
        fitted.joint.response[k],
      )
    }

    var row: List<Text> = [
      hertz(pitch.hz),
      level_cell(pitch.target_db),
      "{pitch.ceiling_db}",
      "{fitted.by_band.response[at]}",
      error_cell(fitted.by_band.error_at(device.curve, at)),
      "{fitted.joint.response[at]}",
      error_cell(fitted.joint.error_at(device.curve, at)),
    ]
    if fitted.by_band.whistles_at(device.curve, at) { row.push("old whistles") }
    rows.push(row)
  }

  unicode.format_table(rows, [:right, :right, :right, :right, :right, :right, :right])
}

table describe(verdict: Verdict) -> Str {
  :best_possible    => "the least possible"
  :out_of_effort    => "the least found: a larger --effort may find less"
  :bands_do_not_add => "maybe not the least: the C module's bands don't add up as the search expects"
}

claim every verdict: Verdict {
  (describe(verdict) == "the least possible") == (verdict == :best_possible)
}

claim every verdict: Verdict {
  describe(verdict).contains("don't add up") == (verdict == :bands_do_not_add)
}

fn describe_flaw(device: Device, trial: Trial) -> Text {
  claim (result == "")
    == (within_ranges(device.bands, trial.steps) and under_ceiling(device.curve, trial.response))

  if not trial.is_in_range(device.bands) {
    " (not valid: a step is out of range)"
  } else if trial.first_whistle(device.curve) is not none {
    " (not valid: it passes the ceiling)"
  } else {
    ""
  }
}

fn summary(device: Device, fitted: Fit) -> Text {
  // Each line has its own setting's worst error, which `worst_error` claims is the furthest miss.
  spec old_worst = level_text(fitted.by_band.worst_error(device.curve).units)
  spec new_worst = level_text(fitted.joint.worst_error(device.curve).units)
  claim result
    == "Old worst error: "
      + old_worst
      + " dB"
      + describe_flaw(device, fitted.by_band)
      + "\nNew worst error: "
      + new_worst
      + " dB ("
      + describe(fitted.verdict)
      + ")\n"

  flaw = describe_flaw(device, fitted.by_band)
  "Old worst error: {fitted.by_band.worst_error(device.curve)} dB{flaw}\n"
    + "New worst error: {fitted.joint.worst_error(device.curve)} dB ({describe(fitted.verdict)})\n"
}

pub fn render(device: Device, fitted: Fit) -> Text {
  claim result
    == settings_table(device, fitted)
      + "\n"
      + errors_table(device, fitted)
      + "\n"
      + summary(device, fitted)

  [settings_table(device, fitted), errors_table(device, fitted), summary(device, fitted)].join("\n")
}
