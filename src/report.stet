// Lays out what the command prints.
import unicode
import ./device { Decibels, Device, Hertz }
import ./fit { Fit, Verdict }

pub fn hertz(hz: Hertz) -> Text { hz.text().without_trailing_zeros() }

fn signed(level: Decibels) -> Text {
  if level > 0 { "+{level}" } else { "{level}" }
}

fn settings_table(device: Device, fitted: Fit) -> Text {
  var rows: List<List<Text>> = [["band", "center Hz", "dB/step", "range", "old step", "new step"]]
  for i, band in device.bands {
    rows.push([
      band.name,
      hertz(band.center_hz),
      "{band.step_db}",
      "{band.min_step} to {band.max_step}",
      "{fitted.by_band.steps[i]}",
      "{fitted.joint.steps[i]}",
    ])
  }

  unicode.format_table(rows, [:left, :right, :right, :right, :right, :right])
}

fn errors_table(device: Device, fitted: Fit) -> Text {
  var rows: List<List<Text>> = [
    ["Hz", "target", "ceiling", "old gain", "old error", "new gain", "new error"],
  ]
  for at, pitch in device.curve {
    var row: List<Text> = [
      hertz(pitch.hz),
      "{pitch.target_db}",
      "{pitch.ceiling_db}",
      "{fitted.by_band.response[at]}",
      signed(fitted.by_band.error_at(device.curve, at)),
      "{fitted.joint.response[at]}",
      signed(fitted.joint.error_at(device.curve, at)),
    ]
    if fitted.by_band.whistles_at(device.curve, at) { row.push("old whistles") }
    rows.push(row)
  }

  unicode.format_table(rows, [:right, :right, :right, :right, :right, :right, :right])
}

table describe(verdict: Verdict) -> Str {
  :best_possible    => "the least possible"
  :out_of_effort    => "the least found: a larger --effort may find less"
  :bands_do_not_add => "maybe not the least: the C module's bands don't add up as the search expects"
}

fn summary(device: Device, fitted: Fit) -> Text {
  flaw = if not fitted.by_band.is_in_range(device.bands) {
    " (not valid: a step is out of range)"
  } else if fitted.by_band.first_whistle(device.curve) is not none {
    " (not valid: it passes the ceiling)"
  } else {
    ""
  }

  "Old worst error: {fitted.by_band.worst_error(device.curve)} dB{flaw}\n"
    + "New worst error: {fitted.joint.worst_error(device.curve)} dB ({describe(fitted.verdict)})\n"
}

pub fn render(device: Device, fitted: Fit) -> Text {
  [settings_table(device, fitted), errors_table(device, fitted), summary(device, fitted)].join("\n")
}
