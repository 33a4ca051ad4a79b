// Lays out what the command prints.
import unicode
import ./device { Decibels, Device }
import ./trial { Trial }

fn signed(level: Decibels) -> Text {
  if level > 0 { "+{level}" } else { "{level}" }
}

fn settings_table(device: Device, by_band: Trial) -> Text {
  var rows: List<List<Text>> = [["band", "center Hz", "dB/step", "range", "old step"]]
  for i, band in device.bands {
    rows.push([
      band.name,
      band.center_hz.text().without_trailing_zeros(),
      "{band.step_db}",
      "{band.min_step} to {band.max_step}",
      "{by_band.steps[i]}",
    ])
  }

  unicode.format_table(rows, [:left, :right, :right, :right, :right])
}

fn errors_table(device: Device, by_band: Trial) -> Text {
  var rows: List<List<Text>> = [["Hz", "target", "ceiling", "old gain", "old error"]]
  for at, pitch in device.curve {
    var row: List<Text> = [
      pitch.hz.text().without_trailing_zeros(),
      "{pitch.target_db}",
      "{pitch.ceiling_db}",
      "{by_band.response[at]}",
      signed(by_band.error_at(device.curve, at)),
    ]
    if by_band.whistles_at(device.curve, at) { row.push("old whistles") }
    rows.push(row)
  }

  unicode.format_table(rows, [:right, :right, :right, :right, :right])
}

fn summary(device: Device, by_band: Trial) -> Text {
  flaw = if not by_band.is_in_range(device.bands) {
    " (not valid: a step is out of range)"
  } else if by_band.first_whistle(device.curve) is not none {
    " (not valid: it passes the ceiling)"
  } else {
    ""
  }

  "Old worst error: {by_band.worst_error(device.curve)} dB{flaw}\n"
}

pub fn render(device: Device, by_band: Trial) -> Text {
  [settings_table(device, by_band), errors_table(device, by_band), summary(device, by_band)].join(
    "\n"
  )
}
