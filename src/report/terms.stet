// The terms that the report's claims are written in. None of this runs, and it formats its own
// text, so that a slip in the layout can't change what's claimed of it.
import ../device { Band, Decibels, Device, Pitch, Step }
import ../old_module { Response }
import ../trial { Trial, misses_by_more }

// So many hundredths of a dB, written with two decimal places.
pub spec fn level_text(units: Int) -> [u8] { fixed_point_text(units, 2) }

pub spec fn error_text(units: Int) -> [u8] {
  if units > 0 { "+" + level_text(units) } else { level_text(units) }
}

pub spec fn shows_level(cell: Text, level: Decibels?) -> Bool {
  if level is some(known) { cell == level_text(known.units) } else { cell == "-" }
}

spec fn shows_error(cell: Text, pitch: Pitch, gain: Response) -> Bool {
  target = pitch.target_db else return cell == "-"
  cell == error_text(gain.units - target.units)
}

spec fn shows_band(row: [Text], band: Band, old_step: Step, new_step: Step) -> Bool {
  row.size == 6
    and row[0] == band.name
    and parsed_int(row[4]) == old_step
    and parsed_int(row[5]) == new_step
}

// Below the headings, there's a row for each band.
pub spec fn shows_bands(
  rows: [List<Text>],
  bands: [Band],
  old_setting: Trial,
  new_setting: Trial,
) -> Bool {
  rows.size == 1 + bands.size and every i, band in bands {
    old_setting.steps.get(i) is some(old_step)
      and new_setting.steps.get(i) is some(new_step)
      and shows_band(rows[1 + i], band, old_step, new_step)
  }
}

// The remarks that end a pitch's row.
pub spec fn remarks_text(pitch: Pitch, old_gain: Response, new_gain: Response) -> [u8] {
  remarks = (if old_gain > pitch.ceiling_db { ", old whistles" } else { "" })
    + (if misses_by_more(pitch, old_gain, 0) { ", old misses" } else { "" })
    + (if misses_by_more(pitch, new_gain, 0) { ", new misses" } else { "" })
  if remarks.size == 0 { remarks } else { remarks[2..] }
}

pub spec fn shows_pitch(
  row: [Text],
  pitch: Pitch,
  has_tolerances: Bool,
  old_gain: Response,
  new_gain: Response,
) -> Bool {
  ceiling_at = if has_tolerances { 3 } else { 2 }
  remarks = remarks_text(pitch, old_gain, new_gain)
  row.size == ceiling_at + (if remarks.size == 0 { 5 } else { 6 })
    and shows_level(row[1], pitch.target_db)
    and (if has_tolerances { shows_level(row[2], pitch.tolerance_db) })
    and row[ceiling_at] == level_text(pitch.ceiling_db.units)
    and row[ceiling_at + 1] == level_text(old_gain.units)
    and shows_error(row[ceiling_at + 2], pitch, old_gain)
    and row[ceiling_at + 3] == level_text(new_gain.units)
    and shows_error(row[ceiling_at + 4], pitch, new_gain)
    and if remarks.size > 0 { row[ceiling_at + 5] == remarks }
}

// Below the headings, there's a row for each pitch.
pub spec fn shows_pitches(
  rows: [List<Text>],
  device: Device,
  old_setting: Trial,
  new_setting: Trial,
) -> Bool {
  rows.size == 1 + device.curve.size and every at, pitch in device.curve {
    old_setting.response.get(at) is some(old_gain)
      and new_setting.response.get(at) is some(new_gain)
      and shows_pitch(rows[1 + at], pitch, device.has_tolerances(), old_gain, new_gain)
  }
}
