// Runs the command on generated devices, and reads each number of the report back.
import server/scenarios { run_command }
import ../device { Band, Decibels, Device, Hertz, Pitch, Step }
import ../helpers { PlainScore, Sketch, plain_best_score, plain_score }
import ../main { with_files }
import ../old_module { OldModule, Response }
import ../samples { band_header, tolerance_header }

fn cell(level: Decibels?) -> Text {
  if level is some(known) { "{known}" } else { "" }
}

// The bands go from high to low, so the command has to sort them.
fn bands_file(device: Device) -> Text {
  var text: Text = band_header
  for band in device.bands.sorted_by(band => -band.center_hz) {
    text.add("{band.name},{band.center_hz},{band.width_octaves},{band.step_db},")
    text.add("{band.min_step},{band.max_step}\n")
  }

  text
}

// The pitches go as they come, so the command has to sort them too.
fn curve_file(device: Device) -> Text {
  var text: Text = tolerance_header
  for pitch in device.curve {
    text.add("{pitch.hz},{pitch.base_db},{cell(pitch.target_db)},{pitch.ceiling_db},")
    text.add("{cell(pitch.tolerance_db)}\n")
  }

  text
}

// The words of each line of a table, below its headings.
fn read_table(text: Str) -> List<List<Text>> {
  text.lines()[1..].map(line => line.words().map(word => "{word}"))
}

fn read_steps(rows: [List<Text>], column: Size) -> List<Step> {
  rows.map(row => row[column].to_int() else panic("a step is a whole number"))
}

fn read_level(word: Str) -> Decibels? {
  if word == "-" { return none }
  some(Decibels.read(word) else panic("it's a level or a dash"))
}

fn error_of(pitch: Pitch, gain: Response) -> Decibels? { gain - (try pitch.target_db) }

fn misses(pitch: Pitch, gain: Response) -> Bool {
  error_of(pitch, gain) is some(error) and pitch.tolerance_db is some(limit) and error.abs() > limit
}

fn any_has_tolerance(curve: [Pitch]) -> Bool { curve.any(pitch => pitch.tolerance_db is not none) }

// Returns the old steps and the new ones that the table shows.
fn check_settings_table(bands: [Band], text: Str) -> (List<Step>, List<Step>) {
  rows = read_table(text)
  expect rows.size == bands.size
  for i, band in bands {
    expect rows[i][0] == band.name and Hertz.read(rows[i][1]) == band.center_hz
    expect rows[i][2..6].join(" ") == "{band.step_db} {band.min_step} to {band.max_step}"
  }

  (read_steps(rows, 6), read_steps(rows, 7))
}

fn check_errors_table(curve: [Pitch], old_gains: [Response], new_gains: [Response], text: Str) {
  rows = read_table(text)
  expect rows.size == curve.size
  for at, pitch in curve {
    var levels: List<Decibels?> = [
      pitch.target_db,
      pitch.ceiling_db,
      old_gains[at],
      error_of(pitch, old_gains[at]),
      new_gains[at],
      error_of(pitch, new_gains[at]),
    ]
    if any_has_tolerance(curve) { levels.insert(1, pitch.tolerance_db) }
    expect Hertz.read(rows[at][0]) == pitch.hz
    expect rows[at][1..1 + levels.size].map(word => read_level(word)) == levels

    var remarks = List<Str>()
    if old_gains[at] > pitch.ceiling_db { remarks.push("old whistles") }
    if misses(pitch, old_gains[at]) { remarks.push("old misses") }
    if misses(pitch, new_gains[at]) { remarks.push("new misses") }
    expect rows[at][1 + levels.size..].join(" ") == remarks.join(", ")
  }
}

fn expected_old_error_line(curve: [Pitch], old_gains: [Response]) -> Text {
  var worst = Decibels(0), flaw = ""
  for at, pitch in curve {
    if old_gains[at] > pitch.ceiling_db { flaw = " (not valid: it passes the ceiling)" }
    if misses(pitch, old_gains[at]) and flaw == "" { flaw = " (not valid: it misses a tolerance)" }
    if error_of(pitch, old_gains[at]) is some(error) { worst = max(worst, error.abs()) }
  }

  "Old worst error: {worst} dB{flaw}\n"
}

fn expected_new_error_line(curve: [Pitch], best: PlainScore, kept: PlainScore?) -> Text {
  remark: Text = if kept is not none {
    "old setting kept: the search found {best.worst} dB"
  } else if any_has_tolerance(curve) {
    "the least possible for these tolerances"
  } else {
    "the least possible"
  }

  "New worst error: {(kept else best).worst} dB ({remark})\n"
}

fn expected_tolerances_line(curve: [Pitch], best: PlainScore) -> Text {
  if not any_has_tolerance(curve) {
    ""
  } else if best.miss == 0 {
    "Tolerances: met\n"
  } else {
    "Tolerances: missed by {best.miss} dB (the least possible)\n"
  }
}

// `kept` is the old setting's score, if that setting should be printed in place of the best.
fn check_report(device: Device, output: Str, best: PlainScore, kept: PlainScore? = none) {
  [settings, errors, summary] = output.split_text("\n\n").list() else panic("it has three parts")
  curve = device.curve.sorted_by(pitch => pitch.hz)

  (old_steps, new_steps) = check_settings_table(device.bands, settings)
  expect old_steps
    == OldModule.adjust(device.bands, curve.filter(pitch => pitch.target_db is not none))
  expect plain_score(device, new_steps) == (kept else best)
  if kept is not none { expect new_steps == old_steps }

  old_gains = OldModule.response(device.bands, old_steps, curve)
  check_errors_table(curve, old_gains, OldModule.response(device.bands, new_steps, curve), errors)

  expect summary
    == expected_old_error_line(curve, old_gains)
      + expected_new_error_line(curve, best, kept)
      + expected_tolerances_line(curve, best)
}

test "any small device's report reads back as the C module's answers" (sketch: Sketch)
    with scenarios {
  device = sketch.device()
  with_files(bands_file(device), curve_file(device), () => {
    ended = run_command("bands curve")
    if plain_best_score(device) is some(best) {
      expect ended.exit_code == (if best.miss == 0 { 0 } else { 5 }) and ended.stderr == ""
      check_report(device, ended.stdout, best)
    } else {
      expect ended.exit_code == 1 and ended.stdout == ""
    }

    expect run_command("bands curve") == ended
  })
}

test "any small device's old setting is kept just when it's safe and near enough" (sketch: Sketch)
    with scenarios {
  device = sketch.device()
  best = plain_best_score(device)
  targeted = device.targeted_pitches().sorted_by(pitch => pitch.hz)
  old_score = plain_score(device, OldModule.adjust(device.bands, targeted))
  var allowances: List<Decibels> = [0, 200]
  if (old_score, best) is (some(kept), some(found)) and kept.worst > found.worst {
    allowances += [kept.worst - found.worst, kept.worst - found.worst - 0.01]
  }

  with_files(bands_file(device), curve_file(device), () => {
    usual = run_command("bands curve")
    for allowance in allowances {
      ended = run_command("--keep-within {allowance} bands curve")
      if (old_score, best) is (some(kept), some(found))
          and kept.miss <= found.miss
          and kept.worst - found.worst <= allowance {
        expect ended.exit_code == (if kept.miss == 0 { 0 } else { 5 }) and ended.stderr == ""
        check_report(device, ended.stdout, found, kept)
      } else {
        expect ended == usual
      }
    }
  })
}
