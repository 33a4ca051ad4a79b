// fitbands [--effort N] [--keep-within DB] BANDS CURVE
import cli
import io
import system
import ./device { Device }
import ./fit { Fit }
import ./fit/start { NoSafeSetting }
import ./gains
import ./input
import ./keep { Allowance }
import ./report
import ./search { Effort }
import ./sheet { BadInput }
import ./trial { misses_by_at_most, under_ceiling, within_ranges }

// Everything is printed by io.write_stdout, which says if it fails. cli only prints if it's left to
// give the help.
claim never uses Stdout except [io.write_stdout, cli.read, cli.report]
claim before cli.read(_, _, _, _, prints_help) { not prints_help }
claim before cli.report(stop) { stop.reason != :help }

// All that's printed, but for --help, is one report of a fit that passed its checks.
claim before io.write_stdout(output) {
  io.write_stdout never called
    and (cli.read<Options> failed cli.Error { reason: :help, .. }
      or any keep.choose(device, _, _) returned choice { output == report.render(device, choice) })
}

claim before keep.choose(device, offered, _) {
  any fit.fit(searched, _) returned fitted { searched == device and fitted == offered }
}

// That fit is of the device in the files.
claim before fit.fit(device, _) {
  (any input.read_bands(_) returned bands { bands == device.bands })
    and any input.read_curve(_) returned curve { curve == device.curve }
}

// Sets a hearing aid's overlapping bands to follow a target curve.
data Options {
  bands: cli.File,  // CSV with name, center_hz, width_octaves, step_db, min_step and max_step
  curve: cli.File,  // CSV with hz, base_db, target_db, ceiling_db and maybe tolerance_db
  effort: Effort = 200_000,  // how long to search, in groups of settings examined
  keep_within: Allowance?,  // keep a safe old setting if the search gains at most DB, from 0 to 200
}

Options is cli.Cli {
  bands as "BANDS", curve as "CURVE", effort as "--effort N", keep_within as "--keep-within DB"
}

table Cause       | exit_code: u8 {
  no_safe_setting | 1
  bad_input       | 2
  lost_output     | 3
  module_fault    | 4
}

// A miss isn't a failure, since the whole report is printed.
const missed_exit_code: u8 = 5

type Failure { cause: Cause, message: Text }

fn read_file<T: Owned>(file: cli.File, parse: fn(Str) -> T fails BadInput) -> T {
  text = io.read_text(file.path()) catch e {
    fail Failure { cause: :bad_input, message: e.unquoted() }
  }

  parse(text) catch e {
    fail Failure { cause: :bad_input, message: "{file}: {e.message}" }
  }
}

fn fit_device(device: Device, effort: Effort) -> Fit {
  fit.fit(device, effort) catch e {
    fail match e {
      NoSafeSetting { pitch, response, is_certain: true } => Failure {
        cause: :no_safe_setting,
        message: "no setting stays under the ceiling of {pitch.ceiling_db} dB at "
          + "{report.hertz(pitch.hz)} Hz: the lowest gives {response} dB",
      }
      NoSafeSetting { pitch, response, is_certain: false } => Failure {
        cause: :module_fault,
        message: "can't search, as the C module's bands don't add up and the lowest setting gives "
          + "{response} dB at {report.hertz(pitch.hz)} Hz, over the ceiling of {pitch.ceiling_db} dB",
      }
      gains.FallingGain { band } => Failure {
        cause: :module_fault,
        message: "can't search, as the C module's gain falls when band {band} is turned up",
      }
    }
  }
}

fn print(output: Str) {
  io.write_stdout(output) catch e {
    fail Failure { cause: :lost_output, message: "the output is incomplete: {e}" }
  }
}

fn report_failure(failure: Failure) -> u8 {
  io.report(failure.cause.exit_code, "fitbands: {system.unquoted_line(failure.message)}")
}

// Returns whether the setting that it printed meets every tolerance.
fn run(options: Options) -> Bool {
  // It succeeds just when the report is written, and has exit code 1 just when no setting is safe.
  claim succeeds == (io.write_stdout returned _)
  claim (fails Failure { cause: :no_safe_setting, .. })
    == (fit.fit failed NoSafeSetting { is_certain: true, .. })

  // Whichever setting is printed as the new one can be dialed in, and doesn't whistle.
  claim before report.render(shown, choice) {
    within_ranges(shown.bands, choice.new_setting().steps)
      and under_ceiling(shown.curve, choice.new_setting().response)
  }

  // It misses by no more than a safe old setting, and its error is no worse than a valid one's.
  claim before report.render(shown, choice) {
    if within_ranges(shown.bands, choice.fitted.old_setting.steps)
        and under_ceiling(shown.curve, choice.fitted.old_setting.response) {
      choice.new_setting().worst_miss(shown.curve)
          <= choice.fitted.old_setting.worst_miss(shown.curve)
        and if misses_by_at_most(shown.curve, choice.fitted.old_setting.response, 0) {
          choice.new_setting().worst_error(shown.curve)
            <= choice.fitted.old_setting.worst_error(shown.curve)
        }
    }
  }

  // It's the search's own without --keep-within, and otherwise no worse than that allows.
  claim before keep.choose(_, _, keep_within) { keep_within == options.keep_within }
  claim before report.render(shown, choice) {
    any fit.fit(searched, effort) returned fitted {
      searched == shown
        and effort == options.effort
        and if options.keep_within is some(allowance) {
          choice.new_setting().worst_miss(shown.curve)
              <= fitted.found_setting.worst_miss(shown.curve)
            and choice.new_setting().worst_error(shown.curve).units
              <= fitted.found_setting.worst_error(shown.curve).units + allowance.units
        } else {
          choice.new_setting() == fitted.found_setting
        }
    }
  }

  device = Device {
    bands: read_file(options.bands, input.read_bands),
    curve: read_file(options.curve, input.read_curve),
  }

  choice = keep.choose(device, fit_device(device, options.effort), options.keep_within)
  print(report.render(device, choice))
  choice.new_setting().worst_miss(device.curve) == 0
}

fn main() -> u8 {
  // The exit code is 3 just when output was lost.
  claim (result == 3) == (io.write_stdout failed _)

  // Once a setting is chosen, the exit code is 0 or 5 just when its report was written, and 0 just
  // when it also meets every tolerance.
  claim every keep.choose(device, _, _) returned choice {
    if io.write_stdout returned _ {
      result
        == if misses_by_at_most(device.curve, choice.new_setting().response, 0) { 0 } else { 5 }
    } else {
      result == 3
    }
  }

  options = cli.read<Options>("fitbands", prints_help: false) catch stop {
    if stop.reason != :help { return cli.report(stop) }
    print(stop.help.map(line => "{line.unquoted()}\n").join("")) catch failure {
      return report_failure(failure)
    }

    return 0
  }

  meets_tolerances = run(options) catch failure { return report_failure(failure) }
  if meets_tolerances { 0 } else { missed_exit_code }
}
