// fitbands [--effort N] [--keep-within DB] BANDS CURVE
import cli
import io
import system
import ./device { Device }
import ./fit { Fit }
import ./gains
import ./input
import ./keep { Allowance }
import ./report
import ./search { Effort }
import ./trial { misses_by_at_most }

// All that's printed, but for --help, is one report of a fit that passed its checks.
claim never uses Stdout except [io.write_stdout, cli.read, cli.report]

claim before io.write_stdout(output) {
  io.write_stdout never called
    and any keep.choose(device, _, _) returned fitted { output == report.render(device, fitted) }
}

claim before keep.choose(device, found, _) {
  any fit.fit(searched, _) returned fitted { searched == device and fitted == found }
}

// That fit is of the device in the files.
claim before fit.fit(device, _) {
  (any input.read_bands(_) returned bands { bands == device.bands })
    and any input.read_curve(_) returned curve { curve == device.curve }
}

// Sets a hearing aid's overlapping bands to follow a target curve.
data Options {
  bands: cli.File,  // CSV with name, center_hz, width_octaves, step_db, min_step and max_step
  curve: cli.File,  // CSV with hz, base_db, target_db, ceiling_db and maybe tolerance_db
  effort: Effort = 200_000,  // how long to search, in groups of settings examined
  keep_within: Allowance?,  // keep a safe old setting if the search gains at most DB, from 0 to 200
}

Options is cli.Cli {
  bands as "BANDS", curve as "CURVE", effort as "--effort N", keep_within as "--keep-within DB"
}

table Cause       | exit_code: u8 {
  no_safe_setting | 1
  bad_input       | 2
  lost_output     | 3
  module_fault    | 4
}

// A miss isn't a failure, since the whole report is printed.
const missed_exit_code: u8 = 5

type Failure { cause: Cause, message: Text }

fn read_file<T: Owned>(file: cli.File, parse: fn(Str) -> T fails input.BadInput) -> T {
  text = io.read_text(file.path()) catch e {
    fail Failure { cause: :bad_input, message: e.unquoted() }
  }

  parse(text) catch e {
    fail Failure { cause: :bad_input, message: "{file}: {e.message}" }
  }
}

fn fit_device(device: Device, effort: Effort) -> Fit {
  fit.fit(device, effort) catch e {
    fail match e {
      fit.NoSafeSetting { pitch, response, is_certain: true } => Failure {
        cause: :no_safe_setting,
        message: "no setting stays under the ceiling of {pitch.ceiling_db} dB at "
          + "{report.hertz(pitch.hz)} Hz: the lowest gives {response} dB",
      }
      fit.NoSafeSetting { pitch, response, is_certain: false } => Failure {
        cause: :module_fault,
        message: "can't search, as the C module's bands don't add up and the lowest setting gives "
          + "{response} dB at {report.hertz(pitch.hz)} Hz, over the ceiling of {pitch.ceiling_db} dB",
      }
      gains.FallingGain { band } => Failure {
        cause: :module_fault,
        message: "can't search, as the C module's gain falls when band {band} is turned up",
      }
    }
  }
}

// Returns whether the setting that it printed meets every tolerance.
fn run(options: Options) -> Bool {
  // It succeeds just when the report is written, and has exit code 1 just when no setting is safe.
  claim succeeds == (io.write_stdout returned _)
  claim (fails Failure { cause: :no_safe_setting, .. })
    == (fit.fit failed fit.NoSafeSetting { is_certain: true, .. })

  device = Device {
    bands: read_file(options.bands, input.read_bands),
    curve: read_file(options.curve, input.read_curve),
  }

  fitted = keep.choose(device, fit_device(device, options.effort), options.keep_within)
  io.write_stdout(report.render(device, fitted)) catch e {
    fail Failure { cause: :lost_output, message: "the output is incomplete: {e}" }
  }

  fitted.chosen().worst_miss(device.curve) == 0
}

fn main() -> u8 {
  // Once a setting is chosen, the exit code is 0 or 5 just when its report was written, and 0 just
  // when it also meets every tolerance.
  claim every keep.choose(device, _, _) returned fitted {
    if io.write_stdout returned _ {
      result == if misses_by_at_most(device.curve, fitted.chosen().response, 0) { 0 } else { 5 }
    } else {
      result == 3
    }
  }

  options = cli.read<Options>("fitbands") catch e { return cli.report(e) }
  meets_tolerances = run(options) catch failure {
    return io.report(failure.cause.exit_code, "fitbands: {system.unquoted_line(failure.message)}")
  }

  if meets_tolerances { 0 } else { missed_exit_code }
}
