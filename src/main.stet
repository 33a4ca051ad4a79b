// fitbands BANDS CURVE
import cli
import io
import system
import ./device { Device }
import ./input
import ./old_module { OldModule }
import ./report
import ./trial { Trial }

// Sets a hearing aid's overlapping bands to follow a target curve.
data Options {
  bands: cli.File,  // CSV with name, center_hz, width_octaves, step_db, min_step and max_step
  curve: cli.File,  // CSV with hz, base_db, target_db and ceiling_db
}

Options is cli.Cli { bands as "BANDS", curve as "CURVE" }

table Cause   | exit_code: u8 {
  bad_input   | 2
  lost_output | 3
}

type Failure { cause: Cause, message: Text }

fn read_file<T: Owned>(file: cli.File, parse: fn(Str) -> T fails input.BadInput) -> T {
  text = io.read_text(file.path()) catch e {
    fail Failure { cause: :bad_input, message: e.unquoted() }
  }

  parse(text) catch e {
    fail Failure { cause: :bad_input, message: "{file}: {e.message}" }
  }
}

fn run(options: Options) {
  device = Device {
    bands: read_file(options.bands, input.read_bands),
    curve: read_file(options.curve, input.read_curve),
  }

  by_band = Trial.run(device, OldModule.adjust(device.bands, device.curve))
  io.write_stdout(report.render(device, by_band)) catch e {
    fail Failure { cause: :lost_output, message: "the output is incomplete: {e}" }
  }
}

fn main() -> u8 {
  options = cli.read<Options>("fitbands") catch e { return cli.report(e) }
  run(options) catch failure {
    return io.report(failure.cause.exit_code, "fitbands: {system.unquoted_line(failure.message)}")
  }

  0
}
