// The help, and what happens when the help or the report can't be written.
import server/scenarios { CommandResult, run_command, start_command }
import ../main { with_files }
import ../samples { curve_header, tolerance_header, two_bands }

test "the help is printed whole" with scenarios {
  with_files("", "", () => {
    expect run_command(each("--help", "-h")) == CommandResult {
      stdout: """
        usage: fitbands [options] BANDS CURVE
        Sets a hearing aid's overlapping bands to follow a target curve.
          BANDS             CSV with name, center_hz, width_octaves, step_db, min_step and max_step
          CURVE             CSV with hz, base_db, target_db, ceiling_db and maybe tolerance_db
          --effort N        how long to search, in groups of settings examined (200000 by default)
          --keep-within DB  keep a safe old setting if the search gains at most DB, from 0 to 200
          -h, --help

        """,
    }
  })
}

test "lost help is reported, like a lost report" with scenarios {
  with_files("", "", () => {
    process = start_command(each("--help", "-h"))
    process.close_output()
    expect process.wait_for_exit(1m) == 3
    expect process.stderr().starts_with("fitbands: the output is incomplete: ")
  })
}

test "lost output is reported" with scenarios {
  with_files(two_bands, curve_header + "500,10,16,30\n", () => {
    process = start_command("bands curve")
    process.close_output()
    expect process.wait_for_exit(1m) == 3
  })
}

test "lost output counts for more than a miss" with scenarios {
  curve = tolerance_header + "500,10,60,70,1\n"
  with_files(two_bands, curve, () => {
    expect run_command("bands curve").exit_code == 5
    process = start_command("bands curve")
    process.close_output()
    expect process.wait_for_exit(1m) == 3
  })
}
