// Runs the real main, and the real C code, on a simulated machine. end_to_end/ has a file of such
// tests for each subject.
import server/scenarios { CommandResult, run_command, start_command }
import ./helpers { OddModule }
import ./old_module { OldModule }
import ./samples {
  band_header, curve_header, eleven_pitches, one_band, six_bands, three_bands, tolerance_header,
  two_bands,
}

// Plays the scene on a machine that has the files "bands" and "curve". Every run starts here.
pub fn with_files(bands: Str, curve: Str, scene: fn()) {
  scenarios.run(main, autostart: false, files: [("bands", bands), ("curve", curve)], scene)
}

// Runs the command once on those two files.
pub fn run_on(bands: Str, curve: Str, options: Str = "") -> CommandResult {
  var ended: CommandResult? = none
  with_files(bands, curve, () => { ended = run_command("{options} bands curve") })
  ended else panic("the scene was played")
}

test "both settings and their errors are printed" with scenarios {
  expect run_on(two_bands, curve_header + "500,10,16,30\n1000,10,10,30\n") == CommandResult {
    stdout: """
      band  center Hz  dB/step      range  old step  new step
      low         500     1.00  -12 to 12         7         8
      high       1000     1.00  -12 to 12        -3        -4

        Hz  target  ceiling  old gain  old error  new gain  new error
       500   16.00    30.00     15.50      -0.50     16.00       0.00
      1000   10.00    30.00     10.50      +0.50     10.00       0.00

      Old worst error: 0.50 dB
      New worst error: 0.00 dB (the least possible)

      """,
  }
}

test "an old setting that whistles is marked" with scenarios {
  expect run_on(two_bands, curve_header + "500,10,16,14\n1000,10,10,30\n") == CommandResult {
    stdout: """
      band  center Hz  dB/step      range  old step  new step
      low         500     1.00  -12 to 12         7         5
      high       1000     1.00  -12 to 12        -3        -2

        Hz  target  ceiling  old gain  old error  new gain  new error
       500   16.00    14.00     15.50      -0.50     14.00      -2.00  old whistles
      1000   10.00    30.00     10.50      +0.50     10.50      +0.50

      Old worst error: 0.50 dB (not valid: it passes the ceiling)
      New worst error: 2.00 dB (the least possible)

      """,
  }
}

// Both bands reach this one pitch, so they can be traded against each other in many ways.
test "a search that ran out of effort says so" with scenarios {
  with_files(two_bands, curve_header + "650,10,13.33,30\n", () => {
    expect run_command("--effort 1 bands curve").stdout
      .ends_with(" dB (the least found: a larger --effort may find less)\n")
    expect run_command("bands curve").stdout.ends_with(" dB (the least possible)\n")
  })
}

test "no setting is printed if they all whistle" with scenarios {
  expect run_on(two_bands, curve_header + "500,10,16,30\n1000,50,10,31.99\n") == CommandResult {
    exit_code: 1,
    stderr: "fitbands: no setting stays under the ceiling of 31.99 dB at 1000 Hz: "
      + "the lowest gives 32.00 dB\n",
  }
}

test "bad input is reported with its file" with scenarios {
  with_files(two_bands, curve_header + "500,10,16,30\n0,10,10,30\n", () => {
    expect run_command("bands curve")
      == CommandResult { exit_code: 2, stderr: "fitbands: curve: hz: must be above 0, on line 3\n" }
    expect run_command("x curve")
      == CommandResult { exit_code: 2, stderr: "fitbands: x: no such file or folder\n" }
    expect run_command("bands").exit_code == 2
    expect run_command("--effort 0 bands curve").stderr.contains("must be at least 1")
  })
}

test "lost output is reported" with scenarios {
  with_files(two_bands, curve_header + "500,10,16,30\n", () => {
    process = start_command("bands curve")
    process.close_output()
    expect process.wait_for_exit(1m) == 3
  })
}

test "a band that works backward is reported"
    with scenarios, OldModule = OddModule { step_db: -1 } {
  expect run_on(two_bands, curve_header + "500,10,16,30\n") == CommandResult {
    exit_code: 4,
    stderr: "fitbands: can't search, as the C module's gain falls when band low is turned up\n",
  }
}

// [-12, 0] would be safe.
test "it doesn't say that every setting whistles if the bands don't add"
    with scenarios, OldModule = OddModule { resonance: 30 } {
  expect run_on(two_bands, curve_header + "500,10,0,5\n") == CommandResult {
    exit_code: 4,
    stderr: "fitbands: can't search, as the C module's bands don't add up and the lowest setting "
      + "gives 16.00 dB at 500 Hz, over the ceiling of 5.00 dB\n",
  }
}

// The search proposes [12, 2], which really gives 27 dB and whistles.
test "a proposal that's turned down isn't printed"
    with scenarios, OldModule = OddModule { resonance: 3, old_steps: [5, 0] } {
  expect run_on(two_bands, curve_header + "500,10,24,25\n") == CommandResult {
    stdout: """
      band  center Hz  dB/step      range  old step  new step
      low         500     1.00  -12 to 12         5         5
      high       1000     1.00  -12 to 12         0         0

       Hz  target  ceiling  old gain  old error  new gain  new error
      500   24.00    25.00     15.00      -9.00     15.00      -9.00

      Old worst error: 9.00 dB
      New worst error: 9.00 dB (maybe not the least: the C module's bands don't add up as the search expects)

      """,
  }
}

test "an old step that's out of range is marked"
    with scenarios, OldModule = OddModule { old_steps: [13, 12] } {
  expect run_on(two_bands, curve_header + "500,10,35,40\n") == CommandResult {
    stdout: """
      band  center Hz  dB/step      range  old step  new step
      low         500     1.00  -12 to 12        13        12
      high       1000     1.00  -12 to 12        12        12

       Hz  target  ceiling  old gain  old error  new gain  new error
      500   35.00    40.00     35.00       0.00     34.00      -1.00

      Old worst error: 0.00 dB (not valid: a step is out of range)
      New worst error: 1.00 dB (the least possible)

      """,
  }
}

test "a row without a target has no error" with scenarios {
  bands = band_header + """
    a,1000,0.5,1.00,-12,12
    b,1400,0.3,1.00,-12,12
    c,2000,0.5,1.00,-12,12
    """

  curve = curve_header + """
    1000,0.00,5.00,6.00
    1400,0.00,,6.00
    2000,0.00,4.00,6.00
    """

  expect run_on(bands, curve) == CommandResult {
    stdout: """
      band  center Hz  dB/step      range  old step  new step
      a          1000     1.00  -12 to 12         5         5
      b          1400     1.00  -12 to 12        -2        -3
      c          2000     1.00  -12 to 12         4         4

        Hz  target  ceiling  old gain  old error  new gain  new error
      1000    5.00     6.00      5.04      +0.04      4.95      -0.05
      1400       -     6.00     -0.19          -     -1.19          -
      2000    4.00     6.00      4.12      +0.12      4.04      +0.04

      Old worst error: 0.12 dB
      New worst error: 0.05 dB (the least possible)

      """,
  }
}

test "a curve with no target is refused" with scenarios {
  expect run_on(two_bands, curve_header + "500,10.00,,30.00\n1000,12.00,,30.00\n")
    == CommandResult {
      exit_code: 2,
      stderr: "fitbands: curve: there are no measured pitches with a target\n",
    }
}

test "lost output counts for more than a miss" with scenarios {
  curve = tolerance_header + "500,10,60,70,1\n"
  with_files(two_bands, curve, () => {
    expect run_command("bands curve").exit_code == 5
    process = start_command("bands curve")
    process.close_output()
    expect process.wait_for_exit(1m) == 3
  })
}

test "a row without a target can leave no safe setting" with scenarios {
  curve = tolerance_header + """
    500,10.00,12.00,30.00,1.00
    1000,12.00,16.00,30.00,1.00
    4000,30.00,,15.00,
    """

  expect run_on(three_bands, curve) == CommandResult {
    exit_code: 1,
    stderr: "fitbands: no setting stays under the ceiling of 15.00 dB at 4000 Hz: "
      + "the lowest gives 20.31 dB\n",
  }
}

test "a tolerance without a target is bad input" with scenarios {
  curve = tolerance_header + """
    500,10.00,12.00,30.00,1.00
    1000,12.00,,30.00,2.00
    """

  expect run_on(three_bands, curve) == CommandResult {
    exit_code: 2,
    stderr: "fitbands: curve: a tolerance needs a target, on line 3\n",
  }
}

test "a mistyped tolerance heading doesn't pass a device that fails" with scenarios {
  curve = "hz,base_db,target_db,ceiling_db,tolerance_dB\n1000,10,15.4,30,0.1\n"
  expect run_on(one_band, curve) == CommandResult {
    exit_code: 2,
    stderr: "fitbands: curve: tolerance_dB: a column of tolerances must be named tolerance_db\n",
  }
}

test "beside tolerance_db, other columns are ignored whatever their headings" with scenarios {
  curve = "hz,base_db,target_db,ceiling_db,tolerance_db,old_tolerance,note\r\n"
    + "1000,10,15.4,30,0.1,2,\"rig B, 2\"\" tube\"\r\n"

  expect run_on(one_band, curve) == CommandResult {
    exit_code: 5,
    stdout: """
      band  center Hz  dB/step      range  old step  new step
      a          1000     1.00  -12 to 12         5         5

        Hz  target  tolerance  ceiling  old gain  old error  new gain  new error
      1000   15.40       0.10    30.00     15.00      -0.40     15.00      -0.40  old misses, new misses

      Old worst error: 0.40 dB (not valid: it misses a tolerance)
      New worst error: 0.40 dB (the least possible for these tolerances)
      Tolerances: missed by 0.30 dB (the least possible)

      """,
  }
}

test "ditto marks in the curve's notes don't lose a row's ceiling" with scenarios {
  curve = """
    hz,base_db,target_db,ceiling_db,tolerance_db,note
    250,14,10,45,,
    500,17,14,45,1,
    1000,18.5,22,44,1,
    1500,19,28,42,1,
    2000,21,31,38,1,
    3000,24,35,36,1,
    4000,22,33,36,1,
    6000,18,32,36,,"
    8000,14,,24,,"

    """

  expect run_on(six_bands, curve) == CommandResult {
    exit_code: 2,
    stderr: "fitbands: curve: a cell has a line break in it, in the row that begins on line 9\n",
  }
}

test "ditto marks in the bands' notes don't lose a control" with scenarios {
  bands = """
    name,center_hz,width_octaves,step_db,min_step,max_step,note
    low,250,2,1,-12,12,
    low-mid,500,2,1,-12,12,
    mid,1000,2,1,-12,12,"
    high-mid,2000,1.5,1,-12,12,"
    presence,4000,1.5,1,-12,12,
    high,8000,1.5,1,-12,12,

    """

  expect run_on(bands, eleven_pitches) == CommandResult {
    exit_code: 2,
    stderr: "fitbands: bands: a cell has a line break in it, in the row that begins on line 4\n",
  }
}

test "an instrument's numbers with exponents are read" with scenarios {
  bands = band_header + """
    low,5.00E+02,2e0,1.00E+00,-1.20E+01,1.20E+01
    high,2e3,1.500000e+00,5.00E-01,0.00E+00,200e-1
    """

  curve = tolerance_header + """
    5.00E+02,1.40E+01,1e1,4.50E+01,
    1e3,1.550000e+01,1.625E+01,45e0,1.50E+00
    2.00E+03,0.00E+00,7.00E+00,3.80E+01,5.00E-01
    4.00E+03,-2.50E+00,,3.60E+01,
    """

  expect run_on(bands, curve) == CommandResult {
    stdout: """
      band  center Hz  dB/step      range  old step  new step
      low         500     1.00  -12 to 12        -5        -5
      high       2000     0.50    0 to 20        15        16

        Hz  target  tolerance  ceiling  old gain  old error  new gain  new error
       500   10.00          -    45.00      9.64      -0.36      9.69      -0.31
      1000   16.25       1.50    45.00     15.64      -0.61     15.83      -0.42
      2000    7.00       0.50    38.00      6.79      -0.21      7.29      +0.29
      4000       -          -    36.00     -0.04          -      0.15          -

      Old worst error: 0.61 dB
      New worst error: 0.42 dB (the least possible for these tolerances)
      Tolerances: met

      """,
  }
}

test "a number with an exponent isn't rounded" with scenarios {
  expect run_on(one_band, curve_header + "1000,1.40E+01,15,3.0005E+01\n") == CommandResult {
    exit_code: 2,
    stderr: "fitbands: curve: ceiling_db: must be a number with at most 2 decimal places, on line 2\n",
  }
}

test "the help is printed whole" with scenarios {
  with_files("", "", () => {
    expect run_command(each("--help", "-h")) == CommandResult {
      stdout: """
        usage: fitbands [options] BANDS CURVE
        Sets a hearing aid's overlapping bands to follow a target curve.
          BANDS             CSV with name, center_hz, width_octaves, step_db, min_step and max_step
          CURVE             CSV with hz, base_db, target_db, ceiling_db and maybe tolerance_db
          --effort N        how long to search, in groups of settings examined (200000 by default)
          --keep-within DB  keep a safe old setting if the search gains at most DB, from 0 to 200
          -h, --help

        """,
    }
  })
}

test "lost help is reported, like a lost report" with scenarios {
  with_files("", "", () => {
    process = start_command(each("--help", "-h"))
    process.close_output()
    expect process.wait_for_exit(1m) == 3
    expect process.stderr().starts_with("fitbands: the output is incomplete: ")
  })
}
