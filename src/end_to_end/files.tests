// Which files the command reads, and which it refuses.
import server/scenarios { CommandResult, run_command }
import ../main { run_on, with_files }
import ../samples {
  band_header, curve_header, eleven_pitches, one_band, six_bands, three_bands, tolerance_header,
  two_bands,
}

test "a spreadsheet's files are read, whatever the order of their rows and columns" with scenarios {
  bands = [
    "\u{feff}max_step,min_step,name,step_db,width_octaves,center_hz",
    "8,-8,high,1,2,4000",
    "8,-8,low,1,2,500",
    "8,-8,mid,1,1.5,1400",
    "",
  ].join("\r\n")

  curve = [
    "\u{feff}ceiling_db,target_db,note,base_db,hz",
    "30.00,18.00,,14.00,4000",
    "30.00,15.00,,12.00,1000",
    "30.00,19.00,,12.00,1500",
    "30.00,13.00,,10.00,500",
    "30.00,17.00,,12.40,1000",
    "30.00,21.00,,13.00,2500",
    ",,,,",
    "",
  ].join("\r\n")

  expect run_on(bands, curve) == CommandResult {
    stdout: """
      band  center Hz  dB/step    range  old step  new step
      low         500     1.00  -8 to 8         2         0
      mid        1400     1.00  -8 to 8         6         6
      high       4000     1.00  -8 to 8         3         5

        Hz  target  ceiling  old gain  old error  new gain  new error
       500   13.00    30.00     13.15      +0.15     11.22      -1.78
      1000   15.00    30.00     17.67      +2.67     16.96      +1.96
      1000   17.00    30.00     18.07      +1.07     17.36      +0.36
      1500   19.00    30.00     19.28      +0.28     19.42      +0.42
      2500   21.00    30.00     17.94      -3.06     19.15      -1.85
      4000   18.00    30.00     18.06      +0.06     19.99      +1.99

      Old worst error: 3.06 dB
      New worst error: 1.99 dB (the least possible)

      """,
  }
}

test "bad input is reported with its file" with scenarios {
  with_files(two_bands, curve_header + "500,10,16,30\n0,10,10,30\n", () => {
    expect run_command("bands curve")
      == CommandResult { exit_code: 2, stderr: "fitbands: curve: hz: must be above 0, on line 3\n" }
    expect run_command("x curve")
      == CommandResult { exit_code: 2, stderr: "fitbands: x: no such file or folder\n" }
    expect run_command("bands").exit_code == 2
    expect run_command("--effort 0 bands curve").stderr.contains("must be at least 1")
  })
}

test "a curve with no target is refused" with scenarios {
  expect run_on(two_bands, curve_header + "500,10.00,,30.00\n1000,12.00,,30.00\n")
    == CommandResult {
      exit_code: 2,
      stderr: "fitbands: curve: there are no measured pitches with a target\n",
    }
}

test "a tolerance without a target is bad input" with scenarios {
  curve = tolerance_header + """
    500,10.00,12.00,30.00,1.00
    1000,12.00,,30.00,2.00
    """

  expect run_on(three_bands, curve) == CommandResult {
    exit_code: 2,
    stderr: "fitbands: curve: a tolerance needs a target, on line 3\n",
  }
}

test "a control that reaches past 200 dB is bad input" with scenarios {
  bands = band_header + "a,1000,2,2,-12,1.01e2\n"
  expect run_on(bands, curve_header + "1000,10,15,30\n") == CommandResult {
    exit_code: 2,
    stderr: "fitbands: bands: the control's range must be within -200 to 200 dB, on line 2\n",
  }
}

test "a mistyped tolerance heading doesn't pass a device that fails" with scenarios {
  curve = "hz,base_db,target_db,ceiling_db,tolerance_dB\n1000,10,15.4,30,0.1\n"
  expect run_on(one_band, curve) == CommandResult {
    exit_code: 2,
    stderr: "fitbands: curve: tolerance_dB: a column of tolerances must be named tolerance_db\n",
  }
}

test "a mistyped tolerance heading is refused even if its column is empty" with scenarios {
  curve = "hz,base_db,target_db,ceiling_db,Tol (dB)\n1000,10,15,30,\n"
  expect run_on(one_band, curve) == CommandResult {
    exit_code: 2,
    stderr: "fitbands: curve: Tol (dB): a column of tolerances must be named tolerance_db\n",
  }
}

test "beside tolerance_db, other columns are ignored whatever their headings" with scenarios {
  curve = "hz,base_db,target_db,ceiling_db,tolerance_db,old_tolerance,note\r\n"
    + "1000,10,15.4,30,0.1,2,\"rig B, 2\"\" tube\"\r\n"

  expect run_on(one_band, curve) == CommandResult {
    exit_code: 5,
    stdout: """
      band  center Hz  dB/step      range  old step  new step
      a          1000     1.00  -12 to 12         5         5

        Hz  target  tolerance  ceiling  old gain  old error  new gain  new error
      1000   15.40       0.10    30.00     15.00      -0.40     15.00      -0.40  old misses, new misses

      Old worst error: 0.40 dB (not valid: it misses a tolerance)
      New worst error: 0.40 dB (the least possible for these tolerances)
      Tolerances: missed by 0.30 dB (the least possible)

      """,
  }
}

test "ditto marks in the curve's notes don't lose a row's ceiling" with scenarios {
  curve = """
    hz,base_db,target_db,ceiling_db,tolerance_db,note
    250,14,10,45,,
    500,17,14,45,1,
    1000,18.5,22,44,1,
    1500,19,28,42,1,
    2000,21,31,38,1,
    3000,24,35,36,1,
    4000,22,33,36,1,
    6000,18,32,36,,"
    8000,14,,24,,"

    """

  expect run_on(six_bands, curve) == CommandResult {
    exit_code: 2,
    stderr: "fitbands: curve: a cell has a line break in it, in the row that begins on line 9\n",
  }
}

test "ditto marks in the bands' notes don't lose a control" with scenarios {
  bands = """
    name,center_hz,width_octaves,step_db,min_step,max_step,note
    low,250,2,1,-12,12,
    low-mid,500,2,1,-12,12,
    mid,1000,2,1,-12,12,"
    high-mid,2000,1.5,1,-12,12,"
    presence,4000,1.5,1,-12,12,
    high,8000,1.5,1,-12,12,

    """

  expect run_on(bands, eleven_pitches) == CommandResult {
    exit_code: 2,
    stderr: "fitbands: bands: a cell has a line break in it, in the row that begins on line 4\n",
  }
}

test "a line break in a cell is reported ahead of an earlier bad value" with scenarios {
  curve = "hz,base_db,target_db,ceiling_db,note\n500,10,x,30,\n\n1000,10,15,30,\"one\ntwo\"\n"
  expect run_on(one_band, curve) == CommandResult {
    exit_code: 2,
    stderr: "fitbands: curve: a cell has a line break in it, in the row that begins on line 4\n",
  }
}

test "names that look like numbers are printed as written, and a range needn't include 0"
    with scenarios {
  bands = band_header + """
    007,31.5,2,1.50,2,6
    1e3,1000,1,0.25,-20,-4
    2.50,4000,1.5,2.00,3,3
    """

  curve = curve_header + """
    31.5,0.00,7.00,20.00
    1000,10.00,8.00,20.00
    2000,10.00,11.50,20.00
    4000,5.00,11.00,20.00
    """

  expect run_on(bands, curve) == CommandResult {
    stdout: """
      band  center Hz  dB/step      range  old step  new step
      007        31.5     1.50     2 to 6         5         5
      1e3        1000     0.25  -20 to -4       -10       -10
      2.50       4000     2.00     3 to 3         3         3

        Hz  target  ceiling  old gain  old error  new gain  new error
      31.5    7.00    20.00      7.50      +0.50      7.50      +0.50
      1000    8.00    20.00      8.01      +0.01      8.01      +0.01
      2000   11.50    20.00     11.64      +0.14     11.64      +0.14
      4000   11.00    20.00     10.91      -0.09     10.91      -0.09

      Old worst error: 0.50 dB
      New worst error: 0.50 dB (the least possible)

      """,
  }
}

test "an instrument's numbers with exponents are read" with scenarios {
  bands = band_header + """
    low,5.00E+02,2e0,1.00E+00,-1.20E+01,1.20E+01
    high,2e3,1.500000e+00,5.00E-01,0.00E+00,200e-1
    """

  curve = tolerance_header + """
    5.00E+02,1.40E+01,1e1,4.50E+01,
    1e3,1.550000e+01,1.625E+01,45e0,1.50E+00
    2.00E+03,0.00E+00,7.00E+00,3.80E+01,5.00E-01
    4.00E+03,-2.50E+00,,3.60E+01,
    """

  expect run_on(bands, curve) == CommandResult {
    stdout: """
      band  center Hz  dB/step      range  old step  new step
      low         500     1.00  -12 to 12        -5        -5
      high       2000     0.50    0 to 20        15        16

        Hz  target  tolerance  ceiling  old gain  old error  new gain  new error
       500   10.00          -    45.00      9.64      -0.36      9.69      -0.31
      1000   16.25       1.50    45.00     15.64      -0.61     15.83      -0.42
      2000    7.00       0.50    38.00      6.79      -0.21      7.29      +0.29
      4000       -          -    36.00     -0.04          -      0.15          -

      Old worst error: 0.61 dB
      New worst error: 0.42 dB (the least possible for these tolerances)
      Tolerances: met

      """,
  }
}

test "a number with an exponent isn't rounded" with scenarios {
  expect run_on(one_band, curve_header + "1000,1.40E+01,15,3.0005E+01\n") == CommandResult {
    exit_code: 2,
    stderr: "fitbands: curve: ceiling_db: must be a number with at most 2 decimal places, on line 2\n",
  }
}
