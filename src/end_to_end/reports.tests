// What the report says of a curve without tolerances.
import server/scenarios { CommandResult, run_command }
import ../helpers { OddModule }
import ../main { run_on, with_files }
import ../old_module { OldModule }
import ../samples { band_header, curve_header, two_bands }

test "both settings and their errors are printed" with scenarios {
  expect run_on(two_bands, curve_header + "500,10,16,30\n1000,10,10,30\n") == CommandResult {
    stdout: """
      band  center Hz  dB/step      range  old step  new step
      low         500     1.00  -12 to 12         7         8
      high       1000     1.00  -12 to 12        -3        -4

        Hz  target  ceiling  old gain  old error  new gain  new error
       500   16.00    30.00     15.50      -0.50     16.00       0.00
      1000   10.00    30.00     10.50      +0.50     10.00       0.00

      Old worst error: 0.50 dB
      New worst error: 0.00 dB (the least possible)

      """,
  }
}

test "a row without a target has no error" with scenarios {
  bands = band_header + """
    a,1000,0.5,1.00,-12,12
    b,1400,0.3,1.00,-12,12
    c,2000,0.5,1.00,-12,12
    """

  curve = curve_header + """
    1000,0.00,5.00,6.00
    1400,0.00,,6.00
    2000,0.00,4.00,6.00
    """

  expect run_on(bands, curve) == CommandResult {
    stdout: """
      band  center Hz  dB/step      range  old step  new step
      a          1000     1.00  -12 to 12         5         5
      b          1400     1.00  -12 to 12        -2        -3
      c          2000     1.00  -12 to 12         4         4

        Hz  target  ceiling  old gain  old error  new gain  new error
      1000    5.00     6.00      5.04      +0.04      4.95      -0.05
      1400       -     6.00     -0.19          -     -1.19          -
      2000    4.00     6.00      4.12      +0.12      4.04      +0.04

      Old worst error: 0.12 dB
      New worst error: 0.05 dB (the least possible)

      """,
  }
}

test "an old setting that whistles is marked" with scenarios {
  expect run_on(two_bands, curve_header + "500,10,16,14\n1000,10,10,30\n") == CommandResult {
    stdout: """
      band  center Hz  dB/step      range  old step  new step
      low         500     1.00  -12 to 12         7         5
      high       1000     1.00  -12 to 12        -3        -2

        Hz  target  ceiling  old gain  old error  new gain  new error
       500   16.00    14.00     15.50      -0.50     14.00      -2.00  old whistles
      1000   10.00    30.00     10.50      +0.50     10.50      +0.50

      Old worst error: 0.50 dB (not valid: it passes the ceiling)
      New worst error: 2.00 dB (the least possible)

      """,
  }
}

test "an old step that's out of range is marked"
    with scenarios, OldModule = OddModule { old_steps: [13, 12] } {
  expect run_on(two_bands, curve_header + "500,10,35,40\n") == CommandResult {
    stdout: """
      band  center Hz  dB/step      range  old step  new step
      low         500     1.00  -12 to 12        13        12
      high       1000     1.00  -12 to 12        12        12

       Hz  target  ceiling  old gain  old error  new gain  new error
      500   35.00    40.00     35.00       0.00     34.00      -1.00

      Old worst error: 0.00 dB (not valid: a step is out of range)
      New worst error: 1.00 dB (the least possible)

      """,
  }
}

// Both bands reach this one pitch, so they can be traded against each other in many ways.
test "a search that ran out of effort says so" with scenarios {
  with_files(two_bands, curve_header + "650,10,13.33,30\n", () => {
    expect run_command("--effort 1 bands curve").stdout
      .ends_with(" dB (the least found: a larger --effort may find less)\n")
    expect run_command("bands curve").stdout.ends_with(" dB (the least possible)\n")
  })
}

test "a search that ran out of effort may end where it began" with scenarios {
  bands = band_header + """
    low,500,2,1.00,-8,8
    mid,1000,2,1.00,-8,8
    high,2000,2,1.00,-8,8
    """

  curve = curve_header + """
    500,10.00,14.00,30.00
    700,11.00,14.50,30.00
    1000,12.00,17.00,30.00
    1400,12.00,15.00,30.00
    2000,13.00,16.00,30.00
    """

  expect run_on(bands, curve, "--effort 1") == CommandResult {
    stdout: """
      band  center Hz  dB/step    range  old step  new step
      low         500     1.00  -8 to 8         2         2
      mid        1000     1.00  -8 to 8         3         3
      high       2000     1.00  -8 to 8         1         1

        Hz  target  ceiling  old gain  old error  new gain  new error
       500   14.00    30.00     13.64      -0.36     13.64      -0.36
       700   14.50    30.00     15.33      +0.83     15.33      +0.83
      1000   17.00    30.00     16.50      -0.50     16.50      -0.50
      1400   15.00    30.00     15.84      +0.84     15.84      +0.84
      2000   16.00    30.00     15.78      -0.22     15.78      -0.22

      Old worst error: 0.84 dB
      New worst error: 0.84 dB (the least found: a larger --effort may find less)

      """,
  }
}

// The search proposes [12, 2], which really gives 27 dB and whistles.
test "a proposal that's turned down isn't printed"
    with scenarios, OldModule = OddModule { resonance: 3, old_steps: [5, 0] } {
  expect run_on(two_bands, curve_header + "500,10,24,25\n") == CommandResult {
    stdout: """
      band  center Hz  dB/step      range  old step  new step
      low         500     1.00  -12 to 12         5         5
      high       1000     1.00  -12 to 12         0         0

       Hz  target  ceiling  old gain  old error  new gain  new error
      500   24.00    25.00     15.00      -9.00     15.00      -9.00

      Old worst error: 9.00 dB
      New worst error: 9.00 dB (maybe not the least: the C module's bands don't add up as the search expects)

      """,
  }
}
