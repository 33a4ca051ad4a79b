// When --keep-within keeps the old setting, and what the report then says.
import server/scenarios { CommandResult, run_command }
import ../helpers { OddModule }
import ../main { run_on, with_files }
import ../old_module { OldModule }
import ../samples {
  band_header, curve_header, eleven_pitches, narrow_bands, six_bands, three_bands, tolerance_header,
  two_bands, two_tight_pitches,
}

test "an allowance is from 0 to 200, with at most two decimals" with scenarios {
  with_files(two_bands, curve_header + "500,10,16,30\n", () => {
    for allowance in ["0", "0.01", "0.500", "5e-1", "200"] {
      expect run_command("--keep-within {allowance} bands curve").exit_code == 0
    }

    for allowance in ["0.125", "-0.01", "200.01", "1e30", "nan", "1dB", "0,5", ""] {
      ended = run_command("bands curve --keep-within {allowance}")
      expect ended.exit_code == 2 and ended.stdout == "" and ended.stderr.contains("keep-within")
    }
  })
}

test "an old setting that's exactly the allowance worse is kept" with scenarios {
  expect run_on(six_bands, eleven_pitches, "--keep-within 0.86") == CommandResult {
    stdout: """
      band      center Hz  dB/step      range  old step  new step
      low             250     1.00  -12 to 12        -3        -3
      low-mid         500     1.00  -12 to 12        -4        -4
      mid            1000     1.00  -12 to 12         3         3
      high-mid       2000     1.00  -12 to 12         6         6
      presence       4000     1.00  -12 to 12         7         7
      high           8000     1.00  -12 to 12         6         6

        Hz  target  ceiling  old gain  old error  new gain  new error
       250   10.00    45.00      9.59      -0.41      9.59      -0.41
       350   11.00    45.00     10.92      -0.08     10.92      -0.08
       500   14.00    45.00     13.66      -0.34     13.66      -0.34
       750   19.00    45.00     18.38      -0.62     18.38      -0.62
      1000   22.00    44.00     21.89      -0.11     21.89      -0.11
      1500   28.00    42.00     26.37      -1.63     26.37      -1.63
      2000   31.00    38.00     30.78      -0.22     30.78      -0.22
      3000   35.00    36.00     34.69      -0.31     34.69      -0.31
      4000   33.00    36.00     33.45      +0.45     33.45      +0.45
      6000   30.00    36.00     28.00      -2.00     28.00      -2.00
      8000   23.00    38.00     23.01      +0.01     23.01      +0.01

      Old worst error: 2.00 dB
      New worst error: 2.00 dB (old setting kept: the search found 1.14 dB)

      """,
  }
}

test "an old setting that's a hundredth past the allowance isn't kept" with scenarios {
  expect run_on(six_bands, eleven_pitches, "--keep-within 0.85") == CommandResult {
    stdout: """
      band      center Hz  dB/step      range  old step  new step
      low             250     1.00  -12 to 12        -3        -2
      low-mid         500     1.00  -12 to 12        -4        -5
      mid            1000     1.00  -12 to 12         3         3
      high-mid       2000     1.00  -12 to 12         6         7
      presence       4000     1.00  -12 to 12         7         7
      high           8000     1.00  -12 to 12         6         7

        Hz  target  ceiling  old gain  old error  new gain  new error
       250   10.00    45.00      9.59      -0.41     10.11      +0.11
       350   11.00    45.00     10.92      -0.08     11.01      +0.01
       500   14.00    45.00     13.66      -0.34     13.27      -0.73
       750   19.00    45.00     18.38      -0.62     18.10      -0.90
      1000   22.00    44.00     21.89      -0.11     21.91      -0.09
      1500   28.00    42.00     26.37      -1.63     27.00      -1.00
      2000   31.00    38.00     30.78      -0.22     31.77      +0.77
      3000   35.00    36.00     34.69      -0.31     35.48      +0.48
      4000   33.00    36.00     33.45      +0.45     34.14      +1.14
      6000   30.00    36.00     28.00      -2.00     28.90      -1.10
      8000   23.00    38.00     23.01      +0.01     24.11      +1.11

      Old worst error: 2.00 dB
      New worst error: 1.14 dB (the least possible)

      """,
  }
}

test "with an allowance of 0, a tie keeps the old setting, whatever the squares" with scenarios {
  curve = curve_header + """
    80,2.00,8.00,30.00
    2000,12.00,16.00,30.00
    2400,12.00,19.00,30.00
    2800,13.00,19.00,30.00
    3400,13.00,19.00,30.00
    4000,14.00,17.00,30.00
    """

  expect run_on(narrow_bands, curve, "--keep-within 0") == CommandResult {
    stdout: """
      band  center Hz  dB/step    range  old step  new step
      a          2000     1.00  -8 to 8         2         2
      b          2800     1.00  -8 to 8         5         5
      c          4000     1.00  -8 to 8         1         1

        Hz  target  ceiling  old gain  old error  new gain  new error
        80    8.00    30.00      2.00      -6.00      2.00      -6.00
      2000   16.00    30.00     15.81      -0.19     15.81      -0.19
      2400   19.00    30.00     17.00      -2.00     17.00      -2.00
      2800   19.00    30.00     18.99      -0.01     18.99      -0.01
      3400   19.00    30.00     17.06      -1.94     17.06      -1.94
      4000   17.00    30.00     16.77      -0.23     16.77      -0.23

      Old worst error: 6.00 dB
      New worst error: 6.00 dB (old setting kept: the search found 6.00 dB)

      """,
  }
}

test "the old setting is called kept even if the search found it too" with scenarios {
  bands = band_header + """
    mid,1400,1.5,1.00,-8,8
    """

  curve = curve_header + """
    1400,12.00,17.40,30.00
    """

  expect run_on(bands, curve, "--keep-within 0.5") == CommandResult {
    stdout: """
      band  center Hz  dB/step    range  old step  new step
      mid        1400     1.00  -8 to 8         5         5

        Hz  target  ceiling  old gain  old error  new gain  new error
      1400   17.40    30.00     17.00      -0.40     17.00      -0.40

      Old worst error: 0.40 dB
      New worst error: 0.40 dB (old setting kept: the search found 0.40 dB)

      """,
  }
}

fn expect_never_kept(flaw: Str) {
  usual = run_command("bands curve")
  expect usual.stdout.contains("(not valid: {flaw})")
  expect run_command("--keep-within {each(0, 200)} bands curve") == usual
}

test "an old setting that whistles is never kept, even at a row without a target" with scenarios {
  rows = each("500,10,16,14\n1000,10,10,30\n", "500,10,16,30\n1000,10,,11\n")
  with_files(two_bands, curve_header + rows, () => expect_never_kept("it passes the ceiling"))
}

test "the widest allowance doesn't keep an old setting that just passes a ceiling" with scenarios {
  curve = curve_header + """
    500,10.00,12.00,30.00
    1500,12.00,18.00,30.00
    2500,13.00,,16.50
    4000,14.00,17.00,30.00
    """

  expect run_on(three_bands, curve, "--keep-within 200") == CommandResult {
    stdout: """
      band  center Hz  dB/step    range  old step  new step
      low         500     1.00  -8 to 8         1         1
      mid        1400     1.00  -8 to 8         5         6
      high       4000     1.00  -8 to 8         2         1

        Hz  target  ceiling  old gain  old error  new gain  new error
       500   12.00    30.00     11.92      -0.08     12.08      +0.08
      1500   18.00    30.00     17.76      -0.24     18.44      +0.44
      2500       -    16.50     16.70          -     16.45          -  old whistles
      4000   17.00    30.00     16.86      -0.14     16.03      -0.97

      Old worst error: 0.24 dB (not valid: it passes the ceiling)
      New worst error: 0.97 dB (the least possible)

      """,
  }
}

test "an old setting that's out of range is never kept"
    with scenarios, OldModule = OddModule { old_steps: [13, 12] } {
  with_files(
    two_bands,
    curve_header + "500,10,35,40\n",
    () => expect_never_kept("a step is out of range"),
  )
}

test "an old setting that meets its tolerances is kept" with scenarios {
  curve = tolerance_header + """
    500,10.00,12.00,30.00,2.00
    1000,12.00,16.00,30.00,2.00
    1500,12.00,18.00,30.00,2.00
    2000,13.00,19.00,30.00,2.00
    4000,14.00,17.00,30.00,2.00
    """

  expect run_on(three_bands, curve, "--keep-within 1") == CommandResult {
    stdout: """
      band  center Hz  dB/step    range  old step  new step
      low         500     1.00  -8 to 8         1         1
      mid        1400     1.00  -8 to 8         5         5
      high       4000     1.00  -8 to 8         2         2

        Hz  target  tolerance  ceiling  old gain  old error  new gain  new error
       500   12.00       2.00    30.00     11.92      -0.08     11.92      -0.08
      1000   16.00       2.00    30.00     16.33      +0.33     16.33      +0.33
      1500   18.00       2.00    30.00     17.76      -0.24     17.76      -0.24
      2000   19.00       2.00    30.00     17.57      -1.43     17.57      -1.43
      4000   17.00       2.00    30.00     16.86      -0.14     16.86      -0.14

      Old worst error: 1.43 dB
      New worst error: 1.43 dB (old setting kept: the search found 0.90 dB)
      Tolerances: met

      """,
  }
}

test "the allowance doesn't apply to misses" with scenarios {
  expect run_on(three_bands, two_tight_pitches, "--keep-within 5") == CommandResult {
    stdout: """
      band  center Hz  dB/step    range  old step  new step
      low         500     1.00  -8 to 8         1        -1
      mid        1400     1.00  -8 to 8         5         6
      high       4000     1.00  -8 to 8         2         4

        Hz  target  tolerance  ceiling  old gain  old error  new gain  new error
       500   12.00          -    30.00     11.92      -0.08     10.18      -1.82
      1000   16.00       0.50    30.00     16.33      +0.33     16.31      +0.31
      1500   18.00          -    30.00     17.76      -0.24     18.87      +0.87
      2000   19.00       0.50    30.00     17.57      -1.43     18.96      -0.04  old misses
      4000   17.00          -    30.00     16.86      -0.14     18.95      +1.95

      Old worst error: 1.43 dB (not valid: it misses a tolerance)
      New worst error: 1.95 dB (the least possible for these tolerances)
      Tolerances: met

      """,
  }
}

test "a kept setting that misses has the search's verdict, and exit code 5" with scenarios {
  curve = tolerance_header + """
    80,2.00,8.00,30.00,5.00
    2000,12.00,16.00,30.00,
    2400,12.00,19.00,30.00,
    2800,13.00,19.00,30.00,
    3400,13.00,19.00,30.00,
    4000,14.00,17.00,30.00,
    """

  expect run_on(narrow_bands, curve, "--keep-within 0.25") == CommandResult {
    exit_code: 5,
    stdout: """
      band  center Hz  dB/step    range  old step  new step
      a          2000     1.00  -8 to 8         2         2
      b          2800     1.00  -8 to 8         5         5
      c          4000     1.00  -8 to 8         1         1

        Hz  target  tolerance  ceiling  old gain  old error  new gain  new error
        80    8.00       5.00    30.00      2.00      -6.00      2.00      -6.00  old misses, new misses
      2000   16.00          -    30.00     15.81      -0.19     15.81      -0.19
      2400   19.00          -    30.00     17.00      -2.00     17.00      -2.00
      2800   19.00          -    30.00     18.99      -0.01     18.99      -0.01
      3400   19.00          -    30.00     17.06      -1.94     17.06      -1.94
      4000   17.00          -    30.00     16.77      -0.23     16.77      -0.23

      Old worst error: 6.00 dB (not valid: it misses a tolerance)
      New worst error: 6.00 dB (old setting kept: the search found 6.00 dB)
      Tolerances: missed by 1.00 dB (the least possible)

      """,
  }
}

test "a kept setting's miss isn't called the least possible if the bands don't add"
    with scenarios, OldModule = OddModule { resonance: 3, old_steps: [5, 0] } {
  curve = tolerance_header + "500,10,24,25,1\n"
  ended = run_on(two_bands, curve, "--keep-within 0")
  expect ended.exit_code == 5
  expect ended.stdout.ends_with("""
    New worst error: 9.00 dB (old setting kept: the search found 9.00 dB)
    Tolerances: missed by 8.00 dB (maybe not the least: the C module's bands don't add up as the search expects)

    """)
}

// Each step adds 1 dB, so no setting misses by less than 0.5. An effort of 1 is enough to show that
// for two bands, but not for three.
test "a kept setting's miss is only called the least possible if the search got that far"
    with scenarios {
  (band_count, verdict) =
    each((2, "the least possible"), (3, "the least found: a larger --effort may find less"))
  bands = band_header + "low,500,2,1,-12,12\n".repeat(band_count)
  curve = tolerance_header + "500,10,15.5,25,0\n"
  ended = run_on(bands, curve, "--effort 1 --keep-within 0")
  expect ended.exit_code == 5
  expect ended.stdout.ends_with("""
    New worst error: 0.50 dB (old setting kept: the search found 0.50 dB)
    Tolerances: missed by 0.50 dB ({verdict})

    """)
}
