// How tolerances change the setting, the report and the exit code.
import server/scenarios { CommandResult }
import ../helpers { OddModule }
import ../main { run_on }
import ../old_module { OldModule }
import ../samples {
  six_bands, ten_bands, three_bands, tolerance_header, two_bands, two_tight_pitches,
}

test "a column of blank tolerances changes nothing" with scenarios {
  curve = tolerance_header + """
    500,10.00,12.00,30.00,
    1000,12.00,16.00,30.00,
    1500,12.00,18.00,30.00,
    2000,13.00,20.00,30.00,
    4000,14.00,17.00,30.00,
    """

  expect run_on(three_bands, curve) == CommandResult {
    stdout: """
      band  center Hz  dB/step    range  old step  new step
      low         500     1.00  -8 to 8         1         1
      mid        1400     1.00  -8 to 8         5         6
      high       4000     1.00  -8 to 8         2         3

        Hz  target  ceiling  old gain  old error  new gain  new error
       500   12.00    30.00     11.92      -0.08     12.15      +0.15
      1000   16.00    30.00     16.33      +0.33     17.17      +1.17
      1500   18.00    30.00     17.76      -0.24     19.04      +1.04
      2000   20.00    30.00     17.57      -2.43     18.74      -1.26
      4000   17.00    30.00     16.86      -0.14     18.03      +1.03

      Old worst error: 2.43 dB
      New worst error: 1.26 dB (the least possible)

      """,
  }
}

test "a pitch that's out of reach doesn't take the others past their tolerances" with scenarios {
  curve = tolerance_header + """
    250,14.00,10.00,45.00,1.50
    350,15.50,11.00,45.00,1.50
    500,17.00,14.00,45.00,1.50
    750,18.00,19.00,45.00,1.50
    1000,18.50,22.00,44.00,1.50
    1500,19.00,28.00,42.00,1.50
    2000,21.00,31.00,38.00,1.50
    3000,24.00,35.00,36.00,1.50
    4000,22.00,33.00,36.00,1.50
    6000,18.00,30.00,36.00,
    8000,-11.00,23.00,38.00,
    """

  expect run_on(six_bands, curve) == CommandResult {
    stdout: """
      band      center Hz  dB/step      range  old step  new step
      low             250     1.00  -12 to 12        -3        -2
      low-mid         500     1.00  -12 to 12        -4        -4
      mid            1000     1.00  -12 to 12         3         4
      high-mid       2000     1.00  -12 to 12         7         5
      presence       4000     1.00  -12 to 12         4         6
      high           8000     1.00  -12 to 12        12        12

        Hz  target  tolerance  ceiling  old gain  old error  new gain  new error
       250   10.00       1.50    45.00      9.60      -0.40     10.71      +0.71
       350   11.00       1.50    45.00     10.97      -0.03     11.99      +0.99
       500   14.00       1.50    45.00     13.74      -0.26     14.59      +0.59
       750   19.00       1.50    45.00     18.54      -0.46     19.32      +0.32
      1000   22.00       1.50    44.00     22.16      +0.16     22.75      +0.75
      1500   28.00       1.50    42.00     26.91      -1.09     26.62      -1.38
      2000   31.00       1.50    38.00     31.38      +0.38     30.63      -0.37
      3000   35.00       1.50    36.00     34.42      -0.58     34.96      -0.04
      4000   33.00       1.50    36.00     33.07      +0.07     34.50      +1.50
      6000   30.00          -    36.00     30.68      +0.68     31.67      +1.67
      8000   23.00          -    38.00      3.04     -19.96      3.60     -19.40

      Old worst error: 19.96 dB
      New worst error: 19.40 dB (the least possible for these tolerances)
      Tolerances: met

      """,
  }
}

test "an old setting that misses isn't valid, and its smaller error is given up" with scenarios {
  expect run_on(three_bands, two_tight_pitches) == CommandResult {
    stdout: """
      band  center Hz  dB/step    range  old step  new step
      low         500     1.00  -8 to 8         1        -1
      mid        1400     1.00  -8 to 8         5         6
      high       4000     1.00  -8 to 8         2         4

        Hz  target  tolerance  ceiling  old gain  old error  new gain  new error
       500   12.00          -    30.00     11.92      -0.08     10.18      -1.82
      1000   16.00       0.50    30.00     16.33      +0.33     16.31      +0.31
      1500   18.00          -    30.00     17.76      -0.24     18.87      +0.87
      2000   19.00       0.50    30.00     17.57      -1.43     18.96      -0.04  old misses
      4000   17.00          -    30.00     16.86      -0.14     18.95      +1.95

      Old worst error: 1.43 dB (not valid: it misses a tolerance)
      New worst error: 1.95 dB (the least possible for these tolerances)
      Tolerances: met

      """,
  }
}

test "a new setting that misses is printed, with exit code 5" with scenarios {
  curve = tolerance_header + """
    500,10.00,12.00,30.00,1.00
    1000,12.00,16.00,30.00,1.00
    1500,12.00,18.00,30.00,0.00
    2000,13.00,20.00,30.00,
    4000,14.00,19.00,16.00,1.00
    6000,12.00,,30.00,
    """

  expect run_on(three_bands, curve) == CommandResult {
    exit_code: 5,
    stdout: """
      band  center Hz  dB/step    range  old step  new step
      low         500     1.00  -8 to 8         1         0
      mid        1400     1.00  -8 to 8         5         6
      high       4000     1.00  -8 to 8         4         1

        Hz  target  tolerance  ceiling  old gain  old error  new gain  new error
       500   12.00       1.00    30.00     11.99      -0.01     11.08      -0.92
      1000   16.00       1.00    30.00     16.61      +0.61     16.39      +0.39
      1500   18.00       0.00    30.00     18.37      +0.37     18.20      +0.20  old misses, new misses
      2000   20.00          -    30.00     18.57      -1.43     17.60      -2.40
      4000   19.00       1.00    16.00     18.86      -0.14     15.99      -3.01  old whistles, new misses
      6000       -          -    30.00     15.41          -     13.19          -

      Old worst error: 1.43 dB (not valid: it passes the ceiling)
      New worst error: 3.01 dB (the least possible for these tolerances)
      Tolerances: missed by 2.01 dB (the least possible)

      """,
  }
}

// No setting can meet both rows.
test "a miss isn't called the least possible if the search ran out of effort" with scenarios {
  curve = tolerance_header + "650,10,13.33,30,0\n650,10,13.34,30,0\n"
  ended = run_on(two_bands, curve, "--effort 1")
  expect ended.exit_code == 5 and not ended.stdout.contains("the least possible")
  expect ended.stdout.count(" dB (the least found: a larger --effort may find less)\n") == 2
}

test "a miss isn't called the least possible if the bands don't add"
    with scenarios, OldModule = OddModule { resonance: 3, old_steps: [5, 0] } {
  curve = tolerance_header + "500,10,24,25,1\n"
  ended = run_on(two_bands, curve)
  doubt = "(maybe not the least: the C module's bands don't add up as the search expects)\n"
  expect ended.exit_code == 5
  expect ended.stdout.ends_with("error: 9.00 dB {doubt}Tolerances: missed by 8.00 dB {doubt}")
}

test "tolerances don't fail a wide device that meets them when they're blank" with scenarios {
  curve = tolerance_header + """
    250,20.00,21.66,60.00,
    281,20.00,21.53,60.00,
    315,20.00,21.39,60.00,
    354,20.00,21.37,60.00,
    397,20.00,21.57,60.00,
    445,20.00,21.89,60.00,
    500,20.00,22.14,60.00,0.05
    561,20.00,22.13,60.00,0.05
    630,20.00,21.72,60.00,0.05
    707,20.00,21.20,60.00,0.05
    794,20.00,20.70,60.00,0.05
    891,20.00,20.43,60.00,0.05
    1000,20.00,20.30,60.00,0.05
    1122,20.00,20.23,60.00,0.05
    1260,20.00,20.13,60.00,0.05
    1414,20.00,19.92,60.00,0.05
    1587,20.00,19.62,60.00,0.05
    1782,20.00,19.29,60.00,0.05
    2000,20.00,18.96,60.00,0.05
    2245,20.00,18.71,60.00,0.05
    2520,20.00,18.62,60.00,0.05
    2828,20.00,18.70,60.00,0.05
    3175,20.00,18.80,60.00,0.05
    3564,20.00,18.81,60.00,0.05
    4000,20.00,18.62,60.00,0.05
    4490,20.00,18.29,60.00,
    5040,20.00,18.09,60.00,
    5657,20.00,18.12,60.00,
    6350,20.00,18.57,60.00,
    7127,20.00,19.17,60.00,
    8000,20.00,19.74,60.00,
    """

  expect run_on(ten_bands("1.5"), curve) == CommandResult {
    stdout: """
      band  center Hz  dB/step      range  old step  new step
      b1          250     1.00  -12 to 12         2         2
      b2          367     1.00  -12 to 12        -2        -2
      b3          540     1.00  -12 to 12         3         4
      b4          794     1.00  -12 to 12        -1        -2
      b5         1167     1.00  -12 to 12         1         1
      b6         1714     1.00  -12 to 12        -1         0
      b7         2520     1.00  -12 to 12        -1        -2
      b8         3703     1.00  -12 to 12         2         2
      b9         5443     1.00  -12 to 12        -4        -4
      b10        8000     1.00  -12 to 12         2         2

        Hz  target  tolerance  ceiling  old gain  old error  new gain  new error
       250   21.66          -    60.00     21.46      -0.20     21.66       0.00
       281   21.53          -    60.00     21.31      -0.22     21.53       0.00
       315   21.39          -    60.00     21.10      -0.29     21.39       0.00
       354   21.37          -    60.00     21.02      -0.35     21.37       0.00
       397   21.57          -    60.00     21.14      -0.43     21.57       0.00
       445   21.89          -    60.00     21.41      -0.48     21.89       0.00
       500   22.14       0.05    60.00     21.67      -0.47     22.14       0.00  old misses
       561   22.13       0.05    60.00     21.75      -0.38     22.13       0.00  old misses
       630   21.72       0.05    60.00     21.55      -0.17     21.72       0.00  old misses
       707   21.20       0.05    60.00     21.23      +0.03     21.20       0.00
       794   20.70       0.05    60.00     20.88      +0.18     20.70       0.00  old misses
       891   20.43       0.05    60.00     20.65      +0.22     20.43       0.00  old misses
      1000   20.30       0.05    60.00     20.47      +0.17     20.30       0.00  old misses
      1122   20.23       0.05    60.00     20.28      +0.05     20.23       0.00
      1260   20.13       0.05    60.00     20.04      -0.09     20.13       0.00  old misses
      1414   19.92       0.05    60.00     19.72      -0.20     19.92       0.00  old misses
      1587   19.62       0.05    60.00     19.39      -0.23     19.62       0.00  old misses
      1782   19.29       0.05    60.00     19.14      -0.15     19.29       0.00  old misses
      2000   18.96       0.05    60.00     19.01      +0.05     18.96       0.00
      2245   18.71       0.05    60.00     18.96      +0.25     18.71       0.00  old misses
      2520   18.62       0.05    60.00     19.03      +0.41     18.62       0.00  old misses
      2828   18.70       0.05    60.00     19.19      +0.49     18.70       0.00  old misses
      3175   18.80       0.05    60.00     19.29      +0.49     18.80       0.00  old misses
      3564   18.81       0.05    60.00     19.22      +0.41     18.81       0.00  old misses
      4000   18.62       0.05    60.00     18.97      +0.35     18.62       0.00  old misses
      4490   18.29          -    60.00     18.57      +0.28     18.29       0.00
      5040   18.09          -    60.00     18.30      +0.21     18.09       0.00
      5657   18.12          -    60.00     18.29      +0.17     18.12       0.00
      6350   18.57          -    60.00     18.70      +0.13     18.57       0.00
      7127   19.17          -    60.00     19.28      +0.11     19.17       0.00
      8000   19.74          -    60.00     19.81      +0.07     19.74       0.00

      Old worst error: 0.49 dB (not valid: it misses a tolerance)
      New worst error: 0.00 dB (the least possible for these tolerances)
      Tolerances: met

      """,
  }
}

test "tolerances don't cost a wide device the exact setting that it gets without them"
    with scenarios {
  curve = tolerance_header + """
    250,20.00,16.50,60.00,
    315,20.00,16.16,60.00,
    397,20.00,16.08,60.00,
    500,20.00,16.21,60.00,0.10
    630,20.00,16.46,60.00,0.10
    794,20.00,16.84,60.00,0.10
    1000,20.00,17.31,60.00,0.10
    1260,20.00,17.71,60.00,0.10
    1587,20.00,17.72,60.00,0.10
    2000,20.00,17.11,60.00,0.10
    2520,20.00,16.36,60.00,0.10
    3175,20.00,16.26,60.00,0.10
    4000,20.00,16.98,60.00,0.10
    5040,20.00,18.24,60.00,
    6350,20.00,19.54,60.00,
    8000,20.00,20.47,60.00,
    """

  expect run_on(ten_bands("2"), curve) == CommandResult {
    stdout: """
      band  center Hz  dB/step      range  old step  new step
      b1          250     1.00  -12 to 12        -2        -2
      b2          367     1.00  -12 to 12        -1        -1
      b3          540     1.00  -12 to 12        -2        -1
      b4          794     1.00  -12 to 12        -1        -1
      b5         1167     1.00  -12 to 12         1        -1
      b6         1714     1.00  -12 to 12         1         3
      b7         2520     1.00  -12 to 12        -3        -4
      b8         3703     1.00  -12 to 12        -3        -2
      b9         5443     1.00  -12 to 12         1         0
      b10        8000     1.00  -12 to 12         2         2

        Hz  target  tolerance  ceiling  old gain  old error  new gain  new error
       250   16.50          -    60.00     16.17      -0.33     16.50       0.00
       315   16.16          -    60.00     15.72      -0.44     16.16       0.00
       397   16.08          -    60.00     15.53      -0.55     16.08       0.00
       500   16.21       0.10    60.00     15.68      -0.53     16.21       0.00  old misses
       630   16.46       0.10    60.00     16.16      -0.30     16.46       0.00  old misses
       794   16.84       0.10    60.00     16.92      +0.08     16.84       0.00
      1000   17.31       0.10    60.00     17.65      +0.34     17.31       0.00  old misses
      1260   17.71       0.10    60.00     17.96      +0.25     17.71       0.00  old misses
      1587   17.72       0.10    60.00     17.70      -0.02     17.72       0.00
      2000   17.11       0.10    60.00     16.94      -0.17     17.11       0.00  old misses
      2520   16.36       0.10    60.00     16.23      -0.13     16.36       0.00  old misses
      3175   16.26       0.10    60.00     16.23      -0.03     16.26       0.00
      4000   16.98       0.10    60.00     17.11      +0.13     16.98       0.00  old misses
      5040   18.24          -    60.00     18.60      +0.36     18.24       0.00
      6350   19.54          -    60.00     20.02      +0.48     19.54       0.00
      8000   20.47          -    60.00     20.92      +0.45     20.47       0.00

      Old worst error: 0.55 dB (not valid: it misses a tolerance)
      New worst error: 0.00 dB (the least possible for these tolerances)
      Tolerances: met

      """,
  }
}
