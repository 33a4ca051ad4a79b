#!/bin/sh
# Fits 32 broad bands at the default effort. The setting that's found without tolerances is within
# 0.1 dB everywhere, so tolerances of 0.1 dB have to be met, with no larger a worst error.
set -eu

awk 'BEGIN {
  print "name,center_hz,width_octaves,step_db,min_step,max_step"
  for (i = 0; i < 32; i++) printf "b%d,%.0f,2,1,-12,12\n", i, 250 * 2 ^ (5 * i / 31)
}' > bands.csv

# Prints the new worst error in hundredths of a dB, with a tolerance of $1 from 500 to 4000 Hz.
worst_error() {
  awk -v tolerance="$1" 'BEGIN {
    print "hz,base_db,target_db,ceiling_db,tolerance_db"
    for (i = 0; i <= 30; i++) {
      x = i / 6
      target = 20 + 5 * sin(1.1 * x + 1) + 2 * sin(2.7 * x + 2)
      printf "%.0f,20,%.2f,40,%s\n", 250 * 2 ^ x, target, (x >= 1 && x <= 4 ? tolerance : "")
    }
  }' > curve.csv
  "$PROGRAM" bands.csv curve.csv > out
  awk '/^New worst/ { printf "%.0f\n", 100 * $4 }' out
}

blank=$(worst_error "")
test "$blank" -le 10

held=$(worst_error 0.1)
grep -qx 'Tolerances: met' out
test "$held" -le "$blank"
