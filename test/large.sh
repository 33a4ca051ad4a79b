#!/bin/sh
# Fits 32 heavily overlapping bands at 121 pitches, which is too many settings to rule them all out,
# and checks the rules against the printed report.
set -eu

awk 'BEGIN {
  print "name,center_hz,width_octaves,step_db,min_step,max_step"
  for (i = 0; i < 32; i++) printf "b%d,%.0f,0.4,1,-12,12\n", i, 250 * 2 ^ (5 * i / 31)
}' > bands.csv

# The ceiling is 30 dB, but for a dip to $1 dB around 3 kHz, where the target is about 19 dB.
write_curve() {
  awk -v dip="$1" 'BEGIN {
    print "hz,base_db,target_db,ceiling_db"
    for (i = 0; i <= 120; i++) {
      x = i / 24
      target = 12 + 2.5 * x + 3 * sin(1.7 * x) + 1.5 * sin(9 * x)
      printf "%.0f,20,%.2f,%d\n", 250 * 2 ^ x, target, (x > 3.4 && x < 3.8 ? dip : 30)
    }
  }' > curve.csv
}

# $1 is 1 if the old setting should be valid, and 0 if it should whistle.
check_report() {
  awk -v should_be_valid="$1" '
    function abs(x) { return x < 0 ? -x : x }
    function need(holds, what) { if (!holds) { print what ": " $0; failed = 1 } }
    /^b[0-9]/ { bands++; need($8 ~ /^-?[0-9]+$/ && $4 <= $8 && $8 <= $6, "out of range") }
    $1 ~ /^[0-9]/ {
      pitches++
      need($6 <= $3, "whistles")
      need(abs($4 - $2 - $5) < 0.001 && abs($6 - $2 - $7) < 0.001, "wrong error")
      if ($4 > $3) old_whistles = 1
      if (abs($5) > old_worst) old_worst = abs($5)
      if (abs($7) > new_worst) new_worst = abs($7)
    }
    /^Old worst/ { summaries++; need($4 == old_worst, "wrong worst error") }
    /^New worst/ { summaries++; need($4 == new_worst, "wrong worst error") }
    END {
      need(bands == 32 && pitches == 121 && summaries == 2, "lines are missing")
      need(old_whistles != should_be_valid, "the old setting is not as this test intends")
      if (should_be_valid) need(new_worst < old_worst, "no better than the old setting")
      exit failed
    }' out
}

write_curve 30
"$PROGRAM" bands.csv curve.csv > out
check_report 1

old=$(awk '/^Old worst/ { print $4 }' out)
found=$(awk '/^New worst/ { print $4 }' out)
"$PROGRAM" --keep-within 200 bands.csv curve.csv > kept
grep -qxF "New worst error: $old dB (old setting kept: the search found $found dB)" kept
test "$(awk '/^b[0-9]/ && $7 == $8' kept | wc -l)" -eq 32

write_curve 18
"$PROGRAM" bands.csv curve.csv > out
check_report 0

# No allowance keeps an old setting that whistles.
"$PROGRAM" --keep-within 200 bands.csv curve.csv > allowed
diff out allowed
