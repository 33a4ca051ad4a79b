#!/bin/sh
# Checks that ordinary devices of eight bands are settled at the default effort, with tolerances laid
# out in several ways.
set -eu

write_bands() {
  awk -v width="$1" 'BEGIN {
    print "name,center_hz,width_octaves,step_db,min_step,max_step"
    for (i = 0; i < 8; i++) printf "b%d,%.0f,%s,1,-12,12\n", i, 250 * 2 ^ (5 * i / 7), width
  }' > bands.csv
}

# $1 has a letter for each pitch: t for a tight tolerance, l for a loose one, n for none, g for no
# target, and f for a target that's far out of reach, or F if it also has a tolerance.
write_curve() {
  awk -v kinds="$1" -v phase="$2" 'BEGIN {
    print "hz,base_db,target_db,ceiling_db,tolerance_db"
    for (i = 0; i < 16; i++) {
      x = i / 3
      kind = substr(kinds, i + 1, 1)
      level = 20 + 5 * sin(1.1 * x + phase) + 2 * sin(2.7 * x + 2 * phase) + 0.5 * sin(13 * x)
      target = kind == "g" ? "" : sprintf("%.2f", level)
      tolerance = kind == "t" ? "0.25" : kind == "l" || kind == "F" ? "2" : ""
      base = kind == "f" || kind == "F" ? -5 : 20
      printf "%.0f,%d,%s,%.2f,%s\n", 250 * 2 ^ x, base, target, level + 6, tolerance
    }
  }' > curve.csv
}

for width in 1 1.5 2; do
  write_bands "$width"
  for kinds in llllllllllllllll tttttttttttttttt nnnnttttttttnnnn nnntnnntnnnntnnn \
    lgtgngltgnlgtgnl llllllllllllllnf lllllllllllllllF nnnllllllllfnnnn; do
    for phase in 1 2 3; do
      write_curve "$kinds" "$phase"
      code=0
      "$PROGRAM" bands.csv curve.csv > out || code=$?
      echo "$width $kinds $phase: $(tail -n 2 out)"
      grep -qx 'New worst error: .* dB (the least possible for these tolerances)' out
      if grep -q 'new misses' out; then
        test "$code" = 5
        grep -qx 'Tolerances: missed by .* dB (the least possible)' out
      else
        test "$code" = 0
        grep -qx 'Tolerances: met' out
      fi
    done
  done
done
