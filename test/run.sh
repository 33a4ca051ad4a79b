#!/bin/sh
# Runs the built program, $PROGRAM, on the files in examples/.
set -eu
examples="$(dirname "$0")/../examples"

"$PROGRAM" "$examples/bands.csv" "$examples/curve.csv" > out
grep -q '^New worst error: ' out
